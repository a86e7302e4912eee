// The terms in which guestheap.stet says what an undamaged heap does.

import ./fields { end_of, is_live, size_of, start_of }
import ./guests
import ./heaps { Model }
import ./memory { has_copy, has_same_bytes }
import ./passes { is_ordinary }
import ./tiling

// Whether a region holds an undamaged ordinary heap. `format` makes this true, every call keeps it
// true, and so does a guest that writes only in its own blocks. So a reader needn't know what a
// Model is.
pub spec fn is_sound(region: [u8]) -> Bool {
  opaque

  claim if result { is_ordinary(region) }

  any model: Model { model.describes(region) }
}

// Whether a block in use has just this address, which can be any number.
pub spec fn is_in_use(region: [u8], address: Int) -> Bool {
  0 <= address < region.size and address % 16 == 0 and is_live(region, address)
}

pub spec fn has_none_in_use(region: [u8], from: Int, to: Int) -> Bool {
  every address in from..to { not is_in_use(region, address) }
}

// How many of a block's bytes are the guest's.
pub spec fn usable_at(region: [u8], address: Int) -> Int { size_of(region, address) - 8 }

// Whether the heap is still sound, and differs only in that the block at `gone` has been freed and
// one has been made at `made`. Here and below, -1 stands for no block.
pub spec fn is_change(before: [u8], after: [u8], gone: Int, made: Int) -> Bool {
  is_sound(after)
    and changes_only(before, after, gone, made)
    and (gone == -1 or is_in_use(before, gone))
    and (made == -1 or is_in_use(after, made))
    and (gone == made or not (is_in_use(after, gone) or is_in_use(before, made)))
}

// Whether no other block has come or gone, changed its size, or had any of its bytes changed.
pub spec fn changes_only(before: [u8], after: [u8], one: Int, other: Int) -> Bool {
  opaque

  every address in 0..before.size {
    address == one or address == other or is_untouched(before, after, address)
  }
}

pub spec fn is_untouched(before: [u8], after: [u8], address: Int) -> Bool {
  if not is_in_use(before, address) { return not is_in_use(after, address) }

  size = usable_at(before, address)
  is_in_use(after, address)
    and usable_at(after, address) == size
    and has_same_bytes(before, after, address, address + size)
}

// Whether the block at `to` starts with the bytes of the one that was at `from`, as far as both go.
pub spec fn keeps_contents(before: [u8], after: [u8], from: Int, to: Int) -> Bool {
  opaque

  has_copy(before, after, from, to, min(usable_at(before, from), usable_at(after, to)))
}

// Whether there's anywhere that a block could go, once the one at `ignored` has been freed.
pub spec fn has_room(region: [u8], size: Int, ignored: Int) -> Bool {
  any address in 0..region.size { would_fit(region, address, size, ignored) }
}

// Each block is followed by the 8 bytes of a header.
pub spec fn would_fit(region: [u8], address: Int, size: Int, ignored: Int) -> Bool {
  end = address + max(size, 24) + 8
  address % 16 == 0
    and start_of(region.size) <= address
    and end <= end_of(region.size)
    and every other in 0..region.size {
      if is_in_use(region, other) and other != ignored {
        end <= other or other + usable_at(region, other) + 8 <= address
      }
    }
}

// Whether a block could have this size without moving, as it always can if it shrinks.
pub spec fn can_stay(region: [u8], address: Int, size: Int) -> Bool {
  opaque

  claim if result { is_in_use(region, address) and size >= 0 }

  is_in_use(region, address)
    and size >= 0
    and (size <= usable_at(region, address) or would_fit(region, address, size, address))
}

// No two blocks share a byte, even with their headers, and none is among the tables or outside the
// region.
pub proof fn blocks_never_overlap(region: [u8], one: Int, other: Int) {
  require is_sound(region), is_in_use(region, one)

  spec end = one + usable_at(region, one) + 8
  spec is_inside = start_of(region.size) <= one and one + 32 <= end <= end_of(region.size)
  spec is_apart = not is_in_use(region, other) or other <= one or end <= other
  claim is_inside and is_apart

  prove every model: Model {
    if model.describes(region) { is_inside and is_apart }
  } by {
    heaps.look_at_block(model, region, one)
    tiling.compare(model.tiles, one, other)
  }
}

pub proof fn a_guest_may_write_in_its_blocks(before: [u8], after: [u8]) {
  require is_sound(before), after.size == before.size
  require every index in 0..before.size {
    after[index] == before[index] or is_usable(before, index)
  }

  claim is_sound(after), has_same_blocks(before, after)

  prove every model: Model {
    if model.describes(before) { model.describes(after) and has_same_blocks(before, after) }
  } by {
    guests.keep_the_heap(model, before, after)
  }
}

// Whether a byte is in one of the guest's blocks.
pub spec fn is_usable(region: [u8], index: Int) -> Bool {
  any address in 0..region.size {
    is_in_use(region, address) and address <= index < address + usable_at(region, address)
  }
}

pub spec fn has_same_blocks(before: [u8], after: [u8]) -> Bool {
  every address in 0..before.size {
    is_in_use(after, address) == is_in_use(before, address)
      and if is_in_use(before, address) { usable_at(after, address) == usable_at(before, address) }
  }
}

// So `has_room` isn't stricter than the calls are, which would excuse unfair refusals.
pub proof fn a_new_block_had_room(before: [u8], after: [u8], gone: Int, made: Int, size: Int) {
  about is_change(before, after, gone, made), would_fit(before, made, size, gone)
  claim if is_change(before, after, gone, made)
      and after.size == before.size
      and made != -1
      and size <= usable_at(after, made) {
    would_fit(before, made, size, gone)
  }

  if not is_change(before, after, gone, made) or after.size != before.size or made == -1 { return }

  blocks_never_overlap(after, made, made)
  prove every other in 0..before.size {
    if is_in_use(before, other) and other != gone {
      made + size_of(after, made) <= other or other + size_of(before, other) <= made
    }
  } by {
    prove is_untouched(before, after, other) by { unfold changes_only(before, after, gone, made) }
    blocks_never_overlap(after, made, other)
  }
}
