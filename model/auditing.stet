// Why `check` finds nothing wrong with a sound heap.

import ./bits { is_among, is_bit_set }
import ./fields {
  class_for, end_of, header_of, is_address, is_live, live_bits_of, says_follows_free, says_used,
  size_in, size_of, start_of,
}
import ./heaps { Model }
import ./passes { has_header, has_sealed_live_bit, meets_following }
import ./promises { is_in_use, is_sound }
import ./searching { is_free_block, is_walk, link_after }
import ./tiling
import ./trails { has_no_repeats }

// Whether a walk through the blocks could be at this address, with these counts of free ones.
pub spec fn is_reached(region: [u8], address: Int, counts: [Int]) -> Bool {
  opaque

  every model: Model {
    if model.describes(region) { is_reached_in(model, address, counts) }
  }
}

spec fn is_reached_in(model: Model, address: Int, counts: [Int]) -> Bool {
  model.tiles.header(address) != 0
    and counts.size == 128
    and every class in 0..128 { counts[class] == count_below(model.list(class), address) }
}

spec fn count_below(list: [Int], limit: Int) -> Int {
  opaque

  claim if (every item in list { item >= limit }) { result == 0 }
  claim if (every item in list { item < limit }) { result == list.size }

  list.count(item => item < limit)
}

proof fn one_item_is_passed(list: [Int], from: Int, to: Int) {
  require has_no_repeats(list), from < to, every item in list { not from < item < to }
  decreases list.size
  claim count_below(list, to) == count_below(list, from) + if list.has(from) { 1 } else { 0 }

  if list.size > 0 { one_item_is_passed(list[..list.size - 1], from, to) }
}

// Whether `seen` has the bit of each live address from `start` up to `end`.
pub spec fn has_seen(region: [u8], start: Int, end: Int, seen: Int) -> Bool {
  opaque

  every address in start..end {
    if address % 16 == 0 and is_live(region, address) {
      address < start + 512 and is_bit_set(seen, address / 16 % 32)
    }
  }
}

pub proof fn the_walk_starts(region: [u8], counts: [Int]) {
  require counts.size == 128, every count in counts { count == 0 }

  spec first = start_of(region.size)
  spec can_start = has_header(region, first)
    and not says_follows_free(header_of(region, first))
    and has_seen(region, 0, first, 0)
  claim if is_sound(region) { can_start and is_reached(region, first, counts) }

  prove every model: Model {
    if model.describes(region) { can_start and is_reached_in(model, first, counts) }
  } by {
    tiling.look_at(model.tiles, first)
    prove every address in 0..first { not is_in_use(region, address) } by {
      heaps.look_at_block(model, region, address)
    }

    prove every class in 0..128 { count_below(model.list(class), first) == 0 } by {
      a_list_is_inside(model, region, class)
    }
  }
}

proof fn a_list_is_inside(model: Model, region: [u8], class: Int) {
  require model.is_in(region), 0 <= class < 128
  claim has_no_repeats(model.list(class)), model.is_sorted_into(class)
  claim every address in model.list(class) { is_address(region.size, address) }

  heaps.look_at_list(model, region, class)

  // The model needn't say that a list has no repeats, since its backward links do.
  trails.a_trail_has_no_repeats(region, model.list(class))
}

pub spec fn counted(counts: [Int], header: Int) -> [Int] {
  if says_used(header) or counts.size != 128 { return counts }
  counts.with_item_at(class_for(header), counts[class_for(header)] + 1)
}

pub proof fn the_walk_goes_on(region: [u8], address: Int, counts: [Int]) {
  spec header = header_of(region, address)
  spec end = address + size_in(header)
  spec can_pass = has_sealed_live_bit(region, address, says_used(header))
    and meets_following(region, address)
    and every inner in address + 1..end { not is_in_use(region, inner) }

  require header >= 32

  claim if is_sound(region) and is_reached(region, address, counts) {
    can_pass and is_reached(region, end, counted(counts, header))
  }

  if not is_reached(region, address, counts) { return }

  unfold is_reached(region, address, counts)
  prove every model: Model {
    if model.describes(region) {
      can_pass and is_reached_in(model, end, counted(counts, header))
    }
  } by {
    heaps.look_at(model, region, address)
    heaps.look_at_block(model, region, address)
    prove every inner in address + 1..end { not is_in_use(region, inner) } by {
      heaps.look_at_live_bit(model, region, inner)
      tiling.compare(model.tiles, address, inner)
    }

    prove every class in 0..128 {
      counted(counts, header)[class] == count_below(model.list(class), end)
    } by {
      a_block_is_counted_once(model, region, address, class)
    }
  }
}

proof fn a_block_is_counted_once(model: Model, region: [u8], address: Int, class: Int) {
  require model.describes(region), model.tiles.is_block(address), 0 <= class < 128

  spec list = model.list(class)
  spec is_counted = model.tiles.is_free(address) and model.class(address) == class
  claim count_below(list, model.tiles.end(address))
    == count_below(list, address) + if is_counted { 1 } else { 0 }

  a_list_is_inside(model, region, class)

  one_item_is_passed(list, address, model.tiles.end(address))
  heaps.look_at(model, region, address)
}

pub proof fn a_live_bit_is_seen(region: [u8], start: Int, address: Int, end: Int, seen: u32) {
  require start <= address < start + 512, start >= 0, end <= region.size

  spec bit = address / 16 % 32
  claim if has_seen(region, start, address, seen)
      and (every inner in address + 1..end { not is_in_use(region, inner) }) {
    has_seen(
      region,
      start,
      end,
      if is_live(region, address) { seen | (u32(1) <<% bit) } else { seen },
    )
  }
}

// The walk has left the addresses that one word of live bits covers, or has come to the end mark.
pub proof fn no_live_bit_is_left(region: [u8], start: Int, address: Int, counts: [Int], seen: u32) {
  require 0 <= start < region.size,
    start % 512 == 0,
    address >= start + 512 or size_of(region, address) == 0

  spec value = live_bits_of(region, start)
  spec was_walked = is_reached(region, address, counts) and has_seen(region, start, address, seen)
  claim if is_sound(region) and was_walked {
    is_among(value, seen) and has_seen(region, start + 512, address, 0)
  }

  if not was_walked { return }

  prove every model: Model {
    if model.describes(region) { is_among(value, seen) }
  } by {
    heaps.look_at(model, region, address)
    heaps.look_at_live_bit(model, region, start)
    prove every bit in 0..32 {
      if is_bit_set(value, bit) { is_bit_set(seen, bit) }
    } by {
      heaps.look_at_live_bit(model, region, start + 16 * bit)
      tiling.look_at(model.tiles, start + 16 * bit)
    }
  }
}

pub proof fn the_walk_ends(region: [u8], address: Int, counts: [Int]) {
  claim if is_sound(region)
      and is_reached(region, address, counts)
      and size_of(region, address) == 0 {
    address == end_of(region.size)
  }

  prove every model: Model {
    if model.describes(region)
        and model.tiles.header(address) != 0
        and size_of(region, address) == 0 {
      address == end_of(region.size)
    }
  } by {
    heaps.look_at(model, region, address)
  }
}

pub spec fn is_length(region: [u8], class: Int, length: Int) -> Bool {
  opaque

  every model: Model {
    if model.describes(region) { model.list(class).size == length }
  }
}

pub proof fn the_counts_are_lengths(region: [u8], counts: [Int], class: Int) {
  require counts.size == 128, 0 <= class < 128
  claim if is_reached(region, end_of(region.size), counts) {
    is_length(region, class, counts[class])
  }
}

pub proof fn a_listed_block_is_real(region: [u8], address: Int) {
  spec end = address + size_of(region, address)
  spec is_real = meets_following(region, address)
    and (size_of(region, end) == 0
      or has_sealed_live_bit(region, end, says_used(header_of(region, end))))
  claim if is_sound(region) and is_free_block(region, address) { is_real }

  prove every model: Model {
    if model.describes(region) and model.tiles.is_free(address) { is_real }
  } by {
    heaps.look_at_block(model, region, address)
  }
}

pub proof fn a_list_has_its_length(region: [u8], class: Int, trail: [Int], length: Int) {
  require 0 <= class < 128, link_after(region, class, trail) == 0
  claim if is_sound(region) and is_walk(region, class, trail) and is_length(region, class, length) {
    trail.size == length
  }

  prove every model: Model {
    if model.describes(region) and is_walk(region, class, trail) { trail == model.list(class) }
  } by {
    searching.a_walk_is_whole(model, region, class, trail)
  }
}
