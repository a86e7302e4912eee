// An allocator that keeps all of its bookkeeping in a region of bytes that an untrusted guest can
// overwrite, and stays safe and bounded whatever the guest writes there.
//
// The host keeps no state. It calls `format` once, and passes the same region to each later call.
// An address is an offset into that region.
//
// The claims about an undamaged heap use the terms in model/promises.stet, and cover only ordinary
// heaps. Those about a strict heap use the terms in model/guarding.stet. The rest cover both kinds,
// and model/listing.stet has the terms for a listing. model/costs.stet has those for a call's work.

pub module

must not panic

import ./heap/allowance as work
import ./heap/audit
import ./heap/blocks { Block }
import ./heap/errors
import ./heap/guards
import ./heap/kinds
import ./heap/layout { first_block, first_word_at, heap_end, is_region_size }
import ./heap/lists
import ./heap/live
import ./heap/plain
import ./heap/refitting
import ./heap/space
import ./heap/words { read_word, write_word }
import ./model/clearing { is_zeroed }
import ./model/costs {
  audit_words_paid_for, check_spare_words, is_enough, needs_no_search, spare_word_share, spent,
  words_checked, words_paid_for, words_promised, words_to_find_a_guard,
}
import ./model/formatting { opened }
import ./model/guarding { has_guard, is_overrun, is_strict, names, reported_at }
import ./model/listing { has_good_tables, has_none_between, is_intact, is_next }
import ./model/liveness { moves_a_live_bit }
import ./model/outcomes
import ./model/passes { is_found }
import ./model/promises {
  can_stay, has_none_in_use, has_room, is_change, is_in_use, is_sound, keeps_contents, usable_at,
  would_fit,
}
import ./model/resizing
import ./model/searching
import ./quick/allocating
import ./quick/freeing
import ./quick/sealed

pub type Allowance = work.Allowance
pub type Kind = kinds.Kind
pub type Usage = audit.Usage
pub type Error = errors.Error
pub type Damage = errors.Damage
pub type Overrun = errors.Overrun
pub type Word = errors.Word
pub type Role = errors.Role

// A block that's in use, and its usable size.
pub data Allocation { address: Size, size: Size }

pub const min_region_size = layout.min_region_size
pub const max_region_size = layout.max_region_size

// Makes an empty heap in the region, whatever it held. This is also the way to recover from damage.
// It writes only the bookkeeping, so clear a region before giving it to another guest.
//
// In a strict heap, a block has just the bytes that were asked for, and a write straight after them
// is reported as its overrun. The region records its kind, so the other calls are made as usual.
pub fn format(edit region: [u8], kind: Kind = :ordinary) fails Error {
  claim succeeds == (1136 <= region.size <= 1 << 32)
  claim if fails { region == old region }
  claim fails == (not write_word called)
  claim if succeeds { is_strict(region) == (kind is :strict) }
  claim if succeeds and kind is :ordinary { is_sound(region) }
  claim if succeeds {
    every block in 0..region.size { not is_in_use(region, block) }
  }

  claim terminates
  claim never allocates

  if not is_region_size(region.size) { fail :bad_region_size(region.size) }

  write_word(edit region, first_word_at, u32(region.size - 1))
  lists.clear(edit region)
  live.clear(edit region)
  spec cleared = region
  proof formatting.makes_a_sound_heap(cleared)

  address = first_block(region.size)
  end = heap_end(region.size)
  size = u32(end - address)
  blocks.write_free(edit region, address, size)
  lists.insert(edit region, lists.Entry { address, size, class: layout.class_of(size), next: 0 })
  blocks.write_header(edit region, Block(end, 0, is_used: true, follows_free: true))
  prove region == opened(cleared)
  if kind is :strict { kinds.make_strict(edit region) }
}

// Returns the address of a new block with at least `size` usable bytes, which aren't cleared. The
// address is a multiple of 16, and is never 0.
pub fn allocate(edit region: [u8], size: Int, edit allowance: Allowance) -> Size fails Error {
  // Whatever the region holds.
  claim if fails { region == old region }
  claim fails == (not write_word called and not sealed.put called)
  claim if succeeds { is_room_for(size, result, region.size) }
  claim if succeeds {
    live.is_live_unchecked(region, result) and not live.is_live_unchecked(old region, result)
  }

  // Its work, whatever the region holds.
  claim terminates
  claim words_checked() <= words_promised(old region, old allowance, allowance)

  // That's the promise. These only say how the plain call and the quick one share it.
  claim read_word.calls.size <= words_paid_for(old allowance, allowance) + spare_word_share
  claim sealed.checked.calls.size <= spare_word_share

  // Its steps, whatever the region holds.
  claim if needs_no_search(old region, size) and old allowance.steps_left > 0 {
    not fails :out_of_allowance and spent(old allowance, allowance) == 1
  }

  claim if old allowance.steps_left == 0 {
    fails :out_of_allowance
  } else {
    spent(old allowance, allowance) > 0
  }

  claim if fails :out_of_allowance { allowance.steps_left == 0 }
  claim if is_enough(old allowance, region.size) { never fails :out_of_allowance }
  claim never allocates

  // In an undamaged heap.
  claim if is_sound(old region) and succeeds {
    is_change(old region, region, -1, result)
      and size <= usable_at(region, result) <= size + 40
      and would_fit(old region, result, size, -1)
  }

  claim if is_sound(old region) and fails {
    fails :out_of_allowance
      or (fails :negative_size(_) and size < 0)
      or (fails :no_room(_) and not has_room(region, size, -1))
  }

  claim if is_sound(old region)
      and old allowance.steps_left > 0
      and has_room(old region, 2 * size, -1) {
    not fails :out_of_allowance and spent(old allowance, allowance) == 1
  }

  // In a strict heap.
  claim if is_strict(old region) and succeeds { has_guard(region, result + size) }

  proof outcomes.of_allocating(region, size)
  proof searching.ample_room_needs_no_search(region, size)
  proof searching.a_refusal_is_fair(region, size)
  allowance.charge(1)
  allocating.allocate(edit region, size, edit allowance)
}

// Returns the address of a new block for `count` elements of `size` bytes each. It's the block that
// `allocate` would give, but all of its usable bytes are cleared to 0, at a step for each 16.
pub fn allocate_array(edit region: [u8], count: Int, size: Int, edit allowance: Allowance) -> Size
    fails Error {
  spec bytes = count * size

  // Whatever the region holds.
  claim if fails { region == old region }
  claim fails == (not write_word called and not sealed.put called)
  claim if succeeds {
    count >= 0 and size >= 0 and is_room_for(bytes, result, region.size)
  }

  claim if succeeds {
    live.is_live_unchecked(region, result) and not live.is_live_unchecked(old region, result)
  }

  // The bytes that were asked for are 0, and so are all that `usable_size` would count.
  claim if succeeds { is_zeroed(region, result, bytes) }
  claim if succeeds and is_found(region, result) {
    is_zeroed(region, result, reported_at(region, result))
  }

  // Its work, whatever the region holds.
  claim terminates
  claim words_checked() <= words_promised(old region, old allowance, allowance)
  claim if succeeds { bytes <= 16 * spent(old allowance, allowance) }

  claim every space.clear(block: wiped) returned _ {
    wiped.size() <= 16 * spent(old allowance, allowance)
  }

  // One step is for the call, and up to four are for the block's bookkeeping and rounding.
  claim if bytes >= 0 and needs_no_search(old region, bytes) {
    spent(old allowance, allowance) <= 5 + bytes / 16
  }

  claim if old allowance.steps_left == 0 {
    fails :out_of_allowance
  } else {
    spent(old allowance, allowance) > 0
  }

  // The 40 bytes cover a header, a guard, an asked size and rounding.
  claim if fails :out_of_allowance { 16 * allowance.steps_left < max(bytes, 0) + 40 }
  claim if is_enough(old allowance, region.size) { never fails :out_of_allowance }
  claim never allocates

  // In an undamaged heap.
  claim if is_sound(old region) and succeeds {
    is_change(old region, region, -1, result)
      and bytes <= usable_at(region, result) <= bytes + 40
      and would_fit(old region, result, bytes, -1)
  }

  claim if is_sound(old region) and fails {
    fails :out_of_allowance
      or (fails :negative_size(_) and (count < 0 or size < 0))
      or (fails :no_room(_) and not has_room(region, bytes, -1))
  }

  // In a strict heap.
  claim if is_strict(old region) and succeeds { has_guard(region, result + bytes) }

  proof searching.a_refusal_is_fair(region, bytes)
  allowance.charge(1)
  plain.allocate_cleared(edit region, request_for(count, size), edit allowance)
}

// The size to allocate for an array. A negative number is passed on to be refused, and a product
// that doesn't fit an Int becomes the largest one, which no heap has room for.
fn request_for(count: Int, size: Int) -> Int {
  claim if count < 0 or size < 0 {
    result < 0
  } else {
    result == min(count * size, Int.max_value())
  }

  if count < 0 { count } else if size < 0 { size } else { count.saturating_mul(size) }
}

// Frees a block, and merges it with the free blocks beside it. Unlike in C, 0 is refused like any
// other address that isn't in use.
pub fn free(edit region: [u8], address: Int, edit allowance: Allowance) fails Error {
  // Whatever the region holds.
  claim if fails { region == old region }
  claim fails == (not write_word called and not sealed.put called)
  claim if succeeds {
    live.is_live_unchecked(old region, address) and not live.is_live_unchecked(region, address)
  }

  // Its work, whatever the region holds.
  claim terminates
  claim words_checked() <= words_promised(old region, old allowance, allowance)

  // That's the promise. These only say how the plain call and the quick one share it.
  claim read_word.calls.size
    <= spare_word_share + if is_strict(old region) { words_to_find_a_guard } else { 0 }
  claim sealed.checked.calls.size <= spare_word_share

  // Its steps, whatever the region holds.
  claim if old allowance.steps_left > 0 {
    not fails :out_of_allowance and spent(old allowance, allowance) == 1
  }

  claim if old allowance.steps_left == 0 {
    fails :out_of_allowance
  } else {
    spent(old allowance, allowance) > 0
  }

  claim if is_enough(old allowance, region.size) { never fails :out_of_allowance }
  claim never allocates

  // In an undamaged heap.
  claim if is_sound(old region) and old allowance.steps_left > 0 {
    if is_in_use(old region, address) {
      succeeds and is_change(old region, region, address, -1)
    } else {
      fails :not_allocated(_)
    }
  }

  // In a strict heap.
  claim if is_overrun(old region, address) and old allowance.steps_left > 0 {
    fails :damaged(:overrun(overrun)) and names(overrun, old region, address)
  }

  proof outcomes.of_freeing(region, address)
  allowance.charge(1)
  freeing.free(edit region, address)
}

// Gives a block at least `size` usable bytes, and returns its address. It stays where it is if it
// can, as it always can to shrink. Otherwise its bytes move with it, at a step for each 16.
pub fn resize(edit region: [u8], address: Int, size: Int, edit allowance: Allowance) -> Size
    fails Error {
  // Whatever the region holds.
  claim if fails { region == old region }
  claim fails == (not write_word called and not sealed.put called)
  claim if succeeds { is_room_for(size, result, region.size) }
  claim if succeeds {
    live.is_live_unchecked(old region, address)
      and live.is_live_unchecked(region, result)
      and (result == address
        or not (live.is_live_unchecked(old region, result)
          or live.is_live_unchecked(region, address)))
  }

  claim if succeeds { moves_a_live_bit(old region, region, address, result) }

  // Its work, whatever the region holds.
  claim terminates
  claim words_checked() <= words_promised(old region, old allowance, allowance)
  claim every refitting.move(block: moved) returned _ {
    moved.size() <= 16 * spent(old allowance, allowance)
  }

  claim if old allowance.steps_left == 0 {
    fails :out_of_allowance
  } else {
    spent(old allowance, allowance) > 0
  }

  claim if fails :out_of_allowance {
    allowance.steps_left == 0 or 16 * allowance.steps_left < usable_at(old region, address)
  }

  claim if is_enough(old allowance, region.size) { never fails :out_of_allowance }
  claim never allocates

  // In an undamaged heap.
  claim if is_sound(old region) and succeeds {
    is_change(old region, region, address, result)
      and size <= usable_at(region, result) <= size + 40
      and would_fit(old region, result, size, address)
      and keeps_contents(old region, region, address, result)
  }

  claim if is_sound(old region) and fails {
    fails :out_of_allowance
      or (fails :not_allocated(_) and not is_in_use(region, address))
      or (fails :negative_size(_) and size < 0)
      or (fails :no_room(_) and not has_room(region, size, address))
  }

  claim if is_sound(old region)
      and old allowance.steps_left > 0
      and can_stay(old region, address, size) {
    succeeds and result == address and spent(old allowance, allowance) == 1
  }

  // In a strict heap.
  claim if is_strict(old region) and succeeds { has_guard(region, result + size) }
  claim if is_overrun(old region, address) and old allowance.steps_left > 0 {
    fails :damaged(:overrun(overrun)) and names(overrun, old region, address)
  }

  proof resizing.a_refusal_is_fair(region, address, size)

  // There's no quick call to try first. One that gave up late would check too many words twice.
  allowance.charge(1)
  plain.resize(edit region, address, size, edit allowance)
}

// Returns how many bytes of a block the guest may use, which is at least what it asked for. In a
// strict heap, it's exactly that.
pub fn usable_size(region: [u8], address: Int, edit allowance: Allowance) -> Size fails Error {
  // Whatever the region holds.
  claim if succeeds { is_room_for(result, address, region.size) }
  claim if succeeds {
    is_found(region, address) and result == reported_at(region, address)
  }

  // Its work, whatever the region holds. It checks the first word, the live bit and the header, and
  // in a strict heap the asked size and the guard.
  claim terminates
  claim words_checked() <= if is_strict(region) { 5 } else { 3 }
  claim if old allowance.steps_left > 0 {
    not fails :out_of_allowance and spent(old allowance, allowance) == 1
  }

  claim if old allowance.steps_left == 0 {
    fails :out_of_allowance
  } else {
    spent(old allowance, allowance) > 0
  }

  claim if is_enough(old allowance, region.size) { never fails :out_of_allowance }
  claim never allocates

  // In an undamaged heap.
  claim if is_sound(region) and old allowance.steps_left > 0 {
    if is_in_use(region, address) {
      succeeds and result == usable_at(region, address)
    } else {
      fails :not_allocated(_)
    }
  }

  // In a strict heap.
  claim if is_overrun(region, address) and old allowance.steps_left > 0 {
    fails :damaged(:overrun(overrun)) and names(overrun, region, address)
  }

  proof outcomes.of_finding(region, address)
  allowance.charge(1)
  kind = kinds.check_region(region)
  guards.usable_size(region, live.find(region, address), kind)
}

// Returns the first block in use whose address is higher than `above`, which can be any number. To
// list the blocks, start from 0 and pass each address back. It takes one or two steps, and at most
// one more for each 512 bytes that it passes. If it finds damage, `skip_block` is the way on.
pub fn next_block(region: [u8], above: Int, edit allowance: Allowance) -> Allocation? fails Error {
  // Whatever the region holds.
  claim if succeeds and result is some(found) {
    found.address > above
      and is_room_for(found.size, found.address, region.size)
      and live.is_live_unchecked(region, found.address)
  }

  // It passes over no block, and only a block's own damage keeps it from being listed.
  claim if succeeds {
    if result is some(found) {
      is_next(region, above, found.address) and found.size == reported_at(region, found.address)
    } else {
      has_none_between(region, above, region.size)
    }
  }

  claim if has_good_tables(region) and fails and not fails :out_of_allowance {
    fails :damaged(_) and any address in 0..region.size {
      is_next(region, above, address) and not is_intact(region, address)
    }
  }

  // Its work, whatever the region holds. Each step pays for a word of live bits, which covers 512
  // bytes, though the first and the last may cover fewer. The other 5 words are `usable_size`'s.
  claim terminates
  claim words_checked() <= spent(old allowance, allowance) + 5
  claim spent(old allowance, allowance) <= 2 + max(region.size - max(above, 0), 0) / 512
  claim if succeeds and result is some(found) {
    spent(old allowance, allowance) <= 2 + (found.address - max(above, 0)) / 512
  }

  claim if old allowance.steps_left == 0 {
    fails :out_of_allowance
  } else {
    spent(old allowance, allowance) > 0
  }

  claim if fails :out_of_allowance { allowance.steps_left == 0 }
  claim if is_enough(old allowance, region.size) { never fails :out_of_allowance }
  claim never allocates

  // In an undamaged heap.
  claim if is_sound(region) { succeeds or fails :out_of_allowance }
  claim if is_sound(region) and succeeds {
    if result is some(found) {
      is_in_use(region, found.address)
        and found.size == usable_at(region, found.address)
        and has_none_in_use(region, above + 1, found.address)
    } else {
      has_none_in_use(region, above + 1, region.size)
    }
  }

  proof listing.every_live_bit_has_a_block(region)
  allowance.charge(1)
  kind = kinds.check_region(region)
  address = try live.first_above(region, above, edit allowance)
  Allocation { address, size: guards.usable_size(region, live.find(region, address), kind) }
}

// Lets a listing go on after `next_block` has found damage. Given the same `above`, this returns
// the address of the block at which it failed, without looking at that block, for the same steps.
// Pass that to `next_block` as usual. If the damage isn't at any one block, this fails too.
pub fn skip_block(region: [u8], above: Int, edit allowance: Allowance) -> Size? fails Error {
  // Whatever the region holds.
  claim if succeeds {
    if result is some(address) {
      above < address < region.size and is_next(region, above, address)
    } else {
      has_none_between(region, above, region.size)
    }
  }

  claim if has_good_tables(region) { succeeds or fails :out_of_allowance }

  // Its work, whatever the region holds. That's as for `next_block`, but its only other word is the
  // first word.
  claim terminates
  claim words_checked() <= spent(old allowance, allowance) + 1
  claim spent(old allowance, allowance) <= 2 + max(region.size - max(above, 0), 0) / 512
  claim if succeeds and result is some(address) {
    spent(old allowance, allowance) <= 2 + (address - max(above, 0)) / 512
  }

  claim if old allowance.steps_left == 0 {
    fails :out_of_allowance
  } else {
    spent(old allowance, allowance) > 0
  }

  claim if fails :out_of_allowance { allowance.steps_left == 0 }
  claim if is_enough(old allowance, region.size) { never fails :out_of_allowance }
  claim never allocates

  // In an undamaged heap.
  claim if is_sound(region) { succeeds or fails :out_of_allowance }

  proof listing.every_live_bit_has_a_block(region)
  allowance.charge(1)
  _ = kinds.check_region(region)
  live.first_above(region, above, edit allowance)
}

// Checks all of the bookkeeping, and says how the heap is used. It takes a step for each block,
// another for each free one, and one for each 512 bytes of the region. In a strict heap it checks
// every guard too, and reports the lowest block that was overrun.
pub fn check(region: [u8], edit allowance: Allowance) -> Usage fails Error {
  // Its work, whatever the region holds.
  claim terminates
  claim words_checked() <= audit_words_paid_for(old allowance, allowance) + check_spare_words
  claim if old allowance.steps_left == 0 {
    fails :out_of_allowance
  } else {
    spent(old allowance, allowance) > 0
  }

  claim if fails :out_of_allowance { allowance.steps_left == 0 }
  claim if is_enough(old allowance, region.size) { never fails :out_of_allowance }
  claim never allocates

  // In an undamaged heap.
  claim if is_sound(region) { succeeds or fails :out_of_allowance }

  allowance.charge(1)
  kind = kinds.check_region(region)
  audit.run(region, kind, edit allowance)
}

// A host can use this many bytes at this address without a check of its own.
pub spec fn is_room_for(size: Int, address: Int, region_size: Int) -> Bool {
  size >= 0 and address > 0 and address % 16 == 0 and address + size <= region_size
}
