// Allocating, freeing and resizing in a strict heap, once the region has been checked. Each does
// what an ordinary heap would, with room for a guard.

import ../model/clearing { is_zeroed }
import ../model/costs {
  largest_strict_one_step_request, spent, words_paid_for, words_to_find_a_guard, words_to_refit,
  words_to_release, words_to_reserve,
}
import ../model/fields { needed_for }
import ../model/guarding { asked_size_of, has_guard, is_overrun, names }
import ../model/liveness { moves_a_live_bit }
import ../model/memory { word_at }
import ../model/passes { is_found }
import ../model/promises { usable_at }
import ./allowance { Allowance }
import ./errors { Error }
import ./guards
import ./layout { is_region_size, max_region_size }
import ./live { is_live_unchecked }
import ./refitting
import ./space
import ./words { read_word, write_word }

pub fn allocate(edit region: [u8], size: Int, edit allowance: Allowance) -> Size fails Error {
  require is_region_size(region.size)
  claim if fails { region == old region }
  claim fails == (not write_word called)
  claim if succeeds {
    0 <= size <= region.size - result and result > 0 and result % 16 == 0
  }

  claim if succeeds {
    is_live_unchecked(region, result) and not is_live_unchecked(old region, result)
  }

  claim read_word.calls.size <= words_paid_for(old allowance, allowance) + words_to_reserve
  claim if size <= largest_strict_one_step_request {
    not fails :out_of_allowance and spent(old allowance, allowance) == 0
  }

  claim if fails :out_of_allowance { old allowance.steps_left < region.size / 16 }
  claim if fails :out_of_allowance { allowance.steps_left == 0 }
  claim if succeeds { has_guard(region, result + size) }

  block = space.reserve(edit region, room_for(size), edit allowance) catch :no_room(_) {
    fail :no_room(size)
  }

  guards.write(edit region, block, size)
  block.address
}

pub fn allocate_cleared(edit region: [u8], size: Int, edit allowance: Allowance) -> Size
    fails Error {
  require is_region_size(region.size)
  claim if fails { region == old region }
  claim fails == (not write_word called)
  claim if succeeds {
    0 <= size <= region.size - result and result > 0 and result % 16 == 0
  }

  claim if succeeds {
    is_live_unchecked(region, result) and not is_live_unchecked(old region, result)
  }

  claim if succeeds { is_zeroed(region, result, size) }
  claim if succeeds and is_found(region, result) { asked_size_of(region, result) == size }
  claim word_at(region, 0) == word_at(old region, 0)
  claim read_word.calls.size <= words_paid_for(old allowance, allowance) + words_to_reserve
  claim every space.clear(block: wiped) returned _ {
    wiped.size() <= 16 * spent(old allowance, allowance)
  }

  claim if size <= largest_strict_one_step_request {
    spent(old allowance, allowance) <= needed_for(size + 16) / 16 + 1
  }

  claim if fails :out_of_allowance { old allowance.steps_left < region.size / 8 }
  claim if fails :out_of_allowance { 16 * allowance.steps_left <= needed_for(size + 16) }
  claim if succeeds { has_guard(region, result + size) }

  block = space.reserve_cleared(edit region, room_for(size), edit allowance) catch :no_room(_) {
    fail :no_room(size)
  }

  guards.write(edit region, block, size)
  block.address
}

pub fn free(edit region: [u8], address: Int) fails Error {
  require is_region_size(region.size)
  claim if fails { region == old region }
  claim fails == (not write_word called)
  claim if succeeds {
    is_live_unchecked(old region, address) and not is_live_unchecked(region, address)
  }

  claim read_word.calls.size <= words_to_release + words_to_find_a_guard
  claim guards.first_change.calls.size <= 1
  claim never fails :out_of_allowance
  claim if is_overrun(old region, address) {
    fails :damaged(:overrun(overrun)) and names(overrun, old region, address)
  }

  check_guard(region, address)
  space.release(edit region, address)
}

pub fn resize(edit region: [u8], address: Int, size: Int, edit allowance: Allowance) -> Size
    fails Error {
  require is_region_size(region.size)
  claim if fails { region == old region }
  claim fails == (not write_word called)
  claim if succeeds {
    0 <= size <= region.size - result and result > 0 and result % 16 == 0
  }

  claim read_word.calls.size
    <= words_paid_for(old allowance, allowance) + words_to_refit + words_to_find_a_guard
  claim guards.first_change.calls.size <= 1
  claim every refitting.move(block: carried) returned _ {
    carried.size() <= 16 * spent(old allowance, allowance)
  }

  claim if fails :out_of_allowance { old allowance.steps_left < region.size / 8 }
  claim if fails :out_of_allowance {
    allowance.steps_left == 0 or 16 * allowance.steps_left < usable_at(old region, address)
  }

  claim if succeeds {
    is_live_unchecked(old region, address)
      and is_live_unchecked(region, result)
      and (result == address
        or not (is_live_unchecked(old region, result) or is_live_unchecked(region, address)))
  }

  claim if succeeds { moves_a_live_bit(old region, region, address, result) }
  claim if succeeds { has_guard(region, result + size) }
  claim if is_overrun(old region, address) {
    fails :damaged(:overrun(overrun)) and names(overrun, old region, address)
  }

  check_guard(region, address)
  block = refitting.refit(edit region, address, room_for(size), edit allowance) catch :no_room(_) {
    fail :no_room(size)
  }

  guards.write(edit region, block, size)
  block.address
}

// A size that no heap could serve is left as it is, to be refused.
inline fn room_for(size: Int) -> Int {
  if 0 <= size <= max_region_size { size + guards.overhead } else { size }
}

// This comes before any look at the block's neighbors, since an overrun may have reached them.
inline fn check_guard(region: [u8], address: Int) fails Error {
  require is_region_size(region.size)

  _ = guards.read(region, live.find(region, address))
}
