// Takes blocks out of the free space, and gives them back. This is the same for both kinds of heap,
// so a size here includes the room for any guard and asked size.

import ../model/calls { allocated, can_free, carving_from, freed, front_fit, is_served_at_once }
import ../model/clearing { cleared, is_zeroed }
import ../model/costs {
  largest_one_step_request, spent, words_paid_for, words_to_release, words_to_reserve,
}
import ../model/effects { links_of }
import ../model/fields { is_address, needed_for, size_of, start_of }
import ../model/memory { word_at }
import ../model/outcomes { is_grant }
import ../model/passes { has_sealed_live_bit, is_found, is_ordinary, is_stray }
import ../model/promises { is_sound }
import ../model/searching { is_free_block, is_refused }
import ./allowance { Allowance }
import ./blocks { Block }
import ./cuts { Cut }
import ./errors { Error }
import ./layout { Offset, block_size_for, first_block, is_region_size }
import ./lists { Removal }
import ./live
import ./spans
import ./words { read_word }

// How many bytes a step pays to move, or to clear.
const bytes_per_step = 16

// Takes a block with at least `size` usable bytes out of the free space.
pub inline fn reserve(edit region: [u8], size: Int, edit allowance: Allowance) -> Block
    fails Error {
  require is_region_size(region.size)
  claim if fails { region == old region }
  claim fails == (not words.write_word called)
  claim if succeeds { is_cut_for(result, size, region.size) }
  claim if succeeds {
    live.is_live_unchecked(region, result.address)
      and not live.is_live_unchecked(old region, result.address)
  }

  claim read_word.calls.size <= words_paid_for(old allowance, allowance) + words_to_reserve
  claim if size <= largest_one_step_request {
    not fails :out_of_allowance and spent(old allowance, allowance) == 0
  }

  claim if succeeds {
    region == allocated(old region, result.address, needed_for(size))
  }

  claim if is_served_at_once(old region, size, front_fit(old region, needed_for(size))) {
    succeeds
      and result.address == front_fit(old region, needed_for(size))
      and spent(old allowance, allowance) == 0
  }

  claim if fails :out_of_allowance { old allowance.steps_left < region.size / 16 }
  claim if fails :out_of_allowance { allowance.steps_left == 0 }
  claim if is_sound(old region) {
    if succeeds {
      is_free_block(old region, result.address)
        and needed_for(size) <= size_of(old region, result.address)
    } else {
      fails :out_of_allowance
        or (fails :negative_size(_) and size < 0)
        or (fails :no_room(_) and is_refused(old region, size))
    }
  }

  (source, cut) = plan_allocation(region, size, edit allowance)

  make_allocation(edit region, source, cut)
  cut.kept()
}

// Takes the block that `reserve` would, and clears its usable bytes.
pub inline fn reserve_cleared(edit region: [u8], size: Int, edit allowance: Allowance) -> Block
    fails Error {
  require is_region_size(region.size)
  claim if fails { region == old region }
  claim fails == (not words.write_word called)
  claim if succeeds { is_cut_for(result, size, region.size) }
  claim if succeeds {
    live.is_live_unchecked(region, result.address)
      and not live.is_live_unchecked(old region, result.address)
  }

  claim if succeeds { is_zeroed(region, result.address, result.usable_size()) }
  claim if succeeds and is_found(region, result.address) { result.is_in(region) }
  claim word_at(region, 0) == word_at(old region, 0)
  claim read_word.calls.size <= words_paid_for(old allowance, allowance) + words_to_reserve
  claim every clear(block: wiped) returned _ {
    wiped.size() <= 16 * spent(old allowance, allowance)
  }

  claim if size <= largest_one_step_request {
    spent(old allowance, allowance) <= needed_for(size) / 16 + 1
  }

  claim if fails :out_of_allowance { old allowance.steps_left < region.size / 8 }
  claim if fails :out_of_allowance { 16 * allowance.steps_left <= needed_for(size) }
  claim if is_sound(old region) {
    if succeeds {
      is_grant(old region, region, -1, result.address, needed_for(size))
    } else {
      fails :out_of_allowance
        or (fails :negative_size(_) and size < 0)
        or (fails :no_room(_) and is_refused(old region, size))
    }
  }

  proof outcomes.of_allocating(region, size)
  (source, cut) = plan_allocation(region, size, edit allowance)
  block = cut.kept()
  pay_for_bytes(block, edit allowance)

  // Clearing comes last, since a forged link can make the other writes land inside the block.
  make_allocation(edit region, source, cut)
  prove region == allocated(old region, block.address, needed_for(size))
  proof clearing.keeps_a_grant(old region, region, block.address, needed_for(size))
  proof effects.a_header_is_kept_or_spoiled(
    effects.unlinked(old region, source.links()),
    cut.without(source).carving(),
  )
  prove if is_found(region, block.address) { block.is_in(region) }
  clear(edit region, block)
  block
}

// Gives a block back to the free space, merged with its free neighbors.
pub inline fn release(edit region: [u8], address: Int) fails Error {
  require is_region_size(region.size)
  claim if fails { region == old region }
  claim fails == (not words.write_word called)
  claim if succeeds {
    live.is_live_unchecked(old region, address) and not live.is_live_unchecked(region, address)
  }

  claim read_word.calls.size <= words_to_release
  claim never fails :out_of_allowance
  claim never panics
  claim terminates
  claim if is_ordinary(old region) { succeeds == can_free(old region, address) }
  claim if succeeds { region == freed(old region, address) }
  claim if is_stray(old region, address) { fails :not_allocated(_) }

  block = live.find(region, address)
  span = spans.from(region, block).widened(region)
  cut = cuts.plan(region, span.first, span.following, 0)

  spans.unlist(edit region, span)
  prove cut.without_span(span).is_whole(region.size)
  cuts.make(edit region, cut.without_span(span))
  live.write_live_bit(edit region, block.address, false)
}

// Whether a block is inside the region, and has about the size that a request needs.
pub spec fn is_cut_for(block: Block, size: Int, region_size: Offset) -> Bool {
  size >= 0 and block.fits(region_size) and needed_for(size) <= block.size() < needed_for(size) + 32
}

// The size of the block that a request needs.
pub inline fn needed_size(region: [u8], size: Int) -> u32 fails Error {
  require is_region_size(region.size)
  claim succeeds == (0 <= size <= region.size - start_of(region.size))
  claim if succeeds { result == needed_for(size) }

  if size < 0 { fail :negative_size(size) }
  if size > region.size - first_block(region.size) { fail :no_room(size) }
  u32(block_size_for(size))
}

// Chooses the free block that a new one will be cut from.
pub inline fn plan_allocation(region: [u8], size: Int, edit allowance: Allowance) -> (Removal, Cut)
    fails Error {
  require is_region_size(region.size)
  claim if succeeds {
    (source, cut) = result
    is_address(region.size, source.address)
      and has_sealed_live_bit(region, source.address, false)
      and source.links().fits(region.size)
      and source.links() == links_of(region, source.address)
      and cut.is_whole(region.size)
      and cut.carving() == carving_from(region, source.address, needed_for(size))
      and needed_for(size) <= size_of(region, source.address)
  }

  claim if is_served_at_once(region, size, front_fit(region, needed_for(size))) {
    succeeds
      and result.0.address == front_fit(region, needed_for(size))
      and spent(old allowance, allowance) == 0
  }

  claim read_word.calls.size <= words_paid_for(old allowance, allowance) + words_to_reserve
  claim if size <= largest_one_step_request {
    not fails :out_of_allowance and spent(old allowance, allowance) == 0
  }

  claim 0 <= spent(old allowance, allowance) < region.size / 16
  claim if fails :out_of_allowance { allowance.steps_left == 0 }
  claim if is_sound(region) {
    if succeeds {
      is_free_block(region, result.0.address)
    } else {
      fails :out_of_allowance
        or (fails :negative_size(_) and size < 0)
        or (fails :no_room(_) and is_refused(region, size))
    }
  }

  needed = needed_size(region, size)
  found = lists.find(region, needed, edit allowance) else fail :no_room(size)
  block = found.block
  proof searching.a_free_block_can_be_taken(region, block.address, needed)
  source = lists.plan_removal(region, found)
  live.check_block(region, block)
  (source, cuts.plan(region, block, blocks.read_following(region, block), needed))
}

inline fn make_allocation(edit region: [u8], source: Removal, cut: Cut) {
  lists.remove(edit region, source)
  cuts.make(edit region, cut.without(source))
  live.write_live_bit(edit region, source.address, true)
}

pub inline fn pay_for_bytes(block: Block, edit allowance: Allowance) fails Error {
  allowance.charge(block.size() / bytes_per_step)
}

inline fn clear(edit region: [u8], block: Block) {
  require is_region_size(region.size), block.fits(region.size)
  claim region == cleared(old region, block.address, block.usable_size())
  claim is_zeroed(region, block.address, block.usable_size())
  claim every at in 0..block.address - 7 { word_at(region, at) == word_at(old region, at) }
  claim live.is_live_unchecked(region, block.address)
    == live.is_live_unchecked(old region, block.address)

  region[block.address..block.address + block.usable_size()].fill(0)
}
