// Gives a block another size. It stays where it is if there's room. Otherwise it slides down into
// the free block before it, or else moves away. Sizes are as in space.stet.

import ../model/calls { move_for, moved, moved_away, resized_in_place, slid_down }
import ../model/costs { spent, words_paid_for, words_to_move_away, words_to_refit }
import ../model/fields { class_for, needed_for, size_of }
import ../model/liveness { moves_a_live_bit }
import ../model/memory { copied }
import ../model/moving
import ../model/outcomes
import ../model/passes { can_enter, has_sealed_live_bit }
import ../model/promises { can_stay, is_in_use, is_sound, usable_at }
import ../model/resizing { cannot_grow, is_resize }
import ../model/searching { is_free_block, is_refused }
import ./allowance { Allowance }
import ./blocks { Block }
import ./cuts
import ./errors { Error }
import ./layout { Offset, is_region_size }
import ./lists
import ./live
import ./space { is_cut_for, needed_size, pay_for_bytes, plan_allocation }
import ./spans { Span }
import ./words { read_word }

// Returns the block as it is once it has at least `size` usable bytes.
pub inline fn refit(edit region: [u8], address: Int, size: Int, edit allowance: Allowance) -> Block
    fails Error {
  require is_region_size(region.size)
  claim if fails { region == old region }
  claim fails == (not words.write_word called)
  claim if succeeds { is_cut_for(result, size, region.size) }
  claim read_word.calls.size <= words_paid_for(old allowance, allowance) + words_to_refit
  claim every move(block: carried) returned _ {
    carried.size() <= 16 * spent(old allowance, allowance)
  }

  claim if fails :out_of_allowance { old allowance.steps_left < region.size / 8 }
  claim if fails :out_of_allowance {
    allowance.steps_left == 0 or 16 * allowance.steps_left < usable_at(old region, address)
  }

  claim if succeeds {
    live.is_live_unchecked(old region, address)
      and live.is_live_unchecked(region, result.address)
      and (result.address == address
        or not (live.is_live_unchecked(old region, result.address)
          or live.is_live_unchecked(region, address)))
  }

  claim if succeeds {
    moves_a_live_bit(old region, region, address, result.address)
  }

  claim if is_sound(old region) and succeeds {
    is_resize(old region, region, address, result.address, needed_for(size))
  }

  claim if is_sound(old region) and fails {
    if not is_in_use(old region, address) {
      fails :not_allocated(_)
    } else {
      fails :out_of_allowance
        or (fails :negative_size(_) and size < 0)
        or (fails :no_room(_) and cannot_grow(old region, address, size))
    }
  }

  claim if is_sound(old region) and can_stay(old region, address, size) {
    succeeds and result.address == address and spent(old allowance, allowance) == 0
  }

  proof {
    outcomes.of_finding(region, address)
    resizing.every_check_passes(region, address)
    resizing.room_in_place_is_found(region, address, size)
  }

  block = live.find(region, address)
  needed = needed_size(region, size)
  span = spans.from(region, block)
  if span.size() >= needed {
    cut = cuts.plan(region, block, span.following, needed)
    spans.unlist(edit region, span)
    prove cut.without_span(span).is_whole(region.size)
    cuts.make(edit region, cut.without_span(span))
    prove region == resized_in_place(old region, address, needed)
    proof resizing.of_staying(old region, address, needed)
    return cut.kept()
  }

  wider = span.widened(region)
  if wider.size() >= needed {
    proof resizing.of_sliding(region, address, needed)
    slide_down(edit region, block, wider, needed, edit allowance)
  } else {
    proof moving.of_moving(region, address, needed)
    move_away(edit region, block, wider, size, edit allowance)
  }
}

// Grows a block by moving it to the start of its span.
fn slide_down(
  edit region: [u8],
  block: Block,
  span: Span,
  needed: u32,
  edit allowance: Allowance,
) -> Block fails Error {
  require is_region_size(region.size), span.fits(block, region.size)
  require block.size() < needed <= span.size()
  proved require block.is_in(region), span.is_in(region), not span.first.is_used(), needed % 16 == 0
  claim if fails { region == old region }
  claim fails == (not words.write_word called)
  claim every move(block: carried) returned _ {
    carried.size() <= 16 * spent(old allowance, allowance)
  }

  claim if fails :out_of_allowance { old allowance.steps_left < region.size / 8 }
  claim if fails :out_of_allowance { 16 * allowance.steps_left < block.usable_size() }
  claim if succeeds {
    result.address == span.first.address
      and region == slid_down(old region, span.stretch(), block.address, needed)
  }

  claim if succeeds {
    has_sealed_live_bit(old region, result.address, false)
      and moves_a_live_bit(old region, region, block.address, result.address)
  }

  claim if succeeds {
    result.fits(region.size) and needed <= result.size() < needed + 32
  }

  claim if has_sealed_live_bit(old region, span.first.address, false)
      and can_enter(old region, class_for(span.size() - needed)) {
    succeeds or fails :out_of_allowance
  }

  live.check_block(region, span.first)
  cut = cuts.plan(region, span.first, span.following, needed)
  pay_for_bytes(block, edit allowance)

  // The move may overwrite the old links, and the cut may overwrite the old bytes.
  spans.unlist(edit region, span)
  proof liveness.moving_takes_the_live_bit_along(
    region,
    block.address,
    span.first.address,
    block.usable_size(),
  )
  move(edit region, block, span.first.address)
  prove cut.without_span(span).is_whole(region.size)
  cuts.make(edit region, cut.without_span(span))
  cut.kept()
}

// Grows a block by allocating another and freeing its span. Both are planned before either is done.
// The span is too small, so the new block is no part of it, and the two only meet in the lists.
fn move_away(
  edit region: [u8],
  block: Block,
  span: Span,
  size: Int,
  edit allowance: Allowance,
) -> Block fails Error {
  require is_region_size(region.size), span.fits(block, region.size)
  require block.usable_size() < size
  proved require block.is_in(region), span.is_in(region)
  claim if fails { region == old region }
  claim fails == (not words.write_word called)
  claim if succeeds { is_cut_for(result, size, region.size) }

  claim read_word.calls.size <= words_paid_for(old allowance, allowance) + words_to_move_away
  claim every move(block: carried) returned _ {
    carried.size() <= 16 * spent(old allowance, allowance)
  }

  claim if fails :out_of_allowance { old allowance.steps_left < region.size / 8 }
  claim if fails :out_of_allowance { 16 * allowance.steps_left < block.usable_size() }
  claim if succeeds {
    region
      == moved_away(old region, span.stretch(), block.address, result.address, needed_for(size))
  }

  claim if succeeds {
    has_sealed_live_bit(old region, result.address, false)
      and moves_a_live_bit(old region, region, block.address, result.address)
  }

  claim if is_sound(old region) {
    if succeeds {
      is_free_block(old region, result.address)
        and needed_for(size) <= size_of(old region, result.address)
    } else {
      fails :out_of_allowance or (fails :no_room(_) and is_refused(old region, size))
    }
  }

  (found, allocation) = plan_allocation(region, size, edit allowance)
  proof searching.a_list_can_be_entered(region, class_for(span.size()))
  release = cuts.plan(region, span.first, span.following, 0)
  pay_for_bytes(block, edit allowance)

  source = span.links_after_unlisting(found)
  spec plan = move_for(region, span.stretch(), found.address, needed_for(size))
  spec first = allocation.without_span(span).without(source)
  spec second = release.without_span(span).without(source).after(allocation)
  prove source.links() == plan.source, plan.source.fits(region.size)
  prove first.carving() == plan.allocation, first.is_whole(region.size)
  prove second.carving() == plan.release, second.is_whole(region.size)

  spans.unlist(edit region, span)
  lists.remove(edit region, source)
  proof liveness.moving_takes_the_live_bit_along(
    region,
    block.address,
    source.address,
    block.usable_size(),
  )
  move(edit region, block, source.address)
  cuts.make(edit region, allocation.without_span(span).without(source))
  cuts.make(edit region, release.without_span(span).without(source).after(allocation))
  allocation.kept()
}

inline fn move(edit region: [u8], block: Block, to: Offset) {
  require is_region_size(region.size), block.fits(region.size), to + block.size() <= region.size
  claim region == moved(old region, block.address, to, block.usable_size())

  region.copy_items(block.address, to, block.usable_size())
  prove region == copied(old region, block.address, to, block.usable_size())
  live.write_live_bit(edit region, block.address, false)
  live.write_live_bit(edit region, to, true)
}
