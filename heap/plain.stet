// Allocating, freeing and resizing, written plainly. Each handles every case, and explains any
// damage that it finds. The caller has paid for the first step.

import ../model/calls {
  allocated, can_free, carving_from, freed, front_fit, is_served_at_once, move_for, moved,
  moved_away, resized_in_place, slid_down,
}
import ../model/clearing { cleared, is_zeroed }
import ../model/effects { links_of }
import ../model/fields { class_for, is_address, needed_for, size_of, start_of }
import ../model/guarding { is_strict, strict_record_of }
import ../model/liveness { moves_a_live_bit }
import ../model/memory { copied, word_at }
import ../model/moving
import ../model/outcomes { is_grant }
import ../model/passes { can_enter, has_sealed_live_bit, is_formatted, is_found, is_stray }
import ../model/promises { can_stay, is_in_use, is_sound, usable_at }
import ../model/resizing { cannot_grow, is_resize }
import ../model/searching { is_free_block, is_refused }
import ./allowance { Allowance }
import ./blocks { Block }
import ./cuts { Cut }
import ./errors { Error, impossible }
import ./kinds { Kind }
import ./layout { Offset, block_size_for, first_block, is_region_size }
import ./lists { Removal }
import ./live
import ./spans { Span }
import ./strict
import ./words { read_word }

// How many bytes a step pays to move, or to clear.
const bytes_per_step = 16

pub fn allocate(edit region: [u8], size: Int, edit allowance: Allowance) -> Size fails Error {
  match check_region(region) {
    :ordinary => allocate_block(edit region, size, edit allowance).address
    :strict => strict.allocate(edit region, size, edit allowance)
  }
}

pub fn allocate_cleared(edit region: [u8], size: Int, edit allowance: Allowance) -> Size
    fails Error {
  match check_region(region) {
    :ordinary => allocate_cleared_block(edit region, size, edit allowance).address
    :strict => strict.allocate_cleared(edit region, size, edit allowance)
  }
}

pub fn free(edit region: [u8], address: Int) fails Error {
  match check_region(region) {
    :ordinary => free_block(edit region, address)
    :strict => strict.free(edit region, address)
  }
}

pub fn resize(edit region: [u8], address: Int, size: Int, edit allowance: Allowance) -> Size
    fails Error {
  match check_region(region) {
    :ordinary => resize_block(edit region, address, size, edit allowance).address
    :strict => strict.resize(edit region, address, size, edit allowance)
  }
}

// The next four are the same for both kinds of heap. Their sizes include any guard and its record.
pub inline fn allocate_block(edit region: [u8], size: Int, edit allowance: Allowance) -> Block
    fails Error {
  require is_region_size(region.size)
  claim if fails { region == old region }
  claim fails == (not words.write_word called)
  claim if succeeds { is_cut_for(result, size, region.size) }
  claim if succeeds {
    live.is_live_unchecked(region, result.address)
      and not live.is_live_unchecked(old region, result.address)
  }

  claim read_word.calls.size <= 3 * (old allowance.steps_left - allowance.steps_left) + 32
  claim if size <= 488 {
    not fails :out_of_allowance and allowance.steps_left == old allowance.steps_left
  }

  claim if succeeds {
    region == allocated(old region, result.address, needed_for(size))
  }

  claim if is_served_at_once(old region, size, front_fit(old region, needed_for(size))) {
    succeeds
      and result.address == front_fit(old region, needed_for(size))
      and allowance.steps_left == old allowance.steps_left
  }

  claim if fails :out_of_allowance { old allowance.steps_left < region.size / 16 }
  claim if fails :out_of_allowance { allowance.steps_left == 0 }
  claim if is_sound(old region) {
    if succeeds {
      is_free_block(old region, result.address)
        and needed_for(size) <= size_of(old region, result.address)
    } else {
      fails :out_of_allowance
        or (fails :negative_size(_) and size < 0)
        or (fails :no_room(_) and is_refused(old region, size))
    }
  }

  (source, cut) = plan_allocation(region, size, edit allowance)

  make_allocation(edit region, source, cut)
  cut.kept()
}

pub inline fn allocate_cleared_block(
  edit region: [u8],
  size: Int,
  edit allowance: Allowance,
) -> Block fails Error {
  require is_region_size(region.size)
  claim if fails { region == old region }
  claim fails == (not words.write_word called)
  claim if succeeds { is_cut_for(result, size, region.size) }
  claim if succeeds {
    live.is_live_unchecked(region, result.address)
      and not live.is_live_unchecked(old region, result.address)
  }

  claim if succeeds { is_zeroed(region, result.address, result.usable_size()) }
  claim if succeeds and is_found(region, result.address) { result.is_in(region) }
  claim word_at(region, 0) == word_at(old region, 0)
  claim read_word.calls.size <= 3 * (old allowance.steps_left - allowance.steps_left) + 32
  claim every clear(block: wiped) returned _ {
    wiped.size() <= 16 * (old allowance.steps_left - allowance.steps_left)
  }

  claim if size <= 488 {
    old allowance.steps_left - allowance.steps_left <= needed_for(size) / 16 + 1
  }

  claim if fails :out_of_allowance { old allowance.steps_left < region.size / 8 }
  claim if fails :out_of_allowance { 16 * allowance.steps_left <= needed_for(size) }
  claim if is_sound(old region) {
    if succeeds {
      is_grant(old region, region, -1, result.address, needed_for(size))
    } else {
      fails :out_of_allowance
        or (fails :negative_size(_) and size < 0)
        or (fails :no_room(_) and is_refused(old region, size))
    }
  }

  proof outcomes.of_allocating(region, size)
  (source, cut) = plan_allocation(region, size, edit allowance)
  block = cut.kept()
  pay_for_bytes(block, edit allowance)

  // Clearing comes last, since a forged link can make the other writes land inside the block.
  make_allocation(edit region, source, cut)
  prove region == allocated(old region, block.address, needed_for(size))
  proof clearing.keeps_a_grant(old region, region, block.address, needed_for(size))
  proof effects.a_header_is_kept_or_spoiled(
    effects.unlinked(old region, source.links()),
    cut.without(source).carving(),
  )
  prove if is_found(region, block.address) { block.is_in(region) }
  clear(edit region, block)
  block
}

pub inline fn free_block(edit region: [u8], address: Int) fails Error {
  require is_region_size(region.size)
  claim if fails { region == old region }
  claim fails == (not words.write_word called)
  claim if succeeds {
    live.is_live_unchecked(old region, address) and not live.is_live_unchecked(region, address)
  }

  claim read_word.calls.size <= 29
  claim never fails :out_of_allowance
  claim never panics
  claim terminates
  claim if is_formatted(old region) { succeeds == can_free(old region, address) }
  claim if succeeds { region == freed(old region, address) }
  claim if is_stray(old region, address) { fails :not_allocated(_) }

  block = live.find(region, address)
  span = spans.from(region, block).widened(region)
  cut = cuts.plan(region, span.first, span.following, 0)

  spans.unlist(edit region, span)
  prove cut.without_span(span).is_whole(region.size)
  cuts.make(edit region, cut.without_span(span))
  live.write_live_bit(edit region, block.address, false)
}

pub inline fn resize_block(
  edit region: [u8],
  address: Int,
  size: Int,
  edit allowance: Allowance,
) -> Block fails Error {
  require is_region_size(region.size)
  claim if fails { region == old region }
  claim fails == (not words.write_word called)
  claim if succeeds { is_cut_for(result, size, region.size) }
  claim read_word.calls.size <= 3 * (old allowance.steps_left - allowance.steps_left) + 62
  claim every move(block: carried) returned _ {
    carried.size() <= 16 * (old allowance.steps_left - allowance.steps_left)
  }

  claim if fails :out_of_allowance { old allowance.steps_left < region.size / 8 }
  claim if fails :out_of_allowance {
    allowance.steps_left == 0 or 16 * allowance.steps_left < usable_at(old region, address)
  }

  claim if succeeds {
    live.is_live_unchecked(old region, address)
      and live.is_live_unchecked(region, result.address)
      and (result.address == address
        or not (live.is_live_unchecked(old region, result.address)
          or live.is_live_unchecked(region, address)))
  }

  claim if succeeds {
    moves_a_live_bit(old region, region, address, result.address)
  }

  claim if is_sound(old region) and succeeds {
    is_resize(old region, region, address, result.address, needed_for(size))
  }

  claim if is_sound(old region) and fails {
    if not is_in_use(old region, address) {
      fails :not_allocated(_)
    } else {
      fails :out_of_allowance
        or (fails :negative_size(_) and size < 0)
        or (fails :no_room(_) and cannot_grow(old region, address, size))
    }
  }

  claim if is_sound(old region) and can_stay(old region, address, size) {
    succeeds and result.address == address and allowance.steps_left == old allowance.steps_left
  }

  proof {
    outcomes.of_finding(region, address)
    resizing.every_check_passes(region, address)
    resizing.room_in_place_is_found(region, address, size)
  }

  block = live.find(region, address)
  needed = needed_size(region, size)
  span = spans.from(region, block)
  if span.size() >= needed {
    cut = cuts.plan(region, block, span.following, needed)
    spans.unlist(edit region, span)
    prove cut.without_span(span).is_whole(region.size)
    cuts.make(edit region, cut.without_span(span))
    prove region == resized_in_place(old region, address, needed)
    proof resizing.of_staying(old region, address, needed)
    return cut.kept()
  }

  wider = span.widened(region)
  if wider.size() >= needed {
    proof resizing.of_sliding(region, address, needed)
    slide_down(edit region, block, wider, needed, edit allowance)
  } else {
    proof moving.of_moving(region, address, needed)
    move_away(edit region, block, wider, size, edit allowance)
  }
}

// Whether a block is inside the region, and has about the size that a request needs.
spec fn is_cut_for(block: Block, size: Int, region_size: Offset) -> Bool {
  size >= 0 and block.fits(region_size) and needed_for(size) <= block.size() < needed_for(size) + 32
}

// Checks that this is the region that was formatted, and says which kind of heap it holds.
pub inline fn check_region(region: [u8]) -> Kind fails Error {
  claim never fails :out_of_allowance
  claim succeeds == (is_formatted(region) or is_strict(region))
  claim if succeeds { (result is :strict) == is_strict(region) }

  // The host is only blamed for a record that `format` could have written.
  claim if 1136 <= region.size <= 1 << 32 {
    (fails :damaged(_)) == (max(word_at(region, 0), strict_record_of(region)) + 1 < 1136)
  }

  if not is_region_size(region.size) { fail :bad_region_size(region.size) }

  (record, kind) = kinds.read_record(region)
  formatted_size = Int(record.value) + 1
  if not is_region_size(formatted_size) { fail impossible(record) }
  if formatted_size != region.size { fail :region_resized(formatted_size) }
  kind
}

// The size of the block that a request needs.
inline fn needed_size(region: [u8], size: Int) -> u32 fails Error {
  require is_region_size(region.size)
  claim succeeds == (0 <= size <= region.size - start_of(region.size))
  claim if succeeds { result == needed_for(size) }

  if size < 0 { fail :negative_size(size) }
  if size > region.size - first_block(region.size) { fail :no_room(size) }
  u32(block_size_for(size))
}

// Chooses the free block that a new one will be cut from.
inline fn plan_allocation(region: [u8], size: Int, edit allowance: Allowance) -> (Removal, Cut)
    fails Error {
  require is_region_size(region.size)
  claim if succeeds {
    (source, cut) = result
    is_address(region.size, source.address)
      and has_sealed_live_bit(region, source.address, false)
      and source.links().fits(region.size)
      and source.links() == links_of(region, source.address)
      and cut.is_whole(region.size)
      and cut.carving() == carving_from(region, source.address, needed_for(size))
      and needed_for(size) <= size_of(region, source.address)
  }

  claim if is_served_at_once(region, size, front_fit(region, needed_for(size))) {
    succeeds
      and result.0.address == front_fit(region, needed_for(size))
      and allowance.steps_left == old allowance.steps_left
  }

  claim read_word.calls.size <= 3 * (old allowance.steps_left - allowance.steps_left) + 32
  claim if size <= 488 {
    not fails :out_of_allowance and allowance.steps_left == old allowance.steps_left
  }

  claim 0 <= old allowance.steps_left - allowance.steps_left < region.size / 16
  claim if fails :out_of_allowance { allowance.steps_left == 0 }
  claim if is_sound(region) {
    if succeeds {
      is_free_block(region, result.0.address)
    } else {
      fails :out_of_allowance
        or (fails :negative_size(_) and size < 0)
        or (fails :no_room(_) and is_refused(region, size))
    }
  }

  needed = needed_size(region, size)
  found = lists.find(region, needed, edit allowance) else fail :no_room(size)
  block = found.block
  proof searching.a_free_block_can_be_taken(region, block.address, needed)
  source = lists.plan_removal(region, found)
  live.check_block(region, block)
  (source, cuts.plan(region, block, blocks.read_following(region, block), needed))
}

inline fn make_allocation(edit region: [u8], source: Removal, cut: Cut) {
  lists.remove(edit region, source)
  cuts.make(edit region, cut.without(source))
  live.write_live_bit(edit region, source.address, true)
}

// Grows a block by moving it to the start of its span.
fn slide_down(
  edit region: [u8],
  block: Block,
  span: Span,
  needed: u32,
  edit allowance: Allowance,
) -> Block fails Error {
  require is_region_size(region.size), span.fits(block, region.size)
  require block.size() < needed <= span.size()
  proved require block.is_in(region), span.is_in(region), not span.first.is_used(), needed % 16 == 0
  claim if fails { region == old region }
  claim fails == (not words.write_word called)
  claim every move(block: carried) returned _ {
    carried.size() <= 16 * (old allowance.steps_left - allowance.steps_left)
  }

  claim if fails :out_of_allowance { old allowance.steps_left < region.size / 8 }
  claim if fails :out_of_allowance { 16 * allowance.steps_left < block.usable_size() }
  claim if succeeds {
    result.address == span.first.address
      and region == slid_down(old region, span.stretch(), block.address, needed)
  }

  claim if succeeds {
    has_sealed_live_bit(old region, result.address, false)
      and moves_a_live_bit(old region, region, block.address, result.address)
  }

  claim if succeeds {
    result.fits(region.size) and needed <= result.size() < needed + 32
  }

  claim if has_sealed_live_bit(old region, span.first.address, false)
      and can_enter(old region, class_for(span.size() - needed)) {
    succeeds or fails :out_of_allowance
  }

  live.check_block(region, span.first)
  cut = cuts.plan(region, span.first, span.following, needed)
  pay_for_bytes(block, edit allowance)

  // The move may overwrite the old links, and the cut may overwrite the old bytes.
  spans.unlist(edit region, span)
  proof liveness.moving_takes_the_live_bit_along(
    region,
    block.address,
    span.first.address,
    block.usable_size(),
  )
  move(edit region, block, span.first.address)
  prove cut.without_span(span).is_whole(region.size)
  cuts.make(edit region, cut.without_span(span))
  cut.kept()
}

// Grows a block by allocating another and freeing its span. Both are planned before either is done.
// The span is too small, so the new block is no part of it, and the two only meet in the lists.
fn move_away(
  edit region: [u8],
  block: Block,
  span: Span,
  size: Int,
  edit allowance: Allowance,
) -> Block fails Error {
  require is_region_size(region.size), span.fits(block, region.size)
  require block.usable_size() < size
  proved require block.is_in(region), span.is_in(region)
  claim if fails { region == old region }
  claim fails == (not words.write_word called)
  claim if succeeds { is_cut_for(result, size, region.size) }

  claim read_word.calls.size <= 3 * (old allowance.steps_left - allowance.steps_left) + 40
  claim every move(block: carried) returned _ {
    carried.size() <= 16 * (old allowance.steps_left - allowance.steps_left)
  }

  claim if fails :out_of_allowance { old allowance.steps_left < region.size / 8 }
  claim if fails :out_of_allowance { 16 * allowance.steps_left < block.usable_size() }
  claim if succeeds {
    region
      == moved_away(old region, span.stretch(), block.address, result.address, needed_for(size))
  }

  claim if succeeds {
    has_sealed_live_bit(old region, result.address, false)
      and moves_a_live_bit(old region, region, block.address, result.address)
  }

  claim if is_sound(old region) {
    if succeeds {
      is_free_block(old region, result.address)
        and needed_for(size) <= size_of(old region, result.address)
    } else {
      fails :out_of_allowance or (fails :no_room(_) and is_refused(old region, size))
    }
  }

  (found, allocation) = plan_allocation(region, size, edit allowance)
  proof searching.a_list_can_be_entered(region, class_for(span.size()))
  release = cuts.plan(region, span.first, span.following, 0)
  pay_for_bytes(block, edit allowance)

  source = span.links_after_unlisting(found)
  spec plan = move_for(region, span.stretch(), found.address, needed_for(size))
  spec first = allocation.without_span(span).without(source)
  spec second = release.without_span(span).without(source).after(allocation)
  prove source.links() == plan.source, plan.source.fits(region.size)
  prove first.carving() == plan.allocation, first.is_whole(region.size)
  prove second.carving() == plan.release, second.is_whole(region.size)

  spans.unlist(edit region, span)
  lists.remove(edit region, source)
  proof liveness.moving_takes_the_live_bit_along(
    region,
    block.address,
    source.address,
    block.usable_size(),
  )
  move(edit region, block, source.address)
  cuts.make(edit region, allocation.without_span(span).without(source))
  cuts.make(edit region, release.without_span(span).without(source).after(allocation))
  allocation.kept()
}

inline fn pay_for_bytes(block: Block, edit allowance: Allowance) fails Error {
  allowance.charge(block.size() / bytes_per_step)
}

inline fn clear(edit region: [u8], block: Block) {
  require is_region_size(region.size), block.fits(region.size)
  claim region == cleared(old region, block.address, block.usable_size())
  claim is_zeroed(region, block.address, block.usable_size())
  claim every at in 0..block.address - 7 { word_at(region, at) == word_at(old region, at) }
  claim live.is_live_unchecked(region, block.address)
    == live.is_live_unchecked(old region, block.address)

  region[block.address..block.address + block.usable_size()].fill(0)
}

inline fn move(edit region: [u8], block: Block, to: Offset) {
  require is_region_size(region.size), block.fits(region.size), to + block.size() <= region.size
  claim region == moved(old region, block.address, to, block.usable_size())

  region.copy_items(block.address, to, block.usable_size())
  prove region == copied(old region, block.address, to, block.usable_size())
  live.write_live_bit(edit region, block.address, false)
  live.write_live_bit(edit region, to, true)
}
