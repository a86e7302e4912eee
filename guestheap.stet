// An allocator that keeps all of its bookkeeping in a region of bytes that an untrusted guest can
// overwrite, and stays safe and bounded whatever the guest writes there.
//
// The host keeps no state. It calls `format` once, and passes the same region to each later call.
// An address is an offset into that region.

pub module

must not panic

import ./heap/allowance as work
import ./heap/audit
import ./heap/blocks { Block }
import ./heap/cuts { Cut }
import ./heap/errors
import ./heap/layout {
  Offset, block_size_for, first_block, heap_end, is_region_size, size_record_at,
}
import ./heap/lists { Removal }
import ./heap/live
import ./heap/spans { Span }
import ./heap/words { read_word, write_word }

pub type Allowance = work.Allowance
pub type Usage = audit.Usage
pub type Error = errors.Error
pub type Damage = errors.Damage
pub type Word = errors.Word
pub type Role = errors.Role

pub const min_region_size = layout.min_region_size
pub const max_region_size = layout.max_region_size

const bytes_copied_per_step = 16

// Makes an empty heap in the region, whatever it held. This is also the way to recover from damage.
pub fn format(edit region: [u8]) fails Error {
  claim succeeds == (1136 <= region.size <= 1 << 32)
  claim if fails { region == old region }
  claim fails == (not write_word called)
  claim terminates
  claim never allocates

  if not is_region_size(region.size) { fail :bad_region_size(region.size) }

  write_word(edit region, size_record_at, u32(region.size - 1))
  lists.clear(edit region)
  live.clear(edit region)

  address = first_block(region.size)
  end = heap_end(region.size)
  size = u32(end - address)
  blocks.write_free(edit region, address, size)
  lists.insert(edit region, lists.Entry { address, size, class: layout.class_of(size), next: 0 })
  blocks.write_header(edit region, Block(end, 0, is_used: true, follows_free: true))
}

// Returns the address of a new block with at least `size` usable bytes, which aren't cleared. The
// address is a multiple of 16, and is never 0.
pub fn allocate(edit region: [u8], size: Int, edit allowance: Allowance) -> Size fails Error {
  claim if fails { region == old region }
  claim fails == (not write_word called)
  claim if succeeds { is_room_for(size, result, region.size) }
  claim if succeeds {
    live.is_marked(region, result) and not live.is_marked(old region, result)
  }

  claim terminates
  claim read_word.calls.size <= 3 * (old allowance.steps_left - allowance.steps_left) + 30
  claim if size <= 488 and old allowance.steps_left > 0 {
    not fails :out_of_allowance and allowance.steps_left == old allowance.steps_left - 1
  }

  claim never allocates

  begin(region, edit allowance)
  (source, cut) = plan_allocation(region, size, edit allowance)

  lists.remove(edit region, source)
  cuts.make(edit region, cut.without(source))
  live.mark(edit region, source.address, true)
  source.address
}

// Frees a block, and merges it with the free blocks beside it. Unlike in C, 0 is refused like any
// other address that isn't in use.
pub fn free(edit region: [u8], address: Int, edit allowance: Allowance) fails Error {
  claim if fails { region == old region }
  claim fails == (not write_word called)
  claim if succeeds {
    live.is_marked(old region, address) and not live.is_marked(region, address)
  }

  claim terminates
  claim read_word.calls.size <= 30
  claim if old allowance.steps_left > 0 {
    not fails :out_of_allowance and allowance.steps_left == old allowance.steps_left - 1
  }

  claim never allocates

  begin(region, edit allowance)
  block = live.find(region, address)
  span = spans.from(region, block).widened(region)
  cut = cuts.plan(region, span.first, span.following, 0)

  spans.unlist(edit region, span)
  cuts.make(edit region, cut.without_span(span))
  live.mark(edit region, block.address, false)
}

// Gives a block at least `size` usable bytes, and returns its address. It stays where it is if it
// can, as it always can to shrink. Otherwise its bytes move with it, at a step for each 16.
pub fn resize(edit region: [u8], address: Int, size: Int, edit allowance: Allowance) -> Size
    fails Error {
  claim if fails { region == old region }
  claim fails == (not write_word called)
  claim if succeeds { is_room_for(size, result, region.size) }
  claim terminates
  claim read_word.calls.size <= 3 * (old allowance.steps_left - allowance.steps_left) + 60
  claim every move(block: moved) returned _ {
    moved.size() <= 16 * (old allowance.steps_left - allowance.steps_left)
  }

  claim never allocates

  begin(region, edit allowance)
  block = live.find(region, address)
  needed = needed_size(region, size)
  span = spans.from(region, block)
  if span.size() >= needed {
    cut = cuts.plan(region, block, span.following, needed)
    spans.unlist(edit region, span)
    cuts.make(edit region, cut.without_span(span))
    return block.address
  }

  wider = span.widened(region)
  if wider.size() >= needed {
    slide_down(edit region, block, wider, needed, edit allowance)
  } else {
    move_away(edit region, block, wider, size, edit allowance)
  }
}

// Returns how many bytes of a block the guest may use, which is at least what it asked for.
pub fn usable_size(region: [u8], address: Int, edit allowance: Allowance) -> Size fails Error {
  claim if succeeds { is_room_for(result, address, region.size) }
  claim terminates
  claim read_word.calls.size <= 3
  claim never allocates

  begin(region, edit allowance)
  live.find(region, address).usable_size()
}

// Checks all of the bookkeeping, and says how the heap is used. It takes a step for each block,
// another for each free one, and one for each 512 bytes of the region.
pub fn check(region: [u8], edit allowance: Allowance) -> Usage fails Error {
  claim terminates
  claim read_word.calls.size <= 6 * (old allowance.steps_left - allowance.steps_left) + 300
  claim never allocates

  begin(region, edit allowance)
  audit.run(region, edit allowance)
}

// A host can use this many bytes at this address without a check of its own.
pub spec fn is_room_for(size: Int, address: Int, region_size: Int) -> Bool {
  size >= 0 and address > 0 and address % 16 == 0 and address + size <= region_size
}

// Pays for a call's first step, and checks that this is the region that was formatted.
inline fn begin(region: [u8], edit allowance: Allowance) fails Error {
  allowance.charge(1)
  if not is_region_size(region.size) { fail :bad_region_size(region.size) }
  formatted_size = Int(read_word(region, size_record_at, :region_size).value) + 1
  if formatted_size != region.size { fail :region_resized(formatted_size) }
}

// The size of the block that a request needs.
inline fn needed_size(region: [u8], size: Int) -> u32 fails Error {
  if size < 0 { fail :negative_size(size) }
  if size > region.size - first_block(region.size) { fail :no_room(size) }
  u32(block_size_for(size))
}

// Chooses the free block that a new one will be cut from.
inline fn plan_allocation(region: [u8], size: Int, edit allowance: Allowance) -> (Removal, Cut)
    fails Error {
  needed = needed_size(region, size)
  found = lists.find(region, needed, edit allowance) else fail :no_room(size)
  block = found.block
  source = lists.plan_removal(region, found)
  live.check_block(region, block)
  (source, cuts.plan(region, block, blocks.read_following(region, block), needed))
}

// Grows a block by moving it to the start of its span.
fn slide_down(
  edit region: [u8],
  block: Block,
  span: Span,
  needed: u32,
  edit allowance: Allowance,
) -> Size fails Error {
  require is_region_size(region.size), span.fits(block, region.size)
  require block.size() < needed <= span.size()
  claim every move(block: moved) returned _ {
    moved.size() <= 16 * (old allowance.steps_left - allowance.steps_left)
  }

  live.check_block(region, span.first)
  cut = cuts.plan(region, span.first, span.following, needed)
  pay_to_move(block, edit allowance)

  // The move may overwrite the old links, and the cut may overwrite the old bytes.
  spans.unlist(edit region, span)
  move(edit region, block, span.first.address)
  cuts.make(edit region, cut.without_span(span))
  span.first.address
}

// Grows a block by allocating another and freeing its span. Both are planned before either is done.
// The span is too small, so the new block is no part of it, and the two only meet in the lists.
fn move_away(
  edit region: [u8],
  block: Block,
  span: Span,
  size: Int,
  edit allowance: Allowance,
) -> Size fails Error {
  require is_region_size(region.size), span.fits(block, region.size)
  require block.usable_size() < size
  claim read_word.calls.size <= 3 * (old allowance.steps_left - allowance.steps_left) + 40
  claim every move(block: moved) returned _ {
    moved.size() <= 16 * (old allowance.steps_left - allowance.steps_left)
  }

  (found, allocation) = plan_allocation(region, size, edit allowance)
  release = cuts.plan(region, span.first, span.following, 0)
  pay_to_move(block, edit allowance)

  source = span.links_after_unlisting(found)
  spans.unlist(edit region, span)
  lists.remove(edit region, source)
  move(edit region, block, source.address)
  cuts.make(edit region, allocation.without_span(span).without(source))
  cuts.make(edit region, release.without_span(span).without(source).after(allocation))
  source.address
}

inline fn pay_to_move(block: Block, edit allowance: Allowance) fails Error {
  allowance.charge(block.size() / bytes_copied_per_step)
}

inline fn move(edit region: [u8], block: Block, to: Offset) {
  region.copy_items(block.address, to, block.usable_size())
  live.mark(edit region, block.address, false)
  live.mark(edit region, to, true)
}
