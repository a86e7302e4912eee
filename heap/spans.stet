// A block that's about to be freed or resized, merged with the free blocks beside it.

import ../model/effects { Links, Stretch, stretch_from, unlisted }
import ../model/fields { is_address }
import ../model/passes { can_merge_down, can_merge_up }
import ./blocks { Block, read_following, read_preceding }
import ./errors { Error }
import ./layout { Offset, is_region_size }
import ./lists { Removal }

// The stretch from `first` up to `following`. The links of `after` are as they'll be once `before`
// has left its list.
pub data Span { first: Block, following: Block, before: Removal?, after: Removal? }

pub inline fn Span.size(self) -> Int { @following.address - @first.address }

// Whether the span holds `block`, and all that it refers to is inside a region this large.
pub fn Span.fits(self, block: Block, region_size: Offset) -> Bool {
  block.fits(region_size)
    and @first.fits(region_size)
    and @first.address <= block.address
    and block.end() <= @following.address <= region_size
    and @removals_fit(region_size)
}

fn Span.removals_fit(self, region_size: Offset) -> Bool {
  (if @before is some(before) { before.fits(region_size) } else { true })
    and (if @after is some(after) { after.fits(region_size) } else { true })
}

pub spec fn Span.stretch(self) -> Stretch {
  Stretch {
    start: @first.address,
    end: @following.address,
    before: links_in(@before),
    after: links_in(@after),
  }
}

spec fn links_in(removal: Removal?) -> Links {
  if removal is some(gone) { gone.links() } else { Links {} }
}

// Whether its free blocks and their links have addresses that blocks could have.
pub spec fn Span.is_aligned(self, region_size: Int) -> Bool {
  (if @before is some(before) {
    is_address(region_size, before.address) and before.links().fits(region_size)
  })
    and (if @after is some(after) {
      is_address(region_size, after.address) and after.links().fits(region_size)
    })
}

pub spec fn Span.is_in(self, region: [u8]) -> Bool {
  @first.is_in(region) and @following.is_in(region) and @is_aligned(region.size)
}

// The block, and the one after it if that's free.
pub inline fn from(region: [u8], block: Block) -> Span fails Error {
  require is_region_size(region.size), block.fits(region.size)
  claim if fails { fails :damaged(_) }
  claim if block.is_in(region) { succeeds == can_merge_up(region, block.address) }
  claim if succeeds and block.is_in(region) {
    result.is_in(region) and result.stretch() == stretch_from(region, block.address)
  }

  next = read_following(region, block)
  if next.is_used() {
    return Span { first: block, following: next, before: none, after: none }
  }

  after = lists.plan_removal(region, lists.locate(region, next))
  Span { first: block, following: read_following(region, next), before: none, after }
}

// Adds the block before the span, if that's free.
pub inline fn Span.widened(self, region: [u8]) -> Span fails Error {
  require is_region_size(region.size), @first.fits(region.size)
  claim if fails { fails :damaged(_) }
  claim if @first.is_in(region) { succeeds == can_merge_down(region, @first.address) }
  claim if succeeds and @is_in(region) {
    result.is_in(region) and result.stretch() == @stretch().widened(region)
  }

  if not @first.follows_free() { return self }

  first = read_preceding(region, @first)
  before = lists.plan_removal(region, lists.locate(region, first))
  Span { first, following: @following, before, after: @after.map(after => after.without(before)) }
}

// The links that another free block will have once the span's have left their lists.
pub inline fn Span.links_after_unlisting(self, other: Removal) -> Removal {
  moved = if @before is some(before) { other.without(before) } else { other }
  if @after is some(after) { moved.without(after) } else { moved }
}

// Takes the span's free blocks off their lists.
pub inline fn unlist(edit region: [u8], span: Span) {
  require is_region_size(region.size), span.removals_fit(region.size)
  claim if span.is_aligned(region.size) { region == unlisted(old region, span.stretch()) }

  if span.before is some(before) { lists.remove(edit region, before) }
  if span.after is some(after) { lists.remove(edit region, after) }
}
