// Every change to the heap takes a stretch of neighboring blocks and cuts it afresh: a block in use
// at the front, a free block behind it, or both.
//
// A cut is planned first, which reads and checks and may fail. Then it's made, which only writes
// where the plan says and can't fail. That's how a call stops before it has written anything.

import ../model/effects { Carving, carved, carving_for, flipped }
import ../model/fields { class_for }
import ../model/passes { can_enter }
import ./blocks { Block }
import ./errors { Error }
import ./layout {
  Offset, follows_free_flag, is_region_size, max_region_size, min_block_size, word_size,
}
import ./lists { Entry, Removal }
import ./spans { Span }

pub data Cut { used: Block?, rest: Entry?, following: Block }

// Whether all that the cut writes is inside a region this large.
fn Cut.fits(self, region_size: Offset) -> Bool {
  word_size <= @following.address <= region_size
    and (if @used is some(used) { word_size <= used.address <= region_size } else { true })
    and (if @rest is some(rest) { rest.fits(region_size) } else { true })
}

pub spec fn Cut.carving(self) -> Carving {
  Carving {
    start: if @used is some(used) {
      used.address
    } else if @rest is some(rest) {
      rest.address
    } else {
      0
    },
    header: if @used is some(used) { used.bits } else { 0 },
    end: @following.address,
    end_header: @following.bits,
    next: if @rest is some(rest) { rest.next } else { 0 },
  }
}

// Whether its pieces fill the stretch, so that its carving says all about it.
pub spec fn Cut.is_whole(self, region_size: Int) -> Bool {
  opaque

  claim if result { @carving().fits(region_size) }
  claim if result and 0 <= region_size <= max_region_size { @fits(region_size) }

  carving = @carving()
  carving.fits(region_size)
    and (if @used is some(used) { used.bits != 0 })
    and if @rest is some(rest) {
      rest.address == carving.rest()
        and rest.size > 0
        and rest.address + rest.size == carving.end
        and rest.class == carving.class()
    } else {
      carving.rest() == carving.end
    }
}

// Plans to keep `size` bytes in use, from the start of `first` on, and to free the others up to
// `following`. If those are too few for a block, they stay in use too.
pub inline fn plan(region: [u8], first: Block, following: Block, size: u32) -> Cut fails Error {
  require is_region_size(region.size), first.fits(region.size)
  require first.address + size <= following.address <= region.size
  claim if fails { fails :damaged(_) }
  claim succeeds
    == (following.address - first.address - size < min_block_size
      or can_enter(region, class_for(following.address - first.address - size)))
  claim if succeeds
      and first.is_in(region)
      and following.is_in(region)
      and first.address < following.address
      and size % 16 == 0 {
    result.is_whole(region.size)
      and result.carving() == carving_for(region, first.address, following.address, size)
  }

  whole = u32(following.address - first.address)
  kept = if whole - size < min_block_size { whole } else { size }
  Cut {
    used: if kept > 0 { Block(first.address, kept, true, first.follows_free()) } else { none },
    rest: if kept < whole {
      lists.plan_entry(region, first.address + kept, whole - kept)
    } else {
      none
    },
    following,
  }
}

// The block that a cut leaves in use.
pub inline fn Cut.kept(self) -> Block {
  require @used is not none

  @used else panic("the cut keeps no block")
}

// The same cut, to be made once `gone` has left its list.
pub inline fn Cut.without(self, gone: Removal) -> Cut {
  claim if gone.address != 0 { result.carving() == @carving().without(gone.links()) }
  claim every size in 0..max_region_size + 1 {
    if @is_whole(size) and gone.links().fits(size) { result.is_whole(size) }
  }

  Cut { ..self, rest: @rest.map(rest => rest.without(gone)) }
}

// The same cut, to be made once the span's free blocks have left their lists.
pub inline fn Cut.without_span(self, span: Span) -> Cut {
  claim every size in 0..max_region_size + 1 {
    if @is_whole(size) and span.is_aligned(size) {
      result.is_whole(size) and result.carving() == @carving().without_both(span.stretch())
    }
  }

  cut = if span.before is some(before) { @without(before) } else { self }
  if span.after is some(after) { cut.without(after) } else { cut }
}

// The same cut, to be made once `earlier` has been.
pub inline fn Cut.after(self, earlier: Cut) -> Cut {
  require earlier.fits(max_region_size)
  claim every size in 0..max_region_size + 1 {
    if @is_whole(size) and earlier.is_whole(size) {
      result.is_whole(size) and result.carving() == @carving().after(earlier.carving())
    }
  }

  inserted = earlier.rest else return self
  Cut { ..self, rest: @rest.map(rest => rest.after(inserted)) }
}

// The free blocks that were in the stretch must have left their lists.
pub inline fn make(edit region: [u8], cut: Cut) {
  require is_region_size(region.size), cut.fits(region.size)
  claim if cut.is_whole(region.size) { region == carved(old region, cut.carving()) }

  if cut.used is some(used) { blocks.write_header(edit region, used) }
  if cut.rest is some(rest) {
    blocks.write_free(edit region, rest.address, rest.size)
    lists.insert(edit region, rest)
  }

  following = cut.following
  prove following.bits ^ follows_free_flag == flipped(following.bits)
  proof unfold carved(old region, cut.carving())
  if following.follows_free() != (cut.rest is not none) {
    blocks.write_header(edit region, Block {
      ..following,
      bits: following.bits ^ follows_free_flag,
    })
  }
}
