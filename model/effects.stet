// What the calls' edits do to any region, whether or not it's sound.

import ./bits { bit_written }
import ./fields {
  class_bits_place, class_for, covered_end, footer_before, head_of, head_place, header_of,
  is_address, live_bits_of, live_bits_place, next_of, previous_of, says_follows_free, says_used,
  size_in, size_of,
}
import ./memory { word_at, written }

// A free block's place in its list. The address is 0 if there's no such block.
pub spec data Links { address: Int = 0, class: Int = 0, previous: Int = 0, next: Int = 0 }

pub spec fn links_of(region: [u8], address: Int) -> Links {
  Links {
    address,
    class: class_for(header_of(region, address)),
    previous: previous_of(region, address),
    next: next_of(region, address),
  }
}

// Where a forward link leads once this block has left its list.
pub spec fn Links.bypass(self, link: Int) -> Int {
  if link == @address { @next } else { link }
}

pub spec fn Links.without(self, gone: Links) -> Links {
  previous = if @previous == gone.address { gone.previous } else { @previous }
  Links { ..self, previous, next: gone.bypass(@next) }
}

pub spec fn is_link(region_size: Int, link: Int) -> Bool {
  link == 0 or is_address(region_size, link)
}

pub spec fn Links.fits(self, region_size: Int) -> Bool {
  0 <= @class < 128 and is_link(region_size, @previous) and is_link(region_size, @next)
}

pub spec fn has_same_live_bits(before: [u8], after: [u8]) -> Bool {
  every address in 0..covered_end(before.size) {
    live_bits_of(after, address) == live_bits_of(before, address)
  }
}

pub spec fn stocked(region: [u8], class: Int, has_blocks: Bool) -> [u8] {
  bit_written(region, class_bits_place(class), class % 32, has_blocks)
}

pub spec fn live_bit_written(region: [u8], address: Int, is_used: Bool) -> [u8] {
  bit_written(region, live_bits_place(address), address / 16 % 32, is_used)
}

pub spec fn unlinked(region: [u8], gone: Links) -> [u8] {
  opaque

  claim result.size == region.size
  claim if gone.address == 0 { result == region }
  claim if gone.fits(region.size) { has_same_live_bits(region, result) }

  if gone.address == 0 { return region }

  backward = if gone.next == 0 { region } else { written(region, gone.next + 8, gone.previous) }
  if gone.previous != 0 { return written(backward, gone.previous, gone.next) }

  headed = written(backward, head_place(gone.class), gone.next)
  if gone.next == 0 { stocked(headed, gone.class, false) } else { headed }
}

// The block goes at the front of a list, before `next`.
pub spec fn linked(region: [u8], address: Int, class: Int, next: Int) -> [u8] {
  opaque

  claim result.size == region.size
  claim if is_address(region.size, address) and 0 <= class < 128 and is_link(region.size, next) {
    has_same_live_bits(region, result)
  }

  headed =
    written(written(written(region, address, next), address + 8, 0), head_place(class), address)
  if next == 0 { stocked(headed, class, true) } else { written(headed, next + 8, address) }
}

// A free block gets its header and its footer.
pub spec fn framed(region: [u8], address: Int, size: Int) -> [u8] {
  written(written(region, address - 8, size), address + size - 16, size)
}

// A stretch becomes a block in use, unless `header` is 0, and then a free block if anything's left.
// That goes before `next` in its list.
pub spec data Carving { start: Int, header: Int, end: Int, end_header: Int, next: Int }

pub spec fn Carving.rest(self) -> Int { @start + size_in(@header) }

pub spec fn Carving.class(self) -> Int { class_for(@end - @rest()) }

pub spec fn Carving.without(self, gone: Links) -> Carving {
  Carving { ..self, next: gone.bypass(@next) }
}

// The same carving, to be made once `earlier` has been.
pub spec fn Carving.after(self, earlier: Carving) -> Carving {
  shares_a_list = @rest() < @end and earlier.rest() < earlier.end and @class() == earlier.class()
  if shares_a_list { Carving { ..self, next: earlier.rest() } } else { self }
}

pub spec fn Carving.fits(self, region_size: Int) -> Bool {
  is_address(region_size, @start)
    and @header >= 0
    and @rest() % 16 == 0
    and (@rest() == @end or @rest() + 32 <= @end)
    and @end <= region_size
    and @end % 16 == 0
    and is_link(region_size, @next)
}

pub spec fn carving_for(region: [u8], start: Int, end: Int, needed: Int) -> Carving {
  claim if (end - start) % 16 == 0 and needed % 16 == 0 and 0 <= needed <= end - start {
    result.rest() == if end - start - needed < 32 { end } else { start + needed }
  }

  kept = if end - start - needed < 32 { end - start } else { needed }
  flags = if says_follows_free(header_of(region, start)) { 3 } else { 1 }
  Carving {
    start,
    header: if kept > 0 { kept + flags } else { 0 },
    end,
    end_header: header_of(region, end),
    next: if start + kept < end { head_of(region, class_for(end - start - kept)) } else { 0 },
  }
}

// The same header, with the opposite to say about the block before it.
pub spec fn flipped(header: Int) -> Int {
  if says_follows_free(header) { header - 2 } else { header + 2 }
}

pub spec fn carved(region: [u8], carving: Carving) -> [u8] {
  opaque

  claim result.size == region.size
  claim if carving.fits(region.size) { has_same_live_bits(region, result) }

  Carving { start, header, end, end_header, next } = carving
  rest = carving.rest()
  used = if header == 0 { region } else { written(region, start - 8, header) }
  split = if rest < end {
    linked(framed(used, rest, end - rest), rest, carving.class(), next)
  } else {
    used
  }

  if says_follows_free(end_header) == (rest < end) {
    split
  } else {
    written(split, end - 8, flipped(end_header))
  }
}

// A block in use and some free neighbors. `after` has its links as they'll be once `before` has
// gone.
pub spec data Stretch { start: Int, end: Int, before: Links, after: Links }

// The block, and the next one if that's free.
pub spec fn stretch_from(region: [u8], address: Int) -> Stretch {
  next = address + size_of(region, address)
  if says_used(header_of(region, next)) {
    return Stretch { start: address, end: next, before: Links {}, after: Links {} }
  }

  Stretch {
    start: address,
    end: next + size_of(region, next),
    before: Links {},
    after: links_of(region, next),
  }
}

pub spec fn Stretch.widened(self, region: [u8]) -> Stretch {
  if not says_follows_free(header_of(region, @start)) { return self }
  before = links_of(region, @start - footer_before(region, @start))
  Stretch { start: before.address, end: @end, before, after: @after.without(before) }
}

pub spec fn unlisted(region: [u8], stretch: Stretch) -> [u8] {
  unlinked(unlinked(region, stretch.before), stretch.after)
}

pub spec fn Carving.without_both(self, stretch: Stretch) -> Carving {
  @without(stretch.before).without(stretch.after)
}

// Whether a word is outside the lists' heads and bits.
pub inline spec fn is_outside_heads(at: Int) -> Bool { at < 8 or at >= 1064 }

pub proof fn unlinking_writes_two_links(region: [u8], gone: Links, at: Int) {
  about word_at(unlinked(region, gone), at)
  claim if region.size <= 1 << 32
      and gone.address != 0
      and gone.fits(region.size)
      and is_outside_heads(at) {
    word_at(unlinked(region, gone), at)
      == if gone.previous != 0 and at == gone.previous {
        gone.next
      } else if gone.next != 0 and at == gone.next + 8 {
        gone.previous
      } else {
        word_at(region, at)
      }
  }
}

pub proof fn linking_writes_three_links(
  region: [u8],
  address: Int,
  class: Int,
  next: Int,
  at: Int,
) {
  about word_at(linked(region, address, class, next), at)
  claim if region.size <= 1 << 32
      and is_address(region.size, address)
      and 0 <= class < 128
      and is_link(region.size, next)
      and is_outside_heads(at) {
    word_at(linked(region, address, class, next), at)
      == if next != 0 and at == next + 8 {
        address
      } else if at == address {
        next
      } else if at == address + 8 {
        0
      } else {
        word_at(region, at)
      }
  }
}

// A forged link can make a carving write over its own header, but only with a free block's address.
pub proof fn a_header_is_kept_or_spoiled(region: [u8], carving: Carving) {
  require region.size <= 1 << 32, carving.fits(region.size), 32 <= carving.header < 1 << 32

  spec header = header_of(carved(region, carving), carving.start)
  claim header == carving.header or header == carving.rest()
}
