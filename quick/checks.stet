// What the quick calls read. Each check is at least as strict as the plain one that it stands for.

import ../heap/layout {
  alignment, bits_per_word, class_bits_start, follows_free_flag, is_region_size, list_heads_start,
  live_bits_start, live_span, min_block_size, used_flag, word_size,
}
import ../heap/live
import ../model/effects { Links, links_of }
import ../model/fields {
  class_bits_of, footer_before, head_of, header_of, is_stocked, live_bits_of, next_of, size_in,
  start_of,
}
import ../model/passes {
  can_enter, can_leave, has_sealed_live_bit, is_boundary, is_ordinary, leads_to_free, links_forward,
}
import ./sealed { Declined, confirm, insist, is_zero, load }
import ./sizes { Class }

// A block's words are at these offsets from its address.
pub const header_at = -word_size
pub const next_link_at = 0
pub const previous_link_at = word_size

// These are from its tail, which is 16 bytes before its end. An end may not fit in 32 bits.
pub const footer_at = 0
pub const following_header_at = word_size
pub const tail_size = 2 * word_size

pub inline fn tail_of(address: u32, size: u32) -> u32 {
  require size >= tail_size, address + size <= layout.max_region_size

  address + (size - tail_size)
}

pub inline fn size_between(address: u32, tail: u32) -> u32 {
  require alignment <= address <= tail <= layout.max_region_size - tail_size

  tail - address + tail_size
}

// Where a word is in each of the tables, and which of its bits is meant.
pub inline fn class_word(class: Class) -> u32 { class / bits_per_word * word_size }

pub inline fn class_bit(class: Class) -> u32 { class % bits_per_word }

pub inline fn head_word(class: Class) -> u32 { class * word_size }

pub inline fn live_word(address: u32) -> u32 { address / live_span * word_size }

pub inline fn live_bit(address: u32) -> u32 { address / alignment % bits_per_word }

// The lowest and the highest address that a block could have.
pub data Bounds { first: u32, last: u32 }

pub fn Bounds.fits(self, region_size: Size) -> Bool {
  is_region_size(region_size)
    and @first >= live_bits_start
    and @last == region_size - min_block_size
}

// Whether these are just the bounds that the plain calls use.
pub spec fn Bounds.are_of(self, region_size: Int) -> Bool {
  1136 <= region_size <= 1 << 32 and @first == start_of(region_size) and @last == region_size - 32
}

// A free block whose links have both been checked.
pub data Listed { address: u32, class: Class, previous: u32, next: u32 }

pub spec fn Listed.links(self) -> Links {
  Links { address: @address, class: @class, previous: @previous, next: @next }
}

// Checks that this is the region that was formatted.
pub inline fn bounds_of(region: [u8]) -> Bounds fails Declined {
  claim if succeeds { is_ordinary(region) and result.are_of(region.size) }

  insist(region.size >= layout.min_region_size)
  last_byte = load(region, 0, layout.first_word_at)
  insist(Int(last_byte) + 1 == region.size)
  Bounds {
    first: (live_word(last_byte) + (live_bits_start + 2 * word_size + alignment - 1)) / alignment
      * alignment,
    last: last_byte - (min_block_size - 1),
  }
}

pub inline fn Bounds.check_address(self, address: u32) fails Declined {
  insist(address >= @first)
  insist(address <= @last)
  insist(address % alignment == 0)
}

pub inline fn Bounds.check_end(self, address: Size, size: u32) fails Declined {
  insist(address + size - min_block_size <= @last)
}

// Checks whether the live bits say that a block is in use, and returns the word that has its bit.
pub inline fn check_live(region: [u8], address: u32, is_used: Bool) -> u32 fails Declined {
  require is_region_size(region.size), address < region.size
  claim if succeeds { live.is_live_unchecked(region, address) == is_used }
  claim if succeeds {
    has_sealed_live_bit(region, address, is_used) and result == live_bits_of(region, address)
  }

  bits = load(region, live_word(address), live_bits_start)
  insist((((bits >> live_bit(address)) & 1) != 0) == is_used)
  bits
}

inline fn has_blocks(region: [u8], class: Class) -> Bool fails Declined {
  require is_region_size(region.size)
  claim if succeeds {
    class_bits_of(region, class) >= 0 and result == is_stocked(region, class)
  }

  ((load(region, class_word(class), class_bits_start) >> class_bit(class)) & 1) != 0
}

// Checks that the header after `tail` has just these flags, and is a block's or the end mark.
pub inline fn Bounds.check_following(self, tail: u32, header: u32, flags: u32) fails Declined {
  claim if succeeds and flags < 4 {
    header % 16 == flags
      and if header < 16 {
        tail > @last
      } else {
        header >= 32 and tail + size_in(header) - 16 <= @last
      }
  }

  size = header ^ flags
  insist(size % alignment == 0)
  if size >= min_block_size {
    @check_end(Int(tail) + tail_size, size)
  } else {
    insist(size == 0)
    insist(tail > @last)
  }
}

// Checks a free block's footer, and the header after that, which it returns.
pub inline fn check_tail(region: [u8], bounds: Bounds, tail: u32, size: u32) -> u32 fails Declined {
  require tail <= region.size - tail_size
  proved require bounds.are_of(region.size)
  claim sealed.checked.calls.size <= 2
  claim if succeeds and tail % alignment == 0 {
    end = tail + tail_size
    footer_before(region, end) == size
      and result == header_of(region, end)
      and result % 16 == 3
      and is_boundary(region, end)
  }

  confirm(region, tail, footer_at, size)
  following = load(region, tail, following_header_at)
  bounds.check_following(tail, following, used_flag | follows_free_flag)
  following
}

// Returns a free block's forward link, if what it leads to links back.
pub inline fn next_link(region: [u8], bounds: Bounds, address: u32) -> u32 fails Declined {
  require bounds.fits(region.size), address <= bounds.last
  proved require bounds.are_of(region.size)
  claim sealed.checked.calls.size <= 3
  claim if succeeds and address % alignment == 0 {
    result == next_of(region, address) and links_forward(region, result, address)
  }

  if is_zero(region, address, next_link_at) { return 0 }

  next = load(region, address, next_link_at)
  check_leads_to_free(region, bounds, next)
  confirm(region, next, previous_link_at, address)
  next
}

// Returns the block at the front of a list, or 0, once it's known that another can go before it.
pub inline fn front_of(region: [u8], bounds: Bounds, class: Class) -> u32 fails Declined {
  require bounds.fits(region.size)
  proved require bounds.are_of(region.size)
  claim sealed.checked.calls.size <= 4
  claim if succeeds {
    result == head_of(region, class) and can_enter(region, class)
  }

  if is_zero(region, head_word(class), list_heads_start) {
    insist(not has_blocks(region, class))
    return 0
  }

  front = load(region, head_word(class), list_heads_start)
  insist(has_blocks(region, class))
  check_leads_to_free(region, bounds, front)
  confirm(region, front, previous_link_at, 0)
  front
}

inline fn check_leads_to_free(region: [u8], bounds: Bounds, link: u32) fails Declined {
  require bounds.fits(region.size)
  proved require bounds.are_of(region.size)
  claim sealed.checked.calls.size <= 1
  claim if succeeds { leads_to_free(region, link) }

  bounds.check_address(link)
  insist((load(region, link, header_at) & used_flag) == 0)
}

// Checks both links of a free block that was found by its address.
pub inline fn locate(region: [u8], bounds: Bounds, address: u32, size: u32) -> Listed
    fails Declined {
  require bounds.fits(region.size), address <= bounds.last
  proved require bounds.are_of(region.size)
  claim sealed.checked.calls.size <= 6
  claim if succeeds and size == header_of(region, address) {
    result.links() == links_of(region, address) and can_leave(region, address)
  }

  class = sizes.class_of(size)
  var previous: u32 = 0
  if is_zero(region, address, previous_link_at) {
    insist(has_blocks(region, class))
    confirm(region, head_word(class), list_heads_start, address)
  } else {
    previous = load(region, address, previous_link_at)
    check_leads_to_free(region, bounds, previous)
    confirm(region, previous, next_link_at, address)
  }

  Listed { address, class, previous, next: next_link(region, bounds, address) }
}

// Where a forward link will lead once this block has left its list.
pub inline fn Listed.bypass(self, link: u32) -> u32 {
  if link == @address { @next } else { link }
}

// The same block, once `gone` has left its list.
pub inline fn Listed.without(self, gone: Listed) -> Listed {
  previous = if @previous == gone.address { gone.previous } else { @previous }
  Listed { ..self, previous, next: gone.bypass(@next) }
}
