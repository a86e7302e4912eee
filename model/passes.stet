// When each of the plain calls' checks passes. The plain checks are proved to pass whenever these
// hold, and the quick ones only when they hold.

import ./bits
import ./fields {
  class_bits_of, class_for, end_of, footer_before, head_of, header_of, is_address, is_live,
  is_stocked, live_bits_of, next_of, previous_of, says_follows_free, says_used, size_in, size_of,
}
import ./memory { word_at }

// Whether the first word is the one that `format` gives an ordinary heap in this region.
pub spec fn is_ordinary(region: [u8]) -> Bool {
  1136 <= region.size <= 1 << 32 and word_at(region, 0) == region.size - 1
}

pub spec fn has_header(region: [u8], address: Int) -> Bool {
  header = header_of(region, address)
  (header % 16 == 0 or header % 16 == 1 or header % 16 == 3)
    and 32 <= size_in(header) <= region.size - address
}

// Whether an address's live bit is in a word with a good seal, and has this value.
pub spec fn has_sealed_live_bit(region: [u8], address: Int, is_used: Bool) -> Bool {
  live_bits_of(region, address) >= 0 and is_live(region, address) == is_used
}

pub spec fn is_found(region: [u8], address: Int) -> Bool {
  is_address(region.size, address)
    and has_sealed_live_bit(region, address, true)
    and has_header(region, address)
    and says_used(header_of(region, address))
}

// Whether an address can be refused without blaming the bookkeeping.
pub spec fn is_stray(region: [u8], address: Int) -> Bool {
  not is_address(region.size, address) or has_sealed_live_bit(region, address, false)
}

// Whether a block or the end mark has this address.
pub spec fn is_boundary(region: [u8], address: Int) -> Bool {
  if address != end_of(region.size) { return has_header(region, address) }
  header_of(region, address) == 1 or header_of(region, address) == 3
}

pub spec fn meets_following(region: [u8], address: Int) -> Bool {
  size = size_of(region, address)
  is_free = not says_used(header_of(region, address))
  is_boundary(region, address + size)
    and says_follows_free(header_of(region, address + size)) == is_free
    and if is_free { footer_before(region, address + size) == size }
}

pub spec fn meets_preceding(region: [u8], address: Int) -> Bool {
  size = footer_before(region, address)
  size >= 32
    and is_address(region.size, address - size)
    and header_of(region, address - size) == size
}

pub spec fn has_head(region: [u8], class: Int) -> Bool {
  class_bits_of(region, class) >= 0
    and head_of(region, class) >= 0
    and is_stocked(region, class) == (head_of(region, class) != 0)
}

pub spec fn leads_to_free(region: [u8], link: Int) -> Bool {
  is_address(region.size, link)
    and header_of(region, link) >= 0
    and not says_used(header_of(region, link))
}

pub spec fn links_forward(region: [u8], link: Int, from: Int) -> Bool {
  link == 0 or (leads_to_free(region, link) and previous_of(region, link) == from)
}

pub spec fn links_backward(region: [u8], address: Int, class: Int) -> Bool {
  previous = previous_of(region, address)
  if previous == 0 {
    return has_head(region, class) and head_of(region, class) == address
  }

  leads_to_free(region, previous) and next_of(region, previous) == address
}

pub spec fn can_follow(region: [u8], link: Int, from: Int, class: Int) -> Bool {
  leads_to_free(region, link)
    and has_header(region, link)
    and class_for(header_of(region, link)) == class
    and previous_of(region, link) == from
}

// Whether a free block can leave its list.
pub spec fn can_leave(region: [u8], address: Int) -> Bool {
  links_backward(region, address, class_for(header_of(region, address)))
    and links_forward(region, next_of(region, address), address)
}

// Whether a block can go at the front of a list.
pub spec fn can_enter(region: [u8], class: Int) -> Bool {
  has_head(region, class) and links_forward(region, head_of(region, class), 0)
}

// Whether a block in use can merge with the next, or has no free one there.
pub spec fn can_merge_up(region: [u8], address: Int) -> Bool {
  next = address + size_of(region, address)
  meets_following(region, address)
    and (says_used(header_of(region, next))
      or (can_leave(region, next) and meets_following(region, next)))
}

pub spec fn can_merge_down(region: [u8], address: Int) -> Bool {
  if not says_follows_free(header_of(region, address)) { return true }
  meets_preceding(region, address) and can_leave(region, address - footer_before(region, address))
}

// Where a search of the class bits stops: at a bit that's set, a broken word, or else 128.
pub spec fn lowest_class(region: [u8], from: Int) -> Int {
  opaque

  decreases 128 - from
  claim min(from, 128) <= result <= 128
  claim result == 128 or not is_passed_over(region, result)
  claim every class in from..result { is_passed_over(region, class) }

  if from >= 128 { return 128 }
  if is_passed_over(region, from) { lowest_class(region, from + 1) } else { from }
}

pub spec fn is_passed_over(region: [u8], class: Int) -> Bool {
  class_bits_of(region, class) >= 0 and not is_stocked(region, class)
}

// The code searches a word at a time.
pub proof fn a_word_is_searched(region: [u8], from: Int) {
  require 0 <= from < 128

  spec value = class_bits_of(region, from)
  claim lowest_class(region, from)
    == if value < 0 {
      from
    } else if u32(value) >> (from % 32) == 0 {
      lowest_class(region, (from / 32 + 1) * 32)
    } else {
      from + (u32(value) >> (from % 32)).trailing_zeros()
    }

  claim if value >= 0 and u32(value) >> (from % 32) != 0 {
    lowest_class(region, from) / 32 == from / 32
  }

  if value >= 0 {
    bits.shifting_finds_the_next_bit(u32(value), from % 32)
    rest = u32(value) >> (from % 32)
    next = if rest == 0 { (from / 32 + 1) * 32 } else { from + rest.trailing_zeros() }
    prove rest == 0 or not is_passed_over(region, next)
  }
}
