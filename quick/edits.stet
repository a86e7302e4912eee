// What the quick calls write. Forged blocks can overlap, so their words are written in the plain
// calls' order. No block can overlap the tables, so those can be written at any point.

import ../heap/layout {
  class_bits_start, is_region_size, list_heads_start, live_bits_start, min_block_size, word_size,
}
import ../heap/live
import ../model/bits { with_bit }
import ../model/effects { framed, is_link, linked, live_bit_written, stocked, unlinked }
import ../model/fields { is_address, live_bits_of }
import ../model/shortcuts { fronted }
import ./checks {
  Listed, class_bit, class_word, footer_at, head_word, header_at, live_bit, live_word, next_link_at,
  previous_link_at,
}
import ./sealed { reload, store }
import ./sizes { Class }

// `bits` is the word of live bits that was checked for this address.
pub inline fn write_live_bit(edit region: [u8], address: u32, bits: u32, is_used: Bool) {
  require is_region_size(region.size), address < region.size
  claim live.is_live_unchecked(region, address) == is_used
  claim if bits == live_bits_of(old region, address) {
    region == live_bit_written(old region, address, is_used)
  }

  prove with_bit(bits, live_bit(address), is_used)
    == if is_used {
      bits | (u32(1) << live_bit(address))
    } else {
      bits & ~(u32(1) << live_bit(address))
    }

  bit = u32(1) << live_bit(address)
  store(
    edit region,
    live_word(address),
    live_bits_start,
    if is_used { bits | bit } else { bits & ~bit },
  )
}

pub inline fn unlink(edit region: [u8], gone: Listed) {
  require is_region_size(region.size), max(gone.previous, gone.next) <= region.size - min_block_size
  proved require gone.address != 0, gone.links().fits(region.size)
  claim region == unlinked(old region, gone.links())

  if gone.next != 0 {
    store(edit region, gone.next, previous_link_at, gone.previous)
  }

  if gone.previous != 0 {
    store(edit region, gone.previous, next_link_at, gone.next)
    return
  }

  store(edit region, head_word(gone.class), list_heads_start, gone.next)
  if gone.next == 0 { write_class_bit(edit region, gone.class, false) }
}

// Writes a free block's header and footer.
pub inline fn write_free(edit region: [u8], address: u32, tail: u32, size: u32) {
  require word_size <= address <= region.size, tail <= region.size - word_size
  proved require region.size <= layout.max_region_size,
    address % 16 == 0,
    size % 16 == 0,
    tail == address + size - 16
  claim region == framed(old region, address, size)

  store(edit region, address, header_at, size)
  store(edit region, tail, footer_at, size)
}

// Puts a block at the front of a list whose bit is set already.
pub inline fn set_front(edit region: [u8], address: u32, class: Class, next: u32) {
  require is_region_size(region.size), max(address, next) <= region.size - min_block_size
  proved require is_address(region.size, address), is_link(region.size, next)
  claim region == fronted(old region, address, class, next)

  store(edit region, head_word(class), list_heads_start, address)
  if next == 0 {
    // This is apart so that both seals are constants.
    store(edit region, address, next_link_at, 0)
    store(edit region, address, previous_link_at, 0)
    return
  }

  store(edit region, address, next_link_at, next)
  store(edit region, address, previous_link_at, 0)
  store(edit region, next, previous_link_at, address)
}

pub inline fn push_front(edit region: [u8], address: u32, class: Class, next: u32) {
  require is_region_size(region.size), max(address, next) <= region.size - min_block_size
  proved require is_address(region.size, address), is_link(region.size, next)
  claim region == linked(old region, address, class, next)

  proof shortcuts.the_head_may_come_first(region, address, class, next)
  set_front(edit region, address, class, next)
  if next == 0 { write_class_bit(edit region, class, true) }
}

inline fn write_class_bit(edit region: [u8], class: Class, has_blocks: Bool) {
  require is_region_size(region.size)
  claim region == stocked(old region, class, has_blocks)

  bits = reload(region, class_word(class), class_bits_start)
  bit = u32(1) << class_bit(class)
  store(
    edit region,
    class_word(class),
    class_bits_start,
    if has_blocks { bits | bit } else { bits & ~bit },
  )
}
