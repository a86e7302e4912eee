// The free lists. Each class of sizes has a doubly linked list, and a bit that says whether the
// list has any blocks. A link is a block's address, or 0 for none. It's only believed if the block
// that it leads to is free and links back.

import ./errors { Error, Word, contradiction, impossible }
import ./layout {
  Class, Offset, bits_per_word, class_bits_at, class_count, class_of, is_block_address,
  list_head_at, used_flag, word_size,
}
import ./words { read_word, write_bit, write_word }

// A place at the front of a list, which has been checked and is ready for a block.
pub data Entry { address: Offset, size: u32, class: Class, next: u32 }

pub fn clear(edit region: [u8]) {
  for class in 0..class_count {
    write_word(edit region, class_bits_at(class), 0)
    write_word(edit region, list_head_at(class), 0)
  }
}

pub inline fn plan_entry(region: [u8], address: Offset, size: u32) -> Entry fails Error {
  class = class_of(size)
  head = read_head(region, class)
  if head.value != 0 { check_forward(region, head, 0) }
  Entry { address, size, class, next: head.value }
}

pub inline fn insert(edit region: [u8], entry: Entry) {
  write_word(edit region, next_link_at(entry.address), entry.next)
  write_word(edit region, previous_link_at(entry.address), 0)
  write_word(edit region, list_head_at(entry.class), u32(entry.address))
  if entry.next == 0 {
    write_bit(edit region, class_bits_at(entry.class), class_bit(entry.class), true)
  } else {
    write_word(edit region, previous_link_at(entry.next), u32(entry.address))
  }
}

// Reads the start of a list, and checks it against the list's bit.
pub inline fn read_head(region: [u8], class: Class) -> Word fails Error {
  bits = read_word(region, class_bits_at(class), :class_bits)
  head = read_word(region, list_head_at(class), :list_head)
  if ((bits.value & class_bit(class)) == 0) != (head.value == 0) { fail contradiction(bits, head) }
  head
}

// Checks that a link from the block at `from`, or from a list's head if that's 0, is returned.
inline fn check_forward(region: [u8], link: Word, from: Offset) fails Error {
  check_leads_to_free(region, link)
  back = read_word(region, previous_link_at(link.value), :previous_link)
  if back.value != from { fail contradiction(link, back) }
}

inline fn check_leads_to_free(region: [u8], link: Word) fails Error {
  if not is_block_address(region.size, link.value) { fail impossible(link) }
  header = read_word(region, Int(link.value) - word_size, :header)
  if (header.value & used_flag) != 0 { fail contradiction(link, header) }
}

inline fn class_bit(class: Class) -> u32 { u32(1) << (class % bits_per_word) }

inline fn next_link_at(address: Offset) -> Int { address }

inline fn previous_link_at(address: Offset) -> Int { address + word_size }
