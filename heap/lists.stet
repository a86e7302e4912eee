// The free lists. Each class of sizes has a doubly linked list, and a bit that says whether the
// list has any blocks. A link is a block's address, or 0 for none. It's only believed if the block
// that it leads to is free and links back.

import ./allowance { Allowance }
import ./blocks { Block, read_block }
import ./errors { Error, Word, contradiction, impossible }
import ./layout {
  Class, Offset, bits_per_word, class_bits_at, class_count, class_of, is_block_address,
  is_region_size, list_head_at, used_flag, word_size,
}
import ./words { read_word, write_bit, write_word }

// A free block's place in its list, which has been checked in both directions.
pub data Free { address: Offset, class: Class, previous: u32, next: u32 }

// A place at the front of a list, which has been checked and is ready for a block.
pub data Entry { address: Offset, size: u32, class: Class, next: u32 }

pub fn clear(edit region: [u8]) {
  for class in 0..class_count {
    write_word(edit region, class_bits_at(class), 0)
    write_word(edit region, list_head_at(class), 0)
  }
}

// Finds a free block of at least this size, if there is one.
pub inline fn find(region: [u8], size: u32, edit allowance: Allowance) -> Block? fails Error {
  class = try lowest_with_blocks(region, class_of(size))
  first = follow(region, read_head(region, class), 0, class)
  if first.size >= size { first } else { find_beyond(region, first, size, edit allowance) }
}

// `first` heads the list for `size`, but is too small. Any block of a higher class will do, so the
// rest of its list is only searched as a last resort.
fn find_beyond(region: [u8], first: Block, size: u32, edit allowance: Allowance) -> Block?
    fails Error {
  class = class_of(size)
  if lowest_with_blocks(region, class + 1) is some(higher) {
    return follow(region, read_head(region, higher), 0, higher)
  }

  var block = first
  while block.size < size {
    link = read_next_link(region, block.address)
    if link.value == 0 { return none }
    allowance.charge(1)
    block = follow(region, link, block.address, class)
  }

  block
}

// Returns the first class, from `lowest` on, whose bit says that it has blocks.
inline fn lowest_with_blocks(region: [u8], lowest: Int) -> Class? fails Error {
  var class = lowest
  while class < class_count {
    bits = read_word(region, class_bits_at(class), :class_bits).value >> (class % bits_per_word)
    if bits != 0 { return class + bits.trailing_zeros() }
    class = (class / bits_per_word + 1) * bits_per_word
  }

  none
}

// Goes forward through a class's list, by a link from the block at `from` or from the head.
pub inline fn follow(region: [u8], link: Word, from: Offset, class: Class) -> Block fails Error {
  check_forward(region, link, from)
  block = read_block(region, link.value)
  if class_of(block.size) != class { fail contradiction(link, block.header()) }
  block
}

// Reads a free block's links, and checks every word that removing it would change.
pub inline fn read_free(region: [u8], block: Block) -> Free fails Error {
  class = class_of(block.size)
  next = read_next_link(region, block.address)
  if next.value != 0 { check_forward(region, next, block.address) }

  previous = read_word(region, previous_link_at(block.address), :previous_link)
  forward = if previous.value == 0 {
    read_head(region, class)
  } else {
    check_leads_to_free(region, previous)
    read_next_link(region, previous.value)
  }

  if forward.value != block.address { fail contradiction(previous, forward) }
  Free { address: block.address, class, previous: previous.value, next: next.value }
}

// The same block, once `gone` has left its list. Nothing is read after the first write, so a plan
// has to allow for its own earlier changes.
pub inline fn Free.without(self, gone: Free) -> Free {
  previous = if @previous == gone.address { gone.previous } else { @previous }
  Free { ..self, previous, next: if @next == gone.address { gone.next } else { @next } }
}

pub inline fn remove(edit region: [u8], gone: Free) {
  if gone.next != 0 {
    write_word(edit region, previous_link_at(gone.next), gone.previous)
  }

  if gone.previous != 0 {
    write_word(edit region, next_link_at(gone.previous), gone.next)
    return
  }

  write_word(edit region, list_head_at(gone.class), gone.next)
  if gone.next == 0 {
    write_bit(edit region, class_bits_at(gone.class), class_bit(gone.class), false)
  }
}

pub inline fn plan_entry(region: [u8], address: Offset, size: u32) -> Entry fails Error {
  require is_region_size(region.size)

  class = class_of(size)
  head = read_head(region, class)
  if head.value != 0 { check_forward(region, head, 0) }
  Entry { address, size, class, next: head.value }
}

// The same place, once `gone` has left its list.
pub inline fn Entry.without(self, gone: Free) -> Entry {
  Entry { ..self, next: if @next == gone.address { gone.next } else { @next } }
}

// The same place, once `earlier` has been inserted.
pub inline fn Entry.after(self, earlier: Entry) -> Entry {
  if @class == earlier.class { Entry { ..self, next: u32(earlier.address) } } else { self }
}

pub inline fn insert(edit region: [u8], entry: Entry) {
  write_word(edit region, next_link_at(entry.address), entry.next)
  write_word(edit region, previous_link_at(entry.address), 0)
  write_word(edit region, list_head_at(entry.class), u32(entry.address))
  if entry.next == 0 {
    write_bit(edit region, class_bits_at(entry.class), class_bit(entry.class), true)
  } else {
    write_word(edit region, previous_link_at(entry.next), u32(entry.address))
  }
}

// Reads the start of a list, and checks it against the list's bit.
pub inline fn read_head(region: [u8], class: Class) -> Word fails Error {
  bits = read_word(region, class_bits_at(class), :class_bits)
  head = read_word(region, list_head_at(class), :list_head)
  if ((bits.value & class_bit(class)) == 0) != (head.value == 0) { fail contradiction(bits, head) }
  head
}

pub inline fn read_next_link(region: [u8], address: Offset) -> Word fails Error {
  read_word(region, next_link_at(address), :next_link)
}

// Checks that a link from the block at `from`, or from a list's head if that's 0, is returned.
inline fn check_forward(region: [u8], link: Word, from: Offset) fails Error {
  check_leads_to_free(region, link)
  back = read_word(region, previous_link_at(link.value), :previous_link)
  if back.value != from { fail contradiction(link, back) }
}

inline fn check_leads_to_free(region: [u8], link: Word) fails Error {
  if not is_block_address(region.size, link.value) { fail impossible(link) }
  header = read_word(region, Int(link.value) - word_size, :header)
  if (header.value & used_flag) != 0 { fail contradiction(link, header) }
}

inline fn class_bit(class: Class) -> u32 { u32(1) << (class % bits_per_word) }

inline fn next_link_at(address: Offset) -> Int { address }

inline fn previous_link_at(address: Offset) -> Int { address + word_size }
