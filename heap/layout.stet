// Where everything is in a region. It all follows from the region's size, which the guest can't
// change, and never from its contents.
//
//   first word | class bits | list heads | live bits | block | block | ... | end mark
//
// A block's address is that of its first usable byte, and its size is the distance to the next
// block's address. Its header is the word before its address:
//
//   in use:  header | the guest's bytes ...
//   strict:  header | the guest's bytes ... | guard | padding | asked size
//   free:    header | forward link | backward link | ... | footer
//
// The first word gives the region's size and its kind of heap. A class bit says that a free list
// has blocks, and a live bit says that a block in use has an address. The asked size is how many of
// a strict block's bytes are the guest's. The end mark is the header of an empty block that's
// always in use, and it has no live bit.

pub const word_size = 8
pub const alignment = 16
pub const min_block_size = 4 * word_size

// A header holds its block's size, with these flags in the low bits.
pub const used_flag: u32 = 1
pub const follows_free_flag: u32 = 2

// There's a free list for each class of sizes.
pub const class_count = 128
pub const bits_per_word = 32

// How much of the region one word of live bits covers.
pub const live_span = bits_per_word * alignment

pub const first_word_at = 0
pub const class_bits_start = first_word_at + word_size
pub const list_heads_start = class_bits_start + class_count / bits_per_word * word_size
pub const live_bits_start = list_heads_start + class_count * word_size

// The smallest region has room for the tables and one block. The largest is as far as a word's
// 32 bits can reach.
pub const min_region_size = 1136
pub const max_region_size = 1 << 32

pub type Offset = Int where 0 <= it <= max_region_size
pub type Class = Int where 0 <= it < class_count

pub fn is_region_size(size: Int) -> Bool { min_region_size <= size <= max_region_size }

pub inline fn class_bits_at(class: Class) -> Offset {
  class_bits_start + class / bits_per_word * word_size
}

pub inline fn list_head_at(class: Class) -> Offset { list_heads_start + class * word_size }

pub inline fn live_bits_at(address: Offset) -> Offset {
  live_bits_start + address / live_span * word_size
}

// The inverses of those three, for explaining a word.
pub fn first_class_in(at: Size) -> Int { (at - class_bits_start) / word_size * bits_per_word }

pub fn class_headed_at(at: Size) -> Int { (at - list_heads_start) / word_size }

pub fn first_address_in(at: Size) -> Int { (at - live_bits_start) / word_size * live_span }

pub inline fn first_block(region_size: Offset) -> Offset {
  tables_end = live_bits_start + region_size.ceil_div(live_span) * word_size
  (tables_end + word_size).round_up(alignment)
}

// The address that goes with the end mark.
pub inline fn heap_end(region_size: Offset) -> Offset { region_size / alignment * alignment }

// Whether a block could have this address.
pub inline fn is_block_address(region_size: Offset, address: Int) -> Bool {
  first_block(region_size) <= address <= region_size - min_block_size and address % alignment == 0
}

// The size of the smallest block that has this many usable bytes.
pub inline fn block_size_for(usable: Offset) -> Int {
  max((usable + word_size).round_up(alignment), min_block_size)
}

// Each size below this has a class of its own.
pub const exact_class_limit = 512

// From there on, each doubling is split into four classes.
pub inline fn class_of(size: u32) -> Class {
  if size < exact_class_limit { return size / alignment }
  doublings = (size / exact_class_limit).bit_width() - 1
  quarter = (size >> (doublings + 7)) & 3
  exact_class_limit / alignment + doublings * 4 + quarter
}

pub proof fn higher_class_is_larger(a: u32, b: u32) {
  claim if class_of(a) > class_of(b) { a > b }
}
