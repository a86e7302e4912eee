// Headers and footers, which tie each block to the ones beside it in memory.

import ../model/fields { end_of, footer_before, header_of, says_follows_free, says_used, size_in }
import ../model/passes { has_header, is_boundary, meets_following, meets_preceding }
import ./errors { Error, Role, Word, contradiction, impossible }
import ./layout {
  Offset, alignment, first_block, follows_free_flag, heap_end, is_block_address, is_region_size,
  min_block_size, used_flag, word_size,
}
import ./words { read_word, write_word }

// A block, and the value of its header. That's left packed, so that a plan fits in fewer registers.
pub data Block { address: Offset, bits: u32 }

pub inline fn Block.new(address: Offset, size: u32, is_used: Bool, follows_free: Bool) -> Block {
  claim result.address == address
  claim if size % 4 == 0 {
    result.bits == size + (if is_used { 1 } else { 0 }) + (if follows_free { 2 } else { 0 })
  }

  flags = u32(is_used) * used_flag + u32(follows_free) * follows_free_flag
  Block { address, bits: size | flags }
}

pub inline fn Block.size(self) -> u32 {
  claim result == size_in(@bits)

  @bits & ~(used_flag | follows_free_flag)
}

pub inline fn Block.is_used(self) -> Bool {
  claim result == says_used(@bits)

  (@bits & used_flag) != 0
}

pub inline fn Block.follows_free(self) -> Bool {
  claim result == says_follows_free(@bits)

  (@bits & follows_free_flag) != 0
}

pub inline fn Block.end(self) -> Int { @address + @size() }

pub inline fn Block.usable_size(self) -> Int { Int(@size()) - word_size }

// Whether this is a real block, and not the end mark, and lies in the heap of a region this large.
pub fn Block.fits(self, region_size: Offset) -> Bool {
  is_block_address(region_size, @address)
    and @size() % alignment == 0
    and min_block_size <= @size() <= region_size - @address
}

// Whether this is what the region has at the block's address.
pub spec fn Block.is_in(self, region: [u8]) -> Bool {
  @address % alignment == 0 and @bits == header_of(region, @address)
}

pub inline fn Block.header(self) -> Word {
  require @address >= word_size

  role = if @size() == 0 { Role.end_mark } else { Role.header }
  Word { at: @address - word_size, role, value: @bits }
}

// Reads a header, and checks that the block ends inside the heap. A free block never follows
// another, since the two would have been merged.
pub inline fn read_block(region: [u8], address: Offset) -> Block fails Error {
  require is_region_size(region.size), word_size <= address <= region.size
  claim if fails { fails :damaged(_) }
  claim if address % alignment == 0 { succeeds == has_header(region, address) }
  claim if succeeds and address % alignment == 0 {
    result.address == address and result.is_in(region)
  }

  header = read_word(region, address - word_size, :header)
  block = Block { address, bits: header.value }
  is_possible = block.size() % alignment == 0
    and min_block_size <= block.size() <= region.size - address
    and (block.is_used() or not block.follows_free())
  if not is_possible { fail impossible(header) }
  block
}

inline fn read_end_mark(region: [u8]) -> Block fails Error {
  require is_region_size(region.size)
  claim if fails { fails :damaged(_) }
  claim succeeds == is_boundary(region, end_of(region.size))

  address = heap_end(region.size)
  header = read_word(region, address - word_size, :end_mark)
  prove ((header.value & ~follows_free_flag) == used_flag)
    == (header.value == 1 or header.value == 3) by bits
  if (header.value & ~follows_free_flag) != used_flag { fail impossible(header) }
  Block { address, bits: header.value }
}

// Reads a block, or the end mark.
pub inline fn read_boundary(region: [u8], address: Offset) -> Block fails Error {
  require is_region_size(region.size), word_size <= address <= region.size

  if address == heap_end(region.size) { read_end_mark(region) } else { read_block(region, address) }
}

pub inline fn read_footer(region: [u8], block_end: Offset) -> Word fails Error {
  require 2 * word_size <= block_end <= region.size

  read_word(region, footer_at(block_end), :footer)
}

// Reads the next block in memory, and checks that the two agree about where they meet.
pub inline fn read_following(region: [u8], block: Block) -> Block fails Error {
  require is_region_size(region.size), block.fits(region.size)
  claim if fails { fails :damaged(_) }
  claim if succeeds { result.address == block.end() }
  claim if succeeds {
    result.fits(region.size) or (result.size() == 0 and result.is_used())
  }

  claim if block.is_in(region) { succeeds == meets_following(region, block.address) }
  claim if succeeds { result.is_in(region) }

  end = block.end()
  if not block.is_used() {
    footer = read_footer(region, end)
    if footer.value != block.size() { fail contradiction(block.header(), footer) }
  }

  following = read_boundary(region, end)
  if following.follows_free() == block.is_used() {
    fail contradiction(block.header(), following.header())
  }

  following
}

// Reads the free block that `block` says it follows, by way of that one's footer.
pub inline fn read_preceding(region: [u8], block: Block) -> Block fails Error {
  require is_region_size(region.size), block.fits(region.size)
  claim if fails { fails :damaged(_) }
  claim if succeeds { result.fits(region.size) and result.end() == block.address }
  claim succeeds == meets_preceding(region, block.address)
  claim if succeeds {
    result.is_in(region) and result.bits == footer_before(region, block.address)
  }

  if block.address == first_block(region.size) { fail impossible(block.header()) }

  footer = read_footer(region, block.address)
  address = block.address - footer.value
  if not is_block_address(region.size, address) { fail impossible(footer) }

  preceding = read_block(region, address)
  if preceding.is_used() or preceding.size() != footer.value {
    fail contradiction(footer, preceding.header())
  }

  preceding
}

pub inline fn write_header(edit region: [u8], block: Block) {
  require word_size <= block.address <= region.size

  write_word(edit region, block.address - word_size, block.bits)
}

// Writes a free block's header and footer.
pub inline fn write_free(edit region: [u8], address: Offset, size: u32) {
  require address >= word_size, size >= min_block_size, address + size <= region.size

  write_header(edit region, Block(address, size, is_used: false, follows_free: false))
  write_word(edit region, footer_at(address + size), size)
}

inline fn footer_at(block_end: Int) -> Int { block_end - 2 * word_size }
