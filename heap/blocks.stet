// Headers and footers, which tie each block to the ones beside it in memory.

import ./errors { Error, Role, Word, contradiction, impossible }
import ./layout {
  Offset, alignment, first_block, follows_free_flag, heap_end, is_block_address, min_block_size,
  used_flag, word_size,
}
import ./words { read_word, write_word }

// A block whose header has been checked.
pub data Block { address: Offset, size: u32, is_used: Bool, follows_free: Bool }

pub inline fn Block.end(self) -> Int { @address + @size }

pub inline fn Block.usable_size(self) -> Int { Int(@size) - word_size }

pub inline fn Block.header(self) -> Word {
  flags =
    (if @is_used { used_flag } else { 0 }) | (if @follows_free { follows_free_flag } else { 0 })
  role = if @size == 0 { Role.end_mark } else { Role.header }
  Word { at: @address - word_size, role, value: @size | flags }
}

// Reads a header or the end mark, and checks that the block ends inside the heap. A free block
// never follows another, since the two would have been merged.
pub inline fn read_block(region: [u8], address: Offset) -> Block fails Error {
  end = heap_end(region.size)
  is_end = address == end
  header = read_word(region, address - word_size, if is_end { :end_mark } else { :header })
  size = header.value & ~(used_flag | follows_free_flag)
  is_used = (header.value & used_flag) != 0
  follows_free = (header.value & follows_free_flag) != 0
  is_possible = if is_end {
    size == 0 and is_used
  } else {
    size % alignment == 0
      and min_block_size <= size <= end - address
      and (is_used or not follows_free)
  }

  if not is_possible { fail impossible(header) }
  Block { address, size, is_used, follows_free }
}

// Reads the next block in memory, and checks that the two agree about where they meet.
pub inline fn read_following(region: [u8], block: Block) -> Block fails Error {
  if not block.is_used {
    footer = read_word(region, footer_at(block.end()), :footer)
    if footer.value != block.size { fail contradiction(block.header(), footer) }
  }

  following = read_block(region, block.end())
  if following.follows_free == block.is_used {
    fail contradiction(block.header(), following.header())
  }

  following
}

// Reads the free block that `block` says it follows, by way of that one's footer.
pub inline fn read_preceding(region: [u8], block: Block) -> Block fails Error {
  if block.address == first_block(region.size) { fail impossible(block.header()) }

  footer = read_word(region, footer_at(block.address), :footer)
  address = block.address - footer.value
  if not is_block_address(region.size, address) { fail impossible(footer) }

  preceding = read_block(region, address)
  if preceding.is_used or preceding.size != footer.value {
    fail contradiction(footer, preceding.header())
  }

  preceding
}

pub inline fn write_header(edit region: [u8], block: Block) {
  write_word(edit region, block.address - word_size, block.header().value)
}

// Writes a free block's header and footer.
pub inline fn write_free(edit region: [u8], address: Offset, size: u32) {
  write_header(edit region, Block { address, size, is_used: false, follows_free: false })
  write_word(edit region, footer_at(address + size), size)
}

inline fn footer_at(block_end: Int) -> Int { block_end - 2 * word_size }
