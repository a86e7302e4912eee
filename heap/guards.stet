// What a strict heap adds to each block in use: a guard straight after the guest's bytes, and
// the asked size, which says how many those are. That's the block's last word, so its header says
// where it is.

import ../model/effects { has_same_live_bits }
import ../model/guarding { asked_size_of, has_good_guard, has_guard, is_overrun, names }
import ../model/memory { word_at }
import ./blocks { Block }
import ./errors { Error, Overrun, impossible }
import ./kinds { Kind }
import ./layout { Offset, block_size_for, is_region_size, min_block_size, word_size }
import ./live { is_live_unchecked }
import ./words { read_word, write_word }

const guard_size = 8

// This is prime, so that equally spaced blocks go through every pattern.
const pattern_count = 113

// How many more bytes a block needs, for its guard and its asked size.
pub const overhead = guard_size + word_size

// A guard's bytes count up, and none is an ASCII character, 0 or -1. The first depends on its
// position, so that copying a byte too many from another block is nearly always noticed too.
pub inline fn guard_at(start: Size) -> u64 {
  u64(start % pattern_count) * 0x0101_0101_0101_0101 + 0x8786_8584_8382_8180
}

// Gives the guest just `size` of a block's bytes.
pub fn write(edit region: [u8], block: Block, size: Int) {
  require is_region_size(region.size), block.fits(region.size)
  require 0 <= size <= block.usable_size() - overhead
  claim write_word called
  claim has_guard(region, block.address + size)
  claim word_at(region, asked_size_at(block)) == size
  claim every index in 0..block.address + size { region[index] == (old region)[index] }
  claim every at in 0..block.address { word_at(region, at) == word_at(old region, at) }
  claim has_same_live_bits(old region, region)
  claim every address in 0..region.size {
    is_live_unchecked(region, address) == is_live_unchecked(old region, address)
  }

  start = block.address + size
  region.store_le64(start, guard_at(start))
  write_word(edit region, asked_size_at(block), u32(size))
}

// Checks a block's guard, and returns the size that was asked for.
pub fn read(region: [u8], block: Block) -> Size fails Error {
  require is_region_size(region.size), block.fits(region.size)
  claim if succeeds { result <= block.usable_size() - overhead } else { fails :damaged(_) }
  claim if succeeds and block.is_in(region) { result == asked_size_of(region, block.address) }
  claim if block.is_in(region) { succeeds == has_good_guard(region, block.address) }
  claim read_word.calls.size <= 1, first_change.calls.size <= 1
  claim if block.is_in(region) and is_overrun(region, block.address) {
    fails :damaged(:overrun(overrun)) and names(overrun, region, block.address)
  }

  address = block.address
  asked = read_word(region, asked_size_at(block), :asked_size) catch _ {
    fail :damaged(:overrun(Overrun { address, size: none, at: asked_size_at(block) }))
  }

  size = Int(asked.value)
  if not suits(block, size) { fail impossible(asked) }
  if first_change(region, address + size) is some(at) {
    fail :damaged(:overrun(Overrun { address, size, at }))
  }

  size
}

// How many of a block's bytes are the guest's. In a strict heap, this checks the guard.
pub inline fn usable_size(region: [u8], block: Block, kind: Kind) -> Size fails Error {
  require is_region_size(region.size), block.fits(region.size)

  if kind is :strict { read(region, block) } else { block.usable_size() }
}

// The first changed byte of the guard that starts here. This counts as checking a word.
inline fn first_change(region: [u8], start: Size) -> Size? {
  require start <= region.size - guard_size
  claim if region.size <= 1 << 32 { (result is none) == has_guard(region, start) }

  changes = region.load_le64(start) ^ guard_at(start)
  if changes == 0 { none } else { start + changes.trailing_zeros() / 8 }
}

// Whether a request for this size could have been given the block. A cut leaves less than a
// block's worth to spare.
inline fn suits(block: Block, size: Offset) -> Bool {
  size + overhead <= block.usable_size()
    and block.size() < block_size_for(size + overhead) + min_block_size
}

inline fn asked_size_at(block: Block) -> Int { block.end() - 2 * word_size }
