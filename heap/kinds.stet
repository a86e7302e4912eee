// The record of the region's size also says which kind of heap it holds. The size needs all 32 bits
// of the word's value, so the kind is in its seal. An ordinary heap pays nothing for that, and the
// quick calls decline a strict one, since they only know the ordinary seal.

import ../model/guarding { is_strict, strict_record_of }
import ../model/memory { word_at }
import ./errors { Error, Word }
import ./layout { is_region_size, size_record_at }
import ./words { decode, encode, is_sealed, read_word }

// In a strict heap, a block has just the bytes that were asked for, and a guard after them.
pub type Kind = ordinary | strict

// A strict heap's record is masked and sealed as if it were here. This is odd, so no word is.
pub const strict_position = 0x5354_5243

// Makes a strict heap out of an ordinary one that's empty.
pub fn make_strict(edit region: [u8]) {
  require is_region_size(region.size)
  claim is_strict(region)
  claim every at in 8..region.size { word_at(region, at) == word_at(old region, at) }

  stored = encode(u32(region.size - 1), strict_position)
  region.store_le64(size_record_at, stored)
  proof words.a_word_reads_back(u32(region.size - 1), strict_position)
}

// This counts as checking one word, whichever seal it has.
pub inline fn read_record(region: [u8]) -> (Word, Kind) fails Error {
  require is_region_size(region.size)
  claim if succeeds {
    result.0.value
      == if result.1 is :strict { strict_record_of(region) } else { word_at(region, 0) }
  } else {
    fails :damaged(_) and strict_record_of(region) == -1 and word_at(region, 0) == -1
  }

  record = read_word(region, size_record_at, :region_size) catch error {
    stored = region.load_le64(size_record_at)
    if not is_sealed(stored, strict_position) { fail error }

    value = decode(stored, strict_position)
    return (Word { at: size_record_at, role: :region_size, value }, :strict)
  }

  (record, :ordinary)
}
