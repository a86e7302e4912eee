// The record of the region's size also says which kind of heap it holds. The size needs all 32 bits
// of the word's value, so the kind is in its seal. An ordinary heap pays nothing for that, and the
// quick calls decline a strict one, since they only know the ordinary seal.

import ../model/guarding { is_strict, strict_record_of }
import ../model/memory { word_at }
import ./errors { Error, Word }
import ./layout { is_region_size, size_record_at }
import ./words { decode, encode, is_sealed, read_word }

// In a strict heap, a block has just the bytes that were asked for, and a guard after them.
pub type Kind = ordinary | strict

// A strict heap's record is an ordinary one's, with these bits flipped. Both halves have some, and
// model/seals.stet shows that no likely accident flips them.
pub const strict_flips: u64 = 0x0000_0004_8000_0000

// Makes a strict heap out of an ordinary one that's empty.
pub fn make_strict(edit region: [u8]) {
  require is_region_size(region.size)
  claim is_strict(region)
  claim every at in 8..region.size { word_at(region, at) == word_at(old region, at) }

  stored = encode(u32(region.size - 1), size_record_at) ^ strict_flips
  region.store_le64(size_record_at, stored)
  proof guarding.a_strict_record_reads_back(region, u32(region.size - 1))
}

// This counts as checking one word, whichever seal it has.
pub inline fn read_record(region: [u8]) -> (Word, Kind) fails Error {
  require is_region_size(region.size)
  claim if succeeds {
    result.0.value
      == if result.1 is :strict { strict_record_of(region) } else { word_at(region, 0) }
  } else {
    fails :damaged(_) and strict_record_of(region) == -1 and word_at(region, 0) == -1
  }

  record = read_word(region, size_record_at, :region_size) catch error {
    stored = region.load_le64(size_record_at) ^ strict_flips
    if not is_sealed(stored, size_record_at) { fail error }

    value = decode(stored, size_record_at)
    return (Word { at: size_record_at, role: :region_size, value }, :strict)
  }

  (record, :ordinary)
}
