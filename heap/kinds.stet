// The record of the region's size also says which kind of heap it holds. The size needs all 32 bits
// of the word's value, so the kind is in its seal. An ordinary heap pays nothing for that, and the
// quick calls decline a strict one, since they only know the ordinary seal.

import ./errors { Error, Word }
import ./layout { is_region_size, size_record_at }
import ./words { decode, encode, is_sealed, read_word }

// In a strict heap, a block has just the bytes that were asked for, and a guard after them.
pub type Kind = ordinary | strict

// A strict heap's record is masked and sealed as if it were here. This is odd, so no word is.
const strict_position = 0x5354_5243

// Makes a strict heap out of an ordinary one that's empty.
pub fn make_strict(edit region: [u8]) {
  require is_region_size(region.size)

  region.store_le64(size_record_at, encode(u32(region.size - 1), strict_position))
}

// This counts as checking one word, whichever seal it has.
pub inline fn read_record(region: [u8]) -> (Word, Kind) fails Error {
  require is_region_size(region.size)

  record = read_word(region, size_record_at, :region_size) catch error {
    stored = region.load_le64(size_record_at)
    if not is_sealed(stored, strict_position) { fail error }

    value = decode(stored, strict_position)
    return (Word { at: size_record_at, role: :region_size, value }, :strict)
  }

  (record, :ordinary)
}
