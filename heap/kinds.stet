// A region's first word gives its size, and says which kind of heap it holds. The size needs all 32
// bits of the word's value, so the kind is in its seal. An ordinary heap pays nothing for that, and
// the quick calls decline a strict one, since they only know the ordinary seal.

import ../model/first_word { strict_first_word_of }
import ../model/guarding { is_strict }
import ../model/memory { word_at }
import ../model/passes { is_ordinary }
import ./errors { Error, Word, impossible }
import ./layout { first_word_at, is_region_size }
import ./words { decode, encode, is_sealed, read_word }

// In a strict heap, a block has just the bytes that were asked for, and a guard after them.
pub type Kind = ordinary | strict

// A strict heap's first word is an ordinary one's, with these bits flipped. Both halves have some,
// and model/first_word.stet shows that no likely accident flips them.
pub const strict_flips: u64 = 0x0000_0004_8000_0000

// Makes a strict heap out of an ordinary one that's empty.
pub fn make_strict(edit region: [u8]) {
  require is_region_size(region.size)
  claim is_strict(region)
  claim every at in 8..region.size { word_at(region, at) == word_at(old region, at) }

  stored = encode(u32(region.size - 1), first_word_at) ^ strict_flips
  region.store_le64(first_word_at, stored)
  proof first_word.a_strict_first_word_reads_back(region, u32(region.size - 1))
}

// Checks that this is the region that was formatted, and says which kind of heap it holds.
pub inline fn check_region(region: [u8]) -> Kind fails Error {
  claim never fails :out_of_allowance
  claim succeeds == (is_ordinary(region) or is_strict(region))
  claim if succeeds { (result is :strict) == is_strict(region) }

  // The host is only blamed for a first word that `format` could have written.
  claim if 1136 <= region.size <= 1 << 32 {
    (fails :damaged(_)) == (max(word_at(region, 0), strict_first_word_of(region)) + 1 < 1136)
  }

  if not is_region_size(region.size) { fail :bad_region_size(region.size) }

  (word, kind) = read_first_word(region)
  formatted_size = Int(word.value) + 1
  if not is_region_size(formatted_size) { fail impossible(word) }
  if formatted_size != region.size { fail :region_resized(formatted_size) }
  kind
}

// This counts as checking one word, whichever seal it has.
inline fn read_first_word(region: [u8]) -> (Word, Kind) fails Error {
  require is_region_size(region.size)
  claim if succeeds {
    result.0.value
      == if result.1 is :strict { strict_first_word_of(region) } else { word_at(region, 0) }
  } else {
    fails :damaged(_) and strict_first_word_of(region) == -1 and word_at(region, 0) == -1
  }

  word = read_word(region, first_word_at, :region_size) catch error {
    stored = region.load_le64(first_word_at) ^ strict_flips
    if not is_sealed(stored, first_word_at) { fail error }

    value = decode(stored, first_word_at)
    return (Word { at: first_word_at, role: :region_size, value }, :strict)
  }

  (word, :ordinary)
}
