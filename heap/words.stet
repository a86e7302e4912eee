// Every piece of bookkeeping is a word of eight bytes: a 32-bit value that's masked with the word's
// own position, and then a seal that's worked out from the value. The seal lets an explanation
// blame the very word that was overwritten. It's no secret, so a value that passes is suspect too.

import ../model/bits { bit_written, with_bit }
import ../model/memory { is_place, unchecked_at, word_at, written }
import ./errors { Error, Role, Word }
import ./layout { Offset, word_size }

// This has to be odd, so that no two values have the same seal. Its low half was chosen so that a
// change to a value's third byte seldom leaves the product's top byte alone.
const seal_factor: u32 = 0x9e37_06f9

// A product only carries a change upward, so its top byte then swaps places with its second.
// Otherwise a loop that changed the top byte of both halves could keep them in agreement.
//
// The lowest byte stays, and is always 3 more than the value, modulo 8. So no run of one byte
// passes for a word, and nor does the first word of a region from before this seal.
pub inline fn seal(value: u32) -> u32 { shuffle(product(value)) }

pub inline fn product(value: u32) -> u32 { (value +% 3) *% seal_factor }

pub inline fn shuffle(bytes: u32) -> u32 { bytes.swap_bytes().rotate_left(8) }

inline fn mask(half: u32, at: Int) -> u32 { half ^ u32.wrap(at) }

pub inline fn encode(value: u32, at: Int) -> u64 { (u64(seal(value)) << 32) | u64(mask(value, at)) }

pub inline fn is_sealed(stored: u64, at: Int) -> Bool {
  u32(stored >> 32) == seal(decode(stored, at))
}

pub inline fn decode(stored: u64, at: Int) -> u32 { mask(u32.wrap(stored), at) }

pub inline fn read_word(region: [u8], at: Int, role: Role) -> Word fails Error {
  require 0 <= at <= region.size - word_size
  claim if is_place(region, at) { succeeds == (word_at(region, at) >= 0) }
  claim if succeeds and is_place(region, at) { result.value == word_at(region, at) }

  // Here and below, it's faster to handle each half by itself than to split or join them.
  value = mask(region.load_le32(at), at)
  if region.load_le32(at + 4) != seal(value) {
    fail Error.damaged(:overwritten(at, role, region.load_le64(at).le_bytes()))
  }

  Word { at, role, value }
}

pub inline fn write_word(edit region: [u8], at: Int, value: u32) {
  require 0 <= at <= region.size - word_size
  claim decode(region.load_le64(at), at) == value
  claim if is_place(region, at) { region == written(old region, at, value) }

  region.store_le32(at, mask(value, at))
  region.store_le32(at + 4, seal(value))
}

// Sets or clears one bit of a word. The caller must have read the word earlier in the same call,
// or this would put a good seal on damage.
pub inline fn write_bit(edit region: [u8], at: Int, bit: u32, is_set: Bool) {
  require 0 <= at <= region.size - word_size
  claim if bit != 0 { ((decode(region.load_le64(at), at) & bit) != 0) == is_set }
  claim every index in 0..32 {
    if is_place(region, at) and bit == 1 << index {
      region == bit_written(old region, at, index, is_set)
    }
  }

  value = mask(region.load_le32(at), at)
  prove if is_place(region, at) { value == unchecked_at(region, at) }
  prove every index in 0..32 {
    if bit == 1 << index {
      with_bit(value, index, is_set) == if is_set { value | bit } else { value & ~bit }
    }
  } by {
    bits.masking_writes_a_bit(value, index)
  }

  write_word(edit region, at, if is_set { value | bit } else { value & ~bit })
}

pub proof fn a_seal_has_one_value(one: u32, other: u32) {
  claim if seal(one) == seal(other) { one == other }

  shuffling_loses_nothing(product(one), product(other))
}

proof fn shuffling_loses_nothing(one: u32, other: u32) {
  claim if shuffle(one) == shuffle(other) { one == other } by bits
}

pub proof fn a_seal_ends_with(value: u32) {
  claim seal(value) % 8 == (Int(value) + 3) % 8

  shuffling_keeps_the_lowest_bits(product(value))
}

proof fn shuffling_keeps_the_lowest_bits(bytes: u32) {
  claim shuffle(bytes) % 8 == bytes % 8 by bits
}

pub proof fn a_word_reads_back(value: u32, at: Offset) {
  claim is_sealed(encode(value, at), at) and decode(encode(value, at), at) == value
}

pub proof fn a_value_has_one_encoding(one: u64, other: u64, at: Offset) {
  require is_sealed(one, at), is_sealed(other, at), decode(one, at) == decode(other, at)
  claim one == other

  prove u32.wrap(one) == u32.wrap(other)
}

pub proof fn a_change_to_one_half_is_noticed(before: u64, after: u64, at: Offset) {
  require is_sealed(before, at), after != before
  require u32.wrap(after) == u32.wrap(before) or after >> 32 == before >> 32
  claim not is_sealed(after, at)

  a_seal_has_one_value(decode(before, at), decode(after, at))
  halves_and_places_decide_values(before, after, u32.wrap(at), u32.wrap(at))
}

pub proof fn a_moved_word_is_noticed(stored: u64, from: u32, to: u32) {
  claim if is_sealed(stored, from) and is_sealed(stored, to) { from == to }

  a_seal_has_one_value(decode(stored, from), decode(stored, to))
  halves_and_places_decide_values(stored, stored, from, to)
}

proof fn halves_and_places_decide_values(one: u64, other: u64, from: u32, to: u32) {
  claim if from == to {
    (decode(one, from) == decode(other, to)) == (u32.wrap(one) == u32.wrap(other))
  } by bits

  claim if decode(one, from) == decode(one, to) { from == to } by bits
  claim if u32.wrap(one) == u32.wrap(other) and one >> 32 == other >> 32 { one == other } by bits
}

pub proof fn a_repeating_pattern_is_noticed(pattern: u32, at: Offset) {
  require at % word_size == 0
  claim not is_sealed((u64(pattern) << 32) | u64(pattern), at)

  stored = (u64(pattern) << 32) | u64(pattern)
  prove u32(stored >> 32) == pattern, decode(stored, at) % 8 == pattern % 8
  a_seal_ends_with(decode(stored, at))
}
