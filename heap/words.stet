// Every piece of bookkeeping is a word of eight bytes: a 32-bit value that's masked with the word's
// own position, and then a seal that's worked out from both. The seal lets an explanation blame the
// very word that was overwritten. It's no secret, so a value that passes is still suspect.

import ../model/bits { bit_written, with_bit }
import ../model/memory { is_place, unchecked_at, word_at, written }
import ./errors { Error, Role, Word }
import ./layout { Offset, word_size }

// This has to be odd, so that no two values have the same seal.
const seal_factor: u32 = 0x9e37_79b1

// The 1 makes the two halves of a word differ, so that no run of one byte passes for a word.
inline fn seal(masked: u32, at: Int) -> u32 { masked *% seal_factor +% u32.wrap(at) +% 1 }

pub inline fn encode(value: u32, at: Int) -> u64 {
  masked = value ^ u32.wrap(at)
  (u64(seal(masked, at)) << 32) | u64(masked)
}

pub inline fn is_sealed(stored: u64, at: Int) -> Bool {
  u32(stored >> 32) == seal(u32.wrap(stored), at)
}

pub inline fn decode(stored: u64, at: Int) -> u32 { u32.wrap(stored) ^ u32.wrap(at) }

pub inline fn read_word(region: [u8], at: Int, role: Role) -> Word fails Error {
  require 0 <= at <= region.size - word_size
  claim if is_place(region, at) { succeeds == (word_at(region, at) >= 0) }
  claim if succeeds and is_place(region, at) { result.value == word_at(region, at) }

  stored = region.load_le64(at)
  if not is_sealed(stored, at) {
    fail Error.damaged(:overwritten(at, role, stored.le_bytes()))
  }

  Word { at, role, value: decode(stored, at) }
}

pub inline fn write_word(edit region: [u8], at: Int, value: u32) {
  require 0 <= at <= region.size - word_size
  claim decode(region.load_le64(at), at) == value
  claim if is_place(region, at) { region == written(old region, at, value) }

  region.store_le64(at, encode(value, at))
}

// Sets or clears one bit of a word. The caller must have read the word earlier in the same call,
// or this would put a good seal on damage.
pub inline fn write_bit(edit region: [u8], at: Int, bit: u32, is_set: Bool) {
  require 0 <= at <= region.size - word_size
  claim if bit != 0 { ((decode(region.load_le64(at), at) & bit) != 0) == is_set }
  claim every index in 0..32 {
    if is_place(region, at) and bit == 1 << index {
      region == bit_written(old region, at, index, is_set)
    }
  }

  value = decode(region.load_le64(at), at)
  prove if is_place(region, at) { value == unchecked_at(region, at) }
  prove every index in 0..32 {
    if bit == 1 << index {
      with_bit(value, index, is_set) == if is_set { value | bit } else { value & ~bit }
    }
  } by {
    bits.masking_writes_a_bit(value, index)
  }

  write_word(edit region, at, if is_set { value | bit } else { value & ~bit })
}

pub proof fn a_word_reads_back(value: u32, at: Offset) {
  claim is_sealed(encode(value, at), at) and decode(encode(value, at), at) == value
}

pub proof fn a_value_has_one_encoding(one: u64, other: u64, at: Offset) {
  require is_sealed(one, at), is_sealed(other, at), decode(one, at) == decode(other, at)
  claim one == other

  prove u32.wrap(one) == u32.wrap(other)
}

pub proof fn a_change_to_one_half_is_noticed(before: u64, after: u64, at: Offset) {
  require is_sealed(before, at), after != before
  require u32.wrap(after) == u32.wrap(before) or after >> 32 == before >> 32
  claim not is_sealed(after, at)
}

pub proof fn a_moved_word_is_noticed(stored: u64, from: u32, to: u32) {
  claim if is_sealed(stored, from) and is_sealed(stored, to) { from == to }
}

pub proof fn a_repeating_pattern_is_noticed(pattern: u32, at: Offset) {
  require at % word_size == 0
  claim not is_sealed((u64(pattern) << 32) | u64(pattern), at)
}
