// Every piece of bookkeeping is a word of eight bytes: a 32-bit value that's masked with the word's
// own position, and then a seal that's worked out from the value. The seal lets an explanation
// blame the very word that was overwritten. It's no secret, so a value that passes is suspect too.

import ../model/bits { bit_written, with_bit }
import ../model/memory { is_place, unchecked_at, word_at, written }
import ./errors { Error, Role, Word }
import ./layout { word_size }

// model/seals.stet says why a seal is worked out like this, and proves what it notices.
pub const seal_factor: u32 = 0x9e37_06f9

pub inline fn seal(value: u32) -> u32 { shuffle(product(value)) }

pub inline fn product(value: u32) -> u32 { (value +% 3) *% seal_factor }

pub inline fn shuffle(bytes: u32) -> u32 { bytes.swap_bytes().rotate_left(8) }

inline fn mask(half: u32, at: Int) -> u32 { half ^ u32.wrap(at) }

pub inline fn encode(value: u32, at: Int) -> u64 { (u64(seal(value)) << 32) | u64(mask(value, at)) }

pub inline fn is_sealed(stored: u64, at: Int) -> Bool {
  u32(stored >> 32) == seal(decode(stored, at))
}

pub inline fn decode(stored: u64, at: Int) -> u32 { mask(u32.wrap(stored), at) }

pub inline fn read_word(region: [u8], at: Int, role: Role) -> Word fails Error {
  require 0 <= at <= region.size - word_size
  claim if is_place(region, at) { succeeds == (word_at(region, at) >= 0) }
  claim if succeeds and is_place(region, at) { result.value == word_at(region, at) }

  // Here and below, it's faster to handle each half by itself than to split or join them.
  value = mask(region.load_le32(at), at)
  if region.load_le32(at + 4) != seal(value) {
    fail Error.damaged(:overwritten(at, role, region.load_le64(at).le_bytes()))
  }

  Word { at, role, value }
}

pub inline fn write_word(edit region: [u8], at: Int, value: u32) {
  require 0 <= at <= region.size - word_size
  claim decode(region.load_le64(at), at) == value
  claim if is_place(region, at) { region == written(old region, at, value) }

  region.store_le32(at, mask(value, at))
  region.store_le32(at + 4, seal(value))
}

// Sets or clears one bit of a word. The caller must have read the word earlier in the same call,
// or this would put a good seal on damage.
pub inline fn write_bit(edit region: [u8], at: Int, bit: u32, is_set: Bool) {
  require 0 <= at <= region.size - word_size
  claim if bit != 0 { ((decode(region.load_le64(at), at) & bit) != 0) == is_set }
  claim every index in 0..32 {
    if is_place(region, at) and bit == 1 << index {
      region == bit_written(old region, at, index, is_set)
    }
  }

  value = mask(region.load_le32(at), at)
  prove if is_place(region, at) { value == unchecked_at(region, at) }
  prove every index in 0..32 {
    if bit == 1 << index {
      with_bit(value, index, is_set) == if is_set { value | bit } else { value & ~bit }
    }
  } by {
    bits.masking_writes_a_bit(value, index)
  }

  write_word(edit region, at, if is_set { value | bit } else { value & ~bit })
}
