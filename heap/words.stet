// Every piece of bookkeeping is a word of eight bytes: a 32-bit value that's masked with the word's
// own position, and then a seal that's worked out from both. The seal lets an explanation blame the
// very word that was overwritten. It's no secret, so a value that passes is still suspect.

import ./errors { Error, Role, Word }
import ./layout { word_size }

// This has to be odd, so that no two values have the same seal.
const seal_factor: u32 = 0x9e37_79b1

// The 1 makes the two halves of a word differ, so that no run of one byte passes for a word.
inline fn seal(masked: u32, at: Int) -> u32 { masked *% seal_factor +% u32.wrap(at) +% 1 }

pub inline fn encode(value: u32, at: Int) -> u64 {
  masked = value ^ u32.wrap(at)
  (u64(seal(masked, at)) << 32) | u64(masked)
}

pub inline fn is_sealed(stored: u64, at: Int) -> Bool {
  u32(stored >> 32) == seal(u32.wrap(stored), at)
}

pub inline fn decode(stored: u64, at: Int) -> u32 { u32.wrap(stored) ^ u32.wrap(at) }

pub inline fn read_word(region: [u8], at: Int, role: Role) -> Word fails Error {
  require 0 <= at <= region.size - word_size

  stored = region.load_le64(at)
  if not is_sealed(stored, at) {
    fail Error.damaged(:overwritten(at, role, stored.le_bytes()))
  }

  Word { at, role, value: decode(stored, at) }
}

pub inline fn write_word(edit region: [u8], at: Int, value: u32) {
  require 0 <= at <= region.size - word_size

  region.store_le64(at, encode(value, at))
}

// Sets or clears one bit of a word. The caller must have read the word earlier in the same call,
// or this would put a good seal on damage.
pub inline fn write_bit(edit region: [u8], at: Int, bit: u32, is_set: Bool) {
  require 0 <= at <= region.size - word_size

  value = decode(region.load_le64(at), at)
  write_word(edit region, at, if is_set { value | bit } else { value & ~bit })
}
