// The bits of a word's value, for the two bitmaps.

import ./memory { unchecked_at, written }

// A broken word has no bits.
pub spec fn is_bit_set(value: Int, bit: Int) -> Bool {
  opaque

  claim if result { value > 0 }

  0 <= value < 1 << 32 and 0 <= bit < 32 and (u32(value) & (u32(1) <<% bit)) != 0
}

pub spec fn with_bit(value: Int, bit: Int, is_set: Bool) -> Int {
  opaque

  claim 0 <= result < 1 << 32

  if not (0 <= value < 1 << 32 and 0 <= bit < 32) { return 0 }
  mask = u32(1) <<% bit
  Int(if is_set { u32(value) | mask } else { u32(value) & ~mask })
}

pub spec fn bit_written(region: [u8], at: Int, bit: Int, is_set: Bool) -> [u8] {
  written(region, at, with_bit(unchecked_at(region, at), bit, is_set))
}

pub proof fn a_write_changes_one_bit(value: Int, bit: Int, is_set: Bool, other: Int) {
  about is_bit_set(with_bit(value, bit, is_set), other)
  claim if 0 <= value < 1 << 32 and 0 <= bit < 32 {
    is_bit_set(with_bit(value, bit, is_set), other)
      == if other == bit { is_set } else { is_bit_set(value, other) }
  }
}

pub proof fn setting_undoes_clearing(value: Int, bit: Int) {
  require is_bit_set(value, bit)
  claim with_bit(with_bit(value, bit, false), bit, true) == value
}

pub proof fn masking_writes_a_bit(value: u32, bit: Int) {
  require 0 <= bit < 32
  claim with_bit(value, bit, true) == value | (u32(1) <<% bit)
  claim with_bit(value, bit, false) == value & ~(u32(1) <<% bit)
}

// How the code finds the first bit that's set, from a given one on.
pub proof fn shifting_finds_the_next_bit(value: u32, from: Int) {
  require 0 <= from < 32

  spec rest = value >> from
  spec next = if rest == 0 { 32 } else { from + rest.trailing_zeros() }
  claim rest == 0 or (next < 32 and is_bit_set(value, next))
  claim every bit in from..next { not is_bit_set(value, bit) }
}

// Whether a word isn't broken, and has no bits set but these.
pub spec fn is_among(value: Int, allowed: Int) -> Bool {
  opaque

  claim if result { value >= 0 }

  value >= 0 and every bit in 0..32 {
    if is_bit_set(value, bit) { is_bit_set(allowed, bit) }
  }
}

pub proof fn masking_finds_other_bits(value: u32, allowed: u32) {
  about is_among(value, allowed)
  claim if is_among(value, allowed) { (value & ~allowed) == 0 }
}
