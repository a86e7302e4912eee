// The region's first word has the usual seal of seals.stet in an ordinary heap, and that with some
// bits flipped in a strict one. These say that no likely accident gives it the wrong one, and that
// an earlier version's first word has neither.

import ../heap/kinds { strict_flips }
import ../heap/layout { first_word_at }
import ../heap/words { decode, encode, is_sealed, product }
import ./memory { is_place, word_at }
import ./seals { ByteIndex, differs_in, is_same_but }

spec fn has_ordinary_seal(stored: u64) -> Bool { is_sealed(stored, first_word_at) }

spec fn has_strict_seal(stored: u64) -> Bool { is_sealed(stored ^ strict_flips, first_word_at) }

// The value of the region's first word, or -1 if it doesn't have a strict heap's seal.
pub spec fn strict_first_word_of(region: [u8]) -> Int {
  opaque

  claim result == -1 or (result >= 0 and word_at(region, 0) == -1)

  if not is_place(region, 0) { return -1 }
  proof no_word_has_both_seals(region.load_le64(0))
  stored = region.load_le64(0) ^ strict_flips
  if is_sealed(stored, 0) { Int(decode(stored, 0)) } else { -1 }
}

pub proof fn a_strict_first_word_reads_back(region: [u8], value: u32) {
  require is_place(region, 0), region.load_le64(0) == encode(value, 0) ^ strict_flips
  claim strict_first_word_of(region) == value

  flipping_twice_changes_nothing(encode(value, 0))
}

proof fn flipping_twice_changes_nothing(stored: u64) {
  claim (stored ^ strict_flips) ^ strict_flips == stored by bits
}

// The lowest three bits of the two halves are enough to tell most words apart.
spec fn gap(stored: u64) -> Int { (Int(stored >> 32) % 8 - Int(stored % 8) + 8) % 8 }

proof fn each_kind_has_its_gap(stored: u64) {
  claim if has_ordinary_seal(stored) { gap(stored) == 3 }
  claim if has_strict_seal(stored) { gap(stored) == 7 }

  flipped = stored ^ strict_flips
  prove flipped % 8 == stored % 8, (flipped >> 32) % 8 == ((stored >> 32) + 4) % 8 by bits
  seals.a_seal_ends_with(decode(stored, 0))
  seals.a_seal_ends_with(decode(flipped, 0))
}

pub proof fn no_word_has_both_seals(stored: u64) {
  claim not (has_ordinary_seal(stored) and has_strict_seal(stored))

  each_kind_has_its_gap(stored)
}

// So a change to one half can't turn a heap into the other kind.
pub proof fn the_kinds_differ_in_both_halves(last_byte: u32) {
  spec ordinary = encode(last_byte, first_word_at)
  spec strict = ordinary ^ strict_flips
  claim u32.wrap(ordinary) != u32.wrap(strict), ordinary >> 32 != strict >> 32
}

pub proof fn a_loop_never_swaps_the_seals(ordinary: u64, strict: u64, index: ByteIndex) {
  require has_ordinary_seal(ordinary), has_strict_seal(strict)
  claim not differs_in(ordinary, strict, index)

  if not differs_in(ordinary, strict, index) { return }

  each_kind_has_its_gap(ordinary)
  each_kind_has_its_gap(strict)
  only_the_lowest_bytes_hold_a_gap(ordinary, strict, index)

  (value, other) = (decode(ordinary, 0), decode(strict ^ strict_flips, 0))
  seals.shuffling_moves_two_bytes(product(value), product(other))
  a_top_bit_outweighs_a_low_byte(value, other)
}

proof fn only_the_lowest_bytes_hold_a_gap(ordinary: u64, strict: u64, index: ByteIndex) {
  require differs_in(ordinary, strict, index), gap(ordinary) != gap(strict)

  spec flipped = strict ^ strict_flips
  claim is_same_but(u32(ordinary >> 32), u32(flipped >> 32), 0) by bits
  claim (decode(flipped, 0) +% (1 << 31)) >> 8 == decode(ordinary, 0) >> 8 by bits
}

proof fn a_top_bit_outweighs_a_low_byte(value: u32, other: u32) {
  require (other +% (1 << 31)) >> 8 == value >> 8
  claim not is_same_but(product(value), product(other), 0)

  prove product(value) >> 8 != product(other) >> 8

  same_but_the_lowest_byte(product(value), product(other))
}

proof fn same_but_the_lowest_byte(one: u32, other: u32) {
  claim is_same_but(one, other, 0) == (one >> 8 == other >> 8) by bits
}

pub proof fn one_byte_never_swaps_the_seals(stored: u64, flipped: u8, index: Int) {
  require 0 <= index < 8

  spec changed = stored ^ (u64(flipped) <<% (8 * index))
  claim not (has_ordinary_seal(stored) and has_strict_seal(changed))

  no_word_has_both_seals(stored)
  if has_ordinary_seal(stored) and has_strict_seal(changed) {
    a_loop_never_swaps_the_seals(stored, changed, index % 4)
  }
}

pub proof fn a_repeating_pattern_is_not_strict(pattern: u32) {
  claim not has_strict_seal((u64(pattern) << 32) | u64(pattern))

  each_kind_has_its_gap((u64(pattern) << 32) | u64(pattern))
}

// Earlier versions sealed the first word like this. A strict heap's had the second position.
pub proof fn an_earlier_region_is_not_formatted(masked: u32, position: u32) {
  require position == 0 or position == 0x5354_5243

  spec stored = (u64(masked *% 0x9e37_79b1 +% position +% 1) << 32) | u64(masked)
  claim not has_ordinary_seal(stored), not has_strict_seal(stored)

  prove gap(stored) == (position + 1) % 8
  each_kind_has_its_gap(stored)
}
