// The region's first word can have either of two seals. These say that no likely accident gives it
// the wrong one.

import ../heap/kinds { strict_position }
import ../heap/layout { size_record_at }
import ../heap/words { encode, is_sealed }

// So a change to one half can't turn a heap into the other kind.
pub proof fn the_kinds_differ_in_both_halves(last_byte: u32) {
  spec ordinary = encode(last_byte, size_record_at)
  spec strict = encode(last_byte, strict_position)
  claim u32.wrap(ordinary) != u32.wrap(strict), ordinary >> 32 != strict >> 32

  // The seals already differ in their lowest five bits.
  masked = last_byte ^ u32(strict_position)
  prove masked % 32 == last_byte % 32 + 3 - 2 * (last_byte % 4) by bits
  a_seal_ends_with(last_byte, size_record_at)
  a_seal_ends_with(last_byte, strict_position)
}

proof fn a_seal_ends_with(value: u32, at: u32) {
  claim (encode(value, at) >> 32) % 32 == (17 * ((value ^ at) % 32) + at + 1) % 32
}

pub proof fn one_byte_never_swaps_the_seals(stored: u64, flipped: u8, index: Int) {
  require 0 <= index < 8

  spec changed = stored ^ (u64(flipped) <<% (8 * index))
  claim not (is_sealed(stored, size_record_at) and is_sealed(changed, strict_position))

  swapping_seals_moves_a_half_far(stored, changed)
  prove u32.wrap(changed) == u32.wrap(stored) or changed >> 32 == stored >> 32 by bits
  prove u32.wrap(changed) != u32.wrap(stored) +% seal_distance by bits
  prove u32(changed >> 32) != u32(stored >> 32) +% u32(strict_position) by bits
}

// What has to be added to an ordinary record's low half, for its seal to be a strict one's.
const seal_distance: u32 = 0xd2d6_abcd

proof fn swapping_seals_moves_a_half_far(ordinary: u64, strict: u64) {
  claim if is_sealed(ordinary, size_record_at) and is_sealed(strict, strict_position) {
    (if strict >> 32 == ordinary >> 32 { u32.wrap(strict) == u32.wrap(ordinary) +% seal_distance })
      and if u32.wrap(strict) == u32.wrap(ordinary) {
        u32(strict >> 32) == u32(ordinary >> 32) +% u32(strict_position)
      }
  }

  if not (is_sealed(ordinary, size_record_at) and is_sealed(strict, strict_position)) { return }

  // Only one low half goes with a seal, so it's enough that this one does.
  low = u32.wrap(ordinary) +% seal_distance
  moved = (u64(u32(ordinary >> 32)) << 32) | u64(low)
  prove u32.wrap(moved) == low, moved >> 32 == ordinary >> 32
  prove is_sealed(moved, strict_position)
  if strict >> 32 == moved >> 32 and strict != moved {
    words.a_change_to_one_half_is_noticed(moved, strict, strict_position)
  }
}

pub proof fn a_repeating_pattern_is_not_strict(pattern: u32) {
  claim not is_sealed((u64(pattern) << 32) | u64(pattern), strict_position)
}
