// The terms in which guestheap.stet says what a listing gives, and why that's just the blocks of a
// sound heap.

import ./bits
import ./fields { covered_end, is_address, is_live, live_bits_of }
import ./guarding { has_good_guard, is_strict }
import ./heaps { Model }
import ./passes { is_found, is_ordinary }
import ./promises { has_none_in_use, is_in_use, is_sound }

// Whether no word of live bits is broken, or has a bit set where no block could be.
pub spec fn has_good_live_bits(region: [u8]) -> Bool {
  every address in 0..covered_end(region.size) {
    if address % 16 == 0 {
      live_bits_of(region, address) >= 0
        and if is_live(region, address) { is_address(region.size, address) }
    }
  }
}

// Whether all that a listing reads is good, apart from the blocks' own words and guards.
pub spec fn has_good_tables(region: [u8]) -> Bool {
  (is_ordinary(region) or is_strict(region)) and has_good_live_bits(region)
}

// Whether a block in use has a good header, and in a strict heap a good asked size and guard.
pub spec fn is_intact(region: [u8], address: Int) -> Bool {
  is_found(region, address) and if is_strict(region) { has_good_guard(region, address) }
}

// Whether this is the address of the first block above `above` whose live bit is set.
pub spec fn is_next(region: [u8], above: Int, address: Int) -> Bool {
  address > above
    and is_address(region.size, address)
    and is_in_use(region, address)
    and has_none_between(region, above, address)
}

pub spec fn has_none_between(region: [u8], above: Int, below: Int) -> Bool {
  every address in above + 1..below {
    not (is_address(region.size, address) and is_in_use(region, address))
  }
}

// The code searches the live bits a word at a time.
pub proof fn a_word_is_searched(region: [u8], from: Int) {
  require from >= 0, from % 16 == 0

  spec value = live_bits_of(region, from)
  claim if value >= 0 {
    later = u32(value) >> (from / 16 % 32)
    word_end = (from / 512 + 1) * 512
    next = if later == 0 { word_end } else { from + later.trailing_zeros() * 16 }
    has_none_in_use(region, from, next)
      and (later == 0 or (next < word_end and is_live(region, next)))
  }

  if value >= 0 { bits.shifting_finds_the_next_bit(u32(value), from / 16 % 32) }
}

pub proof fn every_live_bit_has_a_block(region: [u8]) {
  claim if is_sound(region) {
    every address in 0..covered_end(region.size) { has_truthful_live_bit(region, address) }
  }

  claim if is_sound(region) { has_good_live_bits(region) }

  prove every model: Model {
    if model.describes(region) {
      every address in 0..covered_end(region.size) { has_truthful_live_bit(region, address) }
    }
  } by {
    prove every address in 0..covered_end(region.size) {
      has_truthful_live_bit(region, address)
    } by {
      heaps.look_at_block(model, region, address)
    }
  }
}

spec fn has_truthful_live_bit(region: [u8], address: Int) -> Bool {
  if address % 16 == 0 {
    live_bits_of(region, address) >= 0 and if is_live(region, address) { is_found(region, address) }
  }
}
