// Why a listing gives just the blocks of a sound heap.

import ./bits
import ./fields { is_live, live_bits_of, marks_end }
import ./heaps { Model }
import ./passes { is_found }
import ./promises { has_none_in_use, is_sound }

// The code searches the live bits a word at a time.
pub proof fn a_word_is_searched(region: [u8], from: Int) {
  require from >= 0, from % 16 == 0

  spec value = live_bits_of(region, from)
  claim if value >= 0 {
    later = u32(value) >> (from / 16 % 32)
    word_end = (from / 512 + 1) * 512
    next = if later == 0 { word_end } else { from + later.trailing_zeros() * 16 }
    has_none_in_use(region, from, next)
      and (later == 0 or (next < word_end and is_live(region, next)))
  }

  if value >= 0 { bits.shifting_finds_the_next_bit(u32(value), from / 16 % 32) }
}

pub proof fn every_mark_is_a_block(region: [u8]) {
  claim if is_sound(region) {
    every address in 0..marks_end(region.size) { is_well_marked(region, address) }
  }

  prove every model: Model {
    if model.describes(region) {
      every address in 0..marks_end(region.size) { is_well_marked(region, address) }
    }
  } by {
    prove every address in 0..marks_end(region.size) { is_well_marked(region, address) } by {
      heaps.look_at_block(model, region, address)
    }
  }
}

spec fn is_well_marked(region: [u8], address: Int) -> Bool {
  if address % 16 == 0 {
    live_bits_of(region, address) >= 0 and if is_live(region, address) { is_found(region, address) }
  }
}
