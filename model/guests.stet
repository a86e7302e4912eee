// The bookkeeping doesn't depend on what's in the guest's blocks.

import ./chains { has_same_links, is_chain }
import ./fields { start_of }
import ./heaps { Model, is_written }
import ./memory { is_place, word_at }
import ./promises { has_same_blocks, is_in_use, is_usable, usable_at }
import ./tiling { Tiles }

// Whether a byte is in a block that's in use.
spec fn is_lent(tiles: Tiles, index: Int) -> Bool {
  opaque

  tiles.lend(tiles.covering(index), index)
}

pub proof fn keep_the_heap(model: Model, before: [u8], after: [u8]) {
  require model.describes(before), after.size == before.size
  require every index in 0..before.size {
    after[index] == before[index] or is_usable(before, index)
  }

  claim model.describes(after), has_same_blocks(before, after)

  prove every at in 0..before.size {
    word_at(after, at) == word_at(before, at)
      or (is_lent(model.tiles, at) and at >= start_of(before.size))
  } by {
    if not (is_lent(model.tiles, at) and at >= start_of(before.size)) {
      prove if is_place(before, at) {
        every index in at..at + 8 { not is_usable(before, index) }
      } by {
        prove every index in at..at + 8 { not is_usable(before, index) } by {
          whole_words_are_lent(model, before, index)
        }
      }

      memory.same_bytes_are_one_word(before, after, at)
    }
  }

  other_words_are_ignored(model, before, after)
  prove model.matches_live_bits(after) by { unfold model.matches_live_bits(before) }
}

proof fn whole_words_are_lent(model: Model, region: [u8], index: Int) {
  require model.describes(region)

  spec at = index / 8 * 8
  claim if is_usable(region, index) { is_lent(model.tiles, at) and at >= start_of(region.size) }

  prove every address in 0..region.size {
    if is_in_use(region, address) and address <= index < address + usable_at(region, address) {
      is_lent(model.tiles, at) and at >= start_of(region.size)
    }
  } by {
    heaps.look_at_block(model, region, address)
    tiling.compare(model.tiles, address, model.tiles.covering(at))
  }
}

pub proof fn other_words_are_ignored(model: Model, before: [u8], after: [u8]) {
  require model.is_in(before), after.size == before.size
  require every at in 0..before.size {
    word_at(after, at) == word_at(before, at)
      or 1064 <= at < start_of(before.size) - 8
      or (is_lent(model.tiles, at) and at >= 1064)
  }

  claim model.is_in(after)

  prove every address in 0..before.size + 1 { is_written(model.tiles, after, address) } by {
    heaps.look_at(model, before, address)
    bookkeeping_is_not_lent(model.tiles, address)
  }

  prove every class in 0..128 {
    is_chain(after, class, model.list(class)) and model.is_sorted_into(class)
  } by {
    heaps.look_at_list(model, before, class)
    prove every address in model.list(class) { has_same_links(before, after, address) } by {
      heaps.look_at(model, before, address)
      bookkeeping_is_not_lent(model.tiles, address)
    }
  }
}

proof fn bookkeeping_is_not_lent(tiles: Tiles, address: Int) {
  require tiles.are_valid()

  spec footer = tiles.end(address) - 16
  claim if tiles.header(address) != 0 { not is_lent(tiles, address - 8) }
  claim if tiles.is_free(address) {
    not is_lent(tiles, address) and not is_lent(tiles, address + 8) and not is_lent(tiles, footer)
  }
}
