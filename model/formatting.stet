// A region that has just been formatted holds a sound heap.

import ./chains { is_chain }
import ./effects { framed, linked }
import ./fields { class_bits_of, class_for, covered_end, end_of, head_of, live_bits_of, start_of }
import ./heaps { Model, are_written }
import ./memory { written }
import ./passes { has_head, is_ordinary }
import ./promises { is_in_use, is_sound }
import ./tiling { Tiles }

pub spec fn has_empty_lists(region: [u8], count: Int) -> Bool {
  every class in 0..count {
    class_bits_of(region, class) == 0 and head_of(region, class) == 0
  }
}

pub spec fn has_clear_live_bits(region: [u8], end: Int) -> Bool {
  every address in 0..end { live_bits_of(region, address) == 0 }
}

// The region once all of its room has become one free block.
pub spec fn opened(cleared: [u8]) -> [u8] {
  (start, end) = (start_of(cleared.size), end_of(cleared.size))
  written(linked(framed(cleared, start, end - start), start, class_for(end - start), 0), end - 8, 3)
}

spec fn empty_model(region_size: Int) -> Model {
  opaque

  (start, end) = (start_of(region_size), end_of(region_size))
  headers = range_list(0, region_size + 1)
    .map(address => if address == start { end - start } else if address == end { 3 } else { 0 })
  lists = range_list(0, 128).map(class => only_if(class == class_for(end - start), start))
  Model { tiles: Tiles { region_size, headers }, lists }
}

spec fn only_if(is_there: Bool, address: Int) -> List<Int> {
  if is_there { [address] } else { [] }
}

spec fn is_empty(model: Model, region_size: Int) -> Bool {
  (start, end) = (start_of(region_size), end_of(region_size))
  model.tiles.region_size == region_size
    and model.lists.size == 128
    and (every address in 0..region_size + 1 {
      model.tiles.header(address)
        == if address == start { end - start } else if address == end { 3 } else { 0 }
    })
    and every class in 0..128 {
      model.list(class) == only_if(class == class_for(end - start), start)
    }
}

pub proof fn makes_a_sound_heap(cleared: [u8]) {
  require is_ordinary(cleared),
    has_empty_lists(cleared, 128),
    has_clear_live_bits(cleared, covered_end(cleared.size))

  spec region = opened(cleared)
  claim is_sound(region), every address in 0..cleared.size { not is_in_use(region, address) }

  model = empty_model(cleared.size)
  prove is_empty(model, cleared.size) by { unfold empty_model(cleared.size) }
  tiling.one_block_is_valid(model.tiles)
  prove are_written(model.tiles, region) by { unfold are_written(model.tiles, region) }
  prove every class in 0..128 { is_chain(region, class, model.list(class)) } by {
    makes_a_list(cleared, class)
  }

  prove model.is_linked_in(region) by { unfold model.is_linked_in(region) }
  prove model.lists_all() by {
    unfold model.lists_all()
    unfold model.is_listed(start_of(cleared.size))
  }

  prove has_clear_live_bits(region, covered_end(cleared.size))
  prove model.matches_live_bits(region) by { unfold model.matches_live_bits(region) }
  prove model.describes(region)
}

proof fn makes_a_list(cleared: [u8], class: Int) {
  require is_ordinary(cleared), has_empty_lists(cleared, 128), 0 <= class < 128

  spec start = start_of(cleared.size)
  spec size = end_of(cleared.size) - start
  spec list = only_if(class == class_for(size), start)
  claim is_chain(opened(cleared), class, list)

  prove has_head(cleared, class), has_head(cleared, class_for(size))
  prove has_head(framed(cleared, start, size), class)
  chains.linking_sets_a_head(framed(cleared, start, size), start, class_for(size))
  unfold is_chain(opened(cleared), class, list)
}
