// What a search of a sound heap's lists finds.

import ./calls { can_take, front_fit, has_front, is_served_at_once }
import ./fields { class_for, head_of, needed_for, next_of, says_used, size_of, start_of }
import ./heaps { Model }
import ./passes { can_enter, can_follow, has_head, lowest_class }
import ./promises { has_room, is_sound, would_fit }
import ./stretches
import ./tiling { Tiles }
import ./trails { link_to }

pub spec fn is_free_block(region: [u8], address: Int) -> Bool {
  opaque

  every model: Model {
    if model.describes(region) { model.tiles.is_free(address) }
  }
}

// Whether every free block is smaller than this.
pub spec fn is_too_large(region: [u8], needed: Int) -> Bool {
  opaque

  every model: Model {
    if model.describes(region) { are_too_small(model.tiles, needed) }
  }
}

pub spec fn are_too_small(tiles: Tiles, needed: Int) -> Bool {
  every address in 0..tiles.region_size + 1 {
    if tiles.is_free(address) { tiles.header(address) < needed }
  }
}

// Whether these are the first blocks of a list.
pub spec fn is_walk(region: [u8], class: Int, trail: [Int]) -> Bool {
  opaque

  claim if trail.size == 0 { result }

  every model: Model {
    if model.describes(region) { trail.is_prefix_of(model.list(class)) }
  }
}

pub spec fn link_after(region: [u8], class: Int, trail: [Int]) -> Int {
  if trail.size == 0 { head_of(region, class) } else { next_of(region, trail[trail.size - 1]) }
}

pub proof fn a_walk_goes_on(region: [u8], class: Int, trail: [Int]) {
  require 0 <= class < 128

  spec link = link_after(region, class, trail)
  spec is_open = has_head(region, class)
    and (link == 0 or can_follow(region, link, link_to(trail, trail.size - 1), class))
  claim if is_sound(region) and is_walk(region, class, trail) {
    is_open
      and (link == 0 or (is_free_block(region, link) and is_walk(region, class, trail + [link])))
  }

  if not is_walk(region, class, trail) { return }

  unfold is_walk(region, class, trail)
  prove every model: Model {
    if model.describes(region) {
      is_open
        and (link == 0
          or (model.tiles.is_free(link) and (trail + [link]).is_prefix_of(model.list(class))))
    }
  } by {
    heaps.look_at_item(model, region, class, trail.size)
  }
}

pub proof fn a_stocked_list_has_a_front(region: [u8], from: Int) {
  require from >= 0

  spec class = lowest_class(region, from)
  spec front = head_of(region, class)
  claim if is_sound(region) and class < 128 {
    has_front(region, class) and is_free_block(region, front) and is_walk(region, class, [front])
  }

  if class < 128 { a_walk_goes_on(region, class, []) }
}

// `trail` is the whole of the only list that could have had a block, if there's such a list.
pub proof fn nothing_was_missed(region: [u8], needed: Int, trail: [Int]) {
  require needed >= 0

  spec class = lowest_class(region, class_for(needed))
  spec is_searched = class == 128
    or (lowest_class(region, class + 1) == 128
      and is_walk(region, class, trail)
      and link_after(region, class, trail) == 0
      and every address in trail { size_of(region, address) < needed })
  claim if is_searched { is_too_large(region, needed) }

  if not is_searched { return }

  prove every model: Model {
    if model.describes(region) { are_too_small(model.tiles, needed) }
  } by {
    if class < 128 { a_walk_is_whole(model, region, class, trail) }
    prove every address in 0..region.size + 1 {
      if model.tiles.is_free(address) { model.tiles.header(address) < needed }
    } by {
      heaps.look_at(model, region, address)
      heaps.look_at_item(model, region, model.class(address), 0)
      fields.classes_rise_with_size(needed, model.tiles.header(address))
      unfold model.is_listed(address)
    }
  }
}

pub proof fn a_walk_is_whole(model: Model, region: [u8], class: Int, trail: [Int]) {
  require model.describes(region),
    0 <= class < 128,
    is_walk(region, class, trail),
    link_after(region, class, trail) == 0
  claim trail == model.list(class)

  unfold is_walk(region, class, trail)
  heaps.look_at_item(model, region, class, trail.size - 1)
  heaps.look_at_item(model, region, class, trail.size)
}

pub proof fn a_free_block_can_be_taken(region: [u8], address: Int, needed: Int) {
  claim if is_sound(region) and is_free_block(region, address) { can_take(region, address, needed) }

  prove every model: Model {
    if model.describes(region) and model.tiles.is_free(address) {
      can_take(region, address, needed)
    }
  } by {
    heaps.look_at_block(model, region, address)
    heaps.a_listed_block_can_leave(model, region, address)
    stretches.any_list_can_be_entered(model, region)
  }
}

pub proof fn a_list_can_be_entered(region: [u8], class: Int) {
  require 0 <= class < 128
  claim if is_sound(region) { can_enter(region, class) }

  a_walk_goes_on(region, class, [])
}

// Why the code refuses a request.
pub spec fn is_refused(region: [u8], size: Int) -> Bool {
  size > region.size - start_of(region.size) or is_too_large(region, needed_for(size))
}

pub proof fn a_refusal_is_fair(region: [u8], size: Int) {
  claim if is_sound(region) and is_refused(region, size) { not has_room(region, size, -1) }

  prove every model: Model {
    if model.describes(region) and is_refused(region, size) { not has_room(region, size, -1) }
  } by {
    unfold is_too_large(region, needed_for(size))
    prove every address in 0..region.size { not would_fit(region, address, size, -1) } by {
      if would_fit(region, address, size, -1) {
        room_is_in_one_block(model, region, address, size, -1)
      }
    }
  }
}

// A block of twice the size is in a higher class, so the front of some list will do. A smaller
// request has a class of its own, and never searches.
pub proof fn ample_room_needs_no_search(region: [u8], size: Int) {
  spec needed = needed_for(size)
  spec is_ample = is_sound(region) and size > 488 and has_room(region, 2 * size, -1)
  claim if is_ample { is_served_at_once(region, size, front_fit(region, needed)) }

  if not is_ample { return }

  a_refusal_is_fair(region, 2 * size)
  nothing_was_missed(region, needed_for(2 * size), [])
  fields.half_as_much_again_is_a_higher_class(needed, needed_for(2 * size))
  class = lowest_class(region, class_for(needed))
  a_stocked_list_has_a_front(region, class_for(needed))
  a_stocked_list_has_a_front(region, class + 1)
  fields.classes_rise_with_size(size_of(region, head_of(region, class)), needed)
  a_free_block_can_be_taken(region, front_fit(region, needed), needed)
}

// Room starts in a free block or the ignored one, and stops at the next block in use.
pub proof fn room_is_in_one_block(
  model: Model,
  region: [u8],
  address: Int,
  size: Int,
  ignored: Int,
) {
  require model.describes(region), would_fit(region, address, size, ignored)

  spec tiles = model.tiles
  spec block = tiles.covering(address)
  claim block <= address < tiles.end(block)
  claim block == ignored
    or (tiles.is_free(block)
      and (tiles.end(block) == ignored or tiles.header(block) >= needed_for(size)))

  tiling.there_are_no_gaps(tiles, address)
  heaps.look_at_block(model, region, block)
  room_stops_at(model, region, address, size, ignored, tiles.end(block))
}

pub proof fn room_stops_at(
  model: Model,
  region: [u8],
  address: Int,
  size: Int,
  ignored: Int,
  used: Int,
) {
  require model.describes(region), would_fit(region, address, size, ignored)
  claim if says_used(model.tiles.header(used)) and used > address and used != ignored {
    address + needed_for(size) <= used
  }

  tiling.look_at(model.tiles, used)
  heaps.look_at_block(model, region, used)
}
