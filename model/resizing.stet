// Resizing a block within its own stretch keeps a sound heap sound, and keeps the block's bytes.

import ./calls { carving_of, moved, resized_in_place, slid_down, stretch_around }
import ./cutting { is_edited_within }
import ./effects { Stretch, stretch_from, unlisted }
import ./fields { is_address, needed_for, size_of, start_of }
import ./heaps { Model }
import ./liveness { moves_a_live_bit }
import ./memory { can_copy, has_copy, has_same_bytes }
import ./outcomes { is_grant }
import ./passes { can_enter, can_merge_down, can_merge_up, has_sealed_live_bit }
import ./promises { can_stay, has_room, is_in_use, is_sound, keeps_contents, usable_at, would_fit }
import ./searching { is_too_large }
import ./stretches { is_stretch, without_stretch }
import ./tiling

pub spec fn is_resize(before: [u8], after: [u8], from: Int, to: Int, needed: Int) -> Bool {
  is_grant(before, after, from, to, needed) and keeps_contents(before, after, from, to)
}

pub proof fn every_check_passes(region: [u8], address: Int) {
  spec start = stretch_around(region, address).start
  spec all_pass = can_merge_up(region, address)
    and can_merge_down(region, address)
    and (start == address or has_sealed_live_bit(region, start, false))
    and every class in 0..128 { can_enter(region, class) }
  claim if is_sound(region) and is_in_use(region, address) { all_pass }

  prove every model: Model {
    if model.describes(region) and is_in_use(region, address) { all_pass }
  } by {
    heaps.look_at_block(model, region, address)
    stretches.a_block_can_merge(model, region, address)
    stretches.any_list_can_be_entered(model, region)
  }
}

pub proof fn of_staying(region: [u8], address: Int, needed: Int) {
  require is_in_use(region, address),
    needed % 16 == 0,
    32 <= needed <= stretch_from(region, address).end - address

  spec is_kept =
    is_resize(region, resized_in_place(region, address, needed), address, address, needed)
  claim if is_sound(region) { is_kept }

  prove every model: Model {
    if model.describes(region) { is_kept }
  } by {
    staying_keeps_the_heap(model, region, address, needed)
  }
}

proof fn staying_keeps_the_heap(model: Model, region: [u8], address: Int, needed: Int) {
  spec stretch = stretch_from(region, address)
  spec after = resized_in_place(region, address, needed)

  require model.describes(region), model.tiles.is_used(address)
  require needed % 16 == 0, 32 <= needed <= stretch.end - address

  claim is_resize(region, after, address, address, needed)

  carving = carving_of(region, stretch, needed)
  next = without_stretch(model, stretch).after(carving)
  between = unlisted(region, stretch)
  prove is_stretch(model, region, stretch, address) by {
    stretches.a_block_can_merge(model, region, address)
  }

  outcomes.recutting_keeps_the_heap(model, region, stretch, address, needed)
  prove model.shows(region, address) by { heaps.look_at_block(model, region, address) }
  outcomes.conclude(model, region, next, after, address, address)
  prove model.tiles.keep(region, between, address) by {
    stretches.unlisting_keeps_the_heap(model, region, stretch, address)
  }

  prove next.tiles.keep(between, after, address), next.tiles.header(address) == carving.header by {
    stretches.cutting_keeps_the_heap(model, region, between, stretch, address, needed)
  }
}

pub proof fn of_sliding(region: [u8], address: Int, needed: Int) {
  spec stretch = stretch_around(region, address)
  spec after = slid_down(region, stretch, address, needed)
  spec is_kept = is_resize(region, after, address, stretch.start, needed)

  require is_in_use(region, address)
  require needed % 16 == 0, size_of(region, address) < needed <= stretch.end - stretch.start

  claim if is_sound(region) and moves_a_live_bit(region, after, address, stretch.start) { is_kept }

  if not moves_a_live_bit(region, after, address, stretch.start) { return }

  prove every model: Model {
    if model.describes(region) { is_kept }
  } by {
    heaps.look_at_live_bit(model, region, address)
    stretches.a_block_can_merge(model, region, address)
    sliding_keeps_the_heap(model, region, stretch, address, needed)
  }
}

proof fn sliding_keeps_the_heap(
  model: Model,
  region: [u8],
  stretch: Stretch,
  address: Int,
  needed: Int,
) {
  spec after = slid_down(region, stretch, address, needed)

  require model.describes(region), is_stretch(model, region, stretch, address)
  require needed % 16 == 0, size_of(region, address) < needed <= stretch.end - stretch.start
  require moves_a_live_bit(region, after, address, stretch.start)

  claim is_resize(region, after, address, stretch.start, needed)

  (to, count) = (stretch.start, usable_at(region, address))
  carving = carving_of(region, stretch, needed)
  next = without_stretch(model, stretch).after(carving)
  between = unlisted(region, stretch)
  edited = moved(between, address, to, count)
  heaps.look_at(model, region, address)
  a_move_stays_in_its_target(between, address, to, count, stretch.end - 8)
  stretches.unlisting_keeps_the_heap(model, region, stretch, address)
  stretches.cutting_keeps_the_heap(model, region, edited, stretch, address, needed)
  stretches.cutting_leaves_other_blocks(model, region, stretch, address, carving)
  prove every other in 0..region.size {
    other == address or model.tiles.keep(region, after, other)
  } by {
    tiling.look_at(model.tiles, other)
    stretches.has_no_others(model, region, stretch, address, other)
    prove model.tiles.keep(between, edited, other)
    prove model.tiles.keep(edited, after, other)
  }

  outcomes.conclude(model, region, next, after, address, to)
  prove next.tiles.keep(edited, after, to), next.tiles.header(to) == carving.header
  prove has_copy(region, after, address, to, count)
}

pub proof fn a_move_stays_in_its_target(region: [u8], from: Int, to: Int, count: Int, end: Int) {
  require can_copy(region, from, to, count),
    is_address(region.size, from),
    is_address(region.size, to),
    to + count <= end

  spec after = moved(region, from, to, count)
  claim is_edited_within(region, after, to, end), has_copy(region, after, from, to, count)
  claim has_same_bytes(region, after, start_of(region.size), to),
    has_same_bytes(region, after, end, region.size)

  memory.a_copy_changes_only_its_target(region, from, to, count)
  unfold moved(region, from, to, count)
}

// Why the code refuses to grow a block.
pub spec fn cannot_grow(region: [u8], address: Int, size: Int) -> Bool {
  stretch = stretch_around(region, address)
  size > region.size - start_of(region.size)
    or (is_too_large(region, needed_for(size)) and stretch.end - stretch.start < needed_for(size))
}

pub proof fn a_refusal_is_fair(region: [u8], address: Int, size: Int) {
  spec was_refused = is_in_use(region, address) and cannot_grow(region, address, size)
  claim if is_sound(region) and was_refused { not has_room(region, size, address) }

  prove every model: Model {
    if model.describes(region) and was_refused { not has_room(region, size, address) }
  } by {
    unfold is_too_large(region, needed_for(size))
    heaps.look_at_live_bit(model, region, address)
    stretches.a_block_can_merge(model, region, address)
    stretch = stretch_around(region, address)
    prove every place in 0..region.size { not would_fit(region, place, size, address) } by {
      block = model.tiles.covering(place)
      searching.room_is_in_one_block(model, region, place, size, address)
      searching.room_stops_at(model, region, place, size, address, stretch.end)
      tiling.look_at(model.tiles, block)
      stretches.has_no_others(model, region, stretch, address, block)
    }
  }

  unfold is_sound(region)
}

pub proof fn room_in_place_is_found(region: [u8], address: Int, size: Int) {
  spec could_stay = can_stay(region, address, size)
  spec stays = needed_for(size) <= stretch_from(region, address).end - address
    and size <= region.size - start_of(region.size)
  claim if is_sound(region) and could_stay { stays }

  prove every model: Model {
    if model.describes(region) and could_stay { stays }
  } by {
    heaps.look_at_block(model, region, address)
    stretches.a_block_can_merge(model, region, address)
    if would_fit(region, address, size, address) {
      searching.room_stops_at(
        model,
        region,
        address,
        size,
        address,
        stretch_from(region, address).end,
      )
    }
  }
}
