// A block in use and its free neighbors, in a sound heap. Freeing and resizing both start from
// these.

import ./calls { carving_of, stretch_around }
import ./cutting { is_edited_within }
import ./effects {
  Carving, Links, Stretch, carved, has_same_live_bits, is_link, links_of, stretch_from, unlinked,
  unlisted,
}
import ./fields { head_of, header_of, is_address, says_follows_free, says_used }
import ./heaps { Model }
import ./passes { can_enter, can_merge_down, can_merge_up, is_found }
import ./tiling
import ./unlisting

// Whether the stretch is this block, the next if that's free, and perhaps a free one before it.
pub spec fn is_stretch(model: Model, region: [u8], stretch: Stretch, address: Int) -> Bool {
  tiles = model.tiles
  Stretch { start, end, before, after } = stretch
  next = tiles.end(address)
  tiles.is_used(address)
    and is_address(region.size, start)
    and start <= address
    and end <= region.size
    and end % 16 == 0
    and says_used(tiles.header(end))
    and header_of(region, start) == tiles.header(start)
    and header_of(region, end) == tiles.header(end)
    and (if start == address {
      before == Links {}
    } else {
      tiles.is_free(start) and tiles.end(start) == address and before == links_of(region, start)
    })
    and if end == next {
      after == Links {}
    } else {
      tiles.is_free(next)
        and tiles.end(next) == end
        and after == links_of(region, next).without(before)
    }
}

pub proof fn a_block_can_merge(model: Model, region: [u8], address: Int) {
  require model.describes(region), model.tiles.is_used(address)

  spec around = stretch_around(region, address)
  claim is_found(region, address), can_merge_up(region, address), can_merge_down(region, address)
  claim is_stretch(model, region, stretch_from(region, address), address)
  claim is_stretch(model, region, around, address),
    not says_follows_free(model.tiles.header(around.start))

  next = model.tiles.end(address)
  heaps.look_at_block(model, region, address)
  heaps.look_at_block(model, region, next)
  tiling.look_at(model.tiles, next)
  if model.tiles.is_free(next) { heaps.a_listed_block_can_leave(model, region, next) }
  if says_follows_free(model.tiles.header(address)) {
    previous = model.tiles.covering(address - 1)
    prove model.tiles.is_free(previous), model.tiles.end(previous) == address by {
      tiling.there_are_no_gaps(model.tiles, address - 1)
      tiling.compare(model.tiles, previous, address)
    }

    heaps.look_at_block(model, region, previous)
    heaps.a_listed_block_can_leave(model, region, previous)
  }
}

pub proof fn any_list_can_be_entered(model: Model, region: [u8]) {
  require model.is_in(region)
  claim every class in 0..128 { can_enter(region, class) } by {
    heaps.look_at_item(model, region, class, 0)
  }
}

// Any other block is wholly outside the stretch.
pub proof fn has_no_others(model: Model, region: [u8], stretch: Stretch, address: Int, other: Int) {
  require model.tiles.are_valid(), is_stretch(model, region, stretch, address)

  spec is_own = other == address
    or (model.tiles.is_free(other)
      and (other == stretch.before.address or other == stretch.after.address))
  claim if model.tiles.header(other) != 0 and not is_own {
    model.tiles.end(other) <= stretch.start and other < stretch.start or other >= stretch.end
  }
}

pub spec fn without_stretch(model: Model, stretch: Stretch) -> Model {
  model.without(stretch.before.address).without(stretch.after.address)
}

pub proof fn unlisting_keeps_the_heap(model: Model, region: [u8], stretch: Stretch, address: Int) {
  require model.describes(region), is_stretch(model, region, stretch, address)

  spec next = without_stretch(model, stretch)
  spec after = unlisted(region, stretch)
  claim next.is_in(after), has_same_live_bits(region, after)
  claim every other in 0..region.size + 1 {
    next.is_listed(other)
      == (model.tiles.is_free(other) and not stretch.start <= other < stretch.end)
  }

  claim every class in 0..128 {
    head_of(after, class) == stretch.after.bypass(stretch.before.bypass(head_of(region, class)))
  }

  claim every other in 0..region.size { model.tiles.keep(region, after, other) }

  (halfway, between) = (model.without(stretch.before.address), unlinked(region, stretch.before))
  both_can_leave(model, region, stretch, address)
  unlisting.keeps_the_heap(halfway, between, stretch.after)
  prove every other in 0..region.size + 1 {
    next.is_listed(other)
      == (model.tiles.is_free(other) and not stretch.start <= other < stretch.end)
  } by {
    heaps.look_at(model, region, other)
    has_no_others(model, region, stretch, address, other)
    unlisting.leaves_others_listed(model, region, stretch.before.address, other)
    unlisting.leaves_others_listed(halfway, between, stretch.after.address, other)
  }

  prove every class in 0..128 {
    head_of(after, class) == stretch.after.bypass(stretch.before.bypass(head_of(region, class)))
  } by {
    unlisting.bypasses_a_head(model, region, stretch.before, class)
    unlisting.bypasses_a_head(halfway, between, stretch.after, class)
  }

  prove every other in 0..region.size { model.tiles.keep(region, after, other) } by {
    unlisting.keeps_the_guests_bytes(model, region, stretch.before, other)
    unlisting.keeps_the_guests_bytes(halfway, between, stretch.after, other)
  }
}

pub proof fn both_can_leave(model: Model, region: [u8], stretch: Stretch, address: Int) {
  require model.describes(region), is_stretch(model, region, stretch, address)

  spec halfway = model.without(stretch.before.address)
  spec between = unlinked(region, stretch.before)
  claim model.has_links(region, stretch.before), stretch.before.fits(region.size)
  claim halfway.is_in(between), halfway.has_links(between, stretch.after)

  next = model.tiles.end(address)
  unlisting.keeps_the_heap(model, region, stretch.before)
  if stretch.end != next {
    unlisting.bypasses_links(model, region, stretch.before, links_of(region, next))
  }
}

// `edited` is the region once the stretch is off the lists, and any bytes have moved within it.
pub proof fn cutting_keeps_the_heap(
  model: Model,
  region: [u8],
  edited: [u8],
  stretch: Stretch,
  address: Int,
  needed: Int,
) {
  require model.describes(region), is_stretch(model, region, stretch, address)
  require is_edited_within(unlisted(region, stretch), edited, stretch.start, stretch.end - 8)
  require if needed == 0 {
    not says_follows_free(model.tiles.header(stretch.start))
  } else {
    needed % 16 == 0 and 32 <= needed <= stretch.end - stretch.start
  }

  spec carving = carving_of(region, stretch, needed)
  spec next = without_stretch(model, stretch).after(carving)
  spec after = carved(edited, carving)
  claim model.tiles.allow(carving), next.is_in(after), next.lists_all()
  claim every other in 0..region.size { next.tiles.keep(edited, after, other) }

  (loose, between) = (without_stretch(model, stretch), unlisted(region, stretch))
  unlisting_keeps_the_heap(model, region, stretch, address)
  prove is_link(region.size, head_of(between, carving.class())) by {
    heaps.look_at_item(loose, between, carving.class(), 0)
  }

  cutting.keeps_the_heap(loose, between, edited, carving)
  prove every other in 0..region.size + 1 {
    if next.tiles.is_free(other) { next.is_listed(other) }
  } by {
    tiling.carving_frees_only_the_rest(model.tiles, carving, other)
    cutting.lists_the_rest(loose, between, edited, carving, other)
  }

  prove every other in 0..region.size { next.tiles.keep(edited, after, other) } by {
    cutting.keeps_the_guests_bytes(loose, between, edited, carving, other)
  }
}

pub proof fn cutting_leaves_other_blocks(
  model: Model,
  region: [u8],
  stretch: Stretch,
  address: Int,
  carving: Carving,
) {
  require model.tiles.are_valid(), is_stretch(model, region, stretch, address)
  require model.tiles.allow(carving), carving.start == stretch.start, carving.end == stretch.end

  spec made = if carving.header == 0 { -1 } else { stretch.start }
  claim model.tiles.become(model.tiles.after(carving), address, made)

  prove every other in 0..model.tiles.region_size + 1 {
    model.tiles.become_at(model.tiles.after(carving), address, made, other)
  } by {
    has_no_others(model, region, stretch, address, other)
  }
}
