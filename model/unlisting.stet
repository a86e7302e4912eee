// Taking a block off its list leaves the rest of the heap as it was.

import ./chains { is_chain }
import ./effects { Links, links_of, unlinked }
import ./fields { head_of, header_of }
import ./heaps { Model, is_written }
import ./tiling
import ./trails { has_no_repeats }

pub proof fn keeps_the_heap(model: Model, region: [u8], gone: Links) {
  require model.is_in(region), model.has_links(region, gone)

  spec after = unlinked(region, gone)
  spec next = model.without(gone.address)
  claim next.is_in(after), gone.fits(region.size)

  if gone == Links {} {
    heaps.look_at(model, region, 0)
    return
  }

  heaps.a_listed_block_can_leave(model, region, gone.address)
  prove every address in 0..region.size + 1 { is_written(model.tiles, after, address) } by {
    keeps_a_block(model, region, gone, address)
  }

  prove every class in 0..128 {
    is_chain(after, class, next.list(class)) and next.is_sorted_into(class)
  } by {
    keeps_a_list(model, region, gone, class)
  }
}

proof fn keeps_a_block(model: Model, region: [u8], gone: Links, address: Int) {
  require model.is_in(region), model.is_listed(gone.address), gone == links_of(region, gone.address)
  claim is_written(model.tiles, unlinked(region, gone), address)

  heaps.a_listed_block_can_leave(model, region, gone.address)
  heaps.look_at(model, region, address)
  tiling.compare(model.tiles, address, gone.previous)
  tiling.compare(model.tiles, address, gone.next)
}

proof fn keeps_a_list(model: Model, region: [u8], gone: Links, class: Int) {
  require model.is_in(region),
    model.is_listed(gone.address),
    gone == links_of(region, gone.address),
    0 <= class < 128

  spec after = unlinked(region, gone)
  spec next = model.without(gone.address)
  claim is_chain(after, class, next.list(class)), next.is_sorted_into(class)
  claim head_of(after, class) == gone.bypass(head_of(region, class))

  heaps.a_listed_block_can_leave(model, region, gone.address)
  heaps.look_at_list(model, region, class)
  heaps.look_at_list(model, region, gone.class)
  chains.unlinking_leaves_a_chain(
    region,
    gone.class,
    model.list(gone.class),
    model.index_of(gone.address),
  )
  unfold model.without(gone.address)
  if class != gone.class {
    chains.a_chain_is_kept(region, after, class, model.list(class))
  }
}

// These two are why a plan may be made first, and then passed through `without`.
pub proof fn bypasses_a_head(model: Model, region: [u8], gone: Links, class: Int) {
  require model.is_in(region), model.has_links(region, gone), 0 <= class < 128
  claim head_of(unlinked(region, gone), class) == gone.bypass(head_of(region, class))

  if gone != Links {} { keeps_a_list(model, region, gone, class) }
}

pub proof fn bypasses_links(model: Model, region: [u8], gone: Links, other: Links) {
  require model.is_in(region), model.has_links(region, gone), model.has_links(region, other)
  require other.address == 0 or other.address != gone.address
  claim model.without(gone.address).has_links(unlinked(region, gone), other.without(gone))

  heaps.look_at(model, region, 0)
  leaves_others_listed(model, region, gone.address, other.address)
  if gone == Links {} or other == Links {} { return }

  heaps.a_listed_block_can_leave(model, region, gone.address)
  heaps.a_listed_block_can_leave(model, region, other.address)
  prove header_of(unlinked(region, gone), other.address) == header_of(region, other.address) by {
    heaps.look_at(model, region, other.address)
    keeps_a_block(model, region, gone, other.address)
  }

  if other.class == gone.class {
    chains.unlinking_relinks_the_rest(
      region,
      gone.class,
      model.list(gone.class),
      model.index_of(gone.address),
      model.index_of(other.address),
    )
  }
}

pub proof fn leaves_others_listed(model: Model, region: [u8], gone: Int, other: Int) {
  require model.is_in(region)
  claim model.without(gone).is_listed(other) == (model.is_listed(other) and other != gone)

  list = model.list(model.class(gone))
  prove has_no_repeats(list) by { trails.a_trail_has_no_repeats(region, list) }

  if model.is_listed(gone) { one_item_goes(list, model.index_of(gone), other) }
}

proof fn one_item_goes(list: [Int], index: Int, item: Int) {
  require has_no_repeats(list), 0 <= index < list.size
  claim list.without(index).has(item) == (list.has(item) and item != list[index])
}

pub proof fn keeps_the_guests_bytes(model: Model, region: [u8], gone: Links, address: Int) {
  require model.is_in(region), model.has_links(region, gone)
  claim model.tiles.keep(region, unlinked(region, gone), address)

  if gone == Links {} { return }

  heaps.a_listed_block_can_leave(model, region, gone.address)
  tiling.look_at(model.tiles, address)
}
