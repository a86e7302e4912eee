// A model of a whole heap, and what it means for a region to hold one.

import ./chains { is_chain, is_chained_at, links_at }
import ./effects { Carving, Links, links_of }
import ./fields { class_for, covered_end, end_of, footer_before, head_of, header_of, is_address }
import ./passes {
  can_follow, can_leave, has_head, has_header, has_sealed_live_bit, is_ordinary, meets_following,
}
import ./promises { is_in_use }
import ./tiling { Tiles }
import ./trails { link_to }

pub spec data Model { tiles: Tiles, lists: List<List<Int>> }

pub spec fn Model.list(self, class: Int) -> [Int] { @lists.get(class) else [] }

pub spec fn Model.class(self, address: Int) -> Int { class_for(@tiles.header(address)) }

pub spec fn Model.is_listed(self, address: Int) -> Bool {
  opaque

  @list(@class(address)).has(address)
}

// Whether every word of bookkeeping says what the model does.
pub spec fn Model.describes(self, region: [u8]) -> Bool {
  @is_in(region) and @lists_all() and @matches_live_bits(region)
}

// The part of that which also holds between a call's edits.
pub spec fn Model.is_in(self, region: [u8]) -> Bool {
  is_ordinary(region)
    and @tiles.region_size == region.size
    and @lists.size == 128
    and @tiles.are_valid()
    and are_written(@tiles, region)
    and @is_linked_in(region)
}

pub spec fn are_written(tiles: Tiles, region: [u8]) -> Bool {
  opaque

  every address in 0..tiles.region_size + 1 { is_written(tiles, region, address) }
}

pub spec fn is_written(tiles: Tiles, region: [u8], address: Int) -> Bool {
  header = tiles.header(address)
  (header == 0 or header_of(region, address) == header)
    and if tiles.is_free(address) { footer_before(region, tiles.end(address)) == header }
}

pub spec fn Model.is_linked_in(self, region: [u8]) -> Bool {
  opaque

  every class in 0..128 {
    is_chain(region, class, @list(class)) and @is_sorted_into(class)
  }
}

// Whether a list has only free blocks of its class.
pub spec fn Model.is_sorted_into(self, class: Int) -> Bool {
  every address in @list(class) { @tiles.is_free(address) and @class(address) == class }
}

pub spec fn Model.lists_all(self) -> Bool {
  opaque

  every address in 0..@tiles.region_size + 1 {
    if @tiles.is_free(address) { @is_listed(address) }
  }
}

pub spec fn Model.matches_live_bits(self, region: [u8]) -> Bool {
  opaque

  every address in 0..covered_end(region.size) {
    if address % 16 == 0 {
      has_sealed_live_bit(region, address, @tiles.is_used(address))
    }
  }
}

pub proof fn look_at(model: Model, region: [u8], address: Int) {
  require model.is_in(region)
  claim model.tiles.have_ends(), is_written(model.tiles, region, address)
  claim model.tiles.header(address) == 0
    or address == end_of(region.size)
    or model.tiles.is_well_placed(address)
  claim if model.is_listed(address) { model.tiles.is_free(address) }
  claim if model.lists_all() and model.tiles.is_free(address) { model.is_listed(address) }

  tiling.look_at(model.tiles, address)
}

pub proof fn look_at_list(model: Model, region: [u8], class: Int) {
  require model.is_linked_in(region), 0 <= class < 128
  claim is_chain(region, class, model.list(class)), model.is_sorted_into(class)
  claim has_head(region, class), head_of(region, class) == link_to(model.list(class), 0)
}

pub proof fn look_at_item(model: Model, region: [u8], class: Int, index: Int) {
  require model.is_in(region), 0 <= class < 128

  spec list = model.list(class)
  claim has_head(region, class), head_of(region, class) == link_to(list, 0)
  claim if 0 <= index < list.size {
    is_chained_at(region, list, index)
      and model.tiles.is_free(list[index])
      and model.is_listed(list[index])
      and header_of(region, list[index]) == model.tiles.header(list[index])
      and can_follow(region, list[index], link_to(list, index - 1), class)
  }

  look_at_list(model, region, class)
  chains.look_at(region, class, list, index)
  look_at(model, region, link_to(list, index))
}

pub proof fn look_at_live_bit(model: Model, region: [u8], address: Int) {
  require model.matches_live_bits(region)
  claim if 0 <= address < covered_end(region.size) and address % 16 == 0 {
    has_sealed_live_bit(region, address, model.tiles.is_used(address))
  }
}

// Whether the region's own account of an address is the model's.
pub spec fn Model.shows(self, region: [u8], address: Int) -> Bool {
  is_in_use(region, address) == @tiles.is_used(address)
    and if @tiles.is_used(address) { header_of(region, address) == @tiles.header(address) }
}

pub proof fn look_at_block(model: Model, region: [u8], address: Int) {
  require model.describes(region)
  claim model.shows(region, address)
  claim if model.tiles.is_block(address) {
    model.tiles.is_well_placed(address)
      and header_of(region, address) == model.tiles.header(address)
      and has_header(region, address)
      and meets_following(region, address)
      and has_sealed_live_bit(region, address, model.tiles.is_used(address))
      and header_of(region, model.tiles.end(address))
        == model.tiles.header(model.tiles.end(address))
  }

  claim model.is_listed(address) == model.tiles.is_free(address)

  look_at(model, region, address)
  look_at(model, region, model.tiles.end(address))
  look_at_live_bit(model, region, address)
}

// Where a listed block is in its list.
pub spec fn Model.index_of(self, address: Int) -> Int {
  opaque

  claim if @is_listed(address) {
    0 <= result < @list(@class(address)).size and @list(@class(address))[result] == address
  }

  @list(@class(address)).find_where(item => item == address) else 0
}

pub proof fn a_listed_block_can_leave(model: Model, region: [u8], address: Int) {
  require model.is_in(region), model.is_listed(address)

  spec class = model.class(address)
  spec links = links_of(region, address)
  claim can_leave(region, address), is_address(region.size, address), links.fits(region.size)
  claim links == links_at(class, model.list(class), model.index_of(address))
  claim model.is_link_in(class, links.previous), model.is_link_in(class, links.next)

  look_at_item(model, region, class, model.index_of(address) - 1)
  look_at_item(model, region, class, model.index_of(address))
  look_at_item(model, region, class, model.index_of(address) + 1)
}

pub spec fn Model.is_link_in(self, class: Int, link: Int) -> Bool {
  link == 0 or (@tiles.is_free(link) and @is_listed(link) and @class(link) == class)
}

pub spec fn Model.without(self, address: Int) -> Model {
  opaque

  claim result.tiles == @tiles, result.lists.size == @lists.size

  if not @is_listed(address) or @lists.size != 128 { return self }
  class = @class(address)
  Model { ..self, lists: @lists.with_item_at(class, @list(class).without(@index_of(address))) }
}

// Whether these are the links of a listed block, or of none.
pub spec fn Model.has_links(self, region: [u8], links: Links) -> Bool {
  links == Links {} or (@is_listed(links.address) and links == links_of(region, links.address))
}

pub spec fn Model.after(self, carving: Carving) -> Model {
  opaque

  claim result.tiles == @tiles.after(carving), result.lists.size == @lists.size

  tiles = @tiles.after(carving)
  if carving.rest() >= carving.end or @lists.size != 128 { return Model { ..self, tiles } }
  Model {
    tiles,
    lists: @lists.with_item_at(carving.class(), [carving.rest()] + @list(carving.class())),
  }
}
