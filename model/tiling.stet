// The blocks that a sound heap is divided into. Nothing here is about a region's bytes.

import ./effects { Carving, flipped }
import ./fields { end_of, is_address, says_follows_free, says_used, size_in, start_of }
import ./memory { has_same_bytes }

// `headers` has an item for each address, which is 0 unless a block or the end mark is there.
pub spec data Tiles { region_size: Int, headers: List<Int> }

pub spec fn Tiles.header(self, address: Int) -> Int {
  opaque

  claim result == 0 or 0 <= address <= @region_size

  if address <= @region_size { @headers.get(address) else 0 } else { 0 }
}

pub inline spec fn Tiles.end(self, address: Int) -> Int { address + size_in(@header(address)) }

pub inline spec fn Tiles.is_block(self, address: Int) -> Bool { @header(address) >= 32 }

pub inline spec fn Tiles.is_used(self, address: Int) -> Bool {
  @is_block(address) and says_used(@header(address))
}

pub inline spec fn Tiles.is_free(self, address: Int) -> Bool {
  @is_block(address) and not says_used(@header(address))
}

// Whether this byte is the guest's, in the block at this address.
pub spec fn Tiles.lend(self, address: Int, index: Int) -> Bool {
  @is_used(address) and address <= index < @end(address) - 8
}

// Whether a block has the same bytes in both regions, if it's in use.
pub spec fn Tiles.keep(self, before: [u8], after: [u8], address: Int) -> Bool {
  if @is_used(address) { has_same_bytes(before, after, address, @end(address) - 8) }
}

// Whether one block in use has gone, one has been made, and the others are as they were. Either
// address may be -1, for none.
pub spec fn Tiles.become(self, next: Tiles, gone: Int, made: Int) -> Bool {
  opaque

  every address in 0..@region_size + 1 { @become_at(next, gone, made, address) }
}

pub spec fn Tiles.become_at(self, next: Tiles, gone: Int, made: Int, address: Int) -> Bool {
  if address == made or address == gone { return next.is_used(address) == (address == made) }
  next.is_used(address) == @is_used(address)
    and if @is_used(address) { next.end(address) == @end(address) }
}

// The blocks fill the heap without overlapping, and no two free ones touch.
pub spec fn Tiles.are_valid(self) -> Bool {
  opaque

  @have_ends()
    and (every address in 0..@region_size + 1 { @is_valid_at(address) })
    and every one in 0..@region_size + 1 {
      every other in 0..@region_size + 1 { @are_apart(one, other) }
    }
}

pub spec fn Tiles.have_ends(self) -> Bool {
  (start, end) = (start_of(@region_size), end_of(@region_size))
  1136 <= @region_size <= 1 << 32
    and @is_block(start)
    and not says_follows_free(@header(start))
    and (@header(end) == 1 or @header(end) == 3)
}

spec fn Tiles.is_valid_at(self, address: Int) -> Bool {
  opaque

  @header(address) == 0 or address == end_of(@region_size) or @is_well_placed(address)
}

pub spec fn Tiles.is_well_placed(self, address: Int) -> Bool {
  (header, following) = (@header(address), @header(@end(address)))
  is_address(@region_size, address)
    and header >= 32
    and (header % 16 == 0 or header % 16 == 1 or header % 16 == 3)
    and @end(address) <= end_of(@region_size)
    and following > 0
    and says_follows_free(following) != says_used(header)
    and (says_used(header) or says_used(following))
}

pub inline spec fn Tiles.are_apart(self, one: Int, other: Int) -> Bool {
  @header(one) == 0 or @header(other) == 0 or other <= one or @end(one) <= other
}

pub proof fn look_at(tiles: Tiles, address: Int) {
  require tiles.are_valid()
  claim tiles.have_ends()
  claim tiles.header(address) == 0
    or address == end_of(tiles.region_size)
    or tiles.is_well_placed(address)
}

pub proof fn compare(tiles: Tiles, one: Int, other: Int) {
  require tiles.are_valid()
  claim tiles.are_apart(one, other), tiles.are_apart(other, one)
}

pub proof fn one_block_is_valid(tiles: Tiles) {
  spec start = start_of(tiles.region_size)

  require tiles.have_ends(), tiles.is_well_placed(start)
  require every address in 0..tiles.region_size + 1 {
    tiles.header(address) == 0 or address == start or address == end_of(tiles.region_size)
  }

  claim tiles.are_valid()
}

// The last address up to this position that has a header.
pub spec fn Tiles.covering(self, position: Int) -> Int {
  opaque

  decreases position
  claim result <= position
  claim result <= 0 or @header(result) != 0
  claim every address in result + 1..position + 1 { @header(address) == 0 }

  if position <= 0 or @header(position) != 0 { position } else { @covering(position - 1) }
}

pub proof fn there_are_no_gaps(tiles: Tiles, position: Int) {
  require tiles.are_valid(), start_of(tiles.region_size) <= position < end_of(tiles.region_size)

  spec block = tiles.covering(position)
  claim tiles.is_well_placed(block), block <= position < tiles.end(block)
}

// Whether the carving replaces whole blocks, and puts no free block beside another.
pub spec fn Tiles.allow(self, carving: Carving) -> Bool {
  follows_free = says_follows_free(@header(carving.start))
  carving.fits(@region_size)
    and carving.start < carving.end
    and @is_block(carving.start)
    and carving.end_header == @header(carving.end)
    and says_used(carving.end_header)
    and if carving.header == 0 {
      not follows_free
    } else {
      carving.header >= 32 and carving.header % 16 == if follows_free { 3 } else { 1 }
    }
}

pub spec fn Tiles.header_after(self, carving: Carving, address: Int) -> Int {
  if address < carving.start or address > carving.end { return @header(address) }
  if address == carving.end {
    is_right = says_follows_free(carving.end_header) == (carving.rest() < carving.end)
    return if is_right { carving.end_header } else { flipped(carving.end_header) }
  }

  if address == carving.rest() { return carving.end - address }
  if address == carving.start { carving.header } else { 0 }
}

pub spec fn Tiles.after(self, carving: Carving) -> Tiles {
  opaque

  claim result.region_size == @region_size

  Tiles {
    ..self,
    headers: range_list(0, @region_size + 1).map(address => @header_after(carving, address)),
  }
}

pub proof fn carving_sets_headers(tiles: Tiles, carving: Carving, address: Int) {
  about tiles.after(carving).header(address)
  claim tiles.after(carving).header(address)
    == if 0 <= address <= tiles.region_size { tiles.header_after(carving, address) } else { 0 }
}

pub proof fn carving_keeps_them_valid(tiles: Tiles, carving: Carving) {
  require tiles.are_valid(), tiles.allow(carving)
  claim tiles.after(carving).are_valid()

  after = tiles.after(carving)
  prove after.have_ends()
  prove every address in 0..tiles.region_size + 1 { after.is_valid_at(address) } by {
    carving_places_blocks_well(tiles, carving, address)
  }
}

proof fn carving_places_blocks_well(tiles: Tiles, carving: Carving, address: Int) {
  require tiles.are_valid(), tiles.allow(carving)
  claim tiles.after(carving).is_valid_at(address)

  look_at(tiles, address)
  look_at(tiles, carving.end)
  compare(tiles, address, carving.start)
}

pub proof fn carving_frees_only_the_rest(tiles: Tiles, carving: Carving, address: Int) {
  require tiles.allow(carving)
  claim if tiles.after(carving).is_free(address) {
    if carving.start <= address < carving.end {
      address == carving.rest()
    } else {
      tiles.is_free(address)
    }
  }
}

// A block that's cut from a free one is the only change to the blocks in use.
pub proof fn taking_leaves_other_blocks(tiles: Tiles, carving: Carving) {
  require tiles.are_valid(), tiles.allow(carving), carving.header != 0
  require tiles.is_free(carving.start), tiles.end(carving.start) == carving.end
  claim tiles.become(tiles.after(carving), -1, carving.start)
}
