// Allocating, freeing and resizing in a strict heap, once the region has been checked. Each does
// what an ordinary heap would, with room for a guard.

import ./allowance { Allowance }
import ./errors { Error }
import ./guards
import ./layout { is_region_size, max_region_size }
import ./live
import ./plain { allocate_block, free_block, resize_block }

pub fn allocate(edit region: [u8], size: Int, edit allowance: Allowance) -> Size fails Error {
  require is_region_size(region.size)

  block = allocate_block(edit region, room_for(size), edit allowance) catch :no_room(_) {
    fail :no_room(size)
  }

  guards.write(edit region, block, size)
  block.address
}

pub fn free(edit region: [u8], address: Int) fails Error {
  require is_region_size(region.size)

  check_guard(region, address)
  free_block(edit region, address)
}

pub fn resize(edit region: [u8], address: Int, size: Int, edit allowance: Allowance) -> Size
    fails Error {
  require is_region_size(region.size)

  check_guard(region, address)
  block = resize_block(edit region, address, room_for(size), edit allowance) catch :no_room(_) {
    fail :no_room(size)
  }

  guards.write(edit region, block, size)
  block.address
}

// A size that no heap could serve is left as it is, to be refused.
inline fn room_for(size: Int) -> Int {
  if 0 <= size <= max_region_size { size + guards.overhead } else { size }
}

// This comes before any look at the block's neighbors, since an overrun may have reached them.
inline fn check_guard(region: [u8], address: Int) fails Error {
  require is_region_size(region.size)

  _ = guards.read(region, live.find(region, address))
}
