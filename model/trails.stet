// Why a walk along a free list ends, whatever the region holds.

import ./fields { is_address, previous_of }

// The link to an item, which is 0 past either end.
pub inline spec fn link_to(list: [Int], index: Int) -> Int {
  if 0 <= index < list.size { list[index] } else { 0 }
}

// Each block links back to the one before it. That's true of any walk that the checks allow.
pub spec fn is_trail(region: [u8], list: [Int]) -> Bool {
  every index in 0..list.size {
    is_address(region.size, list[index])
      and previous_of(region, list[index]) == link_to(list, index - 1)
  }
}

pub spec fn has_no_repeats(list: [Int]) -> Bool {
  every later in 0..list.size {
    every earlier in 0..later { list[earlier] != list[later] }
  }
}

// A block that came twice would have to link back to two places.
pub proof fn a_trail_has_no_repeats(region: [u8], list: [Int]) {
  require is_trail(region, list)
  claim has_no_repeats(list)
}

pub proof fn a_trail_is_short(region: [u8], list: [Int]) {
  require is_trail(region, list), region.size >= 1136
  claim list.size <= region.size / 16 - 64

  pigeonhole_in_range(list, address => address / 16, 64, region.size / 16)
}
