// The work that a host is willing to do for a guest.

import ./errors { Error }

// Calls take their steps from this, including calls that fail. A host can make one for each call,
// or share one among all the calls of a guest's turn.
pub type Allowance { pub readonly steps_left: Size }

pub fn Allowance.new(steps: Size) -> Allowance { Allowance { steps_left: steps } }

// Enough for any one call on a region of this size, however its blocks are arranged. A search takes
// less than a step for each 16 bytes of the region, and so does moving or clearing a block.
pub fn Allowance.for_any_call(region_size: Size) -> Allowance { Allowance(region_size / 8 + 1) }

// Pays for work that's about to be done. If there isn't enough for all of it, nothing is taken.
pub inline fn Allowance.charge(edit self, steps: Size) fails Error {
  if steps > @steps_left { fail :out_of_allowance }
  @steps_left -= steps
}
