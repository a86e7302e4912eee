// The plain calls, which handle every case and explain any damage that they find. The caller has
// paid for the first step.
//
// Calls only go down these layers:
// 1. This module checks the region, and chooses by its kind of heap.
// 2. strict.stet looks after a strict block's guard. An ordinary heap skips it.
// 3. space.stet and refitting.stet do the work on blocks, which is the same for both kinds.

import ./allowance { Allowance }
import ./errors { Error }
import ./kinds { check_region }
import ./refitting
import ./space
import ./strict

pub fn allocate(edit region: [u8], size: Int, edit allowance: Allowance) -> Size fails Error {
  match check_region(region) {
    :ordinary => space.reserve(edit region, size, edit allowance).address
    :strict => strict.allocate(edit region, size, edit allowance)
  }
}

pub fn allocate_cleared(edit region: [u8], size: Int, edit allowance: Allowance) -> Size
    fails Error {
  match check_region(region) {
    :ordinary => space.reserve_cleared(edit region, size, edit allowance).address
    :strict => strict.allocate_cleared(edit region, size, edit allowance)
  }
}

pub fn free(edit region: [u8], address: Int) fails Error {
  match check_region(region) {
    :ordinary => space.release(edit region, address)
    :strict => strict.free(edit region, address)
  }
}

pub fn resize(edit region: [u8], address: Int, size: Int, edit allowance: Allowance) -> Size
    fails Error {
  match check_region(region) {
    :ordinary => refitting.refit(edit region, address, size, edit allowance).address
    :strict => strict.resize(edit region, address, size, edit allowance)
  }
}
