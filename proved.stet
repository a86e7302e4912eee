// A rule that compares two calls. It is here to be proved, and is no part of what a host builds.

import ./heap/allowance { Allowance }
import ./heap/errors { Error }
import ./heap/plain

type Answer = done(Size) | refused(Error)

// Whatever the region holds, an array that can be paid for gets the address, or the error, that
// allocating would have. The quick `allocate` is proved to be the same as the plain one.
pub fn an_array_is_answered_as_a_block(region: [u8], size: Int, steps: Size) -> Bool {
  claim result

  var one = copy region, allowance = Allowance(steps)
  array = Answer.done(plain.allocate_cleared(edit one, size, edit allowance)) catch error {
    Answer.refused(error)
  }

  var twin = copy region, twin_allowance = Allowance(steps)
  block = Answer.done(plain.allocate(edit twin, size, edit twin_allowance)) catch error {
    Answer.refused(error)
  }

  array == block or array is :refused(:out_of_allowance)
}
