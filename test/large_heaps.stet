// Compares the quick calls with the plain ones, in heaps that are large enough to use every word
// of class bits. Sizes of every scale are as likely, so the heaps are often full.

import guestheap { Allowance, Error }
import random
import ../heap/plain

type Call = allocate(Int) | free(Int) | resize(Int, Int)
type Answer = done(Int) | refused(Error)

fn quickly(edit region: [u8], call: Call, edit allowance: Allowance) -> Answer {
  Answer.done(match call {
    :allocate(size) => guestheap.allocate(edit region, size, edit allowance)
    :resize(address, size) => guestheap.resize(edit region, address, size, edit allowance)
    :free(address) => {
      guestheap.free(edit region, address, edit allowance)
      0
    }
  }) catch error {
    Answer.refused(error)
  }
}

fn plainly(edit region: [u8], call: Call, edit allowance: Allowance) -> Answer {
  allowance.charge(1) catch error { return :refused(error) }
  Answer.done(match call {
    :allocate(size) => plain.allocate(edit region, size, edit allowance)
    :resize(address, size) => plain.resize(edit region, address, size, edit allowance)
    :free(address) => {
      plain.free(edit region, address)
      0
    }
  }) catch error {
    Answer.refused(error)
  }
}

fn compare(region_size: Size) {
  var region = List.filled(region_size, u8(0)), rng = random.new(region_size), held = List<Int>()
  guestheap.format(edit region)

  var twin = copy region, allowance = Allowance(1 << 50), twin_allowance = Allowance(1 << 50)
  for round in 0..100_000 {
    size = rng.below((region_size >> rng.below(26)) + 64)
    call = if held.is_empty() or rng.below(9) < 4 {
      Call.allocate(size)
    } else {
      address = held.swap_remove(rng.below(held.size))
      if rng.below(5) < 4 { Call.free(address) } else { Call.resize(address, size) }
    }

    answer = quickly(edit region, call, edit allowance)
    expected = plainly(edit twin, call, edit twin_allowance)
    if answer != expected or allowance.steps_left != twin_allowance.steps_left {
      panic("call {round} differs, in a region of {region_size} bytes")
    }

    if answer is :done(address) and address != 0 { held.push(address) }
    if answer is :refused(_) and call is :resize(kept, _) { held.push(kept) }
  }

  if region != twin { panic("regions of {region_size} bytes differ in the end") }
}

fn main() {
  for size in [(1 << 20) + 5, 100 << 20] { compare(size) }
}
