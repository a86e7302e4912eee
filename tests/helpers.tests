// Short ways to make the package's calls, for all the tests in this folder.

import guestheap { Allocation, Allowance, Error, Kind, Overrun, Usage }

// A new heap, in a region whose bytes were all `fill`.
pub fn formatted(kind: Kind, size: Size = 65_536, fill: u8 = 0) -> List<u8> {
  var region = List.filled(size, fill)
  guestheap.format(edit region, kind)
  region
}

pub type Call = allocate(Int) | allocate_array(Int, Int) | free(Int) | resize(Int, Int)

// How many bytes the call asks for.
pub fn Call.size(self) -> Int? {
  match self {
    :allocate(size) | :resize(_, size) => size
    :allocate_array(count, size) => count * size
    :free(_) => none
  }
}

// Returns the address of the block that the call made, or 0 for a free.
pub fn perform(edit region: [u8], call: Call, edit allowance: Allowance) -> Int fails Error {
  match call {
    :allocate(size) => guestheap.allocate(edit region, size, edit allowance)
    :allocate_array(count, size) =>
      guestheap.allocate_array(edit region, count, size, edit allowance)
    :resize(address, size) => guestheap.resize(edit region, address, size, edit allowance)
    :free(address) => {
      guestheap.free(edit region, address, edit allowance)
      0
    }
  }
}

// Makes a call with just these steps, or else with enough for any call.
pub fn make(edit region: [u8], call: Call, steps: Size? = none) -> Int fails Error {
  var allowance = Allowance(steps else Allowance.for_any_call(region.size).steps_left)
  perform(edit region, call, edit allowance)
}

pub fn array(edit region: [u8], count: Int, size: Int) -> Int fails Error {
  make(edit region, :allocate_array(count, size))
}

pub type Answer = done(Int) | refused(Error)

pub fn answer_to(call: fn() -> Int fails Error) -> Answer {
  Answer.done(call()) catch error { Answer.refused(error) }
}

pub fn usable(region: [u8], address: Int) -> Int fails Error {
  var allowance = Allowance(1)
  guestheap.usable_size(region, address, edit allowance)
}

// All of a block's usable bytes.
pub fn contents(region: [u8], address: Int) -> List<u8> fails Error {
  copy region[address..address + usable(region, address)]
}

// Lists the blocks as a host would, and expects what has to hold whatever the region has in it.
pub fn listing(region: [u8]) -> List<Allocation> fails Error {
  var listed = List<Allocation>(), above = 0
  loop {
    var allowance = Allowance(region.size)
    next = guestheap.next_block(region, above, edit allowance)
    passed = (next?.address else region.size) - above
    expect 1 <= region.size - allowance.steps_left <= 2 + passed / 512

    block = next else return listed
    expect above < block.address <= region.size - block.size
    listed.push(block)
    above = block.address
  }
}

pub fn checked(region: [u8]) -> Usage fails Error {
  var allowance = Allowance.for_any_call(region.size)
  guestheap.check(region, edit allowance)
}

// What a check finds wrong, if anything.
pub fn verdict(region: [u8]) -> Error? {
  _ = checked(region) catch error { return error }
  none
}

pub fn overrun_in<T>(call: fn() -> T fails Error) -> Overrun? {
  _ = call() catch :damaged(:overrun(overrun)) { return overrun }
  none
}

// Expects each call that looks at the block's guard to report this, and to change no byte.
pub fn expect_reported(damaged: List<u8>, overrun: Overrun) {
  var region = copy damaged
  address = overrun.address
  expect overrun_in(() => make(edit region, :free(address), steps: 1)) == overrun
  for size in [-1, 5, 100, Int.max_value()] {
    expect overrun_in(() => make(edit region, :resize(address, size), steps: 1)) == overrun
  }

  expect overrun_in(() => usable(region, address)) == overrun
  expect overrun_in(() => listing(region)) == overrun
  expect overrun_in(() => checked(region)) == overrun
  expect region == damaged
}
