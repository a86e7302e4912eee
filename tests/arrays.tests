// An array is a block like any other, except that it starts at zero.

import guestheap { Allocation, Allowance, Error, Kind, Overrun, Usage }
import ./guest { Call, listing, perform }

fn formatted(kind: Kind = :ordinary) -> List<u8> {
  var region = List.filled(65_536, u8(238))
  guestheap.format(edit region, kind)
  region
}

fn array(edit region: [u8], count: Int, size: Int) -> Int fails Error {
  var allowance = Allowance.for_any_call(region.size)
  guestheap.allocate_array(edit region, count, size, edit allowance)
}

fn make(edit region: [u8], call: Call) -> Int fails Error {
  var allowance = Allowance.for_any_call(region.size)
  perform(edit region, call, edit allowance)
}

// All of a block's usable bytes.
fn contents(region: [u8], address: Int) -> List<u8> fails Error {
  var allowance = Allowance(1)
  copy region[address..address + guestheap.usable_size(region, address, edit allowance)]
}

fn zeros(count: Size) -> List<u8> { List.filled(count, u8(0)) }

fn checked(region: [u8]) -> Usage fails Error {
  var allowance = Allowance.for_any_call(region.size)
  guestheap.check(region, edit allowance)
}

test "an array starts at zero" {
  var region = formatted()
  expect array(edit region, 10, 4) == 2096
  expect contents(region, 2096) == zeros(40)
  expect checked(region)
    is Usage { used_blocks: 1, used_bytes: 40, free_blocks: 1, free_bytes: 63_384, .. }
}

test "an array clears all of a block that was used before, and none of the next" {
  var region = formatted()
  for address in [2096, 2128] {
    expect make(edit region, :allocate(24)) == address
    region[address..address + 24].fill(65)
  }

  _ = make(edit region, :free(2096))
  expect array(edit region, 5, 2) == 2096
  expect contents(region, 2096) == zeros(24)
  expect contents(region, 2128) == List.filled(24, u8(65))
  expect checked(region).used_blocks == 2
}

test "a strict array has a guard" {
  var region = formatted(:strict)
  expect array(edit region, 5, 2) == 2096
  expect contents(region, 2096) == zeros(10)
  expect checked(region).used_bytes == 10
  expect listing(region) == [Allocation { address: 2096, size: 10 }]

  region[2106] = 0
  expect make(edit region, :free(2096)) fails :damaged(:overrun(overrun))
    and overrun == Overrun { address: 2096, size: 10, at: 2106 }
}

test "an empty array is a real block" {
  (kind, usable) = each((Kind.ordinary, 24), (Kind.strict, 0))
  var region = formatted(kind)
  addresses = [(0, 8), (8, 0), (0, 0)].map(((count, size)) => array(edit region, count, size))
  expect addresses == [2096, 2128, 2160]
  for address in addresses {
    expect contents(region, address) == zeros(usable)
    _ = make(edit region, :free(address))
  }

  expect array(edit region, 0, Int.max_value()) == 2096
  expect array(edit region, Int.max_value(), 0) == 2128
}

test "a negative count or size is refused, and the count is named first" {
  var region = formatted(each(Kind.all))
  before = copy region
  (count, size, named) = each(
    (-1, 4, -1),
    (4, -2, -2),
    (0, -2, -2),
    (-2, 0, -2),
    (-3, -5, -3),
    (Int.min_value(), -1, Int.min_value()),
    (Int.max_value(), -2, -2),
  )

  expect array(edit region, count, size) fails :negative_size(given) and given == named
  expect region == before
}

test "an array that's too large is refused, even if its size would wrap around to a small one" {
  var region = formatted(each(Kind.all)), allowance = Allowance(each(1, 1 << 40))
  before = copy region
  (count, size, named) = each(
    (1000, 100, 100_000),
    (1 << 16, 1 << 16, 1 << 32),
    (1 << 31, 1 << 31, 1 << 62),
    (1 << 32, 1 << 31, Int.max_value()),
    (1 << 32, 1 << 32, Int.max_value()),
    ((1 << 62) + 1, 4, Int.max_value()),
    (Int.max_value(), Int.max_value(), Int.max_value()),
  )

  expect guestheap.allocate_array(edit region, count, size, edit allowance) fails :no_room(given)
    and given == named
  expect region == before
}

test "an array can be resized and freed, and the bytes that it gains aren't cleared" {
  var region = formatted()
  expect array(edit region, 3, 8) == 2096
  region[2096] = 7
  expect make(edit region, :resize(2096, 100)) == 2096
  expect contents(region, 2096).starts_with([7] + zeros(23))
  expect region[2096 + 99] == 238

  _ = make(edit region, :free(2096))
  expect checked(region) is Usage { used_blocks: 0, free_blocks: 1, free_bytes: 63_432, .. }
}

test "a region that was never formatted is damaged, whatever array is asked for" {
  var region = zeros(65_536)
  expect array(edit region, each(2, -1, Int.max_value()), 4) fails :damaged(
    :overwritten(0, :region_size, _)
  )
  expect region == zeros(65_536)
}

test "clearing is paid for in full, or else nothing is written" {
  (kind, count, steps) = each(
    (Kind.ordinary, 0, 3),
    (Kind.ordinary, 5, 4),
    (Kind.ordinary, 7929, 3966),
    (Kind.strict, 0, 3),
    (Kind.strict, 5, 5),
    (Kind.strict, 7927, 3966),
  )

  var region = formatted(kind), short = Allowance(steps - 1), enough = Allowance(steps)
  expect guestheap.allocate_array(edit region, count, 8, edit short) fails :out_of_allowance
  expect short.steps_left == steps - 2
  expect region == formatted(kind)

  expect guestheap.allocate_array(edit region, count, 8, edit enough) == 2096
  expect enough.steps_left == 0
}
