// An array is a block like any other, except that it starts at zero.

import guestheap { Allocation, Allowance, Kind, Overrun, Usage }
import random
import ./guest { Guest, gaps_around, random_array }
import ./helpers { Call, array, checked, contents, formatted, listing, make }
import ./scribbles { all_words, block_words, forge, graft, lived_in }
import ../heap/words { write_word }

// These regions start full of this, so that only clearing can make a byte 0.
const junk: u8 = 238

fn zeros(count: Size) -> List<u8> { List.filled(count, u8(0)) }

test "an array starts at zero" {
  var region = formatted(:ordinary, fill: junk)
  expect array(edit region, 10, 4) == 2096
  expect contents(region, 2096) == zeros(40)
  expect checked(region)
    is Usage { used_blocks: 1, used_bytes: 40, free_blocks: 1, free_bytes: 63_384, .. }
}

test "an array clears all of a block that was used before, and none of the next" {
  var region = formatted(:ordinary, fill: junk)
  for address in [2096, 2128] {
    expect make(edit region, :allocate(24)) == address
    region[address..address + 24].fill(65)
  }

  _ = make(edit region, :free(2096))
  expect array(edit region, 5, 2) == 2096
  expect contents(region, 2096) == zeros(24)
  expect contents(region, 2128) == List.filled(24, u8(65))
  expect checked(region).used_blocks == 2
}

test "a strict array has a guard" {
  var region = formatted(:strict, fill: junk)
  expect array(edit region, 5, 2) == 2096
  expect contents(region, 2096) == zeros(10)
  expect checked(region).used_bytes == 10
  expect listing(region) == [Allocation { address: 2096, size: 10 }]

  region[2106] = 0
  expect make(edit region, :free(2096)) fails :damaged(:overrun(overrun))
    and overrun == Overrun { address: 2096, size: 10, at: 2106 }
}

test "an empty array is a real block" {
  (kind, usable) = each((Kind.ordinary, 24), (Kind.strict, 0))
  var region = formatted(kind, fill: junk)
  addresses = [(0, 8), (8, 0), (0, 0)].map(((count, size)) => array(edit region, count, size))
  expect addresses == [2096, 2128, 2160]
  for address in addresses {
    expect contents(region, address) == zeros(usable)
    _ = make(edit region, :free(address))
  }

  expect array(edit region, 0, Int.max_value()) == 2096
  expect array(edit region, Int.max_value(), 0) == 2128
}

test "a negative count or size is refused, and the count is named first" {
  var region = formatted(each(Kind.all), fill: junk)
  before = copy region
  (count, size, named) = each(
    (-1, 4, -1),
    (4, -2, -2),
    (0, -2, -2),
    (-2, 0, -2),
    (-3, -5, -3),
    (Int.min_value(), -1, Int.min_value()),
    (Int.max_value(), -2, -2),
  )

  expect array(edit region, count, size) fails :negative_size(given) and given == named
  expect region == before
}

test "an array that's too large is refused, even if its size would wrap around to a small one" {
  var region = formatted(each(Kind.all), fill: junk), allowance = Allowance(each(1, 1 << 40))
  before = copy region
  (count, size, named) = each(
    (1000, 100, 100_000),
    (1 << 16, 1 << 16, 1 << 32),
    (1 << 31, 1 << 31, 1 << 62),
    (1 << 32, 1 << 31, Int.max_value()),
    (1 << 32, 1 << 32, Int.max_value()),
    ((1 << 62) + 1, 4, Int.max_value()),
    (Int.max_value(), Int.max_value(), Int.max_value()),
  )

  expect guestheap.allocate_array(edit region, count, size, edit allowance) fails :no_room(given)
    and given == named
  expect region == before
}

test "an array can be resized and freed, and the bytes that it gains aren't cleared" {
  var region = formatted(:ordinary, fill: junk)
  expect array(edit region, 3, 8) == 2096
  region[2096] = 7
  expect make(edit region, :resize(2096, 100)) == 2096
  expect contents(region, 2096).starts_with([7] + zeros(23))
  expect region[2096 + 99] == junk

  _ = make(edit region, :free(2096))
  expect checked(region) is Usage { used_blocks: 0, free_blocks: 1, free_bytes: 63_432, .. }
}

test "a region that was never formatted is damaged, whatever array is asked for" {
  var region = zeros(65_536)
  expect array(edit region, each(2, -1, Int.max_value()), 4) fails :damaged(
    :overwritten(0, :region_size, _)
  )
  expect region == zeros(65_536)
}

test "clearing is paid for in full, or else nothing is written" {
  (kind, count, steps) = each(
    (Kind.ordinary, 0, 3),
    (Kind.ordinary, 5, 4),
    (Kind.ordinary, 7929, 3966),
    (Kind.strict, 0, 3),
    (Kind.strict, 5, 5),
    (Kind.strict, 7927, 3966),
  )

  var region = formatted(kind, fill: junk), short = Allowance(steps - 1), enough = Allowance(steps)
  expect guestheap.allocate_array(edit region, count, 8, edit short) fails :out_of_allowance
  expect short.steps_left == steps - 2
  expect region == formatted(kind, fill: junk)

  expect guestheap.allocate_array(edit region, count, 8, edit enough) == 2096
  expect enough.steps_left == 0
}

// Gets an array, and expects the answer that allocating gives in a copy of the region. Only the
// block's own room may differ, which ends at most 48 bytes after those that were asked for.
fn expect_as_allocated(edit region: List<u8>, call: Call) {
  size = call.size() else panic("an array has a size")
  var twin = copy region
  address = make(edit twin, :allocate(size)) catch expected {
    expect make(edit region, call) fails error and error == expected
    expect region == twin
    return
  }

  expect make(edit region, call) == address
  end = min(address + size + 48, region.size)
  expect region[..address] == twin[..address] and region[end..] == twin[end..]
  expect region[address..address + size] == zeros(size)

  // A forged link can make either call spoil the new block's header.
  usable = contents(twin, address) catch expected {
    expect contents(region, address) fails error and error == expected
    return
  }

  expect contents(region, address) == zeros(usable.size)
}

test "an array is the block that allocating would give" (seed: u32) {
  var rng = random.new(seed), guest = lived_in(edit rng, each(Kind.all))
  for _ in 0..40 {
    expect_as_allocated(edit guest.region, random_array(edit rng, rng.below(50 << rng.below(6))))
  }
}

test "an array meets a forged or broken word just as allocating does" (seed: u32) {
  var rng = random.new(seed), guest = lived_in(edit rng, each(Kind.all))
  call = random_array(edit rng, rng.below(50 << rng.below(5)))
  for word in all_words(guest) {
    var forged = copy guest.region, broken = copy guest.region
    forge(edit forged, [word], edit rng)
    expect_as_allocated(edit forged, call)
    broken[word + rng.below(8)] ^= u8(rng.between(1, 255))
    expect_as_allocated(edit broken, call)
  }
}

test "an array starts at zero when links lead both ways to a made-up block" (seed: u32) {
  var rng = random.new(seed), guest = lived_in(edit rng, each(Kind.all))
  for gap in gaps_around(guest.whole, guest.held) {
    for _ in 0..10 {
      var region = copy guest.region
      graft(edit region, gap.address, block_words(guest), edit rng)
      expect_as_allocated(edit region, random_array(edit rng, rng.below(gap.size + 1)))
    }
  }
}

test "an array starts at zero when a forged link has the call write inside it" {
  var region = formatted(each(Kind.all), fill: junk)
  for (at, value) in [(2096, 2128), (2120, 32), (2136, 2096)] {
    write_word(edit region, at, u32(value))
  }

  expect array(edit region, 25, 4) == 2096
  expect region[2096..2196] == zeros(100)
}

// The block's size is also its address, so its header passes for a link back to it.
test "an array is cleared as planned when a forged link has the call spoil its header" {
  var guest = Guest(4096)
  for size in [24, 1160, 1752] { guest.call(:allocate(size)) }
  guest.call(:free(1168))
  write_word(edit guest.region, 1168, 1152)
  write_word(edit guest.region, 1152 - 8, 32)

  expect_as_allocated(edit guest.region, :allocate_array(3, 8))
  expect contents(guest.region, 1168) fails :damaged(_)
}

test "an array that takes a search pays for that, and then for clearing" {
  var guest = Guest(8192)
  for size in [616, 0, 504, 0, 504, 0, 504, 0, 4680] { guest.call(:allocate(size)) }
  addresses = [0, 2, 4, 6].map(index => guest.held[index].address)
  for address in addresses { guest.call(:free(address)) }

  var region = copy guest.region, short = Allowance(42), enough = Allowance(43)
  expect guestheap.allocate_array(edit region, 150, 4, edit short) fails :out_of_allowance
  expect short.steps_left == 38 and region == guest.region

  expect guestheap.allocate_array(edit region, 150, 4, edit enough) == addresses[0]
  expect enough.steps_left == 0 and contents(region, addresses[0]) == zeros(616)
}
