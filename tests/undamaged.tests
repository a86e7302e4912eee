// A guest that keeps to its own blocks is served as the model says, and is never told of damage.

import guestheap { Kind }
import random
import ./guest { Guest, gaps_around }
import ./helpers { Call }
import ../heap/words { read_word }

type SpareBytes = Int where 0 <= it <= 8000

test "random calls agree with the model" (seed: u32, spare: SpareBytes) {
  var guest = Guest(guestheap.min_region_size + spare, each(Kind.all)), rng = random.new(seed)
  largest = 100 << rng.below(5)
  for _ in 0..300 {
    guest.call(guest.random_call(edit rng, largest))
    guest.expect_sound()
  }
}

test "a long run with large blocks agrees with the model" {
  var guest = Guest(100_000, each(Kind.all)), rng = random.new(each(0..3))
  for round in 0..2000 {
    guest.call(guest.random_call(edit rng, 8000))
    if round % 50 == 0 { guest.expect_sound() }
  }

  for block in copy guest.held { guest.call(:free(block.address)) }
  guest.expect_sound()
}

// Two heaps with the same shape have the same bookkeeping: the same blocks, linked in one order.
fn shape(guest: Guest) -> List<Int> {
  blocks = guest.held.flat_map(block => [block.address, block.size])
  gaps = gaps_around(guest.whole, guest.held)
  blocks + gaps.map(gap => -Int(read_word(guest.region, gap.address, :next_link).value))
}

test "every call agrees with the model, in every state that a tiny heap can reach" {
  set_time_limit(120s)
  var pending: List<Guest> = [Guest(1360)], seen = Set<List<Int>>()
  expect pending[0].whole.size == 248
  while pending.pop() is some(guest) {
    var calls = List<Call>()
    for block in guest.held { calls.push(:free(block.address)) }
    for size in 24..=248 by 16 {
      calls.push(:allocate(size))
      for block in guest.held { calls.push(:resize(block.address, size)) }
    }

    for call in calls {
      var next = copy guest
      next.call(call)
      next.expect_sound()
      if seen.add(shape(next)) { pending.push(next) }
    }
  }

  expect seen.size > 10_000  // A search that stopped early would show little.
}

// The tiny heap has no room for these cases. A block's two neighbors, the block that it moves into
// and a fourth free block share lists with each other, or with the pieces that the move leaves.
test "a block moves correctly, whatever the order of the free blocks around it" {
  (before, after, wanted, target, fourth) = each(
    (24, 24, 104, 136, 24),
    (24, 24, 104, 200, 88),
    (504, 24, 584, 616, 504),
    (24, 504, 584, 616, 504),
  )

  var guest = Guest(4096), order = each(0..24)
  for size in [before, 24, after, 24, target, 24, fourth, 24] { guest.call(:allocate(size)) }
  guest.call(:allocate(gaps_around(guest.whole, guest.held)[0].size))

  addresses = guest.held.map(block => block.address)
  var unfreed = [0, 2, 4, 6].map(index => addresses[index])
  for count in reverse 1..=4 {
    guest.call(:free(unfreed.remove(order % count)))
    order /= count
  }

  guest.call(:resize(addresses[1], wanted))
  expect guest.held.any(block => block.address == addresses[4])
  guest.expect_sound()
}
