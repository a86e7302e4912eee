// A strict heap gives a guest just the bytes that it asked for, and names a block that's overrun.

import guestheap { Allocation, Allowance, Kind, Overrun, Usage }
import random
import ./guest { Guest }
import ./helpers { checked, expect_reported, formatted, listing, make, overrun_in, usable }
import ./scribbles { all_words, forge, lived_in }

test "one byte too many is reported, until it's put back" {
  var region = formatted(:strict)
  address = make(edit region, :allocate(10), steps: 1)
  expect usable(region, address) == 10

  guard = replace(edit region[address + 10], 0)
  expect_reported(region, Overrun { address, size: 10, at: address + 10 })
  region[address + 10] = guard
  _ = make(edit region, :free(address), steps: 1)
}

test "an ordinary heap has room for that byte" {
  var region = formatted(:ordinary)
  expect make(edit region, :allocate(10), steps: 1) == 2096
  region[2106] = 1
  expect listing(region) == [Allocation { address: 2096, size: 24 }]
  _ = make(edit region, :free(2096), steps: 1)
}

test "each byte of a guard is watched, whatever the block's size" {
  var region = formatted(:strict)
  for size in 0..=256 {
    guestheap.format(edit region, :strict)
    blocks = List.filled_by(3, _ => make(edit region, :allocate(size), steps: 1))
    for block in blocks { region[block..block + size].fill('x') }
    expect checked(region).used_bytes == 3 * size

    address = blocks[1]
    for at in address + size..address + size + 8 {
      for byte in [0, 65, 255] {
        var damaged = copy region
        damaged[at] = u8(byte)
        expect overrun_in(() => checked(damaged)) == Overrun { address, size, at }
        for other in [blocks[0], blocks[2]] { _ = make(edit damaged, :free(other), steps: 1) }
        expect overrun_in(() => checked(damaged)) == Overrun { address, size, at }
      }
    }

    for block in blocks[1..] { region[block + size] = 0 }
    expect_reported(region, Overrun { address, size, at: address + size })
  }
}

test "a check reports an overrun, even with no steps left for a second opinion" {
  var region = formatted(:strict), allowance = Allowance(each(7..30))
  region[make(edit region, :allocate(10), steps: 1) + 10] = 0
  expect overrun_in(() => guestheap.check(region, edit allowance))?.size == 10
}

test "a check names an old header that was copied back, and doesn't call its block overrun" {
  var region = formatted(:strict)
  address = make(edit region, :allocate(10), steps: 1)
  header = region.load_le64(address - 8)
  _ = make(edit region, :resize(address, 100), steps: 1)
  region[address..address + each(11, 100)].fill('x')
  region.store_le64(address - 8, header)
  expect checked(region) fails :damaged(:contradiction(word, _)) and word.at == address - 8
}

test "a check names an old header whose size takes in the free block after it" {
  var region = formatted(:strict)
  address = [100, 10].map(size => make(edit region, :allocate(size), steps: 1))[0]
  header = region.load_le64(address - 8)
  _ = make(edit region, :resize(address, 10), steps: 1)
  region.store_le64(address - 8, header)
  expect checked(region) fails :damaged(:contradiction(word, _)) and word.at == address - 8
}

test "a write that runs on over later headers is the first block's overrun" {
  var region = formatted(:strict)
  address = [10, 10, 10].map(size => make(edit region, :allocate(size), steps: 1))[0]
  region[address..address + 200].fill(65)
  expect_reported(region, Overrun { address, size: none, at: address + 32 })

  guestheap.format(edit region)
  expect make(edit region, :allocate(10), steps: 1) == 2096 and usable(region, 2096) == 24
}

test "resizing moves the guard, and keeps the bytes that both sizes cover" {
  var region = formatted(:strict)
  first = make(edit region, :allocate(100), steps: 1)
  region[first..first + 100].copy_from(List.filled_by(100, index => u8(index + 1)))
  kept = copy region[first..first + 99]
  expect make(edit region, :resize(first, 99), steps: 1) == first and usable(region, first) == 99
  expect make(edit region, :resize(first, 100), steps: 1) == first
  region[first + 99] = 0
  expect checked(region).used_bytes == 100

  _ = make(edit region, :allocate(100), steps: 1)
  address = make(edit region, :resize(first, 5000), steps: 9)
  expect address != first and region[address..].starts_with(kept + [0])
  region[address..address + 5000].fill(0)
  expect checked(region).used_bytes == 5100

  expect make(edit region, :resize(address, 4999), steps: 1) == address
  region[address + 4999] = 0
  expect_reported(region, Overrun { address, size: 4999, at: address + 4999 })
}

test "a listing and a check give the sizes that were asked for" {
  var region = formatted(:strict)
  expect listing(region).is_empty()
  var blocks = List<Allocation>()
  for size in [5, 0, 300, 40] {
    blocks.push(Allocation { address: make(edit region, :allocate(size), steps: 1), size })
  }

  _ = make(edit region, :free(blocks.remove(2).address), steps: 1)
  expect listing(region) == blocks
  expect checked(region) is Usage { used_blocks: 3, used_bytes: 45, .. }
}

test "the whole heap can be one block, and a refusal gives the guest's own size" {
  var region = formatted(:strict)
  expect checked(region).largest_free == 63_416
  size = each(63_417, 1 << 32, Int.max_value())
  expect make(edit region, :allocate(size), steps: 1) fails :no_room(refused) and refused == size
  expect make(edit region, :allocate(-1), steps: 1) fails :negative_size(-1)

  address = make(edit region, :allocate(63_416), steps: 1)
  expect make(edit region, :resize(address, size), steps: 1) fails :no_room(again) and again == size
  expect make(edit region, :resize(address, -1), steps: 1) fails :negative_size(-1)
  region[address + 63_416] = 0
  expect_reported(region, Overrun { address, size: 63_416, at: address + 63_416 })
}

test "the smallest region can hold a strict block" {
  var region = formatted(:strict, guestheap.min_region_size)
  expect make(edit region, :allocate(9), steps: 1) fails :no_room(9)
  expect make(edit region, :allocate(each(0, 8)), steps: 1) == 1104
}

test "copying one byte too many from a block of the same size is noticed" {
  var region = formatted(:strict)
  (from, address) =
    (make(edit region, :allocate(10), steps: 1), make(edit region, :allocate(10), steps: 1))
  region.copy_items(from, address, 11)
  expect_reported(region, Overrun { address, size: 10, at: address + 10 })
}

test "a strict region that has changed size isn't called damaged" {
  var region = formatted(:strict)
  expect make(edit region[..4096], :allocate(8), steps: 1) fails :region_resized(65_536)
}

test "any changed byte in the first word is damage" {
  var region = formatted(each(Kind.all), each(1136, 4103, 65_536))
  for at in 0..8 {
    for flipped in 1..=255 {
      region[at] ^= u8(flipped)
      expect make(edit region, :allocate(8), steps: 1) fails :damaged(
        :overwritten(0, :region_size, _)
      )
      region[at] ^= u8(flipped)
    }
  }
}

// The lowest block whose guard or asked size isn't as the guest's heap has it, going by the model.
fn lowest_overrun(guest: Guest, region: [u8]) -> Overrun? {
  for block in guest.held {
    (address, size, word) = (block.address, block.size, block.asked_size_at())
    if region.load_le64(word) != guest.region.load_le64(word) {
      return Overrun { address, size: none, at: word }
    }

    for at in address + size..address + size + 8 {
      if region[at] != guest.region[at] { return Overrun { address, size, at } }
    }
  }

  none
}

test "a changed byte is damage just if it's in a guard, an asked size or other bookkeeping" {
  var rng = random.new(each(0..3)), guest = lived_in(edit rng, :strict)
  words = Set.of(all_words(guest))
  for at in 0..guest.region.size {
    var region = copy guest.region
    region[at] ^= u8(rng.between(1, 255))
    if lowest_overrun(guest, region) is some(overrun) {
      expect_reported(region, overrun)
    } else if words.has(at.round_down(8)) {
      expect checked(region) fails :damaged(:overwritten(word, _, _)) and word == at.round_down(8)
    } else {
      expect checked(region) == checked(guest.region)
    }
  }
}

test "writes of any length from the ends of blocks are the lowest one's overrun" (seed: u32) {
  var rng = random.new(seed), guest = lived_in(edit rng, :strict)
  for _ in 0..30 {
    var region = copy guest.region
    for _ in 0..=rng.below(3) {
      block = rng.choice(guest.held) else return
      start = block.address + block.size
      end = min(start + rng.between(1, 8 << rng.below(10)), region.size)
      for at in start..end { region[at] = u8(rng.below(128)) }
    }

    expect_reported(region, lowest_overrun(guest, region) else panic("a guard kept its bytes"))
  }
}

test "calls on other blocks neither report an overrun, nor hide it" (seed: u32) {
  var rng = random.new(seed), guest = lived_in(edit rng, :strict)
  block = rng.choice(guest.held) else return
  (address, size, at) = (block.address, block.size, block.address + block.size + rng.below(8))
  guest.region[at] ^= u8(rng.between(1, 255))
  for _ in 0..100 {
    call = guest.random_call(edit rng, 600)
    if call is :free(given) | :resize(given, _) and given == address { continue }
    guest.call(call)
  }

  expect_reported(guest.region, Overrun { address, size, at })
}

test "a forged asked size does no harm to the host, and only its block is blamed" (seed: u32) {
  var rng = random.new(seed), guest = lived_in(edit rng, :strict)
  for block in guest.held {
    var region = copy guest.region
    at = block.asked_size_at()
    forge(edit region, [at], edit rng)
    _ = checked(region) catch error {
      expect (error is :damaged(:impossible(word)) and word.at == at)
        or (error is :damaged(:overrun(overrun)) and overrun.address == block.address)
      continue
    }

    expect usable(region, block.address) <= block.room - 16
  }
}
