// A listing that goes on past damage, as README.md tells a host to.

import guestheap { Allocation, Allowance, Damage, Error, Kind, Overrun, Word }
import random
import ./guest { Held, gaps_around }
import ./helpers { formatted, make }
import ./scribbles { all_words, forge, lived_in }
import ../heap/layout { live_bits_at }
import ../heap/words { write_word }

type Entry = block(Allocation) | damage(Damage)

fn entries(region: [u8]) -> List<Entry> fails Error {
  var listed = List<Entry>(), above = 0, allowance = Allowance(region.size)
  loop {
    next = guestheap.next_block(region, above, edit allowance) catch :damaged(damage) {
      listed.push(:damage(damage))
      skipped = guestheap.skip_block(region, above, edit allowance) else return listed
      expect above < skipped < region.size
      above = skipped
      continue
    }

    block = next else return listed
    listed.push(:block(block))
    above = block.address
  }
}

fn block(address: Size, size: Size) -> Entry { :block(Allocation { address, size }) }

fn broken_header(region: [u8], at: Size) -> Entry {
  :damage(:overwritten(at, :header, region.load_le64(at).le_bytes()))
}

test "a strict listing goes on past an overrun, and past the header that it reached" {
  var region = formatted(:strict)
  expect List.filled_by(4, _ => make(edit region, :allocate(10), steps: 1))
    == [2096, 2144, 2192, 2240]
  region[2096..2140].fill(65)
  overrun = Entry.damage(:overrun(Overrun { address: 2096, size: none, at: 2128 }))
  expect entries(region) == [overrun, broken_header(region, 2136), block(2192, 10), block(2240, 10)]
}

test "an ordinary listing goes on past a broken header" {
  var region = formatted(:ordinary)
  expect List.filled_by(3, _ => make(edit region, :allocate(24), steps: 1)) == [2096, 2128, 2160]
  region[2096..2124].fill(65)
  expect entries(region) == [block(2096, 24), broken_header(region, 2120), block(2160, 24)]
}

// The bytes that the allocator keeps for a block: its header, and any guard and asked size.
fn spots(block: Held, kind: Kind) -> List<Int> {
  header = block.address - 8
  if kind is :ordinary { return [header] }
  [header, block.address + block.size, block.asked_size_at()]
}

test "whatever is written over headers, guards and asked sizes, the untouched blocks are listed" (
  seed: u32,
) {
  var rng = random.new(seed), guest = lived_in(edit rng, each(Kind.all))
  targets = guest.held.flat_map(held => spots(held, guest.kind))
    + gaps_around(guest.whole, guest.held).map(gap => gap.address - 8)
  for _ in 0..40 {
    var region = copy guest.region
    for _ in 0..=rng.below(8) {
      at = targets[rng.below(targets.size)]
      if rng.below(2) == 0 and at % 8 == 0 {
        forge(edit region, [at], edit rng)
      } else {
        region[at + rng.below(8)] = u8(rng.below(256))
      }
    }

    listed = entries(region)
    expect listed.size == guest.held.size
    for index, held in guest.held {
      if spots(held, guest.kind).all(at => region.load_le64(at) == guest.region.load_le64(at)) {
        expect listed[index] == block(held.address, held.size)
      }
    }
  }
}

test "a header that leads to a later block's asked size doesn't hide the blocks between" {
  var region = formatted(:strict)
  for _ in 0..4 { _ = make(edit region, :allocate(10), steps: 1) }
  write_word(edit region, 2088, 3 * 48 + 1)
  listed = entries(region)
  expect listed[0] is :damage(_)
    and listed[1..] == [block(2144, 10), block(2192, 10), block(2240, 10)]
}

test "whatever the region holds, a listing ends, or stops at damage to the tables" (seed: u32) {
  var rng = random.new(seed), guest = lived_in(edit rng, each(Kind.all))
  words = all_words(guest)
  for _ in 0..40 {
    var region = copy guest.region
    for _ in 0..rng.below(40) { forge(edit region, words[1..], edit rng) }
    for _ in 0..rng.below(40) { region[rng.below(region.size)] = u8(rng.below(256)) }
    _ = entries(region) catch error {
      expect error is :damaged(:overwritten(_, role, _) | :impossible(Word { role, .. }))
        and role is :region_size | :live_bits
    }
  }
}

test "damage to the tables can't be skipped" {
  var region = formatted(each(Kind.all)), allowance = Allowance(1000)
  _ = make(edit region, :allocate(10), steps: 1)
  word = each(0, live_bits_at(2096))
  region[word] ^= 1
  expect guestheap.skip_block(region, 0, edit allowance) fails :damaged(:overwritten(at, _, _))
    and at == word
}

test "a listing stops at a broken word of live bits, though a block beyond it can be freed" {
  var region = formatted(:ordinary), allowance = Allowance(1000)
  expect [24, 1000, 24].map(size => make(edit region, :allocate(size))) == [2096, 2128, 3136]
  region[1104] ^= 1

  expect guestheap.next_block(region, 0, edit allowance) == Allocation { address: 2096, size: 24 }
  expect guestheap.next_block(region, 2096, edit allowance)
    == Allocation { address: 2128, size: 1000 }
  damage = Damage.overwritten(1104, :live_bits, region.load_le64(1104).le_bytes())
  expect guestheap.next_block(region, 2128, edit allowance) fails :damaged(listed)
    and listed == damage
  expect guestheap.skip_block(region, 2128, edit allowance) fails :damaged(skipped)
    and skipped == damage
  expect "{damage}".starts_with(
    "bytes 1104 to 1111 (the record of which blocks are in use) were overwritten"
  )

  _ = make(edit region, :free(3136))
}

test "skipping pays for the bytes that it passes" {
  var region = formatted(:ordinary), enough = Allowance(10), short = Allowance(9)
  expect [5000, 24].map(size => make(edit region, :allocate(size))) == [2096, 7104]
  expect guestheap.skip_block(region, 2096, edit enough) == 7104
  expect guestheap.skip_block(region, 2096, edit short) fails :out_of_allowance
  expect enough.steps_left == 0 and short.steps_left == 0
}

test "skipping gives the address that listing would, for the same steps" {
  var rng = random.new(1), guest = lived_in(edit rng, each(Kind.all))
  for above in [Int.min_value(), Int.max_value()] + List.filled_by(800, index => 8 * index - 8) {
    var skipping = Allowance(100), listing = Allowance(100)
    expect guestheap.skip_block(guest.region, above, edit skipping)
      == guestheap.next_block(guest.region, above, edit listing)?.address
    expect skipping.steps_left == listing.steps_left
  }
}
