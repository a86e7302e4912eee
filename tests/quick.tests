// The quick calls give the plain ones' answers, take their steps and leave their bytes. Resizing
// and arrays have no quick call, but are mixed in for the heaps that they leave.

import guestheap { Allowance, Error }
import random
import ./guest { Guest, gaps_around }
import ./helpers { Call, answer_to, perform }
import ./scribbles { all_words, block_words, forge, graft, lived_in }
import ../heap/plain
import ../heap/words { write_word }
import ../quick/allocating
import ../quick/freeing

fn perform_plainly(edit region: [u8], call: Call, edit allowance: Allowance) -> Int fails Error {
  allowance.charge(1)
  match call {
    :allocate(size) => plain.allocate(edit region, size, edit allowance)
    :allocate_array(count, size) =>
      plain.allocate_cleared(edit region, count * size, edit allowance)
    :resize(address, size) => plain.resize(edit region, address, size, edit allowance)
    :free(address) => {
      plain.free(edit region, address)
      0
    }
  }
}

fn compare(edit region: List<u8>, call: Call, steps: Size = 10_000) {
  var twin = copy region, allowance = Allowance(steps), twin_allowance = Allowance(steps)
  answer = answer_to(() => perform(edit region, call, edit allowance))
  expected = answer_to(() => perform_plainly(edit twin, call, edit twin_allowance))
  expect answer == expected
  expect allowance.steps_left == twin_allowance.steps_left
  expect region == twin
}

test "they agree when the allowance is tight" (seed: u32) {
  var rng = random.new(seed), guest = lived_in(edit rng)
  for _ in 0..100 {
    var region = copy guest.region
    compare(edit region, guest.random_call(edit rng, 1000), rng.below(12))
  }
}

test "they agree whichever word is forged, or has a broken seal" (seed: u32) {
  var rng = random.new(seed), guest = lived_in(edit rng)
  for _ in 0..4 {
    call = guest.random_call(edit rng, 1000)
    for word in all_words(guest) {
      var forged = copy guest.region, broken = copy guest.region
      forge(edit forged, [word], edit rng)
      compare(edit forged, call)
      broken[word + rng.below(8)] ^= u8(rng.between(1, 255))
      compare(edit broken, call)
    }
  }
}

test "they agree as several forgeries spread through a heap" (seed: u32) {
  var rng = random.new(seed), guest = lived_in(edit rng)
  for _ in 0..30 {
    var region = copy guest.region
    words = if rng.below(3) == 0 { all_words(guest) } else { block_words(guest) }
    for _ in 0..=rng.below(4) { forge(edit region, words, edit rng) }
    for _ in 0..20 { compare(edit region, guest.random_call(edit rng, 1000)) }
  }
}

test "they agree when links lead both ways to a made-up block" (seed: u32) {
  var rng = random.new(seed), guest = lived_in(edit rng)
  words = block_words(guest) + [1000]
  for gap in gaps_around(guest.whole, guest.held) {
    for _ in 0..10 {
      var region = copy guest.region
      graft(edit region, gap.address, words, edit rng)
      for _ in 0..10 { compare(edit region, guest.random_call(edit rng, 1000)) }
    }
  }
}

test "they agree on absurd sizes, and on addresses that are nearly right" {
  var rng = random.new(1), guest = lived_in(edit rng)
  address = guest.held[0].address
  number = each(-1, -24, 5968, 5969, (1 << 32) - 1, (1 << 32) + 8, Int.max_value(), Int.min_value())
  for call in [Call.allocate(number), :resize(address, number), :free(number)] {
    compare(edit guest.region, call)
  }

  // The block's own data would pass for a misaligned block, and the header after that.
  for offset in [0, 32] { write_word(edit guest.region, address + offset, 33) }
  for stray in [address + 8, address + (1 << 32)] { compare(edit guest.region, :free(stray)) }
}

test "they agree on a region that's too small, though its first word says so" {
  var region = List.filled(each(8, 100, guestheap.min_region_size - 1), u8(0))
  write_word(edit region, 0, u32(region.size - 1))
  compare(edit region, each(Call.allocate(0), :free(1104), :resize(1104, 0)))
}

// A full heap, but for the second of four blocks, which is free and has this many bytes.
fn with_one_gap(size: Int) -> (List<u8>, List<Int>) {
  var guest = Guest(4096)
  for usable in [24, size - 8, 24] { guest.call(:allocate(usable)) }
  guest.call(:allocate(gaps_around(guest.whole, guest.held)[0].size))
  addresses = guest.held.map(block => block.address)
  guest.call(:free(addresses[1]))
  (guest.region, addresses)
}

test "they agree when a free block's words all give it the same impossible size" {
  (real_size, size) = each((32, 16), (48, 56), (528, 520), (528, 530))
  (intact, addresses) = with_one_gap(real_size)
  var region = copy intact
  gap = addresses[1]
  for at in [gap - 8, gap + size - 16] { write_word(edit region, at, u32(size)) }
  write_word(edit region, gap + size - 8, 35)
  compare(edit region, each(Call.allocate(0), :free(addresses[0]), :resize(addresses[0], 40)))
}

test "they agree when a footer leads to a misaligned block that's in a list" {
  (intact, addresses) = with_one_gap(528)
  var region = copy intact
  fake = addresses[1] + 40
  for at in [fake - 8, addresses[2] - 16] { write_word(edit region, at, 488) }
  for (at, link) in [(addresses[1], fake), (fake, 0), (fake + 8, addresses[1])] {
    write_word(edit region, at, u32(link))
  }

  compare(edit region, :free(addresses[2]))
}

test "they agree when the end mark has a size" {
  (intact, addresses) = with_one_gap(32)
  var region = copy intact
  write_word(edit region, region.size - 8, 17)
  compare(edit region, :free(addresses[3]))
}

// The block's size is also its address, so its header passes for a link back to it.
test "they agree when a header is also the backward link of a made-up block" {
  (intact, addresses) = with_one_gap(1168)
  expect addresses[1] == 1168

  var region = copy intact
  write_word(edit region, 1168, 1152)
  write_word(edit region, 1152 - 8, 32)
  compare(edit region, each(Call.allocate(0), :free(addresses[2]), :resize(addresses[2], 40)))
}

fn is_declined(region: [u8], call: Call) -> Bool {
  var scratch = copy region
  {
    match call {
      :allocate(size) => _ = allocating.attempt(edit scratch, size)
      :free(address) => freeing.attempt(edit scratch, address)
      :allocate_array(_, _) | :resize(_, _) => {}
    }

    false
  } catch _ {
    true
  }
}

// The tests above would pass if the quick calls declined everything.
test "a well-behaved guest with room to spare never needs the plain allocate or free" {
  var guest = Guest(each(60_000, 60_009)), rng = random.new(guest.region.size)
  for _ in 0..400 {
    call = guest.random_call(edit rng, 1000)
    is_stray = call is :free(address) | :resize(address, _)
      and not guest.held.any(block => block.address == address)
    expect not is_declined(guest.region, call) or is_stray
    guest.call(call)
  }
}

test "freeing the last block fetches nothing from beyond the region" {
  var guest = Guest(guestheap.min_region_size)
  guest.call(:allocate(24))
  guest.call(:free(guest.held[0].address))
}
