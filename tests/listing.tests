// Listing the blocks in use. The runs in undamaged.tests also compare listings with the model.

import guestheap { Allowance, Error, Kind, Word }
import random
import ./guest { Guest }
import ./helpers { listing }
import ./scribbles { all_words, forge, lived_in }
import ../heap/layout { live_bits_at, word_size }
import ../heap/live
import ../heap/words { write_word }

fn address_above(region: [u8], number: Int, steps: Size = 1000) -> Int? fails Error {
  var allowance = Allowance(steps)
  guestheap.next_block(region, number, edit allowance)?.address
}

test "a listing gives the blocks in use in order, and can start from any number" {
  var guest = Guest(65_536)
  for size in [5, 0, 300, 40] { guest.call(:allocate(size)) }
  guest.call(:free(guest.held[2].address))
  expect listing(guest.region).map(block => (block.address, block.size))
    == [(2096, 24), (2128, 24), (2480, 40)]
  for number in [Int.min_value(), -1, 2095] { expect address_above(guest.region, number) == 2096 }
  expect address_above(guest.region, 2097) == 2128
  for number in [2480, 65_519, 65_520, 65_536, Int.max_value()] {
    expect address_above(guest.region, number) is none
  }
}

test "every number leads to the next block, for the steps that were promised" {
  var rng = random.new(each(0..5)), guest = lived_in(edit rng, each(Kind.all))
  for number in 0..guest.region.size {
    next = guest.held.first_where(block => block.address > number)?.address
    passed = (next else guest.region.size) - number
    expect address_above(guest.region, number, steps: 2 + passed / 512) == next
  }
}

test "an empty heap has no blocks to list, and finding that out has to be paid for" {
  region = Guest(65_536, each(Kind.all)).region
  expect address_above(region, 0, steps: 124) is none
  expect address_above(region, 0, steps: each(0, 123)) fails :out_of_allowance
}

test "a region that was never formatted can't be listed" {
  expect address_above(List.filled(65_536, u8(0)), each(0, Int.max_value())) fails :damaged(
    :overwritten(0, :region_size, _)
  )
}

test "a listing blames a changed word just if it reads that word" (seed: u32) {
  var rng = random.new(seed), guest = lived_in(edit rng, each(Kind.all))
  for word in all_words(guest) {
    var region = copy guest.region
    region[word + rng.below(word_size)] ^= u8(rng.between(1, 255))
    is_read = word == 0
      or live_bits_at(guest.whole.address) <= word <= live_bits_at(region.size - 1)
      or guest.held.any(block => block.address - word_size == word)
    listed = listing(region) catch error {
      expect is_read and error is :damaged(:overwritten(at, _, _)) and at == word
      continue
    }

    expect not is_read and listed == listing(guest.region)
  }
}

test "a live bit that leaves no room for a block is damage" {
  var region = Guest(4000).region
  address = each(3984, 4000, 4080)
  write_word(edit region, live_bits_at(address), live.bit_for(address))
  expect listing(region) fails :damaged(:impossible(Word { role: :live_bits, .. }))
}

test "a listing of a forged heap ends, and stays inside the region" (seed: u32) {
  var rng = random.new(seed), guest = lived_in(edit rng, each(Kind.all))
  words = all_words(guest).filter(at => at >= live_bits_at(0))
  for _ in 0..60 {
    var region = copy guest.region
    for _ in 0..=rng.below(4) { forge(edit region, words, edit rng) }
    _ = listing(region) catch error { expect error is :damaged(_) }
  }
}
