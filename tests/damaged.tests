// A guest that scribbles on the bookkeeping, by accident or with skill.

import guestheap { Allowance, Error, Kind, Word }
import random
import ./guest { Guest, gaps_around }
import ./helpers { Answer, Call, make, perform, verdict }
import ./scribbles { all_words, block_words, forge, lived_in }
import ../heap/layout { word_size }
import ../heap/words { write_word }

// Makes a call, and expects what has to hold whatever the region has in it.
fn attempt(edit region: List<u8>, call: Call) -> Answer {
  before = copy region
  address = make(edit region, call) catch error {
    expect region == before
    expect error is not :out_of_allowance
    expect not "{error}".is_empty()
    return :refused(error)
  }

  if call.size() is some(size) { expect 0 < address <= region.size - size }
  :done(address)
}

fn blamed(error: Error?) -> Int? {
  if error is some(:damaged(:overwritten(at, _, _))) { at } else { none }
}

test "a check blames a changed byte's word if it's bookkeeping, and otherwise passes" {
  var rng = random.new(each(0..3)), guest = lived_in(edit rng)
  words = Set.of(all_words(guest))
  for at in 0..guest.region.size {
    flipped = u8(rng.between(1, 255))
    guest.region[at] ^= flipped
    word = at.round_down(word_size)
    error = verdict(guest.region)
    if words.has(word) { expect blamed(error) == word } else { expect error is none }
    guest.region[at] ^= flipped
  }
}

test "a call either blames the changed word, or does just what it would have done" (seed: u32) {
  var rng = random.new(seed), guest = lived_in(edit rng, each(Kind.all))
  for _ in 0..4 {
    call = guest.random_call(edit rng, 600)
    var intact = copy guest.region
    expected = attempt(edit intact, call)
    for word in all_words(guest) {
      var region = copy guest.region
      at = word + rng.below(word_size)
      region[at] ^= u8(rng.between(1, 255))
      answer = attempt(edit region, call)
      if answer is :refused(error) and blamed(error) == word { continue }

      // Damage that the call didn't need to read is still there, or was replaced by what's right.
      expect answer == expected
      region[at] = intact[at]
      expect region == intact
    }
  }
}

test "a run of bytes that's written over anything is blamed on a word in that run" (seed: u32) {
  var rng = random.new(seed), guest = lived_in(edit rng)
  words = all_words(guest)
  for _ in 0..50 {
    var region = copy guest.region
    start = rng.below(region.size)
    end = min(start + rng.between(1, 100), region.size)
    region[start..end].fill(u8(rng.below(256)))
    changed = words.filter(at => region.load_le64(at) != guest.region.load_le64(at))
    error = verdict(region)
    expect if blamed(error) is some(at) {
      changed.has(at)
    } else {
      error is none and changed.is_empty()
    }
  }
}

test "a region of noise is reported, from its first word on" (seed: u32) {
  var rng = random.new(seed), region = rng.bytes(2000)
  expect attempt(edit region, :allocate(8)) is :refused(:damaged(:overwritten(0, :region_size, _)))
}

test "an array that's numbered through a null pointer is damage, and not a resized region" {
  var guest = Guest(4096)
  for index in 0..10 { guest.region.store_le32(4 * index, u32(index)) }
  expect attempt(edit guest.region, :allocate(8)) is :refused(:damaged(:overwritten(0, _, _)))
}

test "so is a well-sealed first word with a size that's too small for a heap" {
  var guest = Guest(4096)
  write_word(edit guest.region, 0, each(u32(0), 1134))
  expect attempt(edit guest.region, :allocate(8)) is :refused(:damaged(:impossible(word)))
    and word.at == 0
}

test "forgeries do no harm to the host, and a heap that passes its check stays sound" (seed: u32) {
  var rng = random.new(seed), guest = lived_in(edit rng, each(Kind.all))
  for _ in 0..60 {
    var region = copy guest.region
    words = if rng.below(3) == 0 { all_words(guest) } else { block_words(guest) }
    for _ in 0..=rng.below(4) { forge(edit region, words, edit rng) }
    was_sound = verdict(region) is none
    for _ in 0..20 {
      answer = attempt(edit region, guest.random_call(edit rng, 600))
      if was_sound {
        expect answer is not :refused(:damaged(_)) and verdict(region) is none
      }
    }
  }
}

test "putting back old bytes does no harm to the host" (seed: u32) {
  var rng = random.new(seed), guest = lived_in(edit rng, each(Kind.all))
  saved = copy guest.region
  for _ in 0..40 {
    guest.call(guest.random_call(edit rng, 600))
    var region = copy guest.region
    start = rng.below(region.size)
    end = rng.between(start, region.size)
    region[start..end].copy_from(saved[start..end])
    for _ in 0..20 { _ = attempt(edit region, guest.random_call(edit rng, 600)) }
  }
}

// Each of these is sealed, so only the checks between words can catch it.
test "a check notices any one forged word, and names some bytes" (seed: u32) {
  var rng = random.new(seed), guest = lived_in(edit rng, each(Kind.all))
  for word in all_words(guest) {
    var region = copy guest.region
    forge(edit region, [word], edit rng)
    expect (verdict(region) is none) == (region == guest.region)

    // Only a size that `format` accepts could be the host's doing.
    error = verdict(region) else continue
    expect error is :damaged(_) or (error is :region_resized(size) and size >= 1136)
    expect "{error}".contains(if word == 0 { "bytes 0 to 7" } else { "damaged: bytes " })
  }
}

test "whatever one word is changed to, a check calls no other overwritten or impossible" (
  seed: u32,
) {
  var rng = random.new(seed), guest = lived_in(edit rng, each(Kind.all))
  saved = copy guest.region
  for _ in 0..10 { guest.call(guest.random_call(edit rng, 300)) }
  for word in all_words(guest) {
    var forged = copy guest.region, stale = copy guest.region
    forge(edit forged, [word], edit rng)
    stale.store_le64(word, saved.load_le64(word))
    for error in [verdict(forged), verdict(stale)] {
      if error is some(:damaged(:overwritten(at, _, _) | :impossible(Word { at, .. }))) {
        expect at == word
      }
    }
  }
}

// Three free blocks of about 512 bytes are listed in the order of their addresses, with a block in
// use after each. Nothing else is free.
fn three_listed() -> (List<u8>, List<Int>) {
  var guest = Guest(4096)
  for size in [504, 24, 504, 24, 504, 24] { guest.call(:allocate(size)) }
  guest.call(:allocate(gaps_around(guest.whole, guest.held)[0].size))
  listed = [0, 2, 4].map(index => guest.held[index].address)
  for address in reverse listed { guest.call(:free(address)) }
  (guest.region, listed)
}

fn contradicts(answer: Answer, at: Int) -> Bool {
  answer is :refused(:damaged(:contradiction(one, other))) and (one.at == at or other.at == at)
}

test "a check names an old header that was copied back, and not the data that it leads to" {
  var guest = Guest(4096)
  for _ in 0..2 { guest.call(:allocate(24)) }
  (first, second) = (guest.held[0].address, guest.held[1].address)
  saved = copy guest.region[first..first + 32]  // That's eight bytes too many.
  guest.call(:resize(second, 200))
  guest.region[first..first + 32].copy_from(saved)
  expect verdict(guest.region) is some(error) and contradicts(:refused(error), second - word_size)
}

test "a check that has found damage reports it, even with no steps left for a second opinion" {
  var guest = Guest(4096), allowance = Allowance(each(5..12))
  guest.call(:allocate(24))
  guest.region[1160] ^= 1
  expect guestheap.check(guest.region, edit allowance) fails :damaged(:overwritten(1160, _, _))
}

test "merging a block checks both of its links, and both that lead to it" {
  (intact, listed) = three_listed()
  (link, forged) = each(
    (listed[0], listed[2]),
    (listed[1], listed[0]),
    (listed[1] + word_size, listed[2]),
    (listed[2] + word_size, listed[0]),
  )

  var region = copy intact
  write_word(edit region, link, u32(forged))
  expect contradicts(attempt(edit region, :free(listed[1] + 512)), link)
}

test "a search stops where its list closes into a circle, with most of its allowance left" {
  (intact, listed) = three_listed()
  var region = copy intact, allowance = Allowance(1000)
  write_word(edit region, listed[2], u32(listed[each(0..3)]))
  expect perform(edit region, :allocate(600), edit allowance) fails :damaged(:contradiction(_, _))
  expect allowance.steps_left == 996
}

test "a footer that leads to another free block doesn't merge the blocks between them" {
  (intact, listed) = three_listed()
  var region = copy intact
  freed = listed[1] + 512
  footer = freed - 2 * word_size
  write_word(edit region, footer, u32(freed - listed[0]))
  expect contradicts(attempt(edit region, :free(freed)), footer)
}

test "a footer that leads outside the heap is named by the call that follows it" {
  (intact, listed) = three_listed()
  var region = copy intact
  block = listed[1] + 512
  footer = block - 2 * word_size
  write_word(edit region, footer, u32(each(8, block, 1 << 31)))
  answer = attempt(edit region, each(Call.free(block), :resize(block, 600)))
  expect answer is :refused(:damaged(:impossible(word))) and word.at == footer
}

test "a forged header never makes a block in use look like a wrong address" (seed: u32) {
  var rng = random.new(seed), guest = lived_in(edit rng, each(Kind.all))
  for block in guest.held {
    for call in [Call.free(block.address), :resize(block.address, rng.below(600))] {
      var region = copy guest.region
      forge(edit region, [block.address - word_size], edit rng)
      expect attempt(edit region, call) is not :refused(:not_allocated(_))
    }
  }
}
