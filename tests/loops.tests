// Loops that run past an array, and change one byte of each 4-byte element in place.

import guestheap { Kind, Overrun }
import random
import ./helpers { answer_to, array, checked, expect_reported, formatted, make, overrun_in }
import ./scribbles { all_words, lived_in }
import ../heap/words { encode, is_sealed }

type Operation = add | flip

data Change { operation: Operation, byte: Int, number: u8 }

fn Change.apply(self, edit region: [u8], start: Int, count: Int) {
  for element in 0..count {
    edit byte = region[start + 4 * element + @byte]
    byte = if @operation is :add { byte +% @number } else { byte ^ @number }
  }
}

fn all_changes() -> List<Change> {
  var changes = List<Change>()
  for operation in Operation.all {
    for byte in 0..4 {
      for number in 1..=255 { changes.push(Change { operation, byte, number: u8(number) }) }
    }
  }

  changes
}

const negation = Change { operation: :flip, byte: 3, number: 0x80 }

test "two elements too many are blamed on the next header, whichever way they're changed" {
  var intact = formatted(:ordinary)
  expect array(edit intact, 6, 4) == 2096 and array(edit intact, 6, 4) == 2128
  for change in all_changes() {
    var region = copy intact
    change.apply(edit region, 2096, 8)
    expect make(edit region, :free(2128), steps: 1) fails :damaged(:overwritten(2120, :header, _))
  }
}

test "negating one triangle too many is an overrun of its block" {
  var region = formatted(:strict)
  expect array(edit region, 3, 24) == 2096
  negation.apply(edit region, 2096, 24)
  expect_reported(region, Overrun { address: 2096, size: none, at: 2176 })
}

test "negating too many floats is an overrun, however many there were" {
  for count in 1..=40 {
    for extra in 1..=12 {
      var region = formatted(:strict)
      address = array(edit region, count, 4)
      negation.apply(edit region, address, count + extra)
      expect overrun_in(() => make(edit region, :free(address), steps: 1))?.address == address
    }
  }
}

test "a loop of any length is named by every call that uses what it changed" (seed: u32) {
  var rng = random.new(seed), guest = lived_in(edit rng, each(Kind.all))
  changes = all_changes()
  for _ in 0..100 {
    var region = copy guest.region, intact = copy guest.region
    block = rng.choice(guest.held) else return
    start = block.address + block.size.round_down(4)
    count = min(rng.between(1, 8 << rng.below(6)), (region.size - start) / 4)
    change = changes[rng.below(changes.size)]
    change.apply(edit region, start, count)

    before = copy region
    call = guest.random_call(edit rng, 600)
    answer = answer_to(() => make(edit region, call))
    if answer is :refused(:damaged(:overwritten(at, _, _) | :overrun(Overrun { at, .. }))) {
      expect before.load_le64(at) != intact.load_le64(at) and region == before
    } else {
      expect answer == answer_to(() => make(edit intact, call))
    }
  }
}

test "a loop over any word of the bookkeeping is blamed on that word" {
  var rng = random.new(1), guest = lived_in(edit rng, each(Kind.all))
  changes = all_changes()
  for word in all_words(guest) {
    for _ in 0..40 {
      var region = copy guest.region
      changes[rng.below(changes.size)].apply(edit region, word, 2)
      expect checked(region) fails :damaged(:overwritten(at, _, _)) and at == word
    }
  }
}

test "whatever a word holds, at most 2 of the 2,040 changes can pass" (value: u32, place: u32) {
  at = place.round_down(8)
  passed = all_changes().count(change => {
    var bytes = encode(value, at).le_bytes()
    change.apply(edit bytes, 0, 2)
    is_sealed(bytes.load_le64(0), at)
  })

  expect passed <= 2
}
