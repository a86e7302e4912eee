// Loops that run past an array, and change one byte of each 4-byte element in place.

import guestheap { Error, Overrun }
import ./strict { expect_reported, formatted, make, overrun_in }

type Operation = add | flip

data Change { operation: Operation, byte: Int, number: u8 }

fn Change.apply(self, edit region: [u8], start: Int, count: Int) {
  for element in 0..count {
    edit byte = region[start + 4 * element + @byte]
    byte = if @operation is :add { byte +% @number } else { byte ^ @number }
  }
}

fn all_changes() -> List<Change> {
  var changes = List<Change>()
  for operation in Operation.all {
    for byte in 0..4 {
      for number in 1..=255 { changes.push(Change { operation, byte, number: u8(number) }) }
    }
  }

  changes
}

const negation = Change { operation: :flip, byte: 3, number: 0x80 }

fn array(edit region: [u8], count: Int, size: Int) -> Int fails Error {
  make(edit region, :allocate_array(count, size), steps: 100)
}

test "two elements too many are blamed on the next header, whichever way they're changed" {
  var intact = formatted(:ordinary)
  expect array(edit intact, 6, 4) == 2096 and array(edit intact, 6, 4) == 2128
  for change in all_changes() {
    var region = copy intact
    change.apply(edit region, 2096, 8)
    expect make(edit region, :free(2128)) fails :damaged(:overwritten(2120, :header, _))
  }
}

test "negating one triangle too many is an overrun of its block" {
  var region = formatted()
  expect array(edit region, 3, 24) == 2096
  negation.apply(edit region, 2096, 24)
  expect_reported(region, Overrun { address: 2096, size: none, at: 2176 })
}

test "negating too many floats is an overrun, however many there were" {
  for count in 1..=40 {
    for extra in 1..=12 {
      var region = formatted()
      address = array(edit region, count, 4)
      negation.apply(edit region, address, count + extra)
      expect overrun_in(() => make(edit region, :free(address)))?.address == address
    }
  }
}
