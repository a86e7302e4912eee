// Counts the words that a call checks, in a heap that gives it many to check before it can fail.

import guestheap { Allowance, Error }
import ./guest { Guest }
import ./helpers { Call, perform }
import ./scribbles { all_words }
import ../heap/words { read_word }
import ../quick/sealed

fn counted(edit region: [u8], call: Call, edit allowance: Allowance) -> Int fails Error {
  tested claim read_word.calls.size + sealed.checked.calls.size
    <= 3 * (old allowance.steps_left - allowance.steps_left) + 60

  perform(edit region, call, edit allowance)
}

// A heap, and the address of a block whose neighbors are both free, and in the middle of a list.
fn hemmed_in() -> (Guest, Int) {
  var guest = Guest(4096)
  for _ in 0..8 { guest.call(:allocate(24)) }
  addresses = guest.held.map(block => block.address)
  for index in [0, 2, 4, 6] { guest.call(:free(addresses[index])) }
  (guest, addresses[3])
}

test "a move that's planned in full, and can't be paid for, checks no more words than promised" {
  (guest, address) = hemmed_in()
  var region = copy guest.region, allowance = Allowance(2)
  expect counted(edit region, :resize(address, 200), edit allowance) fails :out_of_allowance
  expect allowance.steps_left == 1
}

test "a call checks no more words than promised, however late it comes to a broken seal" {
  (guest, address) = hemmed_in()
  call = each(Call.allocate(200), :allocate_array(2, 8), :free(address), :resize(address, 200))
  for word in all_words(guest) {
    var region = copy guest.region, allowance = Allowance(1000)
    region[word] ^= 1
    _ = counted(edit region, call, edit allowance) catch error {
      expect error is :damaged(:overwritten(at, _, _)) and at == word
    }
  }
}
