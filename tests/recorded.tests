// The answers and the bytes that the package gave before it was tuned. While these are the same, a
// region that an earlier version wrote still works.

import guestheap { Allowance }
import random
import ./guest { Call, perform }

// Makes random calls, and returns a digest of their answers, their steps and the final region.
fn digest_of_run(region_size: Size, largest: Int) -> u64 {
  var region = List.filled(region_size, u8(0xee)), allowance = Allowance(1 << 40)
  var rng = random.new(region_size), held = List<Int>(), answers = List<Int>()
  guestheap.format(edit region)
  for _ in 0..3000 {
    size = rng.below(largest >> rng.below(8))
    call = if held.is_empty() or rng.below(9) < 4 {
      Call.allocate(size)
    } else {
      address = held.swap_remove(rng.below(held.size))
      if rng.below(5) < 3 { Call.free(address) } else { Call.resize(address, size) }
    }

    answer = perform(edit region, call, edit allowance) catch :no_room(_) { -1 }
    if answer > 0 { held.push(answer) }
    if answer < 0 and call is :resize(kept, _) { held.push(kept) }
    answers.extend([answer, allowance.steps_left])
  }

  var digest: u64 = 0
  for number in answers + region.map(byte => Int(byte)) {
    digest = (digest ^ u64.wrap(number)) *% 0x100_0000_01b3
  }

  digest
}

test "long runs give the answers, and leave the bytes, that were recorded" {
  expect digest_of_run(5003, 400) == 0x50f5_32fc_e374_95bc
  expect digest_of_run(60_000, 4000) == 0xb282_eaa2_f797_ecd4
  expect digest_of_run(1 << 20, 100_000) == 0x7ca4_f33e_df8f_ce73
}
