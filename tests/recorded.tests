// The answers and the steps that the package gave before it was tuned, and the bytes that it
// leaves. If those bytes change, a region that an earlier version wrote must be refused as never
// formatted.

import guestheap { Allowance }
import random
import ./helpers { Call, formatted, perform }

// Digests of a run's answers with their steps, and of its final region.
data Run { answers: u64, bytes: u64 }

fn random_run(region_size: Size, largest: Int) -> Run {
  var region = formatted(:ordinary, region_size, fill: 0xee), allowance = Allowance(1 << 40)
  var rng = random.new(region_size), held = List<Int>(), answers = List<Int>()
  for _ in 0..3000 {
    size = rng.below(largest >> rng.below(8))
    call = if held.is_empty() or rng.below(9) < 4 {
      Call.allocate(size)
    } else {
      address = held.swap_remove(rng.below(held.size))
      if rng.below(5) < 3 { Call.free(address) } else { Call.resize(address, size) }
    }

    answer = perform(edit region, call, edit allowance) catch :no_room(_) { -1 }
    if answer > 0 { held.push(answer) }
    if answer < 0 and call is :resize(kept, _) { held.push(kept) }
    answers.extend([answer, allowance.steps_left])
  }

  Run { answers: digest_of(answers), bytes: digest_of(region.map(byte => Int(byte))) }
}

fn digest_of(numbers: [Int]) -> u64 {
  var digest: u64 = 0
  for number in numbers { digest = (digest ^ u64.wrap(number)) *% 0x100_0000_01b3 }
  digest
}

test "long runs give the answers, and leave the bytes, that were recorded" {
  expect random_run(5003, 400)
    == Run { answers: 0x389e_ae48_08e3_bf2b, bytes: 0x8b10_d956_8cbe_8b9d }
  expect random_run(60_000, 4000)
    == Run { answers: 0x61f6_eeee_f9c4_6904, bytes: 0xa963_b4f4_3370_0152 }
  expect random_run(1 << 20, 100_000)
    == Run { answers: 0x3cb6_dc24_fc2f_e452, bytes: 0xf226_fd8d_d558_b82e }
}

// The first words that the earlier seal gave an ordinary and a strict heap of 65,536 bytes.
test "a region with the earlier seal is refused, as one that was never formatted is" {
  var region = formatted(:ordinary), allowance = Allowance(1000)
  region.store_le64(0, each(u64(0xdb79_8650_0000_ffff), 0x5262_4d40_5354_adbc))
  expect guestheap.check(region, edit allowance) fails :damaged(:overwritten(0, :region_size, _))
  expect perform(edit region, each(Call.allocate(8), :free(2096)), edit allowance) fails :damaged(
    :overwritten(0, :region_size, _)
  )
}
