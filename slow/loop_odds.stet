// Measures the odds that README.md gives. model/seals.stet proves that a seal can only miss a
// change to the third byte of each half, so this tries each such change on many words.

import random
import ../heap/words { encode, is_sealed }

const word_count = 1 << 20

fn changed(half: u32, number: u8, is_flip: Bool) -> u64 {
  var bytes = half.le_bytes()
  bytes[2] = if is_flip { bytes[2] ^ number } else { bytes[2] +% number }
  bytes.load_le32(0)
}

fn misses(stored: [u64], at: Int, number: u8, is_flip: Bool) -> Int {
  stored.count(word => {
    low = changed(u32.wrap(word), number, is_flip)
    high = changed(u32(word >> 32), number, is_flip)
    is_sealed((high << 32) | low, at)
  })
}

fn main() {
  var rng = random.new(1)
  for _ in 0..8 {
    at = 8 * rng.below(1 << 29)
    stored = List.filled_by(word_count, _ => encode(u32.wrap(rng.next()), at))
    for number in 1..=255 {
      for is_flip in [false, true] {
        missed = misses(stored, at, u8(number), is_flip)
        if missed > word_count / 4000 { panic("{missed} words at {at} miss a change by {number}") }
      }
    }
  }
}
