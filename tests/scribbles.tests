// Heaps to scribble on, and the places where it matters.

import guestheap { Kind }
import random { Rng }
import ./guest { Guest, gaps_around }
import ../heap/layout { live_bits_at, word_size }
import ../heap/words { decode, write_word }

pub fn lived_in(edit rng: Rng, kind: Kind = :ordinary) -> Guest {
  var guest = Guest(6000, kind)
  largest = 100 << rng.below(4)
  for _ in 0..120 { guest.call(guest.random_call(edit rng, largest)) }
  for block in copy guest.held {
    if rng.below(3) == 0 { guest.call(:free(block.address)) }
  }

  guest
}

// Where the words outside the tables are, going by the model.
pub fn block_words(guest: Guest) -> List<Int> {
  var words = guest.held.map(block => block.address - word_size)
  for gap in gaps_around(guest.whole, guest.held) {
    words.extend([gap.address - word_size, gap.address, gap.address + word_size])
    words.push(gap.address + gap.size - word_size)
  }

  words + [guest.whole.address + guest.whole.size]
}

pub fn all_words(guest: Guest) -> List<Int> {
  List.filled_by(live_bits_at(guest.region.size - 1) / word_size + 1, index => index * word_size)
    + block_words(guest)
}

// Writes a well-sealed word, with a value that's likely to get past the first checks.
pub fn forge(edit region: List<u8>, words: [Int], edit rng: Rng) {
  at = words[rng.below(words.size)]
  other = words[rng.below(words.size)]
  current = decode(region.load_le64(at), at)
  value = match rng.below(7) {
    0 => u32(0)
    1 => current ^ (u32(1) << rng.below(32))
    2 => current ^ u32(rng.between(1, 3))
    3 => u32(other.round_up(16))
    4 => decode(region.load_le64(other), other)
    5 => u32((other - at).abs().round_up(16) + rng.below(4))
    else => u32.wrap(rng.next())
  }

  write_word(edit region, at, value)
}

// Links a made-up block to a free one, on either side. It may be misaligned or among the tables,
// and often shares bytes with a real word, so that the order of a call's writes matters.
pub fn graft(edit region: List<u8>, real: Int, words: [Int], edit rng: Rng) {
  near = if rng.below(2) == 0 { real } else { words[rng.below(words.size)] }
  fake = (near + 8 * rng.between(-4, 4)).clamp(8, region.size - 16)
  write_word(edit region, fake - 8, 32)
  (outward, back) = if rng.below(2) == 0 { (0, 8) } else { (8, 0) }
  write_word(edit region, real + outward, u32(fake))
  write_word(edit region, fake + back, u32(real))
}
