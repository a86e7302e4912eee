// The region as proofs see it: a row of words, each of which has a value or is broken. That lets
// most of the model ignore masks and seals, which are the subject of seals.stet and
// first_word.stet.

import ../heap/layout { Offset, max_region_size }
import ../heap/words { decode, encode, is_sealed }
import ./seals

// Whether a word could start here.
pub inline spec fn is_place(region: [u8], at: Int) -> Bool {
  0 <= at <= region.size - 8 and at % 8 == 0 and region.size <= max_region_size
}

// The value of a word, or -1 if its seal is broken.
pub spec fn word_at(region: [u8], at: Int) -> Int {
  opaque

  claim -1 <= result < 1 << 32
  claim if result >= 0 { is_place(region, at) }

  if not is_place(region, at) { return -1 }
  stored = region.load_le64(at)
  if is_sealed(stored, at) { Int(decode(stored, at)) } else { -1 }
}

// What a word says to code that doesn't look at its seal.
pub spec fn unchecked_at(region: [u8], at: Int) -> Int {
  opaque

  claim 0 <= result < 1 << 32
  claim if word_at(region, at) >= 0 { result == word_at(region, at) }

  if is_place(region, at) { Int(decode(region.load_le64(at), at)) } else { 0 }
}

// The region once a word has been written.
pub spec fn written(region: [u8], at: Int, value: Int) -> [u8] {
  opaque

  claim result.size == region.size
  claim if at < 0 { result == region }

  if not (is_place(region, at) and 0 <= value < 1 << 32) { return region }
  var bytes = copy region
  bytes.store_le64(at, spelling(u32(value), at))
  bytes
}

// A word's bytes. Most proofs needn't know how the seal is worked out.
spec fn spelling(value: u32, at: Offset) -> u64 {
  opaque

  claim is_sealed(result, at), decode(result, at) == value

  proof seals.a_word_reads_back(value, at)

  encode(value, at)
}

pub proof fn a_write_changes_eight_bytes(region: [u8], at: Int, value: Int) {
  claim every index in 0..region.size {
    at <= index < at + 8 or written(region, at, value)[index] == region[index]
  }
}

pub spec fn byte_at(region: [u8], index: Int) -> Int {
  opaque

  Int(region.get(index) else 0)
}

pub spec fn has_same_bytes(before: [u8], after: [u8], from: Int, to: Int) -> Bool {
  every index in from..to { byte_at(after, index) == byte_at(before, index) }
}

pub proof fn a_write_leaves_other_bytes(region: [u8], at: Int, value: Int, index: Int) {
  about byte_at(written(region, at, value), index)
  claim at <= index < at + 8 or byte_at(written(region, at, value), index) == byte_at(region, index)
}

pub proof fn same_bytes_are_one_word(one: [u8], other: [u8], at: Int) {
  require one.size == other.size
  require if is_place(one, at) {
    every index in at..at + 8 { one[index] == other[index] }
  }

  claim word_at(one, at) == word_at(other, at)
  claim unchecked_at(one, at) == unchecked_at(other, at)
}

pub proof fn a_write_changes_one_word(region: [u8], at: Int, value: Int, other: Int) {
  about word_at(written(region, at, value), other)
  claim word_at(written(region, at, value), other)
    == if other == at and is_place(region, at) and 0 <= value < 1 << 32 {
      value
    } else {
      word_at(region, other)
    }

  after = written(region, at, value)
  if not (is_place(region, at) and 0 <= value < 1 << 32) {
    unfold written(region, at, value)
  } else if other == at {
    prove after.load_le64(at) == spelling(u32(value), at) by { unfold written(region, at, value) }
    unfold word_at(after, at)
  } else {
    a_write_changes_eight_bytes(region, at, value)
    same_bytes_are_one_word(region, after, other)
  }
}

pub proof fn a_write_leaves_unchecked_words(region: [u8], at: Int, value: Int, other: Int) {
  about unchecked_at(written(region, at, value), other)
  claim other == at
    or unchecked_at(written(region, at, value), other) == unchecked_at(region, other)

  if is_place(region, at) and 0 <= value < 1 << 32 and other != at {
    a_write_changes_eight_bytes(region, at, value)
  }
}

pub proof fn a_value_has_one_spelling(one: [u8], other: [u8], at: Int) {
  require word_at(one, at) == word_at(other, at), word_at(one, at) >= 0
  claim every index in at..at + 8 { one[index] == other[index] }

  prove one.load_le64(at) == other.load_le64(at) by {
    seals.a_value_has_one_encoding(one.load_le64(at), other.load_le64(at), at)
  }
}

pub proof fn writing_a_word_again_changes_nothing(region: [u8], at: Int) {
  spec after = written(region, at, word_at(region, at))
  claim after == region

  if word_at(region, at) >= 0 { a_value_has_one_spelling(region, after, at) }
}

// Whether nothing but whole, sealed words have been written.
pub spec fn is_rewrite(before: [u8], after: [u8]) -> Bool {
  opaque

  after.size == before.size and every index in 0..before.size {
    after[index] == before[index] or word_at(after, index / 8 * 8) >= 0
  }
}

pub proof fn a_write_is_a_rewrite(before: [u8], region: [u8], at: Int, value: Int) {
  about is_rewrite(before, written(region, at, value))
  claim if region == before or is_rewrite(before, region) {
    is_rewrite(before, written(region, at, value))
  }
}

// So two sequences of writes can be compared word by word.
pub proof fn same_words_are_one_region(before: [u8], one: [u8], other: [u8]) {
  require is_rewrite(before, one), is_rewrite(before, other)
  require every at in 0..before.size { word_at(one, at) == word_at(other, at) }
  claim one == other

  prove every index in 0..before.size { one[index] == other[index] } by {
    if word_at(one, index / 8 * 8) >= 0 { a_value_has_one_spelling(one, other, index / 8 * 8) }
  }
}

// The region once some bytes have been copied within it.
pub spec fn copied(region: [u8], from: Int, to: Int, count: Int) -> [u8] {
  opaque

  claim result.size == region.size

  if not can_copy(region, from, to, count) { return region }
  var bytes = copy region
  bytes.copy_items(from, to, count)
  bytes
}

pub spec fn can_copy(region: [u8], from: Int, to: Int, count: Int) -> Bool {
  count >= 0
    and 0 <= from <= region.size - count
    and 0 <= to <= region.size - count
    and region.size <= max_region_size
}

// Whether the bytes that were at `from` are now at `to`.
pub spec fn has_copy(before: [u8], after: [u8], from: Int, to: Int, count: Int) -> Bool {
  every index in to..to + count { byte_at(after, index) == byte_at(before, index - to + from) }
}

pub proof fn a_copy_changes_only_its_target(region: [u8], from: Int, to: Int, count: Int) {
  require can_copy(region, from, to, count)

  spec after = copied(region, from, to, count)
  claim has_copy(region, after, from, to, count)
  claim has_same_bytes(region, after, 0, to), has_same_bytes(region, after, to + count, region.size)
  claim every at in 0..region.size {
    to - 8 < at < to + count or word_at(after, at) == word_at(region, at)
  }
}
