// Words are always at multiples of 8.
type Slot = Int where 0 <= it < 1 << 29

test "a word reads back as it was written" (value: u32) {
  var region = [u8(0); 32]
  write_word(edit region, 16, value)
  expect read_word(region, 16, :header) == Word { at: 16, role: :header, value }
}

test "a change to any one byte is noticed" (value: u32, slot: Slot) {
  at = slot * word_size
  for byte in 0..8 {
    for flipped in 1..=255 {
      expect not is_sealed(encode(value, at) ^ (u64(flipped) << (8 * byte)), at)
    }
  }
}

test "a word that's copied to another place is noticed" (value: u32, from: Slot, to: Slot) {
  expect is_sealed(encode(value, from * word_size), to * word_size) == (from == to)
}

test "a run of one byte is noticed" (byte: u8, slot: Slot) {
  expect not is_sealed(u64(byte) * 0x0101_0101_0101_0101, slot * word_size)
}

test "one bit can be changed without the others" {
  var region = [u8(0); 16]
  write_word(edit region, 8, 0b101)
  write_bit(edit region, 8, 0b010, true)
  write_bit(edit region, 8, 0b100, false)
  expect read_word(region, 8, :live_bits).value == 0b011
}

test "an overwritten word is named, with what it holds" {
  _ = read_word("........AAAAAAA\n", 8, :header) catch error {
    expect "{error}"
      == "the heap is damaged: bytes 8 to 15 (a block's header) were overwritten, "
        + "and now hold 41 41 41 41 41 41 41 0a. Look for a write past the end of a block, or just "
        + "before its start"
    return
  }

  expect false
}
