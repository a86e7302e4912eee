const block = Block(1136, 48, is_used: true, follows_free: false)

fn guarded(size: Int) -> List<u8> {
  var region = List.filled(4096, u8(0))
  write(edit region, block, size)
  region
}

fn explanation(region: [u8]) -> Text {
  "{read(region, block)} bytes" catch error { "{error}".trim_prefix("the heap is damaged: ") }
}

test "a guard's bytes are from 128 to 247, and differ from those a little further on" (at: u32) {
  for index, byte in guard_at(at).le_bytes() {
    expect 128 <= byte <= 247
    for distance in 1..113 {
      expect byte != guard_at(Int(at) + distance).le_bytes()[index]
    }
  }
}

test "a guard leaves the guest's bytes alone, and doesn't depend on them" {
  size = each(0..=24)
  var region = guarded(size)
  expect region[..1136 + size].all(byte => byte == 0) and region[1176..].all(byte => byte == 0)
  region[1136..1136 + size].fill('A')
  expect read(region, block) == size
}

test "an overrun is explained by its first changed byte" {
  var region = guarded(10)
  region[1148..1152].fill(0)
  expect explanation(region)
    == "the 10-byte block at 1136 was overrun at byte 1148, which is index 12 of the block"
}

test "an overrun that reaches the asked size is explained without a size" {
  var region = guarded(10)
  region[1136..each(1169, 1336)].fill('A')
  expect explanation(region)
    == "bytes 1168 to 1175 (the record of a block's size) were overwritten. Either the block at 1136 "
      + "was overrun, or there was a write just before the next block"
}

test "a forged size that doesn't suit its block is impossible" {
  var region = guarded(10)
  write_word(edit region, 1168, 25)
  expect explanation(region)
    == "bytes 1168 to 1175 (the record of a block's size) say that 25 bytes were asked for, which "
      + "is impossible there"

  larger = Block(1136, 64, is_used: true, follows_free: false)
  write_word(edit region, 1184, each(u32(8), 0xffff_ffff))
  expect read(region, larger) fails :damaged(:impossible(_))
}
