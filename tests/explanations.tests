// What a student is told about bookkeeping that's well sealed, but wrong.

import guestheap { Error, Kind }
import random
import ./guest { gaps_around }
import ./helpers { Call, array, checked, formatted, listing, make, verdict }
import ./scribbles { lived_in }
import ../heap/layout { class_bits_at, list_head_at, live_bits_at }
import ../heap/words { write_word }

// Six blocks of 32 bytes from 1136 on, of which 1168 and 1232 are free. Their list is 1232, 1168.
// Each forgery is a position, and a value to seal there.
fn sample(forgeries: [(Int, u32)]) -> List<u8> {
  var region = formatted(:ordinary, 4096)
  for _ in 0..6 { _ = make(edit region, :allocate(24), steps: 1) }
  for address in [1168, 1232] { _ = make(edit region, :free(address), steps: 1) }
  for (at, value) in forgeries { write_word(edit region, at, value) }
  region
}

expect verdict(sample([])) is none

test "a size that runs out of the region" {
  expect verdict(sample([(1128, 0xffff_fff1)]))?.text()
    == "the heap is damaged: bytes 1128 to 1135 (a block's header) say that 4294967280 bytes are "
      + "in use, with no free block before them, which is impossible there"
}

test "a footer that doesn't match its header" {
  expect verdict(sample([(1184, 64)]))?.text()
    == "the heap is damaged: bytes 1160 to 1167 (a block's header) say that 32 bytes are free, "
      + "with no free block before them, but bytes 1184 to 1191 (a free block's footer) say that "
      + "64 bytes are free"
}

test "a link that leads out of the region" {
  expect verdict(sample([(1232, 8192)]))?.text()
    == "the heap is damaged: bytes 1232 to 1239 (a free block's forward link) say that the next "
      + "in its list is block 8192, which is impossible there"
}

test "a link that leads to the middle of a block" {
  expect verdict(sample([(1232, 2048)]))?.text()
    == "the heap is damaged: bytes 1232 to 1239 (a free block's forward link) say that the next "
      + "in its list is block 2048, which is impossible there"
}

test "a list that runs in a circle" {
  expect verdict(sample([(1168, 1232)]))?.text()
    == "the heap is damaged: bytes 1168 to 1175 (a free block's forward link) say that the next "
      + "in its list is block 1232, but bytes 1240 to 1247 (a free block's backward link) say "
      + "that the previous in its list is no block"
}

test "a block that was cut out of its list" {
  expect verdict(sample([(1232, 0)]))?.text()
    == "the heap is damaged: bytes 56 to 63 (the start of a free list) lead to 1 block, but the "
      + "heap has 2 for that list"
}

test "a list whose bit says that it's empty" {
  expect verdict(sample([(class_bits_at(2), 0)]))?.text()
    == "the heap is damaged: bytes 8 to 15 (the record of which free lists have blocks) say that "
      + "the lists with blocks are: none, but bytes 56 to 63 (the start of a free list) say that "
      + "list 2 starts at block 1232"
}

test "a block in use where no block starts" {
  expect verdict(sample([(live_bits_at(2048), 0b110)]))?.text()
    == "the heap is damaged: bytes 1096 to 1103 (the record of which blocks are in use) say that "
      + "from 2048 to 2559 the blocks in use are: 2064, 2080, but no block starts at 2064"
}

test "a forged block that stands in for a real one in its list" {
  forged_block: List<(Int, u32)> = [(2040, 32), (2048, 0), (2056, 1232), (2064, 32), (2072, 35)]
  expect verdict(sample(forged_block + [(1232, 2048)])) == verdict(sample([(1232, 2048)]))
}

test "a list that starts at a block in use" {
  expect checked(sample([(list_head_at(2), 1136)])) fails error
    and "{error}".contains("but bytes 1128 to 1135")
}

test "a refusal that isn't damage doesn't sound like it" {
  expect "{Error.no_room(99)}" == "there's no room for a block of 99 bytes"
  expect "{Error.negative_size(-1)}" == "a block can't have -1 bytes"
  expect "{Error.out_of_allowance}" == "the allowance of work ran out"
  expect "{Error.bad_region_size(9)}"
    == "a heap needs from 1136 to 4294967296 bytes, and the region has 9"
  expect verdict(sample([(0, 8191)]))?.text()
    == "the region isn't the 8192 bytes that it says it was formatted as. Either it was resized, "
      + "or bytes 0 to 7 (the record of the region's size) were overwritten"
}

test "a write just before a strict block isn't only blamed on the one below it" {
  var intact = formatted(:strict)
  expect make(edit intact, :allocate(10), steps: 1) == 2096
  expect array(edit intact, 4, 4) == 2144

  var before = copy intact, after = copy intact
  before[2132..2136].fill(0)
  expect verdict(before)?.text()
    == "the heap is damaged: bytes 2128 to 2135 (the record of a block's size) were overwritten. "
      + "Either the block at 2096 was overrun, or there was a write just before the next block"

  after[2106] = 0
  expect verdict(after)?.text()
    == "the heap is damaged: the 10-byte block at 2096 was overrun at byte 2106, which is index 10 "
      + "of the block"
}

// The bytes can't show which side a write came from, so neither cause may be left out.
test "every call gives both causes of a destroyed asked size" (seed: u32) {
  var rng = random.new(seed), guest = lived_in(edit rng, :strict)
  for block in guest.held {
    var region = copy guest.region
    word = block.asked_size_at()
    region[word + rng.below(8)] ^= u8(rng.between(1, 255))
    sentence = "the heap is damaged: bytes {word} to {word + 7} (the record of a block's size) "
      + "were overwritten. Either the block at {block.address} was overrun, or there was a write "
      + "just before the next block"
    expect verdict(region)?.text() == sentence
    expect listing(region) fails error and "{error}" == sentence
    for call in [Call.free(block.address), :resize(block.address, 1)] {
      expect make(edit region, call, steps: 1) fails refusal and "{refusal}" == sentence
    }
  }
}

const free_block_hint =
  "Look for a write to a block that was freed, or outside a block that's in use"

test "a write far past an array isn't only blamed on a block that was freed" {
  var region = formatted(:strict)
  expect array(edit region, 10, 4) == 2096
  region.store_le32(2160, 1)
  held = region[2160..2168].map(byte => byte.hex(2)).join(" ")
  expect verdict(region)?.text()
    == "the heap is damaged: bytes 2160 to 2167 (a free block's forward link) were overwritten, and "
      + "now hold {held}. {free_block_hint}"
}

test "every link and footer that's overwritten gets both causes" (seed: u32) {
  var rng = random.new(seed), guest = lived_in(edit rng, each(Kind.all))
  for gap in gaps_around(guest.whole, guest.held) {
    for word in [gap.address, gap.address + 8, gap.address + gap.size - 8] {
      var region = copy guest.region
      region[word + rng.below(8)] ^= u8(rng.between(1, 255))
      expect checked(region) fails found and "{found}".ends_with(free_block_hint)
      _ = make(edit region, guest.random_call(edit rng, 600), steps: 1000) catch error {
        expect error is not :damaged(_) or "{error}".ends_with(free_block_hint)
      }
    }
  }
}
