// What the heap misses or leaves to the host, as README.md's limits say.

import guestheap { Allowance, Kind }
import ./helpers { checked, formatted, listing, make, perform, usable, verdict }

test "a second free isn't noticed once the address is in use again" {
  var region = formatted(each(Kind.all))
  expect make(edit region, :allocate(10)) == 2096
  _ = make(edit region, :free(2096))
  expect make(edit region, :allocate(500)) == 2096

  _ = make(edit region, :free(2096))
  expect listing(region).is_empty()
  expect make(edit region, :free(2096)) fails error
    and "{error}" == "2096 isn't the address of a block that's in use"
}

// A strict heap with two blocks, after a byte too many was copied from the first to the second.
fn overcopied(size: Size, second: Size) -> List<u8> {
  var region = formatted(:strict)
  for address in [2096, second] { expect make(edit region, :allocate(size)) == address }
  region.copy_items(2096, second, size + 1)
  region
}

test "a byte that's copied from one guard to another is missed at some distances" {
  var missed = overcopied(1776, 3904), noticed = overcopied(1768, 3888)
  _ = make(edit missed, :free(3904))
  expect make(edit noticed, :free(3888)) fails error
    and "{error}".contains("the 1768-byte block at 3888 was overrun at byte 5656")
}

test "formatting leaves a former guest's data" {
  var region = formatted(:ordinary)
  expect make(edit region, :allocate(100)) == 2096
  region[2136..2142].copy_from("secret")

  guestheap.format(edit region, :strict)
  expect listing(region).is_empty()
  expect make(edit region, :allocate(100)) == 2096 and usable(region, 2096) == 100
  expect region[2136..].starts_with("secret")
}

test "a check reports an overrun before a broken link that's lower" {
  var region = formatted(:strict)
  expect List.filled_by(4, _ => make(edit region, :allocate(10))) == [2096, 2144, 2192, 2240]
  _ = make(edit region, :free(2096))
  region[2096] = 1
  guard = replace(edit region[2202], 0)
  expect checked(region) fails first
    and "{first}".contains("the 10-byte block at 2192 was overrun at byte 2202")

  region[2202] = guard
  expect checked(region) fails second
    and "{second}".contains("bytes 2096 to 2103 (a free block's forward link) were overwritten")
}

test "a first word of the other kind can make a check call another word impossible" {
  var region = formatted(:ordinary)
  expect List.filled_by(2, _ => make(edit region, :allocate(24))) == [2096, 2128]
  _ = make(edit region, :free(2096))
  _ = make(edit region, :allocate(24))
  region[..8].copy_from(formatted(:strict)[..8])
  expect verdict(region)?.text()
    == "the heap is damaged: bytes 2112 to 2119 (the record of a block's size) say that 32 bytes "
      + "were asked for, which is impossible there"
}

// A heap that's full, but for `count` gaps of 600 bytes, which are listed behind as many of 504.
fn fragmented(count: Size) -> List<u8> {
  var region = formatted(:ordinary, 4096 + 1280 * count)
  var larger = List<Int>()
  var smaller = List<Int>()
  for _ in 0..count {
    addresses = [600, 24, 504, 24].map(size => make(edit region, :allocate(size)))
    larger.push(addresses[0])
    smaller.push(addresses[2])
  }

  _ = make(edit region, :allocate(checked(region).largest_free))
  for address in larger + smaller { _ = make(edit region, :free(address)) }
  region
}

test "refilling a fragmented heap takes quadratic steps" {
  count = each(10, 100)
  var region = fragmented(count), allowance = Allowance(count * (count + 1))
  for _ in 0..count { _ = perform(edit region, :allocate(600), edit allowance) }
  expect allowance.steps_left == 0
}

test "a shared allowance stops that, and a new one for each call doesn't" {
  var region = fragmented(100), twin = copy region, allowance = Allowance(1000)
  for _ in 0..9 { _ = perform(edit region, :allocate(600), edit allowance) }
  expect perform(edit region, :allocate(600), edit allowance) fails :out_of_allowance

  for _ in 0..100 { _ = make(edit twin, :allocate(600), steps: 1000) }
}
