// Uses a region of the full 4 GiB, where addresses and sizes need all 32 bits of a word. The
// largest arrays touch all of it, so this needs that much memory.

import guestheap { Allocation, Allowance, Kind }

fn confirm(holds: Bool, what: Str) {
  if not holds { panic("expected that {what}") }
}

fn main() {
  var memory = List.filled(guestheap.max_region_size + 1, u8(0))
  refusal = {
    guestheap.format(edit memory)
    ""
  } catch error {
    "{error}"
  }

  confirm(refusal.ends_with("the region has 4294967297"), "a larger region is refused")

  edit region = memory[..guestheap.max_region_size]
  guestheap.format(edit region)
  var allowance = Allowance(100_000_000)
  empty = guestheap.check(region, edit allowance)

  whole = guestheap.allocate(edit region, empty.largest_free, edit allowance)
  confirm(whole + empty.largest_free == region.size - 8, "one block can reach the end mark")
  _ = guestheap.resize(edit region, whole, empty.largest_free - 32, edit allowance)

  last = guestheap.allocate(edit region, 24, edit allowance)
  confirm(last == region.size - 32, "the last address can be allocated")
  region[last] = 42

  guestheap.free(edit region, whole, edit allowance)
  moved = guestheap.resize(edit region, last, 3 << 30, edit allowance)
  confirm(moved == whole and region[moved] == 42, "a block can move across the whole region")

  guestheap.free(edit region, moved, edit allowance)
  confirm(guestheap.check(region, edit allowance) == empty, "the heap is empty again")
  confirm(guestheap.next_block(region, 0, edit allowance) is none, "there's nothing to list")

  use_strictly(edit region)
  for kind in Kind.all { clear_the_whole_heap(edit region, kind) }
}

fn use_strictly(edit region: [u8]) {
  guestheap.format(edit region, :strict)
  var allowance = Allowance(100_000_000)
  size = guestheap.check(region, edit allowance).largest_free
  whole = guestheap.allocate(edit region, size, edit allowance)
  confirm(guestheap.usable_size(region, whole, edit allowance) == size, "a huge size is recorded")
  _ = guestheap.resize(edit region, whole, size - 32, edit allowance)

  last = guestheap.allocate(edit region, 8, edit allowance)
  confirm(
    guestheap.next_block(region, whole, edit allowance)
      == Allocation { address: guestheap.max_region_size - 32, size: 8 },
    "a listing can cross the whole region",
  )

  region[last + 8] = 0
  verdict = "{guestheap.check(region, edit allowance)}" catch error { "{error}" }
  confirm(verdict.contains("8-byte block at {last} was overrun"), "the last block has a guard")
  confirm(guestheap.skip_block(region, whole, edit allowance) == last, "it can be skipped")
  confirm(guestheap.next_block(region, last, edit allowance) is none, "the listing then ends")
}

fn clear_the_whole_heap(edit region: [u8], kind: Kind) {
  region.fill(238)
  guestheap.format(edit region, kind)
  var allowance = Allowance.for_any_call(region.size)
  size = guestheap.check(region, edit allowance).largest_free
  array = guestheap.allocate_array(edit region, size / 8, 8, edit allowance)
  confirm(region[array..array + size].all(byte => byte == 0), "the largest array starts at zero")
  confirm(guestheap.check(region, edit allowance).used_bytes == size, "it fills the heap")
}
