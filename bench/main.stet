// Times ordinary calls, and the slowest ones, on a region of as many MiB as the argument says. A
// second argument, `strict`, times a strict heap.

import guestheap { Allowance, Kind }
import random

const rounds = 4_000_000
const plenty = 1 << 50

data Usage {}

Usage is Shown {
  fn text(self) -> Text {
    "give the region's size in MiB, from 1 to 4096, and then perhaps `strict`"
  }
}

fn report(name: Str, start: MonotonicTime, count: Int, unit: Str) {
  nanoseconds = (Clock.monotonic() - start).float_seconds() * 1e9 / F64(count)
  Console.print("{name.pad_end(44)} {nanoseconds.to_fixed(1).pad_start(7)} ns {unit}")
}

fn time_pairs(edit region: [u8], kind: Kind) {
  guestheap.format(edit region, kind)
  var allowance = Allowance(plenty)
  start = Clock.monotonic()
  for round in 0..rounds {
    address = guestheap.allocate(edit region, round % 256, edit allowance)
    guestheap.free(edit region, address, edit allowance)
  }

  report("allocate, and free at once", start, 2 * rounds, "a call")
}

// Replaces random blocks with others of up to 1 KiB, most of them small.
fn time_churn(edit region: [u8], kind: Kind, live_blocks: Size) {
  guestheap.format(edit region, kind)
  var allowance = Allowance(plenty), rng = random.new(1)
  var blocks = List.filled_by(live_blocks, _ => guestheap.allocate(edit region, 64, edit allowance))
  picks =
    List.filled_by(rounds, _ => (u32(rng.below(live_blocks)), u32(rng.below(16 << rng.below(7)))))
  start = Clock.monotonic()
  for (index, size) in picks {
    guestheap.free(edit region, blocks[index], edit allowance)
    blocks[index] = guestheap.allocate(edit region, size, edit allowance)
  }

  report("random churn among {live_blocks.with_commas()} blocks", start, 2 * rounds, "a call")
}

// Fills the region with the smallest blocks, frees every other one, and checks it.
fn time_full_heap(edit region: [u8], kind: Kind) {
  guestheap.format(edit region, kind)
  var allowance = Allowance(plenty)
  capacity = (guestheap.check(region, edit allowance).free_bytes + 8) / 32
  start = Clock.monotonic()
  first = guestheap.allocate(edit region, 0, edit allowance)
  for _ in 1..capacity { _ = guestheap.allocate(edit region, 0, edit allowance) }
  report("fill with {capacity.with_commas()} blocks", start, capacity, "a call")

  for index in 0..capacity by 2 {
    guestheap.free(edit region, first + 32 * index, edit allowance)
  }

  allowance = Allowance.for_any_call(region.size)
  check_start = Clock.monotonic()
  usage = guestheap.check(region, edit allowance)
  report(
    "check, with {usage.free_blocks.with_commas()} of them free",
    check_start,
    capacity,
    "a block",
  )

  allowance = Allowance.for_any_call(region.size)
  list_start = Clock.monotonic()
  var above = 0
  while guestheap.next_block(region, above, edit allowance) is some(block) { above = block.address }
  report("list the others", list_start, usage.used_blocks, "a call")
}

fn main() {
  (argument, kind) = match Env.args() {
    [size] => (size, Kind.ordinary)
    [size, "strict"] => (size, Kind.strict)
    else => fail Usage {}
  }

  mebibytes = argument.to_int() else fail Usage {}
  if not 1 <= mebibytes <= guestheap.max_region_size >> 20 { fail Usage {} }

  var region = List.filled(mebibytes << 20, u8(0xee))
  time_pairs(edit region, kind)
  time_churn(edit region, kind, 1000)
  time_churn(edit region, kind, region.size / 512)
  time_full_heap(edit region, kind)
}
