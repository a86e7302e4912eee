// A host that makes every call, and names every type and constant. slow/host.sh also builds and
// runs it in a project of its own, so it may import nothing else from this one.

import guestheap { Allocation, Allowance, Damage, Error, Kind, Overrun, Role, Usage, Word }

fn confirm(holds: Bool, what: Str) {
  if not holds { panic("expected that {what}") }
}

// How a call ended, as its result or its error, and the steps that it was charged.
data Outcome { answer: Text, steps: Int }

fn outcome(call: fn(edit Allowance) -> Text fails Error, steps: Size = 1000) -> Outcome {
  var allowance = Allowance(steps)
  answer = call(edit allowance) catch error { "{error}" }
  Outcome { answer, steps: steps - allowance.steps_left }
}

fn Outcome.gives(self, answer: Str, steps: Int) {
  confirm(
    @answer == answer and @steps == steps,
    "a call gives {answer} for {steps} steps, and not {@answer} for {@steps}",
  )
}

fn allocate(edit region: [u8], size: Int) -> Outcome {
  outcome(allowance => "{guestheap.allocate(edit region, size, edit allowance)}")
}

fn allocate_array(edit region: [u8], count: Int, size: Int) -> Outcome {
  outcome(allowance => "{guestheap.allocate_array(edit region, count, size, edit allowance)}")
}

fn resize(edit region: [u8], address: Int, size: Int, steps: Size) -> Outcome {
  outcome(allowance => "{guestheap.resize(edit region, address, size, edit allowance)}", steps)
}

fn free(edit region: [u8], address: Int) -> Outcome {
  outcome(allowance => {
    guestheap.free(edit region, address, edit allowance)
    "freed"
  })
}

fn usable_size(region: [u8], address: Int) -> Outcome {
  outcome(allowance => "{guestheap.usable_size(region, address, edit allowance)}")
}

fn usage(region: [u8]) -> Usage {
  var allowance = Allowance(1000)
  guestheap.check(region, edit allowance)
}

fn formatted(size: Size) -> List<u8> {
  var region = List.filled(size, u8(0))
  guestheap.format(edit region)
  region
}

fn move_and_free_blocks() {
  var region = formatted(65_536)
  allocate(edit region, 24).gives("2096", steps: 1)
  allocate(edit region, 24).gives("2128", steps: 1)
  usable_size(region, 2096).gives("24", steps: 1)
  region[2096..2120].fill('A')

  before = copy region
  resize(edit region, 2096, 100, steps: 2).gives("the allowance of work ran out", steps: 1)
  confirm(region == before, "a move that can't be paid for changes no byte")

  resize(edit region, 2096, 100, steps: 3).gives("2160", steps: 3)
  confirm(region[2160..2184].all(byte => byte == 'A'), "the letters move with their block")
  confirm(
    usage(region)
      is Usage { used_blocks: 2, used_bytes: 128, free_blocks: 2, free_bytes: 63_280, .. },
    "two blocks are in use, and two are free",
  )

  free(edit region, 2128).gives("freed", steps: 1)
  free(edit region, 2128).gives("2128 isn't the address of a block that's in use", steps: 1)
  free(edit region, 2160).gives("freed", steps: 1)
  confirm(
    usage(region) is Usage { used_blocks: 0, free_blocks: 1, free_bytes: 63_432, .. },
    "the heap is one free block again",
  )
}

fn get_an_array() {
  var region = List.filled(65_536, u8(238))
  guestheap.format(edit region)
  allocate_array(edit region, 10, 4).gives("2096", steps: 4)
  confirm(region[2096..2136].all(byte => byte == 0), "an array starts at zero")
  allocate_array(edit region, 1000, 100)
    .gives("there's no room for a block of 100000 bytes", steps: 1)
}

fn fill_the_smallest_region() {
  confirm(
    guestheap.min_region_size == 1136 and guestheap.max_region_size == 4 << 30,
    "a region has from 1,136 bytes to 4 GiB",
  )

  var region = formatted(1136)
  allocate(edit region, 24).gives("1104", steps: 1)
  allocate(edit region, 0).gives("there's no room for a block of 0 bytes", steps: 1)
}

fn damage_in(region: [u8]) -> Damage? {
  var allowance = Allowance.for_any_call(region.size)
  _ = guestheap.check(region, edit allowance) catch :damaged(damage) { return damage }
  none
}

fn blamed(damage: Damage) -> (Size, Role)? {
  match damage {
    :overwritten(at, role, _) | :impossible(Word { at, role, .. }) => (at, role)
    else => none
  }
}

fn overrun_a_block() {
  var region = formatted(65_536)
  allocate(edit region, 24).gives("2096", steps: 1)
  region[2096..2124].fill('A')
  confirm(
    damage_in(region) is some(damage) and blamed(damage) is some((2120, :header)),
    "the next block's header is blamed",
  )
}

fn list_past_damage() {
  var region = formatted(65_536)
  for address in ["2096", "2128", "2160"] { allocate(edit region, 24).gives(address, steps: 1) }
  region[2096..2124].fill('A')
  outcome(allowance => "{guestheap.skip_block(region, 2096, edit allowance) else 0}")
    .gives("2128", steps: 1)
}

fn list_and_overrun_a_strict_block() {
  var region = List.filled(65_536, u8(0)), allowance = Allowance(1000)
  guestheap.format(edit region, Kind.strict)
  allocate(edit region, 10).gives("2096", steps: 1)
  confirm(
    guestheap.next_block(region, 0, edit allowance) == Allocation { address: 2096, size: 10 }
      and guestheap.next_block(region, 2096, edit allowance) is none,
    "the block is listed, and no other",
  )

  region[2106] = 0
  confirm(
    damage_in(region) is some(:overrun(Overrun { address: 2096, size: some(10), at: 2106 })),
    "the block is named",
  )
}

fn main() {
  move_and_free_blocks()
  get_an_array()
  fill_the_smallest_region()
  overrun_a_block()
  list_past_damage()
  list_and_overrun_a_strict_block()
}
