// A host serves 200 well-behaved programs in turn, and each makes about a million calls. It prints
// a digest of every answer, so that two builds can be compared, and logs where the time went. An
// argument gives another number of programs.

import guestheap { Allowance }
import random { Rng }

const calls_per_program = 1_000_000

type Activity =
  | formatting
  | building
  | freeing_in_order
  | freeing_in_reverse
  | freeing_shuffled
  | strings
  | replacing
  | growing
  | checking

data Tally { allocations: Int = 0, frees: Int = 0, resizes: Int = 0, digest: u64 = 0 }

fn Tally.calls(self) -> Int { @allocations + @frees + @resizes }

fn Tally.note(edit self, answer: Int) { @digest = @digest.rotate_left(7) +% u64.wrap(answer) }

// Sizes and picks are drawn before a program starts, so that the time is mostly the allocator's.
const draw_count = 1 << 16

data Program { allowance: Allowance, tally: Tally, sizes: List<u32>, drawn: u16 = 0 }

// Nine sizes in ten are from 8 to 128 bytes, most of the rest are up to 4 KiB, and one in a
// thousand is up to 256 KiB.
fn draw_size(edit rng: Rng) -> u32 {
  u32(match rng.below(1000) {
    0 => rng.between(4097, 8192 << rng.below(6))
    1..=99 => rng.between(129, 256 << rng.below(5))
    else => rng.between(8, 128)
  })
}

fn Program.next_size(edit self) -> Int {
  @drawn = @drawn +% 1
  @sizes[@drawn]
}

fn Program.allocate(edit self, edit region: [u8], size: Int) -> u32 {
  address = guestheap.allocate(edit region, size, edit @allowance)
  region[address] = 1
  @tally.allocations += 1
  @tally.note(address)
  u32(address)
}

fn Program.allocate_any(edit self, edit region: [u8]) -> u32 {
  size = @next_size()
  @allocate(edit region, size)
}

fn Program.free(edit self, edit region: [u8], address: u32) {
  guestheap.free(edit region, address, edit @allowance)
  @tally.frees += 1
}

fn Program.resize(edit self, edit region: [u8], address: u32, size: Int) -> u32 {
  resized = guestheap.resize(edit region, address, size, edit @allowance)
  region[resized + size - 1] = 1
  @tally.resizes += 1
  @tally.note(resized)
  u32(resized)
}

// Makes up to four strings at a time, and frees them at once.
fn Program.make_strings(edit self, edit region: [u8], count: Int, edit rng: Rng) {
  var strings = [u32(0); 4], made = 0
  while made < count {
    batch = rng.between(1, 4)
    for index in 0..batch { strings[index] = @allocate_any(edit region) }
    for index in 0..batch { @free(edit region, strings[index]) }
    made += batch
  }
}

fn Program.replace_entries(edit self, edit region: [u8], edit entries: [u32], picks: [u32]) {
  for pick in picks {
    @free(edit region, entries[pick])
    entries[pick] = @allocate_any(edit region)
  }
}

// Grows up to three arrays side by side, by doubling or by a few bytes at a time.
fn Program.grow_arrays(edit self, edit region: [u8], resizes: Int, edit rng: Rng) {
  goal = @tally.resizes + resizes
  var arrays = [u32(0); 3]
  while @tally.resizes < goal {
    count = rng.between(1, 3)
    step = if rng.below(2) == 0 { 0 } else { rng.between(4, 24) }
    last_size = @next_size()
    var size = 8
    for index in 0..count { arrays[index] = @allocate(edit region, size) }
    while size < last_size {
      size = min(if step == 0 or size >= 4096 { 2 * size } else { size + step }, last_size)
      for index in 0..count { arrays[index] = @resize(edit region, arrays[index], size) }
    }

    for index in 0..count { @free(edit region, arrays[index]) }
  }
}

data Stopwatch { since: MonotonicTime, spent: List<Duration> }

fn Stopwatch.restart(edit self) { @since = Clock.monotonic() }

fn Stopwatch.lap(edit self, activity: Activity) {
  now = Clock.monotonic()
  @spent[Int(activity)] += now - @since
  @since = now
}

// Half of a program's blocks are a table's entries, and half are the nodes of a list or a tree.
fn Program.run(edit self, edit region: [u8], edit rng: Rng, edit watch: Stopwatch) {
  peak = min((1000.0 * F64(100).pow(rng.float())).to_int_clamped(1000, 100_000), region.size / 640)
  half = peak / 2
  goal = @tally.calls() + calls_per_program

  watch.restart()
  guestheap.format(edit region)
  watch.lap(:formatting)

  var entries = List.filled_by(half, _ => @allocate_any(edit region))
  var nodes = List.filled(half, u32(0)), picks = List.filled(half / 2, u32(0))
  while @tally.calls() + peak < goal {
    for edit node in nodes { node = @allocate_any(edit region) }
    watch.lap(:building)

    order = [Activity.freeing_in_order, :freeing_in_reverse, :freeing_shuffled][rng.below(3)]
    if order is :freeing_in_reverse { nodes.reverse() }
    if order is :freeing_shuffled { rng.shuffle(edit nodes) }
    for edit pick in picks { pick = u32(rng.below(half)) }

    watch.restart()
    @make_strings(edit region, half / 2, edit rng)
    watch.lap(:strings)
    @replace_entries(edit region, edit entries, picks)
    watch.lap(:replacing)
    @grow_arrays(edit region, half * 46 / 100, edit rng)
    watch.lap(:growing)
    for node in nodes { @free(edit region, node) }
    watch.lap(order)
  }

  usage = guestheap.check(region, edit @allowance)
  watch.lap(:checking)
  for answer in [usage.used_bytes, usage.free_blocks, usage.largest_free, @allowance.steps_left] {
    @tally.note(answer)
  }
}

fn main() {
  programs = Env.args().first()?.to_int() else 200

  // Each program's region is the front of this.
  var memory = List.filled(64 << 20, u8(0)), rng = random.new(2027), tally = Tally {}
  var watch = Stopwatch { since: Clock.monotonic(), spent: Activity.all.map(_ => 0s) }
  for _ in 0..programs {
    // A program in a small region has smaller large blocks, so that it never runs out of room.
    size = rng.between(1, 64) << 20
    sizes = List.filled_by(draw_count, _ => min(draw_size(edit rng), u32(size / 32)))
    var program = Program { allowance: Allowance(1 << 40), tally, sizes }
    program.run(edit memory[..size], edit rng, edit watch)
    tally = program.tally
  }

  Console.print("{tally.allocations} allocations, {tally.frees} frees, {tally.resizes} resizes")
  Console.print("digest of the answers: {tally.digest.hex(16)}")
  times = Activity.all.map(activity => "{activity.name} {watch.spent[Int(activity)].ms()}")
  Log.line("{watch.spent.sum(time => time.ms())} ms: {times.join(", ")}")
}
