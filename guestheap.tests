import random
import ./tests/helpers { checked, formatted }

fn new_region(size: Size) -> List<u8> { formatted(:ordinary, size, fill: 0xee) }

fn allocated(edit region: [u8], size: Int) -> Size {
  var allowance = Allowance(1)
  allocate(edit region, size, edit allowance)
}

fn release(edit region: [u8], address: Int) {
  var allowance = Allowance(1)
  free(edit region, address, edit allowance)
}

fn resized(edit region: [u8], address: Int, size: Int) -> Size {
  var allowance = Allowance.for_any_call(region.size)
  resize(edit region, address, size, edit allowance)
}

test "a new heap is one free block, which is on its list" {
  region = new_region(each(min_region_size, 4096, 4103))
  expect checked(region) is Usage { used_blocks: 0, free_blocks: 1, .. }
  block = blocks.read_block(region, first_block(region.size))
  expect not block.is_used() and blocks.read_following(region, block).size() == 0
  expect lists.plan_entry(region, 0, block.size()).next == block.address
}

test "a region that's too small is refused, and left alone" {
  size = each(0, 7, min_region_size - 1)
  var region = List.filled(size, u8(1))
  expect format(edit region) fails :bad_region_size(_)
  expect region == List.filled(size, u8(1))
}

test "blocks are aligned, and packed one after another" {
  var region = new_region(4096)
  expect [0, 24, 25, 100, 1].map(size => allocated(edit region, size))
    == [1136, 1168, 1200, 1248, 1360]
}

test "the whole heap can be one block, and not a byte more" {
  var region = new_region(4096)
  expect allocated(edit region, 2953) fails :no_room(2953)
  expect allocated(edit region, 2952) == 1136
  expect allocated(edit region, 0) fails :no_room(0)
}

test "absurd sizes are refused" {
  var region = new_region(4096)
  expect allocated(edit region, each(4096, 1 << 32, Int.max_value())) fails :no_room(_)
  expect allocated(edit region, each(-1, Int.min_value())) fails :negative_size(_)
  expect region == new_region(4096)
}

test "calls share an allowance until it runs out" {
  var region = new_region(4096), allowance = Allowance(2)
  _ = allocate(edit region, 8, edit allowance)
  expect allocate(edit region, 9999, edit allowance) fails :no_room(_)
  expect allocate(edit region, 8, edit allowance) fails :out_of_allowance
}

test "a region that has changed size isn't called damaged" {
  var region = new_region(4096)
  expect allocated(edit region[..2048], 8) fails :region_resized(4096)
  expect allocated(edit region[..100], 8) fails :bad_region_size(100)
}

test "writing past the end of a block is found by the next allocation" {
  var region = new_region(4096)
  address = allocated(edit region, 24)
  region[address..address + 25].fill('A')
  before = copy region
  expect allocated(edit region, 8) fails :damaged(:overwritten(1160, :header, _))
  expect region == before
}

test "a freed block is used again" {
  var region = new_region(4096), allowance = Allowance(1)
  address = allocated(edit region, 100)
  _ = allocated(edit region, 8)
  release(edit region, address)
  expect allocated(edit region, 90) == address
  expect usable_size(region, address, edit allowance) == 104
}

test "blocks that are freed in any order merge back into one" (seed: u32) {
  var region = new_region(4096), rng = random.new(seed)
  var addresses = List.filled_by(12, _ => allocated(edit region, rng.below(80)))
  rng.shuffle(edit addresses)
  for address in addresses { release(edit region, address) }
  expect allocated(edit region, 2952) == 1136
}

test "a second free or a wrong address is refused, and isn't called damage" {
  var region = new_region(4096)
  freed = allocated(edit region, 100)
  kept = allocated(edit region, 100)
  release(edit region, freed)
  before = copy region
  for address in -32..4200 {
    if address != kept { expect release(edit region, address) fails :not_allocated(_) }
  }

  expect release(edit region, each(Int.min_value(), Int.max_value())) fails :not_allocated(_)
  expect region == before
}

test "data that looks like a block isn't taken for one" {
  var region = new_region(4096)
  address = allocated(edit region, 200)
  for fake in [address + 16, address + 48] {
    blocks.write_header(edit region, Block(fake, 32, is_used: true, follows_free: false))
  }

  expect release(edit region, address + 16) fails :not_allocated(_)
}

test "a write to a freed block is found when its neighbor is freed" {
  var region = new_region(4096)
  freed = allocated(edit region, 100)
  neighbor = allocated(edit region, 100)
  release(edit region, freed)
  region[freed] += 1
  before = copy region
  expect release(edit region, neighbor) fails :damaged(:overwritten(1136, :next_link, _))
  expect region == before
}

test "the only block that fits is found at the far end of its list, a step for each block" {
  var region = new_region(8192)
  var addresses = List<Size>()
  for size in [616, 504, 504, 504] {
    addresses.push(allocated(edit region, size))
    _ = allocated(edit region, 0)
  }

  _ = allocated(edit region, 4680)
  for address in addresses { release(edit region, address) }

  var short = Allowance(3), enough = Allowance(4)
  expect allocate(edit region, 600, edit short) fails :out_of_allowance
  expect allocate(edit region, 600, edit enough) == addresses[0]
  expect enough.steps_left == 0
}

test "a check counts what's used and free, and pays for each block" {
  var region = new_region(4096)
  first = allocated(edit region, 100)
  _ = allocated(edit region, 24)
  release(edit region, first)

  var enough = Allowance(14), short = Allowance(13)
  expect check(region, edit short) fails :out_of_allowance
  expect check(region, edit enough) == Usage {
    used_blocks: 1,
    used_bytes: 24,
    free_blocks: 2,
    free_bytes: 2912,
    largest_free: 2808,
  }
}

const motto = "forty bytes that must survive every move"

test "a block shrinks and grows in place" {
  var region = new_region(4096)
  address = allocated(edit region, 500)
  region[address..address + 40].copy_from(motto)
  for size in [40, 2952, 41] {
    expect resized(edit region, address, size) == address
    expect region[address..].starts_with(motto)
    expect size <= checked(region).used_bytes < size + 16
  }
}

test "a block grows into the free block before it" {
  var region = new_region(4096)
  before = allocated(edit region, 8)
  address = allocated(edit region, 40)
  _ = allocated(edit region, 2872)
  region[address..address + 40].copy_from(motto)
  release(edit region, before)

  expect resized(edit region, address, 73) fails :no_room(73)
  expect resized(edit region, address, 72) == before
  expect region[before..].starts_with(motto)
  expect checked(region) is Usage { used_blocks: 2, free_blocks: 0, .. }
}

test "a block that's hemmed in moves away, if the copy is paid for" {
  var region = new_region(4096)
  address = allocated(edit region, 40)
  _ = allocated(edit region, 8)
  region[address..address + 40].copy_from(motto)
  before = copy region

  var short = Allowance(3), enough = Allowance(4)
  expect resize(edit region, address, 100, edit short) fails :out_of_allowance
  expect region == before

  moved = resize(edit region, address, 100, edit enough)
  expect region[moved..].starts_with(motto)
  expect release(edit region, address) fails :not_allocated(_)
  expect checked(region) is Usage { used_blocks: 2, free_blocks: 2, .. }
}
