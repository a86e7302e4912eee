fn new_region(size: Size) -> List<u8> {
  var region = List.filled(size, u8(0xee))
  format(edit region)
  region
}

fn allocated(edit region: [u8], size: Int) -> Size {
  var allowance = Allowance(1)
  allocate(edit region, size, edit allowance)
}

test "a new heap is one free block, which is on its list" {
  region = new_region(each(min_region_size, 4096, 4103))
  block = blocks.read_block(region, first_block(region.size))
  expect not block.is_used and blocks.read_following(region, block).size == 0
  expect lists.plan_entry(region, 0, block.size).next == block.address
}

test "a region that's too small is refused, and left alone" {
  size = each(0, 7, min_region_size - 1)
  var region = List.filled(size, u8(1))
  expect format(edit region) fails :bad_region_size(_)
  expect region == List.filled(size, u8(1))
}

test "blocks are aligned, and packed one after another" {
  var region = new_region(4096)
  expect [0, 24, 25, 100, 1].map(size => allocated(edit region, size))
    == [1136, 1168, 1200, 1248, 1360]
}

test "the whole heap can be one block, and not a byte more" {
  var region = new_region(4096)
  expect allocated(edit region, 2953) fails :no_room(2953)
  expect allocated(edit region, 2952) == 1136
  expect allocated(edit region, 0) fails :no_room(0)
}

test "absurd sizes are refused" {
  var region = new_region(4096)
  expect allocated(edit region, each(4096, 1 << 32, Int.max_value())) fails :no_room(_)
  expect allocated(edit region, each(-1, Int.min_value())) fails :negative_size(_)
  expect region == new_region(4096)
}

test "calls share an allowance until it runs out" {
  var region = new_region(4096), allowance = Allowance(2)
  _ = allocate(edit region, 8, edit allowance)
  expect allocate(edit region, 9999, edit allowance) fails :no_room(_)
  expect allocate(edit region, 8, edit allowance) fails :out_of_allowance
}

test "a region that has changed size isn't called damaged" {
  var region = new_region(4096)
  expect allocated(edit region[..2048], 8) fails :region_resized(4096)
  expect allocated(edit region[..100], 8) fails :bad_region_size(100)
}

test "writing past the end of a block is found by the next allocation" {
  var region = new_region(4096)
  address = allocated(edit region, 24)
  region[address..address + 25].fill('A')
  before = copy region
  expect allocated(edit region, 8) fails :damaged(:overwritten(1160, :header, _))
  expect region == before
}
