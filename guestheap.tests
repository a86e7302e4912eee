fn new_region(size: Size) -> List<u8> {
  var region = List.filled(size, u8(0xee))
  format(edit region)
  region
}

test "a new heap is one free block, which is on its list" {
  region = new_region(each(min_region_size, 4096, 4103))
  block = blocks.read_block(region, first_block(region.size))
  expect not block.is_used and blocks.read_following(region, block).size == 0
  expect lists.plan_entry(region, 0, block.size).next == block.address
}

test "a region that's too small is refused, and left alone" {
  size = each(0, 7, min_region_size - 1)
  var region = List.filled(size, u8(1))
  expect format(edit region) fails :bad_region_size(_)
  expect region == List.filled(size, u8(1))
}
