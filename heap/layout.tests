type RegionSize = Int where min_region_size <= it <= max_region_size

test class_of {
  32          => 2
  496         => 31
  512         => 32
  624         => 32
  640         => 33
  1008        => 35
  1024        => 36
  0xffff_fff0 => 123
}

test block_size_for {
  0  => 32
  24 => 32
  25 => 48
  40 => 48
  41 => 64
}

test "a block of a higher class is larger" (a: u32, b: u32) {
  expect class_of(min(a, b)) <= class_of(max(a, b))
}

test "the smallest region holds exactly one block" {
  expect heap_end(min_region_size) - first_block(min_region_size) == min_block_size
  expect heap_end(min_region_size - 1) - first_block(min_region_size - 1) < min_block_size
}

test "the tables end before the first header, and leave room for a block" (size: RegionSize) {
  expect class_bits_at(class_count - 1) + word_size == list_head_at(0)
  expect list_head_at(class_count - 1) + word_size == live_bits_at(0)
  expect live_bits_at(size - 1) + word_size <= first_block(size) - word_size
  expect is_block_address(size, first_block(size))
}
