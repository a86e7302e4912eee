test "a size has the class that the plain code gives it" (size: u32, shift: u8) {
  expect class_of(size >> (shift % 32)) == layout.class_of(size >> (shift % 32))
}

test "each class starts where the one before it ends" {
  for class in 1..=layout.class_of(u32.max_value()) {
    floor = u32(floors[class])
    expect layout.class_of(floor) == class and layout.class_of(floor - 1) == class - 1
    expect class_of(floor) == class and class_of(floor - 1) == class - 1
  }
}

test "a request needs the block that the plain code says" (usable: u16) {
  expect block_size_for(usable) == layout.block_size_for(usable)
}
