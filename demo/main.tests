test "each student is told what happened" {
  expect report(:ada) == "finished, with 0 blocks still in use"
  expect report(:ben)
    .starts_with("stopped: the heap is damaged: bytes 2120 to 2127 (a block's header)")
  expect report(:cleo).ends_with("Look for a write to a block that was freed")
  expect report(:dev) == "stopped: 2128 isn't the address of a block that's in use"
}
