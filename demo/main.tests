test "each student is told what happened" {
  expect report(:ada) == "finished, with 0 blocks still in use"
  expect report(:ben)
    .starts_with("stopped: the heap is damaged: bytes 2120 to 2127 (a block's header)")
  expect report(:cleo).ends_with("Look for a write to a block that was freed")
  expect report(:dev) == "stopped: 2128 isn't the address of a block that's in use"
  expect report(:eli)
    == "stopped: the heap is damaged: the 3-byte block at 2192 was overrun at byte 2195, which is "
      + "index 3 of the block"
  expect report(:fay)
    == "finished, with 2 blocks still in use\n    16 bytes at 2096\n    100 bytes at 2192"
  expect report(:gus) == "finished, with 0 blocks still in use"
}

test "gus's counts are right, whatever the region held" {
  var region = List.filled(region_size, u8(238)), allowance = Allowance(1000)
  guestheap.format(edit region)
  run(:gus, edit region, edit allowance)
  expect "abs".bytes.map(letter => region[2160 + Int(letter)]) == [3, 0, 2]
}
