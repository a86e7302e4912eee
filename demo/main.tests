test "each student is told what happened" {
  expect report(:ada) == "finished, with 0 blocks still in use"
  expect report(:ben)
    .starts_with("stopped: the heap is damaged: bytes 2120 to 2127 (a block's header)")
  expect report(:cleo)
    .ends_with("Look for a write to a block that was freed, or outside a block that's in use")
  expect report(:dev) == "stopped: 2128 isn't the address of a block that's in use"
  expect report(:eli)
    == "stopped: the heap is damaged: the 3-byte block at 2192 was overrun at byte 2195, which is "
      + "index 3 of the block"
  expect report(:fay)
    == "finished, with 2 blocks still in use\n    16 bytes at 2096\n    100 bytes at 2192"
  expect report(:gus) == "finished, with 0 blocks still in use"
}

test "gus's counts are right, whatever the region held" {
  var region = List.filled(region_size, u8(238)), allowance = Allowance(1000)
  guestheap.format(edit region)
  run(:gus, edit region, edit allowance)
  expect "abs".bytes.map(letter => region[2160 + Int(letter)]) == [3, 0, 2]
}

test "hal's leaks are listed on both sides of the damage" {
  told = report(:hal)
  lines = told.lines().map(line => line.trim())
  expect lines.size == 6 and lines[0].starts_with("finished, but the heap is damaged")
  expect lines[1] == "16 bytes at 2096" and lines[2] == "10 bytes at 2192"
  expect lines[3].contains("the block at 2240 was overrun")
  expect lines[4].starts_with("bytes 2280 to 2287 (a block's header) were overwritten")
  expect lines[5] == "10 bytes at 2336"
}

test "a listing says so when it can't go on" {
  expect leaks(List.filled(region_size, u8(0))).ends_with("the listing can't go on")
}
