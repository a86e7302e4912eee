// A listing that goes on past damage, as README.md tells a host to.

import guestheap { Allocation, Allowance, Damage, Error, Kind, Overrun }
import ./strict { formatted, make }

type Entry = block(Allocation) | damage(Damage)

fn entries(region: [u8]) -> List<Entry> fails Error {
  var listed = List<Entry>(), above = 0, allowance = Allowance(region.size)
  loop {
    next = guestheap.next_block(region, above, edit allowance) catch :damaged(damage) {
      listed.push(:damage(damage))
      :overrun(overrun) = damage else fail Error.damaged(damage)
      above = overrun.address
      continue
    }

    block = next else return listed
    listed.push(:block(block))
    above = block.address
  }
}

fn block(address: Size, size: Size) -> Entry { :block(Allocation { address, size }) }

fn broken_header(region: [u8], at: Size) -> Entry {
  :damage(:overwritten(at, :header, region.load_le64(at).le_bytes()))
}

test "a strict listing goes on past an overrun, and past the header that it reached" {
  var region = formatted()
  expect List.filled_by(4, _ => make(edit region, :allocate(10))) == [2096, 2144, 2192, 2240]
  region[2096..2140].fill(65)
  overrun = Entry.damage(:overrun(Overrun { address: 2096, size: none, at: 2128 }))
  expect entries(region) == [overrun, broken_header(region, 2136), block(2192, 10), block(2240, 10)]
}

test "an ordinary listing goes on past a broken header" {
  var region = formatted(:ordinary)
  expect List.filled_by(3, _ => make(edit region, :allocate(24))) == [2096, 2128, 2160]
  region[2096..2124].fill(65)
  expect entries(region) == [block(2096, 24), broken_header(region, 2120), block(2160, 24)]
}
