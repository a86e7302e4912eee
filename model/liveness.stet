// What the calls do to the live bits of any region.

import ./calls { moved }
import ./effects { has_same_live_bits, live_bit_written }
import ./fields { covered_end, is_address, is_live, live_bits_of, start_of }
import ./memory { can_copy, copied, has_same_bytes }
import ./passes { has_sealed_live_bit }

// Whether one live bit has been cleared, and then one set. Either address may be -1, for none.
pub spec fn moves_a_live_bit(before: [u8], after: [u8], gone: Int, made: Int) -> Bool {
  every address in 0..covered_end(before.size) {
    if address % 16 == 0 and live_bits_of(before, address) >= 0 {
      has_sealed_live_bit(
        after,
        address,
        address == made or (address != gone and is_live(before, address)),
      )
    }
  }
}

pub proof fn a_write_changes_one_live_bit(region: [u8], address: Int, is_used: Bool) {
  require is_address(region.size, address)

  spec after = live_bit_written(region, address, is_used)
  claim moves_a_live_bit(region, after, address, if is_used { address } else { -1 })
  claim has_same_bytes(region, after, start_of(region.size), region.size)

  prove every other in 0..covered_end(region.size) {
    if other % 16 == 0 and other / 512 == address / 512 and other / 16 % 32 == address / 16 % 32 {
      other == address
    }
  }
}

pub proof fn moving_takes_the_live_bit_along(region: [u8], from: Int, to: Int, count: Int) {
  require can_copy(region, from, to, count),
    is_address(region.size, from),
    is_address(region.size, to)
  claim moves_a_live_bit(region, moved(region, from, to, count), from, to)

  between = copied(region, from, to, count)
  prove has_same_live_bits(region, between) by {
    memory.a_copy_changes_only_its_target(region, from, to, count)
  }

  a_write_changes_one_live_bit(between, from, false)
  a_write_changes_one_live_bit(live_bit_written(between, from, false), to, true)
}
