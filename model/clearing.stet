// What clearing a block does to any region, and why it keeps a heap sound.

import ./outcomes { is_grant }
import ./promises { changes_only, is_untouched, usable_at }

pub spec fn is_zeroed(region: [u8], start: Int, count: Int) -> Bool {
  0 <= start <= start + count <= region.size
    and every index in start..start + count { region[index] == 0 }
}

// The region once some of its bytes have been set to 0.
pub spec fn cleared(region: [u8], start: Int, count: Int) -> [u8] {
  opaque

  claim result.size == region.size

  if not 0 <= start <= start + count <= region.size <= 1 << 32 { return region }
  var bytes = copy region
  bytes[start..start + count].fill(0)
  bytes
}

// Clearing a new block is a write that the guest could have made.
pub proof fn keeps_a_grant(before: [u8], between: [u8], address: Int, needed: Int) {
  spec after = cleared(between, address, usable_at(between, address))
  spec is_granted =
    address != -1 and between.size == before.size and is_grant(before, between, -1, address, needed)
  claim if is_granted { is_grant(before, after, -1, address, needed) }

  if not is_granted { return }

  promises.a_guest_may_write_in_its_blocks(between, after)
  prove every other in 0..before.size {
    other == address or is_untouched(before, after, other)
  } by {
    unfold changes_only(before, between, -1, address)
    promises.blocks_never_overlap(between, address, other)
    if promises.is_in_use(between, other) { promises.blocks_never_overlap(between, other, address) }
  }
}
