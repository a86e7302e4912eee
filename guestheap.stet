// An allocator that keeps all of its bookkeeping in a region of bytes that an untrusted guest can
// overwrite, and stays safe and bounded whatever the guest writes there.
//
// The host keeps no state. It calls `format` once, and passes the same region to each later call.
// An address is an offset into that region.

pub module

import ./heap/blocks { Block }
import ./heap/errors
import ./heap/layout { first_block, heap_end, is_region_size, size_record_at }
import ./heap/lists
import ./heap/live
import ./heap/words { write_word }

pub type Error = errors.Error
pub type Damage = errors.Damage
pub type Word = errors.Word
pub type Role = errors.Role

pub const min_region_size = layout.min_region_size
pub const max_region_size = layout.max_region_size

// Makes an empty heap in the region, whatever it held. This is also the way to recover from damage.
pub fn format(edit region: [u8]) fails Error {
  if not is_region_size(region.size) { fail :bad_region_size(region.size) }

  write_word(edit region, size_record_at, u32(region.size - 1))
  lists.clear(edit region)
  live.clear(edit region)

  address = first_block(region.size)
  end = heap_end(region.size)
  size = u32(end - address)
  blocks.write_free(edit region, address, size)
  lists.insert(edit region, lists.Entry { address, size, class: layout.class_of(size), next: 0 })
  blocks.write_header(edit region, Block {
    address: end,
    size: 0,
    is_used: true,
    follows_free: true,
  })
}
