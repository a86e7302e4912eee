// The terms in which guestheap.stet says what a strict heap does, whatever its region holds.

import ../heap/errors { Overrun }
import ../heap/guards { guard_at }
import ./fields { needed_for, size_of }
import ./first_word { strict_first_word_of }
import ./memory { word_at }
import ./passes { is_found, is_ordinary }
import ./promises { usable_at }

// Whether the first word is the one that `format` gives a strict heap in this region.
pub spec fn is_strict(region: [u8]) -> Bool {
  1136 <= region.size <= 1 << 32 and strict_first_word_of(region) == region.size - 1
}

// A strict block's asked size, or -1 if that word is broken.
pub spec fn asked_size_of(region: [u8], address: Int) -> Int {
  word_at(region, address + size_of(region, address) - 16)
}

// What `usable_size` says of a block in either kind of heap, unless it fails.
pub spec fn reported_at(region: [u8], address: Int) -> Int {
  if is_ordinary(region) { usable_at(region, address) } else { asked_size_of(region, address) }
}

pub spec fn has_guard(region: [u8], start: Int) -> Bool {
  opaque

  0 <= start <= region.size - 8
    and region.size <= 1 << 32
    and region.load_le64(start) == guard_at(start)
}

// Whether a strict block's asked size is sealed, and suits the block.
spec fn has_good_asked_size(region: [u8], address: Int) -> Bool {
  size = asked_size_of(region, address)
  size >= 0 and needed_for(size + 16) <= size_of(region, address) < needed_for(size + 16) + 32
}

pub spec fn has_good_guard(region: [u8], address: Int) -> Bool {
  has_good_asked_size(region, address)
    and has_guard(region, address + asked_size_of(region, address))
}

// Whether a strict block's live bit, header and asked size are good, but its guard isn't.
pub spec fn is_overrun(region: [u8], address: Int) -> Bool {
  is_strict(region)
    and is_found(region, address)
    and has_good_asked_size(region, address)
    and not has_guard(region, address + asked_size_of(region, address))
}

// Whether a report gives this block's address and size.
pub spec fn names(overrun: Overrun, region: [u8], address: Int) -> Bool {
  overrun.address == address
    and overrun.size is some(size)
    and size == asked_size_of(region, address)
}

pub proof fn any_change_breaks_a_guard(before: [u8], after: [u8], start: Int) {
  require has_guard(before, start)
  claim every at in start..start + 8 {
    if after.get(at) != before.get(at) { not has_guard(after, start) }
  }

  if has_guard(after, start) { loads_same(before, start, after, start) }
}

pub proof fn a_common_byte_breaks_a_guard(region: [u8], start: Int, at: Int) {
  require 0 <= at < region.size, start <= at < start + 8, region[at] <= 127 or region[at] == 255
  claim not has_guard(region, start)

  if not has_guard(region, start) { return }

  loaded_word_has_bytes(region, start)
}
