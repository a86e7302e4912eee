// Frees a block, with straight code for each way that it can merge. The plain call takes over if
// the address is wrong, or if anything is amiss.

import ../heap/errors { Error }
import ../heap/layout { alignment, follows_free_flag, used_flag }
import ../heap/live
import ../heap/plain
import ../model/calls { can_free, freed, released, stretch_around }
import ../model/effects { flipped, framed, linked, unlinked }
import ../model/fields { class_for, head_of, header_of, is_address }
import ../model/passes { can_enter }
import ../model/shortcuts { is_merge }
import ./checks { Bounds, Listed, following_header_at, front_of, size_between }
import ./edits
import ./neighbors { After, Used }
import ./sealed { Declined, insist, store }
import ./sizes { class_of, outgrows }

pub inline fn free(edit region: [u8], address: Int) fails Error {
  claim same as plain.free

  attempt(edit region, address) catch _ { plain.free(edit region, address) }
}

pub inline fn attempt(edit region: [u8], address: Int) fails Declined {
  claim if fails { region == old region }
  claim fails == (not sealed.put called)
  claim sealed.checked.calls.size <= 24
  claim if succeeds {
    live.is_live_unchecked(old region, address) and not live.is_live_unchecked(region, address)
  }

  claim if succeeds { can_free(old region, address) }
  claim if succeeds { region == freed(old region, address) }

  bounds = checks.bounds_of(region)
  block = neighbors.find(region, bounds, address)
  if block.precedes_free() {
    after = neighbors.after(region, bounds, block)
    if block.follows_free() {
      merge_with_both(edit region, bounds, block, after)
    } else {
      merge_with_after(edit region, bounds, block, after)
    }
  } else {
    bounds.check_following(block.tail, block.following, used_flag)
    if block.follows_free() {
      merge_with_before(edit region, bounds, block)
    } else {
      free_alone(edit region, bounds, block)
    }

    prove block.following ^ follows_free_flag == flipped(block.following)
    store(edit region, block.tail, following_header_at, block.following ^ follows_free_flag)
  }

  proof shortcuts.releasing_is_merging(old region, stretch_around(old region, address))
  prove region == released(old region, stretch_around(old region, address))
  edits.write_live_bit(edit region, block.address, block.live_bits, is_used: false)
}

inline fn free_alone(edit region: [u8], bounds: Bounds, block: Used) fails Declined {
  proved require bounds.are_of(region.size)
  proved require block.is_in(region), not block.follows_free(), not block.precedes_free()
  claim if fails { region == old region }
  claim fails == (not sealed.put called)
  claim sealed.checked.calls.size <= 4
  claim if succeeds { is_merge(old region, region, block.address) }

  class = class_of(block.size())
  next = front_of(region, bounds, class)

  edits.write_free(edit region, block.address, block.tail, block.size())
  edits.push_front(edit region, block.address, class, next)
}

inline fn merge_with_before(edit region: [u8], bounds: Bounds, block: Used) fails Declined {
  proved require bounds.are_of(region.size)
  proved require block.is_in(region), block.follows_free(), not block.precedes_free()
  claim if fails { region == old region }
  claim fails == (not sealed.put called)
  claim sealed.checked.calls.size <= 12
  claim if succeeds { is_merge(old region, region, block.address) }

  before = neighbors.before(region, bounds, block)
  size = size_between(before.address, block.tail)
  if not keeps_its_place(before, size) {
    return relist(edit region, bounds, before, before.address, block.tail)
  }

  // The links are right as they are, unless a forged one shares its word with the header.
  insist(before.next != before.address - alignment)

  proof fields.classes_rise_with_size(header_of(region, before.address), size)
  edits.write_free(edit region, before.address, block.tail, size)
  proof shortcuts.a_front_may_be_replaced(old region, before.links(), -1, 0, before.address, size)
  proof shortcuts.a_front_may_stay(region, before.address, before.class, before.next)
}

inline fn merge_with_after(edit region: [u8], bounds: Bounds, block: Used, after: After)
    fails Declined {
  proved require bounds.are_of(region.size)
  proved require block.is_in(region), not block.follows_free(), after.is_in(region, block)
  claim if fails { region == old region }
  claim fails == (not sealed.put called)
  claim sealed.checked.calls.size <= 4
  claim if succeeds { is_merge(old region, region, block.address) }

  size = size_between(block.address, after.tail)
  if not keeps_its_place(after.listed, size) {
    return relist(edit region, bounds, after.listed, block.address, after.tail)
  }

  proof fields.classes_rise_with_size(block.following, size)
  proof shortcuts.a_front_may_be_replaced(region, after.listed.links(), -1, 0, block.address, size)
  edits.write_free(edit region, block.address, after.tail, size)
  edits.set_front(edit region, block.address, after.listed.class, after.listed.next)
}

inline fn merge_with_both(edit region: [u8], bounds: Bounds, block: Used, after: After)
    fails Declined {
  proved require bounds.are_of(region.size)
  proved require block.is_in(region), block.follows_free(), after.is_in(region, block)
  claim if fails { region == old region }
  claim fails == (not sealed.put called)
  claim sealed.checked.calls.size <= 12
  claim if succeeds { is_merge(old region, region, block.address) }

  before = neighbors.before(region, bounds, block)
  later = after.listed.without(before)
  size = size_between(before.address, after.tail)
  class = class_of(size)
  next = later.bypass(before.bypass(front_of(region, bounds, class)))

  edits.unlink(edit region, before)
  edits.unlink(edit region, later)
  edits.write_free(edit region, before.address, after.tail, size)
  edits.push_front(edit region, before.address, class, next)
}

// Whether a free block that grows to this size would go back just where it is now.
inline fn keeps_its_place(neighbor: Listed, size: u32) -> Bool {
  (neighbor.previous == 0) & (not outgrows(size, neighbor.class))
}

// Makes one free block, from `address` to `tail`, out of a freed block and one neighbor.
inline fn relist(edit region: [u8], bounds: Bounds, neighbor: Listed, address: u32, tail: u32)
    fails Declined {
  proved require bounds.are_of(region.size)
  proved require neighbor.address != 0, neighbor.links().fits(region.size)
  proved require is_address(region.size, address), tail % alignment == 0
  claim if fails { region == old region }
  claim fails == (not sealed.put called)
  claim sealed.checked.calls.size <= 4
  claim if succeeds {
    whole = tail + 16 - address
    front = neighbor.links().bypass(head_of(old region, class_for(whole)))
    can_enter(old region, class_for(whole))
      and region == linked(
        framed(unlinked(old region, neighbor.links()), address, whole),
        address,
        class_for(whole),
        front,
      )
  }

  size = size_between(address, tail)
  class = class_of(size)
  next = neighbor.bypass(front_of(region, bounds, class))

  edits.unlink(edit region, neighbor)
  edits.write_free(edit region, address, tail, size)
  edits.push_front(edit region, address, class, next)
}
