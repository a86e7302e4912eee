// Resizes a block. The plain call takes over wherever it would for an allocation or a free, and if
// a move can't be paid for.

import ../heap/allowance { Allowance }
import ../heap/errors { Error }
import ../heap/layout { follows_free_flag, min_block_size, used_flag, word_size }
import ../heap/plain { bytes_copied_per_step }
import ./allocating
import ./checks { Bounds, Listed, following_header_at, front_of, header_at, size_between, tail_of }
import ./edits
import ./neighbors { After, Used }
import ./sealed { Declined, insist, store }
import ./sizes { Class, block_size_for, class_of }

// Stands for a neighbor that isn't free. Its leaving changes no link.
const absent = Listed { address: 0, class: 0, previous: 0, next: 0 }

// A stretch keeps its first bytes in use. Any others go in front of `next`, in the list for
// `class`.
data Cut { kept: u32, rest: u32, class: Class, next: u32 }

pub inline fn resize(edit region: [u8], address: Int, size: Int, edit allowance: Allowance) -> Size
    fails Error {
  tested claim same as plain.resize

  attempt(edit region, address, size, edit allowance) catch _ {
    plain.resize(edit region, address, size, edit allowance)
  }
}

pub inline fn attempt(edit region: [u8], address: Int, size: Int, edit allowance: Allowance) -> Size
    fails Declined {
  claim if fails { region == old region }
  claim fails == (not sealed.put called)
  claim sealed.checked.calls.size <= 48
  claim if succeeds {
    0 <= size <= region.size - result and result > 0 and result % 16 == 0
  }

  claim if fails {
    allowance.steps_left == old allowance.steps_left and not move called
  }

  claim every move(block: moved) returned _ {
    moved.size() <= 16 * (old allowance.steps_left - allowance.steps_left)
  }

  claim allowance.steps_left <= old allowance.steps_left

  bounds = checks.bounds_of(region)
  block = neighbors.find(region, bounds, address)
  insist(0 <= size <= bounds.last)
  needed = block_size_for(u32(size))

  var after = After { listed: absent, tail: block.tail, following: block.following }
  if block.precedes_free() {
    after = neighbors.after(region, bounds, block)
    if needed <= size_between(block.address, after.tail) {
      return stay(edit region, bounds, block, after, needed)
    }
  } else {
    bounds.check_following(block.tail, block.following, used_flag)
    if needed <= block.size() { return stay(edit region, bounds, block, after, needed) }
  }

  relocate(edit region, bounds, block, after, needed, edit allowance)
}

inline fn stay(edit region: [u8], bounds: Bounds, block: Used, after: After, needed: u32) -> u32
    fails Declined {
  claim if fails { region == old region }
  claim fails == (not sealed.put called)
  claim sealed.checked.calls.size <= 4

  whole = size_between(block.address, after.tail)
  flags = block.header & follows_free_flag
  neighbor = after.listed
  rest = whole - needed
  if neighbor.address != 0
      and neighbor.previous == 0
      and rest >= min_block_size
      and sizes.is_in(rest, neighbor.class) {
    // The rest just takes the neighbor's place, at the front of its list.
    store(edit region, block.address, header_at, needed | used_flag | flags)
    edits.write_free(edit region, block.address + needed, after.tail, rest)
    edits.set_front(edit region, block.address + needed, neighbor.class, neighbor.next)
    return block.address
  }

  cut = plan(region, bounds, whole, needed).without(neighbor)

  unlink_if_free(edit region, neighbor)
  make(edit region, cut, block.address, flags, after.tail, after.following)
  block.address
}

// Slides the block down into the free one before it if that makes room, and otherwise moves it
// away.
inline fn relocate(
  edit region: [u8],
  bounds: Bounds,
  block: Used,
  after: After,
  needed: u32,
  edit allowance: Allowance,
) -> u32 fails Declined {
  claim if fails { region == old region }
  claim fails == (not sealed.put called)
  claim sealed.checked.calls.size <= 36
  claim if fails {
    allowance.steps_left == old allowance.steps_left and not move called
  }

  claim every move(block: moved) returned _ {
    moved.size() <= 16 * (old allowance.steps_left - allowance.steps_left)
  }

  before = if block.follows_free() { neighbors.before(region, bounds, block) } else { absent }
  later = after.listed.without(before)
  start = if block.follows_free() { before.address } else { block.address }
  whole = size_between(start, after.tail)
  if needed <= whole {
    _ = checks.check_live(region, start, is_used: false)
    cut = plan(region, bounds, whole, needed).without(before).without(later)
    pay_to_move(block, edit allowance)

    unlink_if_free(edit region, before)
    unlink_if_free(edit region, later)
    move(edit region, block, start)
    make(edit region, cut, start, 0, after.tail, after.following)
    return start
  }

  front = allocating.find(region, bounds, needed)
  insist(front.size >= needed)
  _ = checks.check_live(region, front.address, is_used: false)
  tail = tail_of(front.address, front.size)
  following = checks.check_tail(region, bounds, tail, front.size)
  next = checks.next_link(region, bounds, front.address)
  source = Listed { address: front.address, class: front.class, previous: 0, next }
    .without(before)
    .without(later)
  allocation =
    plan(region, bounds, front.size, needed).without(before).without(later).without(source)

  // The old place is freed last, so its list may start with the rest of the new one by then.
  class = class_of(whole)
  var freed_next = source.bypass(later.bypass(before.bypass(front_of(region, bounds, class))))
  if allocation.rest > 0 and allocation.class == class {
    freed_next = front.address + allocation.kept
  }

  pay_to_move(block, edit allowance)

  unlink_if_free(edit region, before)
  unlink_if_free(edit region, later)
  edits.unlink(edit region, source)
  move(edit region, block, front.address)
  make(edit region, allocation, front.address, 0, tail, following)
  edits.write_free(edit region, start, after.tail, whole)
  edits.push_front(edit region, start, class, freed_next)
  set_follows_free(edit region, after.tail, after.following, true)
  front.address
}

inline fn plan(region: [u8], bounds: Bounds, whole: u32, needed: u32) -> Cut fails Declined {
  claim sealed.checked.calls.size <= 4

  rest = whole - needed
  if rest < min_block_size { return Cut { kept: whole, rest: 0, class: 0, next: 0 } }

  class = class_of(rest)
  Cut { kept: needed, rest, class, next: front_of(region, bounds, class) }
}

inline fn Cut.without(self, gone: Listed) -> Cut { Cut { ..self, next: gone.bypass(@next) } }

inline fn unlink_if_free(edit region: [u8], neighbor: Listed) {
  if neighbor.address != 0 { edits.unlink(edit region, neighbor) }
}

inline fn make(edit region: [u8], cut: Cut, address: u32, flags: u32, tail: u32, following: u32) {
  store(edit region, address, header_at, cut.kept | used_flag | flags)
  if cut.rest > 0 {
    edits.write_free(edit region, address + cut.kept, tail, cut.rest)
    edits.push_front(edit region, address + cut.kept, cut.class, cut.next)
  }

  set_follows_free(edit region, tail, following, cut.rest > 0)
}

inline fn set_follows_free(edit region: [u8], tail: u32, following: u32, is_set: Bool) {
  if ((following & follows_free_flag) != 0) != is_set {
    store(edit region, tail, following_header_at, following ^ follows_free_flag)
  }
}

inline fn pay_to_move(block: Used, edit allowance: Allowance) fails Declined {
  allowance.charge(block.size() / bytes_copied_per_step) catch _ { fail Declined {} }
}

inline fn move(edit region: [u8], block: Used, to: u32) {
  edits.flip_live(edit region, block.address)
  edits.flip_live(edit region, to)
  region.copy_items(block.address, to, Int(block.size()) - word_size)
}
