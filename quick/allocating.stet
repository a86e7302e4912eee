// Allocates from the block at the front of a list. The plain call takes over if there's no room, if
// a list has to be searched, or if anything is amiss.

import ../heap/allowance { Allowance }
import ../heap/errors { Error }
import ../heap/layout {
  alignment, class_bits_start, class_count, follows_free_flag, list_heads_start, min_block_size,
  used_flag, word_size,
}
import ../heap/live
import ../heap/plain
import ../model/calls { allocated, can_take, carving_from, front_fit, has_front, is_served_at_once }
import ../model/effects { carved, flipped, links_of, unlinked }
import ../model/fields { class_for, head_of, header_of, is_stocked, needed_for }
import ../model/passes { lowest_class }
import ../model/shortcuts
import ./checks {
  Bounds, Listed, class_bit, class_word, following_header_at, head_word, header_at,
  previous_link_at, tail_of,
}
import ./edits
import ./sealed { Declined, confirm, insist, is_zero, load, store }
import ./sizes { Class, block_size_for, class_of, exact_classes, reaches }

const largest_exact_request = layout.exact_class_limit - alignment - word_size

// The block at the front of a list, with its header and its backward link checked.
data Front { address: u32, size: u32, class: Class }

spec fn Front.is_in(self, region: [u8]) -> Bool {
  has_front(region, @class)
    and @address == head_of(region, @class)
    and @size == header_of(region, @address)
}

pub inline fn allocate(edit region: [u8], size: Int, edit allowance: Allowance) -> Size
    fails Error {
  claim same as plain.allocate

  attempt(edit region, size) catch _ { plain.allocate(edit region, size, edit allowance) }
}

pub inline fn attempt(edit region: [u8], size: Int) -> Size fails Declined {
  claim if fails { region == old region }
  claim fails == (not sealed.put called)
  claim sealed.checked.calls.size <= 25
  claim if succeeds {
    0 <= size <= region.size - result and result > 0 and result % 16 == 0
  }

  claim if succeeds {
    live.is_live_unchecked(region, result) and not live.is_live_unchecked(old region, result)
  }

  claim if succeeds { is_served_at_once(old region, size, result) }
  claim if succeeds { region == allocated(old region, result, needed_for(size)) }

  bounds = checks.bounds_of(region)
  var needed: u32 = 0
  front = if 0 <= size <= largest_exact_request {
    needed = block_size_for(u32(size))
    wanted = needed / alignment
    prove wanted == class_for(needed)
    proof passes.a_word_is_searched(region, wanted)
    if not is_zero(region, 0, class_bits_start) {
      bits = load(region, 0, class_bits_start) >> wanted
      if bits != 0 {
        exact = read_front(region, bounds, wanted + u32(bits.trailing_zeros()), is_exact: true)
        return cut(edit region, bounds, exact, needed, is_exact: true)
      }
    }

    read_front(region, bounds, lowest_with_blocks(region, exact_classes), is_exact: false)
  } else {
    insist(0 <= size <= bounds.last)
    needed = block_size_for(u32(size))
    find(region, bounds, needed)
  }

  cut(edit region, bounds, front, needed, is_exact: false)
}

// Finds the block that `lists.find` would.
inline fn find(region: [u8], bounds: Bounds, needed: u32) -> Front fails Declined {
  require bounds.fits(region.size)
  proved require bounds.are_of(region.size)
  claim sealed.checked.calls.size <= 14
  claim if succeeds {
    result.is_in(region) and result.address == front_fit(region, needed)
  }

  first = read_front(region, bounds, lowest_with_blocks(region, class_of(needed)), is_exact: false)
  if first.size >= needed { return first }

  insist(first.class + 1 < class_count)
  read_front(region, bounds, lowest_with_blocks(region, first.class + 1), is_exact: false)
}

// The last three words are written out, so that their positions are constants.
inline fn lowest_with_blocks(region: [u8], lowest: Class) -> Class fails Declined {
  require layout.is_region_size(region.size)
  claim sealed.checked.calls.size <= 4
  claim if succeeds {
    result == lowest_class(region, lowest) and is_stocked(region, result)
  }

  proof passes.a_word_is_searched(region, lowest)
  if not is_zero(region, class_word(lowest), class_bits_start) {
    bits = load(region, class_word(lowest), class_bits_start) >> class_bit(lowest)
    if bits != 0 { return lowest + u32(bits.trailing_zeros()) }
  }

  if lowest < 32 and lowest_in_word(region, 32) is some(class) { return class }
  if lowest < 64 and lowest_in_word(region, 64) is some(class) { return class }
  if lowest < 96 and lowest_in_word(region, 96) is some(class) { return class }
  fail Declined {}
}

inline fn lowest_in_word(region: [u8], first: Class) -> Class? fails Declined {
  require layout.is_region_size(region.size), first % 32 == 0
  claim if succeeds {
    if result is some(class) {
      class == lowest_class(region, first) and is_stocked(region, class)
    } else {
      lowest_class(region, first) == lowest_class(region, first + 32)
    }
  }

  proof passes.a_word_is_searched(region, first)
  if is_zero(region, class_word(first), class_bits_start) { return none }
  bits = load(region, class_word(first), class_bits_start)
  first + u32(bits.trailing_zeros())
}

// The class's bit has been seen to be set. `is_exact` is a constant, which says that the class is
// known to have only one size.
inline fn read_front(region: [u8], bounds: Bounds, class: Class, is_exact: Bool) -> Front
    fails Declined {
  proved require bounds.are_of(region.size)
  proved require is_stocked(region, class), if is_exact { 2 <= class < exact_classes }
  claim sealed.checked.calls.size <= 3
  claim if succeeds { result.is_in(region) and result.class == class }

  address = load(region, head_word(class), list_heads_start)
  bounds.check_address(address)
  size = if is_exact { class * alignment } else { load(region, address, header_at) }
  if is_exact {
    confirm(region, address, header_at, size)
    prove class_for(size) == class
  } else {
    insist(size % alignment == 0 and size >= min_block_size)
    insist(sizes.is_in(size, class))
  }

  bounds.check_end(address, size)
  confirm(region, address, previous_link_at, 0)
  Front { address, size, class }
}

inline fn cut(edit region: [u8], bounds: Bounds, front: Front, needed: u32, is_exact: Bool) -> u32
    fails Declined {
  proved require bounds.are_of(region.size)
  proved require front.is_in(region), needed >= min_block_size, needed % alignment == 0
  proved require if is_exact { front.size < layout.exact_class_limit }
  claim if fails { region == old region }
  claim fails == (not sealed.put called)
  claim sealed.checked.calls.size <= 10
  claim if succeeds { result == front.address and needed <= front.size }
  claim if succeeds {
    live.is_live_unchecked(region, result) and not live.is_live_unchecked(old region, result)
  }

  claim if succeeds { can_take(old region, result, needed) }
  claim if succeeds { region == allocated(old region, result, needed) }

  Front { address, size, class } = front
  live_bits = checks.check_live(region, address, is_used: false)
  tail = tail_of(address, size)
  following = checks.check_tail(region, bounds, tail, size)
  source = Listed { address, class, previous: 0, next: checks.next_link(region, bounds, address) }

  insist(size >= needed)
  rest = size - needed
  prove source.links() == links_of(region, address)
  spec carving = carving_from(region, address, needed).without(source.links())
  spec goal = carved(unlinked(region, source.links()), carving)
  proof unfold carved(unlinked(region, source.links()), carving)
  if rest < min_block_size {
    edits.unlink(edit region, source)
    store(edit region, address, header_at, size | used_flag)
    store(edit region, tail, following_header_at, following ^ follows_free_flag)
    prove size | used_flag == size + 1, following ^ follows_free_flag == flipped(following)
    prove region == goal
  } else if not is_exact and reaches(rest, class) {
    // The rest stays in the same list, so it just takes the block's place.
    store(edit region, address, header_at, needed | used_flag)
    edits.write_free(edit region, address + needed, tail, rest)
    edits.set_front(edit region, address + needed, class, source.next)
    proof fields.classes_rise_with_size(rest, size)
    prove needed | used_flag == needed + 1
    proof shortcuts.a_front_may_be_replaced(
      old region,
      source.links(),
      address - 8,
      needed + 1,
      address + needed,
      rest,
    )
    prove region == goal
  } else {
    rest_class = if is_exact { rest / alignment } else { class_of(rest) }
    prove rest_class == class_for(rest)
    next = checks.front_of(region, bounds, rest_class)
    insist(next != address)

    edits.unlink(edit region, source)
    store(edit region, address, header_at, needed | used_flag)
    edits.write_free(edit region, address + needed, tail, rest)
    edits.push_front(edit region, address + needed, rest_class, next)
    prove needed | used_flag == needed + 1
    prove region == goal
  }

  prove carving.fits(region.size)
  edits.write_live_bit(edit region, address, live_bits, is_used: true)
  address
}
