// A sound free list, as the addresses of its blocks in order.

import ./effects { Links, is_link, linked, links_of, stocked, unlinked }
import ./fields { class_bits_of, head_of, head_place, is_address, is_stocked, next_of, previous_of }
import ./memory { written }
import ./passes { has_head }
import ./trails { link_to }

pub spec fn is_chain(region: [u8], class: Int, list: [Int]) -> Bool {
  opaque

  has_head(region, class)
    and head_of(region, class) == link_to(list, 0)
    and every index in 0..list.size { is_chained_at(region, list, index) }
}

pub inline spec fn is_chained_at(region: [u8], list: [Int], index: Int) -> Bool {
  is_address(region.size, list[index])
    and previous_of(region, list[index]) == link_to(list, index - 1)
    and next_of(region, list[index]) == link_to(list, index + 1)
}

pub proof fn look_at(region: [u8], class: Int, list: [Int], index: Int) {
  require is_chain(region, class, list)
  claim has_head(region, class), head_of(region, class) == link_to(list, 0)
  claim if 0 <= index < list.size { is_chained_at(region, list, index) }
}

pub proof fn compare(region: [u8], class: Int, list: [Int], one: Int, other: Int) {
  require is_chain(region, class, list), 0 <= one < list.size
  claim one == other or list[one] != link_to(list, other)

  trails.a_trail_has_no_repeats(region, list)
}

// Whether an edit of one list has left the others' heads and bits alone.
pub spec fn keeps_other_heads(before: [u8], after: [u8], edited: Int) -> Bool {
  every class in 0..128 {
    if class != edited and has_head(before, class) {
      has_head(after, class) and head_of(after, class) == head_of(before, class)
    }
  }
}

proof fn stocking_changes_one_class(region: [u8], edited: Int, has_blocks: Bool) {
  require 0 <= edited < 128, class_bits_of(region, edited) >= 0
  claim every class in 0..128 {
    is_stocked(stocked(region, edited, has_blocks), class)
      == if class == edited { has_blocks } else { is_stocked(region, class) }
  }
}

pub proof fn unlinking_sets_a_head(region: [u8], gone: Links) {
  require 1136 <= region.size <= 1 << 32,
    gone.address != 0,
    gone.fits(region.size),
    has_head(region, gone.class)
  require gone.previous != 0 or head_of(region, gone.class) == gone.address

  spec after = unlinked(region, gone)
  claim keeps_other_heads(region, after, gone.class), has_head(after, gone.class)
  claim head_of(after, gone.class)
    == if gone.previous == 0 { gone.next } else { head_of(region, gone.class) }

  stocking_changes_one_class(written(region, head_place(gone.class), 0), gone.class, false)
}

pub proof fn linking_sets_a_head(region: [u8], address: Int, class: Int) {
  spec next = head_of(region, class)

  require 1136 <= region.size <= 1 << 32, is_address(region.size, address), 0 <= class < 128
  require has_head(region, class), is_link(region.size, next)

  spec after = linked(region, address, class, next)
  claim keeps_other_heads(region, after, class),
    has_head(after, class),
    head_of(after, class) == address

  // Without this step, the proof needs the longer search.
  with_links = written(written(region, address, next), address + 8, 0)
  stocking_changes_one_class(written(with_links, head_place(class), address), class, true)
  unfold linked(region, address, class, next)
}

// A list whose words are the same is still a chain.
pub proof fn a_chain_is_kept(before: [u8], after: [u8], class: Int, list: [Int]) {
  require is_chain(before, class, list), after.size == before.size
  require has_head(after, class), head_of(after, class) == head_of(before, class)
  require every address in list { has_same_links(before, after, address) }
  claim is_chain(after, class, list)

  prove every index in 0..list.size { is_chained_at(after, list, index) } by {
    look_at(before, class, list, index)
  }
}

pub spec fn has_same_links(before: [u8], after: [u8], address: Int) -> Bool {
  next_of(after, address) == next_of(before, address)
    and previous_of(after, address) == previous_of(before, address)
}

pub spec fn links_at(class: Int, list: [Int], index: Int) -> Links {
  Links {
    address: link_to(list, index),
    class,
    previous: link_to(list, index - 1),
    next: link_to(list, index + 1),
  }
}

// Whether a block's links now pass over one that has gone.
pub spec fn is_relinked(before: [u8], after: [u8], address: Int, gone: Links) -> Bool {
  links = links_of(before, address).without(gone)
  next_of(after, address) == links.next and previous_of(after, address) == links.previous
}

pub proof fn unlinking_relinks_the_rest(
  region: [u8],
  class: Int,
  list: [Int],
  index: Int,
  other: Int,
) {
  require 1136 <= region.size <= 1 << 32, 0 <= class < 128, is_chain(region, class, list)
  require 0 <= index < list.size, 0 <= other < list.size, other != index

  spec gone = links_at(class, list, index)
  claim is_relinked(region, unlinked(region, gone), list[other], gone)
  claim is_chained_at(
    unlinked(region, gone),
    list.without(index),
    if other < index { other } else { other - 1 },
  )

  look_at(region, class, list, index - 1)
  look_at(region, class, list, index)
  look_at(region, class, list, index + 1)
  look_at(region, class, list, other)
  compare(region, class, list, other, index - 1)
  compare(region, class, list, other, index + 1)
  compare(region, class, list, index, other - 1)
  compare(region, class, list, index, other + 1)
}

pub proof fn unlinking_leaves_a_chain(region: [u8], class: Int, list: [Int], index: Int) {
  require 1136 <= region.size <= 1 << 32,
    0 <= class < 128,
    is_chain(region, class, list),
    0 <= index < list.size

  spec gone = links_at(class, list, index)
  spec after = unlinked(region, gone)
  claim is_chain(after, class, list.without(index))
  claim keeps_other_heads(region, after, class),
    head_of(after, class) == gone.bypass(head_of(region, class))

  look_at(region, class, list, index - 1)
  compare(region, class, list, index, 0)
  unlinking_sets_a_head(region, gone)
  prove every other in 0..list.size - 1 { is_chained_at(after, list.without(index), other) } by {
    unlinking_relinks_the_rest(
      region,
      class,
      list,
      index,
      if other < index { other } else { other + 1 },
    )
  }
}

pub proof fn linking_leaves_a_chain(region: [u8], class: Int, list: [Int], address: Int) {
  require 1136 <= region.size <= 1 << 32, 0 <= class < 128, is_chain(region, class, list)
  require is_address(region.size, address), not list.has(address)

  spec after = linked(region, address, class, link_to(list, 0))
  claim is_chain(after, class, [address] + list), keeps_other_heads(region, after, class)

  look_at(region, class, list, 0)
  linking_sets_a_head(region, address, class)
  prove every index in 0..list.size + 1 { is_chained_at(after, [address] + list, index) } by {
    look_at(region, class, list, index - 1)
    if index > 0 { compare(region, class, list, index - 1, 0) }
  }
}
