// What allocating, freeing and resizing do to any region. The plain and the quick calls are each
// proved to do this, which is how they're known to agree.

import ./effects {
  Carving, Links, Stretch, carved, carving_for, links_of, live_bit_written, stretch_from, unlinked,
  unlisted,
}
import ./fields { class_for, head_of, is_stocked, needed_for, next_of, size_of, start_of }
import ./memory { copied }
import ./passes {
  can_enter, can_follow, can_merge_down, can_merge_up, has_sealed_live_bit, is_found, is_ordinary,
  links_forward, lowest_class, meets_following,
}

pub spec fn stretch_around(region: [u8], address: Int) -> Stretch {
  stretch_from(region, address).widened(region)
}

pub spec fn can_free(region: [u8], address: Int) -> Bool {
  stretch = stretch_around(region, address)
  is_ordinary(region)
    and is_found(region, address)
    and can_merge_up(region, address)
    and can_merge_down(region, address)
    and can_enter(region, class_for(stretch.end - stretch.start))
}

pub spec fn carving_of(region: [u8], stretch: Stretch, needed: Int) -> Carving {
  carving_for(region, stretch.start, stretch.end, needed).without_both(stretch)
}

// The whole stretch becomes one free block.
pub spec fn released(region: [u8], stretch: Stretch) -> [u8] {
  carved(unlisted(region, stretch), carving_of(region, stretch, 0))
}

pub spec fn freed(region: [u8], address: Int) -> [u8] {
  live_bit_written(released(region, stretch_around(region, address)), address, false)
}

// The block at the front of a list that a request takes, or 0 if that needs a search or a check
// fails.
pub spec fn front_fit(region: [u8], needed: Int) -> Int {
  class = lowest_class(region, class_for(needed))
  if not has_front(region, class) { return 0 }
  if size_of(region, head_of(region, class)) >= needed { return head_of(region, class) }

  higher = lowest_class(region, class + 1)
  if has_front(region, higher) { head_of(region, higher) } else { 0 }
}

pub spec fn has_front(region: [u8], class: Int) -> Bool {
  class < 128 and is_stocked(region, class) and can_follow(region, head_of(region, class), 0, class)
}

// Whether the checks pass for cutting a block from this free one.
pub spec fn can_take(region: [u8], address: Int, needed: Int) -> Bool {
  rest = size_of(region, address) - needed
  links_forward(region, next_of(region, address), address)
    and has_sealed_live_bit(region, address, false)
    and meets_following(region, address)
    and (rest < 32 or can_enter(region, class_for(rest)))
}

// Whether a request gets this address, with no search.
pub spec fn is_served_at_once(region: [u8], size: Int, address: Int) -> Bool {
  is_ordinary(region)
    and 0 <= size <= region.size - start_of(region.size)
    and address != 0
    and address == front_fit(region, needed_for(size))
    and can_take(region, address, needed_for(size))
}

pub spec fn carving_from(region: [u8], address: Int, needed: Int) -> Carving {
  carving_for(region, address, address + size_of(region, address), needed)
}

pub spec fn allocated(region: [u8], address: Int, needed: Int) -> [u8] {
  source = links_of(region, address)
  live_bit_written(
    carved(unlinked(region, source), carving_from(region, address, needed).without(source)),
    address,
    true,
  )
}

pub spec fn resized_in_place(region: [u8], address: Int, needed: Int) -> [u8] {
  stretch = stretch_from(region, address)
  carved(unlisted(region, stretch), carving_of(region, stretch, needed))
}

// A block's bytes and its live bit go to another address.
pub spec fn moved(region: [u8], from: Int, to: Int, count: Int) -> [u8] {
  opaque

  claim result.size == region.size

  live_bit_written(live_bit_written(copied(region, from, to, count), from, false), to, true)
}

pub spec fn slid_down(region: [u8], stretch: Stretch, address: Int, needed: Int) -> [u8] {
  count = size_of(region, address) - 8
  carved(
    moved(unlisted(region, stretch), address, stretch.start, count),
    carving_of(region, stretch, needed),
  )
}

// The plans for moving a block out of its stretch, each as it is when its turn comes.
pub spec data Move { source: Links, allocation: Carving, release: Carving }

pub spec fn move_for(region: [u8], stretch: Stretch, to: Int, needed: Int) -> Move {
  source = links_of(region, to).without(stretch.before).without(stretch.after)
  allocation = carving_from(region, to, needed).without_both(stretch).without(source)
  Move {
    source,
    allocation,
    release: carving_of(region, stretch, 0).without(source).after(allocation),
  }
}

pub spec fn moved_away(region: [u8], stretch: Stretch, address: Int, to: Int, needed: Int) -> [u8] {
  Move { source, allocation, release } = move_for(region, stretch, to, needed)
  edited =
    moved(unlinked(unlisted(region, stretch), source), address, to, size_of(region, address) - 8)
  carved(carved(edited, allocation), release)
}
