// Why the quick calls may reorder some writes, and leave others out.

import ./bits
import ./calls { released, stretch_around }
import ./effects { Links, Stretch, flipped, framed, is_link, linked, stocked, unlinked, unlisted }
import ./fields {
  class_bits_of, class_for, head_of, head_place, header_of, is_address, is_stocked, live_bits_of,
  next_of, previous_of, says_follows_free,
}
import ./memory { written }
import ./passes { can_enter, can_merge_down }

// The quick calls' way to put a block at the front of a list, which leaves the list's bit alone.
pub spec fn fronted(region: [u8], address: Int, class: Int, next: Int) -> [u8] {
  opaque

  claim result.size == region.size

  headed =
    written(written(written(region, head_place(class), address), address, next), address + 8, 0)
  if next == 0 { headed } else { written(headed, next + 8, address) }
}

pub proof fn the_head_may_come_first(region: [u8], address: Int, class: Int, next: Int) {
  require region.size <= 1 << 32,
    is_address(region.size, address),
    0 <= class < 128,
    is_link(region.size, next)

  spec quick = fronted(region, address, class, next)
  spec whole = if next == 0 { stocked(quick, class, true) } else { quick }
  claim whole == linked(region, address, class, next)

  memory.same_words_are_one_region(region, whole, linked(region, address, class, next))
}

// Whether this block heads its list.
pub spec fn is_front(region: [u8], links: Links) -> Bool {
  region.size <= 1 << 32
    and is_address(region.size, links.address)
    and links.fits(region.size)
    and links.previous == 0
    and is_stocked(region, links.class)
}

// The front of a list needn't be unlinked if another block takes its place. A header may be written
// at `header_at` in between.
pub proof fn a_front_may_be_replaced(
  region: [u8],
  gone: Links,
  header_at: Int,
  header: Int,
  address: Int,
  size: Int,
) {
  require is_front(region, gone), is_address(region.size, address), size >= 32
  require header_at < 0 or header_at >= 1064

  spec plain = framed(written(unlinked(region, gone), header_at, header), address, size)
  spec quick = framed(written(region, header_at, header), address, size)
  claim linked(plain, address, gone.class, gone.next)
    == fronted(quick, address, gone.class, gone.next)

  unfold unlinked(region, gone)
  unfold linked(plain, address, gone.class, gone.next)
  unfold fronted(quick, address, gone.class, gone.next)
  bits.setting_undoes_clearing(class_bits_of(region, gone.class), gone.class % 32)
  memory.same_words_are_one_region(
    region,
    linked(plain, address, gone.class, gone.next),
    fronted(quick, address, gone.class, gone.next),
  )
}

pub proof fn a_front_may_stay(region: [u8], address: Int, class: Int, next: Int) {
  require address > 0, next >= 0, head_of(region, class) == address
  require next_of(region, address) == next, previous_of(region, address) == 0
  require next == 0 or previous_of(region, next) == address
  claim fronted(region, address, class, next) == region

  memory.writing_a_word_again_changes_nothing(region, head_place(class))
  memory.writing_a_word_again_changes_nothing(region, address)
  memory.writing_a_word_again_changes_nothing(region, address + 8)
  memory.writing_a_word_again_changes_nothing(region, next + 8)
}

// The stretch becomes one free block, but the header after it is left for later.
pub spec fn merged(region: [u8], stretch: Stretch) -> [u8] {
  size = stretch.end - stretch.start
  next = stretch.after.bypass(stretch.before.bypass(head_of(region, class_for(size))))
  linked(
    framed(unlisted(region, stretch), stretch.start, size),
    stretch.start,
    class_for(size),
    next,
  )
}

// What each of the quick ways to free a block has checked and done.
pub spec fn is_merge(before: [u8], after: [u8], address: Int) -> Bool {
  stretch = stretch_around(before, address)
  can_merge_down(before, address)
    and can_enter(before, class_for(stretch.end - stretch.start))
    and after == merged(before, stretch)
    and live_bits_of(after, address) == live_bits_of(before, address)
}

pub proof fn releasing_is_merging(region: [u8], stretch: Stretch) {
  require stretch.start + 32 <= stretch.end

  spec header = header_of(region, stretch.end)
  claim released(region, stretch)
    == if says_follows_free(header) {
      merged(region, stretch)
    } else {
      written(merged(region, stretch), stretch.end - 8, flipped(header))
    }
}
