// The free lists. Each class of sizes has a doubly linked list, and a bit that says whether the
// list has any blocks. A link is a block's address, or 0 for none. It's only believed if the block
// that it leads to is free and links back.

import ../model/calls { front_fit, has_front }
import ../model/costs { spent, words_paid_for, words_to_find_a_front }
import ../model/effects { Links, is_link, linked, links_of, unlinked }
import ../model/fields { class_for, head_of, is_stocked, next_of, previous_of, size_in, size_of }
import ../model/formatting { has_empty_lists }
import ../model/memory { word_at }
import ../model/passes {
  can_enter, can_follow, has_head, links_backward, links_forward, lowest_class,
}
import ../model/promises { is_sound }
import ../model/searching { is_free_block, is_too_large, is_walk }
import ../model/trails { is_trail, link_to }
import ./allowance { Allowance }
import ./blocks { Block, read_block }
import ./errors { Error, Word, contradiction, impossible }
import ./layout {
  Class, Offset, bits_per_word, class_bits_at, class_count, class_of, is_block_address,
  is_region_size, list_head_at, max_region_size, min_block_size, used_flag, word_size,
}
import ./words { read_word, write_bit, write_word }

// A free block whose backward link has been checked.
pub data Listed { block: Block, class: Class, previous: u32 }

// A free block whose links have both been checked, so that it's ready to leave its list.
pub data Removal { address: Offset, class: Class, previous: u32, next: u32 }

// A place at the front of a list, which has been checked and is ready for a block.
pub data Entry { address: Offset, size: u32, class: Class, next: u32 }

// These say that the words which a plan would read or write are inside a region this large.
pub fn Listed.fits(self, region_size: Offset) -> Bool {
  @block.fits(region_size) and not @block.is_used() and link_fits(@previous, region_size)
}

pub fn Removal.fits(self, region_size: Offset) -> Bool {
  link_fits(@previous, region_size) and link_fits(@next, region_size)
}

pub fn Entry.fits(self, region_size: Offset) -> Bool {
  word_size <= @address <= region_size - @size
    and @size >= min_block_size
    and link_fits(@next, region_size)
}

fn link_fits(link: u32, region_size: Offset) -> Bool { link <= region_size - min_block_size }

// Whether this is what the region says of the block.
pub spec fn Listed.is_in(self, region: [u8]) -> Bool {
  @block.is_in(region)
    and @class == class_for(size_in(@block.bits))
    and @previous == previous_of(region, @block.address)
}

pub spec fn Listed.is_free_in(self, region: [u8]) -> Bool {
  @is_in(region) and @block.bits % 16 == 0 and is_link(region.size, @previous)
}

pub spec fn Removal.links(self) -> Links {
  Links { address: @address, class: @class, previous: @previous, next: @next }
}

pub fn clear(edit region: [u8]) {
  require is_region_size(region.size)
  claim has_empty_lists(region, class_count) and word_at(region, 0) == word_at(old region, 0)

  for class in 0..class_count {
    write_word(edit region, class_bits_at(class), 0)
    write_word(edit region, list_head_at(class), 0)
  }
}

// Finds a free block of at least this size, if there is one.
pub inline fn find(region: [u8], size: u32, edit allowance: Allowance) -> Listed? fails Error {
  require is_region_size(region.size)
  claim if succeeds and result is some(found) {
    found.fits(region.size) and found.block.size() >= size
  }

  claim read_word.calls.size <= words_paid_for(old allowance, allowance) + 2 * words_to_find_a_front
  claim if succeeds and result is some(found) { found.is_free_in(region) }

  claim if front_fit(region, size) != 0 {
    succeeds
      and result is some(found)
      and found.block.address == front_fit(region, size)
      and spent(old allowance, allowance) == 0
  }

  claim if size < layout.exact_class_limit and size % 16 == 0 {
    not fails :out_of_allowance and spent(old allowance, allowance) == 0
  }

  claim 0 <= spent(old allowance, allowance) < region.size / 16
  claim if fails :out_of_allowance { allowance.steps_left == 0 }
  claim if is_sound(region) and not fails :out_of_allowance {
    succeeds
      and if result is some(found) {
        is_free_block(region, found.block.address)
      } else {
        is_too_large(region, size)
      }
  }

  proof searching.a_stocked_list_has_a_front(region, class_for(size))
  proof searching.nothing_was_missed(region, size, [])
  class = try lowest_with_blocks(region, class_of(size))
  first = follow(region, read_head(region, class), 0, class)
  if first.block.size() >= size { first } else { find_beyond(region, first, size, edit allowance) }
}

// `first` heads the list for `size`, but is too small. Any block of a higher class will do, so the
// rest of its list is only searched as a last resort.
fn find_beyond(region: [u8], first: Listed, size: u32, edit allowance: Allowance) -> Listed?
    fails Error {
  require is_region_size(region.size), first.fits(region.size), first.class >= class_of(size)
  proved require first.is_in(region), first.previous == 0
  proved require first.class == lowest_class(region, class_for(size))
  proved require first.block.address == head_of(region, first.class), first.block.size() < size
  claim if succeeds and result is some(found) {
    found.fits(region.size) and found.block.size() >= size
  }

  claim read_word.calls.size <= words_paid_for(old allowance, allowance) + words_to_find_a_front
  claim if succeeds and result is some(found) { found.is_free_in(region) }

  claim if has_front(region, lowest_class(region, first.class + 1)) {
    succeeds
      and result is some(found)
      and found.block.address == head_of(region, lowest_class(region, first.class + 1))
      and spent(old allowance, allowance) == 0
  }

  claim 0 <= spent(old allowance, allowance) < region.size / 16
  claim if fails :out_of_allowance { allowance.steps_left == 0 }
  claim if is_sound(region) and not fails :out_of_allowance {
    succeeds
      and if result is some(found) {
        is_free_block(region, found.block.address)
      } else {
        is_too_large(region, size)
      }
  }

  proof searching.a_stocked_list_has_a_front(region, class_for(size))
  proof searching.a_stocked_list_has_a_front(region, first.class + 1)
  if lowest_with_blocks(region, first.class + 1) is some(higher) {
    larger = follow(region, read_head(region, higher), 0, higher)
    proof layout.higher_class_is_larger(larger.block.size(), size)
    return larger
  }

  var listed = first
  spec var trail: List<Int> = [first.block.address]
  while listed.block.size() < size {
    // Each step pays for a block that links back to the last, so no block is paid for twice.
    invariant is_trail(region, trail) and trail.size == spent(old allowance, allowance) + 1
    invariant trail.size < region.size / 16
      and link_to(trail, trail.size - 1) == listed.block.address
    invariant listed == first or listed.is_free_in(region)
    invariant if is_sound(region) {
      is_walk(region, first.class, trail) and is_free_block(region, listed.block.address)
    }

    invariant every index in 0..trail.size - 1 { size_of(region, trail[index]) < size }

    proof searching.a_walk_goes_on(region, first.class, trail)
    proof searching.nothing_was_missed(region, size, trail)
    link = read_next_link(region, listed.block.address)
    if link.value == 0 { return none }
    allowance.charge(1)
    listed = follow(region, link, u32(listed.block.address), first.class)
    spec trail = trail + [listed.block.address]
    proof trails.a_trail_is_short(region, trail)
  }

  listed
}

// Returns the first class, from `lowest` on, whose bit says that it has blocks.
inline fn lowest_with_blocks(region: [u8], lowest: Int) -> Class? fails Error {
  require is_region_size(region.size), lowest >= 0
  claim if fails { fails :damaged(_) }
  claim if succeeds and result is some(found) { found >= lowest }
  claim read_word.calls.size <= 4
  claim succeeds
    == (lowest_class(region, lowest) == class_count
      or is_stocked(region, lowest_class(region, lowest)))
  claim if succeeds {
    (if result is some(found) { Int(found) } else { class_count }) == lowest_class(region, lowest)
  }

  var class = lowest
  while class < class_count {
    invariant class >= lowest and read_word.calls.size <= min(class / bits_per_word, 4)
    decreases 4 - class / bits_per_word

    proof passes.a_word_is_searched(region, class)
    bits = read_word(region, class_bits_at(class), :class_bits).value >> (class % bits_per_word)
    if bits != 0 { return class + bits.trailing_zeros() }
    class = (class / bits_per_word + 1) * bits_per_word
  }

  none
}

// Goes forward through a class's list, by a link from the block at `from`, or from the head if
// that's 0.
pub inline fn follow(region: [u8], link: Word, from: u32, class: Class) -> Listed fails Error {
  require is_region_size(region.size), link_fits(from, region.size)
  claim if fails { fails :damaged(_) }
  claim if succeeds {
    result.fits(region.size) and class_of(result.block.size()) == class
  }

  claim succeeds == can_follow(region, link.value, from, class)
  claim if succeeds { result.block.address == link.value and result.is_in(region) }

  if not is_block_address(region.size, link.value) { fail impossible(link) }

  check_member(region, link, read_block(region, link.value), from, class)
}

// Checks that the block which such a link leads to belongs in the list, and links back.
pub inline fn check_member(
  region: [u8],
  link: Word,
  block: Block,
  from: u32,
  class: Class,
) -> Listed fails Error {
  require is_region_size(region.size), block.fits(region.size), block.address == link.value

  if block.is_used() or class_of(block.size()) != class { fail contradiction(link, block.header()) }
  check_links_back(region, link, from)
  Listed { block, class, previous: from }
}

// Checks that a free block which was found by its address is in its list.
pub inline fn locate(region: [u8], block: Block) -> Listed fails Error {
  require is_region_size(region.size), block.fits(region.size)
  claim if fails { fails :damaged(_) }
  claim succeeds == links_backward(region, block.address, class_for(block.size()))
  claim if succeeds and block.is_in(region) { result.block == block and result.is_in(region) }

  class = class_of(block.size())
  previous = read_word(region, previous_link_at(block.address), :previous_link)
  forward = if previous.value == 0 {
    read_head(region, class)
  } else {
    check_leads_to_free(region, previous)
    read_next_link(region, previous.value)
  }

  if forward.value != block.address { fail contradiction(previous, forward) }
  Listed { block, class, previous: previous.value }
}

// Checks the rest of the words that removing a block from its list would change.
pub inline fn plan_removal(region: [u8], listed: Listed) -> Removal fails Error {
  require is_region_size(region.size), listed.fits(region.size)
  claim if fails { fails :damaged(_) }
  claim if succeeds {
    result.fits(region.size) and result.address == listed.block.address
  }

  claim succeeds
    == links_forward(region, next_of(region, listed.block.address), listed.block.address)
  claim if succeeds and listed.is_in(region) and not listed.block.follows_free() {
    result.links() == links_of(region, listed.block.address)
  }

  address = listed.block.address
  next = read_next_link(region, address)
  check_forward(region, next, u32(address))
  Removal { address, class: listed.class, previous: listed.previous, next: next.value }
}

// The same removal, once `gone` has left its list. Nothing is read after the first write, so a plan
// has to allow for its own earlier changes.
pub inline fn Removal.without(self, gone: Removal) -> Removal {
  previous = if @previous == gone.address { gone.previous } else { @previous }
  Removal { ..self, previous, next: if @next == gone.address { gone.next } else { @next } }
}

pub inline fn remove(edit region: [u8], gone: Removal) {
  require is_region_size(region.size), gone.fits(region.size)
  claim if gone.address != 0 and gone.links().fits(region.size) {
    region == unlinked(old region, gone.links())
  }

  if gone.next != 0 {
    write_word(edit region, previous_link_at(gone.next), gone.previous)
  }

  if gone.previous != 0 {
    write_word(edit region, next_link_at(gone.previous), gone.next)
    return
  }

  write_word(edit region, list_head_at(gone.class), gone.next)
  if gone.next == 0 {
    write_bit(edit region, class_bits_at(gone.class), class_bit(gone.class), false)
  }
}

pub inline fn plan_entry(region: [u8], address: Offset, size: u32) -> Entry fails Error {
  require is_region_size(region.size)
  claim if fails { fails :damaged(_) }
  claim succeeds == can_enter(region, class_for(size))

  class = class_of(size)
  head = read_head(region, class)
  check_forward(region, head, 0)
  Entry { address, size, class, next: head.value }
}

// The same place, once `gone` has left its list.
pub inline fn Entry.without(self, gone: Removal) -> Entry {
  Entry { ..self, next: if @next == gone.address { gone.next } else { @next } }
}

// The same place, once `earlier` has been inserted.
pub inline fn Entry.after(self, earlier: Entry) -> Entry {
  require earlier.address < max_region_size

  if @class == earlier.class { Entry { ..self, next: u32(earlier.address) } } else { self }
}

pub inline fn insert(edit region: [u8], entry: Entry) {
  require is_region_size(region.size), entry.fits(region.size)
  claim if entry.address % 16 == 0 and entry.next % 16 == 0 {
    region == linked(old region, entry.address, entry.class, entry.next)
  }

  write_word(edit region, next_link_at(entry.address), entry.next)
  write_word(edit region, previous_link_at(entry.address), 0)
  write_word(edit region, list_head_at(entry.class), u32(entry.address))
  if entry.next == 0 {
    write_bit(edit region, class_bits_at(entry.class), class_bit(entry.class), true)
  } else {
    write_word(edit region, previous_link_at(entry.next), u32(entry.address))
  }
}

// Reads the start of a list, and checks it against the list's bit.
pub inline fn read_head(region: [u8], class: Class) -> Word fails Error {
  require is_region_size(region.size)
  claim if fails { fails :damaged(_) }
  claim succeeds == has_head(region, class)
  claim if succeeds { result.value == head_of(region, class) }

  bits = read_word(region, class_bits_at(class), :class_bits)
  head = read_word(region, list_head_at(class), :list_head)
  if ((bits.value & class_bit(class)) == 0) != (head.value == 0) { fail contradiction(bits, head) }
  head
}

pub inline fn read_next_link(region: [u8], address: Offset) -> Word fails Error {
  require address + min_block_size <= region.size

  read_word(region, next_link_at(address), :next_link)
}

// Checks a link from the block at `from`, or from a list's head if that's 0.
inline fn check_forward(region: [u8], link: Word, from: u32) fails Error {
  if link.value == 0 { return }

  check_leads_to_free(region, link)
  check_links_back(region, link, from)
}

inline fn check_links_back(region: [u8], link: Word, from: u32) fails Error {
  back = read_word(region, previous_link_at(link.value), :previous_link)
  if back.value != from { fail contradiction(link, back) }
}

inline fn check_leads_to_free(region: [u8], link: Word) fails Error {
  if not is_block_address(region.size, link.value) { fail impossible(link) }
  header = read_word(region, Int(link.value) - word_size, :header)
  if (header.value & used_flag) != 0 { fail contradiction(link, header) }
}

inline fn class_bit(class: Class) -> u32 { u32(1) << (class % bits_per_word) }

inline fn next_link_at(address: Offset) -> Int { address }

inline fn previous_link_at(address: Offset) -> Int { address + word_size }
