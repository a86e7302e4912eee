// Names for what a region's words say, whether or not that's true. Each is -1 if its word is
// broken. The offsets are written out, so a change to heap/layout.stet's map has to be made here
// too.

import ../heap/layout { class_of }
import ./bits { is_bit_set }
import ./memory { word_at }

// The address of the first block. The tables, and then its header, come before it.
pub spec fn start_of(region_size: Int) -> Int {
  (1064 + (region_size + 511) / 512 * 8 + 8 + 15) / 16 * 16
}

// The address of the end mark.
pub spec fn end_of(region_size: Int) -> Int { region_size / 16 * 16 }

// The end of the addresses that have live bits. The last word's may go past the region's end.
pub spec fn covered_end(region_size: Int) -> Int { (region_size + 511) / 512 * 512 }

pub spec fn is_address(region_size: Int, address: Int) -> Bool {
  start_of(region_size) <= address <= region_size - 32 and address % 16 == 0
}

pub spec fn class_for(size: Int) -> Int {
  opaque

  claim 0 <= result < 128

  if 0 <= size < 1 << 32 { class_of(u32(size)) } else { 0 }
}

pub proof fn classes_rise_with_size(smaller: Int, larger: Int) {
  claim if 0 <= smaller <= larger < 1 << 32 { class_for(smaller) <= class_for(larger) }

  if 0 <= smaller <= larger < 1 << 32 { layout.higher_class_is_larger(u32(smaller), u32(larger)) }
}

pub proof fn half_as_much_again_is_a_higher_class(smaller: Int, larger: Int) {
  require smaller >= 512, 3 * smaller <= 2 * larger, larger < 1 << 32
  claim class_for(smaller) < class_for(larger)
}

// The size of the block that a request needs.
pub spec fn needed_for(size: Int) -> Int { max((size + 8 + 15) / 16 * 16, 32) }

pub inline spec fn header_of(region: [u8], address: Int) -> Int { word_at(region, address - 8) }

pub inline spec fn size_in(header: Int) -> Int { header / 4 * 4 }

pub inline spec fn says_used(header: Int) -> Bool { header % 2 == 1 }

pub inline spec fn says_follows_free(header: Int) -> Bool { header % 4 >= 2 }

pub inline spec fn size_of(region: [u8], address: Int) -> Int {
  size_in(header_of(region, address))
}

// The footer of the free block that ends at this address.
pub inline spec fn footer_before(region: [u8], address: Int) -> Int {
  word_at(region, address - 16)
}

pub inline spec fn next_of(region: [u8], address: Int) -> Int { word_at(region, address) }

pub inline spec fn previous_of(region: [u8], address: Int) -> Int { word_at(region, address + 8) }

pub inline spec fn head_place(class: Int) -> Int { 40 + class * 8 }

pub inline spec fn class_bits_place(class: Int) -> Int { 8 + class / 32 * 8 }

pub inline spec fn live_bits_place(address: Int) -> Int { 1064 + address / 512 * 8 }

pub spec fn head_of(region: [u8], class: Int) -> Int { word_at(region, head_place(class)) }

pub spec fn class_bits_of(region: [u8], class: Int) -> Int {
  word_at(region, class_bits_place(class))
}

pub spec fn is_stocked(region: [u8], class: Int) -> Bool {
  is_bit_set(class_bits_of(region, class), class % 32)
}

pub spec fn live_bits_of(region: [u8], address: Int) -> Int {
  word_at(region, live_bits_place(address))
}

// There are four ways to ask about a live bit. They agree if its word has a good seal, and the
// address is aligned and inside the region. Otherwise:
// - `is_live` is false if the seal is broken. An unaligned address has the bit of the one below.
// - `promises.is_in_use` is also false of an address that's unaligned or outside the region.
// - `passes.has_sealed_live_bit` takes the value to expect, and is false of both if the seal is
//   broken. So only it can say that a bit is known to be clear.
// - `live.is_live_unchecked` ignores the seal, so it can say what a call leaves in any region.
pub spec fn is_live(region: [u8], address: Int) -> Bool {
  is_bit_set(live_bits_of(region, address), address / 16 % 32)
}
