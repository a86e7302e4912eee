// Sizes and their classes, as in heap/layout.stet, but mostly from tables.

import ../heap/layout { alignment, class_count, min_block_size, word_size }
import ../model/fields { class_for, needed_for }

pub type Class = u32 where it < class_count

// The classes below this have one size each.
pub const exact_classes = layout.exact_class_limit / alignment

const tabled_sizes = 1024

const classes: [u8; tabled_sizes] = class_table()

// The smallest size in each class, and in the one after the last.
const floors: [Int; class_count + 1] = floor_table()

fn class_table() -> [u8; tabled_sizes] {
  var found = [u8(0); tabled_sizes]
  for index in 0..tabled_sizes { found[index] = u8(layout.class_of(u32(index * alignment))) }
  found
}

fn floor_table() -> [Int; class_count + 1] {
  var found = [0; class_count + 1]
  for class in 0..=class_count {
    found[class] = if class < exact_classes {
      class * alignment
    } else {
      (4 + class % 4) << (class / 4 - 1)
    }
  }

  found
}

pub inline fn class_of(size: u32) -> Class {
  claim result == class_for(size)

  if size < tabled_sizes * alignment { return classes[size / alignment] }

  // Shifted this far, a size is 4 more than its quarter.
  shift = u32(size.bit_width() - 3)
  shift * 4 + 4 + ((size >> shift) & 3)
}

pub inline fn reaches(size: u32, class: Class) -> Bool {
  claim result == (class_for(size) >= class)

  size >= floors[class]
}

pub inline fn outgrows(size: u32, class: Class) -> Bool {
  claim result == (class_for(size) > class)

  size >= floors[Int(class) + 1]
}

pub inline fn is_in(size: u32, class: Class) -> Bool {
  reaches(size, class) and not outgrows(size, class)
}

pub inline fn block_size_for(usable: u32) -> u32 {
  require usable <= layout.max_region_size - min_block_size
  claim result == needed_for(usable)

  max((usable + (word_size + alignment - 1)) / alignment * alignment, min_block_size)
}
