// Why a call fails, and how to say so to a student.

pub type Error = damaged(Damage)

pub type Damage =
  // The word at this offset holds bytes that the allocator can't have put there.
  | overwritten(Size, Role, [u8; 8])

// What a word of bookkeeping is for.
pub table Role  | title: Str {
  region_size   | "the record of the region's size"
  class_bits    | "the record of which free lists have blocks"
  list_head     | "the start of a free list"
  live_bits     | "the record of which blocks are in use"
  header        | "a block's header"
  next_link     | "a free block's forward link"
  previous_link | "a free block's backward link"
  footer        | "a free block's footer"
  end_mark      | "the mark at the end of the heap"
}

// Eight bytes of bookkeeping that start at the offset `at`, and their value without its mask.
pub data Word { at: Size, role: Role, value: u32 }

Error is Shown {
  fn text(self) -> Text {
    match self {
      :damaged(damage) => "the heap is damaged: {damage}"
    }
  }
}

Damage is Shown {
  fn text(self) -> Text {
    match self {
      :overwritten(at, role, bytes) => {
        found = bytes.map(byte => byte.hex(2)).join(" ")
        "{place(at, role)} were overwritten, and now hold {found}{usual_cause(role)}"
      }
    }
  }
}

fn place(at: Size, role: Role) -> Text { "bytes {at} to {at + 7} ({role.title})" }

fn usual_cause(role: Role) -> Str {
  match role {
    :region_size | :class_bits | :list_head => ". Look for a write through a null pointer"
    :live_bits => ". Look for a write through a stray pointer"
    :header | :end_mark => ". Look for a write past the end of a block, or just before its start"
    :next_link | :previous_link | :footer => ". Look for a write to a block that was freed"
  }
}
