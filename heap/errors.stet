// Why a call fails, and how to say so to a student.

import ./layout { first_word_at, follows_free_flag, max_region_size, min_region_size, used_flag }

pub type Error =
  | damaged(Damage)
  // No free block has this many usable bytes. It's the largest Int if an array needs even more.
  | no_room(Int)
  | negative_size(Int)
  // No block that's in use has this address. It was freed already, or was never allocated.
  | not_allocated(Int)
  // The call needed more steps than were left. It can be made again with more.
  | out_of_allowance
  // The region isn't the size that it says it was formatted at, which is this. A guest that
  // forges the region's first word can cause this too.
  | region_resized(Int)
  // A region of this size is too small or too large to hold a heap.
  | bad_region_size(Size)

pub type Damage =
  // The word at this offset holds bytes that the allocator can't have put there.
  | overwritten(Size, Role, [u8; 8])
  // The word is well formed, but no heap in this region could have its value there.
  | impossible(Word)
  // Either word could be right, but not both.
  | contradiction(Word, Word)
  // The word says that a block in use has this address, but no block does.
  | phantom_block(Word, Int)
  // The list that starts at this word has the first number of blocks, and should have the second.
  | miscounted(Word, Int, Int)
  // In a strict heap, the guest wrote past the end of a block.
  | overrun(Overrun)

// The block's address and usable size, and the offset of the first byte of its guard that changed.
// If the block's asked size was destroyed, there's no size, and `at` is where that word starts. A
// write just before the next block can do that too.
pub data Overrun { address: Size, size: Size?, at: Size }

// What a word of bookkeeping is for.
pub table Role  | title: Str {
  region_size   | "the record of the region's size"
  class_bits    | "the record of which free lists have blocks"
  list_head     | "the start of a free list"
  live_bits     | "the record of which blocks are in use"
  header        | "a block's header"
  next_link     | "a free block's forward link"
  previous_link | "a free block's backward link"
  footer        | "a free block's footer"
  end_mark      | "the mark at the end of the heap"
  asked_size    | "the record of a block's size"
}

// Eight bytes of bookkeeping that start at the offset `at`, and their value without its mask.
pub data Word { at: Size, role: Role, value: u32 }

pub fn impossible(word: Word) -> Error { :damaged(:impossible(word)) }

pub fn contradiction(one: Word, other: Word) -> Error { :damaged(:contradiction(one, other)) }

Error is Shown {
  fn text(self) -> Text {
    match self {
      :damaged(damage) => "the heap is damaged: {damage}"
      :no_room(size) => "there's no room for a block of {size} bytes"
      :negative_size(size) => "a block can't have {size} bytes"
      :not_allocated(address) => "{address} isn't the address of a block that's in use"
      :out_of_allowance => "the allowance of work ran out"
      :region_resized(size) => {
        first_word = place(first_word_at, :region_size)
        causes = "Either it was resized, or {first_word} were overwritten"
        "the region isn't the {size} bytes that it says it was formatted as. {causes}"
      }
      :bad_region_size(size) =>
        "a heap needs from {min_region_size} to {max_region_size} bytes, and the region has {size}"
    }
  }
}

Damage is Shown {
  fn text(self) -> Text {
    match self {
      :overwritten(at, role, bytes) => {
        found = bytes.map(byte => byte.hex(2)).join(" ")
        "{place(at, role)} were overwritten, and now hold {found}{usual_cause(role)}"
      }
      :impossible(word) => "{testimony(word)}, which is impossible there"
      :contradiction(one, other) => "{testimony(one)}, but {testimony(other)}"
      :phantom_block(word, address) => "{testimony(word)}, but no block starts at {address}"
      :miscounted(head, listed, expected) => {
        blocks = listed.with_noun("block", "blocks")
        "{place(head.at, head.role)} lead to {blocks}, but the heap has {expected} for that list"
      }
      :overrun(overrun) => "{overrun}"
    }
  }
}

Overrun is Shown {
  fn text(self) -> Text {
    size = @size else {
      causes =
        "the block at {@address} was overrun, or there was a write just before the next block"
      return "{place(@at, :asked_size)} were overwritten. Either {causes}"
    }

    block = "the {size}-byte block at {@address}"
    "{block} was overrun at byte {@at}, which is index {@at - @address} of the block"
  }
}

fn place(at: Size, role: Role) -> Text { "bytes {at} to {at + 7} ({role.title})" }

fn testimony(word: Word) -> Text { "{place(word.at, word.role)} say {meaning(word)}" }

fn meaning(word: Word) -> Text {
  match word.role {
    :region_size => "that its last byte is at {word.value}"
    :class_bits => {
      classes = members(word.value, layout.first_class_in(word.at), 1)
      "that the lists with blocks are: {classes}"
    }
    :live_bits => {
      first = layout.first_address_in(word.at)
      addresses = members(word.value, first, layout.alignment)
      "that from {first} to {first + layout.live_span - 1} the blocks in use are: {addresses}"
    }
    :list_head => "that list {layout.class_headed_at(word.at)} starts at {target(word)}"
    :next_link => "that the next in its list is {target(word)}"
    :previous_link => "that the previous in its list is {target(word)}"
    :header | :end_mark => {
      state = if (word.value & used_flag) != 0 { "in use" } else { "free" }
      before = if (word.value & follows_free_flag) != 0 { "a" } else { "no" }
      size = word.value & ~(used_flag | follows_free_flag)
      "that {size} bytes are {state}, with {before} free block before them"
    }
    :footer => "that {word.value} bytes are free"
    :asked_size => "that {word.value} bytes were asked for"
  }
}

fn target(link: Word) -> Text {
  if link.value == 0 { "no block" } else { "block {link.value}" }
}

// Lists what the set bits stand for, where the lowest is `first` and each is `step` more.
fn members(bits: u32, first: Int, step: u8) -> Text {
  require first < 1 << 62

  if bits == 0 { return "none" }

  var found = List<Text>()
  for bit in 0..32 {
    if ((bits >> bit) & 1) != 0 { found.push("{first + bit * step}") }
  }

  found.join(", ")
}

fn usual_cause(role: Role) -> Str {
  match role {
    :region_size | :class_bits | :list_head => ". Look for a write through a null pointer"
    :live_bits => ". Look for a write through a stray pointer"
    :header | :end_mark | :asked_size =>
      ". Look for a write past the end of a block, or just before its start"
    :next_link | :previous_link | :footer =>
      ". Look for a write to a block that was freed, or outside a block that's in use"
  }
}
