// Checks all of a heap's bookkeeping, where other calls check only what they use.

import ../model/auditing { counted, has_seen, is_length, is_reached }
import ../model/costs { audit_words_paid_for, spent, words_checked, words_to_audit }
import ../model/fields { end_of }
import ../model/promises { is_sound }
import ../model/searching { is_walk, link_after }
import ../model/trails { is_trail, link_to }
import ./allowance { Allowance }
import ./blame
import ./blocks { Block, read_block, read_following }
import ./errors { Error, Word, impossible }
import ./guards
import ./kinds { Kind }
import ./layout {
  Class, class_count, class_of, first_block, is_block_address, is_region_size, live_span,
}
import ./lists
import ./live
import ./words { read_word }

// Bytes are counted as the guest sees them, without headers or guards. A free block counts as the
// largest request that it could serve, so `largest_free` is the most that one call could allocate,
// if there's a free block at all.
pub data Usage {
  used_blocks: Int = 0,
  used_bytes: Int = 0,
  free_blocks: Int = 0,
  free_bytes: Int = 0,
  largest_free: Int = 0,
}

pub fn run(region: [u8], kind: Kind, edit allowance: Allowance) -> Usage fails Error {
  require is_region_size(region.size)
  proved require if is_sound(region) { kind is :ordinary }
  claim words_checked() <= audit_words_paid_for(old allowance, allowance) + words_to_audit
  claim spent(old allowance, allowance) < region.size / 8
  claim if fails :out_of_allowance { allowance.steps_left == 0 }
  claim if is_sound(region) { succeeds or fails :out_of_allowance }
  claim spent(old allowance, allowance) >= 0

  (usage, free_counts) = check_blocks(region, kind, edit allowance)
  for class in 0..class_count {
    invariant words_checked() <= audit_words_paid_for(old allowance, allowance) + 1 + 2 * class
    invariant spent(old allowance, allowance)
      <= region.size / 32 + region.size / live_span + 1 + free_counts[..class].sum()

    prove free_counts[..class].sum() <= free_counts.sum()
    proof auditing.the_counts_are_lengths(region, free_counts, class)
    check_list(region, class, free_counts[class], edit allowance)
  }

  usage
}

// Walks the blocks in the order of their addresses, in step with the live bits. Returns the totals,
// and how many free blocks there are in each class.
fn check_blocks(region: [u8], kind: Kind, edit allowance: Allowance) -> (Usage, [Int; class_count])
    fails Error {
  require is_region_size(region.size)
  proved require if is_sound(region) { kind is :ordinary }
  claim words_checked() <= audit_words_paid_for(old allowance, allowance) + 1
  claim spent(old allowance, allowance)
    <= region.size / 32 + (if succeeds { 1 } else { 2 }) * (region.size / live_span + 1)
  claim if fails :out_of_allowance { allowance.steps_left == 0 }
  claim if succeeds {
    result.1.sum() <= region.size / 64 + 1 and every count in result.1 { count >= 0 }
  }

  claim if is_sound(region) {
    if succeeds {
      is_reached(region, end_of(region.size), result.1)
    } else {
      fails :out_of_allowance
    }
  }

  var usage = Usage {}, free_counts = [0; class_count]
  proof auditing.the_walk_starts(region, free_counts)
  var block = read_block(region, first_block(region.size))
  if block.follows_free() { fail impossible(block.header()) }

  // The last block whose address doesn't depend on a size, since it's the first or has a live bit.
  var anchor = block
  for start in 0..region.size by live_span {
    invariant is_on_course(region, block, usage, free_counts) and anchor.fits(region.size)
    invariant is_in_step(region, block, free_counts, start, 0)
    invariant spent(old allowance, allowance)
      == usage.used_blocks + usage.free_blocks + start / live_span

    // The steps so far have paid for every word but the first header.
    invariant words_checked() <= audit_words_paid_for(old allowance, allowance) + 1

    allowance.charge(1)
    var seen: u32 = 0
    while block.size() > 0 and block.address < start + live_span {
      invariant is_on_course(region, block, usage, free_counts) and anchor.fits(region.size)
      invariant is_in_step(region, block, free_counts, start, seen)
      invariant words_checked() <= audit_words_paid_for(old allowance, allowance)
      invariant spent(old allowance, allowance)
        == usage.used_blocks + usage.free_blocks + start / live_span + 1
      decreases allowance.steps_left

      allowance.charge(1)
      spec next_counts = counted(free_counts, block.bits)
      proof auditing.the_walk_goes_on(region, block.address, free_counts)
      proof auditing.a_live_bit_is_seen(region, start, block.address, block.end(), seen)
      live.check_block(region, block)
      if block.is_used() {
        size = guards.usable_size(region, block, kind) catch error {
          fail blame.reconsider(region, block, block, error, edit allowance)
        }

        usage.add_used(size)
        seen |= live.bit_for(block.address)
        anchor = block
      } else {
        usage.add_free(block.usable_size() - if kind is :strict { guards.overhead } else { 0 })
        free_counts[class_of(block.size())] += 1
      }

      prove free_counts == next_counts
      block = read_following(region, block) catch error {
        fail blame.reconsider(region, anchor, block, error, edit allowance)
      }
    }

    proof auditing.no_live_bit_is_left(region, start, block.address, free_counts, seen)
    live.check_no_others(region, start, seen)
  }

  prove block.size() == 0
  proof auditing.the_walk_ends(region, block.address, free_counts)
  (usage, free_counts)
}

// The walk is at a block or the end mark, and no total can overflow, since each is below its
// address. Free blocks never touch, so they make up no more than about half of the blocks.
spec fn is_on_course(region: [u8], block: Block, usage: Usage, free_counts: [Int]) -> Bool {
  (block.size() == 0 or block.fits(region.size))
    and usage.used_blocks >= 0
    and 0 <= usage.used_bytes <= block.address
    and 0 <= usage.free_blocks <= usage.free_bytes <= block.address
    and block.address <= region.size
    and (block.is_used() or not block.follows_free())
    and 32 * (usage.used_blocks + usage.free_blocks) <= block.address
    and usage.free_blocks <= usage.used_blocks + (if block.follows_free() { 1 } else { 0 })
    and free_counts.sum() == usage.free_blocks
    and every count in free_counts { 0 <= count <= block.address }
}

// The walk hasn't fallen behind the live bits from `start` on, and in a sound heap it has seen
// every live bit and counted every free block so far.
spec fn is_in_step(region: [u8], block: Block, free_counts: [Int], start: Int, seen: Int) -> Bool {
  block.is_in(region)
    and start % live_span == 0
    and (block.size() == 0 or block.address >= start)
    and if is_sound(region) {
      is_reached(region, block.address, free_counts)
        and has_seen(region, start, block.address, seen)
    }
}

// A list is sound if it has only real free blocks of its class, and as many as the walk found. It
// can't have one twice, since that block would have to link back to two places.
fn check_list(region: [u8], class: Class, expected: Int, edit allowance: Allowance) fails Error {
  require is_region_size(region.size)
  claim read_word.calls.size <= audit_words_paid_for(old allowance, allowance) + 2
  claim spent(old allowance, allowance) <= region.size / 16
  claim if fails :out_of_allowance { allowance.steps_left == 0 }
  claim if succeeds { spent(old allowance, allowance) == expected }
  claim if is_sound(region) and is_length(region, class, expected) {
    succeeds or fails :out_of_allowance
  }

  proof searching.a_walk_goes_on(region, class, [])
  head = lists.read_head(region, class)
  var link = head, from: u32 = 0, count = 0
  spec var trail = List<Int>()
  while link.value != 0 {
    invariant link.value == link_after(region, class, trail)
      and if is_sound(region) { is_walk(region, class, trail) }
    invariant is_trail(region, trail) and from == link_to(trail, count - 1)
    invariant count == trail.size
      and count == spent(old allowance, allowance)
      and count < region.size / 16

    allowance.charge(1)
    proof searching.a_walk_goes_on(region, class, trail)
    proof auditing.a_listed_block_is_real(region, link.value)
    block = read_real_block(region, link)
    _ = lists.check_member(region, link, block, from, class)
    spec trail = trail + [block.address]
    proof trails.a_trail_is_short(region, trail)

    count += 1
    from = u32(block.address)
    proof searching.a_walk_goes_on(region, class, trail)
    link = lists.read_next_link(region, block.address)
  }

  proof auditing.a_list_has_its_length(region, class, trail, expected)
  if count != expected { fail :damaged(:miscounted(head, count, expected)) }
}

// Reads the block that a link leads to. Every real header and footer has passed the walk by now, so
// if one fails here, it's the link that's wrong.
inline fn read_real_block(region: [u8], link: Word) -> Block fails Error {
  require is_region_size(region.size)

  if not is_block_address(region.size, link.value) { fail impossible(link) }

  {
    block = read_block(region, link.value)

    // A forgery inside another block would end at no real header, or at one with another footer.
    following = read_following(region, block)
    if following.size() > 0 { live.check_block(region, following) }
    block
  } catch _ {
    fail impossible(link)
  }
}

inline fn Usage.add_used(edit self, size: Int) {
  @used_blocks += 1
  @used_bytes += size
}

inline fn Usage.add_free(edit self, size: Int) {
  @free_blocks += 1
  @free_bytes += size
  @largest_free = max(@largest_free, size)
}
