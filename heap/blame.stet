// A second opinion for `check`. If its walk comes to a bad header, footer or guard, either that
// was overwritten, or a wrong size led the walk to bytes that were never bookkeeping. The live bits
// tell which, since they say where the next block in use is without relying on any size.

import ../model/costs { spent }
import ./allowance { Allowance }
import ./blocks { Block, read_boundary, read_footer }
import ./errors { Error, contradiction }
import ./layout { alignment, is_region_size }
import ./live
import ./words { read_word }

// The error to report, when reading `block`'s guard or what follows it has failed with `first`.
// `anchor` is the last block whose address is certain: `block`, or the block in use before it.
//
// `first` stands if the next block's words are damaged too, or if the allowance runs out.
pub fn reconsider(
  region: [u8],
  anchor: Block,
  block: Block,
  first: Error,
  edit allowance: Allowance,
) -> Error {
  require is_region_size(region.size), anchor.fits(region.size), block.fits(region.size)
  claim read_word.calls.size <= spent(old allowance, allowance) + 2
  claim 0 <= spent(old allowance, allowance) <= region.size / 512 + 1
  claim if first is :damaged(_) { result is :damaged(_) }

  if first is not :damaged(:overwritten(_, _, _) | :impossible(_) | :overrun(_)) { return first }

  second = find_wrong_size(region, anchor, block, edit allowance) catch _ { return first }
  second else first
}

// Works back from the next block in use, and compares what that says with the two blocks' sizes.
fn find_wrong_size(region: [u8], anchor: Block, block: Block, edit allowance: Allowance) -> Error?
    fails Error {
  require is_region_size(region.size), anchor.fits(region.size), block.fits(region.size)

  allowance.charge(1)
  next = read_boundary(region, live.first_from(region, anchor.address + alignment, edit allowance))

  // The size is right, so it's the guard that was changed.
  if anchor.is_used() and anchor.end() == next.address and not next.follows_free() { return none }

  // With nothing between them, a right size would have led to this header, which is good.
  if not next.follows_free() { return contradiction(anchor.header(), next.header()) }

  footer = read_footer(region, next.address)
  if anchor.is_used() and anchor.end() + footer.value != next.address {
    contradiction(anchor.header(), footer)
  } else if not block.is_used() and block.end() != next.address {
    contradiction(block.header(), footer)
  } else {
    none
  }
}
