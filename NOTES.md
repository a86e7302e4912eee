# Notes

## Open questions
None.

## Rules that must always hold
1. Nothing that a student writes in the region, or asks for, crashes the host or makes it reach
   outside the region.
2. No call runs forever, or does more work than its allowance pays for. Whatever the region holds,
   allocating, freeing or resizing checks at most 3 words for each step that it's charged, plus 60, or 75
   in a strict heap. A word counts each time that it's checked. The same goes for getting an array,
   which also clears at most 16 bytes for each step.
3. A call that finds damage, or fails for any other reason, has written nothing.
4. A student who writes only inside their own blocks is never told that the heap is damaged. Their blocks
   never overlap, no call changes what they put in them, and a listing gives exactly those blocks. In a
   strict heap, a block is just the bytes that were asked for.
5. In an undamaged heap, memory is refused only if no free stretch is large enough, and all that's freed
   can be used again.
6. Every usable byte of a new array is 0, whatever was there before.
7. When a student has overwritten the bookkeeping, the explanation names bytes that they overwrote. That
   includes a loop that runs past an array, and adds one number to, or flips the same bits of, the same byte
   of each 4-byte element. Calls that use what it changed name that, or the overrun block, except by rare
   chance.
8. In a strict heap, if a student changes any of the 8 bytes after a block, and nothing else outside their
   blocks, then freeing it, resizing it or checking the heap names that block. Writing 0 to 127, or 255,
   always changes such a byte.
9. Whatever the region holds, each listed block lies inside it, above the number given, so a listing always
   ends, even one that goes on past damage. If only blocks' headers, guards and asked sizes were
   overwritten, such a listing gives every untouched block in use, once and in order.
10. A separate project that adds the package as README.md says can build, and can make every call.
11. Undamaged heaps keep their addresses, sizes and steps from one version to the next. A region that an
    earlier version formatted either works as before, or is reported as a never formatted one is.

## Other rules
- `free` and `resize` believe a size that ends at a good header. So one old header can make them free a
  neighbor that's in use, and only `check` notices.
- A request for 0 bytes gets a real block, and resizing to 0 shrinks a block without freeing it.
- A call that fails keeps the steps that it had already spent, but moving a block or clearing an array
  isn't charged unless it can be paid for in full.
- An array that's refused, for its size or for damage, gets that error even if the allowance couldn't
  have paid to clear it.
- A region that was never formatted is reported as damaged, at its first eight bytes. So is one that
  records a size too small for a heap.
- Damage isn't remembered. Later calls that don't use the damaged bytes still work.
- Rule 7 is about writes that break a seal. A wrong word with a good seal takes a forgery, copying an old
  value back to the same place, or rare chance. `check` may then name other words that disagree with it, and
  other calls may follow it, and say that the bytes it points to were overwritten or overrun.
- If there's just one such word, `check` calls no other overwritten or impossible, given the steps to find
  out. The exception is a first word with the other kind of heap's seal. Every call then takes the heap to be
  of that kind, so `check` can blame a word that the student never wrote.
- `check` stops at the first damage that it meets, which isn't always the lowest. It goes through the blocks
  in the order of their addresses, and only then through the free lists. So a broken header hides a higher
  overrun, but an overrun hides a lower broken link.
- If `check` finds damage, and then runs out of steps while looking for its cause, it reports the damage.
- Resizing a block that was overrun reports the overrun, even if the new size would be refused.
- Any write that breaks a strict block's asked size is reported as that block's `:overrun`, even if it
  skipped the guard. A well-sealed size that suits the block is believed, so a wrong one can look like an
  overrun.
- A listing reads only the blocks in use, so it doesn't report damage to a free one.
