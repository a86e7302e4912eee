# Notes

## Open questions
None.

## Rules that must always hold
1. Nothing that a student writes in the region, or asks for, crashes the host or makes it reach
   outside the region.
2. No call runs forever, or does more work than its allowance pays for. Whatever the region holds,
   allocating, freeing or resizing checks at most 3 words for each step that it's charged, plus 60, or 75
   in a strict heap. A word counts each time that it's checked. The same goes for getting an array,
   which also clears at most 16 bytes for each step.
3. A call that finds damage, or fails for any other reason, has written nothing.
4. A student who writes only inside their own blocks is never told that the heap is damaged, and a
   listing gives exactly their blocks. In a strict heap, a block is just the bytes that were asked for.
5. In an undamaged heap, my blocks never overlap, and the allocator never changes what I put in them.
6. In an undamaged heap, I'm refused memory only if no free stretch is large enough, and all that I
   free can be used again.
7. When I've overwritten the bookkeeping, the explanation names bytes that I overwrote.
8. A separate project that adds the package as README.md says can build, and can make every call.
9. In a strict heap, if I change any of the 8 bytes after my block, and nothing else outside my blocks,
   then freeing it, resizing it or checking the heap names that block, and writes nothing. Writing 0 to
   127, or 255, always changes such a byte.
10. Whatever the region holds, each listed block lies inside it, above the number given, so a listing
    always ends, even one that goes on past damage.
11. Undamaged heaps keep their addresses, sizes and steps from one version to the next. A region that an
    earlier version formatted either works as before, or is reported as a never formatted one is.
12. Every usable byte of my new array is 0, whatever was there before.
13. In an undamaged heap, getting an array leaves my other blocks as they were, and leaves the heap
    undamaged.
14. If my loop runs past my array, and adds one number to, or flips the same bits of, the same byte of each
    4-byte element, then calls that use the changed bookkeeping name it, or my overrun block, and write
    nothing, except by rare chance.
15. If only blocks' headers, guards and records of size were overwritten, a listing that goes on past damage
    gives every untouched block in use, once and in order.

## Other rules
- Damage is a change to the allocator's own bytes. A wrong address, a second free, a full heap and a
  spent allowance each have their own error, and aren't damage.
- A call checks only the bookkeeping that it uses, and `check` looks at all of it.
- Forged bookkeeping that is consistent is believed. Rules 1 to 3 hold all the same.
- Freeing a block merges it with its free neighbors at once. Merges aren't put off for speed.
- A request for 0 bytes gets a real block, and resizing to 0 shrinks a block without freeing it.
- In an ordinary heap, a block may have up to 40 more usable bytes than were asked for, and writing to
  them isn't damage. In either kind, nor is writing to the middle of a free block.
- A call that fails keeps the steps that it had already spent, but moving a block or clearing an array
  isn't charged unless it can be paid for in full.
- An array that's refused, for its size or for damage, gets that error even if the allowance couldn't
  have paid to clear it.
- A region that was never formatted is reported as damaged, at its first eight bytes. So is one that
  records a size too small for a heap.
- Damage isn't remembered. Later calls that don't use the damaged bytes still work.
- Rule 7 is about writes that break a seal. If one word is wrong but has a good seal, `check` calls no
  other word overwritten or impossible, given the steps to find out, but may name other words that now
  disagree. Other calls may follow it, and say that the bytes it points to were overwritten or overrun.
  Such a word takes a forgery, copying an old value back to the same place, or rare chance.
- `free` and `resize` believe a size that ends at a good header, so that freeing stays one step. So one old
  header can make them free a neighbor that's in use, and only `check` notices.
- If `check` finds damage, and then runs out of steps while looking for its cause, it reports the damage.
- Resizing a block that was overrun reports the overrun, even if the new size would be refused.
- Any write that breaks the record of a strict block's size is reported as that block's `:overrun`, even if it
  skipped the guard. A well-sealed size that suits the block is believed, so a wrong one can look like an overrun.
- `check` stops at the first damage in the order of addresses, so a broken header hides a higher overrun.
- A listing reads only the blocks in use, so it doesn't report damage to a free one.
- A heap's kind is in the seal of its first eight bytes, so a guest that forges them can change it.
