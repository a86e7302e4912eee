# Notes

## Open questions
Both are about a word that's wrong but has a good seal. That takes a forgery, or copying an old value
back to the same place, as when a student saves and restores eight bytes too many.
1. **Should every explanation name such a word?** Today a call other than `check` may follow it, and say
   that the bytes it points to were overwritten, though they weren't. `check` doesn't, but may name
   other words that now disagree. The alternative is to also name the words that led there. That would
   change `Damage`, which hosts match on, and add a second suspect to the message for a plain overrun.
2. **Should `free` and `resize` check a block's size against the live bits?** Today they believe a size
   that ends at a good header. So one old header can make them free a neighbor that's in use, and only
   `check` notices. The alternative costs a step for each 512 bytes of the block, where a free takes one.

## Rules that must always hold
1. Nothing that a student writes in the region, or asks for, crashes the host or makes it reach
   outside the region.
2. No call runs forever, or does more work than its allowance pays for. Whatever the region holds,
   allocating, freeing or resizing checks at most 3 words for each step that it's charged, plus 60. A
   word counts each time that it's checked.
3. A call that finds damage, or fails for any other reason, has written nothing.
4. A student who writes only inside their own blocks is never told that the heap is damaged.
5. In an undamaged heap, my blocks never overlap, and the allocator never changes what I put in them.
6. In an undamaged heap, I'm refused memory only if no free stretch is large enough, and all that I
   free can be used again.
7. When I've overwritten the bookkeeping, the explanation names bytes that I overwrote.
8. A separate project that adds the package as README.md says can build, and can make every call.

## Other rules
- Damage is a change to the allocator's own bytes. A wrong address, a second free, a full heap and a
  spent allowance each have their own error, and aren't damage.
- A call checks only the bookkeeping that it uses, and `check` looks at all of it.
- Forged bookkeeping that is consistent is believed. Rules 1 to 3 hold all the same.
- Freeing a block merges it with its free neighbors at once. Merges aren't put off for speed.
- A request for 0 bytes gets a real block, and resizing to 0 shrinks a block without freeing it.
- A block may have up to 40 more usable bytes than were asked for. Writing to them isn't damage, and
  nor is writing to the middle of a free block.
- A call that fails keeps the steps that it had already spent, but a move that can't be paid for in
  full isn't charged.
- A region that was never formatted is reported as damaged, at its first eight bytes. So is one that
  records a size too small for a heap.
- Damage isn't remembered. Later calls that don't use the damaged bytes still work.
- Rule 7 is about writes that break a seal. If one word is wrong but has a good seal, `check` calls no
  other word overwritten or impossible, given the steps to find out. Open question 1 has the rest.
- If `check` finds damage, and then runs out of steps while looking for its cause, it reports the damage.
