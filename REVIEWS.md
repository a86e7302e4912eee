# Reviews

## 2027-01-08, at f2abd0e
**No bug was found.**

### What was tried
All but the demo ran from a separate project, which added the package as README.md says.
- README.md's example, and the demo.
- 80 million random calls in 200,000 heaps of both kinds, in unaligned slices of a larger buffer, some with
  tight allowances. Each run went on through overruns, underruns and stray writes. Every report of damage
  named bytes that had been written, no failed call wrote anything, and no blocks overlapped or lost bytes.
  Each array was compared with `allocate`, and an undamaged heap's listing and `Usage` with the blocks held.
- 76 million checks with one word forged or put back.
- Each pair of 21 edge numbers, from the least Int to the largest, for `allocate_array` and `resize`.
- Regions of 4 GiB and just under, moving an array of 1 GiB, and a heap inside another heap's block.

### For the owner to decide
README.md or NOTES.md names each of these gaps, but they could hurt a user. The worst is first, and a
region has 65,536 bytes unless it says otherwise.
1. **One old header can cost a student another block's data, with no error.** In an ordinary heap, allocate
   56 and 24 bytes, and save bytes 2088 to 2095. Resize 2096 to 24, and allocate 24, which is at 2128. Put
   the saved bytes back. Freeing 2096 succeeds, and an array of 14 by 4 then clears the block at 2128, which
   is still in use. Only `check` notices. A strict heap refused the same free.
2. **`format` leaves a former guest's data.** "secret" was read back from a new block after formatting again.
   A host that reuses a region has to clear it, or one student can read another's work.
3. **Allocating in a full, fragmented heap can take quadratic time.** Fill 64 MiB with 55,792 blocks of 600
   bytes and as many of 504, with blocks of 24 between and after them. Free the 600s, and then the 504s.
   Allocating the 600s again took 65 s and 3.1 billion steps. It took 1 s in 16 MiB, and 4 ms in 1 MiB.
   It's all charged, so a shared allowance would stop it, but a new `for_any_call` for each call wouldn't.
4. **A strict heap misses some overruns every time.** Allocate two blocks of 1,776 bytes, and copy 1,777 from
   the first to the second. Freeing the second succeeds, as it does with sizes of 1,769 and 1,784. So
   README.md's "about once in 113 times" is an average over sizes. A write to the second half of element 2,
   in an array of 2 by 16, skips the guard and is missed too.
5. **A listing can't always go on from an overrun's address.** In a strict heap, allocate 10 bytes four times,
   and write 44 bytes at 2096. Listing from 0 reports the overrun, and from 2096 the next block's broken
   header. To find the other two blocks, the host has to work out 2144 for itself. After a short overrun,
   going on works, though no claim or test covers it.

### Where the notes say too much
Both answers are fair, so these are matters of wording.
- NOTES.md says that `check` stops at the first damage in the order of addresses. With a freed block's link
  broken at 2096, and an overrun at 2202, it reports the overrun.
- NOTES.md and README.md say that if one word is forged or put back, `check` calls no other impossible. That
  doesn't hold for a first word that changes the heap's kind. In an ordinary heap, allocate 24 bytes twice,
  free 2096, allocate 24 again, and copy in a strict heap's first word. `check` calls bytes 2112 to 2119
  impossible.
