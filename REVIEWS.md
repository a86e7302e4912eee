# Reviews

## 2027-01-08, at f2abd0e
**No bug was found.**

### What was tried
All but the demo ran from a separate project, which added the package as README.md says.
- README.md's example, and the demo.
- 80 million random calls in 200,000 heaps of both kinds, in unaligned slices of a larger buffer, some with
  tight allowances. Each run went on through overruns, underruns and stray writes. Every report of damage
  named bytes that had been written, no failed call wrote anything, and no blocks overlapped or lost bytes.
  Each array was compared with `allocate`, and an undamaged heap's listing and `Usage` with the blocks held.
- 76 million checks with one word forged or put back.
- Each pair of 21 edge numbers, from the least Int to the largest, for `allocate_array` and `resize`.
- Regions of 4 GiB and just under, moving an array of 1 GiB, and a heap inside another heap's block.

### For the owner to decide
README.md or NOTES.md names each of these gaps, but they could hurt a user. The worst is first, and a
region has 65,536 bytes unless it says otherwise.
1. **One old header can cost a student another block's data, with no error.** In an ordinary heap, allocate
   56 and 24 bytes, and save bytes 2088 to 2095. Resize 2096 to 24, and allocate 24, which is at 2128. Put
   the saved bytes back. Freeing 2096 succeeds, and an array of 14 by 4 then clears the block at 2128, which
   is still in use. Only `check` notices. A strict heap refused the same free.
2. **`format` leaves a former guest's data.** "secret" was read back from a new block after formatting again.
   A host that reuses a region has to clear it, or one student can read another's work.
3. **Allocating in a full, fragmented heap can take quadratic time.** Fill 64 MiB with 55,792 blocks of 600
   bytes and as many of 504, with blocks of 24 between and after them. Free the 600s, and then the 504s.
   Allocating the 600s again took 65 s and 3.1 billion steps. It took 1 s in 16 MiB, and 4 ms in 1 MiB.
   It's all charged, so a shared allowance would stop it, but a new `for_any_call` for each call wouldn't.
4. **A strict heap misses some overruns every time.** Allocate two blocks of 1,776 bytes, and copy 1,777 from
   the first to the second. Freeing the second succeeds, as it does with sizes of 1,769 and 1,784. So
   README.md's "about once in 113 times" is an average over sizes. A write to the second half of element 2,
   in an array of 2 by 16, skips the guard and is missed too.
5. **A listing can't always go on from an overrun's address.** In a strict heap, allocate 10 bytes four times,
   and write 44 bytes at 2096. Listing from 0 reports the overrun, and from 2096 the next block's broken
   header. To find the other two blocks, the host has to work out 2144 for itself. After a short overrun,
   going on works, though no claim or test covers it.

### Where the notes say too much
Both answers are fair, so these are matters of wording.
- NOTES.md says that `check` stops at the first damage in the order of addresses. With a freed block's link
  broken at 2096, and an overrun at 2202, it reports the overrun.
- NOTES.md and README.md say that if one word is forged or put back, `check` calls no other impossible. That
  doesn't hold for a first word that changes the heap's kind. In an ordinary heap, allocate 24 bytes twice,
  free 2096, allocate 24 again, and copy in a strict heap's first word. `check` calls bytes 2112 to 2119
  impossible.

## 2027-01-08, a second review, at 96695b1
**Two bugs were found.** Both take a loop that runs past its array, and changes each value in place instead of
replacing it. Neither harms the host.

### Bugs
1. **A plain overrun can make `free` release blocks that are in use, and their data is then lost with no error.**
   - Input: in an ordinary heap of 512 MiB, get 70,000 arrays of 1,022 by 4, as rows of RGBA pixels, and fill
     them with 7. In the first row, add 16 to the last byte of each of 1,024 pixels, which is two too many.
     Free the second row, at 8,393,776. Then ask for an array of 250 by 1,048,576.
   - Right answer: the free reports damage at bytes 8,393,768 to 8,393,775, as it does if 15 is added. That's
     rule 7 of NOTES.md. Its exception for a wrong word with a good seal says that such a word "takes a
     forgery, or copying an old value back to the same place", and this student did neither.
   - What it did: both calls succeeded, and the new array cleared 63,999 rows that were in use. `check` noticed,
     but named only bytes 132,280 to 132,287, which the student never wrote.
   - A shorter input: in the same heap when new, get two arrays of 6 by 4, and change 8 pixels of the first in
     that way. `usable_size` and a listing give the second 268,435,480 bytes. Freeing it says that bytes
     276,825,192 to 276,825,199 were overwritten, though nobody wrote them.
2. **A strict heap doesn't name the block for some overruns that run straight through its guard.**
   - Input: in a strict heap of 65,536 bytes, get an array of 3 by 24, at 2096, as three triangles of six F32s.
     Negate each float of four triangles, which flips the top bit of every fourth byte from 2099 to 2191.
   - Right answer: an `:overrun` with the address 2096. README.md says that a write which runs on is still that
     block's overrun, and NOTES.md says the same of any write that breaks the record of its size.
   - What it did: `free`, `resize`, `usable_size`, `next_block` and `check` all said "bytes 2176 to 2183 (the
     record of a block's size) say that 2147483720 bytes were asked for, which is impossible there". The student
     isn't told of an overrun or a block, and the host has no address to go on listing from.
   - With arrays of 1 to 40 floats, and 1 to 12 too many negated, `free` didn't name the block in 300 of 480
     cases. Adding a multiple of 16 to each pixel's last byte does it too.

### What else was tried
- Other loops that overrun in place: adding to or XORing bytes, adding to or multiplying integers, running sums,
  reversing, sorting and shifting. Each one that changed a guard was reported as its block's overrun.
- 60 million calls of every kind, in 400,000 heaps with whole forged blocks that overlap real ones, and with old
  stretches copied back. None panicked, wrote outside the region, wrote and then failed, or left an array
  uncleared. Every error printed, and listings that went on past 55,379 overruns all ended.
- A development build, a plain one and a separate host's release gave the same answers, steps and bytes for
  3 million of those calls.
- Every region size from 1,136 to 39,999, in both kinds of heap. `largest_free` can be had and a byte more can't,
  `check` takes README.md's steps, and an array that's tried again with one more step each time comes out right.
- Growing one or two buffers by 8 bytes at a time, to 2 MiB, takes linear time.
- Rule 11: bench/classroom.stet gives the same answers as at 180ed15, before strict heaps, in about the same time.
  Both took 16 s here, where README.md has 5 s. `stet add` took 280 s, where it has two or three minutes.

### For the owner to decide
A region has 65,536 bytes.
1. **A write before one strict block is blamed on another.** Allocate 10 bytes, and an array of 4 by 4, at 2144.
   Write 0 to its element -3. Freeing the array succeeds, and the student is told that "the block at 2096 was
   overrun". NOTES.md allows this, but it sends them to the wrong code.
2. **An explanation's hint can be wrong.** In a new strict heap, get an array of 10 by 4, and write 1 to element
   16. The right bytes are named, with "Look for a write to a block that was freed", though none ever was.
3. **A second free isn't noticed once the address is used again,** which can be at the very next call. In either
   kind of heap, allocate 10 bytes, free them, and allocate 500. Freeing the old address frees the new block.
