# guestheap
An allocator for a sandbox's host. It keeps all of its bookkeeping inside the guest's own memory, and
stays safe and bounded however the guest scribbles over it. When it finds damage, it stops before
writing anything, and says which bytes are wrong.

Add it with `stet add PATH/TO/THIS/FOLDER sandbox/guestheap`, and then:

```stet
import sandbox/guestheap { Allowance }

fn main() {
  var region = List.filled(65_536, u8(0))  // The guest can write to any of this.
  guestheap.format(edit region)

  var allowance = Allowance(1000)  // The steps of work that the guest may cause.
  name = guestheap.allocate(edit region, 24, edit allowance)
  region[name..name + 28].fill('A')  // The guest writes four bytes too many.

  guestheap.free(edit region, name, edit allowance) catch error { Console.print("{error}") }
}
```

It prints this, as one line:

    the heap is damaged: bytes 2120 to 2127 (a block's header) were overwritten, and now hold
    41 41 41 41 1b b8 34 1f. Look for a write past the end of a block, or just before its start

Adding the package takes two or three minutes the first time, while stet proves that it can't panic.

demo/main.stet is a fuller host, which serves eight students' programs, and lists their leaks past any damage.
Build it with `stet build demo/main.stet -o tmp/demo`, and run `tmp/demo`.

## Calls
An address is an offset into the region. Sizes and addresses can come straight from the guest. Keep
the guest paused during a call, and pass a region of the same size each time.

| Call | What it does | Steps |
|-|-|-|
| `format(edit region)` | Makes an empty heap, in 1,136 bytes to 4 GiB. It's also the way to recover from damage. It doesn't erase a former guest's data. | none |
| `format(edit region, :strict)` | The same, but makes a [strict heap](#strict-heaps). | none |
| `allocate(edit region, size, edit allowance)` | Returns the address of a new block, which is a multiple of 16. Its bytes aren't cleared. | 1, and 1 for each further block that it tries if only blocks of about that size are left |
| `allocate_array(edit region, count, size, edit allowance)` | Returns the block that `allocate` would for `count` times `size` bytes, with every usable byte set to 0. After that it's like any other, so resizing it doesn't clear the bytes that it gains. | as `allocate`, and 1 for each 16 bytes of the block, including its bookkeeping |
| `free(edit region, address, edit allowance)` | Frees a block, and merges it with its free neighbors. | 1 |
| `resize(edit region, address, size, edit allowance)` | Shrinks or grows a block, in place if it can, and returns its address. | as `allocate`, and 1 for each 16 bytes if it moves |
| `usable_size(region, address, edit allowance)` | Says how many of a block's bytes the guest may use. | 1 |
| `next_block(region, above, edit allowance)` | Returns the first block in use at a higher address than `above`, as an `Allocation` with its `address` and usable `size`, or none. To list leaks, start from 0 and pass each address back. | 1 or 2, and at most 1 for each 512 bytes that it passes |
| `skip_block(region, above, edit allowance)` | Returns the address of the block that `next_block` would give or fail at, or none, without looking at that block. It's how a listing [goes on past damage](#listing-past-damage). | as `next_block` |
| `check(region, edit allowance)` | Checks all of the bookkeeping, where other calls check what they use. Returns a `Usage`, with counts of blocks and bytes. | 1, and 1 for each used block, 2 for each free one and 1 for each 512 bytes. Tracing damage may take 1 more for each 512 bytes around it |

Make an `Allowance(steps)` for each call, or share one among a guest's calls.
`Allowance.for_any_call(region.size)` is enough for any single call.

A call fails with an `Error`, which prints as a sentence for the student:

| Error | Why |
|-|-|
| `:damaged(damage)` | The bookkeeping is inconsistent. The `Damage` has the offsets and the values of the words at fault, or names a block that was overrun. |
| `:not_allocated(address)` | No block in use has that address: a second free, a stray pointer, or 0. |
| `:no_room(size)`, `:negative_size(size)` | The size can't be had. An array's negative size is its count if that's negative, or else its element size. If its bytes are too many for an Int, `:no_room` has the largest Int. |
| `:out_of_allowance` | The call needed more steps than were left. It can be made again with more. |
| `:bad_region_size(size)`, `:region_resized(size)` | The region can't hold a heap, or isn't the size that its first eight bytes record. A guest can cause the second by forging them, so don't treat it as a bug in the host. |

## Listing past damage
When `next_block` fails with `:damaged`, call `skip_block` with the same number, and go on from the address that
it returns. That works in both kinds of heap, however a block's header, guard or record of size was overwritten.

```stet
var above = 0
loop {
  next = guestheap.next_block(region, above, edit allowance) catch :damaged(damage) {
    Console.print("{damage}")
    above = guestheap.skip_block(region, above, edit allowance) else break
    continue
  }

  block = next else break
  Console.print("{block.size} bytes at {block.address}")
  above = block.address
}
```

If the damage is to the region's first eight bytes, or to the record of which blocks are in use, it isn't at any
one block. Then `skip_block` fails with `:damaged` too, and the listing can't go on.

## Strict heaps
An ordinary heap rounds sizes up, so it misses most writes that go a byte too far. In a strict heap, a
block's usable size is exactly what was last asked for, and the 8 bytes after it are its guard. The region
records its kind, so the host makes the same calls and keeps nothing more.

`free`, `resize`, `usable_size` and `next_block` look at their own block's guard. `check` looks at every
guard, and reports the lowest block that was overrun. The error is `:damaged(:overrun(overrun))`, whose
`Overrun` has the block's `address` and `size`, and `at`, the offset of the first changed byte:

    the heap is damaged: the 10-byte block at 2096 was overrun at byte 2106, which is index 10 of the block

A longer write may destroy the record of the block's size. Then `size` is none, and `at` is where that
record's 8 bytes start. A write just before the next block does the same, so the sentence gives both causes:

    the heap is damaged: bytes 2128 to 2135 (the record of a block's size) were overwritten. Either the
    block at 2096 was overrun, or there was a write just before the next block

Writing 0 to 127, or 255, to any byte of a guard is always noticed. These writes can be missed:
- A write of the value that a guard's byte already has, which is from 128 to 247. That depends on its
  position, so a byte that's copied from the end of another block matches about once in 113 times.
- A write that skips the guard, and lands in the up to 31 bytes of padding after it, in another block's
  own bytes, or in the middle of a free block.

A strict block needs **16 more bytes** of the region, and is placed just as an ordinary request for that
many more would be. That makes 32 if it then leaves a rest that's too small for a block. In a `Usage`, used
bytes are the sizes that were asked for, and a free stretch counts as the largest request that it could serve.

## Loops that change values in place
A loop that runs past its array may add one number to the same byte of each 4-byte element, or flip the same
bits of it, as in brightening pixels or negating floats. That changes both halves of a word of bookkeeping
alike. In either kind of heap, the word's seal shows it, with this limit:
- A change to the first, second or fourth byte of each half is always noticed.
- A change to the third is always noticed if the word's value is below 3 MiB. So is every size and link, in a
  region of up to 3 MiB.
- For larger values, and for the bitmaps, the worst such change is missed in about 1 word of 4,000.

## How it works
Free blocks are kept in doubly linked lists by size, with a bitmap that finds a list in constant time.
Each size and link is stored in eight bytes: its value masked with its own position, and a seal. A
link is believed only if it leads to a free block that links back. Another bitmap says where the
blocks in use start, so a wrong address isn't mistaken for damage. Each call first reads and checks
all that it needs, and only then writes. heap/layout.stet has a map of the region.

A region that was formatted before the seal last changed is reported as one that was never formatted is,
as damaged at its first eight bytes. Format it again.

The seal isn't a secret. A guest that forges consistent bookkeeping can make its own blocks overlap,
but can't harm the host. So can one that copies an old header back. A call may blame the bytes that
such a word points to, so after `:damaged`, `check` can give a better explanation.

The bookkeeping takes about 1 KiB and 1/64 of the region, and 8 bytes for each block. The smallest
block has 24 usable bytes. The host keeps nothing else.

A strict block ends with a sealed record of the size that was asked for, and a strict region's first word
has a different seal. heap/strict.stet wraps the plain calls, since the quick ones below decline that seal.

`allocate` and `free` are each written twice. The versions in quick/ have straight code for each usual
case. If a check fails, or a list has to be searched, they hand over to the ones in heap/plain.stet,
which cover every case and explain what's wrong. Both leave the same bytes. `resize` has only the plain
version, since it uses too many words to check them all twice. So does `allocate_array`, which pays for
its block before the first write, and clears it after the lists have been changed.

## Speed
bench/classroom.stet serves 200 programs, which make a million calls each, and bench/main.stet has the
other loads. These times are from one core of a shared server, and vary by a third from run to run.

| Load | Time | With only the plain calls |
|-|-|-|
| 200 programs, including their own work | 5 s | 7 s |
| Allocating, and freeing at once | 22 ns a call | 43 ns |
| Random frees and allocations among 1,000 blocks | 33 ns a call | 44 ns |
| The same among 131,072 blocks, in 64 MiB | 100 ns a call | 165 ns |
| The same among 8 million blocks, in 4 GiB, where cache misses dominate | 380 ns a call | 410 ns |
| An allocation that's refused for lack of room, or a second free | 13 ns | 7 ns |
| Checking 4 GiB that has 132 million blocks | 3 to 4 s | the same |

Those are for ordinary heaps. In a strict one, the second and third loads take about 40 ns a call, and
checking takes about as long. Listing takes about 30 ns a block in either.

## What's proved
The claims are on the calls in guestheap.stet, and model/promises.stet, guarding.stet and listing.stet
define their main terms. proved.stet has one that compares two calls. A *word* is eight bytes of bookkeeping,
and a block's *mark* is the bit which says that it's in use.

**For any contents of the region, and any size or address,** so for both kinds of heap:
- No call panics or reaches outside the region, and nor does printing an error.
- Every call ends.
- A call checks at most 3 words for each step that it's charged, plus 60 (75 in a strict heap). For `check`,
  it's 6 for each step, plus 300. A word or a guard counts each time that it's checked. Moving or clearing a
  block costs at least a step for each 16 bytes. That steps bound the rest of a call's work is only tested.
- Every call but `format` takes at least one step, and fails if there's none left. Freeing a block, or
  an `allocate` of up to 488 bytes (456 in a strict heap), takes exactly one. An array of that size takes
  at most 5, plus 1 for each 16 bytes.
- `Allowance.for_any_call` is enough for any one call.
- A call says that its allowance ran out only if no steps are left, or too few to move the block, or
  too few to clear the array's bytes and 40 more.
- A call that fails, for damage or any other reason, leaves every byte as it was. It doesn't even write
  bookkeeping and then undo it.
- An address that's returned is aligned and isn't 0, and the bytes that were asked for lie inside the
  region. So do the bytes that `usable_size` counts.
- A new array's bytes are 0: those that were asked for, and all that `usable_size` then counts.
- An array gets the address, or the error, that `allocate` would give for as many bytes, unless its count or
  size is negative or its allowance runs out. That's proved of the code behind the two calls. That the calls
  themselves pass it the same request is only tested.
- A listed or skipped block is the first marked one above the number given, and its address is inside the
  region. So are a listed block's bytes. So a listing always ends, even if it goes on past damage, and it
  neither repeats a block nor passes one by.
- If the region's first word and the marks are good, `skip_block` fails only for a spent allowance. So does
  `next_block`, unless the next block's own header, record or guard is bad. So a listing that goes on gives every
  block for which those are good, with the size that they say.
- `next_block` and `skip_block` take at most 2 steps, plus 1 for each 512 bytes up to the block that they return,
  or else up to the region's end.
- A new or moved block never starts at a marked address, and `free` and `resize` accept only marked ones.
  A moved block's mark goes with it. This doesn't stop blocks from overlapping in a damaged heap.
- The quick `allocate` and `free` do just what the plain ones do, with the same answers, errors, steps
  and bytes.
- A word fails its seal if either of its halves is changed alone (as by any one byte), if it's copied to
  another position, or if it's filled with one byte. It also fails after each of the loops that are said
  above to be always noticed. That the calls then report it is only tested.
- Changing one byte of the region's first word, or the same byte of both its halves, never gives it the other
  kind of heap's seal, and changing one half of that word never changes the heap's kind.
- A first word with the earlier seal has neither of today's, whatever its region's size and kind.
- No call allocates the host's memory, though printing an error does.

**For a strict heap, whatever else it holds:**
- A new or resized block, or a new array, has a guard straight after the bytes that were asked for.
  Changing any of the guard's 8 bytes breaks it, and a value from 0 to 127, or 255, is always a change.
- If a block's guard is broken, but its mark, its header and the record of its size are good, then `free`,
  `resize` and `usable_size` report its overrun, given a step to spend. They name its address and that size.

It's only tested that the calls keep each strict block's mark, header, record and guard good. So it isn't
proved that every overrun of a guard is reported, or that a well-behaved guest is never told of one.

**For an undamaged ordinary heap.** That's any region that was formatted as one, and has since been changed
only by these calls, and by writes to the usable bytes of blocks in use.
- No call reports it as damaged, not even `check`.
- Its blocks never overlap. A new or resized one has the usable bytes that were asked for, and at most 40
  more, and `usable_size` says how many.
- A listing gives every block in use and no other, in order, with its usable size.
- Allocating, freeing or resizing a block leaves every other block in use, with the same size and bytes.
  So does getting an array.
- `resize` keeps as many of a block's bytes as the new block can hold. If there's room where the block
  is, as there always is to shrink, it stays there, and that takes one step.
- `allocate` takes just one step if there's room for a block of twice the size.
- Memory is refused for lack of room only if no stretch between the blocks in use could hold it, so all
  that's freed can be used again. For `resize`, the block's own room counts as free.
- Otherwise a call fails only for a negative size, an address that isn't in use, or a spent allowance.

Those proofs say nothing of a heap once the guest has written outside its blocks.

## What's only tested
- **A call's steps bound all of its work,** and not just the words that it checks and the bytes that it
  moves or clears. test/work.sh measures 38 kinds of call, in small and large heaps of both kinds.
- **An undamaged strict heap keeps the same promises,** with exact sizes, and allowing for its 16 bytes a
  block. So a guest that writes only what it asked for is never told of damage, and is listed exactly.
  That includes an array leaving the other blocks alone. Long random runs compare it with the plain model.
- **An array has just the usable size that `allocate` would have given.** The two are compared in
  undamaged heaps, and with each word of bookkeeping broken or forged.
- **The rest of what an overrun does:** that `check` and `next_block` report it, that `check` reports the
  lowest, that the right byte is named, that a write which runs on is still that block's overrun, and
  that calls on other blocks neither report it nor hide it.
- **Damage is found, and the right bytes are named.** `check` is tried with each byte of a heap changed
  in turn, which also shows that a write to the middle of a free block isn't damage. Other calls either
  blame the changed word, or do just what they would have done.
- **Forgeries** are caught by `check` unless they're consistent, and a search reports a list that runs
  in a circle as damage. If one word is forged or put back, `check` calls no other overwritten or
  impossible.
- **The numbers** in a `Usage` or an `Error`, the wording of an error, and the exact steps that a search,
  a move, an array or a check takes.
- **The odds of missing a loop's change.** slow/loop_odds.stet tries each change on 8 million words.
- **Addresses and steps haven't changed** since before the quick calls were written, as recorded runs show.
- **Another project can use the package.** slow/host.sh makes a new one, adds the package as this page
  says, runs the first example above, and makes every call. That takes minutes, so before each change lands,
  test/imports.sh only copies the package's files into a new project, and makes every call from there.

Tests also cover much of what's proved, in case a claim says the wrong thing. They compare the calls
with a plain model that shares nothing with the proofs, in long random runs and in every state that a
heap of 256 bytes can reach. They compare the quick calls with the plain ones, and use the largest region.
