# guestheap
guestheap is a memory allocator for a *host* that runs untrusted programs, such as students' exercises, in
sandboxes. Each program, or *guest*, has one *region* of bytes, and can overwrite any of it. The allocator
keeps all of its bookkeeping in that region, and stays safe and bounded however the guest scribbles over
it. When a call finds damage, it stops before writing anything, and says which bytes are wrong.

## Using it
Add the package with `stet add PATH/TO/THIS/FOLDER sandbox/guestheap`. The first time, stet proves that it
can't panic, which takes about four minutes on four cores, and can take six on a busy machine.

A host formats a guest's region once, and then passes that region to each call. It also passes an
*allowance*, which is the number of steps of work that the guest may cause. An address is an offset into
the region, and addresses and sizes can come straight from the guest. Keep the guest paused during a call.

```stet
import sandbox/guestheap { Allowance }

fn main() {
  var region = List.filled(65_536, u8(0))  // The guest can write to any of this.
  guestheap.format(edit region)

  var allowance = Allowance(1000)  // All of the guest's calls share these steps.
  name = guestheap.allocate(edit region, 24, edit allowance)
  region[name..name + 28].fill('A')  // The guest writes four bytes too many.

  guestheap.free(edit region, name, edit allowance) catch error { Console.print("{error}") }
}
```

It prints:

```text
the heap is damaged: bytes 2120 to 2127 (a block's header) were overwritten, and now hold 41 41 41 41 1b b8 34 1f. Look for a write past the end of a block, or just before its start
```

Any call can fail, and each error prints as a sentence for the student. A call checks only the bookkeeping
that it uses, so call `check` when the guest ends, to look at all of it.

That example makes an *ordinary* heap, which rounds sizes up, and so misses most writes that go a byte too
far. To catch those, format the region with `:strict`. In a *strict* heap, a block has just the bytes that
were asked for, and the 8 bytes after them are a *guard* that the allocator watches.

demo/main.stet is a fuller host, which serves eight students' programs and lists their leaks. Build it with
`stet build demo/main.stet -o tmp/demo`, and run `tmp/demo`.

## What's proved
**Whatever the region holds, and whatever the guest asks for:**
- No call panics, runs forever, reaches outside the region or allocates the host's memory.
- A call that fails, for damage or any other reason, has written nothing.
- The steps that a call is charged limit the bookkeeping that it checks, and the bytes that it moves or
  clears.
- A block that's returned lies inside the region, and a new array's bytes are all 0.
- A listing of the blocks in use always ends, even if it goes on past damage.

**In an ordinary heap, as long as the guest has written only inside its own blocks:**
- No call reports damage, not even `check`.
- Blocks never overlap, and a listing gives exactly the blocks in use.
- Allocating, freeing or resizing a block leaves the others as they were, and `resize` keeps as many of the
  block's bytes as its new size can hold.
- Memory is refused for lack of room only if no free stretch could hold it, so all that's freed can be used
  again.

**In a strict heap:**
- Each new or resized block has a guard, which is broken by a change to any of its bytes. Writing 0 to 127,
  or 255, is always a change.
- If a block's guard is broken, and the rest of its bookkeeping is good, then `free`, `resize` and
  `usable_size` report that it was overrun, given a step to spend.

## What's only tested
- A strict heap keeps the promises above for an ordinary one, allowing for its 16 more bytes a block. So it
  isn't proved that a well-behaved guest is never told of an overrun, or that every overrun of a guard is
  reported.
- `check` and a listing report overruns too, and `check` names the lowest. A write that runs on is still that
  block's overrun, and calls on other blocks neither report a broken guard nor hide it.
- Other damage is found, and the explanation names the right bytes. `check` also catches forged bookkeeping,
  unless it's consistent.
- A call's steps bound the rest of its work. test/work.sh measures that in small and large heaps.
- An array has the same usable size that `allocate` would have given.
- The counts from `check`, the errors' numbers and sentences, and the exact steps that a search, a move, an
  array or a check takes are right. Addresses, steps and stored bytes also match recorded runs.
- Another project can add the package, and this page's examples print what's shown.

The tests also compare the calls with a plain model that shares nothing with the proofs, in case a claim
says the wrong thing.

## Limits
- **A region has from 1,136 bytes to 4 GiB,** and can't change size once it's formatted. The bookkeeping takes
  about 1 KiB and 1/64 of the region, and 8 bytes for each block, or 24 in a strict heap.
- **Regions from earlier versions have to be formatted again,** unless that version stored the same bytes as
  this one. Until then, they're reported as damaged.
- **`format` doesn't erase a former guest's data,** so clear a region before you give it to another.
- **A second free isn't noticed once the address is in use again.** It frees the new block.
- **Refilling a full, fragmented heap can take quadratic time,** such as 195 million steps in 16 MiB. An
  allowance that the guest's calls share stops that, and a new one for each call doesn't.
- **Some stray writes are missed, even in a strict heap.** A write can skip the guard, and land in the up to 31
  bytes of padding after it, in another block's own bytes, or in the middle of a free block.
- **At some distances, a byte that's copied from one guard to another is missed every time.** A guard's bytes
  are from 128 to 247, and depend only on its position, so guards that are a multiple of 113 bytes apart are
  the same. That's so for two neighboring blocks of 1,776 bytes.
- **Consistent forgeries are believed.** A guest that forges bookkeeping, or copies an old header back, can
  make its own blocks overlap, though it can't harm the host.
- **A forgery can get the wrong bytes blamed.** After `:damaged`, `check` may give a better explanation. But if
  the region's first eight bytes are those of the other kind of heap, even `check` can call innocent bytes
  impossible.
- **Damage can be missed by chance.** [How it works](#how-it-works) gives the odds for a loop that runs past an
  array.
- **A listing can't go on past damage to the region's first eight bytes,** or to the table of which blocks are
  in use.

## Calls
| Call | What it does | Steps |
|-|-|-|
| `format(edit region)`, `format(edit region, :strict)` | Makes an empty heap. It's also the way to recover from damage. The region records its kind, so the other calls are the same for both. | none |
| `allocate(edit region, size, edit allowance)` | Returns the address of a new block, which is a multiple of 16 and is never 0. Its bytes aren't cleared. | 1, and 1 for each further block that it tries if only blocks of about that size are left |
| `allocate_array(edit region, count, size, edit allowance)` | Returns the block that `allocate` would for `count` times `size` bytes, with every usable byte set to 0. Resizing it later doesn't clear the bytes that it gains. | as `allocate`, and 1 for each 16 bytes of the block, including its bookkeeping |
| `free(edit region, address, edit allowance)` | Frees a block, and merges it with its free neighbors at once. | 1 |
| `resize(edit region, address, size, edit allowance)` | Shrinks or grows a block, in place if it can, and returns its address. | as `allocate`, and 1 for each 16 bytes if it moves |
| `usable_size(region, address, edit allowance)` | Says how many of a block's bytes the guest may use. In an ordinary heap that's at least 24, and up to 40 more than were asked for. | 1 |
| `next_block(region, above, edit allowance)` | Returns the first block in use at a higher address than `above`, as an `Allocation` with its `address` and usable `size`, or none. | 1 or 2, and at most 1 for each 512 bytes that it passes |
| `skip_block(region, above, edit allowance)` | Returns the address of the block that `next_block` would give or fail at, or none, without looking at that block. | as `next_block` |
| `check(region, edit allowance)` | Checks all of the bookkeeping, and returns a `Usage`, with counts of blocks and bytes. | 1, and 1 for each used block, 2 for each free one and 1 for each 512 bytes. Tracing damage may take 1 more for each 512 bytes around it |

`Allowance.for_any_call(region.size)` is enough for any single call. A call fails with an `Error`:

| Error | Why |
|-|-|
| `:damaged(damage)` | The bookkeeping is inconsistent. The `Damage` has the offsets and the values at fault, or names a block that was overrun. |
| `:not_allocated(address)` | No block in use has that address, as with a second free, a stray pointer or 0. |
| `:no_room(size)`, `:negative_size(size)` | The size can't be had. An array's negative size is its count if that's negative, or else its element size. If its bytes are too many for an Int, `:no_room` has the largest Int. |
| `:out_of_allowance` | The call needed more steps than were left. It can be made again with more. |
| `:bad_region_size(size)`, `:region_resized(size)` | The region can't hold a heap, or isn't the size that its first eight bytes record. A guest can cause the second by forging them, so don't treat it as a bug in the host. |

## Listing leaks
To list the blocks in use, call `next_block` with 0, and then with each address that it returns. If it fails
with `:damaged`, call `skip_block` with the same number, and go on from its answer. If the listing can't go
on, `skip_block` fails with `:damaged` too.

```stet
import sandbox/guestheap { Allowance }

fn main() {
  var region = List.filled(65_536, u8(0)), allowance = Allowance(1000)
  guestheap.format(edit region, :strict)
  blocks = List.filled_by(3, _ => guestheap.allocate(edit region, 10, edit allowance))
  region[blocks[1] + 10] = 0  // The guest writes one byte too many.

  list_leaks(region, edit allowance) catch error { Console.print("can't go on: {error}") }
}

fn list_leaks(region: [u8], edit allowance: Allowance) {
  var above = 0
  loop {
    next = guestheap.next_block(region, above, edit allowance) catch :damaged(damage) {
      Console.print("{damage}")
      above = guestheap.skip_block(region, above, edit allowance) else break
      continue
    }

    block = next else break
    Console.print("{block.size} bytes at {block.address}")
    above = block.address
  }
}
```

It prints:

```text
10 bytes at 2096
the 10-byte block at 2144 was overrun at byte 2154, which is index 10 of the block
10 bytes at 2192
```

## Strict heaps
An overrun is reported as `:damaged(:overrun(overrun))`. The `Overrun` has the block's `address` and `size`,
and `at`, which is the offset of the guard's first changed byte.

A strict block ends with its *asked size*, which the errors call "the record of a block's size". A long
overrun can destroy that, and so can a write just before the next block, so the sentence gives both causes.
Then `size` is none, and `at` is where the asked size's 8 bytes start.

A strict block is placed just as an ordinary request for 16 more bytes would be. It takes another 16 if the
rest would be too small for a block. In a `Usage`, used bytes are the sizes that were asked for, and a free
stretch counts as the largest request that it could serve.

## How it works
Each piece of bookkeeping is a *word* of eight bytes. One half is its value, masked with its own position.
The other half is its *seal*, which is a checksum of that value. A broken seal shows which word was
overwritten, but it's no secret, so a word with a good seal is still checked against others.

Free blocks are kept in doubly linked lists by size, and a link is believed only if it leads to a free block
that links back. Each block in use has a *live bit* set in a table, so a wrong address isn't mistaken for
damage. Each call reads and checks all that it needs before it writes. heap/layout.stet has a map of the
region, and AGENTS.md is a guide to the code.

It's proved that a word's seal breaks if either half is changed alone, if it's copied to another position, or
if it's filled with one byte. A loop that runs past an array of 4-byte elements may instead add one number to
the same byte of both halves, or flip the same bits of it. That's proved to break the seal too, unless it's
the third byte and the word's value is 3 MiB or more. A table's bits can have such a value, and so can a size
or a link in a larger region. There, the worst such change is missed in about 1 word of 4,000, as
slow/loop_odds.stet measures.

## Finer points that are proved
The exact claims are on the calls in guestheap.stet. These hold whatever the region has in it:
- A call checks at most 3 words for each step that it's charged, plus 60, or 75 in a strict heap. For `check`,
  it's 6 for each step, plus 300. A word or a guard counts each time that it's checked. Moving or clearing a
  block costs at least a step for each 16 bytes.
- Every call but `format` needs at least one step. `free` takes exactly one, and so does an `allocate` of up
  to 488 bytes, or 456 in a strict heap. An array of that size takes at most 5, plus 1 for each 16 bytes.
- A call says that its allowance ran out only if no steps are left, or too few to move the block, or too few
  to clear the array's bytes and 40 more.
- A listing follows the live bits, and neither repeats a block nor passes one by. If those bits and the
  region's first word are good, only a block's own damage or a spent allowance keeps it from being listed.
- `allocate` and `free` each have a quick version for the usual cases, which gives the same answers, steps and
  bytes as the plain one.
- An array gets the address or the error that `allocate` would, unless its count or size is negative or its
  allowance runs out. That's proved of the code behind the two calls. That they pass it the same request is
  only tested.

In an undamaged ordinary heap, `allocate` also takes just one step if there's room for a block of twice the
size. If there's room where a block is, as there always is to shrink, `resize` leaves it there, for one step.

## Speed
The first row is from bench/classroom.stet. The others are from bench/main.stet, with the argument `64` or
`4096`, and `strict` for the last column. Build each with `stet build`. The times are from one core of a
shared server, and vary by a third or more from run to run.

| Load | Ordinary heap | Strict heap |
|-|-|-|
| 200 programs that make a million calls each, including their own work | 14 s | not measured |
| Allocating, and freeing at once | 28 ns a call | 65 ns |
| Random frees and allocations among 1,000 blocks | 45 ns a call | 75 ns |
| The same among 131,072 blocks, in 64 MiB | 300 ns a call | 400 ns |
| The same among 8 million blocks, in 4 GiB | 350 ns a call | 440 ns |
| Checking or listing a full heap of 64 MiB | 25 ns a block | 25 ns |
