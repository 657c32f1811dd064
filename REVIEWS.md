# Reviews

## 2027-01-09, at 4e8be88
I found no wrong answer, and no panic but the one below that README.md warns of. There's one small
bug, in speed.

### What I tried
All of it was through programs that import the package as README.md says. Its three examples print
what it shows.
- About 37 million generated calls, of which 4 million were rejected, against a model of my own.
  Every printed report, survey and tally matched. They had pools and arenas filled in rising,
  falling and random order, and then drained, compacted, moved, reset and refilled. They also had
  empty pieces, sizes around 64 KB, gaps around 4 GB, both ends of the address space, stale handles,
  wrong allocators, sites, and histories from 0 to 2^56.
- Time and memory for a million pools with a site each, a nest 100,000 deep, and queues that ran for
  up to 60 million carves. Memory always leveled off.
- Eleven ways to ignore a tally, before and after that ticket, and the gaps that README.md names.

Another Checker's handles I only read about, in the code, the claims and the tests.

### Bug: after a move or a reset, every check slows down with its depth until more is carved
**Input.** Nest 100 allocators, each of 4096 bytes at 0x10000, and carve a block of 32 bytes at
0x10000 from the innermost. Move the outermost to 0x20000. Then, with no more carves, check 4 bytes
of the block a million times by `check`, and as often by `check_at`.

It also happens without a move, when the calls aren't on the nest at all. Carve an arena of 256
bytes at 0x1000 and another at 0x30000, each with a pool in it. Reset both, and check the block.

**Right answer.** Each check is about as quick as before. README.md says of such blocks that "a call
finds them in a few steps however deep they're nested".

**What it did.** The answers are right, but every check is slow, the last as much as the first.
Further carves bring the speed back. These are the times of `check` / `check_at`.

| Depth | Before | After the move | After the two resets |
|-:|-:|-:|-:|
| 4 | 4 / 4 ns | 4 / 4 ns | 19 / 110 ns |
| 10 | 4 / 4 ns | 4 / 4 ns | 33 / 210 ns |
| 100 | 4 / 4 ns | 230 / 2,300 ns | 330 / 1,800 ns |
| 1,000 | 4 / 4 ns | 4,700 / 17,000 ns | 4,600 / 15,000 ns |

At a depth of 1,000, ten million calls of `check_at` took 166 s, and 0.04 s before the move. At a
game's usual depths it's much milder: moving a level of 100 pools took `check_at` from 4 to 63 ns.

### For the owner to decide
1. **Should a copy of a Checker catch the other's later handles?** Copy `a` to `b`, and carve the
   same 32 bytes from the same pool in each. The two handles are equal, and `a.free(pool, b_block)`
   is accepted and ends `a`'s own block. If `a` next carves a block and `b` an allocator, then
   `a.reset(b_allocator)` panics. README.md warns of both, and a ticket allowed the mix-up. But Stet
   makes a copy from a plain `var b = a`, so it's easy to have one by accident.
2. **Is it all right that tallies broke some callers?** The ticket says that callers who ignore a
   tally need no change. Given `fn timed<T>(f: fn() -> T fails Report) -> T`, the line
   `timed(() => checker.reset(heap))` compiled before, and now fails with `unused-value`. So does a
   closure for `tasks.isolated` that ends in a reset. One that ends in `reset(heap) catch _ {}`
   fails with `types-differ`. README.md names this exception, and the compiler points to each line.
3. **Should a survey be quick once its allocator has been emptied?** Carve a million blocks of mixed
   sizes from a heap in random order, and free all but 10. Each survey of it then takes 1.3 ms,
   against 0.5 us if it only ever had those 10. Ten minutes of a survey a frame took 47 s.
   README.md says only that a survey "visits all that's inside its allocator".
4. **Should a queue take less memory?** Carve blocks of 48 bytes ever upward in a large arena, with
   sites, and free the oldest so that 100,000 are live. The program peaks at 13 MB after 200,000
   carves, and at 84 MB after 10 million or more (114 MB with mixed sizes). That's about 700 bytes
   more for each live block, where README.md's figures run from 8 to about 50.

These gaps act as README.md or NOTES.md says, and earlier tickets settled them. Each can still hide
a mistake or mislead a reader:
- A second `free_at` of a pool's first block, sent to the pool's arena, ends the whole pool.
- `check_at` and `free_at` take a stale pointer for a good one once its address is carved again.
- After a short slide, an old address that's still inside the piece passes `check`.
- A site with a newline in it can print what looks like one more owner.

## 2027-01-09, a second review, at c3e04ad
I looked where the review above didn't, and found no wrong answer and no panic. There are two small
bugs, both in speed.

### What I tried
All of it was through programs that import the package, and the demo.
- 17 million calls with another Checker's handles, live and dead, even where both Checkers had made
  the very same carves. Each was rejected as NOTES.md says. The 4.5 million calls between them, of
  which 700,000 were accepted, printed the same as in a Checker that was left alone.
- 9,000 copies in mid-run. Changing either one never changed the other's answers.
- Two Checkers in a user's plain, generated and simulated tests, and eight tasks sharing one.
- Real kinds of allocator, with 16,000 to a million blocks: a malloc with size classes and realloc,
  a ring, a stack that grows downward, compacting and copying collectors, a buddy tree and slabs.
  Also pools that grow as they fill. No good call was rejected, and none took quadratic time.
- The time of single resets and frees, the memory that the history takes, reports that aren't
  caught, wild addresses, and the gaps that README.md and NOTES.md name.

### Bug 1: `check_at` slows down with depth in the later pages of a block
This is not the bug above. It needs no move or reset, and more carves don't cure it.

**Input.** Carve a heap of 1 MB at 0x100000, and a block of 64 bytes at its start. Nest allocators
in the heap, each of 64 KB at 0x110000, and carve a block of 8192 bytes at 0x110000 from the
innermost. Call `check_at(0x110000, 4)` a million times, and then `check_at(0x111000, 4)`.

**Right answer.** Both are quick. README.md says of blocks of under 64 KB that "a call finds them in
a few steps however deep they're nested".

**What it did.** Both pass, but the second is slow, and is as slow after 200,000 more carves. A
`check` of the same bytes by handle takes under 3 ns at each depth. A pool of 32 blocks of 16 KB is
as slow at the end of each block.

| Depth, with the heap | At 0x110000 | At 0x111000 |
|-:|-:|-:|
| 4 | 2 ns | 26 ns |
| 10 | 2 ns | 85 ns |
| 100 | 2 ns | 1,150 ns |
| 1,000 | 2 ns | 12,000 ns |

### Bug 2: one reset with a new site takes longer the more pools its arena has
**Input.** Carve a level of 4 GB. Twelve times over, fill it with pools of 256 bytes that have no
sites, and reset it, with the sites "r1" to "r12" in turn.

**Right answer.** Each reset takes a few microseconds. Rule 7 in NOTES.md says that it "takes the
same time however many pieces it contains".

**What it did.** The ninth is slow on every run. It's a single pause, and there's none if every
reset has the same site. Nor did I see it when the first eight sites were given to carves.

| Pools | The ninth reset | The others, typically |
|-:|-:|-:|
| 1,000 | 40 us | 1 us |
| 100,000 | 550 us | 2 us |
| 1,000,000 | 1,900 us | 3 us |

### For the owner to decide
1. **Should a report that isn't caught still give its whole chain?** README.md's examples let most
   calls fail out of `main`. Stet then logs the report on one line, with `\x0a` for each newline,
   and cuts it off with "..." at 1,000 bytes. Case: nest "a1" to "a100", each of 64 bytes at 0x1000,
   carve 8 bytes at 0x1000, and check 1 byte at 0x1008 through that block. Only 25 of the 201 owners
   are logged. The cut begins at a depth of 13, or of 6 with sites such as
   "src/world/level_loader.stet:2". That's Stet's way of logging, and `Console.print` has no such
   limit, but README.md doesn't warn of it.
2. **Should the memory for pools be given back once they're gone?** Carve a level from a heap, with
   200,000 pools of one block each, and free it. Then carve and free one block 10 million times,
   which is far past the history. With only the heap live, the program still holds 139 MB of the
   141 MB that it had when full. The carves and frees alone take 7 MB. README.md says that memory
   "follows the most pieces that each live allocator has held at once", which suggests a fall.
3. **Should a small arena's history take less memory?** Carve one block of 64 bytes from an arena
   and reset it, a million times. That takes 38 MB, or 69 MB if the block has 100,000 bytes, against
   7 MB if the block is freed instead. It's bounded, and a shorter `history` cures it, but README.md
   gives no figure for the history.

These gaps act as README.md or NOTES.md says, and earlier tickets settled them. Each can still
trouble a user:
- A plain bump arena gives the same address again after a request for no bytes. That next carve is
  rejected as an overlap, and so is every retry until the empty piece has ended.
- A free that's sent to another Checker's "arena" #1 prints `block #3 belongs to "arena" #1`, if
  both name their arenas alike. Nothing in it says that there are two Checkers.
- Once the next level has had 70,000 carves, a stale handle from the last one is rejected with none
  of its owners, under the default history.
- Sites with a frame number in them took 230 MB after 3 million carves, with no block live.
