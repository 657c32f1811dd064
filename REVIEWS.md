# Reviews

## 2027-01-09, at 4e8be88
I found no wrong answer, and no panic but the one below that README.md warns of. There's one small
bug, in speed.

### What I tried
All of it was through programs that import the package as README.md says. Its three examples print
what it shows.
- About 37 million generated calls, of which 4 million were rejected, against a model of my own.
  Every printed report, survey and tally matched. They had pools and arenas filled in rising,
  falling and random order, and then drained, compacted, moved, reset and refilled. They also had
  empty pieces, sizes around 64 KB, gaps around 4 GB, both ends of the address space, stale handles,
  wrong allocators, sites, and histories from 0 to 2^56.
- Time and memory for a million pools with a site each, a nest 100,000 deep, and queues that ran for
  up to 60 million carves. Memory always leveled off.
- Eleven ways to ignore a tally, before and after that ticket, and the gaps that README.md names.

Another Checker's handles I only read about, in the code, the claims and the tests.

### Bug: after a move or a reset, every check slows down with its depth until more is carved
**Input.** Nest 100 allocators, each of 4096 bytes at 0x10000, and carve a block of 32 bytes at
0x10000 from the innermost. Move the outermost to 0x20000. Then, with no more carves, check 4 bytes
of the block a million times by `check`, and as often by `check_at`.

It also happens without a move, when the calls aren't on the nest at all. Carve an arena of 256
bytes at 0x1000 and another at 0x30000, each with a pool in it. Reset both, and check the block.

**Right answer.** Each check is about as quick as before. README.md says of such blocks that "a call
finds them in a few steps however deep they're nested".

**What it did.** The answers are right, but every check is slow, the last as much as the first.
Further carves bring the speed back. These are the times of `check` / `check_at`.

| Depth | Before | After the move | After the two resets |
|-:|-:|-:|-:|
| 4 | 4 / 4 ns | 4 / 4 ns | 19 / 110 ns |
| 10 | 4 / 4 ns | 4 / 4 ns | 33 / 210 ns |
| 100 | 4 / 4 ns | 230 / 2,300 ns | 330 / 1,800 ns |
| 1,000 | 4 / 4 ns | 4,700 / 17,000 ns | 4,600 / 15,000 ns |

At a depth of 1,000, ten million calls of `check_at` took 166 s, and 0.04 s before the move. At a
game's usual depths it's much milder: moving a level of 100 pools took `check_at` from 4 to 63 ns.

### For the owner to decide
1. **Should a copy of a Checker catch the other's later handles?** Copy `a` to `b`, and carve the
   same 32 bytes from the same pool in each. The two handles are equal, and `a.free(pool, b_block)`
   is accepted and ends `a`'s own block. If `a` next carves a block and `b` an allocator, then
   `a.reset(b_allocator)` panics. README.md warns of both, and a ticket allowed the mix-up. But Stet
   makes a copy from a plain `var b = a`, so it's easy to have one by accident.
2. **Is it all right that tallies broke some callers?** The ticket says that callers who ignore a
   tally need no change. Given `fn timed<T>(f: fn() -> T fails Report) -> T`, the line
   `timed(() => checker.reset(heap))` compiled before, and now fails with `unused-value`. So does a
   closure for `tasks.isolated` that ends in a reset. One that ends in `reset(heap) catch _ {}`
   fails with `types-differ`. README.md names this exception, and the compiler points to each line.
3. **Should a survey be quick once its allocator has been emptied?** Carve a million blocks of mixed
   sizes from a heap in random order, and free all but 10. Each survey of it then takes 1.3 ms,
   against 0.5 us if it only ever had those 10. Ten minutes of a survey a frame took 47 s.
   README.md says only that a survey "visits all that's inside its allocator".
4. **Should a queue take less memory?** Carve blocks of 48 bytes ever upward in a large arena, with
   sites, and free the oldest so that 100,000 are live. The program peaks at 13 MB after 200,000
   carves, and at 84 MB after 10 million or more (114 MB with mixed sizes). That's about 700 bytes
   more for each live block, where README.md's figures run from 8 to about 50.

These gaps act as README.md or NOTES.md says, and earlier tickets settled them. Each can still hide
a mistake or mislead a reader:
- A second `free_at` of a pool's first block, sent to the pool's arena, ends the whole pool.
- `check_at` and `free_at` take a stale pointer for a good one once its address is carved again.
- After a short slide, an old address that's still inside the piece passes `check`.
- A site with a newline in it can print what looks like one more owner.
