# nestcheck

A memory checker for pools carved from arenas carved from heaps. Your allocators tell it what they
do, and it catches the bad frees and accesses that look valid to the outermost one. Addresses are
only numbers to it, so it never touches your memory.

Add it to a program with `stet add PATH/TO/THIS/FOLDER tools/nestcheck`. Each Checker draws a random
id, so also write `may use Random` below the package's entry in your package.stet.

```stet
import tools/nestcheck { Checker, address_space }

fn main() {
  var checker = Checker.new()
  heap = checker.carve_allocator(address_space, "heap", start: 0x1000, size: 4096)
  arena = checker.carve_allocator(heap, "frame", start: 0x1000, size: 1024)
  pool = checker.carve_allocator(arena, "bullets", start: 0x1000, size: 256)
  bullet = checker.carve(pool, start: 0x1000, size: 32)
  checker.check(bullet, start: 0x1008, size: 4)  // This is fine.

  checker.reset(arena)
  _ = checker.carve(arena, start: 0x1000, size: 64)
  checker.check(bullet, start: 0x1008, size: 4) catch report { Console.print("{report}") }
}
```
```text
bad access to 4 bytes at 0x1008: "frame" #2 was reset
  owners:
    block #4, gone
    in "bullets" #3, gone
    in "frame" #2, 1024 bytes at 0x1000
    in "heap" #1, 4096 bytes at 0x1000
  runs into:
    block #5, 64 bytes at 0x1000
    in "frame" #2, 1024 bytes at 0x1000
    in "heap" #1, 4096 bytes at 0x1000
```

demo/main.stet wires up an arena and some pools. To run it:
`stet build demo/main.stet -o tmp/demo && tmp/demo`.

## Calls
A *piece* is a run of bytes that was carved. It's a *block* until it's made an *allocator*.

| Call | What it does |
|-|-|
| `carve(from, start, size)` | Records a new block, and returns its handle, a `Piece`. |
| `make_allocator(piece, name)` | Lets pieces be carved from a block. `carve_allocator` does both steps. |
| `resize(by, piece, size)` | Grows or shrinks a piece where it is. |
| `move(by, piece, to)` | Moves a piece and its contents within its allocator. It takes a new `size` too, as for realloc. |
| `free(by, piece)`, `free_at(by, address)` | Ends a piece and everything inside it, and returns the `Tally` of what was inside. |
| `reset(allocator)` | Ends everything inside an allocator, and returns its `Tally`. |
| `check(piece, start, size)` | Checks an access through a pointer that came from that piece. An allocator may touch only what it hasn't handed out. |
| `check_at(start, size)` | Checks that an access is inside one live block. |
| `owners(address)` | Returns the chain of live pieces that own a byte, innermost first. |
| `piece_at(address)`, `span_of(piece)`, `allocator_of(piece)` | Look up a live piece. |
| `survey(allocator)` | Sums up the live pieces inside an allocator, by where they were carved. |
| `carve_count()` | Returns how many pieces have been carved so far. |

A call that breaks a rule fails with a `Report`. Print it, or match on its `problem` and read its
chains, `owners` and `others` (core/report.stet).

- **Keep the handle beside the pointer if you can.** Once an address has been carved again, only a
  handle can tell a stale pointer from a good one, so `check_at` and `free_at` can't.
- **`free_at` means the innermost piece at the address.** That matters when a pool and its first
  block start at the same byte. While the block is live, the arena's good `free_at` of the pool is
  refused, as a block that was sent to the wrong allocator. Once the block has been freed, a second
  `free_at` of it that's sent to the arena is missed, and ends the whole pool. So call
  `free(arena, pool.piece)` for the pool and `free(pool, block)` for the block, which get both
  right. If you have to free the pool by its address, `reset` it first.
- **An empty piece takes one address,** as with `malloc(0)`. So if your arena gives out the same
  address again after a request for no bytes, that next carve is rejected as an overlap. Either
  leave empty requests unreported, or have the arena move on by a byte after each.
- **A stale handle is rejected forever.** Its report says how it ended and what it was inside for at
  least the next 65,536 carves, or as many as you ask for with `Checker.new(history: n)`. If a level
  takes more carves than that to fill, ask for more, to have the last level's pieces explained.
- **A handle is only for the Checker that made it.** A call on another Checker's piece is rejected
  as `foreign`, and so is a carve from another's allocator, or a reset of it. If only the allocator
  of a free, a resize or a move is another's, it's reported as any wrong allocator is.
  `address_space` is good in every Checker. To tell handles apart, `Checker.new` draws an id from
  the system's randomness. The chance that two given Checkers draw the same one is 1 in 2^63 - 1,
  or about 10^-19.
- **A copy of a Checker counts as the same one.** Both take the handles that were made before the
  copy. But those that they make afterward aren't told apart, so keep each to its own: the other
  may take it for a piece of its own, and free that. It never panics, though. If it takes an
  allocator for a live block, it rejects a reset, a survey or a carve that fits as `foreign`.
- **A Checker has no lock.** If several tasks allocate, keep it in a shared type of your own.

## What a reset or a free took back
A reset returns a `Tally` of the live pieces that the allocator itself had handed out: their
`piece_count`, and the sum of their sizes in `bytes`. A pool among them is one piece, of its whole
size, so the bytes are those of a survey just before, though that may count more pieces. A free
returns the same for what was still inside the freed piece, which is nothing for a block.

```stet
import tools/nestcheck { Checker, address_space }

fn main() {
  var checker = Checker.new()
  level = checker.carve_allocator(address_space, "level", start: 0x1000, size: 1024)
  bullets = checker.carve_allocator(level, "bullets", start: 0x1000, size: 256)
  _ = checker.carve(bullets, start: 0x1000, size: 32)
  _ = checker.carve(bullets, start: 0x1020, size: 32)

  left = checker.free(level, bullets.piece)
  if left.piece_count > 0 { Console.print("warning: bullets was freed with {left} still in it") }
}
```
```text
warning: bullets was freed with 2 pieces, 64 bytes still in it
```

Test `piece_count` and not `bytes`, since an empty piece has none. If you reset a pool so as to free
it by its address, it's the reset's tally that has its blocks.

You can ignore a tally without writing `_ =`. The exception is where Stet infers a type from the
call, as at the end of a closure that's passed to `tasks.isolated`.

## Sites, and hunting a leak
`carve`, `carve_allocator`, `free`, `free_at` and `reset` each take a `site`, which is any text that
says where the call was made. An empty one is none. Reports then give the site of each owner's
carve, and of the call that first ended the piece:

```text
bad free: block #4 was freed at hit:9
  owners:
    block #4, gone, carved at gun:41
    in "bullets" #3, 256 bytes at 0x1000, carved at level:20
    in "level" #2, 1024 bytes at 0x1000, carved at level:8
    in "heap" #1, 4096 bytes at 0x1000
```

To read them, use an `Owner`'s `site` and the `Report`'s `ending_site`. A dead piece's sites are
kept as long as its chain.

To find what a level leaked, note the count before you load it, and survey what's newer afterward.

```stet
import tools/nestcheck { Checker, address_space }

fn main() {
  var checker = Checker.new()
  heap = checker.carve_allocator(address_space, "heap", start: 0x1000, size: 4096)
  sounds = checker.carve_allocator(heap, "sounds", start: 0x1000, size: 1024, site: "audio:3")

  before_level = checker.carve_count()
  map = checker.carve(heap, start: 0x1400, size: 2048, site: "level:8")
  _ = checker.carve(sounds, start: 0x1000, size: 64, site: "boss:7")
  _ = checker.carve(sounds, start: 0x1040, size: 64, site: "boss:7")
  _ = checker.carve(heap, start: 0x1c00, size: 100, site: "hud:12")
  checker.free(heap, map, site: "level:90")  // The level is over, and this is all that it frees.

  Console.print("{checker.survey(heap, after: before_level)}")
}
```
```text
live in "heap" #1: 3 pieces, 228 bytes
  128 bytes in 2 blocks, oldest #4, carved at boss:7
  100 bytes in 1 block, oldest #6, carved at hud:12
```

Without `after`, a survey shows all that fills the heap, at any depth, and one of `address_space`
shows every heap. Each byte counts for its innermost piece, so an allocator counts only its *spare*
bytes, which it hasn't handed out. Blocks and allocators have separate rows, and the most bytes come
first.

A `Survey` has its `piece_count`, `bytes` and `rows`. Each `Row` has its `site`, `kind`, `bytes` and
`pieces`, which are the handles, oldest first (core/survey.stet).

## Speed
A reset or a free visits nothing inside the piece: resetting an arena of a million pieces takes
about a microsecond. Later carves tidy up after it, a little each. A reset allocates only to
keep a site that's new, since carves reserve the rest (except in a Checker that has just been
copied). Keeping a new site takes a few microseconds at most, whichever calls gave the earlier ones,
or about 10 once resets and frees have given a million. A tally takes no search either, since each
allocator keeps a running total.

The checker is quickest on blocks of under 64 KB that are evenly spaced, as a pool's are, or carved
upward, as an arena's are. Those go in a row of *slots*, where a call finds them in a few steps
however deep they're nested, and at any of their bytes. Any other piece is *loose*, and takes a
search of a B+ tree.

That holds after any number of resets, frees and moves of pieces that a block isn't inside, with no
further carves. But a move stays quick by leaving most of what's inside it to be tidied up later.
**So inside a moved allocator, checks can be slower for a while,** in step with their depth. Carves
end that, and so do moves of other allocators, but no other call does. It takes about one of those
for every 30 allocators or 60 loose blocks that are waiting, and moving the piece again starts it
over. The same goes for one rare case outside it: a block is carved in the old place of an allocator
that's still being tidied up, and then another of about that size ends or moves there too.

These times are for one core of an AMD EPYC, from test/scale.stet and test/unusual.stet.

| Live blocks | `carve` | `check` | `check_at` |
|-|-:|-:|-:|
| 1,000 in a pool, in rising order | 6 ns | 2 ns | 3 ns |
| 1,000,000 in a pool, in rising order | 12 ns | 3 ns | 3 ns |
| 1,000,000 in a pool, in random order | 45 ns | 9 ns | 5 ns |
| 1,000 loose, in random order | 130 ns | 5 ns | 26 ns |
| 500,000 loose, in random order | 320 ns | 35 ns | 250 ns |

Freeing a block and carving its slot again takes about 20 ns. Moving one out of its slot takes 100
to 700 ns, and moving an arena of 100,000 pools about a microsecond. In an arena where blocks come
and go far above the rest, as in a two-ended one, `check_at` takes about twice as long.

Now and then a free pauses to enlarge the history, or its allocator's list of freed records. That
depends on how many frees came before, and not on what's inside the piece. A move pauses to look at
every allocator only if pieces keep moving too often to be tidied up, and have been to at least as
many new places as there are allocators.

`check_at` finds a block by a signpost on each 4 KB page. Without the right one it walks down
through the block's allocators, at 10 to 20 ns each, which `check` never has to. That can happen in
these layouts, until a block of the same allocator is carved in that page:
- Several allocators have had blocks in one page. It keeps a signpost for the latest, and for the
  deepest of the others if that's over 8 deep. Their near relatives are quick too, but no others.
- Blocks are a multiple of 16 GB apart, since their pages share a signpost.
- The block's allocator has moved, or one around it has, and the block is loose or is more than
  16 MB into its row.

test/frames.stet makes a game's calls, frame after frame: about 240,000 a frame, with 500,000 live
blocks. A frame takes 4 to 6 ms, mostly in waiting for memory on scattered checks. The run peaks
at 29 MB, of which 22 MB is the game's own.

A `Piece` is 24 bytes, and an `Allocator` 32, wherever you keep them.

A block takes 8 bytes in a pool, 14 in an arena and about 50 if it's loose, and some 35 more once it
has moved to another slot or out of one. An allocator takes about 650. Memory follows the most pieces
that each live allocator has held at once, plus the history, plus 16 KB for each 16 MB of addresses
that has had blocks, up to 16 MB in all. That last part can double if allocators are over 8 deep.

### What sites and surveys cost
These times are for one core of an Intel Xeon, on which the calls above take about twice as long.
They're from test/surveys.stet, with 300 different sites of 25 bytes.

| Call | With no site | With a site |
|-|-:|-:|
| `carve` | 15 ns | 30 ns |
| `free`, and `carve` again | 40 ns | 80 ns |

Checks cost the same either way. With a site on every carve and free of a block, test/frames.stet's
frames take about a third longer, and it peaks at 35 MB.

A site adds 4 bytes to a block, however long its text, and 8 to a freed one while it's in the
history. Once some blocks of an allocator have sites, its others may take those 4 bytes too, and
once a freed block has had one, later ones take the 8. Each different text is kept once, for the
Checker's life, so don't put a counter in one. A program that gives no sites pays none of this.

| Survey | Time |
|-|-:|
| A million blocks, carved in rising order | 60 ms |
| A million blocks, carved in random order | 120 ms |
| A million blocks, each with its own site or its own pool | 230 ms |
| A pool of 10 blocks, with or without a million outside it | 0.5 us |

A survey visits all that's inside its allocator, even with `after`. It needs about 80 bytes for each
piece while it runs, and its result keeps a handle for each.

## What's proved, and what's tested
core/model.stet says the rules for a plain list of pieces, with their addresses and parents. The
claims in nestcheck.stet say that every public call acts as it would on that list, after any
sequence of calls, however the pieces are really stored. To see what they promise, read those two
files and core/proofs/rules.stet. The claim on a printed report is in core/report.stet.

**Proved,** of the pieces:
- Every piece lies wholly inside its parent, and overlaps no sibling.
- After a free, the piece and all that was inside it are dead. After a reset, all that was inside
  is. A dead piece's handle never works again, whatever is carved later.
- An accepted call changes only its piece and what's inside that. A rejected one changes nothing.

Of which calls are accepted, whatever their sites:
- `carve` and `carve_allocator` accept exactly the bytes that are inside a live allocator and clear
  of its other pieces. `make_allocator` accepts exactly a live block.
- `resize` and `move` accept exactly a live piece that's sent to its own allocator, stays inside it,
  meets no sibling and cuts off nothing. What's inside the piece moves with it.
- `free` accepts exactly a live piece that's sent to its own allocator. `free_at` does the same for
  the innermost piece at the address, which has to start there.
- `reset` and `survey` accept exactly a live allocator.
- `check` passes exactly when the piece is live, has all of the bytes and has handed none of them
  out. `check_at` passes exactly when they're all in one live block, or there are none.

Of what calls return:
- A tally has the number of live pieces that the reset or freed piece had itself handed out, and the
  sum of their sizes. A survey of that allocator just before, with no `after`, has the same bytes.
- A survey has each live piece inside its allocator that's newer than `after`, once, and no other.
  There's one row for each site and kind, with its pieces oldest first. The rows go from most bytes
  to fewest, and in a tie by oldest piece.
- A row's bytes are its pieces' sizes less what they've handed out, and a survey's totals are the
  sums of its rows.
- `span_of`, `allocator_of`, `piece_at` and `owners` give the right pieces, addresses and sizes, and
  `carve_count` the right count.

Of reports on this Checker's own pieces:
- A free, a resize or a move of a live piece that's sent to the wrong allocator names the right one.
  The exception is a `free_at` of an allocator's own first byte, with nothing carved there, that's
  sent to that allocator. It's rejected, but needn't name another.
- A report says `gone` exactly when its piece is dead.
- It has the piece's whole chain, with the address and size of each live owner, unless it says that
  the piece is dead and forgotten.
- Its second chain, `others`, skips no owner, but may be empty. Under "runs into", it never begins
  with the report's own piece.
- Every owner in a chain, live or gone, has the site that its carve was given.
- `ending_site` is the site of the call that first ended the piece. It's none if the piece is live
  or forgotten.
- Printing a report passes over no owner, however deep the nesting. But what's printed for each, and
  under which heading, is only tested.

Of two Checkers that drew different ids:
- Their handles are unequal, but for `address_space`, which is good in both.
- Each rejects every call that has a handle of the other's, and `span_of` and `allocator_of` give
  none for it.
- The problem is `foreign`, with no `owners` and no `ending_site`. But if only the allocator of a
  free, a resize or a move is the other's, it's reported as any wrong one is, with `others` empty.
- A Checker's own handle is never called `foreign`.

Of a copy's allocator that has the very handle of a live block here:
- A reset or a survey of it, or a carve that fits in the block, is rejected as `foreign`, with both
  chains empty.

**Where the proofs stop.**
- They say what a call does if it returns. Only `span_of` and `allocator_of` are proved never to
  panic or hang, and nothing is proved about time or memory.
- They say little else of a handle that a copy of this Checker made later. A call with one accepts
  only what's allowed for the piece that has the same number here, but it may instead be rejected
  with any report.

**Checked at run time,** by a panic that only a bug here could cause: that the checker reuses an
allocator's records only once they're out of use.

**Only tested:**
- Allocators' names, wherever they're given, and the printed text of reports, surveys and tallies.
- In a report: the call that it repeats, which problem it gives (but for `gone`, `foreign` and
  `wrong_allocator` as above), whose chain `others` is, the size of a dead piece, and which piece it
  says was freed or reset.
- In a survey: its `allocator`, and that its rejection is just like a reset's.
- What sites and surveys cost. test/surveys.stet checks that a million blocks take under a second,
  and that a small pool isn't slowed by what's outside it.
- That new Checkers get different ids, that no handle of another Checker's or a copy's causes a
  panic, and what's in `others` when another Checker's handle is `foreign`.
- That a dead piece is explained for exactly `history` carves, and that the default is 65,536.
- That a reset or a free is quick. test/scale.stet times both on arenas of a million blocks or
  pools, and test/pauses.stet does with new sites. tests/reset.tests checks that a reset allocates
  only for a new site, and that neither builds a large table for one.
- That calls on blocks don't slow down in step with the size of their arena. test/growth.stet times
  the same calls among 500 blocks and among 500,000.
- That depth doesn't slow a check. test/depth.stet times the same blocks 4 and 1,000 deep, in
  drawn layouts and after drawn resets, frees and moves around them.
- That good calls are quick, that memory is reused, and that good handles cause no panic.

The tests use examples, compare random calls with a plain checker that looks at every byte
(tests/plain.tests), and compare whole reports with a reference checker's on generated pools and
arenas (tests/workload.tests). Both comparisons include sites, surveys, tallies, and calls with
another Checker's handles.
