# nestcheck

Game engines often take one huge block of memory and divide it again and again, into arenas and then
pools. An ordinary memory checker sees only the huge block, so an overrun, a stale pointer or a free
to the wrong pool looks fine to it. This package catches those. Your allocators tell it what they
do, and it keeps track of who owns every byte. Addresses are only numbers to it, so it never touches
your memory.

Which calls it accepts and which it rejects is proved, and its speed and the wording of its reports
are only tested. [What's proved, and what's tested](#whats-proved-and-whats-tested) has the details.

## Wiring it to an allocator
Add it to a program with `stet add PATH/TO/THIS/FOLDER tools/nestcheck`. Each Checker draws a random
id, so also write `may use Random` below the package's entry in your package.stet.

A *piece* is a run of bytes that was handed out, or *carved*. It's a *block* until it's made an
*allocator*, which other pieces can be carved from.
1. Make one `Checker`. Carve each heap from `address_space`, and each arena or pool from the
   allocator that gave it its memory.
2. Have each allocator tell the checker when it carves, resizes, moves, frees or resets. Tell the
   checker first, so that a bad call fails before it can damage your allocator.
3. Keep the handle that `carve` returns beside the pointer, and `check` each read or write with it.

```stet
import tools/nestcheck { Allocator, Checker, Piece, address_space }

// A pointer keeps the handle of the piece that it came from.
data Pointer { piece: Piece, address: u64 }

// This is your allocator. It keeps the handle that the checker knows it by.
type Arena { id: Allocator, start: u64, used: u64 = 0 }

fn Arena.allocate(edit self, edit checker: Checker, size: u64) -> Pointer {
  address = @start + @used
  piece = checker.carve(@id, address, size)
  @used += size
  Pointer { piece, address }
}

fn Arena.reset(edit self, edit checker: Checker) {
  checker.reset(@id)
  @used = 0
}

fn play() {
  var checker = Checker.new()
  heap = checker.carve_allocator(address_space, "heap", start: 0x1000, size: 4096)
  id = checker.carve_allocator(heap, "frame", start: 0x1000, size: 1024)
  var frame = Arena { id, start: 0x1000 }

  bullet = frame.allocate(edit checker, 32)
  checker.check(bullet.piece, bullet.address + 8, size: 4)  // This read is fine.

  frame.reset(edit checker)
  _ = frame.allocate(edit checker, 64)
  checker.check(bullet.piece, bullet.address + 8, size: 4)  // This one is stale.
}

fn main() {
  play() catch report { Console.print("{report}") }
}
```
```text
bad access to 4 bytes at 0x1008: "frame" #2 was reset
  owners:
    block #3, gone
    in "frame" #2, 1024 bytes at 0x1000
    in "heap" #1, 4096 bytes at 0x1000
  runs into:
    block #4, 64 bytes at 0x1000
    in "frame" #2, 1024 bytes at 0x1000
    in "heap" #1, 4096 bytes at 0x1000
```

A call that breaks a rule changes nothing, and fails with a `Report`. **Catch it and print it,** as
`main` does here. A report that fails out of `main` is logged on one line, and cut at 1,000 bytes.
You can also match on its `problem` and read its chains, `owners` and `others` (core/report.stet).

demo/main.stet adds pools to this arena. To run it, use
`stet build demo/main.stet -o tmp/demo && tmp/demo`.

## Calls
| Call | What it does |
|-|-|
| `carve(from, start, size)` | It records a new block, and returns its handle, a `Piece`. |
| `make_allocator(piece, name)` | It lets pieces be carved from a block. `carve_allocator` does both steps. |
| `resize(by, piece, size)` | It grows or shrinks a piece where it is. `by` is the allocator that was asked. |
| `move(by, piece, to)` | It moves a piece and its contents within its allocator. It takes a new `size` too, as for realloc. |
| `free(by, piece)`, `free_at(by, address)` | They end a piece and everything inside it, and return the `Tally` of what was inside. |
| `reset(allocator)` | It ends everything inside an allocator, and returns its `Tally`. |
| `check(piece, start, size)` | It checks an access through a pointer that came from that piece. An allocator may touch only what it hasn't handed out. |
| `check_at(start, size)` | It checks that an access is inside one live block. |
| `owners(address)` | It returns the chain of live pieces that own a byte, innermost first. |
| `piece_at(address)`, `span_of(piece)`, `allocator_of(piece)` | They look up a live piece. |
| `survey(allocator)` | It sums up the live pieces inside an allocator, by where they were carved. |
| `carve_count()` | It returns how many pieces have been carved so far. |

## What to watch for
- **Keep the handle beside the pointer if you can.** Once an address has been carved again, only a
  handle can tell a stale pointer from a good one, so `check_at` and `free_at` can't.
- **`free_at` means the innermost piece at the address.** That matters when a pool and its first
  block start at the same byte. While the block is live, the arena's good `free_at` of the pool is
  refused, as a block that was sent to the wrong allocator. Once the block has been freed, a second
  `free_at` of it that's sent to the arena is missed, and ends the whole pool. So call
  `free(arena, pool.piece)` for the pool and `free(pool, block)` for the block, which get both
  right. If you have to free the pool by its address, `reset` it first.
- **Handles survive a move,** both the piece's and those of everything inside it. So an old address
  is caught unless it still falls inside the same piece, as it can after a short slide. A piece
  can't move to another allocator, so carve a new one there and free the old one. A resize or a move
  that would cut off a live piece inside is rejected, and doesn't free that piece.
- **An empty piece takes one address,** as with `malloc(0)`. So if your arena gives out the same
  address again after a request for no bytes, that next carve is rejected as an overlap. Either
  leave empty requests unreported, or have the arena move on by a byte after each.
- **A stale handle is rejected forever.** Its report says how it ended and what it was inside for at
  least the next 65,536 carves, or as many as you ask for with `Checker.new(history: n)`. If a level
  takes more carves than that to fill, ask for more, to have the last level's pieces explained.
- **A handle is only for the Checker that made it.** A call on another Checker's piece is rejected
  as `foreign`, and so is a carve from another's allocator, or a reset of it. If only the allocator
  of a free, a resize or a move is another's, it's reported as any wrong allocator is.
  `address_space` is good in every Checker. To tell handles apart, `Checker.new` draws an id from
  the system's randomness. The chance that two given Checkers draw the same one is 1 in 2^63 - 1,
  or about 10^-19.
- **A copy of a Checker counts as the same one.** Both take the handles that were made before the
  copy. But those that they make afterward aren't told apart, so keep each to its own: the other
  may take it for a piece of its own, and free that. It never panics, though. If it takes an
  allocator for a live block, it rejects a reset, a survey or a carve that fits as `foreign`.
- **A Checker has no lock.** If several tasks allocate, keep it in a shared type of your own.

## What a reset or a free took back
A reset returns a `Tally` of the live pieces that the allocator itself had handed out: their
`piece_count`, and the sum of their sizes in `bytes`. A pool among them is one piece, of its whole
size, so the bytes are those of a survey just before, though that may count more pieces. A free
returns the same for what was still inside the freed piece, which is nothing for a block.

```stet
import tools/nestcheck { Checker, address_space }

fn main() {
  var checker = Checker.new()
  level = checker.carve_allocator(address_space, "level", start: 0x1000, size: 1024)
  bullets = checker.carve_allocator(level, "bullets", start: 0x1000, size: 256)
  _ = checker.carve(bullets, start: 0x1000, size: 32)
  _ = checker.carve(bullets, start: 0x1020, size: 32)

  left = checker.free(level, bullets.piece)
  if left.piece_count > 0 { Console.print("warning: bullets was freed with {left} still in it") }
}
```
```text
warning: bullets was freed with 2 pieces, 64 bytes still in it
```

Test `piece_count` and not `bytes`, since an empty piece has none. If you reset a pool so as to free
it by its address, it's the reset's tally that has its blocks.

You can ignore a tally without writing `_ =`. The exception is where Stet infers a type from the
call, as at the end of a closure that's passed to `tasks.isolated`.

## Sites, and hunting a leak
`carve`, `carve_allocator`, `free`, `free_at` and `reset` each take a `site`, which is any text that
says where the call was made. An empty one is none. Reports then give the site of each owner's
carve, and of the call that first ended the piece, if that call had one:

```text
bad free: block #4 was freed at hit:9
  owners:
    block #4, gone, carved at gun:41
    in "bullets" #3, 256 bytes at 0x1000, carved at level:20
    in "level" #2, 1024 bytes at 0x1000, carved at level:8
    in "heap" #1, 4096 bytes at 0x1000
```

To read them, use an `Owner`'s `site` and the `Report`'s `ending_site`. A piece keeps its site
through any resize, move or `make_allocator`, and a dead piece's sites are kept as long as its
chain.

To find what a level leaked, note the count before you load it, and survey what's newer afterward.

```stet
import tools/nestcheck { Checker, address_space }

fn main() {
  var checker = Checker.new()
  heap = checker.carve_allocator(address_space, "heap", start: 0x1000, size: 4096)
  sounds = checker.carve_allocator(heap, "sounds", start: 0x1000, size: 1024, site: "audio:3")

  before_level = checker.carve_count()
  map = checker.carve(heap, start: 0x1400, size: 2048, site: "level:8")
  _ = checker.carve(sounds, start: 0x1000, size: 64, site: "boss:7")
  _ = checker.carve(sounds, start: 0x1040, size: 64, site: "boss:7")
  _ = checker.carve(heap, start: 0x1c00, size: 100, site: "hud:12")
  checker.free(heap, map, site: "level:90")  // The level is over, and this is all that it frees.

  Console.print("{checker.survey(heap, after: before_level)}")
}
```
```text
live in "heap" #1: 3 pieces, 228 bytes
  128 bytes in 2 blocks, oldest #4, carved at boss:7
  100 bytes in 1 block, oldest #6, carved at hud:12
```

Without `after`, a survey shows all that fills the heap, at any depth, and one of `address_space`
shows every heap. Each byte counts for its innermost piece, so an allocator counts only its *spare*
bytes, which it hasn't handed out. Blocks and allocators have separate rows, and the most bytes come
first.

A `Survey` has its `piece_count`, `bytes` and `rows`. Each `Row` has its `site`, `kind`, `bytes` and
`pieces`, which are the handles, oldest first (core/survey.stet).

## What's proved, and what's tested
What's proved is checked by Stet's prover for every input, after any sequence of calls. What's only
tested has been tried on examples and on generated calls.

core/model.stet says the rules for a plain list of pieces, with their addresses and parents. The
claims in nestcheck.stet say that every public call acts as it would on that list, however the
pieces are really stored. To see what they promise, read those two files and core/proofs/rules.stet.
The claim on a printed report is in core/report.stet.

### Proved
The pieces keep these rules:
- Every piece lies wholly inside its parent, and overlaps no sibling.
- After a free, the piece and all that was inside it are dead. After a reset, all that was inside
  is. A dead piece's handle never works again, whatever is carved later.
- An accepted call changes only its piece and what's inside that. A rejected one changes nothing.

Just the right calls are accepted, whatever their sites:
- `carve` and `carve_allocator` accept exactly the bytes that are inside a live allocator and clear
  of its other pieces. `make_allocator` accepts exactly a live block.
- `resize` and `move` accept exactly a live piece that's sent to its own allocator, stays inside it,
  meets no sibling and cuts off nothing. What's inside the piece moves with it.
- `free` accepts exactly a live piece that's sent to its own allocator. `free_at` does the same for
  the innermost piece at the address, which has to start there.
- `reset` and `survey` accept exactly a live allocator.
- `check` passes exactly when the piece is live, has all of the bytes and has handed none of them
  out. `check_at` passes exactly when they're all in one live block, or there are none.

Calls return the right answers:
- A tally has the number of live pieces that the reset or freed piece had itself handed out, and the
  sum of their sizes. A survey of that allocator just before, with no `after`, has the same bytes.
- A survey has each live piece inside its allocator that's newer than `after`, once, and no other.
  There's one row for each site and kind, with its pieces oldest first. The rows go from most bytes
  to fewest, and in a tie by oldest piece.
- A row's bytes are its pieces' sizes less what they've handed out, and a survey's totals are the
  sums of its rows.
- `span_of`, `allocator_of`, `piece_at` and `owners` give the right pieces, addresses and sizes, and
  `carve_count` the right count.

These hold for reports on this Checker's own pieces:
- A free, a resize or a move of a live piece that's sent to the wrong allocator names the right one.
  The exception is a `free_at` of an allocator's own first byte, with nothing carved there, that's
  sent to that allocator. It's rejected, but needn't name another.
- A report says `gone` exactly when its piece is dead.
- It has the piece's whole chain, with the address and size of each live owner, unless it says that
  the piece is dead and forgotten.
- Its second chain, `others`, skips no owner, but may be empty. Under "runs into", it never begins
  with the report's own piece.
- Every owner in a chain, live or gone, has the site that its carve was given.
- `ending_site` is the site of the call that first ended the piece. It's none if the piece is live
  or forgotten.
- Printing a report passes over no owner, however deep the nesting. But what's printed for each, and
  under which heading, is only tested.

These hold for two Checkers that drew different ids:
- Their handles are unequal, but for `address_space`, which is good in both.
- Each rejects every call that has a handle of the other's, and `span_of` and `allocator_of` give
  none for it.
- The problem is `foreign`, with no `owners` and no `ending_site`. But if only the allocator of a
  free, a resize or a move is the other's, it's reported as any wrong one is, with `others` empty.
- A Checker's own handle is never called `foreign`.

If a copy's allocator has the very handle of a live block here, then a reset or a survey of it, or a
carve that fits in the block, is rejected as `foreign`, with both chains empty.

### Where the proofs stop
- They say what a call does if it returns. Only `span_of` and `allocator_of` are proved never to
  panic or hang, and nothing is proved about time or memory.
- They say little else of a handle that a copy of this Checker made later. A call with one accepts
  only what's allowed for the piece that has the same number here, but it may instead be rejected
  with any report.
- It isn't proved that the checker reuses an allocator's records only once they're out of use.
  That's checked at run time, by a panic that only a bug here could cause.

### Only tested
- Allocators have the right names, and reports, surveys and tallies print the right text.
- A report repeats the right call and gives the right problem, though `gone`, `foreign` and
  `wrong_allocator` are proved as above. Its `others` is the right piece's chain, a dead piece has
  the right size, and the right piece is said to have been freed or reset.
- A survey has the right `allocator`, and is rejected just as a reset is.
- New Checkers get different ids, no handle of another Checker's or a copy's causes a panic, and a
  `foreign` report on another Checker's handle has the right `others`.
- A dead piece is explained for exactly `history` carves, and the default is 65,536.
- A reset or a free is quick. test/scale.stet times both on arenas of a million blocks or pools, and
  test/pauses.stet does with new sites. tests/reset.tests checks that a reset allocates only for a
  new site, and that neither builds a large table for one.
- Calls on blocks don't slow down in step with the size of their arena. test/growth.stet times the
  same calls among 500 blocks and among 500,000.
- Depth doesn't slow a check, except as the next section says. test/depth.stet times the same blocks
  4 and 1,000 deep, in drawn layouts and after drawn resets, frees and moves around them.
- A survey of a million blocks takes under a second, and a small pool's isn't slowed by what's
  outside it. test/surveys.stet checks both, and times what sites cost.
- Good calls are quick, memory is reused, and good handles cause no panic.

The tests use examples, compare random calls with a plain checker that looks at every byte
(tests/plain.tests), and compare whole reports with a reference checker's on generated pools and
arenas (tests/workload.tests). Both comparisons include sites, surveys, tallies, and calls with
another Checker's handles.

## Costs and limits
SPEED.md has the full measurements, and the reasons for them.

### Time
The checker is quickest on blocks of under 64 KB that are evenly spaced, as a pool's are, or carved
upward, as an arena's are. It keeps those in a row, where a check takes 2 to 10 ns and a carve 6 to
45, however deep they're nested. Any other piece is *loose*. Among 500,000 of those, a `check` takes
about 35 ns, and a `check_at` or a carve about 300. A site doubles the time of a carve or a free.

A reset or a free takes about a microsecond, even with a million pieces inside, or up to about 10
with a new site. Moving an arena of 100,000 pools takes about a microsecond too. These cases are
slower:
- **Inside a moved allocator, checks slow down in step with their depth for a while.** Only carves
  and moves of other allocators end that, at about one for every 30 allocators or 60 loose blocks
  inside, and moving it again starts it over. In rare cases, the same goes for a block that's carved
  in the old place of an allocator that has just ended or moved.
- **`check_at` can take 10 to 20 ns for each level of nesting,** which `check` never needs. That
  happens where several allocators share a 4 KB page, where blocks are a multiple of 16 GB apart,
  and in a moved allocator's loose blocks or beyond 16 MB into its row. It also takes twice as long
  in an arena that's used from both ends.
- **A free or a move can pause now and then.** A free pauses to enlarge its lists of what was freed,
  whatever is inside the piece. A move pauses to look at every allocator, but only if pieces keep
  moving to new places with few carves between. A reset allocates only for a new site, or in a
  Checker that has just been copied.
- **A survey's time follows the most that its allocator has held,** even with `after`. It takes 60
  to 230 ms for a million blocks, and still about a millisecond for 10 blocks left of a million.

### Memory
A block takes 8 to 14 bytes in a row, about 50 if it's loose, and some 35 more once it has moved. A
site adds 4, and an allocator takes about 650. Finding blocks by address takes at most 32 MB, and a
survey needs about 80 bytes a piece while it runs. A `Piece` is 24 bytes, and an `Allocator` 32,
wherever you keep them.
- **The memory for allocators is reused, but isn't given back.** About 135 MB is still held after a
  level of 200,000 pools is freed. A live allocator's memory follows the most pieces that it has
  held at once.
- **A queue that moves ever upward takes more than a ring.** With 100,000 blocks it peaks at about
  83 MB, against 12 MB.
- **The history is larger after resets than after frees.** The default one takes about 40 MB for an
  arena that's reset after each block, or 70 MB if the blocks are large, against 6 MB if they're
  freed. A shorter `history` takes less.
- **Each different site is kept for the Checker's life,** so don't put a counter in one.
