# nestcheck

A memory checker for pools carved from arenas carved from heaps. Your allocators tell it what they
do, and it catches the bad frees and accesses that look valid to the outermost one. Addresses are
only numbers to it, so it never touches your memory.

Add it to a program with `stet add PATH/TO/THIS/FOLDER tools/nestcheck`.

```stet
import tools/nestcheck { Checker, address_space }

fn main() {
  var checker = Checker.new()
  heap = checker.carve_allocator(address_space, "heap", start: 0x1000, size: 4096)
  arena = checker.carve_allocator(heap, "frame", start: 0x1000, size: 1024)
  pool = checker.carve_allocator(arena, "bullets", start: 0x1000, size: 256)
  bullet = checker.carve(pool, start: 0x1000, size: 32)
  checker.check(bullet, start: 0x1008, size: 4)  // This is fine.

  checker.reset(arena)
  _ = checker.carve(arena, start: 0x1000, size: 64)
  checker.check(bullet, start: 0x1008, size: 4) catch report { Console.print("{report}") }
}
```
```text
bad access to 4 bytes at 0x1008: "frame" #2 was reset
  owners:
    block #4, gone
    in "bullets" #3, gone
    in "frame" #2, 1024 bytes at 0x1000
    in "heap" #1, 4096 bytes at 0x1000
  runs into:
    block #5, 64 bytes at 0x1000
    in "frame" #2, 1024 bytes at 0x1000
    in "heap" #1, 4096 bytes at 0x1000
```

demo/main.stet wires up an arena and some pools. To run it:
`stet build demo/main.stet -o tmp/demo && tmp/demo`.

## Calls
A *piece* is a run of bytes that was carved. It's a *block* until it's made an *allocator*.

| Call | What it does |
|-|-|
| `carve(from, start, size)` | Records a new block, and returns its handle, a `Piece`. |
| `make_allocator(piece, name)` | Lets pieces be carved from a block. `carve_allocator` does both steps. |
| `resize(by, piece, size)` | Grows or shrinks a piece where it is. |
| `move(by, piece, to)` | Moves a piece and its contents within its allocator. It takes a new `size` too, as for realloc. |
| `free(by, piece)`, `free_at(by, address)` | Ends a piece and everything inside it. |
| `reset(allocator)` | Ends everything inside an allocator. |
| `check(piece, start, size)` | Checks an access through a pointer that came from that piece. An allocator may touch only what it hasn't handed out. |
| `check_at(start, size)` | Checks that an access is inside one live block. |
| `owners(address)` | Returns the chain of live pieces that own a byte, innermost first. |
| `piece_at(address)`, `span_of(piece)`, `allocator_of(piece)` | Look up a live piece. |

A call that breaks a rule fails with a `Report`. Print it, or match on its `problem` and read its
chains, `owners` and `others` (core/report.stet).

- **Keep the handle beside the pointer if you can.** Once an address has been carved again, only a
  handle can tell a stale pointer from a good one, so `check_at` and `free_at` can't.
- **A stale handle is rejected forever.** Its report says how it ended and what it was inside for at
  least the next 65,536 carves, or as many as you ask for with `Checker.new(history: n)`. If a level
  takes more carves than that to fill, ask for more, to have the last level's pieces explained.
- **A handle is only for the Checker that made it,** and that isn't checked.
- **A Checker has no lock.** If several tasks allocate, keep it in a shared type of your own.

## Speed
A reset or a free visits nothing inside the piece: resetting an arena of a million pieces takes
about a microsecond. Later carves tidy up after it, a little each.

The checker is quickest on blocks of under 64 KB that are evenly spaced, as a pool's are, or carved
upward, as an arena's are. Those go in a row of *slots*, where a call finds them in a few steps
however deep they're nested. Any other piece is *loose*, and takes a search of a B+ tree.

These times are for one core of an AMD EPYC, from test/scale.stet and test/unusual.stet.

| Live blocks | `carve` | `check` | `check_at` |
|-|-:|-:|-:|
| 1,000 in a pool, in rising order | 6 ns | 2 ns | 3 ns |
| 1,000,000 in a pool, in rising order | 12 ns | 3 ns | 3 ns |
| 1,000,000 in a pool, in random order | 45 ns | 9 ns | 5 ns |
| 1,000 loose, in random order | 130 ns | 5 ns | 26 ns |
| 500,000 loose, in random order | 320 ns | 35 ns | 250 ns |

Freeing a block and carving its slot again takes about 20 ns. Moving one out of its slot takes 100
to 700 ns, and moving an arena of 100,000 pools about a microsecond.

test/frames.stet makes a game's calls, as TICKET.md describes them: about 240,000 a frame, with
500,000 live blocks. A frame takes 4 to 6 ms, mostly in waiting for memory on scattered checks. The
run peaks at 25 MB, of which 18 MB is the game's own.

A block takes 8 bytes in a pool, 14 in an arena and about 50 if it's loose, and some 35 more once it
has moved to another slot or out of one. An allocator takes about 600. Memory follows the most pieces
that each live allocator has held at once, plus the history, plus 16 KB for each 16 MB of addresses
that has had blocks, up to 16 MB in all.

## What's proved, and what's tested
These are proved of every call that returns, taking the checker's records as they stand:
- A rejected `carve`, `make_allocator`, `resize`, `move`, `free`, `free_at` or `reset` changes nothing.
- `free` accepts a live piece that's sent to its own allocator. Sent to any other, a live piece is
  rejected, and the report names the right one.
- A `carve` that goes by the full rules accepts only bytes that are wholly inside a live parent. Such
  a `check` accepts only a live piece, and only bytes that are inside it. No address or size gets
  past these by wrapping around. But most good calls take a shortcut past the full rules
  (core/ledger_shortcuts.stet), and that the shortcuts keep to them is only tested.

Keeping the records, and working out from them where a piece is and whether it's live, are only
tested: by examples, by comparing random calls with a plain checker that looks at every byte
(tests/plain.tests), and by comparing whole reports with a reference checker's on generated pools
and arenas (tests/workload.tests). That covers siblings never overlapping, a freed piece and its
descendants being dead, `free` rejecting a dead piece, resizes and moves staying inside, the search
for the innermost piece, the chains in reports, and good carves and accesses being accepted. The
speed of a reset, the reuse of memory and the absence of panics are only tested too.
