# nestcheck

A memory checker for pools carved from arenas carved from heaps. Your allocators tell it what they
do, and it catches the bad frees and accesses that look valid to the outermost one. Addresses are
only numbers to it, so it never touches your memory.

Add it to a program with `stet add PATH/TO/THIS/FOLDER tools/nestcheck`.

```stet
import tools/nestcheck { Checker, address_space }

fn main() {
  var checker = Checker.new()
  heap = checker.carve_allocator(address_space, "heap", start: 0x1000, size: 4096)
  arena = checker.carve_allocator(heap, "frame", start: 0x1000, size: 1024)
  pool = checker.carve_allocator(arena, "bullets", start: 0x1000, size: 256)
  bullet = checker.carve(pool, start: 0x1000, size: 32)
  checker.check(bullet, start: 0x1008, size: 4)  // This is fine.

  checker.reset(arena)
  _ = checker.carve(arena, start: 0x1000, size: 64)
  checker.check(bullet, start: 0x1008, size: 4) catch report { Console.print("{report}") }
}
```
```text
bad access to 4 bytes at 0x1008: "frame" #2 was reset
  owners:
    block #4, gone
    in "bullets" #3, gone
    in "frame" #2, 1024 bytes at 0x1000
    in "heap" #1, 4096 bytes at 0x1000
  runs into:
    block #5, 64 bytes at 0x1000
    in "frame" #2, 1024 bytes at 0x1000
    in "heap" #1, 4096 bytes at 0x1000
```

demo/main.stet wires up an arena and some pools. To run it:
`stet build demo/main.stet -o tmp/demo && tmp/demo`.

## Calls
A *piece* is a run of bytes that was carved. It's a *block* until it's made an *allocator*.

| Call | What it does |
|-|-|
| `carve(from, start, size)` | Records a new block, and returns its handle, a `Piece`. |
| `make_allocator(piece, name)` | Lets pieces be carved from a block. `carve_allocator` does both steps. |
| `resize(by, piece, size)` | Grows or shrinks a piece where it is. |
| `move(by, piece, to)` | Moves a piece and its contents within its allocator. It takes a new `size` too, as for realloc. |
| `free(by, piece)`, `free_at(by, address)` | Ends a piece and everything inside it. |
| `reset(allocator)` | Ends everything inside an allocator. |
| `check(piece, start, size)` | Checks an access through a pointer that came from that piece. An allocator may touch only what it hasn't handed out. |
| `check_at(start, size)` | Checks that an access is inside one live block. |
| `owners(address)` | Returns the chain of live pieces that own a byte, innermost first. |
| `piece_at(address)`, `span_of(piece)`, `allocator_of(piece)` | Look up a live piece. |

A call that breaks a rule fails with a `Report`. Print it, or match on its `problem` and read its
chains, `owners` and `others` (core/report.stet).

- **Keep the handle beside the pointer if you can.** Once an address has been carved again, only a
  handle can tell a stale pointer from a good one, so `check_at` and `free_at` can't.
- **A stale handle is rejected forever.** Its report says how it ended and what it was inside for at
  least the next 65,536 carves, or as many as you ask for with `Checker.new(history: n)`.
- **A handle is only for the Checker that made it,** and that isn't checked.
- **A Checker has no lock.** If several tasks allocate, keep it in a shared type of your own.

## Speed
A reset or a free visits nothing inside the piece. A call takes a step for each level of nesting,
and at most a few searches of a B+ tree (one at each level, if it's given only an address). Later
carves reuse the records of dead pieces, so memory follows the most pieces that were live at once,
plus the history: about 70 bytes a block and 550 an allocator.

These times are from test/scale.stet on one Xeon core, for blocks that are three allocators deep.

| Live blocks | `carve` | `check` | `check_at` | `move` | `free` and `carve` |
|-|-:|-:|-:|-:|-:|
| 1,000, in rising order | 30 ns | 6 ns | 35 ns | 100 ns | 70 ns |
| 1,000,000, in rising order | 65 ns | 14 ns | 55 ns | 150 ns | 120 ns |
| 1,000,000, in random order | 470 ns | 16 ns | 200 ns | 510 ns | 730 ns |

Resetting an arena of a million pieces takes about a microsecond.

## What's proved, and what's tested
These are proved of every call that returns, taking the checker's records as they stand:
- A rejected `carve`, `make_allocator`, `resize`, `move`, `free`, `free_at` or `reset` changes nothing.
- `free` succeeds exactly when the piece is live and is sent to its own allocator, and then the piece
  is no longer live. Sent to any other, a live piece's report names the right one.
- `carve` accepts only bytes that are wholly inside a live parent. `check` accepts only a live piece,
  and only bytes that are inside it. No address or size gets past these by wrapping around.

Keeping the records, and working out from them where a piece is and whether it's live, are only
tested: by examples, and by comparing random calls with a plain checker that looks at every byte
(tests/plain.tests). That covers siblings never overlapping, descendants ending with their parent,
resizes and moves staying inside, the search for the innermost piece, the chains in reports, and good
carves and accesses being accepted. The speed of a reset, the reuse of memory and the absence of
panics are only tested too.
