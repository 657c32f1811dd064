// README.md's first example. arena.tests checks that the two are the same.

import nestcheck { Allocator, Checker, Piece, address_space }

// A pointer keeps the handle of the piece that it came from.
data Pointer { piece: Piece, address: u64 }

// This is your allocator. It keeps the handle that the checker knows it by.
type Arena { id: Allocator, start: u64, used: u64 = 0 }

fn Arena.allocate(edit self, edit checker: Checker, size: u64) -> Pointer {
  address = @start + @used
  piece = checker.carve(@id, address, size)
  @used += size
  Pointer { piece, address }
}

fn Arena.reset(edit self, edit checker: Checker) {
  checker.reset(@id)
  @used = 0
}

fn play() {
  var checker = Checker.new()
  heap = checker.carve_allocator(address_space, "heap", start: 0x1000, size: 4096)
  id = checker.carve_allocator(heap, "frame", start: 0x1000, size: 1024)
  var frame = Arena { id, start: 0x1000 }

  bullet = frame.allocate(edit checker, 32)
  checker.check(bullet.piece, bullet.address + 8, size: 4)  // This read is fine.

  frame.reset(edit checker)
  _ = frame.allocate(edit checker, 64)
  checker.check(bullet.piece, bullet.address + 8, size: 4)  // This one is stale.
}

fn main() {
  play() catch report { Console.print("{report}") }
}
