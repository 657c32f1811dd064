// A small game's allocators, wired to a Checker. The game makes three mistakes, and each would look
// fine to a checker that knew only about the heap.

import nestcheck { Allocator, Checker, Piece, address_space }

// A pointer keeps the handle of the piece that it came from.
data Pointer { piece: Piece, address: u64 }

// Hands out its bytes from the bottom up, and takes them all back at once.
type Arena { id: Allocator, start: u64, used: u64 = 0 }

// Hands out slots of one size.
type Pool { id: Allocator, slot_size: u64, vacant: List<u64> }

fn Arena.allocate(edit self, edit checker: Checker, size: u64) -> Pointer {
  address = @start + @used
  piece = checker.carve(@id, address, size)
  @used += size
  Pointer { piece, address }
}

fn Arena.reset(edit self, edit checker: Checker) {
  checker.reset(@id)
  @used = 0
}

fn Arena.add_pool(
  edit self,
  edit checker: Checker,
  name: Str,
  slot_size: u64,
  slots: Size,
) -> Pool {
  memory = @allocate(edit checker, slot_size * u64(slots))
  vacant = List.filled_by(slots, i => memory.address + u64(i) * slot_size).reversed()
  Pool { id: checker.make_allocator(memory.piece, name), slot_size, vacant }
}

fn Pool.allocate(edit self, edit checker: Checker) -> Pointer {
  address = @vacant.pop() else panic("the demo never fills a pool")
  Pointer { piece: checker.carve(@id, address, @slot_size), address }
}

// The checker is told first, so that a bad free never reaches the list of vacant slots.
fn Pool.free(edit self, edit checker: Checker, pointer: Pointer) {
  checker.free(@id, pointer.piece)
  @vacant.push(pointer.address)
}

fn main() {
  var checker = Checker.new()
  heap = checker.carve_allocator(address_space, "heap", 0x10_0000, 1 << 20)
  var level = Arena {
    id: checker.carve_allocator(heap, "level", 0x10_0000, 4096),
    start: 0x10_0000,
  }

  var bullets = level.add_pool(edit checker, "bullets", slot_size: 32, slots: 16)
  var sparks = level.add_pool(edit checker, "sparks", slot_size: 16, slots: 8)
  bullet = bullets.allocate(edit checker)
  _ = bullets.allocate(edit checker)
  checker.check(bullet.piece, bullet.address, 32)

  Console.print("A write runs off the end of a bullet.")
  checker.check(bullet.piece, bullet.address + 28, 8) catch report { Console.print("{report}") }

  Console.print("\nThe bullet is given back to the wrong pool.")
  sparks.free(edit checker, bullet) catch report { Console.print("{report}") }

  Console.print("\nThe next level puts an enemy at the same address, and the old bullet is read.")
  level.reset(edit checker)
  var enemies = level.add_pool(edit checker, "enemies", slot_size: 64, slots: 4)
  _ = enemies.allocate(edit checker)
  checker.check(bullet.piece, bullet.address, 4) catch report { Console.print("{report}") }
}
