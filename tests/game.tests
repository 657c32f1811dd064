// The layout that most tests start from.

import nestcheck { Allocator, Checker, Owner, Piece, Report, address_space }

pub const top = u64.max_value()

pub data Game { checker: Checker, heap: Allocator, arena: Allocator, pool: Allocator, block: Piece }

// The pool is at the very start of the arena, and the block is at the very start of the pool.
pub fn new_game() -> Game {
  var checker = Checker.new()
  heap = checker.carve_allocator(address_space, "heap", 0x1000, 0x1000)
  arena = checker.carve_allocator(heap, "arena", 0x1100, 0x400)
  pool = checker.carve_allocator(arena, "pool", 0x1100, 0x100)
  block = checker.carve(pool, 0x1100, 0x10)
  Game { checker, heap, arena, pool, block }
}

pub fn names(chain: [Owner]) -> Text { chain.map(owner => owner.name else "block").join(" ") }

pub fn report_of(call: fn() fails Report) -> Report {
  call() catch report { return report }
  panic("the call should have been rejected")
}
