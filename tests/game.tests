// The layouts that most tests start from.

import nestcheck { Allocator, Checker, Owner, Piece, address_space }

pub const top = u64.max_value()

pub data Game { checker: Checker, heap: Allocator, arena: Allocator, pool: Allocator, block: Piece }

// The pool is at the very start of the arena, and the block is at the very start of the pool.
pub fn new_game() -> Game {
  var checker = Checker.new()
  heap = checker.carve_allocator(address_space, "heap", 0x1000, 0x1000)
  arena = checker.carve_allocator(heap, "arena", 0x1100, 0x400)
  pool = checker.carve_allocator(arena, "pool", 0x1100, 0x100)
  block = checker.carve(pool, 0x1100, 0x10)
  Game { checker, heap, arena, pool, block }
}

pub fn names(chain: [Owner]) -> Text { chain.map(owner => owner.name else "block").join(" ") }

// A layout whose carves have sites, but for the heap's and the last block's.
pub data Level {
  checker: Checker,
  heap: Allocator,
  level: Allocator,
  bullets: Allocator,
  first_shot: Piece,
  boss_shot: Piece,
  second_shot: Piece,
}

pub fn new_level(history: Size = 65_536) -> Level {
  var checker = Checker.new(history)
  heap = checker.carve_allocator(address_space, "heap", 0x1000, 4096)
  level = checker.carve_allocator(heap, "level", 0x1000, 1024, site: "level:8")
  bullets = checker.carve_allocator(level, "bullets", 0x1000, 256, site: "level:20")
  first_shot = checker.carve(bullets, 0x1000, 32, site: "gun:41")
  boss_shot = checker.carve(bullets, 0x1020, 32, site: "boss:7")
  second_shot = checker.carve(bullets, 0x1040, 32, site: "gun:41")
  _ = checker.carve(heap, 0x1800, 100)
  Level { checker, heap, level, bullets, first_shot, boss_shot, second_shot }
}

// A heap (#1), a pool (#2) and a block (#3) that all start at one address, and have no sites.
pub data Worker { checker: Checker, heap: Allocator, pool: Allocator, block: Piece }

// A tag in the allocators' names tells one worker from another.
pub fn new_worker(tag: Str = "", start: u64 = 0x1000) -> Worker {
  var checker = Checker.new()
  heap = checker.carve_allocator(address_space, "heap {tag}".trim(), start, 4096)
  pool = checker.carve_allocator(heap, "pool {tag}".trim(), start, 256)
  block = checker.carve(pool, start, 32)
  Worker { checker, heap, pool, block }
}
