// Times calls that miss the checker's shortcuts, and a tiny checker. It panics if one is rejected,
// or if an arena is slow to use from both ends.

import nestcheck { Allocator, Checker, Piece, address_space }
import random
import ./support { timed_each }

const base: u64 = 0x7f00_0000_0000

data Block { piece: Piece, start: u64, size: u64 }

fn add_heap(edit checker: Checker) -> Allocator {
  checker.carve_allocator(address_space, "heap", base, 1 << 40)
}

fn time_tiny_checker() {
  timed_each("a new checker, two carves and a check", 20_000, _ => {
    var checker = Checker.new()
    heap = add_heap(edit checker)
    checker.check(checker.carve(heap, base, 64), base, 8)
  })
}

// No row of slots suits blocks of any size at any address, in any order.
fn time_malloc(count: Size) {
  var checker = Checker.new(), rng = random.new(1)
  heap = add_heap(edit checker)
  var blocks = List.filled_by(count, i => Block {
    piece: heap.piece,
    start: base + u64(i * 300 + rng.below(40)),
    size: u64(rng.between(8, 250)),
  })

  rng.shuffle(edit blocks)
  title = "{count.with_commas()} blocks anywhere:"
  timed_each("{title} carve", count, i => {
    blocks[i].piece = checker.carve(heap, blocks[i].start, blocks[i].size)
  })

  rng.shuffle(edit blocks)
  timed_each(
    "{title} check",
    1_000_000,
    i => checker.check(blocks[i % count].piece, blocks[i % count].start, 8),
  )
  timed_each("{title} check_at", 1_000_000, i => checker.check_at(blocks[i % count].start, 8))
  timed_each("{title} free and carve", 1_000_000, i => {
    edit block = blocks[i % count]
    checker.free(heap, block.piece)
    block.piece = checker.carve(heap, block.start, block.size)
  })
}

fn time_short_lives() {
  var checker = Checker.new()
  heap = add_heap(edit checker)
  timed_each("three carves and frees on a stack", 300_000, i => {
    size = u64(16 + i % 7)
    first = checker.carve(heap, base, size)
    second = checker.carve(heap, base + size, 100)
    checker.free(heap, checker.carve(heap, base + size + 100, 9))
    checker.free(heap, second)
    checker.free(heap, first)
  })

  timed_each("a carve and a reset", 1_000_000, _ => {
    _ = checker.carve(heap, base, 64)
    checker.reset(heap)
  })
}

fn time_moving_arena() {
  var checker = Checker.new()
  heap = add_heap(edit checker)
  arena = checker.carve_allocator(heap, "arena", base, 1 << 30)
  for i in 0..100_000 {
    pool = checker.carve_allocator(arena, "pool", base + u64(i) * 256, 256)
    _ = checker.carve(pool, base + u64(i) * 256, 64)
  }

  timed_each("move an arena of 100,000 pools, and check a block", 100_000, i => {
    checker.move(heap, arena.piece, base + u64(i + 1))
    checker.check_at(base + u64(i + 1 + i * 256), 8)
  })
}

fn time_empty_stretch() {
  var checker = Checker.new()
  heap = add_heap(edit checker)
  blocks = List.filled_by(1_000_000, i => checker.carve(heap, base + u64(i) * 16, 16))
  for block in blocks[..500_000] { checker.free(heap, block) }
  timed_each("check the bytes of 500,000 freed blocks", 1000, i => {
    checker.check(heap.piece, base + u64(i), 7_990_000)
  })
}

// A level is loaded from the bottom up, and then scratch memory is taken from the top.
fn time_two_ends() {
  var checker = Checker.new(), address = base
  arena = checker.carve_allocator(address_space, "arena", base, 128 << 20)
  for i in 0..1_000_000 {
    size = u64(8 + i % 57)
    _ = checker.carve(arena, address, size)
    address += size
  }

  nanoseconds = timed_each("a carve and a free far above 1,000,000 blocks", 200_000, _ => {
    checker.free(arena, checker.carve(arena, base + (128 << 20) - 256, 256))
  })

  if nanoseconds > 2000.0 {
    panic("an arena's top end should be quick, however full its bottom is")
  }
}

fn main() {
  time_tiny_checker()
  for count in [1000, 500_000] { time_malloc(count) }
  time_short_lives()
  time_moving_arena()
  time_empty_stretch()
  time_two_ends()
}
