// Runs the built checker on a million pieces, and on deep nesting. It prints what each call costs,
// and panics if an answer is wrong or a reset is slow.

import nestcheck { Allocator, Checker, Piece, address_space }
import random

const count = 1_000_000
const base: u64 = 0x7f00_0000_0000
const stride: u64 = 64

fn address(i: Int) -> u64 { base + u64(i) * stride }

fn timed(title: Str, calls: Int, work: fn() fails nestcheck.Report) -> Duration {
  start = Clock.monotonic()
  work()
  time = Clock.monotonic() - start
  Console.print(
    "{title.pad_end(44)}{(time.float_seconds() * 1e9 / F64(calls)).to_fixed(0).pad_start(8)} ns"
  )
  time
}

fn confirm(is_true: Bool, rule: Str) {
  if not is_true { panic("expected that {rule}") }
}

// Blocks are three allocators deep, and each call takes them in the given order.
fn time_blocks(title: Str, order: [Int]) {
  var checker = Checker.new()
  heap = checker.carve_allocator(address_space, "heap", base, 1 << 32)
  arena = checker.carve_allocator(heap, "arena", base, 1 << 31)
  pool = checker.carve_allocator(arena, "pool", base, 1 << 30)
  var blocks = List.filled(order.size, pool.piece)
  rounds = count / order.size
  Console.print("{order.size.with_commas()} blocks, {title}")

  _ = timed("  carve, with a reset when it's full", count, () => {
    for _ in 0..rounds {
      checker.reset(pool)
      for at, i in order { blocks[at] = checker.carve(pool, address(i), 32) }
    }
  })

  // Each round reads other bytes, or the compiler would share the work of several rounds.
  _ = timed("  check", count, () => {
    for round in 0..rounds {
      for at, i in order { checker.check(blocks[at], address(i) + u64(round % 8), 8) }
    }
  })

  _ = timed("  check_at", count, () => {
    for round in 0..rounds {
      for i in order { checker.check_at(address(i) + u64(round % 8), 8) }
    }
  })

  _ = timed("  move", count, () => {
    for round in 0..rounds {
      for at, i in order {
        checker.move(pool, blocks[at], address(i) + u64(1 + round % 2))
      }
    }
  })

  _ = timed("  free, and carve again", count, () => {
    for _ in 0..rounds {
      for block in blocks { checker.free(pool, block) }
      for at, i in order { blocks[at] = checker.carve(pool, address(i), 32) }
    }
  })
}

fn fill(edit checker: Checker, arena: Allocator, blocks_per_pool: Int) -> List<Piece> {
  var blocks = List<Piece>()
  for first in 0..count by blocks_per_pool {
    pool = checker.carve_allocator(arena, "pool", address(first), u64(blocks_per_pool) * stride)
    for i in first..first + blocks_per_pool { blocks.push(checker.carve(pool, address(i), 32)) }
  }

  blocks
}

fn time_reset(blocks_per_pool: Int) {
  var checker = Checker.new(), best = 1h
  arena = checker.carve_allocator(address_space, "arena", base, 1 << 32)
  var blocks = fill(edit checker, arena, blocks_per_pool)
  Console.print("{count.with_commas()} blocks, {blocks_per_pool.with_commas()} to a pool")
  for _ in 0..3 {
    best = min(best, timed("  reset", 1, () => checker.reset(arena)))
    stale = replace(edit blocks, fill(edit checker, arena, blocks_per_pool))
    confirm(stale.all(block => checker.span_of(block) is none), "a reset ends every block")
    confirm(blocks.all(block => checker.span_of(block) is not none), "the new blocks are live")
  }

  // Visiting a million pieces would take milliseconds. The best of three ignores a busy machine.
  confirm(best < 100us, "a reset is quick")
}

fn nest_deeply(depth: Int) {
  var checker = Checker.new(history: 0)
  for _ in 0..2 {
    var inner = address_space
    for _ in 0..depth {
      inner = checker.carve_allocator(inner, "nested", base, stride)
    }

    confirm(checker.owners(base).size == depth, "the whole chain is reported")
    checker.reset(address_space)
    confirm(checker.span_of(inner.piece) is none, "a reset reaches every level")
  }
}

fn main() {
  for size in [1000, count] {
    var order = List.filled_by(size, i => i), rng = random.new(1)
    time_blocks("in rising order", order)
    rng.shuffle(edit order)
    time_blocks("in random order", order)
  }

  for blocks_per_pool in [1, 1000, count] { time_reset(blocks_per_pool) }
  nest_deeply(10_000)
}
