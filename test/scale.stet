// Runs the built checker on a million pieces, and on deep nesting. It prints what each call costs,
// and panics if an answer is wrong or if it's slow to reset or free a full arena.

import nestcheck { Allocator, Checker, Piece, Tally, address_space }
import random
import /tests/reports { report_of }
import ./support { confirm, timed }

const count = 1_000_000
const base: u64 = 0x7f00_0000_0000
const stride: u64 = 64

fn address(i: Int) -> u64 { base + u64(i) * stride }

// Blocks are three allocators deep, and each call takes them in the given order.
fn time_blocks(title: Str, order: [Int]) {
  var checker = Checker.new()
  heap = checker.carve_allocator(address_space, "heap", base, 1 << 32)
  arena = checker.carve_allocator(heap, "arena", base, 1 << 31)
  pool = checker.carve_allocator(arena, "pool", base, 1 << 30)
  var blocks = List.filled(order.size, pool.piece)
  rounds = count / order.size
  Console.print("{order.size.with_commas()} blocks, {title}")

  timed("  carve, with a reset when it's full", count, () => {
    for _ in 0..rounds {
      checker.reset(pool)
      for at, i in order { blocks[at] = checker.carve(pool, address(i), 32) }
    }
  })

  // Each round reads other bytes, or the compiler would share the work of several rounds.
  timed("  check", count, () => {
    for round in 0..rounds {
      for at, i in order { checker.check(blocks[at], address(i) + u64(round % 8), 8) }
    }
  })

  timed("  check_at", count, () => {
    for round in 0..rounds {
      for i in order { checker.check_at(address(i) + u64(round % 8), 8) }
    }
  })

  timed("  move", count, () => {
    for round in 0..rounds {
      for at, i in order {
        checker.move(pool, blocks[at], address(i) + u64(1 + round % 2))
      }
    }
  })

  timed("  free, and carve again", count, () => {
    for _ in 0..rounds {
      for block in blocks { checker.free(pool, block) }
      for at, i in order { blocks[at] = checker.carve(pool, address(i), 32) }
    }
  })
}

// What's in an arena that's about to end. With no pools, its blocks are carved straight from it.
data Contents { pools: Int, blocks_each: Int, block_size: u64 = 32 }

fn Contents.tally(self) -> Tally {
  if @pools == 0 {
    return Tally { piece_count: @blocks_each, bytes: u64(@blocks_each) * @block_size }
  }

  Tally { piece_count: @pools, bytes: u64(@pools * @blocks_each) * stride }
}

// Returns every piece that it carved.
fn fill(edit checker: Checker, arena: Allocator, contents: Contents) -> List<Piece> {
  Contents { pools, blocks_each, block_size } = contents
  var pieces = List<Piece>()
  for at in 0..max(pools, 1) {
    var parent = arena
    first = at * max(blocks_each, 1)
    if pools > 0 {
      parent = checker.carve_allocator(arena, "pool", address(first), u64(blocks_each) * stride)
      pieces.push(parent.piece)
    }

    for i in first..first + blocks_each {
      pieces.push(checker.carve(parent, address(i), block_size))
    }
  }

  pieces
}

type Ending = reset | free | free_at

// Visiting a million pieces would take milliseconds. The best of three ignores a busy machine, and
// each try has a new checker, so that it can't also ignore work that's only done once.
fn time_ending(how: Ending, contents: Contents) {
  var best = F64.infinity()
  for attempt in 0..3 {
    var checker = Checker.new()

    // Nothing is at the arena's first byte, so that a free by address means the arena.
    arena = checker.carve_allocator(address_space, "arena", base - 1, 1 << 32)
    stale = fill(edit checker, arena, contents)
    var tally: Tally? = none
    best = min(best, timed("  {how}", 1, () => {
      tally = match how {
        :reset => checker.reset(arena)
        :free => checker.free(address_space, arena.piece)
        :free_at => checker.free_at(address_space, base - 1)
      }
    }))

    confirm(tally == contents.tally(), "a {how} says what it took back")
    if attempt > 0 { continue }
    fresh = fill(edit checker, if how == :reset { arena } else { address_space }, contents)
    confirm(stale.all(piece => checker.span_of(piece) is none), "a {how} ends every piece")
    confirm(fresh.all(piece => checker.span_of(piece) is not none), "the new pieces are live")
  }

  confirm(best < 50_000.0, "a {how} takes under 50 us")
}

fn nest_deeply(depth: Int) {
  var checker = Checker.new(history: 0)
  for _ in 0..2 {
    var inner = address_space
    for _ in 0..depth {
      inner = checker.carve_allocator(inner, "nested", base, stride)
    }

    confirm(checker.owners(base).size == depth, "the whole chain is reported")
    printed = "{report_of(() => checker.check_at(base, 1))}"
    confirm(printed.lines().size == 2 + depth, "the whole chain is printed")
    checker.reset(address_space)
    confirm(checker.span_of(inner.piece) is none, "a reset reaches every level")
  }
}

fn main() {
  for size in [1000, count] {
    var order = List.filled_by(size, i => i), rng = random.new(1)
    time_blocks("in rising order", order)
    rng.shuffle(edit order)
    time_blocks("in random order", order)
  }

  // The empty blocks are loose, and the empty pools just fill a list of 2^20 rooms.
  for contents in [
    Contents { pools: 0, blocks_each: count },
    Contents { pools: 0, blocks_each: count, block_size: 0 },
    Contents { pools: 1, blocks_each: count },
    Contents { pools: 1000, blocks_each: 1000 },
    Contents { pools: 100_000, blocks_each: 10 },
    Contents { pools: (1 << 20) - 3, blocks_each: 0 },
  ] {
    Console.print("{contents}")
    for how in Ending.all { time_ending(how, contents) }
  }

  nest_deeply(10_000)
}
