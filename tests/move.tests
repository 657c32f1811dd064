import nestcheck { Checker, Report, Span, address_space }
import ./game { names, new_game, new_worker, top }
import ./reports { headline_of, report_of }

test "a block grows up to its sibling, and no further" {
  var game = new_game()
  next = game.checker.carve(game.pool, 0x1120, 8)
  game.checker.resize(game.pool, game.block, 0x20)
  expect game.checker.check(game.block, 0x111f, 1) succeeds
  report = report_of(() => game.checker.resize(game.pool, game.block, 0x21))
  expect report.problem == :overlap and report.others[0].piece == next
  expect game.checker.span_of(game.block) == Span { start: 0x1100, size: 0x20 }
}

test "a piece can't grow or move out of its parent" {
  var game = new_game()
  expect game.checker.resize(game.pool, game.block, each(0x101, top)) fails Report {
    problem: :leaves_parent,
    ..,
  }

  expect game.checker.move(game.pool, game.block, each(0x10ff, 0x11f1, top)) fails Report {
    problem: :leaves_parent,
    ..,
  }
}

test "an allocator shrinks only as far as its last live piece" {
  var game = new_game()
  report = report_of(() => game.checker.resize(game.arena, game.pool.piece, each(0, 0xf)))
  expect report.problem == :cuts_off and report.others[0].piece == game.block
  game.checker.resize(game.arena, game.pool.piece, 0x10)
  expect names(game.checker.owners(0x1110)) == "arena heap"
}

test "an arena takes its contents along when it moves" {
  var game = new_game()
  game.checker.move(game.heap, game.arena.piece, 0x1800)
  expect game.checker.check(game.block, 0x1800, 0x10) succeeds
  expect game.checker.check(game.block, 0x1100, 1) fails Report { problem: :outside, .. }
  expect names(game.checker.owners(0x1800)) == "block pool arena heap"
  expect names(game.checker.owners(0x1100)) == "heap"
}

test "a piece may slide over its own bytes, but not over a sibling behind them" {
  var game = new_game()
  second = game.checker.carve(game.pool, 0x1118, 0x10)
  expect game.checker.move(game.pool, second, 0x110f) fails Report { problem: :overlap, .. }
  game.checker.move(game.pool, second, 0x1110)
  game.checker.move(game.pool, second, 0x1114)
  expect game.checker.span_of(second) == Span { start: 0x1114, size: 0x10 }
}

test "a move can change the size too" {
  var game = new_game()
  game.checker.move(game.pool, game.block, 0x11fc, size: 4)
  expect game.checker.span_of(game.block) == Span { start: 0x11fc, size: 4 }
}

test "it's the new size that has to be clear of a sibling" {
  var game = new_worker()
  _ = game.checker.carve(game.pool, 0x1040, 32)
  expect headline_of(() => game.checker.move(game.pool, game.block, 0x1030, size: 17))
    == "bad move to 17 bytes at 0x1030: it overlaps block #4"
  game.checker.move(game.pool, game.block, 0x1030, size: 16)
  expect game.checker.span_of(game.block) == Span { start: 0x1030, size: 16 }
}

test "after a short slide, an old address is caught only if it has left the piece" {
  var game = new_worker()
  game.checker.move(game.pool, game.block, 0x1008)
  expect game.checker.check(game.block, 0x1010, 4) succeeds
  expect headline_of(() => game.checker.check(game.block, 0x1000, 4))
    == "bad access to 4 bytes at 0x1000: it isn't wholly inside block #3"
  expect headline_of(() => game.checker.check_at(0x1000, 4))
    == `bad access to 4 bytes at 0x1000: "pool" #2 has no live piece there`
}

test "a resize can't cut off an empty piece's address" {
  var game = new_worker()
  _ = game.checker.carve(game.pool, 0x1040, 0)
  expect headline_of(() => game.checker.resize(game.heap, game.pool.piece, 64))
    == `bad resize to 64: "pool" #2 would cut off block #4`
  expect game.checker.resize(game.heap, game.pool.piece, 65) succeeds
}

test "only a piece's own allocator resizes or moves it" {
  var game = new_game()
  resized = report_of(() => game.checker.resize(game.arena, game.block, 1))
  moved = report_of(() => game.checker.move(game.arena, game.block, 0x1300))
  expect resized.problem == :wrong_allocator(game.pool) and moved.problem == resized.problem
}

test "a pool that has shrunk can move to the top of the address space" {
  var checker = Checker.new()
  pool = checker.carve_allocator(address_space, "pool", 0, 3 * 16)
  blocks = List.filled_by(3, i => checker.carve(pool, u64(i) * 16, 16))
  for block in blocks[1..] { checker.free(pool, block) }
  checker.move(address_space, pool.piece, top - 16, size: 16)
  expect checker.span_of(blocks[0]) == Span { start: top - 16, size: 16 }
  expect checker.check_at(top - 16, 16) succeeds
}

test "a pool that's resized before it has been told of a move has no blocks at its old place" {
  var checker = Checker.new()
  level = checker.carve_allocator(address_space, "level", 0, 0x1_0000)
  pools = List.filled_by(200, at => checker.carve_allocator(level, "pool", u64(at) * 256, 128))
  (pool, start) = (pools[199], u64(199 * 256))
  block = checker.carve(pool, start, 32)
  checker.move(address_space, level.piece, 0x2_0000)
  checker.resize(level, pool.piece, 256)
  expect checker.check(block, start, 4) fails _ and checker.check_at(start, 4) fails _
  expect checker.check(block, 0x2_0000 + start, 4) succeeds
}
