import nestcheck { Checker, Report, address_space }
import ./game { names, new_game, new_worker, top }
import ./reports { headline_of, report_of }

test "an access inside a block passes" {
  game = new_game()
  (start, size): (u64, u64) = each((0x1100, 0x10), (0x110f, 1), (0x1104, 4), (0x1110, 0))
  expect game.checker.check(game.block, start, size) succeeds
  expect game.checker.check_at(start, size) succeeds
}

test "an overrun into the next block is caught, though the pool owns both" {
  var game = new_game()
  next = game.checker.carve(game.pool, 0x1110, 0x10)
  report = report_of(() => game.checker.check(game.block, 0x110e, 4))
  expect report.problem == :outside
  expect report.owners[0].piece == game.block and names(report.owners) == "block pool arena heap"
  expect report.others[0].piece == next and names(report.others) == "block pool arena heap"
  expect report_of(() => game.checker.check_at(0x110e, 4)) == report
}

test "a pointer that has strayed wholly into another block is caught by its handle" {
  var game = new_game()
  next = game.checker.carve(game.pool, 0x1110, 0x10)
  expect game.checker.check(game.block, 0x1110, 4) fails Report { problem: :outside, .. }
  expect game.checker.check(next, 0x110c, 4) fails Report { problem: :outside, .. }
}

test "an allocator's free space is only for the allocator" {
  game = new_game()
  expect game.checker.check(game.pool.piece, 0x1110, 8) succeeds
  expect game.checker.check(game.arena.piece, 0x1110, 8) fails Report { problem: :handed_out, .. }
  report = report_of(() => game.checker.check_at(0x1110, 8))
  expect report.problem == :not_carved and names(report.owners) == "pool arena heap"
}

test "an outer allocator that writes over an inner block is told whose it is" {
  game = new_game()
  report = report_of(() => game.checker.check(game.heap.piece, 0x10fc, 8))
  expect report.problem == :handed_out and names(report.others) == "block pool arena heap"
}

test "wild addresses and sizes are reported" {
  game = new_game()
  expect game.checker.check_at(each(0, top), each(1, top)) fails Report { problem: :not_carved, .. }
  expect game.checker.check(game.block, each(0, 0x1101, top), top) fails Report {
    problem: :outside,
    ..,
  }
}

test "no byte of an empty piece may be touched" {
  var game = new_game()
  empty = game.checker.carve(game.pool, 0x1120, 0)
  expect game.checker.check(empty, 0x1120, 0) succeeds
  expect game.checker.check(empty, 0x1120, 1) fails Report { problem: :outside, .. }
  expect game.checker.check_at(0x1120, 1) fails Report { problem: :outside, .. }
}

test "a stale handle is rejected even for no bytes at the very end of its arena" {
  var checker = Checker.new()
  arena = checker.carve_allocator(address_space, "arena", 0x1000, 0x20_000)
  pool = checker.carve_allocator(arena, "pool", 0x1000, 0x20_000)
  block = checker.carve(pool, 0x1000, 0x20_000)
  checker.reset(arena)
  expect checker.check(block, 0x21_000, 0) fails Report { problem: :gone(_), .. }
}

test "an access near the top of the address space is reported, whatever a row's stride" {
  var checker = Checker.new()
  block = checker.carve(address_space, 0, each(2, 3, 48, 65_535))
  expect checker.check(block, top - each(1, 2, 50), 1) fails Report { problem: :outside, .. }
}

test "an access through an empty piece doesn't run into that same piece" {
  var checker = Checker.new()
  heap = checker.carve_allocator(address_space, "heap", 0x1000, 4096)
  empty = checker.carve(heap, 0x1000, 0)
  report = report_of(() => checker.check(empty, 0x1000, 1))
  expect "{report}" == """
    bad access to 1 byte at 0x1000: it isn't wholly inside block #2
      owners:
        block #2, 0 bytes at 0x1000
        in "heap" #1, 4096 bytes at 0x1000
    """
  expect report_of(() => checker.check_at(0x1000, 1)) == report
}

test "but it can run into another" {
  var game = new_game()
  empty = game.checker.carve(game.pool, 0x1110, 0)
  expect report_of(() => game.checker.check(empty, 0x110f, 2)).others[0].piece == game.block
  expect report_of(() => game.checker.check(game.block, 0x110f, 2)).others[0].piece == empty
}

test "blocks that are 16 GB apart, and so share a signpost, aren't taken for each other" {
  var game = new_worker()
  remote = game.checker.carve_allocator(address_space, "remote", 0x4_0000_1000, 4096)
  _ = game.checker.carve(remote, 0x4_0000_1000, 8)
  expect game.checker.check_at(0x4_0000_1000, 8) succeeds
  expect game.checker.check_at(0x1000, 32) succeeds
  expect headline_of(() => game.checker.check_at(0x4_0000_1008, 4))
    == `bad access to 4 bytes at 0x400001008: "remote" #4 has no live piece there`

  game.checker.free(game.pool, game.block)
  expect game.checker.check_at(0x1000, 4) fails Report { problem: :not_carved, .. }
  expect game.checker.check_at(0x4_0000_1000, 8) succeeds
}
