import nestcheck { Checker, Report, Span, address_space }
import ./game { Game, names, new_game, top }
import ./reports { headline_of, report_of }

test "each byte has its own chain of owners" {
  checker = new_game().checker
  expect names(checker.owners(each(0x1100, 0x110f))) == "block pool arena heap"
  expect names(checker.owners(0x1110)) == "pool arena heap"
  expect names(checker.owners(0x1200)) == "arena heap"
  expect names(checker.owners(0x10ff)) == "heap"
  expect checker.owners(each(0xfff, 0x2000, top)).is_empty()
}

test "a piece has to be wholly inside its parent" {
  var game = new_game()
  (start, size): (u64, u64) = each((0x10ff, 1), (0x11f0, 0x11), (0x1200, 0), (0x1180, top))
  expect game.checker.carve(game.pool, start, size) fails Report { problem: :outside, .. }
  last = game.checker.carve(game.pool, 0x11f0, 0x10)
  expect game.checker.span_of(last) == Span { start: 0x11f0, size: 0x10 }
}

test "a piece may touch a sibling, but not overlap it" {
  var game = new_game()
  _ = game.checker.carve(game.pool, 0x1120, 0x10)
  (start, size): (u64, u64) = each((0x110f, 1), (0x1110, 0x11), (0x1124, 2), (0x1110, 0x40))
  expect game.checker.carve(game.pool, start, size) fails Report { problem: :overlap, .. }
  expect game.checker.carve(game.pool, 0x1110, 0x10) succeeds
}

test "an empty piece has an address of its own" {
  var game = new_game()
  _ = game.checker.carve(game.pool, 0x1120, 0)
  expect game.checker.carve(game.pool, 0x1120, each(0, 8)) fails Report { problem: :overlap, .. }
  expect game.checker.carve(game.pool, 0x1121, 0) succeeds
}

test "so an arena has to move on by a byte after an empty request" {
  var checker = Checker.new()
  arena = checker.carve_allocator(address_space, "arena", 0x1000, 1024)
  _ = checker.carve(arena, 0x1000, 0)
  expect headline_of(() => { _ = checker.carve(arena, 0x1000, 32) })
    == "bad carve of 32 bytes at 0x1000: it overlaps block #2"
  expect checker.carve(arena, 0x1001, 32).number == 3
}

test "a heap can have any address but the last" {
  var checker = Checker.new()
  expect checker.carve(address_space, 1, top) fails Report { problem: :outside, .. }
  all = checker.carve_allocator(address_space, "all", 0, top)
  _ = checker.carve(all, top - 1, 1)
  expect names(checker.owners(top - 1)) == "block all"
}

test "a piece becomes an allocator only once" {
  var game = new_game()
  inner = game.checker.make_allocator(game.block, "inner")
  _ = game.checker.carve(inner, 0x1104, 4)
  expect game.checker.make_allocator(game.block, "again") fails Report {
    problem: :already_allocator,
    ..,
  }

  expect names(game.checker.owners(0x1104)) == "block inner pool arena heap"
}

test "a report of an overlap gives both chains" {
  var game = new_game()
  report = report_of(() => { _ = game.checker.carve(game.arena, 0x11ff, 2) })
  expect "{report}" == """
    bad carve of 2 bytes at 0x11ff: it overlaps "pool" #3
      owners:
        "arena" #2, 1024 bytes at 0x1100
        in "heap" #1, 4096 bytes at 0x1000
      runs into:
        "pool" #3, 256 bytes at 0x1100
        in "arena" #2, 1024 bytes at 0x1100
        in "heap" #1, 4096 bytes at 0x1000
    """
}

test "a carve from an empty allocator doesn't run into that same allocator" {
  var game = new_game()
  empty = game.checker.carve_allocator(game.pool, "empty", 0x1120, 0)
  report = report_of(() => { _ = game.checker.carve(empty, 0x1120, each(0, 8)) })
  expect report.problem == :outside and names(report.owners) == "empty pool arena heap"
  expect report.others.is_empty()
}
