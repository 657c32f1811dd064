import nestcheck { Checker, Report, address_space }
import ./game { new_game, new_worker }
import ./reports { headline_of, report_of }

test "each problem is put in words" {
  var game = new_game()
  expect headline_of(() => game.checker.resize(game.arena, game.pool.piece, 8))
    == `bad resize to 8: "pool" #3 would cut off block #4`
  expect headline_of(() => game.checker.move(game.pool, game.block, 0x11ff))
    == `bad move to 0x11ff: block #4 wouldn't be wholly inside "pool" #3`
  expect headline_of(() => game.checker.free_at(game.pool, 0x1101))
    == "bad free of 0x1101: that isn't the start of block #4"
  expect headline_of(() => game.checker.free(game.pool, game.heap.piece))
    == `bad free: "heap" #1 belongs to the address space`
  expect headline_of(() => game.checker.check_at(0, 1))
    == "bad access to 1 byte at 0x0: the address space has no live piece there"
  expect headline_of(() => game.checker.check(game.pool.piece, 0x1100, 2))
    == `bad access to 2 bytes at 0x1100: "pool" #3 has handed out some of those bytes`

  game.checker.free(game.heap, game.arena.piece)
  expect headline_of(() => game.checker.reset(game.pool)) == `bad reset: "arena" #2 was freed`
  expect "{game.pool}" == "#3"
}

test "so are a second new allocator, and calls on the address space's own piece" {
  var game = new_worker()
  (everything, reason) = (address_space.piece, "the address space belongs to no allocator")
  expect headline_of(() => { _ = game.checker.make_allocator(game.pool.piece, "again") })
    == `bad new allocator: "pool" #2 is one already`
  expect "{report_of(() => game.checker.free(game.heap, everything))}" == "bad free: {reason}"
  expect "{report_of(() => game.checker.resize(game.heap, everything, 8))}"
    == "bad resize to 8: {reason}"
  expect "{report_of(() => game.checker.move(game.heap, everything, 0x1000))}"
    == "bad move to 0x1000: {reason}"
}

test "a piece that's older than the history is still rejected, and its successor is named" {
  var checker = Checker.new(history: 0)
  stale = checker.carve(address_space, 0x10, 8)
  checker.free(address_space, stale)
  _ = checker.carve(address_space, 0x10, 8)
  expect "{report_of(() => checker.check(stale, 0x10, 8))}" == """
    bad access to 8 bytes at 0x10: the piece is gone, and is older than the checker's `history`
      runs into:
        block #2, 8 bytes at 0x10
    """
}

test "a name is printed as it was given" {
  var checker = Checker.new()
  heap = checker.carve_allocator(address_space, "two\n\"lines\"", 0x10, 8)
  expect "{report_of(() => checker.check(heap.piece, 0x18, 1))}" == """
    bad access to 1 byte at 0x18: it isn't wholly inside "two
    "lines"" #1
      owners:
        "two
    "lines"" #1, 8 bytes at 0x10
    """
}
