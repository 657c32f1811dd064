import nestcheck { Report, address_space }
import ./game { names, new_game }
import ./reports { report_of }

test "a freed block can't be used or freed again, and its bytes go back to the pool" {
  var game = new_game()
  game.checker.free(game.pool, game.block)
  expect report_of(() => game.checker.check(game.block, 0x1100, 1)).problem
    == :gone(:freed(game.block))
  expect report_of(() => game.checker.free(game.pool, game.block)).problem
    == :gone(:freed(game.block))
  expect game.checker.check_at(0x1100, 1) fails Report { problem: :not_carved, .. }
  expect names(game.checker.owners(0x1100)) == "pool arena heap"
}

test "a free sent to the wrong allocator is rejected, and names the right one" {
  var game = new_game()
  sibling = game.checker.carve_allocator(game.arena, "sibling", 0x1200, 0x100)
  dead = game.checker.carve_allocator(game.arena, "dead", 0x1300, 0x100)
  game.checker.free(game.arena, dead.piece)
  wrong = each(game.arena, game.heap, address_space, sibling, dead)
  report = report_of(() => game.checker.free(wrong, game.block))
  expect report.problem == :wrong_allocator(game.pool)
  expect names(report.owners) == "block pool arena heap"
  expect game.checker.free(game.pool, game.block) succeeds
}

test "what was inside a freed parent stays gone when the same addresses are carved again" {
  var game = new_game()
  game.checker.free(game.heap, game.arena.piece)
  arena = game.checker.carve_allocator(game.heap, "arena", 0x1100, 0x400)
  pool = game.checker.carve_allocator(arena, "pool", 0x1100, 0x100)
  block = game.checker.carve(pool, 0x1100, 0x10)

  reports = [
    report_of(() => game.checker.check(game.block, 0x1100, 1)),
    report_of(() => game.checker.free(pool, game.block)),
    report_of(() => game.checker.reset(game.pool)),
    report_of(() => { _ = game.checker.carve(game.pool, 0x1110, 1) }),
    report_of(() => { _ = game.checker.make_allocator(game.block, "late") }),
  ]

  expect reports.all(report => report.problem == :gone(:freed(game.arena.piece)))
  expect game.checker.span_of(game.block) is none
  expect game.checker.check(block, 0x1100, 0x10) succeeds
}

test "a reset ends everything inside an arena, and nothing else" {
  var game = new_game()
  neighbor = game.checker.carve(game.heap, 0x1500, 8)
  game.checker.reset(game.arena)
  fresh = game.checker.carve(game.arena, 0x1100, 0x400)
  expect game.checker.span_of(each(game.block, game.pool.piece)) is none
  expect game.checker.span_of(each(neighbor, fresh, game.arena.piece)) is not none
}

test "a report blames what ended the piece first" {
  var game = new_game()
  second = game.checker.carve(game.pool, 0x1110, 8)
  game.checker.free(game.pool, game.block)
  game.checker.reset(game.pool)
  game.checker.free(address_space, game.heap.piece)
  expect report_of(() => game.checker.check(game.block, 0x1100, 1)).problem
    == :gone(:freed(game.block))
  expect report_of(() => game.checker.check(second, 0x1110, 1)).problem == :gone(:reset(game.pool))
}

test "the address space can be reset, but not freed" {
  var game = new_game()
  expect game.checker.free(address_space, address_space.piece) fails Report {
    problem: :permanent,
    ..,
  }

  game.checker.reset(address_space)
  expect game.checker.owners(0x1100).is_empty()
}

test "a report of a stale access says whose the bytes were, and whose they are" {
  var game = new_game()
  game.checker.reset(game.arena)
  _ = game.checker.carve(game.arena, 0x1100, 0x40)
  expect "{report_of(() => game.checker.check(game.block, 0x1104, 4))}" == """
    bad access to 4 bytes at 0x1104: "arena" #2 was reset
      owners:
        block #4, gone
        in "pool" #3, gone
        in "arena" #2, 1024 bytes at 0x1100
        in "heap" #1, 4096 bytes at 0x1000
      runs into:
        block #5, 64 bytes at 0x1100
        in "arena" #2, 1024 bytes at 0x1100
        in "heap" #1, 4096 bytes at 0x1000
    """
}

test "a report of a wrong free names both allocators" {
  var game = new_game()
  expect "{report_of(() => game.checker.free(game.heap, game.pool.piece))}" == """
    bad free: "pool" #3 belongs to "arena" #2
      owners:
        "pool" #3, 256 bytes at 0x1100
        in "arena" #2, 1024 bytes at 0x1100
        in "heap" #1, 4096 bytes at 0x1000
      sent to:
        "heap" #1, 4096 bytes at 0x1000
    """
}

test "a pool that's sent to itself is in both chains" {
  var game = new_game()
  report = report_of(() => game.checker.free(game.pool, game.pool.piece))
  expect names(report.owners) == "pool arena heap" and report.others == report.owners
}
