import nestcheck { Report, address_space }
import ./game { names, new_game, top }
import ./reports { report_of }

test "a block is freed by its address, once" {
  var game = new_game()
  game.checker.free_at(game.pool, 0x1100)
  expect game.checker.span_of(game.block) is none
  expect game.checker.free_at(game.pool, 0x1100) fails Report { problem: :not_carved, .. }
}

test "a pool's first block, sent to the arena, doesn't take the pool with it" {
  var game = new_game()
  report = report_of(() => game.checker.free_at(each(game.arena, game.heap), 0x1100))
  expect report.problem == :wrong_allocator(game.pool)
  expect names(game.checker.owners(0x1100)) == "block pool arena heap"
}

test "a pool whose first block is live is freed by its handle, but not by its address" {
  var game = new_game()
  expect game.checker.free_at(game.arena, 0x1100) fails Report { problem: :wrong_allocator(_), .. }
  expect game.checker.free(game.arena, game.pool.piece) succeeds
}

test "a second free of a pool's first block, sent to the arena, is only caught by its handle" {
  var game = new_game()
  game.checker.free(game.pool, game.block)
  expect game.checker.free(game.arena, game.block) fails Report { problem: :gone(_), .. }
  game.checker.free_at(game.arena, 0x1100)
  expect game.checker.span_of(game.pool.piece) is none
}

test "a pool that has been reset is freed by its address" {
  var game = new_game()
  game.checker.reset(game.pool)
  game.checker.free_at(game.arena, 0x1100)
  expect names(game.checker.owners(0x1100)) == "arena heap"
}

test "an address that no allocator handed out is rejected" {
  var game = new_game()
  expect game.checker.free_at(game.pool, 0x1101) fails Report { problem: :not_start, .. }
  expect game.checker.free_at(each(game.pool, address_space), each(0, 0x1110, top)) fails Report {
    problem: :not_carved,
    ..,
  }
}

test "a handle can be found from the address where its piece starts" {
  game = new_game()
  expect game.checker.piece_at(0x1100) == game.block
  expect game.checker.piece_at(0x1000) == game.heap.piece
  expect game.checker.piece_at(each(0, 0x1101, 0x1110, top)) is none
}
