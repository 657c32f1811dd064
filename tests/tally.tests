import nestcheck { Checker, Report, Tally, address_space }
import ./game { Level, new_level, top }

// The level has a block of 100 bytes beside its pool.
fn new_mixed_level() -> Level {
  var game = new_level()
  _ = game.checker.carve(game.level, 0x1200, 100)
  game
}

test "a reset says what it took back, and nothing that had already ended" {
  var game = new_mixed_level()
  expect "{game.checker.reset(game.bullets)}" == "3 pieces, 96 bytes"
  expect "{game.checker.reset(game.bullets)}" == "0 pieces, 0 bytes"
  _ = game.checker.carve(game.bullets, 0x1000, 1)
  expect "{game.checker.reset(game.bullets)}" == "1 piece, 1 byte"
}

test "a pool counts as one piece, of its whole size" {
  var game = new_mixed_level()
  survey = game.checker.survey(game.level)
  expect (survey.piece_count, survey.bytes) == (5, 356)
  tally = game.checker.reset(game.level, site: each("", "quit:1"))
  expect tally == Tally { piece_count: 2, bytes: 356 } and "{tally}" == "2 pieces, 356 bytes"
  expect "{game.checker.free(game.heap, game.level.piece)}" == "0 pieces, 0 bytes"
}

test "a free counts what was still inside the piece, and not the piece itself" {
  var game = new_mixed_level()
  site = each("", "hit:9")
  of_block = if each(false, true) {
    game.checker.free(game.bullets, game.first_shot, site)
  } else {
    game.checker.free_at(game.bullets, 0x1000, site)
  }

  expect "{of_block}" == "0 pieces, 0 bytes"
  expect "{game.checker.free_at(game.level, 0x1000, site)}" == "2 pieces, 64 bytes"
  expect game.checker.span_of(game.bullets.piece) is none
}

test "a tally has the sizes as they are after resizes and moves, and counts an empty piece" {
  var game = new_mixed_level()
  game.checker.resize(game.bullets, game.first_shot, 8)
  game.checker.move(game.bullets, game.boss_shot, 0x10c0, size: 40)
  shards = game.checker.make_allocator(game.second_shot, "shards")
  _ = game.checker.carve(shards, 0x1040, 4)
  _ = game.checker.carve(game.bullets, 0x1080, 0)
  game.checker.resize(game.level, game.bullets.piece, 300)
  game.checker.move(game.heap, game.level.piece, 0x1400)
  expect "{game.checker.reset(game.bullets)}" == "4 pieces, 80 bytes"
  expect "{game.checker.reset(game.level)}" == "2 pieces, 400 bytes"
}

test "a rejected call has no tally, and changes no later one" {
  var game = new_mixed_level()
  expect game.checker.carve(game.bullets, 0x1010, 32) fails Report { problem: :overlap, .. }
  expect game.checker.resize(game.bullets, game.first_shot, 33) fails Report {
    problem: :overlap,
    ..,
  }

  expect game.checker.free(game.heap, game.bullets.piece) fails Report {
    problem: :wrong_allocator(_),
    ..,
  }

  expect "{game.checker.free(game.level, game.bullets.piece)}" == "3 pieces, 96 bytes"
  expect game.checker.free(game.level, game.bullets.piece) fails Report { problem: :gone(_), .. }
  expect "{game.checker.reset(game.level)}" == "1 piece, 100 bytes"
}

test "a reset of the address space counts what was carved straight from it" {
  var game = new_mixed_level()
  _ = game.checker.carve(address_space, 0x9000, 10)
  expect "{game.checker.reset(address_space)}" == "2 pieces, 4106 bytes"
}

test "a survey prints all of its 300 rows, and a reset gives the same totals" {
  var checker = Checker.new()
  arena = checker.carve_allocator(address_space, "arena", 0x1000, 8000)
  for at in 0..300 {
    _ = checker.carve(arena, u64(0x1000 + 16 * at), 16, site: "s{at}")
  }

  lines = "{checker.survey(arena)}".lines().map(line => copy line)
  expect lines[0] == `live in "arena" #1: 300 pieces, 4800 bytes`
  expect lines[1..]
    == List.filled_by(300, at => "  16 bytes in 1 block, oldest #{at + 2}, carved at s{at}")
  expect lines[300] == "  16 bytes in 1 block, oldest #301, carved at s299"
  expect "{checker.reset(arena)}" == "300 pieces, 4800 bytes"
}

test "a tally can have every byte that there is, and prints no commas" {
  var checker = Checker.new()
  heap = checker.carve_allocator(address_space, "heap", 0, top)
  block = checker.carve(heap, 0, top)
  checker.resize(heap, block, top - 1000)
  for at in 1..=1000 { _ = checker.carve(heap, top - u64(at), 1) }
  checker.move(heap, block, 0)
  expect "{checker.reset(heap)}" == "1001 pieces, 18446744073709551615 bytes"
}

test "README.md's pool is freed too early" {
  var checker = Checker.new()
  level = checker.carve_allocator(address_space, "level", start: 0x1000, size: 1024)
  bullets = checker.carve_allocator(level, "bullets", start: 0x1000, size: 256)
  _ = checker.carve(bullets, start: 0x1000, size: 32)
  _ = checker.carve(bullets, start: 0x1020, size: 32)

  left = checker.free(level, bullets.piece)
  expect left.piece_count > 0 and "{left}" == "2 pieces, 64 bytes"
}
