import nestcheck { Checker, Report, Row, address_space }
import ./game { new_level, top }
import ./reports { headline, report_of }

test "a survey groups what's live by site, with the most bytes first" {
  game = new_level()
  survey = game.checker.survey(game.heap)
  expect "{survey}" == """
    live in "heap" #1: 6 pieces, 1124 bytes
      768 bytes spare in 1 allocator, oldest #2, carved at level:8
      160 bytes spare in 1 allocator, oldest #3, carved at level:20
      100 bytes in 1 block, oldest #7
      64 bytes in 2 blocks, oldest #4, carved at gun:41
      32 bytes in 1 block, oldest #5, carved at boss:7
    """
  expect (survey.piece_count, survey.bytes) == (6, 1124) and survey.rows[2].site is none
  expect survey.rows[0]
    == Row { site: "level:8", kind: :allocator, bytes: 768, pieces: [game.level.piece] }
  expect survey.rows[3]
    == Row { site: "gun:41", kind: :block, bytes: 64, pieces: [game.first_shot, game.second_shot] }

  expect "{game.checker.survey(address_space)}".lines()[..2] == [
    "live in the address space: 7 pieces, 4096 bytes",
    "  2972 bytes spare in 1 allocator, oldest #1",
  ]
}

test "given a count, it covers only newer pieces, even inside older allocators" {
  var game = new_level()
  expect game.checker.carve_count() == 7
  _ = game.checker.carve(game.bullets, 0x1080, 16, site: "gun:41")
  _ = game.checker.carve(game.bullets, 0x1060, 32, site: "boss:7")
  _ = game.checker.carve(game.heap, 0x1900, 16, site: "gun:41")
  _ = game.checker.carve(game.heap, 0x1a00, 0, site: "")
  game.checker.free(game.heap, game.checker.carve(game.heap, 0x1b00, 8))
  expect "{game.checker.survey(game.heap, after: 7)}" == """
    live in "heap" #1: 4 pieces, 64 bytes
      32 bytes in 2 blocks, oldest #8, carved at gun:41
      32 bytes in 1 block, oldest #9, carved at boss:7
      0 bytes in 1 block, oldest #11
    """
  expect "{game.checker.survey(game.heap, after: each(11, 12, Int.max_value()))}"
    == `live in "heap" #1: 0 pieces, 0 bytes`
  expect game.checker.survey(game.heap, after: each(-1, Int.min_value()))
    == game.checker.survey(game.heap)
}

test "only an accepted carve is counted" {
  var game = new_level()
  expect Checker.new().carve_count() == 0
  expect game.checker.carve(game.bullets, 0x1000, 8) fails _
  _ = game.checker.make_allocator(game.boss_shot, "shards")
  game.checker.reset(game.heap)
  expect game.checker.carve_count() == 7
}

test "blocks and allocators never share a row, and handles are as carved after a move" {
  var game = new_level()
  game.checker.move(game.bullets, game.first_shot, 0x10c0, size: 40)
  _ = game.checker.make_allocator(game.second_shot, "shards")
  game.checker.move(game.heap, game.level.piece, 0x1400)
  survey = game.checker.survey(game.bullets)
  expect "{survey}" == """
    live in "bullets" #3: 3 pieces, 104 bytes
      40 bytes in 1 block, oldest #4, carved at gun:41
      32 bytes in 1 block, oldest #5, carved at boss:7
      32 bytes spare in 1 allocator, oldest #6, carved at gun:41
    """
  expect survey.rows.flat_map(row => row.pieces)
    == [game.first_shot, game.boss_shot, game.second_shot]
  expect survey.allocator == game.checker.owners(0x1400)[0]
}

test "after a reset, an allocator's bytes are all spare, and one that was inside is rejected" {
  var game = new_level()
  game.checker.reset(game.level, site: "quit:1")
  survey = game.checker.survey(game.heap)
  expect (survey.piece_count, survey.bytes) == (2, 1124)
  expect "{survey}".lines()[1] == "  1024 bytes spare in 1 allocator, oldest #2, carved at level:8"

  report = report_of(() => { _ = game.checker.survey(game.bullets) })
  expect headline(report) == `bad survey: "level" #2 was reset at quit:1`
  expect Report { ..report, action: :reset } == report_of(() => game.checker.reset(game.bullets))
}

test "another checker's allocator is rejected" {
  (game, other) = (new_level(), if each(false, true) { Checker.new() } else { new_level().checker })
  expect "{report_of(() => { _ = other.survey(game.heap) })}"
    == "bad survey: the handle is from another Checker"
}

test "a word is singular only after 1" {
  var checker = Checker.new()
  expect "{checker.survey(address_space)}" == "live in the address space: 0 pieces, 0 bytes"
  _ = checker.carve_allocator(address_space, "one", 0, 1)
  expect "{checker.survey(address_space)}" == """
    live in the address space: 1 piece, 1 byte
      1 byte spare in 1 allocator, oldest #1
    """
  _ = checker.carve_allocator(address_space, "none", 1, 0)
  expect "{checker.survey(address_space)}" == """
    live in the address space: 2 pieces, 1 byte
      1 byte spare in 2 allocators, oldest #1
    """
}

test "a survey can count every byte that there is" {
  var checker = Checker.new()
  heap = checker.carve_allocator(address_space, "heap", 0, top)
  _ = checker.carve(heap, 0, 1)
  _ = checker.carve(heap, 1, top - 1, site: "two\nlines")
  expect "{checker.survey(address_space)}" == """
    live in the address space: 3 pieces, 18446744073709551615 bytes
      18446744073709551614 bytes in 1 block, oldest #3, carved at two
    lines
      1 byte in 1 block, oldest #2
      0 bytes spare in 1 allocator, oldest #1
    """
}

test "README.md's hunt finds its leak" {
  var checker = Checker.new()
  heap = checker.carve_allocator(address_space, "heap", start: 0x1000, size: 4096)
  sounds = checker.carve_allocator(heap, "sounds", start: 0x1000, size: 1024, site: "audio:3")

  before_level = checker.carve_count()
  map = checker.carve(heap, start: 0x1400, size: 2048, site: "level:8")
  roar = checker.carve(sounds, start: 0x1000, size: 64, site: "boss:7")
  _ = checker.carve(sounds, start: 0x1040, size: 64, site: "boss:7")
  _ = checker.carve(heap, start: 0x1c00, size: 100, site: "hud:12")
  checker.free(heap, map, site: "level:90")

  leaks = checker.survey(heap, after: before_level)
  expect "{leaks}" == """
    live in "heap" #1: 3 pieces, 228 bytes
      128 bytes in 2 blocks, oldest #4, carved at boss:7
      100 bytes in 1 block, oldest #6, carved at hud:12
    """
  expect leaks.rows[0].pieces[0] == roar and checker.allocator_of(roar) == sounds
}
