// Reports say where each piece was carved, and where it was freed or reset.

import nestcheck { Checker, Owner, Report, address_space }
import sim
import ./game { new_level, new_worker }
import ./reports { headline, headline_of, report_of }

fn sites(chain: [Owner]) -> List<Text> { chain.map(owner => owner.site else "none") }

test "every owner has its carve's site, whether it's live or gone" {
  var game = new_level()
  if each(false, true) {
    game.checker.free(game.bullets, game.first_shot)
    game.checker.free(game.level, game.bullets.piece)
  } else {
    game.checker.reset(game.level)
  }

  _ = game.checker.carve(game.level, 0x1000, 32, site: "spark:3")
  report = report_of(() => game.checker.check(game.first_shot, 0x1000, 4))
  expect sites(report.owners) == ["gun:41", "level:20", "level:8", "none"]
  expect "{report}".cut('\n').1 == """
      owners:
        block #4, gone, carved at gun:41
        in "bullets" #3, gone, carved at level:20
        in "level" #2, 1024 bytes at 0x1000, carved at level:8
        in "heap" #1, 4096 bytes at 0x1000
      runs into:
        block #8, 32 bytes at 0x1000, carved at spark:3
        in "level" #2, 1024 bytes at 0x1000, carved at level:8
        in "heap" #1, 4096 bytes at 0x1000
    """
}

test "a piece keeps its site when it's moved, resized or made an allocator, or its arena moves" {
  var game = new_level()
  game.checker.move(game.bullets, game.first_shot, 0x10c0, size: 40)
  _ = game.checker.make_allocator(game.second_shot, "shards")
  game.checker.resize(game.bullets, game.boss_shot, each(32, 8, 0))
  game.checker.move(game.heap, game.level.piece, 0x1400)
  owners = game.checker.owners(0x14c0)
  expect owners.map(owner => owner.piece.number) == [4, 3, 2, 1]
  expect sites(owners) == ["gun:41", "level:20", "level:8", "none"]
  expect game.checker.owners(0x1420)[0].site == "boss:7"
  expect game.checker.owners(0x1440)[0].site == "gun:41"
}

test "a block doesn't get the site of the one that had its slot" {
  var game = new_level()
  match each(0..3) {
    0 => game.checker.free(game.bullets, game.boss_shot)
    1 => game.checker.move(game.bullets, game.boss_shot, 0x1060)
    else => game.checker.reset(game.bullets)
  }

  _ = game.checker.carve(game.bullets, 0x1020, 32, site: "")
  expect game.checker.owners(0x1020)[0].site is none
  expect report_of(() => game.checker.check(game.boss_shot, 0, 1)).owners[0].site == "boss:7"
}

test "a site is any text, and is printed as it was given" (site: Text) {
  var checker = Checker.new()
  block = checker.carve(address_space, 0x10, 8, site)
  ending = if site.is_empty() { "" } else { ", carved at {site}" }
  expect "{report_of(() => checker.check(block, 0x18, 1))}".ends_with("8 bytes at 0x10{ending}")
}

const double_free = """
  bad free: block #4 was freed at hit:9
    owners:
      block #4, gone, carved at gun:41
      in "bullets" #3, 256 bytes at 0x1000, carved at level:20
      in "level" #2, 1024 bytes at 0x1000, carved at level:8
      in "heap" #1, 4096 bytes at 0x1000
  """

test "a second free blames the first one's site" {
  var game = new_level()

  // A site that the checker has seen before takes the shortcut.
  if each(false, true) {
    game.checker.free(game.bullets, game.boss_shot, site: "hit:9")
  }

  if each(false, true) {
    game.checker.free(game.bullets, game.first_shot, site: "hit:9")
  } else {
    game.checker.free_at(game.bullets, 0x1000, site: "hit:9")
  }

  _ = game.checker.carve(game.bullets, 0x1000, 32, site: "spark:3")
  again = report_of(() => game.checker.free(game.bullets, game.first_shot, site: "hit:12"))
  expect "{again}" == double_free and again.ending_site == "hit:9"

  lines = "{report_of(() => game.checker.check(game.first_shot, 0x1000, 4))}".lines()
    .map(line => copy line)
  expect lines[0] == "bad access to 4 bytes at 0x1000: block #4 was freed at hit:9"
  expect lines[6..8] == ["  runs into:", "    block #8, 32 bytes at 0x1000, carved at spark:3"]
}

fn blame(report: Report) -> Text { headline(report).cut(':').1 else "" }

test "a report blames the call that first ended a piece, though its arena was reset again" {
  var game = new_level()
  game.checker.free(game.bullets, game.boss_shot)
  game.checker.reset(game.level, site: "quit:1")
  later = game.checker.carve(game.level, 0x1000, 64)
  game.checker.reset(game.level, site: "quit:2")
  game.checker.reset(game.level, site: "quit:3")
  if each(false, true) {
    game.checker.free(game.heap, game.level.piece, site: "quit:4")
  }

  freed = report_of(() => game.checker.check(game.boss_shot, 0x1020, 4))
  expect blame(freed) == " block #5 was freed" and freed.ending_site is none
  first = report_of(() => game.checker.check(game.first_shot, 0x1000, 4))
  expect blame(first) == ` "level" #2 was reset at quit:1` and first.ending_site == "quit:1"
  expect "{first}".lines()[3] == `    in "bullets" #3, gone, carved at level:20`
  expect blame(report_of(() => game.checker.check(later, 0x1000, 4)))
    == ` "level" #2 was reset at quit:2`
}

test "what was inside a freed allocator blames that free" {
  var game = new_level()
  game.checker.free(game.heap, game.level.piece, site: "unload:2")
  expect blame(report_of(() => game.checker.reset(game.bullets, site: "late:1")))
    == ` "level" #2 was freed at unload:2`
}

test "a reset of the address space is blamed like any other" {
  var game = new_worker()
  expect "{game.checker.reset(address_space, site: "quit:1")}" == "1 piece, 4096 bytes"
  expect "{report_of(() => game.checker.check(game.block, 0x1000, 4))}" == """
    bad access to 4 bytes at 0x1000: the address space was reset at quit:1
      owners:
        block #3, gone
        in "pool" #2, gone
        in "heap" #1, gone
    """
}

test "a dead allocator that a free is sent to has its carve's site, and not its free's" {
  var game = new_worker()
  dead = game.checker.carve_allocator(game.heap, "old", 0x1800, 64, site: "old:1")
  game.checker.free(game.heap, dead.piece, site: "old:2")
  report = report_of(() => game.checker.free(dead, game.block))
  expect report.ending_site is none
  expect "{report}" == """
    bad free: block #3 belongs to "pool" #2
      owners:
        block #3, 32 bytes at 0x1000
        in "pool" #2, 256 bytes at 0x1000
        in "heap" #1, 4096 bytes at 0x1000
      sent to:
        "old" #4, gone, carved at old:1
        in "heap" #1, 4096 bytes at 0x1000
    """
}

test "a site that a free gives first, after many others, is the same site for later carves" {
  var game = new_worker()
  for at in 0..600 {
    _ = game.checker.carve(game.heap, u64(0x1400 + at), 1, site: "s{at}")
  }

  game.checker.free(game.pool, game.block, site: "late:1")
  _ = game.checker.carve(game.pool, 0x1000, 8, site: "late:1")
  _ = game.checker.carve(game.pool, 0x1008, 8, site: "late:1")
  expect headline_of(() => game.checker.free(game.pool, game.block))
    == "bad free: block #3 was freed at late:1"
  expect "{game.checker.survey(game.pool)}" == """
    live in "pool" #2: 2 pieces, 16 bytes
      16 bytes in 2 blocks, oldest #604, carved at late:1
    """
}

test "a dead piece's sites are forgotten with its chain" {
  var game = new_level(history: 1)
  game.checker.free(game.bullets, game.first_shot, site: "hit:9")
  _ = game.checker.carve(game.heap, 0x1900, 8)
  expect "{report_of(() => game.checker.free(game.bullets, game.first_shot))}" == double_free

  _ = game.checker.carve(game.heap, 0x1908, 8)
  report = report_of(() => game.checker.free(game.bullets, game.first_shot))
  expect "{report}" == "bad free: the piece is gone, and is older than the checker's `history`"
  expect report.ending_site is none
}

// A copy has no room to grow, so this is just what the checker uses.
fn bytes_in(checker: Checker) -> Int {
  sim.bytes_allocated(() => { _ = [copy checker] })
}

fn bytes_for_each_block(site: Str) -> Int {
  var checker = Checker.new()
  for at in 0..100_000 { _ = checker.carve(address_space, u64(at) * 16, 16, site) }
  bytes_in(checker) / 100_000
}

test "a site adds four bytes to a block, however long it is, and no site adds none" {
  expect bytes_for_each_block("") == 8
  expect bytes_for_each_block("x".repeat(each(1, 1000))) == 12
}

test "a rejected call's site isn't kept" {
  var game = new_level()
  game.checker.free(game.level, game.bullets.piece)
  before = bytes_in(game.checker)
  site = "oops".repeat(1000)
  expect game.checker.carve(game.heap, 0x1000, 8, site) fails _
  expect game.checker.carve_allocator(game.heap, "pool", 0x1000, 8, site) fails _
  expect game.checker.free(game.level, game.level.piece, site) fails _
  expect game.checker.free_at(game.heap, 0x1801, site) fails _
  expect game.checker.reset(game.bullets, site) fails _
  expect before > 0 and bytes_in(game.checker) == before
}

test "a rejected carve's site isn't printed" {
  var game = new_level()
  start: u64 = each(0x1000, 0x1100)
  expect report_of(() => {
    _ = game.checker.carve(game.bullets, start, 32, site: "oops:1")
  }) == report_of(() => { _ = game.checker.carve(game.bullets, start, 32) })
}
