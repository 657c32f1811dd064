// Runs the built checker on a million pieces that have sites. It prints what sites and surveys
// cost, and panics if an answer is wrong or a survey is slow.

import nestcheck { Allocator, Checker, Piece, address_space }
import random
import /tests/reports { headline, report_of }
import ./support { confirm, timed }

const count = 1_000_000
const base: u64 = 0x7f00_0000_0000
const stride: u64 = 16

fn address(i: Int) -> u64 { base + u64(i) * stride }

fn add_arena(edit checker: Checker) -> Allocator {
  checker.carve_allocator(address_space, "arena", base, stride * count)
}

fn survey_and_reset_an_arena() {
  var checker = Checker.new()
  arena = add_arena(edit checker)
  blocks = List.filled_by(count, i => checker.carve(arena, address(i), stride, site: "s{i % 10}"))
  survey = checker.survey(arena)
  confirm(survey.rows.size == 10, "each site has a row")
  for at, row in survey.rows {
    confirm(row.site == "s{at}", "rows that tie go by their oldest pieces")
    confirm(
      row.pieces == List.filled_by(count / 10, i => blocks[10 * i + at]),
      "a row has its handles",
    )
  }

  confirm(
    "{survey}".ends_with("\n  1600000 bytes in 100000 blocks, oldest #11, carved at s9"),
    "the last row is s9's",
  )

  checker.reset(arena, site: "quit:1")
  confirm(checker.survey(arena).rows.is_empty(), "a reset leaves no rows")
  report = report_of(() => checker.check(blocks[count - 1], address(count - 1), 4))
  confirm(headline(report).ends_with(`"arena" #1 was reset at quit:1`), "the reset is blamed")
  confirm(
    "{report}".lines()[2] == "    block #1000001, gone, carved at s9",
    "the block has its site",
  )
}

type Shape = rising | shuffled | moved | empty | in_pools | each_in_a_pool

fn time_survey(shape: Shape, site_count: Int) {
  var checker = Checker.new(), order = List.filled_by(count, i => i), rng = random.new(1)
  arena = add_arena(edit checker)
  if shape is :shuffled | :moved { rng.shuffle(edit order) }
  var parent = arena, pools = 0
  pool_size = if shape == :in_pools { 1000 } else { 1 }
  for i in order {
    site = "gun:{i % site_count}"
    if shape is :in_pools | :each_in_a_pool and i % pool_size == 0 {
      parent = checker.carve_allocator(arena, "pool", address(i), u64(pool_size) * stride, site)
      pools += 1
    }

    block = checker.carve(parent, address(i), if shape == :empty { 0 } else { 8 }, site)
    if shape == :moved { checker.move(parent, block, address(i) + u64(i % 7)) }
  }

  time = timed("survey: {shape}, {site_count} sites", 1, () => {
    confirm(checker.survey(arena).piece_count == count + pools, "every piece is counted")
  }, tries: 3)

  confirm(time < 1e9, "a survey of a million blocks takes under a second")
}

// Each of the other blocks has its own site, and for each hundred the pool is nested one deeper.
fn time_small_pool(others: Int) -> F64 {
  var checker = Checker.new()
  arena = add_arena(edit checker)
  for i in 0..others {
    _ = checker.carve(arena, address(i), stride, site: "gun:{i}")
  }

  var pool = address_space
  for _ in 0..=others / 100 { pool = checker.carve_allocator(pool, "pool", 0, 1024) }
  for i in 0..10 {
    _ = checker.carve(pool, u64(i) * stride, stride, site: "boss:{i % 3}")
  }

  timed("survey: a pool of 10 blocks, with {others} outside", 10_000, () => {
    for after in 0..10_000 {
      confirm(checker.survey(pool, -after).piece_count == 10, "it has 10")
    }
  }, tries: 3)
}

fn time_calls(blocks_at_once: Size, site_count: Size) {
  var checker = Checker.new(), rng = random.new(1)
  arena = add_arena(edit checker)
  texts = List.filled_by(site_count, i => "src/game/weapons.stet:{i}")
  sites = List.filled_by(4096, _ => rng.choice(texts) else "")
  var blocks = List.filled(blocks_at_once, arena.piece)
  title = "{blocks_at_once} blocks, {site_count} sites"
  timed("carve: {title}", count, () => {
    for _ in 0..count / blocks_at_once {
      checker.reset(arena, sites[0])
      for i, edit block in blocks {
        block = checker.carve(arena, address(i), stride, sites[i % 4096])
      }
    }
  }, tries: 3)

  timed("free, and carve again: {title}", count, () => {
    for turn in 0..count {
      i = turn % blocks_at_once
      checker.free(arena, blocks[i], sites[turn % 4096])
      blocks[i] = checker.carve(arena, address(i), stride, sites[i % 4096])
    }
  }, tries: 3)
}

fn main() {
  survey_and_reset_an_arena()
  for shape in Shape.all { time_survey(shape, 300) }
  time_survey(:rising, count)
  (alone, crowded) = (time_small_pool(0), time_small_pool(count))
  confirm(crowded < 5.0 * alone, "a small pool's survey isn't slowed by what's outside it")
  for blocks_at_once in [1000, count] {
    for site_count in [0, 300] { time_calls(blocks_at_once, site_count) }
  }
}
