// Growing a list takes longer the longer it is, so a reset that never allocates can't be caught out
// by how many pieces there are. test/scale.stet times the real thing.

import nestcheck { Allocator, Checker, Piece, address_space }
import sim

fn expect_no_allocation(edit checker: Checker, allocator: Allocator) {
  expect sim.bytes_allocated(() => checker.reset(allocator)) == 0
}

test "a reset allocates nothing, however many pools the arena has" {
  var checker = Checker.new()
  arena = checker.carve_allocator(address_space, "arena", 0, 1 << 20)
  for at in 0..each(1..140) { _ = checker.carve_allocator(arena, "pool", u64(at), 1) }
  expect_no_allocation(edit checker, arena)
}

test "nor when every allocator is reset, one after another" {
  var checker = Checker.new(), pools = List<Allocator>()
  has_inner_pools = each(false, true)
  for at in 0..each(1..70) {
    pools.push(checker.carve_allocator(address_space, "pool", u64(at), 1))
  }

  for _ in 0..3 {
    blocks = List.filled_by(pools.size, at => checker.carve(pools[at], u64(at), 1))
    if has_inner_pools {
      for block in blocks { _ = checker.make_allocator(block, "inner") }
    }

    for pool in pools { expect_no_allocation(edit checker, pool) }
  }
}

test "nor when one arena is reset again and again" {
  var checker = Checker.new()
  arena = checker.carve_allocator(address_space, "arena", 0, 64)
  size: u64 = each(1, 2, 64)
  for _ in 0..600 {
    _ = checker.carve(arena, 0, size)
    expect_no_allocation(edit checker, arena)
  }
}

test "nor with a site that the checker has seen" {
  var checker = Checker.new()
  arena = checker.carve_allocator(address_space, "arena", 0, 64, site: "frame:1")
  for _ in 0..600 {
    _ = checker.carve(arena, 0, 8, site: "gun:41")
    expect sim.bytes_allocated(() => checker.reset(arena, site: "frame:1")) == 0
  }
}

test "a reset with a new site allocates just its text, however many sites its pieces have had" {
  var checker = Checker.new()
  arena = checker.carve_allocator(address_space, "arena", 0, 1 << 20)
  count = each(1..140)
  blocks = List.filled_by(count + 1, at => checker.carve(arena, u64(at), 1, site: "gun:{at}"))
  for block in blocks[..each(0, count / 2, count)] {
    checker.free(arena, block, site: "hit:{block}")
  }

  expect sim.bytes_allocated(() => checker.reset(arena, site: "quit:1")) <= 16
}

type Giver = carve | reset | free_pool | free_block

// Each pool has one block.
data Pools { checker: Checker, all: List<(Allocator, Piece)> = [] }

fn Pools.new(count: Size) -> Pools {
  var pools = Pools { checker: Checker.new() }
  for at in 0..count {
    pool = pools.checker.carve_allocator(address_space, "pool", u64(2 * at), 2)
    pools.all.push((pool, pools.checker.carve(pool, u64(2 * at), 1)))
  }

  pools
}

// Returns how many bytes the call allocated.
fn Pools.give(edit self, giver: Giver, at: Int, site: Str) -> Int {
  (pool, block) = @all[at]
  sim.bytes_allocated(() => match giver {
    :carve => _ = @checker.carve(pool, u64(2 * at + 1), 1, site)
    :reset => _ = @checker.reset(pool, site)
    :free_pool => _ = @checker.free(address_space, pool.piece, site)
    :free_block => _ = @checker.free(pool, block, site)
  })
}

// The twin always gives the same site, and so shows what a free takes for the history. A table with
// room for each pool or each site would be several times the limit.
test "no reset or free builds a large table for its site, whichever calls gave the earlier ones" {
  set_time_limit(120s)
  (first, first_count) = (each(Giver.all), each(3, 10_000))
  later: Giver = each(:reset, :free_pool, :free_block)
  var pools = Pools.new(first_count + 20_000), twin = Pools.new(first_count + 20_000)
  for at in 0..twin.all.size {
    giver = if at < first_count { first } else { later }
    extra = pools.give(giver, at, "s{at}") - twin.give(giver, at, "s")
    expect giver == :carve or extra <= 64 << 10
  }
}
