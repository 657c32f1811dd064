// Growing a list takes longer the longer it is, so a reset that never allocates can't be caught out
// by how many pieces there are. test/scale.stet times the real thing.

import nestcheck { Allocator, Checker, address_space }
import sim

fn expect_no_allocation(edit checker: Checker, allocator: Allocator) {
  expect sim.bytes_allocated(() => checker.reset(allocator)) == 0
}

test "a reset allocates nothing, however many pools the arena has" {
  var checker = Checker.new()
  arena = checker.carve_allocator(address_space, "arena", 0, 1 << 20)
  for at in 0..each(1..140) { _ = checker.carve_allocator(arena, "pool", u64(at), 1) }
  expect_no_allocation(edit checker, arena)
}

test "nor when every allocator is reset, one after another" {
  var checker = Checker.new(), pools = List<Allocator>()
  has_inner_pools = each(false, true)
  for at in 0..each(1..70) {
    pools.push(checker.carve_allocator(address_space, "pool", u64(at), 1))
  }

  for _ in 0..3 {
    blocks = List.filled_by(pools.size, at => checker.carve(pools[at], u64(at), 1))
    if has_inner_pools {
      for block in blocks { _ = checker.make_allocator(block, "inner") }
    }

    for pool in pools { expect_no_allocation(edit checker, pool) }
  }
}

test "nor when one arena is reset again and again" {
  var checker = Checker.new()
  arena = checker.carve_allocator(address_space, "arena", 0, 64)
  size: u64 = each(1, 2, 64)
  for _ in 0..600 {
    _ = checker.carve(arena, 0, size)
    expect_no_allocation(edit checker, arena)
  }
}

test "nor with a site that the checker has seen" {
  var checker = Checker.new()
  arena = checker.carve_allocator(address_space, "arena", 0, 64, site: "frame:1")
  for _ in 0..600 {
    _ = checker.carve(arena, 0, 8, site: "gun:41")
    expect sim.bytes_allocated(() => checker.reset(arena, site: "frame:1")) == 0
  }
}

test "a reset with a new site allocates just its text, however many sites its pieces have had" {
  var checker = Checker.new()
  arena = checker.carve_allocator(address_space, "arena", 0, 1 << 20)
  count = each(1..140)
  blocks = List.filled_by(count + 1, at => checker.carve(arena, u64(at), 1, site: "gun:{at}"))
  for block in blocks[..each(0, count / 2, count)] {
    checker.free(arena, block, site: "hit:{block}")
  }

  expect sim.bytes_allocated(() => checker.reset(arena, site: "quit:1")) <= 16
}
