// A dead piece is explained for exactly `history` carves, which is 65,536 unless it's given.

import nestcheck { Allocator, Checker, address_space }
import ./game { names }
import ./reports { headline, report_of }

test "by default a freed block is explained for 65,536 carves, and no more" {
  var checker = Checker.new()
  heap = checker.carve_allocator(address_space, "heap", 0x1000, 1_048_576)
  block = checker.carve(heap, 0x1000, 8)
  checker.free(heap, block)
  for at in 0..65_536 { _ = checker.carve(heap, u64(0x2000 + 8 * at), 8) }
  report = report_of(() => checker.check(block, 0x1000, 8))
  expect headline(report) == "bad access to 8 bytes at 0x1000: block #2 was freed"
  expect report.owners.map(owner => owner.piece) == [block, heap.piece]

  _ = checker.carve(heap, 0x2000 + 8 * 65_536, 8)
  expect report_of(() => checker.check(block, 0x1000, 8)).problem == :gone(:forgotten)
}

type Death = free | free_at | reset_pool | free_pool | reset_arena | free_arena

// These later carves would reuse a grave, a room or an allocator's id that was let go too soon.
type Filler = kept_blocks | freed_blocks | freed_pools

fn carve_fillers(edit checker: Checker, from: Allocator, filler: Filler, count: Size, site: Str) {
  for at in 0..count {
    start = u64(0x10_0000 + 8 * at)
    match filler {
      :kept_blocks => _ = checker.carve(from, start, 8, site)
      :freed_blocks => checker.free(from, checker.carve(from, start, 8, site), site)
      :freed_pools =>
        checker.free(from, checker.carve_allocator(from, "filler", start, 8, site).piece, site)
    }
  }
}

// The piece ends after `earlier` other carves, and so at any point between two rounds of upkeep.
fn expect_history(
  take checker: Checker,
  history: Size,
  death: Death,
  filler: Filler,
  earlier: Size,
  has_sites: Bool = false,
) {
  (born, died, other) = if has_sites { ("born", "died", "other") } else { ("", "", "") }
  heap = checker.carve_allocator(address_space, "heap", 0x1000, 1 << 30)
  arena = checker.carve_allocator(heap, "arena", 0x1000, 256)
  pool = checker.carve_allocator(arena, "pool", 0x1000, 64)
  block = checker.carve(pool, 0x1008, 8, born)
  carve_fillers(edit checker, heap, :freed_blocks, earlier, site: "")
  match death {
    :free => checker.free(pool, block, died)
    :free_at => checker.free_at(pool, 0x1008, died)
    :reset_pool => checker.reset(pool, died)
    :free_pool => checker.free(arena, pool.piece, died)
    :reset_arena => checker.reset(arena, died)
    :free_arena => checker.free(heap, arena.piece, died)
  }

  at_first = report_of(() => checker.free(pool, block))
  expect names(at_first.owners) == "block pool arena heap"
  expect (at_first.owners[0].site else "") == born and (at_first.ending_site else "") == died
  carve_fillers(edit checker, heap, filler, history, other)
  expect report_of(() => checker.free(pool, block)) == at_first
  expect names(report_of(() => checker.free(pool, heap.piece)).others) == "pool arena heap"

  _ = checker.carve(heap, 0x2000, 8)
  at_last = report_of(() => checker.free(pool, block))
  expect at_last.problem == :gone(:forgotten) and at_last.owners.is_empty()
  expect at_last.ending_site is none
}

type Short = Size where it <= 600

test "the history is exact, however the piece ended" (
  history: Short,
  earlier: Short,
  death: Death,
  filler: Filler,
) {
  expect_history(
    Checker.new(history),
    history,
    death,
    filler,
    earlier,
    has_sites: each(false, true),
  )
}

test "so is the default one" {
  set_time_limit(120s)
  expect_history(Checker.new(), 65_536, each(Death.all), each(Filler.all), earlier: 0)
}

test "so is one that's longer than the default" {
  set_time_limit(120s)
  expect_history(
    Checker.new(history: 200_000),
    200_000,
    each(Death.free, :reset_arena),
    :freed_pools,
    earlier: 0,
  )
}
