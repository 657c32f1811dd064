// A handle from another Checker is the caller's mistake, but it mustn't damage this one's records.
// A copy's handles are in copies.tests.

import nestcheck { Allocator, Checker, Piece, Report, Span, address_space }
import sim
import ./game { new_worker }
import ./reports { report_of }

test "a block that's sent to another checker's pool is rejected, and ends nothing" {
  a = new_worker("A", 0x1000)
  var b = new_worker("B", 0x9000)
  expect "{report_of(() => b.checker.free(b.pool, a.block))}" == """
    bad free: the handle is from another Checker
      sent to:
        "pool B" #2, 256 bytes at 0x9000
        in "heap B" #1, 4096 bytes at 0x9000
    """
  expect a.checker.span_of(a.block) == Span { start: 0x1000, size: 32 }
  expect b.checker.span_of(b.block) == Span { start: 0x9000, size: 32 }
  expect b.checker.span_of(a.block) is none and b.checker.allocator_of(a.block) is none
  expect a.block != b.block and "{a.block} {b.block}" == "#3 #3"
}

test "another checker's allocator is just a wrong one, with no chain" {
  var a = new_worker("A", 0x1000)
  b = new_worker("B", 0x9000)
  report = report_of(() => a.checker.free(b.pool, a.block))
  expect "{report}" == """
    bad free: block #3 belongs to "pool A" #2
      owners:
        block #3, 32 bytes at 0x1000
        in "pool A" #2, 256 bytes at 0x1000
        in "heap A" #1, 4096 bytes at 0x1000
    """
  for other in [
    report_of(() => a.checker.free_at(b.pool, 0x1000)),
    report_of(() => a.checker.resize(b.pool, a.block, 16)),
    report_of(() => a.checker.move(b.pool, a.block, 0x1020)),
  ] {
    expect Report { ..other, action: :free } == report
  }

  expect a.checker.free(a.pool, a.block) succeeds
}

test "a handle from a checker that has been replaced passes no check in the new one" {
  var a = new_worker("A", 0x1000)
  kept = a.block
  a = new_worker("A", 0x1000)
  expect "{report_of(() => a.checker.check(kept, 0x1000, 4))}" == """
    bad access to 4 bytes at 0x1000: the handle is from another Checker
      runs into:
        block #3, 32 bytes at 0x1000
        in "pool A" #2, 256 bytes at 0x1000
        in "heap A" #1, 4096 bytes at 0x1000
    """
  expect "{report_of(() => a.checker.check(kept, 0x1000, 0)).problem}" == "foreign"
  expect a.checker.check(a.block, 0x1000, each(4, 0)) succeeds
}

test "another checker's allocator is rejected where its number is a block's" {
  a = new_worker("A", 0x1000)
  var c = Checker.new()
  _ = c.carve(address_space, 0x1000, 4096)
  expect "{report_of(() => c.reset(a.heap))}" == "bad reset: the handle is from another Checker"
  for report in [
    report_of(() => { _ = c.carve(a.heap, 0x1000, 8) }),
    report_of(() => { _ = c.make_allocator(a.heap.piece, "p") }),
    report_of(() => c.free(address_space, a.heap.piece)),
    report_of(() => c.free(a.pool, a.block)),
  ] {
    expect "{report.problem}" == "foreign" and report.owners.is_empty() and report.others.is_empty()
  }

  expect c.carve(address_space, 0x9000, 8).number == 2
}

// Ids of up to 20 bits or so would repeat.
test "no two of many new checkers make equal handles" {
  firsts = List.filled_by(3000, _ => {
    var checker = Checker.new()
    checker.carve(address_space, 0x1000, 32)
  })

  for at, piece in firsts { expect not firsts[..at].has(piece) }
}

test "with its checker's id, a handle has the size that README.md gives" {
  var pieces = List<Piece>(), allocators = List<Allocator>()
  expect sim.bytes_allocated(() => pieces.reserve(1024)) / 1024 == 24
  expect sim.bytes_allocated(() => allocators.reserve(1024)) / 1024 == 32
}
