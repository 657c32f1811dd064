// Copies of one checker go their own ways, and are given each other's handles. A handle may be
// taken for another piece, but no call may panic or damage the records.

import nestcheck { Allocator, Checker, Piece, Report, Span, address_space }
import random { Rng }
import ./game { new_worker }
import ./reports { report_of }

test "a copy of a checker takes its handles, and leaves it as it was" {
  a = new_worker()
  var twin = copy a.checker
  expect twin.check(a.block, 0x1000, 4) succeeds
  expect twin.free(a.pool, a.block) succeeds
  expect a.checker.span_of(a.block) is not none
}

// After the copy, #2 is a block in the original and an allocator in the copy.
data Fork { original: Checker, block: Piece, other: Checker, shards: Allocator }

fn new_fork() -> Fork {
  var original = Checker.new()
  pool = original.carve_allocator(address_space, "pool", 0x1000, 256)
  var other = copy original
  block = original.carve(pool, 0x1000, 32)
  shards = other.carve_allocator(pool, "shards", 0x1000, 32)
  Fork { original, block, other, shards }
}

fn use_allocator(edit checker: Checker, allocator: Allocator, call: Int) fails Report {
  match call {
    0 => _ = checker.reset(allocator)
    1 => _ = checker.survey(allocator)
    2 => _ = checker.carve(allocator, 0x1000, 8)
    else => _ = checker.carve_allocator(allocator, "inner", 0x1000, 8)
  }
}

test "an allocator that a copy made later is foreign where its number is a live block's" {
  var fork = new_fork()
  call = each(0..4)
  action = ["reset", "survey", "carve of 8 bytes at 0x1000"][min(call, 2)]
  expect "{report_of(() => use_allocator(edit fork.original, fork.shards, call))}"
    == "bad {action}: the handle is from another Checker"
  expect fork.original.carve_count() == 2 and fork.original.check(fork.block, 0x1000, 32) succeeds
  expect use_allocator(edit fork.other, fork.shards, call) succeeds
}

test "but a carve from it that's outside that block is reported as outside" {
  var fork = new_fork()
  report = report_of(() => { _ = fork.original.carve(fork.shards, 0x1000, 33) })
  expect report.problem == :outside and report.owners[0].piece == fork.block
}

// The handles are those that any of the copies has made.
type Family {
  rng: Rng,
  copies: List<Checker>,
  pieces: List<Piece> = [address_space.piece],
  allocators: List<Allocator> = [address_space],
}

// Most are recent, since few others are live anywhere.
fn Family.recent(edit self, count: Int) -> Int {
  count - 1 - @rng.below(min(count, if @rng.chance(0.8) { 8 } else { count }))
}

fn Family.call(edit self, at: Int) {
  piece = @pieces[@recent(@pieces.size)]
  by = if @rng.chance(0.2) { address_space } else { @allocators[@recent(@allocators.size)] }
  near = @copies[at].span_of(by.piece) else Span { start: 0, size: 64 }
  start = near.start + @rng.next() % (min(near.size, 256) + 1)
  (size, kind) = (@rng.next() % (min(near.size, 64) + 2), @rng.below(14))
  edit checker = @copies[at]
  match kind {
    0..=2 => @pieces.push(checker.carve(by, start, size, "carve"))
    3..=5 => {
      allocator = checker.carve_allocator(by, "pool", start, size)
      @allocators.push(allocator)
      @pieces.push(allocator.piece)
    }

    6 => @allocators.push(checker.make_allocator(piece, "late pool"))
    7 => checker.resize(by, piece, size)
    8 => checker.move(checker.allocator_of(piece) else by, piece, start)
    9 => checker.free(by, piece, "free")
    10 => checker.free_at(by, start)
    11 => checker.reset(by, "reset")
    12 => _ = "{checker.survey(by)}"
    else => checker.check(piece, checker.span_of(piece)?.start else start, size)
  }
}

test "no handle that a copy made causes a panic, or puts a piece inside a block" (seed: u64) {
  first = Checker.new(history: [0, 5, 1000][seed % 3])
  var family = Family { rng: random.new(seed), copies: [first, first, first] }
  for _ in 0..1000 {
    at = family.rng.below(3)
    if family.rng.chance(0.03) { family.copies[at] = family.copies[(at + 1) % 3] }
    before = family.copies[at].survey(address_space)
    family.call(at) catch report {
      expect "{report}".starts_with("bad ") and family.copies[at].survey(address_space) == before
    }

    for depth, owner in family.copies[at].owners(family.rng.next() % 320) {
      expect depth == 0 or owner.name is not none
    }
  }
}
