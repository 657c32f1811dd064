// Repeats drawn rounds of calls on a small arena and on a large one of the same shape. It panics if
// a round is much slower on the large one, since a program that made it often would be quadratic.

import nestcheck { Allocator, Checker, Piece, Span, address_space }
import random { Rng }
import ./support { one_of }

const base: u64 = 0x7f00_0000_0000
const stride: u64 = 48
const small_count = 500
const large_count = 500_000

// A search of a tree is a few levels longer in the large arena, and a scan is 1,000 times as long.
const allowed_ratio = 10.0

// A round may take a shortcut in only one of the arenas, which saves about this many nanoseconds.
const slack = 100

type Fill = even | ragged | packed | gappy | shuffled
type Drain = nothing | lower_half | upper_half | most | all_but_two

// Its blocks were carved in `filled`.
data Arena { checker: Checker, id: Allocator, filled: Span }

type Call = carve(Span) | move(u64) | resize(u64) | check(Span)

fn Arena.new(count: Size, fill: Fill, drain: Drain) -> Arena {
  var checker = Checker.new(), rng = random.new(1), spans = List<Span>(), start = base
  id = checker.carve_allocator(address_space, "arena", base, 1 << 36)
  for _ in 0..count {
    size = if fill is :ragged | :packed { 1 + rng.next() % stride } else { stride }
    spans.push(Span { start, size })
    start += if fill == :packed { size } else { stride }
    if fill == :gappy { start += stride * one_of(edit rng, [0, 0, 1, 3]) }
  }

  if fill == :shuffled { rng.shuffle(edit spans) }
  blocks = spans.map(span => checker.carve(id, span.start, span.size))
  for at, block in reverse blocks {
    is_freed = match drain {
      :nothing => false
      :lower_half => at < count / 2
      :upper_half => at >= count / 2
      :most => at % 20 != 0
      :all_but_two => at >= 2
    }

    if is_freed { checker.free(id, block) }
  }

  Arena { checker, id, filled: Span { start: base, size: start - base } }
}

// A seed gives the same calls for any arena, at the same places relative to its blocks.
fn Arena.draw_round(self, seed: u64) -> List<Call> {
  var rng = random.new(seed)
  length = @filled.size
  List.filled_by(rng.between(1, 5), _ => {
    near = @filled.start + one_of(edit rng, [0, length / 2, length, length, 2 * length, 3 * length])
    start = near + one_of(edit rng, [0, 0, 1, stride])
    size = one_of(edit rng, [0, 1, stride, stride, 60_000, length / 3])
    match rng.below(8) {
      0 => :move(start)
      1 => :resize(size)
      2 => :check(Span { start, size })
      else => :carve(Span { start, size })
    }
  })
}

// It frees what it carved, so that it can be repeated. Some of the calls are rejected.
fn Arena.run(edit self, round: [Call]) {
  var carved = List<Piece>()
  for call in round {
    match call {
      :carve(bytes) => carved.push(@checker.carve(@id, bytes.start, bytes.size))
      :move(to) => @checker.move(@id, carved.last() else continue, to)
      :resize(size) => @checker.resize(@id, carved.last() else continue, size)
      :check(bytes) => @checker.check(@id.piece, bytes.start, bytes.size)
    } catch _ {}
  }

  for piece in reverse carved { @checker.free(@id, piece) }
}

// Returns the nanoseconds that a round takes. The best of many tries ignores a busy machine, and
// work that's only done now and then.
fn time_round(take arena: Arena, seed: u64) -> Int {
  round = arena.draw_round(seed)
  var best = 1h
  for _ in 0..20 {
    start = Clock.monotonic()
    for _ in 0..50 { arena.run(round) }
    best = min(best, Clock.monotonic() - start)
  }

  best.micros() * 1000 / 50
}

fn main() {
  var worst = 0.0
  for fill in Fill.all {
    for drain in Drain.all {
      (small, large) = (Arena.new(small_count, fill, drain), Arena.new(large_count, fill, drain))
      for seed in u64(0)..40 {
        (usual, time) = (time_round(copy small, seed), time_round(copy large, seed))
        ratio = F64(time) / F64(usual + slack)
        if ratio > allowed_ratio {
          Log.line("{fill}, {drain} freed: round {seed} takes {time} ns, and {usual} ns when small")
          panic("a call shouldn't slow down in step with the size of its arena")
        }

        worst = max(worst, ratio)
      }
    }
  }

  Console.print("The worst round is {worst.to_fixed(1)} times as slow in a large arena.")
}
