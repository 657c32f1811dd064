import random { Rng }
import sim

// Sizes of every scale, at either end of the address space or close together.
fn draw_span(edit rng: Rng) -> Span {
  size = 1 + (rng.next() >> if rng.chance(0.8) { rng.between(56, 63) } else { rng.between(1, 63) })
  offset = rng.next() % 600
  Span { start: if rng.chance(0.8) { offset } else { u64.max_value() - size - offset }, size }
}

fn draw_suspect(edit rng: Rng, doubts: Doubts) -> Suspect {
  Suspect {
    span: draw_span(edit rng),
    doubts_seen: rng.between(0, doubts.last_serial),
    number: rng.below(100),
  }
}

test "a room that was inside an allocator is doubted, and one that was in none isn't" (seed: u64) {
  var rng = random.new(seed), doubts = Doubts.new(), added = List<(Span, Int)>()
  for _ in 0..100 {
    added.push((draw_span(edit rng), rng.below(100)))
    doubts.add(added[added.size - 1].0, added[added.size - 1].1)
    room = draw_suspect(edit rng, doubts)
    if added[room.doubts_seen..].any(
      ((span, number)) => span.holds(room.span) and number < room.number
    ) {
      expect doubts.find(room) is not none
    }

    if room.doubts_seen == doubts.last_serial
        or not added.any(((span, _)) => span.has(room.span.start)) {
      expect doubts.find(room) is none
    }
  }
}

test "dropping doubts changes nothing for the rooms that are left" (seed: u64) {
  var rng = random.new(seed), doubts = Doubts.new()
  for _ in 0..100 { doubts.add(draw_span(edit rng), rng.below(100)) }
  rooms = List.filled_by(5, _ => draw_suspect(edit rng, doubts))
  before = rooms.map(room => doubts.find(room) is none)
  doubts.keep_for(rooms)
  expect rooms.map(room => doubts.find(room) is none) == before and doubts.count() <= rooms.size
}

test "reserved doubts allocate nothing, in any order" (seed: u64) {
  var rng = random.new(seed), doubts = Doubts.new()
  for _ in 0..3 {
    var starts = List.filled_by(rng.below(700), at => u64(8 * (doubts.last_serial + at)))
    if rng.chance(0.5) { rng.shuffle(edit starts) }
    doubts.reserve(starts.size)
    expect sim.bytes_allocated(() => {
      for start in starts { doubts.add(Span { start, size: 8 }, 0) }
    }) == 0
  }
}
