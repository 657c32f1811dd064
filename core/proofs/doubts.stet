// What the doubts' claims mean, and why a search of three tiles at each scale misses none.

part of doubts

pub spec fn Doubts.cover(self, room: Suspect) -> Bool {
  opaque

  any doubt in @all { doubt.is_about(room) }
}

pub spec fn Doubts.cover_all_in(self, span: Span, number: Int, serial: Int) -> Bool {
  every room: Suspect {
    if span.has_room_for(room.span) and room.number > number and room.doubts_seen <= serial {
      @cover(room)
    }
  }
}

pub spec fn Doubts.follows(self, was: Doubts) -> Bool {
  @last_serial >= was.last_serial and every room: Suspect {
    if was.cover(room) { @cover(room) }
  }
}

// Whether they cover every room that this doubt is about.
spec fn Doubts.have(self, doubt: Doubt) -> Bool {
  every room: Suspect {
    if doubt.is_about(room) { @cover(room) }
  }
}

spec fn Doubt.includes(self, other: Doubt) -> Bool {
  @span.covers(other.span)
    and @size >= other.size
    and @serial >= other.serial
    and @number <= other.number
}

spec fn Doubt.scale(self) -> Scale { scale_of(@size) }

spec fn Doubt.tile(self) -> Int { tile_at(@span.start, @scale()) }

// Whether it ends within two tiles of its own.
spec fn Doubt.is_compact(self) -> Bool {
  tile_at(@span.start + @span.size - 1, @scale()) <= @tile() + 2
}

spec fn tile_at(address: Int, scale: Scale) -> Int {
  opaque

  if u64.of(address) is some(known) { (u64.max_value() >> scale) + (known >> scale) } else { 0 }
}

// Whether the tree has just these doubts, each under a tile of its own.
spec fn is_filed(all: [Doubt], by_tile: Tree) -> Bool {
  opaque

  by_tile.is_valid()
    and (every at, doubt in all {
      doubt.is_compact()
        and u64.of(doubt.tile()) is some(key)
        and u32.of(at) is some(value)
        and by_tile.has(key, value)
    })
    and (every key: u64 {
      every value: u32 {
        if by_tile.has(key, value) { all.get(value)?.tile() == key }
      }
    })
    and every j in 0..all.size {
      every i in 0..j { all[i].tile() != all[j].tile() }
    }
}

spec fn is_summed_up(all: [Doubt], summary: Doubt?, scales: [(Scale, Doubt)]) -> Bool {
  opaque

  every doubt in all {
    summary is some(whole) and whole.includes(doubt) and sums_up(scales, doubt)
  }
    and every j in 0..scales.size {
      every i in 0..j { scales[i].0 != scales[j].0 }
    }
}

spec fn sums_up(scales: [(Scale, Doubt)], doubt: Doubt) -> Bool {
  any each in scales { each.0 == doubt.scale() and each.1.includes(doubt) }
}

// A room that's placed by a doubted one is doubted too.
pub proof fn doubt_is_passed_on(doubts: Doubts, outer: Suspect, inner: Suspect) {
  claim if doubts.cover(outer)
      and outer.span.has_room_for(inner.span)
      and inner.number > outer.number
      and inner.doubts_seen <= outer.doubts_seen {
    doubts.cover(inner)
  }
}

proof fn tiles_rise(low: Int, high: Int, scale: Scale) {
  about tile_at(low, scale), tile_at(high, scale)
  claim if 0 <= low <= high <= u64.max_value() { tile_at(low, scale) <= tile_at(high, scale) }
}

proof fn scales_share_no_tile(a: u64, one: Scale, b: u64, other: Scale) {
  claim one == other or tile_at(a, one) != tile_at(b, other)
}

proof fn allocators_are_compact(span: Span, scale: Scale) {
  require 0 < span.size <= u64.max_value() - span.start and span.size >> scale <= 1
  claim tile_at(span.start + span.size - 1, scale) <= tile_at(span.start, scale) + 2
}
