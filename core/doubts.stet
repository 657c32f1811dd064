// Says which rooms may have been inside an allocator when it closed or moved, without climbing from
// them or visiting what it held. Such a room is younger than that allocator, was at one of its
// addresses, and hasn't been put right since.
//
// Each doubt that's added gets the next serial number. A room that's put right notes the last one,
// so that only later doubts can be about it.

part proofs/doubts

import ./span { Span }
import ./tree { Tree }

// A room's span, the last serial when that was known to be right, and its allocator's number.
pub data Suspect { span: Span, doubts_seen: Int, number: Int }

// One or more allocators that have closed or moved. It has all of their addresses, the largest of
// their sizes, the highest of their serials and the lowest of their numbers.
pub type Doubt { span: Span, size: u64, serial: Int, number: Int }
  where 0 < span.size <= u64.max_value() - span.start

// An allocator of this scale has at least 2^scale bytes, or just one, and less than twice as many.
type Scale = u8 where 1 <= it <= 63

// Each scale cuts the addresses into tiles of its size. The allocators that start in the same tile
// overlap, and share a doubt. So however many there are, a search looks at three of each scale.
pub type Doubts {
  pub readonly last_serial: Int = 0,
  summary: Doubt? = none,             // All of them joined, which is enough to clear most rooms.
  scales: List<(Scale, Doubt)> = [],  // Those that are in use, each with its own summary.
  all: List<Doubt> = [],
  by_tile: Tree = Tree.new(),
}
  claim is_filed(@all, @by_tile) and is_summed_up(@all, @summary, @scales)

pub fn Doubts.new() -> Doubts {
  claim result.last_serial == 0

  Doubts {}
}

pub fn Doubts.count(self) -> Int { @all.size }

pub inline fn Doubt.is_about(self, room: Suspect) -> Bool {
  room.doubts_seen < @serial
    and room.span.size <= @size
    and room.number > @number
    and @span.holds(room.span.footprint())
}

// Returns none only if there's no doubt about the room.
pub inline fn Doubts.find(self, room: Suspect) -> Doubt? {
  claim never panics
  claim terminates
  claim if result is some(doubt) {
    doubt.is_about(room) and doubt.is_compact()
  } else {
    not @cover(room)
  }

  if @may_have(room) { @search(room) } else { none }
}

// Like `find`, but it never searches, and so is true of more rooms.
pub inline fn Doubts.may_have(self, room: Suspect) -> Bool {
  claim if @cover(room) { result }

  @summary is some(summary) and summary.is_about(room)
}

// Doubts every room that's now inside an allocator.
pub fn Doubts.add(edit self, span: Span, number: Int) {
  claim @follows(old self) and @cover_all_in(span, number, old @last_serial)

  proof if 0 < span.size <= u64.max_value() - span.start {
    allocators_are_compact(span, scale_of(span.size))
  }

  @last_serial += 1
  @put(Doubt { span, size: span.size, serial: @last_serial, number })
}

pub fn Doubts.clear(edit self) {
  @summary = none
  @scales.clear()
  @all.clear()
  @by_tile.clear()
}

// Drops the doubts that none of these rooms needs.
pub fn Doubts.keep_for(edit self, rooms: [Suspect]) {
  claim @last_serial == old @last_serial and every room in rooms {
    if (old self).cover(room) { @cover(room) }
  }

  needed = rooms.filter_map(room => @find(room))
  @clear()
  for done, doubt in needed {
    invariant @last_serial == old @last_serial
      and every earlier in needed[..done] { @have(earlier) }

    @put(doubt)
  }
}

// After this, that many calls of `add` allocate nothing.
pub fn Doubts.reserve(edit self, more: Int) {
  claim identical(self, old self)

  @scales.reserve(min(more, 63 - @scales.size))
  @all.reserve(more)
  @by_tile.reserve_for(@all.size + more)
}

fn Doubts.search(self, room: Suspect) -> Doubt? {
  claim never panics
  claim terminates
  claim if result is some(doubt) {
    doubt.is_about(room) and doubt.is_compact()
  } else {
    not @cover(room)
  }

  for done, (scale, summary) in @scales {
    invariant every doubt in @all {
      if doubt.is_about(room) { not sums_up(@scales[..done], doubt) }
    }

    if not summary.is_about(room) { continue }
    own = tile_of(room.span.start, scale)
    var limit = own + 1
    while @by_tile.last_below(limit) is some(entry) and own - entry.key <= 2 {
      invariant limit <= own + 1 and every doubt in @all {
        if doubt.is_about(room) and doubt.scale() == scale { own - 2 <= doubt.tile() < limit }
      }

      decreases limit

      if @all[entry.value].is_about(room) { return @all[entry.value] }
      limit = entry.key
    }
  }

  none
}

fn Doubts.put(edit self, doubt: Doubt) {
  proved require doubt.is_compact()
  claim @follows(old self) and @have(doubt) and @last_serial == old @last_serial

  @summary = doubt.joined(@summary else doubt)
  scale = scale_of(doubt.size)
  if @scales.find_where(each => each.0 == scale) is some(at) {
    @scales[at].1 = doubt.joined(@scales[at].1)
  } else {
    @scales.push((scale, doubt))
  }

  tile = tile_of(doubt.span.start, scale)
  if @by_tile.last_below(tile + 1) is some(entry) and entry.key == tile {
    proof if @all.get(entry.value) is some(known) {
      scales_share_no_tile(doubt.span.start, scale, known.span.start, known.scale())
    }

    @all[entry.value] = doubt.joined(@all[entry.value])
    return
  }

  @by_tile.insert(tile, u32(@all.size))
  @all.push(doubt)
}

fn Doubt.joined(self, other: Doubt) -> Doubt {
  claim result.includes(self) and result.includes(other)

  Doubt {
    span: @span.hull(other.span),
    size: max(@size, other.size),
    serial: max(@serial, other.serial),
    number: min(@number, other.number),
  }
}

fn scale_of(size: u64) -> Scale {
  claim never panics
  claim size >> result <= 1

  u8(max(size.bit_width() - 1, 1))
}

// The tiles of all scales are numbered in one run, from the largest to the smallest.
inline fn tile_of(address: u64, scale: Scale) -> u64 {
  claim never panics
  claim result == tile_at(address, scale) and result < u64.max_value()

  (u64.max_value() >> scale) + (address >> scale)
}
