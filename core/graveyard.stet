// What reports need to know about pieces that were freed lately, so that a freed piece's own record
// can be reused at once.

import ./sites { Site, no_site }

// `ended_at` is how many pieces had been carved by then, and `allocator` is 0 for a block.
pub data Grave { number: Int, size: u64, ended_at: Int, allocator: u32, epitaph: Epitaph }

// The sites of a piece's carve and of its free.
pub data Epitaph { carved: Site, freed: Site }

const blank = Epitaph { carved: no_site, freed: no_site }

// The graves in a bucket are chained from the newest to the oldest. `back` is how far it is to the
// next, or 0 at the chain's end. The rest is a Grave without its epitaph, written out so that it
// needs no padding.
type Plot { number: Int, size: u64, ended_at: Int, allocator: u32, back: u32 }

// A position counts every grave that there has been, so dropping old ones changes no link.
pub type Graveyard {
  fresh: List<Plot> = [],  // These are newer than the rest, and aren't linked yet.
  plots: Deque<Plot> = Deque(),
  // These belong to the newest graves, and the rest are blank. So without sites, there are none.
  epitaphs: Deque<Epitaph> = Deque(),
  first: Int = 0,          // The position of the oldest that's left.
  newest: List<Int> = [],  // The position at the head of each bucket.
  // The epitaph of every grave that there has been, by its number.
  pub readonly written: ProofOnly<SpecMap<Int, Epitaph>> = proof_only(SpecMap()),
}

// Graves are added far more often than they're looked up, so there are few buckets, which stay in
// the processor's cache.
const graves_per_bucket = 32

// A free usually waits for memory, and the less else it does, the more frees can wait together. So
// graves are linked in batches.
const batch_size = 64

pub fn Graveyard.new() -> Graveyard {
  claim result.is_valid() and every number: Int { result.written.get(number) is none }

  Graveyard {}
}

// Graves have to be added in the order of their `ended_at`.
pub inline fn Graveyard.add(edit self, grave: Grave) {
  proved require @is_valid() and @written.get(grave.number) is none
  claim @is_valid() and identical(@written, (old @written).with_entry(grave.number, grave.epitaph))

  Grave { number, size, ended_at, allocator, epitaph } = grave
  @fresh.push(Plot { number, size, ended_at, allocator, back: 0 })
  if epitaph != blank or not @epitaphs.is_empty() { @epitaphs.push_back(epitaph) }
  @written = proof_only(@written.with_entry(number, epitaph))
  if @fresh.size == batch_size { @bury_fresh() }
}

pub fn Graveyard.find(self, wanted: Int) -> Grave? {
  proved require @is_valid()
  claim if result is some(grave) { @written.get(wanted) == grave.epitaph }

  if @fresh.find_where(plot => plot.number == wanted) is some(at) {
    return @grave(@fresh[at], @plots.size + at)
  }

  var position = try @newest.get(@bucket(wanted))
  loop {
    plot = try @plots.get(position - @first)
    if plot.number == wanted { return @grave(plot, position - @first) }
    if plot.back == 0 { return none }
    position -= plot.back
  }
}

// Drops up to `most` of the graves that ended before `time`.
pub fn Graveyard.forget(edit self, time: Int, most: Int) {
  proved require @is_valid()
  claim @is_valid() and identical(@written, old @written)

  @bury_fresh()
  for _ in 0..most {
    if (@plots.first() else return).ended_at >= time { return }
    @drop_oldest()
  }
}

inline fn Graveyard.drop_oldest(edit self) {
  proved require @is_valid() and @fresh.is_empty() and not @plots.is_empty()
  claim @is_valid()

  if @epitaphs.size == @plots.size { @epitaphs.pop_front() }
  @plots.pop_front()
  @first += 1
  prove every at in 0..@plots.size {
    @number_at(at) == (old self).number_at(at + 1)
      and @epitaph_at(at) == (old self).epitaph_at(at + 1)
  }
}

// `at` is how many older graves are left.
fn Graveyard.grave(self, plot: Plot, at: Int) -> Grave {
  Plot { number, size, ended_at, allocator, .. } = plot
  epitaph = @epitaphs.get(at - (@plots.size + @fresh.size - @epitaphs.size)) else blank
  Grave { number, size, ended_at, allocator, epitaph }
}

fn Graveyard.bury_fresh(edit self) {
  proved require @is_valid()
  claim @is_valid() and @fresh.is_empty()

  for at in 0..@fresh.size {
    invariant @plots.size == old @plots.size + at
    invariant every i in 0..@plots.size { @plots[i].number == (old self).number_at(i) }

    @bury(@fresh[at])
  }

  @fresh.clear()
}

inline fn Graveyard.bury(edit self, plot: Plot) {
  if @plots.size >= @newest.size * graves_per_bucket { @add_buckets() }
  back = @link(plot.number, @first + @plots.size)
  @plots.push_back(Plot { ..plot, back })
}

// This is Fibonacci hashing, so the product is meant to wrap.
fn Graveyard.bucket(self, number: Int) -> Int {
  Int((u64(number) *% 0x9e37_79b9_7f4a_7c15).mul_high(u64(@newest.size)))
}

// Puts a position at the head of its bucket, and returns its `back`.
inline fn Graveyard.link(edit self, number: Int, position: Int) -> u32 {
  bucket = @bucket(number)
  previous = replace(edit @newest[bucket], position)
  if previous < @first { 0 } else { u32(position - previous) }
}

fn Graveyard.add_buckets(edit self) {
  claim @plots.size == old @plots.size
    and every i in 0..@plots.size { @plots[i].number == (old @plots)[i].number }

  @newest = List.filled(max(4 * @newest.size, 1), -1)
  for at in 0..@plots.size {
    back = @link(@plots[at].number, @first + at)
    @plots[at].back = back
  }
}

// Whether each grave that's left lines up with its own epitaph.
pub spec fn Graveyard.is_valid(self) -> Bool {
  opaque

  count = @plots.size + @fresh.size
  @epitaphs.size <= count
    and every at in 0..count { @written.get(@number_at(at)) == @epitaph_at(at) }
}

spec fn Graveyard.epitaph_at(self, at: Int) -> Epitaph {
  blanks = @plots.size + @fresh.size - @epitaphs.size
  @epitaphs.get(at - blanks) else blank
}

spec fn Graveyard.number_at(self, at: Int) -> Int {
  (@plots.get(at) else @fresh.get(at - @plots.size))?.number else 0
}
