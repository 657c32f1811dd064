// A rising list of offsets that begins with 0, such as where an arena's blocks start. A directory
// of equal chunks narrows a search down to a few of them.

pub type Starts {
  pub readonly offsets: List<u32> = [],
  // How many offsets are before each chunk, up to the one after the last offset's. The rest is room
  // to grow.
  directory: List<u32> = [],
  chunk_bits: Int where 0 <= it <= 32 = 0,
}

// Chunks grow until they have two to four offsets on average, so most have no more than this.
const window = 8

// A push fills in each chunk that it skips, and this many take about as long as a carve does.
const chunks_per_push = 1024

pub spec fn Starts.is_valid(self) -> Bool {
  opaque

  claim if result { is_rising(@offsets) }

  is_rising(@offsets)
    and (@directory.is_empty() or @directory[0] == 0)
    and (@offsets.is_empty() or @counts_up_to(@top_chunk() + 1))
}

pub spec fn is_rising(offsets: [u32]) -> Bool {
  (offsets.is_empty() or offsets[0] == 0) and every j in 0..offsets.size {
    every i in 0..j { offsets[i] < offsets[j] }
  }
}

// Whether the directory is right for the chunks up to this one.
spec fn Starts.counts_up_to(self, last: Int) -> Bool {
  last < @directory.size and every chunk in 0..last + 1 { @is_count(@directory[chunk], chunk) }
}

spec fn Starts.is_count(self, count: Int, chunk: Int) -> Bool {
  count <= @offsets.size
    and every i in 0..@offsets.size { (i < count) == (chunk_at(@offsets[i], @chunk_bits) < chunk) }
}

spec fn Starts.top_chunk(self) -> Int { chunk_at(@offsets.last() else 0, @chunk_bits) }

spec fn chunk_at(offset: u32, bits: Int) -> Int {
  opaque

  claim result >= 0
  claim if offset == 0 { result == 0 }

  if 0 <= bits <= 32 { Int(offset) >> bits } else { 0 }
}

proof fn chunks_rise(low: u32, high: u32, bits: Int) {
  about chunk_at(low, bits), chunk_at(high, bits)
  claim if low <= high { chunk_at(low, bits) <= chunk_at(high, bits) }
}

pub fn Starts.new() -> Starts {
  claim result.is_valid() and result.offsets.is_empty()

  Starts {}
}

pub inline fn Starts.get(self, index: Int) -> u32? { @offsets.get(index) }

// The offset has to be above the others.
pub inline fn Starts.push(edit self, offset: u32) {
  proved require @is_valid()
  proved require if @offsets.last() is some(last) { last < offset } else { offset == 0 }
  claim @is_valid() and @offsets == old @offsets + [offset]

  chunk = @chunk_of(offset)
  if chunk + 1 >= @directory.size or chunk > @last_chunk() + 1 { @make_room(offset) }
  @offsets.push(offset)
  @count_up_to(offset)
}

pub fn Starts.truncate(edit self, size: Size) {
  proved require @is_valid()
  claim @is_valid() and @offsets == (old @offsets)[..min(size, old @offsets.size)]

  (old_size, old_chunk) = (@offsets.size, @last_chunk())
  @offsets.truncate(size)
  if @offsets.last() is some(last) { @count_up_to(last) }

  // An offset that was far above the rest may well come and go again, as a two-ended arena's does.
  // Larger chunks make searches a little longer, but soon leave it few to skip.
  if old_chunk - @last_chunk() > chunks_per_push * (old_size - @offsets.size) { @double_chunks() }
}

// Returns the index of the last offset that's at most `limit`. There has to be one.
pub fn Starts.last_from(self, limit: u64) -> Int {
  proved require @is_valid()
  claim 0 <= result < @offsets.size and @offsets[result] <= limit
  claim result + 1 == @offsets.size or limit < @offsets[result + 1]

  last = @offsets.size - 1
  if limit >= @offsets[last] { return last }
  bound = u32(limit)
  chunk = @chunk_of(bound)
  (low, high) = (Int(@directory[chunk]), Int(@directory[chunk + 1]))
  if high - low > window or low + window > @offsets.size {
    return low + @offsets[low..high].partition_point(offset => offset <= bound) - 1
  }

  // Offsets beyond the chunk are over the limit, so a fixed window counts the same with no branch.
  var count: u32 = 0
  for done, offset in @offsets[low..low + window] {
    invariant count <= done
      and every i in 0..low + done { (i < low + count) == (@offsets[i] <= bound) }

    count += u32(offset <= bound)
  }

  low + count - 1
}

inline fn Starts.chunk_of(self, offset: u32) -> Int {
  claim result == chunk_at(offset, @chunk_bits)

  Int(offset) >> @chunk_bits
}

inline fn Starts.last_chunk(self) -> Int { @chunk_of(@offsets.last() else 0) }

inline fn Starts.count_up_to(edit self, last: u32) {
  @directory[@chunk_of(last) + 1] = u32(@offsets.size)
}

// Makes the directory reach an offset that's about to be added, and fills in the chunks it skips.
fn Starts.make_room(edit self, offset: u32) {
  proved require @is_valid()
  proved require if @offsets.last() is some(last) { last < offset } else { offset == 0 }
  claim @is_valid() and @offsets == old @offsets
  claim @counts_up_to(chunk_at(offset, @chunk_bits))

  if @chunk_of(offset) + 1 >= @directory.size {
    while @chunk_of(offset) > @offsets.size / 2 + window { @double_chunks() }

    @directory.grow_to(2 * @chunk_of(offset) + window, 0)
  }

  for chunk in @last_chunk() + 2..@chunk_of(offset) + 1 { @directory[chunk] = u32(@offsets.size) }
}

fn Starts.double_chunks(edit self) {
  proved require @is_valid()
  claim @is_valid() and @offsets == old @offsets

  @chunk_bits += 1
  if @offsets.last() is some(last) {
    prove every offset in @offsets {
      chunk_at(offset, @chunk_bits) == chunk_at(offset, @chunk_bits - 1) / 2
    }

    for chunk in 0..@last_chunk() + 1 { @directory[chunk] = @directory[2 * chunk] }

    @count_up_to(last)
  }
}
