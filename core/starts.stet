// A rising list of offsets that begins with 0, such as where an arena's blocks start. A directory
// of equal chunks narrows a search down to a few of them.

pub type Starts {
  offsets: List<u32> = [],
  // How many offsets are before each chunk, up to the one after the last offset's. The rest is room
  // to grow.
  directory: List<u32> = [],
  chunk_bits: Int where 0 <= it <= 32 = 0,
}

// Chunks grow until they have two to four offsets on average, so most have no more than this.
const window = 8

pub fn Starts.new() -> Starts { Starts {} }

pub inline fn Starts.get(self, index: Int) -> u32? { @offsets.get(index) }

// The offset has to be above the others.
pub inline fn Starts.push(edit self, offset: u32) {
  chunk = @chunk_of(offset)
  if chunk + 1 >= @directory.size or chunk > @last_chunk() + 1 { @make_room(offset) }
  @offsets.push(offset)
  @count_up_to(offset)
}

pub fn Starts.truncate(edit self, size: Size) {
  @offsets.truncate(size)
  if @offsets.last() is some(last) { @count_up_to(last) }
}

// Returns the index of the last offset that's at most `limit`. There has to be one.
pub fn Starts.last_from(self, limit: u64) -> Int {
  last = @offsets.size - 1
  if limit >= @offsets[last] { return last }
  bound = u32(limit)
  chunk = @chunk_of(bound)
  (low, high) = (Int(@directory[chunk]), Int(@directory[chunk + 1]))
  if high - low > window or low + window > @offsets.size {
    return low + @offsets[low..high].partition_point(offset => offset <= bound) - 1
  }

  // Offsets beyond the chunk are over the limit, so a fixed window counts the same with no branch.
  var count: u32 = 0
  for offset in @offsets[low..low + window] { count += u32(offset <= bound) }
  low + count - 1
}

inline fn Starts.chunk_of(self, offset: u32) -> Int { Int(offset) >> @chunk_bits }

inline fn Starts.last_chunk(self) -> Int { @chunk_of(@offsets.last() else 0) }

inline fn Starts.count_up_to(edit self, last: u32) {
  @directory[@chunk_of(last) + 1] = u32(@offsets.size)
}

// Makes the directory reach an offset that's about to be added, and fills in the chunks it skips.
fn Starts.make_room(edit self, offset: u32) {
  if @chunk_of(offset) + 1 >= @directory.size {
    while @chunk_of(offset) > @offsets.size / 2 + window { @double_chunks() }
    @directory.grow_to(2 * @chunk_of(offset) + window, 0)
  }

  for chunk in @last_chunk() + 2..=@chunk_of(offset) { @directory[chunk] = u32(@offsets.size) }
}

fn Starts.double_chunks(edit self) {
  @chunk_bits += 1
  if @offsets.last() is some(last) {
    for chunk in 0..=@last_chunk() { @directory[chunk] = @directory[2 * chunk] }
    @count_up_to(last)
  }
}
