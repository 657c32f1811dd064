// The small blocks that an allocator has handed out in a row, at eight bytes each.
//
// The row is made of slots in rising order, and each holds at most one block, which starts at the
// slot's first byte and ends by the next slot's. So a block that fits a vacant slot overlaps no
// other.
//
// A row starts out even, as a pool's is, and a division finds the slot at an offset. If it turns
// out to have blocks of mixed sizes end to end, as an arena does, it lists where each slot starts,
// in about six bytes more. The last slot of an uneven row is never vacant.

import ./child { Child }
import ./gaps { Gaps }
import ./span { Span }
import ./starts { Starts }

// A block's number, whether it has moved, and its size, from the high bits to the low.
pub type Cell { bits: u64 }

const size_bits = 16
const moved_bit: u64 = 1 << size_bits
const number_shift = size_bits + 1
pub const max_size = (1 << size_bits) - 1
pub const max_number = (1 << (64 - number_shift)) - 1
const vacant = Cell { bits: 0 }

// It's as wide as an address, so that a check can use it straight from memory.
type BlockSize = u64 where it <= max_size

// Returns none for a piece that's empty, or that doesn't fit in a cell.
pub inline fn Cell.of(number: Int, size: u64, has_moved: Bool = false) -> Cell? {
  if not (1 <= size <= max_size and 1 <= number <= max_number) { return none }
  Cell { bits: (u64(number) << number_shift) | (if has_moved { moved_bit } else { 0 }) | size }
}

pub inline fn Cell.number(self) -> Int { Int(@bits >> number_shift) }

pub inline fn Cell.size(self) -> u64 { @bits & max_size }

inline fn Cell.has_moved(self) -> Bool { @bits & moved_bit != 0 }

// Slots start within this many bytes of the first, which keeps the division exact.
const reach: u64 = 1 << 32

// No block has this offset, so `put` leaves a new row's first block to `add`.
const no_origin = u64.max_value()

// A row may have this many slots for each block, so that it can skip some.
const slots_per_block = 16

// An even row turns uneven only if it has at most this many slots for each loose child.
const slots_per_misfit = 8

// A search skips a group of this many slots at once if all are vacant.
const group_size = 64

// The first five fields are all that `pinned_cell_around` reads, so they stay together.
pub type Slots {
  cells: List<Cell> = [],
  address: u64 = 0,           // Where the first slot is in the address space, if the row is pinned.
  reciprocal: u64 = 1 << 63,  // 2^64 / stride, rounded up.
  stride: BlockSize = 2,      // This is 0 in an uneven row.
  size_mask: BlockSize = 0,   // Every block looks empty through this, unless the row is pinned.
  origin: u64 = no_origin,    // The first slot's offset.
  vacant_count: Int = 0,
  reserved: Int = 4,        // An even row's `cells` next has to grow at this size.
  extent: u64 = 0,          // From the origin to the allocator's end, as of the last pin.
  gaps: Gaps = Gaps.new(),  // The groups that are wholly vacant.
  starts: Starts = Starts.new(),
}

pub fn Slots.new() -> Slots { Slots {} }

// Returns an even row with a vacant slot for each of these blocks, or none if they aren't spaced as
// a pool's are, or would leave it mostly empty. It reaches down as far as the allocator does.
pub fn Slots.to_suit(blocks: [Child]) -> Slots? {
  lowest = (try blocks.min_by(block => block.span.start)).span.start
  var stride: u64 = 0, highest = lowest
  for block in blocks {
    stride = stride.gcd(block.span.start - lowest)
    highest = max(highest, block.span.start)
  }

  if not 2 <= stride <= max_size or highest >= reach { return none }
  size = Int(highest / stride) + 1
  if size > slots_per_block * blocks.size { return none }
  if blocks.any(
    block => block.span.size > stride or Cell.of(block.number, block.span.size) is none
  ) {
    return none
  }

  var slots = Slots { origin: lowest % stride }
  slots.set_stride(stride)
  slots.add_vacant(size)
  slots
}

pub fn Slots.count(self) -> Int { @cells.size - @vacant_count }

pub inline fn Slots.get(self, index: Int) -> Child? {
  cell = try @cells.get(index)
  if cell == vacant { return none }
  span = Span { start: @origin + @start_of(index), size: cell.size() }
  Child { number: cell.number(), span, index: u32(index), has_moved: cell.has_moved() }
}

pub inline fn Slots.starting_at(self, offset: u64) -> Child? {
  block = try @get(@index_near(try offset.checked_sub(@origin)))
  if block.span.start == offset { block } else { none }
}

// Tells an even row where its allocator is, until it's unpinned or reshaped.
pub fn Slots.pin(edit self, allocator: Span) {
  if not @is_even() or @count() == 0 { return @unpin() }
  @address = allocator.start + @origin
  @extent = allocator.size - @origin
  @size_mask = max_size
}

pub fn Slots.unpin(edit self) { @size_mask = 0 }

// Like `cell_around`, but it takes addresses, and finds nothing unless the row is pinned. The
// processor overlaps the cache misses of as many checks as it has room for, so each instruction
// that's saved here is worth several.
pub inline fn Slots.pinned_cell_around(self, bytes: Span) -> Cell? {
  if not 1 <= bytes.size <= max_size { return none }
  distance = try bytes.start.checked_sub(@address)
  if distance >= reach { return none }
  index = @quotient(distance)
  cell = try @cells.get(index)
  needed = Int(distance) - index * Int(@stride) + Int(bytes.size)
  if needed <= Int(cell.bits & @size_mask) { cell } else { none }
}

// Returns the cell of the block that has all of `span`, or maybe a vacant one if the span is empty.
// Given a likely index, it may give up if the block isn't there.
pub inline fn Slots.cell_around(self, span: Span, likely_index: u32?) -> Cell? {
  distance = try span.start.checked_sub(@origin)
  var index = 0, start: u64 = 0
  if @is_even() {
    index = @quotient(distance)
    start = u64(index) * @stride
  } else {
    index = likely_index else @starts.last_from(distance)
    start = try @starts.get(index)
  }

  cell = try @cells.get(index)
  skipped = try distance.checked_sub(start)
  if span.size <= cell.size() and skipped <= cell.size() - span.size { cell } else { none }
}

// Returns where the row's first and last slots start, or none if it has no blocks.
pub fn Slots.ends(self) -> (u64, u64)? {
  if @count() == 0 { none } else { (@origin, @origin + @start_of(@cells.size - 1)) }
}

// Returns the highest block that has some of `span`, which mustn't be empty.
pub fn Slots.last_in(self, span: Span) -> Child? {
  if span.end() <= @origin or @count() == 0 { return none }
  var index = min(@index_near(span.end() - 1 - @origin), @cells.size - 1)
  while index >= 0 {
    if @get(index) is some(block) {
      return if block.span.end() > span.start { block } else { none }
    }

    if @origin + @start_of(index) <= span.start { break }
    if index % group_size == 0 {
      index = (@gaps.last_missing_below(index / group_size) + 1) * group_size
    }

    index -= 1
  }

  none
}

// Puts a block in a vacant slot that it fits, or in the very next one, and returns the slot's
// index. Otherwise it changes nothing. The block doesn't have to be clear of the others.
pub inline fn Slots.put(edit self, offset: u64, cell: Cell) -> u32? {
  distance = try offset.checked_sub(@origin)
  if distance >= reach { return none }
  if not @is_even() { return @put_unevenly(distance, cell) }
  index = @quotient(distance)
  if cell.size() > @stride or u64(index) * @stride != distance { return none }
  if index != @cells.size { return @refill(index, cell) }
  if index >= @reserved { @reserve() }
  @cells.push(cell)
  u32(index)
}

// Like `put`, but it reshapes the row if that makes a slot for the block. An even row is quicker,
// so a long one stays even until `loose_count` shows that many blocks don't suit it.
pub fn Slots.add(edit self, offset: u64, cell: Cell, loose_count: Int) -> u32? {
  if @put(offset, cell) is some(index) { return index }
  if @count() == 0 {
    @restart(offset, cell.size())
    return @put(offset, cell)
  }

  distance = try offset.checked_sub(@origin)
  if not @is_even() or distance >= reach or distance <= @start_of(@cells.size - 1) { return none }

  // The first block may not have filled its slot, and the second shows how far apart they are.
  if @cells.size == 1 and @stride < distance <= max_size { @set_stride(distance) }
  if cell.size() <= @stride and distance % @stride == 0 { @skip_to(@quotient(distance)) }
  if @put(offset, cell) is some(index) { return index }
  if @cells.size > slots_per_misfit * (loose_count + 2) { return none }
  @make_uneven()
  @put(offset, cell)
}

// Changes a block's size and returns true, unless it would no longer fit its slot.
pub fn Slots.resize(edit self, block: Child, size: u64) -> Bool {
  cell = Cell.of(block.number, size, block.has_moved) else return false
  if not @fits(block.index, size) { return false }
  @cells[block.index] = cell
  true
}

pub inline fn Slots.remove(edit self, index: u32) {
  @cells[index] = vacant
  @vacant_count += 1
  if not @is_even() and index == @cells.size - 1 { return @trim() }

  // The neighbor is in the cache already, and it's usually enough to rule out a gap.
  if @vacant_count >= group_size and @cells.get(index ^ 1) == vacant {
    @look_for_gap(index / group_size)
  }
}

// Whether so few blocks are left that they would take less memory as loose ones.
pub inline fn Slots.is_sparse(self) -> Bool {
  @cells.size > 256 and @count() < @cells.size / (2 * slots_per_block)
}

pub fn Slots.blocks(self) -> List<Child> {
  var blocks = List<Child>()
  for index in 0..@cells.size {
    if @get(index) is some(block) { blocks.push(block) }
  }

  blocks
}

inline fn Slots.is_even(self) -> Bool { @stride != 0 }

// Returns a slot's distance from the origin.
inline fn Slots.start_of(self, index: Int) -> u64 {
  if @is_even() {
    u64(index) * @stride
  } else {
    @starts.get(index) else panic("each slot has a start")
  }
}

fn Slots.fits(self, index: Int, size: u64) -> Bool {
  if @is_even() { return size <= @stride }
  index == @cells.size - 1 or size <= @start_of(index + 1) - @start_of(index)
}

// This is exact for a distance below 2^48, and is never too low.
inline fn Slots.quotient(self, distance: u64) -> Int { Int(distance.mul_high(@reciprocal)) }

// Returns the last slot that starts at or before a distance from the origin. In an even row, that
// may be one that isn't there yet.
inline fn Slots.index_near(self, distance: u64) -> Int {
  if @is_even() { @quotient(distance) } else { @starts.last_from(distance) }
}

inline fn Slots.refill(edit self, index: Int, cell: Cell) -> u32? {
  if @cells.get(index) != vacant { return none }
  @cells[index] = cell
  @vacant_count -= 1
  @gaps.remove(index / group_size)
  u32(index)
}

inline fn Slots.put_unevenly(edit self, distance: u64, cell: Cell) -> u32? {
  last = @cells.size - 1
  if distance < @start_of(last) + @cells[last].size() { return @refill_unevenly(distance, cell) }
  @cells.push(cell)
  @starts.push(u32(distance))
  u32(last + 1)
}

fn Slots.refill_unevenly(edit self, distance: u64, cell: Cell) -> u32? {
  index = @starts.last_from(distance)
  if @start_of(index) == distance and @fits(index, cell.size()) {
    @refill(index, cell)
  } else {
    none
  }
}

fn Slots.make_uneven(edit self) {
  for index in 0..@cells.size { @starts.push(u32(@start_of(index))) }
  @stride = 0
  @reciprocal = 0
  @unpin()
  @trim()
}

// Drops the vacant slots at the end of an uneven row, so that blocks of other sizes can go there.
fn Slots.trim(edit self) {
  size = (@cells.find_last_where(cell => cell != vacant) else return @restart(0, 0)) + 1
  @vacant_count -= @cells.size - size
  @cells.truncate(size)
  @starts.truncate(size)
  @gaps.truncate(size / group_size)
}

fn Slots.restart(edit self, origin: u64, size: u64) {
  @cells.clear()
  @starts.truncate(0)
  @gaps.truncate(0)
  @vacant_count = 0
  @origin = origin
  @unpin()
  @set_stride(max(size, 2))  // The reciprocal of 1 wouldn't fit.
}

// A list that only doubled would leave much of its memory unused. A pool's size says how many slots
// it can have, so the row grows to just that.
fn Slots.reserve(edit self) {
  size = @cells.size
  @reserved = size * if size < 1024 { 4 } else { 2 }
  most = @extent.ceil_div(@stride)
  if size < most < @reserved { @reserved = Int(most) }
  @cells.reserve_exact(@reserved - size)
}

fn Slots.set_stride(edit self, stride: u64) {
  @stride = stride
  @reciprocal = u64.max_value() / stride + 1
}

// Adds vacant slots up to an index, unless the row would be mostly empty.
fn Slots.skip_to(edit self, index: Int) {
  if @cells.size < index <= slots_per_block * (@count() + 1) { @add_vacant(index - @cells.size) }
}

fn Slots.add_vacant(edit self, count: Int) {
  first_group = @cells.size / group_size
  @cells.grow_by(count, vacant)
  @vacant_count += count
  for group in first_group..@cells.size / group_size { @look_for_gap(group) }
}

// It tries the first slot before the rest, since a pool is often emptied from the top.
fn Slots.look_for_gap(edit self, group: Int) {
  cells = @cells.slice(group * group_size, (group + 1) * group_size) else return
  if cells[0] == vacant and cells.find_last_where(cell => cell != vacant) is none {
    @gaps.add(group)
  }
}
