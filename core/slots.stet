// The small blocks that an allocator has handed out in a row, at eight bytes each.
//
// The row is made of slots in rising order, and each holds at most one block, which starts at the
// slot's first byte and ends by the next slot's. So a block that fits a vacant slot overlaps no
// other.
//
// A row starts out even, as a pool's is, and a division finds the slot at an offset. If it turns
// out to have blocks of mixed sizes end to end, as an arena does, it lists where each slot starts,
// in about six bytes more. The last slot of an uneven row is never vacant.

part proofs/slots

import ./child { Child }
import ./gaps { Gaps }
import ./sites { Site, SiteColumn }
import ./span { Span }
import ./starts { Starts }

// A block's number, whether it has moved, and its size, from the high bits to the low.
pub type Cell { bits: u64 }

const size_bits = 16
const moved_bit: u64 = 1 << size_bits
const number_shift = size_bits + 1
pub const max_size = (1 << size_bits) - 1
pub const max_number = (1 << (64 - number_shift)) - 1
const vacant = Cell { bits: 0 }

// It's as wide as an address, so that a check can use it straight from memory.
type BlockSize = u64 where it <= max_size

// Returns none for a piece that's empty, or that doesn't fit in a cell.
pub inline fn Cell.of(number: Int, size: u64, has_moved: Bool = false) -> Cell? {
  claim if result is some(cell) {
    cell.number() == number and cell.size() == size and cell.has_moved() == has_moved and size > 0
  }

  if not (1 <= size <= max_size and 1 <= number <= max_number) { return none }
  Cell { bits: (u64(number) << number_shift) | (if has_moved { moved_bit } else { 0 }) | size }
}

pub inline fn Cell.number(self) -> Int { Int(@bits >> number_shift) }

pub inline fn Cell.size(self) -> u64 { @bits & max_size }

pub inline fn Cell.has_moved(self) -> Bool { @bits & moved_bit != 0 }

// Slots start within this many bytes of the first, which keeps the division exact.
const reach: u64 = 1 << 32

// No block has this offset, so `put` leaves a new row's first block to `add`.
const no_origin = u64.max_value()

// A row may have this many slots for each block, so that it can skip some.
const slots_per_block = 16

// An even row turns uneven only if it has at most this many slots for each loose child.
const slots_per_misfit = 8

// A search skips a group of this many slots at once if all are vacant.
const group_size = 64

// The first five fields are all that `pinned_cell_around` reads, so they stay together.
pub type Slots {
  cells: List<Cell> = [],
  address: u64 = 0,           // Where the first slot is in the address space, if the row is pinned.
  reciprocal: u64 = 1 << 63,  // 2^64 / stride, rounded up.
  stride: BlockSize = 2,      // This is 0 in an uneven row.
  size_mask: BlockSize = 0,   // Every block looks empty through this, unless the row is pinned.
  origin: u64 = no_origin,    // The first slot's offset.
  vacant_count: Int = 0,
  reserved: Int = 4,        // An even row's `cells` next has to grow at this size.
  extent: u64 = 0,          // From the origin to the allocator's end, as of the last pin.
  gaps: Gaps = Gaps.new(),  // The groups that are wholly vacant.
  starts: Starts = Starts.new(),
  sites: SiteColumn = SiteColumn.new(),
}

pub fn Slots.new() -> Slots {
  claim result.is_valid() and result.is_empty() and result.pinned_at() is none

  Slots {}
}

// Returns an even row with a vacant slot for each of these blocks, or none if they aren't spaced as
// a pool's are, or would leave it mostly empty. It reaches down as far as the allocator does.
pub fn Slots.to_suit(blocks: [Child]) -> Slots? {
  claim if result is some(row) {
    row.is_valid() and row.is_empty() and row.pinned_at() is none
  }

  lowest = (try blocks.min_by(block => block.span.start)).span.start
  var stride: u64 = 0, highest = lowest
  for block in blocks {
    stride = stride.gcd(block.span.start - lowest)
    highest = max(highest, block.span.start)
  }

  if not 2 <= stride <= max_size or highest >= reach { return none }
  size = Int(highest / stride) + 1
  if size > slots_per_block * blocks.size { return none }
  if blocks.any(
    block => block.span.size > stride or Cell.of(block.number, block.span.size) is none
  ) {
    return none
  }

  var slots = Slots { origin: lowest % stride }
  slots.set_stride(stride)
  slots.add_vacant(size)
  slots
}

pub fn Slots.count(self) -> Int {
  claim if @is_valid() and result == 0 { @is_empty() }

  @cells.size - @vacant_count
}

pub inline fn Slots.get(self, index: Int) -> Child? {
  proved require @is_row()
  claim result == @at(index)

  cell = try @cells.get(index)
  if cell == vacant { return none }
  span = Span { start: @origin + @start_of(index), size: cell.size() }
  site = @sites.get(index)
  Child { number: cell.number(), span, site, index: u32(index), has_moved: cell.has_moved() }
}

pub inline fn Slots.starting_at(self, offset: u64) -> Child? {
  proved require @is_valid()
  claim if result is some(block) { @at(block.index) == block and block.span.start == offset }

  block = try @get(@index_near(try offset.checked_sub(@origin)))
  if block.span.start == offset { block } else { none }
}

// Tells an even row where its allocator is, until it's unpinned or reshaped.
pub fn Slots.pin(edit self, allocator: Span) {
  proved require @is_valid()
  claim @is_valid() and @has_blocks_of(old self)
  claim @pinned_at() is none or @pinned_at() == allocator.start

  if not @is_even() or @count() == 0 { return @unpin() }
  @address = allocator.start + @origin
  @extent = allocator.size - @origin
  @size_mask = max_size
}

pub fn Slots.unpin(edit self) {
  claim identical(self, Slots { ..old self, size_mask: 0 }) and @pinned_at() is none
  claim if (old self).is_valid() { @is_valid() and @has_blocks_of(old self) }

  @size_mask = 0
}

// Like `cell_around`, but it takes addresses, and finds nothing unless the row is pinned. The
// processor overlaps the cache misses of as many checks as it has room for, so each instruction
// that's saved here is worth several.
pub inline fn Slots.pinned_cell_around(self, bytes: Span) -> Cell? {
  proved require @is_valid()
  claim if result is some(cell) {
    @pinned_at() is some(base) and bytes.size > 0 and any index: Int {
      @at(index) is some(block)
        and block.number == cell.number()
        and base + block.span.start <= bytes.start
        and bytes.start + bytes.size <= base + block.span.start + block.span.size
    }
  }

  if not 1 <= bytes.size <= max_size { return none }
  distance = try bytes.start.checked_sub(@address)
  if distance >= reach { return none }
  index = @quotient(distance)
  cell = try @cells.get(index)
  needed = Int(distance) - index * Int(@stride) + Int(bytes.size)
  prove if needed <= Int(cell.bits & @size_mask) {
    @at(index) is some(block) and block.span.start == @origin + index * @stride
  }

  if needed <= Int(cell.bits & @size_mask) { cell } else { none }
}

// Returns the cell of the block that has all of `span`, or maybe a vacant one if the span is empty.
// Given a likely index, it may give up if the block isn't there.
pub inline fn Slots.cell_around(self, span: Span, likely_index: u32?) -> Cell? {
  proved require @is_valid()
  claim if result is some(cell) and span.size > 0 {
    any index: Int {
      @at(index) is some(block) and block.number == cell.number() and block.span.has_room_for(span)
    }
  }

  distance = try span.start.checked_sub(@origin)
  var index = 0, start: u64 = 0
  if @is_even() {
    index = @quotient(distance)
    start = u64(index) * @stride
  } else {
    index = likely_index else @starts.last_from(distance)
    start = try @starts.get(index)
  }

  cell = try @cells.get(index)
  skipped = try distance.checked_sub(start)
  prove if cell != vacant {
    @at(index) is some(block) and block.span.start == @origin + start
  }

  if span.size <= cell.size() and skipped <= cell.size() - span.size { cell } else { none }
}

// Returns two offsets that have every byte of the row's blocks between them, or none if it's empty.
pub fn Slots.ends(self) -> (u64, u64)? {
  if @count() == 0 { return none }
  last = @cells.size - 1
  (@origin, @origin + @start_of(last) + @cells[last].size() - 1)
}

// Returns the highest block that has some of `span`, which mustn't be empty.
pub fn Slots.last_in(self, span: Span) -> Child? {
  proved require @is_valid() and span.size > 0
  claim if result is some(last) { @at(last.index) == last and last.span.overlaps(span) }
  claim every i: Int {
    if @at(i) is some(block) and block.span.overlaps(span) {
      result is some(last) and i <= last.index
    }
  }

  if span.end() <= @origin or @count() == 0 { return none }
  var index = min(@index_near(span.end() - 1 - @origin), @cells.size - 1)
  while index >= 0 {
    invariant index < @cells.size
    invariant every i in max(index + 1, 0)..@cells.size {
      @cells[i] == vacant or @origin + @distance_to(i) >= span.start + span.size
    }

    if @get(index) is some(block) {
      return if block.span.end() > span.start { block } else { none }
    }

    if @origin + @start_of(index) <= span.start { break }
    if index % group_size == 0 {
      index = (@gaps.last_missing_below(index / group_size) + 1) * group_size
    }

    index -= 1
  }

  none
}

// Puts a block in a vacant slot that it fits, or in the very next one, and returns the slot's
// index. Otherwise it changes nothing. The block doesn't have to be clear of the others.
pub inline fn Slots.put(edit self, offset: u64, cell: Cell, site: Site) -> u32? {
  proved require @is_valid() and cell.size() > 0
  claim @is_valid() and @keeps_pin_of(old self)
  claim @has_added(old self, result, offset, cell)
  claim if result is some(index) { @at(index)?.site == site } else { identical(self, old self) }

  index = try @put_cell(offset, cell)
  @sites.set(index, site)
  index
}

inline fn Slots.put_cell(edit self, offset: u64, cell: Cell) -> u32? {
  proved require @is_valid() and cell.size() > 0
  claim @is_valid() and @keeps_pin_of(old self)
  claim @has_added(old self, result, offset, cell)
  claim if result is none { identical(self, old self) }

  distance = try offset.checked_sub(@origin)
  if distance >= reach { return none }
  if not @is_even() { return @put_unevenly(distance, cell) }
  index = @quotient(distance)
  if cell.size() > @stride or u64(index) * @stride != distance { return none }
  if index != @cells.size { return @refill(index, cell) }
  if index >= @reserved { @reserve() }
  @cells.push(cell)
  u32(index)
}

// Like `put`, but it reshapes the row if that makes a slot for the block. An even row is quicker,
// so a long one stays even until `loose_count` shows that many blocks don't suit it.
pub fn Slots.add(edit self, offset: u64, cell: Cell, site: Site, loose_count: Int) -> u32? {
  proved require @is_valid() and cell.size() > 0
  claim @is_valid() and @keeps_pin_of(old self)
  claim @has_added(old self, result, offset, cell)
  claim if result is some(index) { @at(index)?.site == site }

  if @put(offset, cell, site) is some(index) { return index }
  if @count() == 0 {
    @restart(offset, cell.size())
    return @put(offset, cell, site)
  }

  distance = try offset.checked_sub(@origin)
  if not @is_even() or distance >= reach or distance <= @start_of(@cells.size - 1) { return none }

  // The first block may not have filled its slot, and the second shows how far apart they are.
  if @cells.size == 1 and @stride < distance <= max_size { @set_stride(distance) }
  if cell.size() <= @stride and distance % @stride == 0 { @skip_to(@quotient(distance)) }
  if @put(offset, cell, site) is some(index) { return index }
  if @cells.size > slots_per_misfit * (loose_count + 2) { return none }
  @make_uneven()
  @put(offset, cell, site)
}

// Changes a block's size and returns true, unless it would no longer fit its slot.
pub fn Slots.resize(edit self, block: Child, size: u64) -> Bool {
  proved require @is_valid() and @at(block.index) == block
  claim @is_valid() and @keeps_pin_of(old self)
  claim every i: Int {
    @at(i)
      == if result and i == block.index {
        Child { ..block, span: Span { ..block.span, size } }
      } else {
        (old self).at(i)
      }
  }

  cell = Cell.of(block.number, size, block.has_moved) else return false
  if not @fits(block.index, size) { return false }
  @cells[block.index] = cell
  true
}

pub inline fn Slots.remove(edit self, index: u32) {
  proved require @is_valid() and @at(index) is not none
  claim @is_valid() and @keeps_pin_of(old self)
  claim every i: Int {
    @at(i) == if i == index { none } else { (old self).at(i) }
  }

  @cells[index] = vacant
  @vacant_count += 1
  if not @is_even() and index == @cells.size - 1 { return @trim() }

  // The neighbor is in the cache already, and it's usually enough to rule out a gap.
  if @vacant_count >= group_size and @cells.get(index ^ 1) == vacant {
    @look_for_gap(index / group_size)
  }
}

// Whether so few blocks are left that they would take less memory as loose ones.
pub inline fn Slots.is_sparse(self) -> Bool {
  @cells.size > 256 and @count() < @cells.size / (2 * slots_per_block)
}

pub fn Slots.blocks(self) -> List<Child> {
  proved require @is_valid()
  claim every block in result { @at(block.index) == block }
  claim every j in 0..result.size {
    every i in 0..j { result[i].index < result[j].index }
  }

  claim every i: Int {
    if @at(i) is some(block) { result.has(block) }
  }

  var blocks = List<Child>()
  for index in 0..@cells.size {
    invariant every block in blocks { @at(block.index) == block and block.index < index }

    if @get(index) is some(block) { blocks.push(block) }
  }

  blocks
}

inline fn Slots.is_even(self) -> Bool { @stride != 0 }

// Returns a slot's distance from the origin.
inline fn Slots.start_of(self, index: Int) -> u64 {
  claim result == @distance_to(index)

  if @is_even() {
    u64(index) * @stride
  } else {
    @starts.get(index) else panic("each slot has a start")
  }
}

fn Slots.fits(self, index: Int, size: u64) -> Bool {
  if @is_even() { return size <= @stride }
  index == @cells.size - 1 or size <= @start_of(index + 1) - @start_of(index)
}

// This is exact for a distance below 2^48, and is never too low.
inline fn Slots.quotient(self, distance: u64) -> Int {
  claim if @has_reciprocal() { result >= 0 and distance < (result + 1) * @stride }
  claim if @has_reciprocal() and distance < 1 << 48 { result * @stride <= distance }

  proof if @has_reciprocal() { reciprocal_divides(distance, @stride, @reciprocal) }

  Int(distance.mul_high(@reciprocal))
}

// Returns the last slot that starts at or before a distance from the origin. In an even row, that
// may be one that isn't there yet.
inline fn Slots.index_near(self, distance: u64) -> Int {
  if @is_even() { @quotient(distance) } else { @starts.last_from(distance) }
}

inline fn Slots.refill(edit self, index: Int, cell: Cell) -> u32? {
  proved require @is_valid()
    and cell.size() > 0
    and @origin + @distance_to(index) <= u64.max_value()
  proved require if 0 <= index < @cells.size { @is_room_at(index, cell.size()) }
  claim @is_valid() and @keeps_pin_of(old self)
  claim if result is some(slot) { slot == index and (old self).at(index) is none }
  claim every i: Int {
    if result is not none and i == index {
      @at(i) is some(block)
        and is_block(block, i, old @origin + (old self).distance_to(index), cell)
    } else {
      @at(i) == (old self).at(i)
    }
  }

  if @cells.get(index) != vacant { return none }
  @cells[index] = cell
  @vacant_count -= 1
  @gaps.remove(index / group_size)
  u32(index)
}

inline fn Slots.put_unevenly(edit self, distance: u64, cell: Cell) -> u32? {
  proved require @is_valid() and cell.size() > 0 and not @is_even()
  proved require distance < reach and @origin + distance <= u64.max_value()
  claim @is_valid() and @keeps_pin_of(old self)
  claim @has_added(old self, result, old @origin + distance, cell)

  last = @cells.size - 1
  if distance < @start_of(last) + @cells[last].size() { return @refill_unevenly(distance, cell) }
  @cells.push(cell)
  @starts.push(u32(distance))
  u32(last + 1)
}

fn Slots.refill_unevenly(edit self, distance: u64, cell: Cell) -> u32? {
  proved require @is_valid() and cell.size() > 0 and not @is_even()
  proved require distance < reach and @origin + distance <= u64.max_value()
  claim @is_valid() and @keeps_pin_of(old self)
  claim @has_added(old self, result, old @origin + distance, cell)

  index = @starts.last_from(distance)
  if @start_of(index) == distance and @fits(index, cell.size()) {
    @refill(index, cell)
  } else {
    none
  }
}

fn Slots.make_uneven(edit self) {
  proved require @is_valid() and @is_even()
  claim @is_valid() and @has_blocks_of(old self) and @keeps_pin_of(old self)

  for index in 0..@cells.size {
    invariant @starts.is_valid() and @starts.offsets.size == index
    invariant every i in 0..index { @starts.offsets[i] == (old self).distance_to(i) }

    @starts.push(u32(@start_of(index)))
  }

  @stride = 0
  @reciprocal = 0
  @unpin()
  @trim()
}

// Drops the vacant slots at the end of an uneven row, so that blocks of other sizes can go there.
fn Slots.trim(edit self) {
  proved require @is_row() and not @is_even()
  claim @is_valid() and @has_blocks_of(old self) and @keeps_pin_of(old self)

  size = (@cells.find_last_where(cell => cell != vacant) else return @restart(0, 0)) + 1
  @vacant_count -= @cells.size - size
  @cells.truncate(size)
  @starts.truncate(size)
  @gaps.truncate(size / group_size)
}

fn Slots.restart(edit self, origin: u64, size: u64) {
  proved require @starts.is_valid()
  claim @is_valid() and @is_empty() and @pinned_at() is none

  @cells.clear()
  @starts.truncate(0)
  @gaps.truncate(0)
  @vacant_count = 0
  @origin = origin
  @unpin()
  @set_stride(max(size, 2))  // The reciprocal of 1 wouldn't fit.
}

// A list that only doubled would leave much of its memory unused. A pool's size says how many slots
// it can have, so the row grows to just that.
fn Slots.reserve(edit self) {
  claim identical(self, Slots { ..old self, reserved: @reserved })

  size = @cells.size
  @reserved = size * if size < 1024 { 4 } else { 2 }
  most = @extent.ceil_div(@stride)
  if size < most < @reserved { @reserved = Int(most) }
  @cells.reserve_exact(@reserved - size)
}

fn Slots.set_stride(edit self, stride: u64) {
  @stride = stride
  @reciprocal = u64.max_value() / stride + 1
}

// Adds vacant slots up to an index, unless the row would be mostly empty.
fn Slots.skip_to(edit self, index: Int) {
  proved require @is_valid() and @is_even() and index * @stride < reach
  claim @is_valid() and @has_blocks_of(old self) and @keeps_pin_of(old self)
  claim @origin == old @origin and @is_even()

  if @cells.size < index <= slots_per_block * (@count() + 1) { @add_vacant(index - @cells.size) }
}

fn Slots.add_vacant(edit self, count: Int) {
  proved require @is_valid()
    and @is_even()
    and count > 0
    and (@cells.size + count - 1) * @stride < reach
  claim @is_valid() and @has_blocks_of(old self) and @keeps_pin_of(old self)
  claim @origin == old @origin and @is_even()

  first_group = @cells.size / group_size
  @cells.grow_by(count, vacant)
  @vacant_count += count
  for group in first_group..@cells.size / group_size { @look_for_gap(group) }
}

// It tries the first slot before the rest, since a pool is often emptied from the top.
fn Slots.look_for_gap(edit self, group: Int) {
  proved require @is_valid()
  claim @is_valid() and @has_blocks_of(old self)

  cells = @cells.slice(group * group_size, (group + 1) * group_size) else return
  if cells[0] == vacant and cells.find_last_where(cell => cell != vacant) is none {
    @gaps.add(group)
  }
}
