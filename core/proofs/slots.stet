// What a row's claims mean: `at` says which block is in a slot, and the rest is how that's stored.

part of slots

pub spec fn Slots.at(self, index: Int) -> Child? {
  opaque

  claim if result is some(block) {
    block.index == index and block.allocator == 0 and not block.is_loose
  }

  cell = try @cells.get(index)
  start = @origin + @distance_to(index)
  if cell == vacant or index >= reach or not 0 <= start <= u64.max_value() { return none }
  span = Span { start: u64(start), size: cell.size() }
  site = @sites.get(index)
  Child { number: cell.number(), span, site, index: u32(index), has_moved: cell.has_moved() }
}

// Where the row believes that its allocator starts.
pub spec fn Slots.pinned_at(self) -> Int? {
  if @size_mask == 0 { none } else { @address - @origin }
}

pub spec fn Slots.is_empty(self) -> Bool {
  every i: Int { @at(i) is none }
}

pub spec fn Slots.has_blocks_of(self, before: Slots) -> Bool {
  every i: Int { @at(i) == before.at(i) }
}

pub spec fn Slots.keeps_pin_of(self, before: Slots) -> Bool {
  @pinned_at() is none or @pinned_at() == before.pinned_at()
}

// Whether the one change is a block in a slot that was vacant, or there's none if `slot` is none.
pub spec fn Slots.has_added(self, before: Slots, slot: u32?, offset: Int, cell: Cell) -> Bool {
  (every i: Int {
    (slot is some(index) and i == index) or @at(i) == before.at(i)
  })
    and if slot is some(index) {
      before.at(index) is none
        and @at(index) is some(block)
        and is_block(block, index, offset, cell)
    }
}

pub spec fn is_block(block: Child, index: Int, offset: Int, cell: Cell) -> Bool {
  block.index == index
    and block.number == cell.number()
    and block.span.start == offset
    and block.span.size == cell.size()
    and block.has_moved == cell.has_moved()
}

pub spec fn Slots.is_valid(self) -> Bool {
  opaque

  claim if result { @is_row() }

  @is_row() and (@is_even() or (@cells.last() is some(last) and last != vacant))
}

// This leaves out only that an uneven row is trimmed.
pub spec fn Slots.is_row(self) -> Bool {
  opaque

  @starts.is_valid()
    and @cells.size <= reach
    and @vacant_count == @cells.count(cell => cell == vacant)
    and (@size_mask == 0 or (@size_mask == max_size and @is_even()))
    and (if @is_even() {
      @has_reciprocal() and @starts.offsets.is_empty() and (@cells.size - 1) * @stride < reach
    } else {
      @starts.offsets.size == @cells.size
    })
    and (every i in 0..@cells.size {
      if @cells[i] != vacant {
        @cells[i].size() > 0
          and @is_room_at(i, @cells[i].size())
          and @origin + @distance_to(i) <= u64.max_value()
          and not @gaps.has(i / group_size)
      }
    })
    and every group: Size {
      if @gaps.has(group) { (group + 1) * group_size <= @cells.size }
    }
}

spec fn Slots.has_reciprocal(self) -> Bool {
  @stride >= 2 and @reciprocal == u64.max_value() / @stride + 1
}

spec fn Slots.distance_to(self, index: Int) -> Int {
  if @is_even() { index * @stride } else { @starts.offsets.get(index) else 0 }
}

spec fn Slots.is_room_at(self, index: Int, size: Int) -> Bool {
  if @is_even() { return size <= @stride }
  index == @cells.size - 1 or @distance_to(index) + size <= @distance_to(index + 1)
}

// Blocks are in the order of their slots, and none is empty.
pub proof fn blocks_are_in_order(slots: Slots) {
  require slots.is_valid()
  claim every i: Int {
    every j: Int {
      if slots.at(i) is some(low) and slots.at(j) is some(high) and i < j {
        low.span.start + low.span.size <= high.span.start and low.span.size > 0
      }
    }
  }
}

proof fn reciprocal_divides(distance: u64, stride: u64, reciprocal: u64) {
  require 2 <= stride <= max_size and reciprocal == u64.max_value() / stride + 1

  spec quotient = distance * reciprocal / (1 << 64)
  claim distance < (quotient + 1) * stride
  claim if distance < 1 << 48 { quotient * stride <= distance }
}

// Every block's index is less than this.
pub spec fn Slots.index_limit(self) -> Int {
  claim every i: Int {
    if @at(i) is not none { i < result }
  }

  @cells.size
}

pub proof fn counts_blocks(slots: Slots) {
  require slots.is_valid()
  claim slots.count() == range_list(0, slots.index_limit()).count(i => slots.at(i) is not none)

  prove every i, cell in slots.cells { (slots.at(i) is none) == (cell == vacant) }
}
