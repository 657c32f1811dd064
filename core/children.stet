// An allocator's children. Most are in a row of slots, which is small and quick, and any that don't
// suit it are loose. Offsets are from the allocator's start.
//
// A handle has the index that its piece was first given, among the slots or the loose records. If
// the piece has gone to another since, its number leads there.

import ./child { Child }
import ./loose { Loose }
import ./slots { Cell, Slots }
import ./span { Span }

type Forwarding { first_index: u32, index: u32 }

pub type Children {
  pub readonly slots: Slots = Slots.new(),
  pub readonly loose: Loose = Loose.new(),  // Every allocator is one of these.
  moved: Map<Int, Forwarding> = Map(),
  gather_at: Int = first_gathering,  // How many loose children it takes.
}

const first_gathering = 16

pub fn Children.new() -> Children { Children {} }

pub fn Children.count(self) -> Int { @slots.count() + @loose.count() }

pub fn Children.pin(edit self, allocator: Span) { @slots.pin(allocator) }

pub fn Children.unpin(edit self) { @slots.unpin() }

// Finds a child by the two parts of its handle.
pub inline fn Children.find(self, number: Int, first_index: u32) -> Child? {
  @at(number, first_index) else @follow(number)
}

pub fn Children.first_index(self, child: Child) -> u32 {
  if not child.has_moved { return child.index }
  (@moved.get(child.number) else panic("a child that has moved is forwarded")).first_index
}

// Returns the highest child that takes up some of `span`, which mustn't be empty.
pub fn Children.last_in(self, span: Span) -> Child? {
  loose = @loose.last_in(span) else return @slots.last_in(span)
  if loose.span.end() >= span.end() { return loose }
  above = max(loose.span.end(), span.start)
  @slots.last_in(Span { start: above, size: span.end() - above }) else loose
}

// Returns true only if the child with this handle is a block that has all of `span`. It doesn't
// follow one that has moved.
pub inline fn Children.block_has(self, number: Int, first_index: u32, span: Span) -> Bool {
  (@slots.cell_around(span, first_index) is some(cell) and cell.number() == number)
    or (@loose.get(first_index) is some(child)
      and child.number == number
      and child.allocator == 0
      and child.span.holds(span))
}

// Adds a block only if there's a slot ready for it, and it's clear of the other children.
pub inline fn Children.try_add(edit self, number: Int, span: Span) -> u32? {
  cell = try Cell.of(number, span.size)
  if @loose.may_overlap(span) {
    // Where most blocks are loose, this one is likely to be, and the search would be wasted.
    if @loose.count() > @slots.count() or @loose.last_in(span) is not none { return none }
  }

  @slots.put(span.start, cell)
}

// Returns the new child's index. It has to be clear of the others.
pub fn Children.add(edit self, number: Int, span: Span, has_moved: Bool = false) -> u32 {
  if @loose.count() >= max(@gather_at, @slots.count()) { @gather() }
  @insert(number, span, has_moved)
}

fn Children.insert(edit self, number: Int, span: Span, has_moved: Bool) -> u32 {
  if Cell.of(number, span.size, has_moved) is some(cell) {
    if @slots.add(span.start, cell, @loose.count()) is some(index) { return index }
  }

  @loose.add(number, span, has_moved)
}

// Adds a child that's about to be made an allocator, which would only have to leave its slot.
pub fn Children.add_loose(edit self, number: Int, span: Span) -> u32 { @loose.add(number, span) }

pub fn Children.make_allocator(edit self, child: Child, id: u32) {
  if child.is_loose { return @loose.make_allocator(child.index, id) }
  index = @loosen(child)
  @loose.make_allocator(index, id)
  @vacate(child.index)
}

pub fn Children.move(edit self, child: Child, to: Span) {
  if child.is_loose { return @loose.move(child.index, to) }
  if to.start == child.span.start and @slots.resize(child, to.size) { return }
  @vacate(child.index)
  @forward(child, @add(child.number, to, has_moved: true))
}

pub inline fn Children.remove(edit self, child: Child) {
  if child.has_moved { @moved.swap_remove(child.number) }
  if child.is_loose { @loose.remove(child.index) } else { @vacate(child.index) }
}

// No two children have the same number, so an index needn't say which kind it is.
inline fn Children.at(self, number: Int, index: u32) -> Child? {
  if @slots.get(index) is some(child) and child.number == number { return child }
  if @loose.get(index) is some(child) and child.number == number { return child }
  none
}

fn Children.follow(self, number: Int) -> Child? { @at(number, (try @moved.get(number)).index) }

fn Children.forward(edit self, child: Child, index: u32) {
  @moved.get_or_insert(child.number, Forwarding { first_index: child.index, index }).index = index
}

// Gives a block a loose record and returns its index. The caller empties the slot.
fn Children.loosen(edit self, block: Child) -> u32 {
  index = @loose.add(block.number, block.span, has_moved: true)
  @forward(block, index)
  index
}

inline fn Children.vacate(edit self, index: u32) {
  @slots.remove(index)
  if @slots.is_sparse() { @abandon_slots() }
}

// A pool that doesn't hand out its slots in rising order starts with loose blocks. This puts them
// all in a row once there are enough to show its shape. It waits twice as long after each miss.
fn Children.gather(edit self) {
  @gather_at = 2 * @loose.count()
  if @loose.allocator_count > 0 { return }
  blocks = @slots.blocks() + @loose.all()
  @slots = Slots.to_suit(blocks) else return
  @loose = Loose.new()
  @gather_at = first_gathering
  for block in blocks {
    @forward(block, @insert(block.number, block.span, has_moved: true))
  }
}

// It took many frees to make the row sparse, and they pay for this.
fn Children.abandon_slots(edit self) {
  for block in replace(edit @slots, Slots.new()).blocks() { _ = @loosen(block) }
}
