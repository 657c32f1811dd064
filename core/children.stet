// An allocator's children. Most are in a row of slots, which is small and quick, and any that don't
// suit it are loose. Offsets are from the allocator's start.
//
// A handle has the index that its piece was first given, among the slots or the loose records. If
// the piece has gone to another since, its number leads there.

part proofs/children, proofs/children_tally

import ./child { Child }
import ./loose { Loose, counts_records }
import ./sites { Site }
import ./slots { Cell, Slots, blocks_are_in_order, counts_blocks }
import ./span { Span }
import ./tally { Tally }

type Forwarding { first_index: u32, index: u32 }

pub type Children {
  pub readonly slots: Slots = Slots.new(),
  pub readonly loose: Loose = Loose.new(),  // Every allocator is one of these.
  bytes: u64 = 0,  // The sum of their sizes, which fits since they don't overlap.
  moved: Map<Int, Forwarding> = Map(),
  gather_at: Int = first_gathering,  // How many loose children it takes.
  records: ProofOnly<SpecMap<Int, Child>> = proof_only(SpecMap()),  // By number.
}

const first_gathering = 16

pub fn Children.new() -> Children {
  claim result.is_valid() and result.is_empty() and result.slots.pinned_at() is none

  Children {}
}

pub fn Children.count(self) -> Int {
  claim if @is_valid() and result == 0 { @is_empty() }

  @slots.count() + @loose.count()
}

pub fn Children.tally(self) -> Tally { Tally { piece_count: @count(), bytes: @bytes } }

pub fn Children.all(self) -> List<Child> {
  proved require @is_valid()
  claim every child in result { @has(child) }
  claim every j in 0..result.size {
    every i in 0..j { result[i].number != result[j].number }
  }

  claim every number: Int {
    if @kid(number) is not none {
      any child in result { child.number == number }
    }
  }

  @slots.blocks() + @loose.all()
}

pub fn Children.pin(edit self, allocator: Span) {
  proved require @is_valid()
  claim @is_valid() and @has_kids_of(old self)
  claim @slots.pinned_at() is none or @slots.pinned_at() == allocator.start

  @slots.pin(allocator)
  proof total_is_kept(old self, self)
}

pub fn Children.unpin(edit self) {
  proved require @is_valid()
  claim @is_valid() and @has_kids_of(old self) and @slots.pinned_at() is none

  @slots.unpin()
  proof total_is_kept(old self, self)
}

// Finds a child by the two parts of its handle.
pub inline fn Children.find(self, number: Int, first_index: u32) -> Child? {
  proved require @is_valid()
  claim if result is some(child) { @has(child) and child.number == number }
  claim if @kid(number)?.first_index == first_index { result is not none }
  claim if @slots.at(first_index)?.number == number { result is not none }

  @at(number, first_index) else @follow(number)
}

pub fn Children.first_index(self, child: Child) -> u32 {
  proved require @is_valid() and @has(child)
  claim @kid(child.number)?.first_index == result

  if not child.has_moved { return child.index }
  (@moved.get(child.number) else panic("a child that has moved is forwarded")).first_index
}

// Returns the highest child that takes up some of `span`, which mustn't be empty.
pub fn Children.last_in(self, span: Span) -> Child? {
  proved require @is_valid() and span.size > 0
  claim if result is some(last) { @has(last) and last.span.overlaps(span) }
  claim every number: Int {
    if @kid(number) is some(kid) and kid.span.overlaps(span) {
      result is some(last) and kid.span.start <= last.span.start
    }
  }

  proof blocks_are_in_order(@slots)

  loose = @loose.last_in(span) else return @slots.last_in(span)
  if loose.span.end() >= span.end() { return loose }
  above = max(loose.span.end(), span.start)
  @slots.last_in(Span { start: above, size: span.end() - above }) else loose
}

// Returns true only if the child with this handle is a block that has all of `span`. It doesn't
// follow one that has moved.
pub inline fn Children.block_has(self, number: Int, first_index: u32, span: Span) -> Bool {
  proved require @is_valid() and span.size > 0
  claim if result {
    @kid(number) is some(kid) and kid.allocator == 0 and kid.span.has_room_for(span)
  }

  (@slots.cell_around(span, first_index) is some(cell) and cell.number() == number)
    or (@loose.get(first_index) is some(child)
      and child.number == number
      and child.allocator == 0
      and child.span.holds(span))
}

// Adds a block only if there's a slot ready for it, and it's clear of the other children.
pub inline fn Children.try_add(edit self, number: Int, span: Span, site: Site) -> u32? {
  proved require @is_valid() and @kid(number) is none
  claim @is_valid()
  claim if result is some(index) {
    (old self).is_clear(span)
      and span.size > 0
      and @is_changed_at(old self, number, new_kid(span, site, index))
  } else {
    identical(self, old self)
  }

  cell = try Cell.of(number, span.size)
  if @loose.may_overlap(span) {
    // Where most blocks are loose, this one is likely to be, and the search would be wasted.
    if @loose.count() > @slots.count() or @loose.last_in(span) is not none { return none }
  }

  index = try @slots.put(span.start, cell, site)
  @bytes += span.size
  @records = proof_only(@records.with_entry(number, Child { number, span, site, index }))
  proof blocks_are_in_order(@slots)
  prove (old self).is_clear(span)
  prove @is_placed()
  prove @is_changed_at(old self, number, new_kid(span, site, index))
  proof total_changes_at(old self, self, number)
  index
}

// Returns the new child's index. It has to be clear of the others.
pub fn Children.add(edit self, number: Int, span: Span, site: Site) -> u32 {
  proved require @is_valid() and @may_add(number, span)
  claim @is_valid() and @is_changed_at(old self, number, new_kid(span, site, result))

  @bytes += span.size
  @gather_if_due()
  index = @insert(number, span, site, has_moved: false)
  proof total_changes_at(old self, self, number)
  index
}

fn Children.insert(edit self, number: Int, span: Span, site: Site, has_moved: Bool) -> u32 {
  proved require @is_placed() and @may_add(number, span)
  claim @has_recorded(old self, Child {
    number,
    span,
    site,
    index: result,
    has_moved,
    is_loose: @records.get(number)?.is_loose == true,
  })

  if Cell.of(number, span.size, has_moved) is some(cell) {
    if @slots.add(span.start, cell, site, @loose.count()) is some(index) {
      @records =
        proof_only(@records.with_entry(number, Child { number, span, site, index, has_moved }))
      return index
    }
  }

  @insert_loose(number, span, site, has_moved)
}

inline fn Children.insert_loose(
  edit self,
  number: Int,
  span: Span,
  site: Site,
  has_moved: Bool,
) -> u32 {
  proved require @is_placed() and @may_add(number, span)
  claim @has_recorded(old self, Child {
    number,
    span,
    site,
    index: result,
    has_moved,
    is_loose: true,
  })

  index = @loose.add(number, span, site, has_moved)
  @records = proof_only(
    @records.with_entry(number, Child { number, span, site, index, has_moved, is_loose: true })
  )
  index
}

// Adds a child that's about to be made an allocator, which would only have to leave its slot.
pub fn Children.add_loose(edit self, number: Int, span: Span, site: Site) -> u32 {
  proved require @is_valid() and @may_add(number, span)
  claim @is_valid() and @is_changed_at(old self, number, new_kid(span, site, result))

  @bytes += span.size
  index = @insert_loose(number, span, site, has_moved: false)
  proof total_changes_at(old self, self, number)
  index
}

pub fn Children.make_allocator(edit self, child: Child, id: u32) {
  proved require @is_valid() and @has(child) and child.allocator == 0 and id != 0
  claim @is_valid()
  claim (old self).kid(child.number) is some(was)
    and @kid(child.number) is some(now)
    and @is_changed_at(old self, child.number, Kid { ..was, allocator: id, seat: now.seat })

  var record = child
  if not child.is_loose {
    @vacate(child)
    record = Child { ..child, index: @loosen(child), is_loose: true, has_moved: true }
  }

  spec loosened = self
  proof total_changes_at(old self, self, child.number)
  @loose.make_allocator(record.index, id)
  @records = proof_only(@records.with_entry(child.number, Child { ..record, allocator: id }))
  proof edit_keeps_valid(loosened, self, record, Child { ..record, allocator: id })
}

// The new span has to be clear of the other children.
pub fn Children.move(edit self, child: Child, to: Span) {
  proved require @is_valid() and @has(child) and @is_clear_but_for(child.number, to)
  claim @is_valid()
  claim (old self).kid(child.number) is some(was)
    and @is_changed_at(old self, child.number, Kid { ..was, span: to })

  @bytes = @bytes - child.span.size + to.size
  if child.is_loose {
    @loose.move(child.index, to)
  } else if to.start != child.span.start or not @slots.resize(child, to.size) {
    @vacate(child)
    @gather_if_due()
    @reseat(child, to)
    proof total_changes_at(old self, self, child.number)
    return
  }

  @records = proof_only(@records.with_entry(child.number, Child { ..child, span: to }))
  proof edit_keeps_valid(old self, self, child, Child { ..child, span: to })
}

pub inline fn Children.remove(edit self, child: Child) {
  proved require @is_valid() and @has(child)
  claim @is_valid() and @is_changed_at(old self, child.number, none)

  @bytes -= child.span.size
  if child.is_loose { @remove_loose(child) } else { @vacate(child) }
  spec removed = self
  proof total_changes_at(old self, self, child.number)
  if child.has_moved { @moved.swap_remove(child.number) }
  proof forgetting_keeps_valid(removed, self, child.number)
}

// No two children have the same number, so an index needn't say which kind it is.
inline fn Children.at(self, number: Int, index: u32) -> Child? {
  proved require @is_placed()
  claim if result is some(child) { @has(child) and child.number == number }
  claim if @records.get(number)?.index == index { result is not none }

  if @slots.get(index) is some(child) and child.number == number { return child }
  if @loose.get(index) is some(child) and child.number == number { return child }
  none
}

fn Children.follow(self, number: Int) -> Child? {
  proved require @is_sound()
  claim if result is some(child) { @has(child) and child.number == number }
  claim if @records.get(number)?.has_moved == true { result is not none }

  @at(number, (try @moved.get(number)).index)
}

fn Children.forward(edit self, child: Child, index: u32) {
  @moved.get_or_insert(child.number, Forwarding { first_index: child.index, index }).index = index
}

// These two give a new record to a block that has just lost its own.
fn Children.reseat(edit self, block: Child, to: Span) {
  proved require @is_sound() and @may_add(block.number, to)
  claim @has_put_back(old self, block, to)

  @forward(block, @insert(block.number, to, block.site, has_moved: true))
}

fn Children.loosen(edit self, block: Child) -> u32 {
  proved require @is_sound() and @may_add(block.number, block.span)
  claim @has_put_back(old self, block, block.span)
  claim @has(Child { ..block, index: result, is_loose: true, has_moved: true, allocator: 0 })

  index = @insert_loose(block.number, block.span, block.site, has_moved: true)
  @forward(block, index)
  index
}

inline fn Children.remove_loose(edit self, child: Child) {
  proved require @is_sound() and @has(child) and child.is_loose
  claim @is_sound() and @is_changed_at(old self, child.number, none) and @keeps_strays_of(old self)

  @loose.remove(child.index)
  @records = proof_only(@records.without(child.number))
}

inline fn Children.vacate(edit self, block: Child) {
  proved require @is_sound() and @has(block) and not block.is_loose
  claim @is_sound() and @is_changed_at(old self, block.number, none) and @keeps_strays_of(old self)

  @slots.remove(block.index)
  @records = proof_only(@records.without(block.number))
  if @slots.is_sparse() { @abandon_slots() }
}

inline fn Children.gather_if_due(edit self) {
  proved require @is_sound()
  claim @is_rearranged_from(old self)

  if @loose.count() >= max(@gather_at, @slots.count()) { @gather() }
}

// A pool that doesn't hand out its slots in rising order starts with loose blocks. This puts them
// all in a row once there are enough to show its shape. It waits twice as long after each miss.
fn Children.gather(edit self) {
  proved require @is_sound()
  claim @is_rearranged_from(old self)

  @gather_at = 2 * @loose.count()
  if @loose.allocator_count > 0 { return }
  blocks = @slots.blocks() + @loose.all()
  @slots = Slots.to_suit(blocks) else return
  @loose = Loose.new()
  @gather_at = first_gathering
  @records = proof_only(SpecMap())
  for done, block in blocks {
    invariant @is_short_of(old self, blocks, done)

    @reseat(block, block.span)
  }
}

// It took many frees to make the row sparse, and they pay for this.
fn Children.abandon_slots(edit self) {
  proved require @is_sound()
  claim @is_rearranged_from(old self)

  blocks = replace(edit @slots, Slots.new()).blocks()
  @records = proof_only(@records.filter((_, child) => child.is_loose))
  for done, block in blocks {
    invariant @is_short_of(old self, blocks, done)

    _ = @loosen(block)
  }
}
