// The record of which piece is inside which. It makes whatever change it's told to: deciding what's
// allowed is nestcheck.stet's job.
//
// A free or a reset cuts only the links to the pieces that it names, and visits nothing inside
// them. A piece is live if no link is cut between it and the address space, and a cut is never
// mended.
//
// Dead records are kept for a while, so that a report can say what became of a piece. It's the
// later carves that find them and reuse their slots, one each.

import ./forest { Forest, Tree }
import ./span { Span }

// Stands for one piece. Pieces are numbered from 1 as they're carved, and no number is used twice.
// Nothing ties a handle to its Checker, so use it only with the one that it came from.
pub type Piece { slot: u32, pub readonly number: Int }

// Stands for a piece that others can be carved from.
pub type Allocator { pub readonly piece: Piece }

Piece is Equal
Allocator is Equal

Piece is Shown {
  fn text(self) -> Text { "#{@number}" }
}

Allocator is Shown {
  fn text(self) -> Text { "{@piece}" }
}

// One link in a chain of owners. Only an allocator has a name, and only a live piece has a start.
pub data Owner { piece: Piece, name: Text?, size: u64, start: u64? }

// Why a piece isn't live.
pub type Ending =
  | freed(Piece)  // This is the piece itself, or one that it was inside.
  | reset(Allocator)
  | forgotten  // The piece ended too long ago for the checker to say how.

// A live piece and its bytes, as they are until the ledger next changes.
pub data Place { slot: u32, span: Span }

type Record {
  number: Int,
  offset: u64,  // From the parent's start, so that a piece takes its contents along when it moves.
  size: u64,
  parent: u32,
  children: Tree = Tree.new(),
  reset_at: Int = 0,  // Children with numbers up to this one have been reset away.
  // One for being in its parent's tree, even a discarded one, and one for each record of a child.
  // So a record outlasts those of its children, and a chain of owners never has a gap.
  holds: u32 = 1,
  is_freed: Bool = false,
  is_allocator: Bool = false,
}

pub type Ledger {
  records: List<Record>,
  names: Map<u32, Text> = Map(),
  forest: Forest = Forest.new(),
  last_number: Int = 0,
  // Slots queue up to be reused, and a carve takes one only if `history` others are left waiting.
  // The queue starts with that many blanks at its front, which take no memory until they're used.
  history: Size,
  blanks: Size,
  retired: Deque<u32> = Deque(),
}

// The outermost allocator, which heaps are carved from.
pub const address_space = Allocator { piece: Piece { slot: root, number: 0 } }

const root: u32 = 0
const everywhere = Place { slot: root, span: Span { start: 0, size: u64.max_value() } }

pub fn Ledger.new(history: Size) -> Ledger {
  record = Record { number: 0, offset: 0, size: everywhere.span.size, parent: root }
  Ledger { records: [Record { ..record, is_allocator: true }], history, blanks: history }
}

pub fn Ledger.piece(self, slot: u32) -> Piece { Piece { slot, number: @records[slot].number } }

pub fn Ledger.parent(self, slot: u32) -> Allocator? {
  if slot == root { none } else { Allocator { piece: @piece(@records[slot].parent) } }
}

pub fn Ledger.is_allocator(self, slot: u32) -> Bool { @records[slot].is_allocator }

// Returns none unless the piece is live.
pub fn Ledger.locate(self, piece: Piece) -> Place? {
  if not @remembers(piece) { return none }
  var slot = piece.slot, start: u64 = 0
  while slot != root {
    record = @records[slot]
    if @is_cut(record) { return none }
    start += record.offset
    slot = record.parent
  }

  Place { slot: piece.slot, span: Span { start, size: @records[piece.slot].size } }
}

// Says why a piece that isn't live isn't. Only a live piece can be freed or reset, so the innermost
// cut was the first.
pub fn Ledger.ending(self, piece: Piece) -> Ending {
  if not @remembers(piece) { return :forgotten }
  var slot = piece.slot
  while slot != root {
    record = @records[slot]
    if record.is_freed { return :freed(@piece(slot)) }
    if @is_cut(record) { return :reset(Allocator { piece: @piece(record.parent) }) }
    slot = record.parent
  }

  panic("a live piece has no ending")
}

fn Ledger.is_cut(self, record: Record) -> Bool {
  record.is_freed or record.number <= @records[record.parent].reset_at
}

fn Ledger.remembers(self, piece: Piece) -> Bool { @records.get(piece.slot)?.number == piece.number }

// Returns the innermost live piece at an address, which is the address space if no heap is there.
pub fn Ledger.innermost(self, address: u64) -> Place {
  var place = everywhere
  if not place.span.has(address) { return place }
  while @last_child_in(place, Span { start: address, size: 1 }) is some(child) { place = child }
  place
}

// Returns the highest of the children that take up some of `span`, which has to be in `parent`.
pub fn Ledger.last_child_in(self, parent: Place, span: Span) -> Place? {
  children = @records[parent.slot].children
  if children.is_empty() or span.size == 0 { return none }

  // Siblings don't overlap, so if the last one to start before the span's end is clear of it, then
  // so are those before.
  offset = span.start - parent.span.start
  entry = try @forest.last_below(children, offset + span.size)
  found = Span { start: parent.span.start + entry.key, size: @records[entry.value].size }
  if found.start < span.start and not found.footprint().has(span.start) { return none }
  Place { slot: entry.value, span: found }
}

// Returns the highest of a piece's siblings that take up some of `span`, which has to be in
// `parent`.
pub fn Ledger.last_sibling_in(self, parent: Place, slot: u32, span: Span) -> Place? {
  last = try @last_child_in(parent, span)
  if last.slot != slot { return last }
  if last.span.start <= span.start { return none }
  @last_child_in(parent, Span { start: span.start, size: last.span.start - span.start })
}

// Returns a piece and all that it is or was inside, innermost first, without the address space.
pub fn Ledger.chain(self, piece: Piece) -> List<Owner> {
  if not @remembers(piece) { return [] }
  var slots = List<u32>(), next = piece.slot
  while next != root {
    slots.push(next)
    next = @records[next].parent
  }

  var chain = List<Owner>(), start: u64? = 0
  for slot in reverse slots {
    record = @records[slot]
    start = if @is_cut(record) { none } else { start.map(base => base + record.offset) }
    chain.push(Owner { piece: @piece(slot), name: @names.get(slot), size: record.size, start })
  }

  chain.reverse()
  chain
}

pub fn Ledger.add(edit self, parent: Place, span: Span) -> Piece {
  @last_number += 1
  offset = span.start - parent.span.start
  slot = @store(Record { number: @last_number, offset, size: span.size, parent: parent.slot })
  @records[parent.slot].holds += 1
  @link(slot)
  Piece { slot, number: @last_number }
}

pub fn Ledger.make_allocator(edit self, slot: u32, name: Str) -> Allocator {
  @records[slot].is_allocator = true
  @names[slot] = name
  Allocator { piece: @piece(slot) }
}

// Gives a piece new bytes in the same parent.
pub fn Ledger.move(edit self, place: Place, to: Span) {
  @records[place.slot].size = to.size
  if to.start == place.span.start { return }

  parent_start = place.span.start - @records[place.slot].offset
  @unlink(place.slot)
  @records[place.slot].offset = to.start - parent_start
  @link(place.slot)
}

pub fn Ledger.free(edit self, slot: u32) {
  @unlink(slot)
  @records[slot].is_freed = true
  @detach(slot)
}

pub fn Ledger.reset(edit self, slot: u32) {
  @records[slot].reset_at = @last_number
  @discard_children(slot)
}

fn Ledger.discard_children(edit self, slot: u32) {
  @forest.discard(replace(edit @records[slot].children, Tree.new()))
}

// Lets go of a dead piece that has just left its parent's tree.
fn Ledger.detach(edit self, slot: u32) {
  @discard_children(slot)
  @release(slot)
}

fn Ledger.release(edit self, slot: u32) {
  @records[slot].holds -= 1
  if @records[slot].holds == 0 { @retired.push_back(slot) }
}

// Forgets the record at the front of the queue and returns its slot, unless a new slot is needed.
fn Ledger.recycle(edit self) -> u32? {
  while @blanks + @retired.size <= @history { @detach(try @forest.reclaim()) }
  if @blanks > 0 {
    @blanks -= 1
    return none
  }

  slot = @retired.pop_front() else panic("the queue is longer than the history")
  if @records[slot].is_allocator { _ = @names.swap_remove(slot) }
  @release(@records[slot].parent)
  slot
}

fn Ledger.store(edit self, record: Record) -> u32 {
  if @recycle() is some(reused) {
    @records[reused] = record
    return reused
  }

  slot = u32.of(@records.size) else panic("the checker has run out of 32-bit slot numbers")
  @records.push(record)
  slot
}

fn Ledger.link(edit self, slot: u32) {
  offset = @records[slot].offset
  edit parent = @records[@records[slot].parent]
  parent.children = @forest.insert(parent.children, offset, slot)
}

fn Ledger.unlink(edit self, slot: u32) {
  offset = @records[slot].offset
  edit parent = @records[@records[slot].parent]
  parent.children = @forest.remove(parent.children, offset)
}
