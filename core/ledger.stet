// The record of which piece is inside which. It makes whatever change it's told to: deciding what's
// allowed is nestcheck.stet's job.
//
// Each allocator keeps its children in a room. A reset or a free closes one room, and visits
// nothing inside it. After a reset the allocator carries on in a new one. A piece is live if it's
// in its room and no room is closed between it and the address space, and a room never opens again.
//
// So that a call needn't climb through all of those rooms, each also says where it is in the
// address space. ledger_upkeep.stet keeps that true, and ledger_history.stet explains dead pieces.

part ledger_history, ledger_shortcuts, ledger_upkeep, proofs/ledger, proofs/ledger_changes

import ./child { Child }
import ./children { Children, Kid, new_kid, records_are_kids }
import ./graveyard { Grave, Graveyard }
import ./model {
  Entry, Model, all_is_in_children, allocator_keeps_nested, carve_keeps_nested,
  empty_reset_changes_nothing, ending_keeps_nested, finds_innermost, inside_means_descendant,
  new_is_nested, reshape_keeps_nested,
}
import ./signposts { Signposts }
import ./slots { Cell, max_size }
import ./span { Span }

// Stands for one piece. Pieces are numbered from 1 as they're carved, and no number is used twice.
// Nothing ties a handle to its Checker, so use it only with the one that it came from.
pub type Piece { room: u32, index: u32, pub readonly number: Int }

// Stands for a piece that others can be carved from.
pub type Allocator { pub readonly piece: Piece, id: u32 }

Piece is Equal
Allocator is Equal

Piece is Shown {
  fn text(self) -> Text { "#{@number}" }
}

Allocator is Shown {
  fn text(self) -> Text { "{@piece}" }
}

// A live piece and its bytes, as they are until the ledger next changes.
pub data Place { room: u32, child: Child, span: Span }

// A room is `ended` when its allocator is no longer live.
type State = open | reset | ended

type Room {
  children: Children = Children.new(),
  span: Span,   // This can be out of date, and so can `open`, if it's in the ledger's `unsettled`.
  offset: u64,  // From the start of the room that its owner is in.
  state: State = :open,
  owner: Allocator,
  opened_at: Int,  // Its children have higher numbers than this, unlike those of an earlier room.
  closed_at: Int = 0,
  next_to_settle: Int? = none,  // The index of a child, if the room is in `to_settle`.
}
  claim @children.is_valid()

// An allocator's id is the index of its tenancy.
type Tenancy { name: Text, room: u32 }

type Retired { room: u32, at: Int }

// The ledger's clock is `last_number`, which counts carves.
pub type Ledger {
  rooms: List<Room>,
  tenancies: List<Tenancy>,
  signposts: Signposts = Signposts.new(),
  last_number: Int = 0,
  next_upkeep: Int = 0,
  unsettled: Span = nowhere,
  to_settle: List<u32> = [],
  history: Size,
  graveyard: Graveyard = Graveyard.new(),
  retired: Deque<Retired> = Deque(),
  vacant_rooms: List<u32> = [],
  vacant_tenancies: List<u32> = [],
  pub readonly model: ProofOnly<Model> = proof_only(Model.new()),
  untold: ProofOnly<Untold> = proof_only(Untold { flags: [] }),
}

// The outermost allocator, which heaps are carved from.
pub const address_space = Allocator { piece: Piece { room: outermost, index: 0, number: 0 }, id: 1 }

// This room holds only the address space, so that every piece is in a room. Nobody owns it.
const outermost: u32 = 0
pub const nobody = Allocator { piece: Piece { room: outermost, index: 0, number: -1 }, id: 0 }

const nowhere = Span { start: 0, size: 0 }
const all_bytes = Span { start: 0, size: u64.max_value() }

const everywhere = Place {
  room: outermost,
  child: Child {
    number: 0,
    span: all_bytes,
    index: 0,
    is_loose: true,
    allocator: address_space.id,
  },
  span: all_bytes,
}

pub fn Ledger.new(history: Size) -> Ledger {
  var room = Room { span: all_bytes, offset: 0, owner: nobody, opened_at: -1 }
  _ = room.children.add(0, all_bytes)
  var ledger = Ledger { rooms: [room], tenancies: [Tenancy { name: "", room: outermost }], history }
  _ = ledger.make_allocator(everywhere, "")
  ledger
}

pub fn Place.is_allocator(self) -> Bool { @child.allocator != 0 }

pub fn Ledger.piece(self, place: Place) -> Piece {
  index = @rooms[place.room].children.first_index(place.child)
  Piece { room: place.room, index, number: place.child.number }
}

pub fn Ledger.parent(self, place: Place) -> Allocator? {
  if place.room == outermost { none } else { @rooms[place.room].owner }
}

// Returns none unless the piece is live.
pub fn Ledger.locate(self, piece: Piece) -> Place? {
  child = try (try @rooms.get(piece.room)).find(piece)
  place_of(child, piece.room, try @start_of(piece.room))
}

// Returns the innermost live piece at an address, which is the address space if no heap is there.
pub fn Ledger.innermost(self, address: u64) -> Place {
  if not all_bytes.has(address) { return everywhere }
  var room = @room_around(address, @signposts.guess(address) else outermost)
  var start = @rooms[room].span.start, place: Place? = none
  while @rooms[room].children.last_in(Span { start: address - start, size: 1 }) is some(child) {
    inner = place_of(child, room, start)
    if not inner.is_allocator() { return inner }
    (place, room, start) = (inner, @room_of(inner), inner.span.start)
  }

  place else @locate(@rooms[room].owner.piece) else panic("an open room's owner is live")
}

// Returns an open room that has an address and a span that can be believed, as far in as it can.
inline fn Ledger.room_around(self, address: u64, guess: u32) -> u32 {
  if @unsettled.has(address) { return outermost }
  var id = guess

  // A wrong guess is usually a neighbor, so its parent or grandparent is worth a try.
  for _ in 0..3 {
    room = @rooms[id]
    if room.state == :open and room.span.has(address) { return id }
    id = room.owner.piece.room
  }

  outermost
}

// Returns the highest of the children that take up some of `span`, which has to be in `parent`.
pub fn Ledger.last_child_in(self, parent: Place, span: Span) -> Place? {
  if not parent.is_allocator() or span.size == 0 { return none }
  room = @room_of(parent)
  place_of(try @rooms[room].children.last_in(parent.offsets(span)), room, parent.span.start)
}

// Returns the highest of a piece's siblings that take up some of `span`, which has to be in
// `parent`.
pub fn Ledger.last_sibling_in(self, parent: Place, piece: Place, span: Span) -> Place? {
  last = try @last_child_in(parent, span)
  if last.child.number != piece.child.number { return last }
  if last.span.start <= span.start { return none }
  @last_child_in(parent, Span { start: span.start, size: last.span.start - span.start })
}

pub fn Ledger.add(edit self, parent: Place, span: Span, for_allocator: Bool = false) -> Piece {
  if @last_number >= @next_upkeep { @do_upkeep() }
  @reserve_for_resets()
  @last_number += 1
  room = @room_of(parent)
  if not for_allocator { @put_up_signpost(span, room) }
  (number, offsets) = (@last_number, parent.offsets(span))
  edit children = @rooms[room].children
  index = if for_allocator {
    children.add_loose(number, offsets)
  } else {
    children.add(number, offsets)
  }

  children.pin(parent.span)
  Piece { room, index, number }
}

pub fn Ledger.make_allocator(edit self, place: Place, name: Str) -> Allocator {
  id = @vacant_tenancies.pop() else u32(@tenancies.size)
  allocator = Allocator { piece: @piece(place), id }
  tenancy = Tenancy { name, room: @open_room(allocator, place) }
  if id == @tenancies.size { @tenancies.push(tenancy) } else { @tenancies[id] = tenancy }
  @rooms[place.room].children.make_allocator(place.child, id)
  @reserve_for_resets()
  allocator
}

// Gives a piece new bytes in the same parent.
pub fn Ledger.move(edit self, place: Place, to: Span) {
  offset = to.start - (place.span.start - place.child.span.start)
  @rooms[place.room].children.move(place.child, Span { start: offset, size: to.size })
  edit parent = @rooms[place.room]
  parent.children.pin(Span { ..parent.span, start: to.start - offset })
  if not place.is_allocator() { return @put_up_signpost(to, place.room) }

  room = @room_of(place)
  @rooms[room].span = to
  @rooms[room].offset = offset
  if to.start == place.span.start { return }
  @unsettle(room, place.span)
  @settle()
}

pub fn Ledger.free(edit self, place: Place) {
  @remove(place.room, place.child)
  if place.is_allocator() { @close_room(@room_of(place), :ended, place.span) }
}

pub fn Ledger.reset(edit self, place: Place) {
  room = @room_of(place)
  if @rooms[room].children.count() == 0 { return }
  @close_room(room, :reset, place.span)
  next = @open_room(@rooms[room].owner, place)
  @tenancies[place.child.allocator].room = next
}

inline fn Ledger.remove(edit self, room: u32, child: Child) {
  Child { number, span, allocator, .. } = child
  @rooms[room].children.remove(child)
  @graveyard.add(Grave { number, size: span.size, ended_at: @last_number, allocator })
}

// A signpost would cover too little of a large block to be worth its memory.
fn Ledger.put_up_signpost(edit self, block: Span, room: u32) {
  if block.size <= max_size { @signposts.set(block.start, room) }
}

fn Ledger.room_of(self, allocator: Place) -> u32 { @tenancies[allocator.child.allocator].room }

fn Ledger.open_room(edit self, owner: Allocator, place: Place) -> u32 {
  room = Room { span: place.span, offset: place.child.span.start, owner, opened_at: @last_number }
  id = @vacant_rooms.pop() else u32(@rooms.size)
  if id == @rooms.size { @rooms.push(room) } else { @rooms[id] = room }
  id
}

fn Ledger.close_room(edit self, room: u32, state: State, span: Span) {
  @rooms[room].state = state
  @rooms[room].children.unpin()
  @rooms[room].closed_at = @last_number
  @unsettle(room, span)
}

// Returns none if the piece was freed, or if the room has been reused since.
fn Room.find(self, piece: Piece) -> Child? { @children.find(piece.number, piece.index) }

fn Place.offsets(self, bytes: Span) -> Span { Span { ..bytes, start: bytes.start - @span.start } }

fn place_of(child: Child, room: u32, room_start: u64) -> Place {
  Place { room, child, span: Span { ..child.span, start: room_start + child.span.start } }
}
