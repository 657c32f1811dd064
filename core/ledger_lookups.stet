// Finds live pieces, by handle or by address, and changes nothing.

part of ledger

// A live piece and its bytes, as they are until the ledger next changes.
pub data Place { room: u32, child: Child, span: Span }

pub fn Place.is_allocator(self) -> Bool { @child.allocator != 0 }

fn Place.offsets(self, bytes: Span) -> Span { Span { ..bytes, start: bytes.start - @span.start } }

fn place_of(child: Child, room: u32, room_start: u64) -> Place {
  Place { room, child, span: Span { ..child.span, start: room_start + child.span.start } }
}

pub fn Ledger.piece(self, place: Place) -> Piece {
  proved require @is_valid() and @is_place(place)
  claim result == @model.get(place.child.number).piece and result.number == place.child.number

  proof shows_room(self, place.room)
  if place.room == outermost { return address_space.piece }
  index = @rooms[place.room].children.first_index(place.child)
  Piece { ledger_id: @id, room: place.room, index, number: place.child.number }
}

pub fn Ledger.parent(self, place: Place) -> Allocator? {
  proved require @is_valid() and @describes(place)
  spec entry = @model.get(place.child.number)
  claim result == @model.get(entry.parent).allocator
  claim if result is some(parent) {
    parent.piece.number == entry.parent and place.child.number != 0
  } else {
    place.child.number == 0
  }

  proof shows_room(self, place.room)
  if place.room == outermost { none } else { @rooms[place.room].owner }
}

// Returns none unless the piece is live.
pub fn Ledger.locate(self, piece: Piece) -> Place? {
  proved require @is_valid()
  claim never panics
  claim terminates
  claim if result is some(place) { @is_place(place) and place.child.number == piece.number }
  claim if @model.made(piece) and @model.is_live(piece.number) { result is not none }
  claim if piece.ledger_id == @id
      and @books().is_current(piece.room)
      and @rooms.get(piece.room)?.children.slots.at(piece.index)?.number == piece.number {
    result is not none
  }

  if @is_foreign(piece) { return none }
  proof shows_room(self, piece.room)
  child = try (try @rooms.get(piece.room)).find(piece)
  place = place_of(child, piece.room, try @start_of(piece.room))
  proof child_is_place(self, place)
  place
}

// Returns the innermost live piece at an address, which is the address space if no heap is there.
pub fn Ledger.innermost(self, address: u64) -> Place {
  proved require @is_valid()
  claim @is_place(result) and result.child.number == @model.innermost(address)

  if not all_bytes.has(address) { return @place_of_live(address_space.piece) }
  var room = @room_around(address, @signposts.first(address) else outermost)
  var start = @rooms[room].span.start, place: Place? = none
  while @rooms[room].children.last_in(Span { start: address - start, size: 1 }) is some(child) {
    invariant @books().is_current(room) and start == @books().true_start(room) and start <= address
    invariant room == outermost or @model.get(@books().owner(room)).overlaps(address, 1)
    invariant if place is some(owner) {
      @is_place(owner) and owner.child.number == @books().owner(room)
    }

    inner = place_of(child, room, start)
    proof child_is_place(self, inner)
    proof if not inner.is_allocator() { finds_innermost(@model, child.number, address) }
    if not inner.is_allocator() { return inner }
    proof room_has_children(@books(), child.number)
    (place, room, start) = (inner, @room_of(inner), inner.span.start)
  }

  proof shows_room(self, room)
  proof if room != outermost { room_has_children(@books(), @books().owner(room)) }
  prove room != outermost by { prove @books().kid(outermost, 0) is not none }
  proof finds_innermost(@model, @books().owner(room), address)
  place else @place_of_live(@rooms[room].owner.piece)
}

fn Ledger.place_of_live(self, piece: Piece) -> Place {
  proved require @is_valid()

  @locate(piece) else panic("the piece is live")
}

// Returns the highest of the children that take up some of `span`, which has to be in `parent`.
pub fn Ledger.last_child_in(self, parent: Place, span: Span) -> Place? {
  proved require @is_valid() and @describes(parent)
  claim if result is some(last) {
    @is_place(last)
      and @model.is_child(last.child.number, parent.child.number)
      and last.span.overlaps(span)
  }

  claim every number: Int {
    if span.size > 0
        and @model.is_child(number, parent.child.number)
        and @model.get(number).overlaps(span.start, span.size) {
      result is some(last) and @model.get(number).start <= last.span.start
    }
  }

  if not parent.is_allocator() or span.size == 0 { return none }
  room = @room_of(parent)
  proof room_has_children(@books(), parent.child.number)
  proof shows_room(self, room)
  last = place_of(try @rooms[room].children.last_in(parent.offsets(span)), room, parent.span.start)
  proof child_is_place(self, last)
  last
}

// Returns the highest of a piece's siblings that take up some of `span`, which has to be in
// `parent`.
pub fn Ledger.last_sibling_in(self, parent: Place, piece: Place, span: Span) -> Place? {
  proved require @is_valid() and @describes(parent) and span.size > 0
  claim (result is none)
    == @model.is_clear(parent.child.number, span.start, span.size, ignored: piece.child.number)
  claim if result is some(last) { @is_place(last) }

  proof siblings_are_apart(@model)

  last = try @last_child_in(parent, span)
  if last.child.number != piece.child.number { return last }
  if last.span.start <= span.start { return none }
  @last_child_in(parent, Span { start: span.start, size: last.span.start - span.start })
}

// Returns what a piece has handed out, and visits none of it.
fn Ledger.tally(self, place: Place) -> Tally {
  proved require @is_valid() and @describes(place)
  claim @model.is_tally(result, place.child.number)

  proof if not place.is_allocator() { blocks_have_empty_tallies(@model, place.child.number) }
  if not place.is_allocator() { return empty_tally }
  proof room_has_tally(self, place.child.number)
  @rooms[@room_of(place)].children.tally()
}
