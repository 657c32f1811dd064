// Whether what a room says of itself can be believed.
//
// A room's children, its size and its offset are always right. But when an allocator closes or
// moves, the rooms inside it aren't told until later, so three things in them can be out of date:
// - The state may be `open`, though the room's children are dead.
// - The span may start at an old address.
// - The pin may too. It's a second copy of the start, which an even row of slots keeps so that a
//   check needn't read the span. A room may have none, and a closed one never does.
//
// There's a doubt about each such room, so the rule is that an open room with no doubt about it is
// right in all three. A doubt may be about a room that's right as well, which only costs time.
//
// One doubt stands for both the span and the pin. So whatever lifts it has to put both right, and
// that's why only `set_span` changes a room's span or the doubts that it has seen. A pin alone may
// be put right at any time, as by a carve. A doubt is found by the room's own span, however stale.
//
// `is_believed` is the rule. The three tests after it each leave out some of its work, for the
// commonest calls, and say why they can.

part of ledger

inline fn Ledger.is_believed(self, room: Room) -> Bool {
  room.state == :open and @doubts.find(room.suspect()) is none
}

// This doesn't search the doubts, and so is false of some rooms that can be believed.
inline fn Ledger.is_surely_believed(self, room: Room) -> Bool {
  claim if result { @is_believed(room) }

  room.state == :open and not @doubts.may_have(room.suspect())
}

// Nor does this test the state. It's for reading the pin, since a room that has one is open.
inline fn Ledger.is_believed_if_pinned(self, room: Room) -> Bool {
  claim if result and room.state == :open { @is_believed(room) }

  not @doubts.may_have(room.suspect())
}

// Upkeep is always due while any room has yet to be told. So if it isn't, the state is enough.
inline fn Ledger.is_believed_when_settled(self, id: u32) -> Bool {
  proved require @is_valid() and @last_number < @next_upkeep
  claim if result { @books().is_right(id) }

  proof catches_up(@books(), id)
  @rooms[id].state == :open
}

// Returns where any room really starts, or none unless its children are live. It adds up the
// offsets out to the nearest room that can be believed. That's `is_believed`'s test, but it keeps
// the doubt.
fn Ledger.start_of(self, id: u32) -> u64? {
  proved require @is_valid()
  proved require id < @rooms.size
  claim never panics
  claim terminates
  claim if result is some(start) {
    @books().is_current(id) and start == @books().true_start(id)
  } else {
    not @books().is_current(id)
  }

  var next = id, offset: u64 = 0, doubt: Doubt? = none
  loop {
    invariant next < @rooms.size and offset <= @books().view(next).span.size
    invariant @books().is_current(id) == @books().is_current(next)
    invariant if @books().is_current(id) {
      @books().true_start(id) == @books().true_start(next) + offset
    }

    decreases max(@books().owner(next) + 1, 0)

    room = @rooms[next]
    proof shows_room(self, next)
    if room.state != :open { return none }

    // The last room's doubt is usually this one's too, which saves a search.
    if doubt?.is_about(room.suspect()) != true { doubt = @doubts.find(room.suspect()) }
    if doubt is none or next == outermost { return room.span.start + offset }
    offset += room.offset
    next = room.owner.piece.room
  }
}

// Gives a room a new span and a pin to match, and lifts the doubts up to `doubts_seen` from both.
inline fn Ledger.set_span(edit self, room: u32, span: Span, offset: u64, doubts_seen: Int) {
  spec was = (old self).books()
  claim @books().has_restated(was, room, View {
    ..was.view(room),
    span,
    offset,
    doubts_seen,
    pin: @books().view(room).pin,
  })

  claim @books().view(room).pin is none or @books().view(room).pin == span.start

  @rooms[room].span = span
  @rooms[room].offset = offset
  @rooms[room].doubts_seen = doubts_seen
  @rooms[room].children.pin(span)
  proof edits_one_room(old @rooms, @rooms, room)
}
