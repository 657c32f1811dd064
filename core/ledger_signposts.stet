// Finds the room that has an address without walking down to it. Every page of a small block gets a
// signpost to the block's room, and signposts.stet says what happens where rooms share a page.

part of ledger

// It's only a short walk to a room that's no deeper than this.
const shallow_depth = 8

// A large block's signposts wouldn't be worth their time and memory.
inline fn Ledger.signpost_block(edit self, block: Span, room: u32) {
  if block.size <= max_size {
    @signpost_range(block.start, block.footprint().end() - 1, room)
  }
}

// Puts up signposts to a moved room's row of slots. The rooms inside it put up their own later.
fn Ledger.signpost_row(edit self, id: u32) {
  claim identical(@books(), (old self).books())

  span = @rooms[id].span
  (first, last) = @rooms[id].children.slots.ends() else return

  // Those pages may be another room's by now, and this one will be told again.
  if not @is_believed(@rooms[id]) { return }

  // If the room has shrunk, its last slots can be beyond its end, and they're vacant.
  @signpost_range(span.start + first, span.start + min(last, span.size - 1), id)
}

inline fn Ledger.signpost_range(edit self, low: u64, high: u64, room: u32) {
  rooms = @rooms
  @signposts.put_up(low, high, room, (id, address) => rooms[id].rank_in_page(address))
}

// The deeper a room is, the longer the walk that a signpost saves. It needs none if it's shallow,
// has closed or has none of the page.
inline fn Room.rank_in_page(self, address: u64) -> u32 {
  if @depth > shallow_depth and @state == :open and shares_page(@span, address) {
    @depth
  } else {
    0
  }
}

// Returns an open room that has an address and a span that can be believed, as far in as it can.
inline fn Ledger.room_around(self, address: u64, guess: u32) -> u32 {
  proved require @is_valid()
  claim @books().is_around(result, address)

  first = @climb_to(address, guess)
  second = @climb_to(address, @signposts.second(address) else return first)
  if @rooms[second].depth > @rooms[first].depth { second } else { first }
}

inline fn Ledger.climb_to(self, address: u64, guess: u32) -> u32 {
  proved require @is_valid()
  claim @books().is_around(result, address)

  var id = guess

  // A wrong guess is usually a neighbor, so its parent or grandparent is worth a try.
  for _ in 0..3 {
    room = @rooms[id]
    proof shows_room(self, id)
    if room.span.has(address) and @is_believed(room) { return id }
    id = room.owner.piece.room
  }

  outermost
}
