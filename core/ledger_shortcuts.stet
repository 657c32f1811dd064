// Quick ways through the commonest calls, which are good ones on blocks. A shortcut never rejects a
// call. If it can't be sure, it changes nothing and leaves the call to the full rules in
// nestcheck.stet. That includes a call with a new site, whose text is kept only once it's accepted.

part of ledger

// Returns true only if the piece is a live block that has all of the bytes.
pub inline fn Ledger.is_surely_in(self, piece: Piece, bytes: Span) -> Bool {
  proved require @is_valid()
  claim if result { @model.is_in_block(piece.number, bytes) }

  if piece.ledger_id != @id { return false }
  (@pinned_cell_around(piece.room, bytes) is some(cell) and cell.number() == piece.number)
    or @is_in_block(piece, bytes)
}

// Returns true only if the bytes are all in one live block.
pub inline fn Ledger.is_surely_in_a_block(self, bytes: Span) -> Bool {
  proved require @is_valid()
  claim if result {
    any number: Int { @model.is_in_block(number, bytes) }
  }

  room = @signposts.first(bytes.start) else return false
  @pinned_cell_around(room, bytes) is not none or @is_in_any_block(room, bytes)
}

// Adds a block only if it's wholly inside a live allocator, and overlaps no sibling.
pub inline fn Ledger.try_add(edit self, from: Allocator, bytes: Span, site: Str) -> Piece? {
  spec parent = from.piece.number
  proved require @is_valid()
  claim @is_valid()
  claim if result is some(piece) {
    (old @model).may_carve(parent, bytes.start, bytes.size)
      and piece.number == (old @model).entries.size
      and @model == (old @model).carved(piece, parent, bytes.start, bytes.size, site)
  } else {
    identical(self, old self)
  }

  if @last_number >= @next_upkeep { return none }
  if @is_foreign(from.piece) { return none }
  known = try @sites.find(site)
  id = (try @tenancies.get(from.id)).room
  spec was = @books()
  proof shows_room(self, id)
  if not @is_believed_when_settled(id) { return none }
  edit room = @rooms[id]
  if room.owner.piece.number != from.piece.number or not room.span.holds(bytes) { return none }

  proof if id != outermost { room_has_children(was, from.piece.number) }
  number = @last_number + 1
  offsets = Span { ..bytes, start: bytes.start - room.span.start }
  index = try room.children.try_add(number, offsets, known)
  @last_number = number
  @signpost_block(bytes, id)
  piece = Piece { ledger_id: @id, room: id, index, number }
  @model = proof_only(@model.carved(piece, from.piece.number, bytes.start, bytes.size, site))
  proof edits_one_room(was.rooms, @rooms, id)
  proof carve_keeps_sound(was, @books(), from.piece.number, piece, bytes, site)
  piece
}

// Frees a block only if it's live, and was carved from `by`.
pub inline fn Ledger.try_free(edit self, by: Allocator, piece: Piece, site: Str) -> Bool {
  proved require @is_valid()
  claim @is_valid()
  claim if result {
    (old @model).is_child(piece.number, by.piece.number)
      and (old @model).made_allocator(by)
      and (old self).locate(piece) is not none
      and (old @model).is_tally(empty_tally, piece.number)
      and @model == (old @model).ended(piece.number, is_freed: true, site)
  } else {
    identical(self, old self)
  }

  if piece.ledger_id != @id { return false }
  room = @rooms.get(piece.room) else return false
  if piece.room == outermost or not @is_open_for(room, by) { return false }
  block = room.children.slots.get(piece.index) else return false
  if block.number != piece.number { return false }
  @free_block(piece.room, by, block, @sites.find(site) else return false, site)
  true
}

// Frees a block only if it's live, starts at the address and was carved from `by`.
pub inline fn Ledger.try_free_at(edit self, by: Allocator, address: u64, site: Str) -> Bool {
  spec number = (old @model).innermost(address)
  proved require @is_valid()
  claim @is_valid()
  claim if result {
    (old @model).is_child(number, by.piece.number)
      and (old @model).get(number).start == address
      and (old @model).is_tally(empty_tally, number)
      and @model == (old @model).ended(number, is_freed: true, site)
  } else {
    identical(self, old self)
  }

  id = (@tenancies.get(by.id) else return false).room
  room = @rooms[id]
  if not @is_open_for(room, by) or address < room.span.start { return false }
  block = room.children.slots.starting_at(address - room.span.start) else return false
  @free_block(id, by, block, @sites.find(site) else return false, site)
  proof finds_innermost(old @model, block.number, address)
  true
}

inline fn Ledger.free_block(
  edit self,
  id: u32,
  by: Allocator,
  block: Child,
  known: Site,
  site: Str,
) {
  spec entry = (old @model).get(block.number)
  proved require @is_valid()
    and @rooms.get(id) is some(room)
    and @is_open_for(room, by)
    and room.children.slots.at(block.index) == block
    and @sites.glossary().means(known, site_of(site))
  claim @is_valid() and @model == (old @model).ended(block.number, is_freed: true, site)
  claim (old @model).is_child(block.number, by.piece.number) and entry.allocator is none
  claim (old @model).made_allocator(by) and (old self).books().is_current(id)
  claim (old @model).is_tally(empty_tally, block.number)
  claim entry.start == (old @rooms)[id].span.start + block.span.start

  spec was = @books()
  proof shows_room(self, id)
  proof records_are_kids(@rooms[id].children)
  prove was.is_right(id) and was.kid(id, block.number) is not none
  proof blocks_have_empty_tallies(@model, block.number)
  @remove(id, block, known)
  @model = proof_only(@model.ended(block.number, is_freed: true, site))
  proof free_keeps_sound(was, @books(), block.number, block.span, site)
}

inline fn Ledger.is_open_for(self, room: Room, by: Allocator) -> Bool {
  room.owner == by and @is_believed(room)
}

// This is the first try, for even rows.
inline fn Ledger.pinned_cell_around(self, id: u32, bytes: Span) -> Cell? {
  proved require @is_valid()
  claim if result is some(cell) { @model.is_in_block(cell.number(), bytes) }

  proof shows_blocks(self, id)

  room = try @rooms.get(id)
  if not @is_believed_if_pinned(room) { return none }
  room.children.slots.pinned_cell_around(bytes)
}

// These two are the second try, for uneven rows and loose blocks.
fn Ledger.is_in_block(self, piece: Piece, bytes: Span) -> Bool {
  proved require @is_valid()
  claim if result { @model.is_in_block(piece.number, bytes) }

  room = @rooms.get(piece.room) else return false
  is_sure = @is_surely_believed(room)
  start = if is_sure { room.span.start } else { @start_of(piece.room) else return false }
  offsets = offsets_in(Span { ..room.span, start }, bytes) else return false
  proof shows_room(self, piece.room)
  room.children.block_has(piece.number, piece.index, offsets)
}

// A page can have blocks of allocators that it has no signpost to, so this goes up and down.
fn Ledger.is_in_any_block(self, guess: u32, bytes: Span) -> Bool {
  proved require @is_valid()
  claim if result {
    any number: Int { @model.is_in_block(number, bytes) }
  }

  var id = @room_around(bytes.start, guess)
  var offsets = offsets_in(@rooms[id].span, bytes) else return false
  loop {
    invariant @books().is_current(id) and offsets.size == bytes.size and bytes.size > 0
    invariant offsets.start == bytes.start - @books().true_start(id)

    children = @rooms[id].children
    proof shows_blocks(self, id)
    if children.slots.cell_around(offsets, none) is not none { return true }
    child = children.loose.last_in(offsets) else return false
    offsets = offsets_in(child.span, offsets) else return false
    if child.allocator == 0 { return true }
    proof room_has_children(@books(), child.number)
    id = @tenancies[child.allocator].room
  }
}

// Returns none unless there are some bytes, and all are in `outer`.
inline fn offsets_in(outer: Span, bytes: Span) -> Span? {
  if bytes.size == 0 or not outer.holds(bytes) { return none }
  Span { ..bytes, start: bytes.start - outer.start }
}
