// The room that an allocator keeps its children in, and how one is opened and closed.

part of ledger

// A room is `ended` when its allocator is no longer live.
type State = open | reset | ended

// ledger_belief.stet says when a room's `span` and `state` can be believed.
type Room {
  children: Children = Children.new(),
  span: Span,
  doubts_seen: Int = 0,  // The doubts' last serial when the span was last known to be right.
  offset: u64,           // From the start of the room that its owner is in.
  state: State = :open,
  depth: u32 = 0,  // How many allocators its children are inside, not counting the address space.
  owner: Allocator,
  opened_at: Int,  // Its children have higher numbers than this, unlike those of an earlier room.
  closed_at: Int = 0,
  reset_site: Site = no_site,  // Each reset closes another room, so a later one can't replace this.
  next_to_settle: Int? = none,  // The index of a child, if the room is in `to_settle`.
}
  claim @children.is_valid()

// An allocator's id is the index of its tenancy.
type Tenancy { name: Text, room: u32 }

// This room holds only the address space, so that every piece is in a room. Nobody owns it.
const outermost: u32 = 0

fn Ledger.room_of(self, allocator: Place) -> u32 {
  claim result == @books().room_for(allocator.child.allocator)

  @tenancies[allocator.child.allocator].room
}

// That the lists of vacancies are right isn't proved, so what comes off them is checked.
fn Ledger.unused_id(edit self) -> u32 {
  spec books = (old self).books()
  claim identical(self, Ledger { ..old self, vacant_tenancies: @vacant_tenancies }) and result != 0
  claim not (books.is_open(books.room_for(result))
    and books.view(books.room_for(result)).owner.id == result)
  proved require @is_valid()

  id = @vacant_tenancies.pop() else u32(@tenancies.size)
  room = @rooms[@tenancies.get(id)?.room else outermost]
  if id == nobody.id or (room.state == :open and room.owner.id == id) {
    panic("a vacant tenancy isn't in use")
  }

  id
}

fn Ledger.open_room(edit self, owner: Allocator, place: Place) -> u32 {
  spec was = (old self).books()
  claim identical(@books(), Books { ..was, rooms: @rooms })
    and @books().has_opened(was, result, owner, place)
  claim @books().has_views_but(was, result, no_room)
    and @books().has_kids_but(was, no_room, 0, result)
  claim @rooms.size >= old @rooms.size
    and every id in 0..old @rooms.size { id == result or identical(@rooms[id], (old @rooms)[id]) }

  depth = if place.room == outermost { 0 } else { @rooms[place.room].depth + 1 }
  room = Room {
    span: place.span,
    doubts_seen: @doubts.last_serial,
    offset: place.child.span.start,
    depth,
    owner,
    opened_at: @last_number,
  }

  id = @vacant_rooms.pop() else u32(@rooms.size)
  if id == @rooms.size {
    @rooms.push(room)
  } else {
    replace(edit @rooms[id], room).confirm_unused()
  }

  proof edits_one_room(old @rooms, @rooms, id)
  id
}

inline fn Room.is_waiting(self) -> Bool { @next_to_settle is not none }

inline fn Room.is_done(self) -> Bool { @state != :open and not @is_waiting() }

fn Room.confirm_unused(self) {
  claim @state != :open and @next_to_settle is none

  if not @is_done() { panic("a retired room is closed, and has told its children") }
}

// The caller has to see that there's a doubt about the rooms inside.
fn Ledger.close_room(edit self, room: u32, state: State, site: Site = no_site) {
  spec was = (old self).books()
  proved require state != :open and was.is_queued()
  claim @books().has_closed(was, room, state) and @books().has_only_queued(was, room)
  claim @books().view(room).reset_site == site

  @rooms[room].state = state
  @rooms[room].children.unpin()
  @rooms[room].closed_at = @last_number
  @rooms[room].reset_site = site
  proof edits_one_room(old @rooms, @rooms, room)
  @queue_to_settle(room)
  @retire_if_done(room)
}

// Returns none if the piece was freed, or if the room has been reused since.
fn Room.find(self, piece: Piece) -> Child? { @children.find(piece.number, piece.index) }

inline fn Room.suspect(self) -> Suspect {
  Suspect { span: @span, doubts_seen: @doubts_seen, number: @owner.piece.number }
}
