// The record of which piece is inside which. It makes whatever change it's told to: deciding what's
// allowed is nestcheck.stet's job.
//
// Each allocator keeps its children in a room. A reset or a free closes one room, and visits
// nothing inside it. After a reset the allocator carries on in a new one. A piece is live if it's
// in its room and no room is closed between it and the address space, and a room never opens again.
//
// So that a call needn't climb through all of those rooms, each also says where it is in the
// address space. ledger_upkeep.stet keeps that true, and ledger_history.stet explains dead pieces.

part ledger_history, ledger_holdings, ledger_shortcuts, ledger_signposts, ledger_upkeep
part proofs/ledger, proofs/ledger_changes, proofs/ledger_holdings

import clock { random_id }
import ./child { Child }
import ./children { Children, Kid, new_kid, records_are_kids, tally_is_true }
import ./doubts { Doubt, Doubts, Suspect, doubt_is_passed_on }
import ./graveyard { Epitaph, Grave, Graveyard }
import ./model {
  Entry, Model, all_is_in_children, allocator_keeps_nested, blocks_have_empty_tallies,
  carve_keeps_nested, empty_reset_changes_nothing, ending_keeps_nested, finds_innermost,
  inside_means_descendant, new_is_nested, reshape_keeps_nested, siblings_are_apart,
}
import ./signposts { Signposts, are_in_one_page, shares_page }
import ./sites { Glossary, Site, Sites, no_site, site_of }
import ./slots { Cell, max_size }
import ./span { Span }
import ./tally { Tally, empty_tally }

// Stands for one piece. Pieces are numbered from 1 as they're carved, and no number is used twice.
// Every Checker numbers its pieces alike, so a handle also has the id of the ledger that made it.
pub type Piece { ledger_id: Int, room: u32, index: u32, pub readonly number: Int }

// Stands for a piece that others can be carved from.
pub type Allocator { pub readonly piece: Piece, id: u32 }

Piece is Equal
Allocator is Equal

Piece is Shown {
  fn text(self) -> Text { "#{@number}" }
}

Allocator is Shown {
  fn text(self) -> Text { "{@piece}" }
}

// A live piece and its bytes, as they are until the ledger next changes.
pub data Place { room: u32, child: Child, span: Span }

// A room is `ended` when its allocator is no longer live.
type State = open | reset | ended

type Room {
  children: Children = Children.new(),
  span: Span,      // This can be out of date, and so can `open`, if there's a doubt about the room.
  as_of: Int = 0,  // When they were last known to be right, by the doubts' clock.
  offset: u64,     // From the start of the room that its owner is in.
  state: State = :open,
  depth: u32 = 0,  // How many allocators its children are inside, not counting the address space.
  owner: Allocator,
  opened_at: Int,  // Its children have higher numbers than this, unlike those of an earlier room.
  closed_at: Int = 0,
  reset_site: Site = no_site,  // Each reset closes another room, so a later one can't replace this.
  next_to_settle: Int? = none,  // The index of a child, if the room is in `to_settle`.
}
  claim @children.is_valid()

// An allocator's id is the index of its tenancy.
type Tenancy { name: Text, room: u32 }

type Retired { room: u32, at: Int }

// The ledger's clock is `last_number`, which counts carves.
pub type Ledger {
  id: Int,
  rooms: List<Room>,
  tenancies: List<Tenancy>,
  signposts: Signposts = Signposts.new(),
  second_signposts: Box<Signposts>? = none,  // To deep rooms that have lost their place in those.
  pub readonly sites: Sites = Sites.new(),
  pub readonly last_number: Int = 0,
  next_upkeep: Int = 0,
  doubts: Doubts = Doubts.new(),
  to_settle: Deque<u32> = Deque(),
  history: Size,
  graveyard: Graveyard = Graveyard.new(),
  retired: Deque<Retired> = Deque(),
  vacant_rooms: List<u32> = [],
  vacant_tenancies: List<u32> = [],
  pub readonly model: ProofOnly<Model>,
  untold: ProofOnly<Untold> = proof_only(Untold { flags: [] }),
}

// The outermost allocator, which heaps are carved from. All ledgers share its handle.
pub const address_space = Allocator {
  piece: Piece { ledger_id: 0, room: outermost, index: 0, number: 0 },
  id: 1,
}

// This room holds only the address space, so that every piece is in a room. Nobody owns it.
const outermost: u32 = 0
pub const nobody = Allocator { piece: Piece { ..address_space.piece, number: -1 }, id: 0 }

const nowhere = Span { start: 0, size: 0 }
const all_bytes = Span { start: 0, size: u64.max_value() }

pub fn Ledger.new(history: Size) -> Ledger {
  claim result.is_valid() and result.model == Model.new(result.model.id)

  var root = Room { span: all_bytes, offset: 0, owner: nobody, opened_at: -1 }
  index = root.children.add_loose(0, all_bytes, no_site)
  if index != address_space.piece.index { panic("a room's first record has index 0") }
  root.children.make_allocator(
    root.find(address_space.piece) else panic("it was just added"),
    address_space.id,
  )
  heaps = Room { span: all_bytes, offset: 0, owner: address_space, opened_at: 0 }
  tenancies: List<Tenancy> = [Tenancy { name: "", room: outermost }, Tenancy { name: "", room: 1 }]
  id = random_id(Int.max_value())
  ledger = Ledger { id, rooms: [root, heaps], tenancies, history, model: proof_only(Model.new(id)) }
  proof new_is_sound(ledger.books())
  ledger
}

pub fn Place.is_allocator(self) -> Bool { @child.allocator != 0 }

// Whether another ledger made a handle. Its other fields mean nothing here, even if they match.
pub fn Ledger.is_foreign(self, piece: Piece) -> Bool {
  piece.ledger_id != @id and piece != address_space.piece
}

pub fn Ledger.piece(self, place: Place) -> Piece {
  proved require @is_valid() and @is_place(place)
  claim result == @model.get(place.child.number).piece and result.number == place.child.number

  proof shows_room(self, place.room)
  if place.room == outermost { return address_space.piece }
  index = @rooms[place.room].children.first_index(place.child)
  Piece { ledger_id: @id, room: place.room, index, number: place.child.number }
}

pub fn Ledger.parent(self, place: Place) -> Allocator? {
  proved require @is_valid() and @describes(place)
  spec entry = @model.get(place.child.number)
  claim result == @model.get(entry.parent).allocator
  claim if result is some(parent) {
    parent.piece.number == entry.parent and place.child.number != 0
  } else {
    place.child.number == 0
  }

  proof shows_room(self, place.room)
  if place.room == outermost { none } else { @rooms[place.room].owner }
}

// Returns none unless the piece is live.
pub fn Ledger.locate(self, piece: Piece) -> Place? {
  proved require @is_valid()
  claim never panics
  claim terminates
  claim if result is some(place) { @is_place(place) and place.child.number == piece.number }
  claim if @model.made(piece) and @model.is_live(piece.number) { result is not none }
  claim if piece.ledger_id == @id
      and @books().is_current(piece.room)
      and @rooms.get(piece.room)?.children.slots.at(piece.index)?.number == piece.number {
    result is not none
  }

  if @is_foreign(piece) { return none }
  proof shows_room(self, piece.room)
  child = try (try @rooms.get(piece.room)).find(piece)
  place = place_of(child, piece.room, try @start_of(piece.room))
  proof child_is_place(self, place)
  place
}

// Returns the innermost live piece at an address, which is the address space if no heap is there.
pub fn Ledger.innermost(self, address: u64) -> Place {
  proved require @is_valid()
  claim @is_place(result) and result.child.number == @model.innermost(address)

  if not all_bytes.has(address) { return @place_of_live(address_space.piece) }
  var room = @room_around(address, @signposts.guess(address) else outermost)
  var start = @rooms[room].span.start, place: Place? = none
  while @rooms[room].children.last_in(Span { start: address - start, size: 1 }) is some(child) {
    invariant @books().is_current(room) and start == @books().true_start(room) and start <= address
    invariant room == outermost or @model.get(@books().owner(room)).overlaps(address, 1)
    invariant if place is some(owner) {
      @is_place(owner) and owner.child.number == @books().owner(room)
    }

    inner = place_of(child, room, start)
    proof child_is_place(self, inner)
    proof if not inner.is_allocator() { finds_innermost(@model, child.number, address) }
    if not inner.is_allocator() { return inner }
    proof room_has_children(@books(), child.number)
    (place, room, start) = (inner, @room_of(inner), inner.span.start)
  }

  proof shows_room(self, room)
  proof if room != outermost { room_has_children(@books(), @books().owner(room)) }
  prove room != outermost by { prove @books().kid(outermost, 0) is not none }
  proof finds_innermost(@model, @books().owner(room), address)
  place else @place_of_live(@rooms[room].owner.piece)
}

fn Ledger.place_of_live(self, piece: Piece) -> Place {
  proved require @is_valid()

  @locate(piece) else panic("the piece is live")
}

// Returns the highest of the children that take up some of `span`, which has to be in `parent`.
pub fn Ledger.last_child_in(self, parent: Place, span: Span) -> Place? {
  proved require @is_valid() and @describes(parent)
  claim if result is some(last) {
    @is_place(last)
      and @model.is_child(last.child.number, parent.child.number)
      and last.span.overlaps(span)
  }

  claim every number: Int {
    if span.size > 0
        and @model.is_child(number, parent.child.number)
        and @model.get(number).overlaps(span.start, span.size) {
      result is some(last) and @model.get(number).start <= last.span.start
    }
  }

  if not parent.is_allocator() or span.size == 0 { return none }
  room = @room_of(parent)
  proof room_has_children(@books(), parent.child.number)
  proof shows_room(self, room)
  last = place_of(try @rooms[room].children.last_in(parent.offsets(span)), room, parent.span.start)
  proof child_is_place(self, last)
  last
}

// Returns the highest of a piece's siblings that take up some of `span`, which has to be in
// `parent`.
pub fn Ledger.last_sibling_in(self, parent: Place, piece: Place, span: Span) -> Place? {
  proved require @is_valid() and @describes(parent) and span.size > 0
  claim (result is none)
    == @model.is_clear(parent.child.number, span.start, span.size, ignored: piece.child.number)
  claim if result is some(last) { @is_place(last) }

  proof siblings_are_apart(@model)

  last = try @last_child_in(parent, span)
  if last.child.number != piece.child.number { return last }
  if last.span.start <= span.start { return none }
  @last_child_in(parent, Span { start: span.start, size: last.span.start - span.start })
}

// Returns what a piece has handed out, and visits none of it.
pub fn Ledger.tally(self, place: Place) -> Tally {
  proved require @is_valid() and @describes(place)
  claim @model.is_tally(result, place.child.number)

  proof if not place.is_allocator() { blocks_have_empty_tallies(@model, place.child.number) }
  if not place.is_allocator() { return empty_tally }
  proof room_has_tally(self, place.child.number)
  @rooms[@room_of(place)].children.tally()
}

pub fn Ledger.add(
  edit self,
  parent: Place,
  span: Span,
  site: Str,
  for_allocator: Bool = false,
) -> Piece {
  proved require @is_valid()
    and parent.is_allocator()
    and @describes(parent)
    and @model.has_room(parent.child.number, span.start, span.size)
  claim @is_valid() and result.number == (old @model).entries.size
  claim @model == (old @model).carved(result, parent.child.number, span.start, span.size, site)

  if @last_number >= @next_upkeep { @do_upkeep() }
  kept = @keep_site(site, may_pause: true)
  @reserve_for_resets()
  spec was = @books()
  room = @room_of(parent)
  proof room_has_children(was, parent.child.number)
  proof shows_room(self, room)
  if not for_allocator { @signpost_block(span, room) }
  (number, offsets) = (@last_number + 1, parent.offsets(span))
  edit children = @rooms[room].children
  index = if for_allocator {
    children.add_loose(number, offsets, kept)
  } else {
    children.add(number, offsets, kept)
  }

  children.pin(parent.span)
  piece = Piece { ledger_id: @id, room, index, number }
  @last_number = number
  @model = proof_only(@model.carved(piece, parent.child.number, span.start, span.size, site))
  proof edits_one_room(was.rooms, @rooms, room)
  proof carve_keeps_sound(was, @books(), parent.child.number, piece, span, site)
  piece
}

pub fn Ledger.make_allocator(edit self, place: Place, name: Str) -> Allocator {
  proved require @is_valid() and @is_place(place) and not place.is_allocator()
  claim @is_valid() and result.piece == (old @model).get(place.child.number).piece
  claim @model == (old @model).with_allocator(result)

  id = @unused_id()
  allocator = Allocator { piece: @piece(place), id }
  proof shows_room(self, place.room)
  room = @open_room(allocator, place)
  spec opened = @books()
  tenancy = Tenancy { name, room }
  if id == @tenancies.size { @tenancies.push(tenancy) } else { @tenancies[id] = tenancy }
  @rooms[place.room].children.make_allocator(place.child, id)
  @untold = proof_only(@untold.with_flag(@model, place.child.number, false))
  @model = proof_only(@model.with_allocator(allocator))
  proof edits_one_room(opened.rooms, @rooms, place.room)
  proof allocator_keeps_sound((old self).books(), @books(), allocator, place, room)
  @reserve_for_resets()
  allocator
}

// Gives a piece new bytes in the same parent.
pub fn Ledger.move(edit self, place: Place, to: Span) {
  spec number = place.child.number
  proved require @is_valid()
    and @is_place(place)
    and @model.may_reshape(@model.get(number).parent, number, to.start, to.size)
  claim @is_valid() and @model == (old @model).reshaped(number, to.start, to.size)

  spec was = @books()
  offset = @move_record(place, to)
  @model = proof_only(@model.reshaped(place.child.number, to.start, to.size))
  if not place.is_allocator() {
    proof reshape_keeps_sound(was, @books(), place.child.number, to)
    return @signpost_block(to, place.room)
  }

  room = @room_of(place)
  proof room_has_children(was, place.child.number)
  prove room != place.room and (was.has_no_allocators(room) or place.span.size > 0)
  @set_span(room, to, offset, as_of: @doubts.clock)
  if to.start == place.span.start {
    proof reshape_keeps_sound(was, @books(), place.child.number, to)
    return
  }

  @unsettle(room, place.span)
  @untold = proof_only(@untold.with_all_inside(was.model, place.child.number))
  prove @books().has_unsettled(was, room, place.span)
  proof reshape_keeps_sound(was, @books(), place.child.number, to)
  @settle()
  @drop_spare_doubts()
  @doubts.reserve(@tenancies.size)
}

// Returns the piece's new offset.
inline fn Ledger.move_record(edit self, place: Place, to: Span) -> u64 {
  spec number = place.child.number
  spec was = (old self).books()
  proved require @is_valid()
    and @is_place(place)
    and @model.may_reshape(@model.get(number).parent, number, to.start, to.size)
  claim @books().has_edited(was, place.room, number)
    and result == to.start - was.true_start(place.room)
  claim was.kid(place.room, number) is some(kid)
    and @books().kid(place.room, number)
      == Kid { ..kid, span: Span { start: result, size: to.size } }

  proof room_has_children(was, @model.get(place.child.number).parent)
  proof shows_room(self, place.room)
  offset = to.start - (place.span.start - place.child.span.start)
  edit parent = @rooms[place.room]
  parent.children.move(place.child, Span { start: offset, size: to.size })
  parent.children.pin(Span { ..parent.span, start: to.start - offset })
  proof edits_one_room(old @rooms, @rooms, place.room)
  offset
}

inline fn Ledger.set_span(edit self, room: u32, span: Span, offset: u64, as_of: Int) {
  spec was = (old self).books()
  claim @books().has_restated(was, room, View {
    ..was.view(room),
    span,
    offset,
    as_of,
    pin: @books().view(room).pin,
  })

  claim @books().view(room).pin is none or @books().view(room).pin == span.start

  @rooms[room].span = span
  @rooms[room].offset = offset
  @rooms[room].as_of = as_of
  @rooms[room].children.pin(span)
  proof edits_one_room(old @rooms, @rooms, room)
}

pub fn Ledger.free(edit self, place: Place, site: Str) -> ignorable Tally {
  proved require @is_valid() and @is_place(place) and place.child.number != 0
  claim @is_valid() and @model == (old @model).ended(place.child.number, is_freed: true, site)
  claim (old @model).is_tally(result, place.child.number)

  taken = @tally(place)
  kept = @keep_site(site)
  @reserve_sites_for_resets()
  spec was = @books()
  proof if place.is_allocator() { room_has_children(was, place.child.number) }
  prove if place.is_allocator() {
    was.room_of(place.child.number) != place.room
      and (was.has_no_allocators(was.room_of(place.child.number)) or place.span.size > 0)
  }

  @remove(place.room, place.child, kept)
  if place.is_allocator() { @close_room(@room_of(place), :ended, place.span) }
  @model = proof_only(@model.ended(place.child.number, is_freed: true, site))
  proof free_keeps_sound(was, @books(), place.child.number, place.span, site)
  taken
}

pub fn Ledger.reset(edit self, place: Place, site: Str) {
  proved require @is_valid() and @describes(place) and place.is_allocator()
  claim @is_valid() and @model == (old @model).ended(place.child.number, is_freed: false, site)

  room = @room_of(place)
  proof room_has_children(@books(), place.child.number)
  proof shows_room(self, room)
  if @rooms[room].children.count() == 0 {
    proof empty_reset_changes_nothing(@model, place.child.number, site)
    return
  }

  kept = @keep_site(site)
  spec was = @books()
  owner = @rooms[room].owner
  fresh = @open_room(owner, place)
  @close_room(room, :reset, place.span, kept)
  @tenancies[owner.id].room = fresh
  @model = proof_only(@model.ended(place.child.number, is_freed: false, site))
  proof reset_keeps_sound(was, @books(), owner, place, fresh, site)
}

inline fn Ledger.keep_site(edit self, text: Str, may_pause: Bool = false) -> Site {
  proved require @is_valid()
  claim @is_valid() and identical(self, Ledger { ..old self, sites: @sites })
  claim @sites.glossary().means(result, site_of(text))

  site = @sites.add(text, may_pause)
  proof new_site_keeps_sound((old self).books(), @books())
  site
}

inline fn Ledger.remove(edit self, room: u32, child: Child, site: Site) {
  spec was = (old self).books()
  proved require @rooms.get(room) is some(outer) and outer.children.has(child)
  proved require @graveyard.is_valid() and was.epitaphs.get(child.number) is none
  claim Books { ..@books(), epitaphs: was.epitaphs }.has_edited(was, room, child.number)
    and @books().kid(room, child.number) is none
  claim @graveyard.is_valid()
    and @books().has_buried(was, child.number, Epitaph { carved: child.site, freed: site })

  Child { number, span, allocator, .. } = child
  epitaph = Epitaph { carved: child.site, freed: site }
  @rooms[room].children.remove(child)
  @graveyard.add(Grave { number, size: span.size, ended_at: @last_number, allocator, epitaph })
  proof edits_one_room(old @rooms, @rooms, room)
}

fn Ledger.room_of(self, allocator: Place) -> u32 {
  claim result == @books().room_for(allocator.child.allocator)

  @tenancies[allocator.child.allocator].room
}

// That the lists of vacancies are right isn't proved, so what comes off them is checked.
fn Ledger.unused_id(edit self) -> u32 {
  spec books = (old self).books()
  claim identical(self, Ledger { ..old self, vacant_tenancies: @vacant_tenancies }) and result != 0
  claim not (books.is_open(books.room_for(result))
    and books.view(books.room_for(result)).owner.id == result)
  proved require @is_valid()

  id = @vacant_tenancies.pop() else u32(@tenancies.size)
  room = @rooms[@tenancies.get(id)?.room else outermost]
  if id == nobody.id or (room.state == :open and room.owner.id == id) {
    panic("a vacant tenancy isn't in use")
  }

  id
}

fn Ledger.open_room(edit self, owner: Allocator, place: Place) -> u32 {
  spec was = (old self).books()
  claim identical(@books(), Books { ..was, rooms: @rooms })
    and @books().has_opened(was, result, owner, place)
  claim @books().has_views_but(was, result, no_room)
    and @books().has_kids_but(was, no_room, 0, result)
  claim @rooms.size >= old @rooms.size
    and every id in 0..old @rooms.size { id == result or identical(@rooms[id], (old @rooms)[id]) }

  depth = if place.room == outermost { 0 } else { @rooms[place.room].depth + 1 }
  room = Room {
    span: place.span,
    as_of: @doubts.clock,
    offset: place.child.span.start,
    depth,
    owner,
    opened_at: @last_number,
  }

  id = @vacant_rooms.pop() else u32(@rooms.size)
  if id == @rooms.size {
    @rooms.push(room)
  } else {
    replace(edit @rooms[id], room).confirm_unused()
  }

  proof edits_one_room(old @rooms, @rooms, id)
  id
}

fn Room.confirm_unused(self) {
  claim @state != :open and @next_to_settle is none

  if @state == :open or @next_to_settle is not none {
    panic("a retired room is closed, and has told its children")
  }
}

fn Ledger.close_room(edit self, room: u32, state: State, span: Span, site: Site = no_site) {
  spec was = (old self).books()
  proved require state != :open and was.is_queued()
  claim @books().has_closed(was, room, state, span) and @books().has_only_queued(was, room)
  claim @books().view(room).reset_site == site

  @rooms[room].state = state
  @rooms[room].children.unpin()
  @rooms[room].closed_at = @last_number
  @rooms[room].reset_site = site
  proof edits_one_room(old @rooms, @rooms, room)
  @unsettle(room, span)
}

// Returns none if the piece was freed, or if the room has been reused since.
fn Room.find(self, piece: Piece) -> Child? { @children.find(piece.number, piece.index) }

inline fn Room.suspect(self) -> Suspect {
  Suspect { span: @span, as_of: @as_of, number: @owner.piece.number }
}

fn Place.offsets(self, bytes: Span) -> Span { Span { ..bytes, start: bytes.start - @span.start } }

fn place_of(child: Child, room: u32, room_start: u64) -> Place {
  Place { room, child, span: Span { ..child.span, start: room_start + child.span.start } }
}
