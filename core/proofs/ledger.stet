// What's always true of the ledger: how its rooms stand for its model, even those that haven't yet
// been told of a reset, a free or a move. proofs/ledger_changes.stet shows that each change keeps
// it true.

part of ledger

// The parts of a ledger that the rules depend on.
spec data Books {
  rooms: List<Room>,
  tenancies: List<Tenancy>,
  sites: Glossary,
  epitaphs: SpecMap<Int, Epitaph>,
  model: Model,
  untold: Untold,
  doubts: Doubts,
  to_settle: List<u32>,
  last_number: Int,
  next_upkeep: Int,
}

spec fn Ledger.books(self) -> Books {
  Books {
    rooms: @rooms,
    tenancies: @tenancies,
    sites: @sites.glossary(),
    epitaphs: @graveyard.written,
    model: @model,
    untold: @untold,
    doubts: @doubts,
    to_settle: @to_settle.items(),
    last_number: @last_number,
    next_upkeep: @next_upkeep,
  }
}

pub spec fn Ledger.is_valid(self) -> Bool {
  @books().is_sound() and @model.id == @id and @graveyard.is_valid()
}

pub spec fn Piece.is_from(self, ledger_id: Int) -> Bool { @ledger_id == ledger_id }

// Whether a place is true of a live piece, though its record may have moved since.
pub spec fn Ledger.describes(self, place: Place) -> Bool {
  entry = @model.get(place.child.number)
  entry.is_live
    and entry.is_at(place.span)
    and place.room == entry.piece.room
    and place.child.allocator == id_of(entry)
    and place.child.span.start == entry.start - @model.get(entry.parent).start
    and (entry.allocator is none) == (place.child.allocator == 0)
}

pub spec fn Ledger.is_place(self, place: Place) -> Bool {
  @describes(place) and @rooms.get(place.room) is some(room) and room.children.has(place.child)
}

spec fn id_of(entry: Entry) -> u32 { entry.allocator?.id else 0 }

// The numbers of the pieces whose rooms have yet to be told that something around them has moved.
spec data Untold { flags: List<Bool> }

spec fn Untold.has(self, number: Int) -> Bool {
  opaque
  @flags.get(number) else false
}

spec fn Untold.with_flag(self, model: Model, number: Int, flag: Bool) -> Untold {
  opaque

  claim every i: Int {
    if 0 <= i < model.entries.size {
      result.has(i) == if i == number { flag } else { @has(i) }
    }
  }

  Untold {
    flags: range_list(0, model.entries.size).map(i => if i == number { flag } else { @has(i) }),
  }
}

spec fn Untold.with_all_inside(self, model: Model, number: Int) -> Untold {
  opaque

  claim every i: Int {
    if 0 <= i < model.entries.size { result.has(i) == (@has(i) or model.is_inside(i, number)) }
  }

  Untold {
    flags: range_list(0, model.entries.size).map(i => @has(i) or model.is_inside(i, number)),
  }
}

// A room, apart from its children. One that doesn't exist counts as ended and empty.
spec data View {
  state: State,
  span: Span,
  doubts_seen: Int = 0,
  offset: u64,
  owner: Allocator,
  opened_at: Int,
  reset_site: Site = no_site,
  next: Int?,
  pin: Int?,
}

spec fn view_of(rooms: [Room], id: Int) -> View {
  opaque

  rooms.get(id)?.view() else View {
    state: :ended,
    span: Span { start: 0, size: 0 },
    offset: 0,
    owner: nobody,
    opened_at: 0,
    next: none,
    pin: none,
  }
}

spec fn Room.view(self) -> View {
  Room { state, span, doubts_seen, offset, owner, opened_at, reset_site, .. } = self
  View {
    state,
    span,
    doubts_seen,
    offset,
    owner,
    opened_at,
    reset_site,
    next: @next_to_settle,
    pin: @children.slots.pinned_at(),
  }
}

spec fn kid_in(rooms: [Room], id: Int, number: Int) -> Kid? {
  opaque

  claim if id < 0 { result is none }

  (try rooms.get(id)).children.kid(number)
}

spec fn tenant_of(tenancies: [Tenancy], id: Int) -> Int {
  opaque
  tenancies.get(id)?.room else outermost
}

spec fn Books.view(self, room: Int) -> View { view_of(@rooms, room) }

spec fn Books.kid(self, room: Int, number: Int) -> Kid? { kid_in(@rooms, room, number) }

spec fn Books.room_for(self, id: Int) -> Int { tenant_of(@tenancies, id) }

spec fn Books.room_of(self, number: Int) -> Int { @room_for(id_of(@model.get(number))) }

spec fn Books.owner(self, room: Int) -> Int { @view(room).owner.piece.number }

spec fn Books.outer(self, room: Int) -> Int { @view(room).owner.piece.room }

spec fn Books.suspect(self, room: Int) -> Suspect {
  Suspect { span: @view(room).span, doubts_seen: @view(room).doubts_seen, number: @owner(room) }
}

spec fn Books.is_open(self, room: Int) -> Bool { @view(room).state == :open }

// Whether a room's children are live.
spec fn Books.is_current(self, room: Int) -> Bool {
  @is_open(room) and (room == outermost or @model.is_live(@owner(room)))
}

spec fn Books.true_start(self, room: Int) -> Int { @model.get(@owner(room)).start }

spec fn Books.is_right(self, room: Int) -> Bool {
  @is_current(room) and @view(room).span.start == @true_start(room)
}

spec fn Books.is_pinned_right(self, room: Int) -> Bool {
  @view(room).pin is none or @view(room).pin == @true_start(room)
}

// Whether a room is right, and has an address.
spec fn Books.is_around(self, room: Int, address: Int) -> Bool {
  @is_right(room)
    and @rooms.get(room) is some(own)
    and own.span.start == @true_start(room)
    and (room == outermost or @model.get(@owner(room)).overlaps(address, 1))
}

spec fn Books.is_behind(self, room: Int) -> Bool {
  @is_open(room)
    and room != outermost
    and (not @model.is_live(@owner(room)) or @untold.has(@owner(room)))
}

spec fn Books.is_yet_to_tell(self, room: Int, kid: Kid) -> Bool {
  @view(room).next is some(next) and next <= kid.seat
}

spec fn Books.has_no_allocators(self, room: Int) -> Bool {
  every number: Int {
    if @kid(room, number) is some(kid) { kid.allocator == 0 }
  }
}

spec fn Books.is_sound(self) -> Bool {
  @model.is_nested()
    and @has_a_root()
    and @has_every_piece()
    and @has_only_pieces()
    and @links_outward()
    and @links_inward()
    and @remembers_parents()
    and @will_catch_up()
    and @doubts_wrong_spans()
    and @is_queued()
    and @has_true_sites()
    and @has_true_epitaphs()
}

spec fn Books.has_a_root(self) -> Bool {
  @model.entries.size == @last_number + 1
    and (every room: Int { @view(room).opened_at <= @last_number })
    and @view(outermost) == View {
      state: :open,
      span: all_bytes,
      offset: 0,
      owner: nobody,
      opened_at: -1,
      next: none,
      pin: none,
    }
}

spec fn Books.has_every_piece(self) -> Bool {
  every number: Int {
    entry = @model.get(number)
    if entry.is_live {
      @is_current(entry.piece.room)
        and @owner(entry.piece.room) == entry.parent
        and @kid(entry.piece.room, number) is some(kid)
        and kid.span.start == entry.start - @model.get(entry.parent).start
        and kid.span.size == entry.size
        and kid.first_index == entry.piece.index
        and kid.allocator == id_of(entry)
        and (entry.allocator is none) == (kid.allocator == 0)
    }
  }
}

spec fn Books.has_only_pieces(self) -> Bool {
  every room: Int {
    every number: Int {
      if @kid(room, number) is some(kid) {
        @view(room).opened_at < number
          and 0 <= number <= @last_number
          and @model.get(number).piece.room == room
          and (not @is_current(room) or @model.is_live(number))
          and kid.span.start + max(kid.span.size, 1) <= @view(room).span.size
      }
    }
  }
}

spec fn Books.links_outward(self) -> Bool {
  every room: Int {
    view = @view(room)
    if view.state == :open and room != outermost {
      @model.made_allocator(view.owner)
        and view.owner.id != 0
        and @room_for(view.owner.id) == room
        and @kid(@outer(room), @owner(room)) is some(kid)
        and kid.allocator == view.owner.id
        and kid.span == Span { start: view.offset, size: view.span.size }
    }
  }
}

spec fn Books.links_inward(self) -> Bool {
  every room: Int {
    every number: Int {
      if @kid(room, number) is some(kid)
          and kid.allocator != 0
          and (@is_open(room) or @is_yet_to_tell(room, kid)) {
        @is_open(@room_for(kid.allocator)) and @owner(@room_for(kid.allocator)) == number
      }
    }
  }
}

// A dead piece's room names its parent until it's reused.
spec fn Books.remembers_parents(self) -> Bool {
  (every number in 0..@model.entries.size {
    entry = @model.get(number)
    view = @view(entry.piece.room)
    if number > view.opened_at { view.owner.piece == @model.get(entry.parent).piece }
  })
    and every room: Int {
      if @view(room).state == :ended {
        @owner(room) <= @last_number and not @model.is_live(@owner(room))
      }
    }
}

// A piece that's still in its room was ended by that room's reset, or else along with its parent.
spec fn Books.has_true_sites(self) -> Bool {
  opaque

  every room: Int {
    every number: Int {
      entry = @model.get(number)
      if @kid(room, number) is some(kid) {
        @sites.means(kid.site, entry.site)
          and if @view(room).state == :reset {
            @sites.means(@view(room).reset_site, entry.ending_site)
          } else {
            entry.ending_site == @model.get(entry.parent).ending_site
          }
      }
    }
  }
}

spec fn Books.has_true_epitaphs(self) -> Bool {
  opaque

  every number: Int {
    entry = @model.get(number)
    if @epitaphs.get(number) is some(epitaph) {
      number <= @last_number
        and not entry.is_live
        and @sites.means(epitaph.carved, entry.site)
        and @sites.means(epitaph.freed, entry.ending_site)
    }
  }
}

// A room that's behind is waiting to be told, or is inside another that's behind.
spec fn Books.will_catch_up(self) -> Bool {
  every room: Int {
    if @is_behind(room) {
      @is_behind(@outer(room))
        or (@kid(@outer(room), @owner(room)) is some(kid) and @is_yet_to_tell(@outer(room), kid))
    } else if @is_open(room) {
      @is_right(room) and @is_pinned_right(room)
    } else {
      @view(room).pin is none
    }
  }
}

spec fn Books.doubts_wrong_spans(self) -> Bool {
  every room: Int {
    @view(room).doubts_seen <= @doubts.last_serial
      and if @is_open(room) and not (@is_right(room) and @is_pinned_right(room)) {
        @doubts.cover(@suspect(room))
      }
  }
}

spec fn Books.is_queued(self) -> Bool {
  (every room: Int {
    if @view(room).next is some(next) {
      next >= 0 and any id in @to_settle { id == room }
    }
  })
    and @last_number >= 0
    and (@to_settle.is_empty() or @next_upkeep <= @last_number)
}

// Each live allocator has one open room, which has just its children.
proof fn room_has_children(books: Books, parent: Int) {
  spec room = books.room_of(parent)

  require books.is_sound()
    and books.model.is_live(parent)
    and books.model.get(parent).allocator is not none

  claim books.is_current(room)
    and room != outermost
    and books.model.get(parent).allocator == books.view(room).owner
  claim books.owner(room) == parent and books.view(room).span.size == books.model.get(parent).size
  claim every other: Int {
    if books.is_open(other) and books.owner(other) == parent { other == room }
  }

  claim every number: Int {
    books.model.is_child(number, parent) == (books.kid(room, number) is not none)
  }

  claim every number: Int {
    if books.model.is_child(number, parent) { books.model.get(number).piece.room == room }
  }
}

// So that room's tally is the allocator's.
proof fn room_has_tally(ledger: Ledger, parent: Int) {
  spec model = ledger.model
  spec id = ledger.books().room_of(parent)

  require ledger.is_valid() and model.is_live(parent) and model.get(parent).allocator is not none

  claim ledger.rooms.get(id) is some(room) and model.is_tally(room.children.tally(), parent)

  room_has_children(ledger.books(), parent)
  shows_room(ledger, id)
  spec children = ledger.rooms[id].children
  prove every number: Int {
    model.is_child(number, parent) == (children.kid(number) is not none)
  }

  prove every number: Int {
    children.size_of(number)
      == if model.is_child(number, parent) { model.get(number).size } else { 0 }
  }

  tally_is_true(children, model.entries.size)
}

proof fn catches_up(books: Books, room: Int) {
  require books.is_sound() and books.to_settle.is_empty()
  decreases max(books.owner(room), 0)
  claim not books.is_behind(room)

  if books.is_behind(room) and books.is_behind(books.outer(room)) {
    catches_up(books, books.outer(room))
  }
}

// Whether the links so far lead from a piece to `next`, and the live ones have their offsets.
spec fn is_draft(model: Model, chain: [Owner], dead_count: Int, first: Int, next: Int) -> Bool {
  0 <= dead_count <= chain.size
    and (chain.first()?.piece.number else next) == first
    and every depth, owner in chain {
      entry = model.get(owner.piece.number)
      model.made(owner.piece)
        and owner.piece.number != 0
        and owner.site == entry.site
        and entry.parent == (chain.get(depth + 1)?.piece.number else next)
        and entry.is_live == (depth >= dead_count and model.is_live(next))
        and if entry.is_live {
          owner.size == entry.size
            and owner.start is some(offset)
            and offset == entry.start - model.get(entry.parent).start
        }
    }
}

proof fn shows_room(ledger: Ledger, id: Int) {
  spec view = ledger.books().view(id)
  claim if ledger.rooms.get(id) is some(room) {
    view == room.view()
      and every number: Int { ledger.books().kid(id, number) == room.children.kid(number) }
  } else {
    view.state == :ended
  }
}

proof fn child_is_place(ledger: Ledger, place: Place) {
  spec books = ledger.books()

  require ledger.is_valid() and books.is_current(place.room)
  require ledger.rooms.get(place.room) is some(room) and room.children.has(place.child)
  require place.span.start == books.true_start(place.room) + place.child.span.start
    and place.span.size == place.child.span.size

  claim ledger.is_place(place)
    and ledger.model.get(place.child.number).parent == books.owner(place.room)

  shows_room(ledger, place.room)
  prove books.kid(place.room, place.child.number) is not none
}

// What a piece's room says about it, whether it's live or not.
proof fn climbs_one(books: Books, piece: Piece) {
  spec entry = books.model.get(piece.number)
  spec view = books.view(piece.room)
  spec is_cut = books.kid(piece.room, piece.number) is none or view.state == :reset

  require books.is_sound() and books.model.made(piece) and piece != address_space.piece

  claim piece.number != 0
  claim if entry.is_live {
    piece.number > view.opened_at
      and view.state == :open
      and books.kid(piece.room, piece.number) is some(kid)
      and kid.first_index == piece.index
      and kid.span.size == entry.size
      and kid.span.start == entry.start - books.model.get(entry.parent).start
  }

  claim if piece.number > view.opened_at {
    books.model.made(view.owner.piece)
      and view.owner.piece.number == entry.parent
      and entry.is_live == (not is_cut and books.model.is_live(entry.parent))
  }
}

// What the sites in a piece's record, its room and its grave mean.
proof fn shows_sites(books: Books, room: Int, number: Int) {
  spec entry = books.model.get(number)
  spec view = books.view(room)

  require books.is_sound()

  claim if books.kid(room, number) is some(kid) {
    books.sites.means(kid.site, entry.site)
      and if view.state == :reset {
        books.sites.means(view.reset_site, entry.ending_site)
      } else {
        entry.ending_site == books.model.get(entry.parent).ending_site
      }
  }

  claim if books.epitaphs.get(number) is some(epitaph) {
    not entry.is_live
      and books.sites.means(epitaph.carved, entry.site)
      and books.sites.means(epitaph.freed, entry.ending_site)
  }
}

// The records that the shortcuts read are of live blocks, if the room is current.
proof fn shows_blocks(ledger: Ledger, id: Int) {
  spec books = ledger.books()

  require ledger.is_valid()

  claim if ledger.rooms.get(id) is some(room)
      and not ledger.doubts.cover(room.suspect())
      and room.children.slots.pinned_at() is some(start) {
    books.is_current(id) and start == books.true_start(id)
  }

  claim if ledger.rooms.get(id) is some(room) and books.is_current(id) {
    (every i: Int {
      if room.children.slots.at(i) is some(block) { books.has_child(id, block) }
    })
      and every i: Int {
        if room.children.loose.at(i) is some(child) { books.has_child(id, child) }
      }
  }

  shows_room(ledger, id)
  if ledger.rooms.get(id) is some(room) { records_are_kids(room.children) }
}

spec fn Books.has_child(self, room: Int, child: Child) -> Bool {
  entry = @model.get(child.number)
  entry.is_live
    and entry.start == @true_start(room) + child.span.start
    and entry.size == child.span.size
    and (entry.allocator is none) == (child.allocator == 0)
    and child.allocator == id_of(entry)
}
