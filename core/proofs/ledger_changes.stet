// A lemma for each way that the ledger changes. Its `require` lines say what the code did, and it
// claims that the books are still sound.

part of ledger

spec fn Books.has_kids_of(self, was: Books) -> Bool {
  every room: Int {
    every number: Int { @kid(room, number) == was.kid(room, number) }
  }
}

spec fn Books.has_kids_but(self, was: Books, room: Int, number: Int, emptied: Int) -> Bool {
  every r: Int {
    every n: Int {
      (r == room and n == number and r != no_room)
        or @kid(r, n) == if r == emptied { none } else { was.kid(r, n) }
    }
  }
}

// A room that isn't to be named.
const no_room = -1

spec fn Books.has_views_but(self, was: Books, first: Int, second: Int) -> Bool {
  every room: Int {
    (room != no_room and (room == first or room == second)) or @view(room) == was.view(room)
  }
}

spec fn Books.has_tenants_but(self, was: Books, changed: Int) -> Bool {
  every id: Int {
    (id == changed and id >= 0) or @room_for(id) == was.room_for(id)
  }
}

spec fn Books.has_sites_of(self, was: Books) -> Bool {
  identical(@sites, was.sites) and identical(@epitaphs, was.epitaphs)
}

spec fn Books.has_buried(self, was: Books, number: Int, epitaph: Epitaph) -> Bool {
  identical(@epitaphs, was.epitaphs.with_entry(number, epitaph))
}

// Whether a room has changed only in its pin, which is gone, as it was, or at `start`.
spec fn Books.is_repinned(self, was: Books, room: Int, start: Int) -> Bool {
  pin = @view(room).pin
  @view(room) == View { ..was.view(room), pin }
    and (pin is none or pin == was.view(room).pin or pin == start)
}

// Whether a room will pass its news on to all of its allocators.
spec fn Books.has_queued(self, was: Books, room: Int) -> Bool {
  view = @view(room)
  @is_queued()
    and (view.pin is none or (view.state == :open and view.pin == view.span.start))
    and if view.next is none { was.has_no_allocators(room) } else { view.next == 0 }
}

// Whether there's a doubt about any rooms inside one that was at `span`.
spec fn Books.has_doubted(self, was: Books, room: Int, span: Span) -> Bool {
  @doubts.follows(was.doubts)
    and (@view(room).next is none
      or span.size == 0
      or @doubts.cover_all_in(span, was.owner(room), was.doubts.last_serial))
}

// Whether all that has changed is one room's view, and what's waiting.
spec fn Books.has_only_queued(self, was: Books, room: Int) -> Bool {
  @has_kids_of(was) and @has_views_but(was, room, no_room) and identical(self, Books {
    ..was,
    rooms: @rooms,
    to_settle: @to_settle,
    next_upkeep: @next_upkeep,
  })
}

// Whether all that has changed is one room's view.
spec fn Books.has_restated(self, was: Books, room: Int, view: View) -> Bool {
  @view(room) == view
    and @has_kids_of(was)
    and @has_views_but(was, room, no_room)
    and identical(self, Books { ..was, rooms: @rooms })
}

// Whether all that has changed is one child, and its room's pin.
spec fn Books.has_edited(self, was: Books, room: Int, number: Int) -> Bool {
  @has_kids_but(was, room, number, no_room)
    and @has_views_but(was, room, no_room)
    and @is_repinned(was, room, was.true_start(room))
    and identical(self, Books { ..was, rooms: @rooms })
}

proof fn edits_one_room(was: [Room], now: [Room], id: Int) {
  require 0 <= id < now.size and now.size == max(was.size, id + 1) and id <= was.size
  require every other in 0..was.size { other == id or identical(now[other], was[other]) }
  claim every other: Int { other == id or view_of(now, other) == view_of(was, other) }
  claim every other: Int {
    every number: Int {
      other == id or kid_in(now, other, number) == kid_in(was, other, number)
    }
  }

  claim view_of(now, id) == now[id].view()
    and every number: Int { kid_in(now, id, number) == now[id].children.kid(number) }
  claim if was.get(id) is some(room) {
    view_of(was, id) == room.view()
      and every number: Int { kid_in(was, id, number) == room.children.kid(number) }
  } else {
    view_of(was, id).state == :ended and view_of(was, id).next is none
  }
}

spec fn Books.has_closed(self, was: Books, room: Int, state: State) -> Bool {
  @view(room) == View {
    ..was.view(room),
    state,
    reset_site: @view(room).reset_site,
    next: @view(room).next,
    pin: none,
  } and @has_queued(was, room)
}

spec fn Books.has_opened(self, was: Books, room: Int, owner: Allocator, place: Place) -> Bool {
  room >= 0
    and not was.is_open(room)
    and was.view(room).next is none
    and @view(room) == View {
      state: :open,
      span: place.span,
      doubts_seen: was.doubts.last_serial,
      offset: place.child.span.start,
      owner,
      opened_at: was.last_number,
      next: none,
      pin: none,
    }
}

spec fn Books.is_at(self, number: Int, place: Place) -> Bool {
  entry = @model.get(number)
  entry.is_live
    and entry.is_at(place.span)
    and place.child.span.start == entry.start - @model.get(entry.parent).start
}

proof fn new_site_keeps_sound(was: Books, now: Books) {
  require was.is_sound() and identical(now, Books { ..was, sites: now.sites })
  require now.sites.follows(was.sites)
  claim now.is_sound()

  prove now.has_true_sites()
  prove now.has_true_epitaphs()
}

proof fn carve_keeps_sound(
  was: Books,
  now: Books,
  parent: Int,
  piece: Piece,
  span: Span,
  site: Str,
) {
  spec start = was.model.get(parent).start

  require was.is_sound()
    and was.model.get(parent).allocator is not none
    and was.model.has_room(parent, span.start, span.size)
  require piece.room == was.room_of(parent) and piece.number == was.last_number + 1
  require piece.is_from(was.model.id)
  require identical(now, Books {
    ..was,
    rooms: now.rooms,
    last_number: piece.number,
    model: was.model.carved(piece, parent, span.start, span.size, site),
  })

  require now.has_views_but(was, piece.room, no_room) and now.is_repinned(was, piece.room, start)
  require now.has_kids_but(was, piece.room, piece.number, no_room)
  require now.kid(piece.room, piece.number) is some(kid)
    and kid == new_kid(kid.span, kid.site, piece.index)
    and kid.span.start == span.start - start
    and kid.span.size == span.size
    and was.sites.means(kid.site, site_of(site))

  claim now.is_sound()

  room_has_children(was, parent)
  carve_keeps_nested(was.model, piece, parent, span.start, span.size, site)
  prove now.has_a_root()
  prove now.has_every_piece()
  prove now.has_only_pieces()
  prove now.links_outward()
  prove now.links_inward()
  prove now.remembers_parents()
  prove now.will_catch_up()
  prove now.doubts_wrong_spans()
  prove now.is_queued()
  prove now.has_true_sites()
  prove now.has_true_epitaphs()
}

proof fn allocator_keeps_sound(was: Books, now: Books, made: Allocator, place: Place, room: Int) {
  spec number = made.piece.number
  spec outer = made.piece.room

  require was.is_sound()
    and was.model.made(made.piece)
    and was.is_at(number, place)
    and was.model.get(number).allocator is none
  require made.id != 0
    and not (was.is_open(was.room_for(made.id))
      and was.view(was.room_for(made.id)).owner.id == made.id)
  require identical(now, Books {
    ..was,
    rooms: now.rooms,
    tenancies: now.tenancies,
    model: was.model.with_allocator(made),
    untold: was.untold.with_flag(was.model, number, false),
  })

  require now.has_opened(was, room, made, place)
    and now.room_for(made.id) == room
    and now.has_tenants_but(was, made.id)
  require now.has_views_but(was, outer, room) and now.is_repinned(was, outer, was.true_start(outer))
  require now.has_kids_but(was, outer, number, room)
  require was.kid(outer, number) is some(block)
    and now.kid(outer, number) is some(kid)
    and kid == Kid { ..block, allocator: made.id, seat: kid.seat }

  claim now.is_sound()

  allocator_keeps_nested(was.model, made)
  unused_room_is_empty(was, room)
  prove now.has_a_root()
  prove now.has_every_piece()
  prove now.has_only_pieces()
  prove now.links_outward()
  prove now.links_inward()
  prove now.remembers_parents()
  prove now.will_catch_up()
  prove now.doubts_wrong_spans()
  prove now.is_queued()
  prove now.has_true_sites()
  prove now.has_true_epitaphs()
}

// No open room is inside a closed one that has told its children.
proof fn unused_room_is_empty(books: Books, unused: Int) {
  require books.is_sound() and not books.is_open(unused) and books.view(unused).next is none
  claim every room: Int {
    if books.is_open(room) { books.outer(room) != unused }
  }
}

// The rooms inside a piece are those of its allocators, and the rooms inside those.
proof fn rooms_are_nested(books: Books, number: Int) {
  spec own = books.room_of(number)
  spec entry = books.model.get(number)

  require books.is_sound() and entry.is_live

  claim every room: Int {
    if books.is_open(room) and books.model.is_inside(books.owner(room), number) {
      entry.allocator is not none
        and not books.has_no_allocators(own)
        and (books.outer(room) == own
          or (books.is_open(books.outer(room))
            and books.model.is_inside(books.owner(books.outer(room)), number)))
    }
  }

  all_is_in_children(books.model, number)
  inside_means_descendant(books.model, number)
  if entry.allocator is not none { room_has_children(books, number) }
}

proof fn reshape_keeps_sound(was: Books, now: Books, number: Int, to: Span) {
  spec entry = was.model.get(number)
  spec outer = entry.piece.room
  spec room = if entry.allocator is none { no_room } else { was.room_of(number) }
  spec start = was.model.get(entry.parent).start
  spec is_news = entry.allocator is not none and to.start != entry.start

  require was.is_sound() and was.model.may_reshape(entry.parent, number, to.start, to.size)
  require now.model == was.model.reshaped(number, to.start, to.size)
    and now.last_number == was.last_number
    and now.has_sites_of(was)
    and identical(now.tenancies, was.tenancies)
  require now.untold
    == if is_news { was.untold.with_all_inside(was.model, number) } else { was.untold }
  require now.has_views_but(was, outer, room)
    and now.is_repinned(was, outer, start)
    and now.has_kids_but(was, outer, number, no_room)
  require was.kid(outer, number) is some(before)
    and now.kid(outer, number) is some(kid)
    and kid == Kid { ..before, span: kid.span }
    and kid.span.start == to.start - start
    and kid.span.size == to.size
  require if entry.allocator is not none {
    view = now.view(room)
    view == View {
      ..was.view(room),
      span: to,
      doubts_seen: was.doubts.last_serial,
      offset: view.offset,
      next: view.next,
      pin: view.pin,
    } and view.offset == to.start - start
  }

  require if is_news {
    now.has_queued(was, room)
      and any span: Span { entry.is_at(span) and now.has_doubted(was, room, span) }
  } else {
    now.is_queued()
      and identical(now.doubts, was.doubts)
      and now.view(room).next == was.view(room).next
      and (entry.allocator is none or now.view(room).pin is none or now.view(room).pin == to.start)
  }

  claim now.is_sound()

  if entry.allocator is not none { room_has_children(was, number) }
  reshape_keeps_nested(was.model, entry.parent, number, to.start, to.size)
  inside_means_descendant(was.model, number)
  rooms_are_nested(was, number)
  prove now.has_a_root()
  prove now.has_every_piece()
  prove now.has_only_pieces()
  prove now.links_outward()
  prove now.links_inward()
  prove now.remembers_parents()
  prove now.will_catch_up()
  prove now.doubts_wrong_spans()
  prove now.is_queued()
  prove now.has_true_sites()
  prove now.has_true_epitaphs()
}

proof fn free_keeps_sound(was: Books, now: Books, number: Int, span: Span, site: Str) {
  spec entry = was.model.get(number)
  spec outer = entry.piece.room
  spec room = if entry.allocator is none { no_room } else { was.room_of(number) }

  require was.is_sound()
    and entry.is_live
    and number != 0
    and (entry.allocator is none or entry.is_at(span))
  require now.model == was.model.ended(number, is_freed: true, site)
    and identical(now.sites, was.sites)
    and now.last_number == was.last_number
    and identical(now.tenancies, was.tenancies)
    and now.untold == was.untold
  require now.has_views_but(was, outer, room) and now.is_repinned(was, outer, was.true_start(outer))
  require now.has_kids_but(was, outer, number, no_room) and now.kid(outer, number) is none
  require now.epitaphs.get(number) is some(epitaph)
    and now.has_buried(was, number, epitaph)
    and was.kid(outer, number)?.site == epitaph.carved
    and was.sites.means(epitaph.freed, site_of(site))
  require if entry.allocator is none {
    now.is_queued() and identical(now.doubts, was.doubts)
  } else {
    now.has_closed(was, room, :ended) and now.has_doubted(was, room, span)
  }

  claim now.is_sound()

  if entry.allocator is not none { room_has_children(was, number) }
  ending_keeps_nested(was.model, number, true, site)
  inside_means_descendant(was.model, number)
  rooms_are_nested(was, number)
  prove now.has_a_root()
  prove now.has_every_piece()
  prove now.has_only_pieces()
  prove now.links_outward()
  prove now.links_inward()
  prove now.remembers_parents()
  prove now.will_catch_up()
  prove now.doubts_wrong_spans()
  prove now.is_queued()
  prove now.has_true_sites()
  prove now.has_true_epitaphs()
}

proof fn reset_keeps_sound(
  was: Books,
  now: Books,
  owner: Allocator,
  place: Place,
  fresh: Int,
  site: Str,
) {
  spec number = owner.piece.number
  spec room = was.room_of(number)

  require was.is_sound() and was.model.made_allocator(owner) and was.is_at(number, place)
  require now.model == was.model.ended(number, is_freed: false, site)
    and now.has_sites_of(was)
    and was.sites.means(now.view(room).reset_site, site_of(site))
    and now.last_number == was.last_number
    and now.untold == was.untold
  require now.has_closed(was, room, :reset) and now.has_doubted(was, room, place.span)
  require now.has_opened(was, fresh, owner, place)
  require now.room_for(owner.id) == fresh and now.has_tenants_but(was, owner.id)
  require now.has_views_but(was, room, fresh) and now.has_kids_but(was, no_room, 0, fresh)

  claim now.is_sound()

  room_has_children(was, number)
  ending_keeps_nested(was.model, number, false, site)
  inside_means_descendant(was.model, number)
  rooms_are_nested(was, number)
  unused_room_is_empty(was, fresh)
  prove now.has_a_root()
  prove now.has_every_piece()
  prove now.has_only_pieces()
  prove now.links_outward()
  prove now.links_inward()
  prove now.remembers_parents()
  prove now.will_catch_up()
  prove now.doubts_wrong_spans()
  prove now.is_queued()
  prove now.has_true_sites()
  prove now.has_true_epitaphs()
}

// Whether a room's next child to settle is the allocator with this number.
spec fn Books.is_next(self, room: Int, number: Int) -> Bool {
  @kid(room, number) is some(next)
    and next.allocator != 0
    and @view(room).next == next.seat
    and every other: Int {
      if @kid(room, other) is some(kid) and kid.allocator != 0 and other != number {
        kid.seat != next.seat
      }
    }
}

proof fn telling_keeps_sound(was: Books, now: Books, outer: Int, number: Int, room: Int) {
  spec view = now.view(room)

  require was.is_sound()
    and was.is_next(outer, number)
    and room == was.room_for(was.kid(outer, number)?.allocator else 0)
  require now.model == was.model
    and now.has_sites_of(was)
    and now.last_number == was.last_number
    and identical(now.tenancies, was.tenancies)
  require now.untold == was.untold.with_flag(was.model, number, was.is_behind(outer))
  require now.has_kids_of(was) and now.has_views_but(was, outer, room)
  require now.view(outer) == View { ..was.view(outer), next: (was.view(outer).next else 0) + 1 }
  require now.has_queued(was, room) and identical(now.doubts, was.doubts)
  require if was.is_open(outer) {
    view == View {
      ..was.view(room),
      span: view.span,
      doubts_seen: view.doubts_seen,
      next: view.next,
      pin: view.pin,
    }
      and (view.doubts_seen == was.view(outer).doubts_seen
        or (view.doubts_seen == was.doubts.last_serial and was.is_right(outer)))
      and view.span.size == was.view(room).span.size
      and view.span.start == was.view(outer).span.start + view.offset
  } else {
    now.has_closed(was, room, :ended)
  }

  claim now.is_sound()

  next_is_linked(was, outer, number)
  doubt_is_passed_on(was.doubts, was.suspect(outer), now.suspect(room))
  prove now.has_a_root()
  prove now.has_every_piece()
  prove now.has_only_pieces()
  prove now.links_outward()
  prove now.links_inward()
  prove now.remembers_parents()
  prove now.will_catch_up()
  prove now.doubts_wrong_spans()
  prove now.has_true_sites()
}

proof fn next_is_linked(books: Books, outer: Int, number: Int) {
  spec room = books.room_for(books.kid(outer, number)?.allocator else 0)

  require books.is_sound() and books.is_next(outer, number)

  claim books.is_open(room) and books.owner(room) == number and books.outer(room) == outer
  claim room != outer
    and room != outermost
    and outer != outermost
    and not books.to_settle.is_empty()
  claim books.kid(outer, number)?.span.start == books.view(room).offset
  claim books.model.is_live(number) == books.is_current(outer)
}

// A room may skip any children that aren't allocators.
proof fn skipping_keeps_sound(was: Books, now: Books, room: Int) {
  require was.is_sound()
    and now.is_queued()
    and identical(now, Books { ..was, rooms: now.rooms, to_settle: now.to_settle })
  require now.has_kids_of(was) and now.has_views_but(was, room, no_room)
  require was.view(room).next is not none
    and now.view(room) == View { ..was.view(room), next: now.view(room).next }
  require every number: Int {
    if was.kid(room, number) is some(kid) and kid.allocator != 0 {
      now.is_yet_to_tell(room, kid) == was.is_yet_to_tell(room, kid)
    }
  }

  claim now.is_sound()

  prove now.has_a_root()
  prove now.has_only_pieces()
  prove now.links_outward()
  prove now.links_inward()
  prove now.will_catch_up()
  prove now.doubts_wrong_spans()
  prove now.has_true_sites()
  prove now.has_true_epitaphs()
}

proof fn vacating_keeps_sound(was: Books, now: Books, room: Int) {
  require was.is_sound() and not was.is_open(room) and was.view(room).next is none
  require identical(now, Books { ..was, rooms: now.rooms, tenancies: now.tenancies })
    and now.has_tenants_but(was, no_room)
  require now.has_kids_but(was, no_room, 0, room) and now.has_views_but(was, no_room, no_room)
  claim now.is_sound()

  unused_room_is_empty(was, room)
  prove now.has_a_root()
  prove now.has_every_piece()
  prove now.has_only_pieces()
  prove now.links_outward()
  prove now.links_inward()
  prove now.remembers_parents()
  prove now.will_catch_up()
  prove now.doubts_wrong_spans()
  prove now.is_queued()
  prove now.has_true_sites()
  prove now.has_true_epitaphs()
}

proof fn settled_is_sound(books: Books, doubts: Doubts) {
  require books.is_sound()
    and books.to_settle.is_empty()
    and doubts.last_serial == books.doubts.last_serial
  claim Books { ..books, doubts }.is_sound()

  prove every room: Int { not books.is_behind(room) } by { catches_up(books, room) }
}

proof fn new_is_sound(now: Books) {
  spec root = View {
    state: :open,
    span: all_bytes,
    offset: 0,
    owner: nobody,
    opened_at: -1,
    next: none,
    pin: none,
  }

  require now.model == Model.new(now.model.id)
    and now.last_number == 0
    and now.to_settle.is_empty()
    and not now.untold.has(0)
    and now.doubts.last_serial == 0
  require every number: Int { now.epitaphs.get(number) is none }
  require now.rooms.size == 2
    and now.view(0) == root
    and now.view(1) == View { ..root, owner: address_space, opened_at: 0 }
  require now.room_for(address_space.id) == 1
  require every room: Int {
    every number: Int {
      (now.kid(room, number) is not none) == (room == 0 and number == 0)
    }
  }

  require now.kid(0, 0) is some(kid)
    and kid == Kid {
      span: all_bytes,
      site: no_site,
      allocator: address_space.id,
      first_index: 0,
      seat: kid.seat,
    }

  claim now.is_sound()

  new_is_nested(now.model.id)
}
