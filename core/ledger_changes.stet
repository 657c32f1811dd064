// The changes that nestcheck.stet asks for, once it has found that they're allowed.

part of ledger

pub fn Ledger.add(
  edit self,
  parent: Place,
  span: Span,
  site: Str,
  for_allocator: Bool = false,
) -> Piece {
  proved require @is_valid()
    and parent.is_allocator()
    and @describes(parent)
    and @model.has_room(parent.child.number, span.start, span.size)
  claim @is_valid() and result.number == (old @model).entries.size
  claim @model == (old @model).carved(result, parent.child.number, span.start, span.size, site)

  if @last_number >= @next_upkeep { @do_upkeep() }
  kept = @keep_carve_site(site)
  @reserve_for_resets()
  spec was = @books()
  room = @room_of(parent)
  proof room_has_children(was, parent.child.number)
  proof shows_room(self, room)
  if not for_allocator { @signpost_block(span, room) }
  (number, offsets) = (@last_number + 1, parent.offsets(span))
  edit children = @rooms[room].children
  index = if for_allocator {
    children.add_loose(number, offsets, kept)
  } else {
    children.add(number, offsets, kept)
  }

  children.pin(parent.span)
  piece = Piece { ledger_id: @id, room, index, number }
  @last_number = number
  @model = proof_only(@model.carved(piece, parent.child.number, span.start, span.size, site))
  proof edits_one_room(was.rooms, @rooms, room)
  proof carve_keeps_sound(was, @books(), parent.child.number, piece, span, site)
  piece
}

pub fn Ledger.make_allocator(edit self, place: Place, name: Str) -> Allocator {
  proved require @is_valid() and @is_place(place) and not place.is_allocator()
  claim @is_valid() and result.piece == (old @model).get(place.child.number).piece
  claim @model == (old @model).with_allocator(result)

  id = @unused_id()
  allocator = Allocator { piece: @piece(place), id }
  proof shows_room(self, place.room)
  room = @open_room(allocator, place)
  spec opened = @books()
  tenancy = Tenancy { name, room }
  if id == @tenancies.size { @tenancies.push(tenancy) } else { @tenancies[id] = tenancy }
  @rooms[place.room].children.make_allocator(place.child, id)
  @untold = proof_only(@untold.with_flag(@model, place.child.number, false))
  @model = proof_only(@model.with_allocator(allocator))
  proof edits_one_room(opened.rooms, @rooms, place.room)
  proof allocator_keeps_sound((old self).books(), @books(), allocator, place, room)
  @reserve_for_resets()
  allocator
}

// Gives a piece new bytes in the same parent.
pub fn Ledger.move(edit self, place: Place, to: Span) {
  spec number = place.child.number
  proved require @is_valid()
    and @is_place(place)
    and @model.may_reshape(@model.get(number).parent, number, to.start, to.size)
  claim @is_valid() and @model == (old @model).reshaped(number, to.start, to.size)

  spec was = @books()
  offset = @move_record(place, to)
  @model = proof_only(@model.reshaped(place.child.number, to.start, to.size))
  if not place.is_allocator() {
    proof reshape_keeps_sound(was, @books(), place.child.number, to)
    return @signpost_block(to, place.room)
  }

  room = @room_of(place)
  proof room_has_children(was, place.child.number)
  prove room != place.room and (was.has_no_allocators(room) or place.span.size > 0)
  @set_span(room, to, offset, doubts_seen: @doubts.last_serial)
  if to.start == place.span.start {
    proof reshape_keeps_sound(was, @books(), place.child.number, to)
    return
  }

  @signpost_row(room)
  @queue_to_settle(room)
  @doubt_inside(room, place.span)
  @untold = proof_only(@untold.with_all_inside(was.model, place.child.number))
  prove @books().has_doubted(was, room, place.span)
  proof reshape_keeps_sound(was, @books(), place.child.number, to)
  @tidy_after_move()
}

// Returns the piece's new offset.
inline fn Ledger.move_record(edit self, place: Place, to: Span) -> u64 {
  spec number = place.child.number
  spec was = (old self).books()
  proved require @is_valid()
    and @is_place(place)
    and @model.may_reshape(@model.get(number).parent, number, to.start, to.size)
  claim @books().has_edited(was, place.room, number)
    and result == to.start - was.true_start(place.room)
  claim was.kid(place.room, number) is some(kid)
    and @books().kid(place.room, number)
      == Kid { ..kid, span: Span { start: result, size: to.size } }

  proof room_has_children(was, @model.get(place.child.number).parent)
  proof shows_room(self, place.room)
  offset = to.start - (place.span.start - place.child.span.start)
  edit parent = @rooms[place.room]
  parent.children.move(place.child, Span { start: offset, size: to.size })
  parent.children.pin(Span { ..parent.span, start: to.start - offset })
  proof edits_one_room(old @rooms, @rooms, place.room)
  offset
}

// Ends a piece and all that's inside it, and returns the tally of what it had handed out.
pub fn Ledger.free(edit self, place: Place, site: Str) -> ignorable Tally {
  proved require @is_valid() and @is_place(place) and place.child.number != 0
  claim @is_valid() and @model == (old @model).ended(place.child.number, is_freed: true, site)
  claim (old @model).is_tally(result, place.child.number)

  taken = @tally(place)
  kept = @keep_ending_site(site)
  @reserve_site()
  spec was = @books()
  proof if place.is_allocator() { room_has_children(was, place.child.number) }
  prove if place.is_allocator() {
    was.room_of(place.child.number) != place.room
      and (was.has_no_allocators(was.room_of(place.child.number)) or place.span.size > 0)
  }

  @remove(place.room, place.child, kept)
  if place.is_allocator() {
    room = @room_of(place)
    @close_room(room, :ended)
    @doubt_inside(room, place.span)
  }

  @model = proof_only(@model.ended(place.child.number, is_freed: true, site))
  proof free_keeps_sound(was, @books(), place.child.number, place.span, site)
  taken
}

// Ends all that's inside an allocator, and returns the tally of what it had handed out.
// ledger_reserves.stet says why this needn't allocate.
pub fn Ledger.reset(edit self, place: Place, site: Str) -> ignorable Tally {
  proved require @is_valid() and @describes(place) and place.is_allocator()
  claim @is_valid() and @model == (old @model).ended(place.child.number, is_freed: false, site)
  claim (old @model).is_tally(result, place.child.number)

  taken = @tally(place)
  room = @room_of(place)
  proof room_has_children(@books(), place.child.number)
  proof shows_room(self, room)
  if @rooms[room].children.count() == 0 {
    proof empty_reset_changes_nothing(@model, place.child.number, site)
    return taken
  }

  kept = @keep_ending_site(site)
  spec was = @books()
  owner = @rooms[room].owner
  fresh = @open_room(owner, place)
  @close_room(room, :reset, kept)
  @doubt_inside(room, place.span)
  @tenancies[owner.id].room = fresh
  @model = proof_only(@model.ended(place.child.number, is_freed: false, site))
  proof reset_keeps_sound(was, @books(), owner, place, fresh, site)
  taken
}

inline fn Ledger.remove(edit self, room: u32, child: Child, site: Site) {
  spec was = (old self).books()
  proved require @rooms.get(room) is some(outer) and outer.children.has(child)
  proved require @graveyard.is_valid() and was.epitaphs.get(child.number) is none
  claim Books { ..@books(), epitaphs: was.epitaphs }.has_edited(was, room, child.number)
    and @books().kid(room, child.number) is none
  claim @graveyard.is_valid()
    and @books().has_buried(was, child.number, Epitaph { carved: child.site, freed: site })

  Child { number, span, allocator, .. } = child
  epitaph = Epitaph { carved: child.site, freed: site }
  @rooms[room].children.remove(child)
  @graveyard.add(Grave { number, size: span.size, ended_at: @last_number, allocator, epitaph })
  proof edits_one_room(old @rooms, @rooms, room)
}
