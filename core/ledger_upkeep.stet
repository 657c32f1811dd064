// The work that a reset, a free or a move leaves for later carves, a little for each.
//
// When an allocator closes or moves, the rooms inside it don't know yet. So the call doubts them
// all at once, and queues the allocator's own room to settle, which means to tell them one by one.
// Each that's told is queued in its turn, and needs no new doubt. The doubts go when the queue is
// empty.
//
// A closed room that has nobody left to tell is retired. Once it's older than the history it's
// vacated, and can be reused.

part of ledger

// Each bounds the work of one call. Together they tidy up faster than carves can make a mess.
const carves_between_upkeep = 256
const children_per_settling = 64
const records_per_upkeep = 4 * carves_between_upkeep

type Retired { room: u32, retired_at: Int }

// Has a room that has closed or moved tell the rooms inside it, if there are any. One that was
// waiting already starts again from its first child.
inline fn Ledger.queue_to_settle(edit self, id: u32) {
  spec was = (old self).books()
  proved require was.is_queued()
  proved require was.view(id).pin is none
    or (was.is_open(id) and was.view(id).pin == was.view(id).span.start)
  claim @books().has_queued(was, id) and @books().has_only_queued(was, id)
  claim @books().view(id) == View { ..was.view(id), next: @books().view(id).next }

  proof shows_room(self, id)
  edit room = @rooms[id]
  proof records_are_kids(room.children)
  if room.children.loose.allocator_count == 0 and not room.is_waiting() { return }
  if replace(edit room.next_to_settle, 0) is none { @to_settle.push_back(id) }
  @next_upkeep = 0
  proof edits_one_room(was.rooms, @rooms, id)
}

// Doubts the rooms inside one that has just been queued, and that was at `span`. There are none if
// it didn't have to wait, or had no bytes.
inline fn Ledger.doubt_inside(edit self, id: u32, span: Span) {
  spec was = (old self).books()
  claim identical(@books(), Books { ..was, doubts: @doubts })
  claim @books().has_doubted(was, id, span)

  proof shows_room(self, id)
  room = @rooms[id]
  if room.is_waiting() and span.size > 0 { @doubts.add(span, room.owner.piece.number) }
}

// A program may move pieces and never carve, so a move does some of its own upkeep.
inline fn Ledger.tidy_after_move(edit self) {
  proved require @is_valid()
  claim @is_valid() and @model == old @model

  // This is enough for an allocator with a few rooms inside, so that its checks never slow down.
  @settle()

  // If it wasn't enough, the move's doubt stays, and they mustn't pile up.
  @drop_spare_doubts()

  // That doubt took a place that was reserved for a reset's.
  @reserve_doubts()
}

// Passes the news on to a few more rooms. The waiting rooms take turns, because one that keeps
// moving always has more to tell, and the closed ones behind it would never be reused.
fn Ledger.settle(edit self) {
  proved require @is_valid()
  claim @is_valid() and @model == old @model

  for _ in 0..children_per_settling { @settle_next(@to_settle.first() else break) }

  if @to_settle.pop_front() is some(id) { @to_settle.push_back(id) }

  if not @to_settle.is_empty() { return }
  spec settled = @books()
  @doubts.clear()
  proof settled_is_sound(settled, @doubts)
}

// A large piece that keeps moving is never settled, and can leave a new doubt each time. It takes
// at least as many doubts as there are rooms to come here again, and they pay for this.
fn Ledger.drop_spare_doubts(edit self) {
  proved require @is_valid()
  claim @is_valid() and @model == old @model

  if @doubts.count() <= 2 * @rooms.size { return }
  suspects = @rooms.map(room => room.suspect())
  @doubts.keep_for(suspects)
  prove every id in 0..@rooms.size { suspects[id] == (old self).books().suspect(id) } by {
    shows_room(old self, id)
  }
}

inline fn Ledger.settle_next(edit self, id: u32) {
  proved require @is_valid() and @to_settle.first() == id
  claim @is_valid() and @model == old @model

  spec was = @books()
  proof shows_room(self, id)
  edit room = @rooms[id]
  proof records_are_kids(room.children)
  next = room.next_to_settle else panic("a room that's waiting has a next child")
  if next >= room.children.loose.index_limit() {
    room.next_to_settle = none
    @to_settle.pop_front()
    @retire_if_done(id)
  } else if room.children.loose.get(u32(next)) is some(child) and child.allocator != 0 {
    return @tell(id, child)
  } else {
    room.next_to_settle = next + 1
  }

  proof edits_one_room(was.rooms, @rooms, id)
  proof skipping_keeps_sound(was, @books(), id)
}

fn Ledger.tell(edit self, parent: u32, child: Child) {
  spec was = (old self).books()
  proved require @is_valid() and was.is_next(parent, child.number)
  proved require was.kid(parent, child.number) is some(kid)
    and kid.allocator == child.allocator
    and kid.span == child.span
    and kid.seat == child.index
  claim @is_valid() and @model == old @model

  proof next_is_linked(was, parent, child.number)
  proof shows_room(self, parent)
  id = @tenancies[child.allocator].room
  prove id == was.room_for(child.allocator)
  @rooms[parent].next_to_settle = Int(child.index) + 1
  proof edits_one_room(old @rooms, @rooms, parent)
  if @rooms[parent].state == :open {
    proof shows_room(self, id)
    span = Span { ..@rooms[id].span, start: @rooms[parent].span.start + child.span.start }
    doubts_seen = if @is_believed(@rooms[parent]) {
      @doubts.last_serial
    } else {
      @rooms[parent].doubts_seen
    }

    prove doubts_seen == was.view(parent).doubts_seen
      or (doubts_seen == was.doubts.last_serial and was.is_right(parent))
    @set_span(id, span, child.span.start, doubts_seen)
    @signpost_row(id)
    @queue_to_settle(id)
  } else {
    @close_room(id, :ended)
  }

  @untold =
    proof_only(@untold.with_flag(@model, child.number, (old self).books().is_behind(parent)))
  proof telling_keeps_sound(was, @books(), parent, child.number, id)
}

// No open room leads to a closed one once it has told its children, so it can wait to be reused.
inline fn Ledger.retire_if_done(edit self, id: u32) {
  if @rooms[id].is_done() {
    @retired.push_back(Retired { room: id, retired_at: @last_number })
  }
}

fn Ledger.do_upkeep(edit self) {
  proved require @is_valid()
  claim @is_valid() and @model == old @model

  @settle()
  @graveyard.forget(@oldest_remembered(), records_per_upkeep)
  for _ in 0..records_per_upkeep {
    invariant @is_valid() and @model == old @model

    oldest = @retired.first() else break
    if oldest.retired_at >= @oldest_remembered() { break }
    @retired.pop_front()
    @vacate(oldest.room)
  }

  @next_upkeep = @last_number + if @to_settle.is_empty() { carves_between_upkeep } else { 0 }
}

fn Ledger.vacate(edit self, id: u32) {
  proved require @is_valid()
  claim @is_valid() and @model == old @model

  proof shows_room(self, id)
  edit room = @rooms[id]
  room.confirm_unused()
  room.children = Children.new()
  @vacant_rooms.push(id)
  if room.state == :ended {
    @tenancies[room.owner.id].name = ""
    @vacant_tenancies.push(room.owner.id)
  }

  proof edits_one_room(old @rooms, @rooms, id)
  proof vacating_keeps_sound((old self).books(), @books(), id)
}
