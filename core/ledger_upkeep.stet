// The work that a reset, a free or a move leaves for later carves, a little for each.
//
// When an allocator closes or moves, the rooms inside it don't know yet. All of their spans are
// inside `unsettled` until they've been told, so a room whose span is anywhere else can be
// believed.

part of ledger

// Each bounds the work of one call. Together they tidy up faster than carves can make a mess.
const carves_between_upkeep = 256
const children_per_settling = 64
const records_per_upkeep = 4 * carves_between_upkeep

// Returns where a room starts, or none unless its children are live.
fn Ledger.start_of(self, id: u32) -> u64? {
  proved require @is_valid()
  claim if result is some(start) {
    @books().is_current(id) and start == @books().true_start(id)
  } else {
    not @books().is_current(id)
  }

  var next = id, offset: u64 = 0
  loop {
    invariant @books().is_current(id) == @books().is_current(next)
    invariant if @books().is_current(id) {
      @books().true_start(id) == @books().true_start(next) + offset
    }

    room = @rooms[next]
    proof shows_room(self, next)
    if room.state != :open { return none }
    if not @unsettled.has(room.span.start) or next == outermost { return room.span.start + offset }
    offset += room.offset
    next = room.owner.piece.room
  }
}

// Notes that a room has closed or moved, and that it was at `span`.
fn Ledger.unsettle(edit self, id: u32, span: Span) {
  if @rooms[id].state == :open { @redirect(id) }
  edit room = @rooms[id]
  if room.children.loose.allocator_count == 0 and room.next_to_settle is none { return @finish(id) }
  if replace(edit room.next_to_settle, 0) is none { @to_settle.push(id) }
  @unsettled = @unsettled.hull(span)
  @next_upkeep = 0
}

// Passes the news on to a few more rooms.
fn Ledger.settle(edit self) {
  for _ in 0..children_per_settling {
    id = @to_settle.last() else break
    edit room = @rooms[id]
    next = room.next_to_settle else panic("a room that's waiting has a next child")
    if next >= room.children.loose.index_limit() {
      room.next_to_settle = none
      _ = @to_settle.pop()
      @finish(id)
    } else {
      room.next_to_settle = next + 1
      if room.children.loose.get(u32(next)) is some(child) and child.allocator != 0 {
        @tell(id, child)
      }
    }
  }

  if @to_settle.is_empty() { @unsettled = nowhere }
}

fn Ledger.tell(edit self, parent: u32, child: Child) {
  id = @tenancies[child.allocator].room
  if @rooms[parent].state != :open { return @close_room(id, :ended, nowhere) }
  @rooms[id].span.start = @rooms[parent].span.start + child.span.start
  @unsettle(id, nowhere)
}

// No open room leads to a closed one once it has told its children, so it can wait to be reused.
fn Ledger.finish(edit self, id: u32) {
  if @rooms[id].state != :open { @retired.push_back(Retired { room: id, at: @last_number }) }
}

// Points the shortcuts at a room's new place. The rooms inside it put up their own signposts later.
fn Ledger.redirect(edit self, id: u32) {
  span = @rooms[id].span
  @rooms[id].children.pin(span)
  (first, last) = @rooms[id].children.slots.ends() else return
  @signposts.set_range(span.start + first, span.start + last, id)
}

// A list takes longer to grow the longer it is, so a reset mustn't be what grows one. Each
// allocator can be reset once before a carve comes here again, since a new room's first carve takes
// no shortcut. A room is in each of the two queues at most once.
fn Ledger.reserve_for_resets(edit self) {
  most_rooms = @rooms.size + @tenancies.size
  @rooms.reserve(@tenancies.size)
  @to_settle.reserve(most_rooms - @to_settle.size)
  @retired.reserve(most_rooms - @retired.size)
}

fn Ledger.do_upkeep(edit self) {
  @settle()
  @graveyard.forget(@oldest_remembered(), records_per_upkeep)
  for _ in 0..records_per_upkeep {
    oldest = @retired.first() else break
    if oldest.at >= @oldest_remembered() { break }
    @retired.pop_front()
    @vacate(oldest.room)
  }

  @next_upkeep = @last_number + if @to_settle.is_empty() { carves_between_upkeep } else { 0 }
}

fn Ledger.vacate(edit self, id: u32) {
  edit room = @rooms[id]
  room.children = Children.new()
  @vacant_rooms.push(id)
  if room.state == :reset { return }
  @tenancies[room.owner.id].name = ""
  @vacant_tenancies.push(room.owner.id)
}
