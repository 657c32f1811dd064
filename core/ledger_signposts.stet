// Finds the room that has an address without walking down to it. Every page of a small block has a
// signpost to the block's room. Where rooms share a page the latest has it, and the deepest of the
// others has a second one.

part of ledger

// It's only a short walk to a room that's no deeper than this.
const shallow_depth = 8

// A large block's signposts wouldn't be worth their time and memory.
inline fn Ledger.signpost_block(edit self, block: Span, room: u32) {
  if block.size <= max_size {
    @put_up_signposts(block.start, block.footprint().end() - 1, room)
  }
}

inline fn Ledger.put_up_signposts(edit self, first: u64, last: u64, room: u32) {
  if not are_in_one_page(first, last) { return @put_up_several(first, last, room) }
  @make_way(first, room)
  @signposts.set(first, room)
}

fn Ledger.put_up_several(edit self, first: u64, last: u64, room: u32) {
  @make_way(first, room)
  @make_way(last, room)
  @signposts.set_range(first, last, room)
}

inline fn Ledger.make_way(edit self, address: u64, latest: u32) {
  earlier = @signposts.guess(address) else return
  if earlier != latest and @rooms[earlier].depth > shallow_depth {
    @keep_second_signpost(address, earlier, latest)
  }
}

// `earlier` is about to lose the page's first signpost to `latest`.
fn Ledger.keep_second_signpost(edit self, address: u64, earlier: u32, latest: u32) {
  depth = @depth_in_page(earlier, address)
  if depth == 0 { return }
  if @second_signposts?.guess(address) is some(rival)
      and rival != latest
      and @depth_in_page(rival, address) > depth {
    return
  }

  if @second_signposts is none { @second_signposts = Box.of(Signposts.new()) }
  if edit @second_signposts is some(second) { second.set(address, earlier) }
}

// Returns 0 for a room that has closed, or has none of the page.
fn Ledger.depth_in_page(self, id: u32, address: u64) -> u32 {
  room = @rooms[id]
  if room.state == :open and shares_page(room.span, address) { room.depth } else { 0 }
}

// Returns an open room that has an address and a span that can be believed, as far in as it can.
inline fn Ledger.room_around(self, address: u64, guess: u32) -> u32 {
  proved require @is_valid()
  claim @books().is_around(result, address)

  first = @climb_to(address, guess)
  second = @climb_to(address, @second_signposts?.guess(address) else return first)
  if @rooms[second].depth > @rooms[first].depth { second } else { first }
}

inline fn Ledger.climb_to(self, address: u64, guess: u32) -> u32 {
  proved require @is_valid()
  claim @books().is_around(result, address)

  var id = guess

  // A wrong guess is usually a neighbor, so its parent or grandparent is worth a try.
  for _ in 0..3 {
    room = @rooms[id]
    proof shows_room(self, id)
    if room.span.has(address) and @is_believed(room) { return id }
    id = room.owner.piece.room
  }

  outermost
}
