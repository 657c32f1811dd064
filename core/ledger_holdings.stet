// Lists what's live inside an allocator, for a survey. It follows rooms inward and needs no
// addresses, so it doesn't matter which of them have been told of a move.

part of ledger

// A live piece, and how many bytes it's the innermost owner of. `allocator` is 0 for a block.
pub data Holding { piece: Piece, site: Site, allocator: u32, bytes: u64 }

// Returns the pieces inside an allocator whose numbers are higher than `after`, in no given order.
pub fn Ledger.holdings(self, outer: Place, after: Int) -> List<Holding> {
  proved require @is_valid() and @is_place(outer) and outer.is_allocator()
  spec top = outer.child.number
  claim are_distinct(result) and every holding in result {
    holding.is_true(@model, @sites.glossary())
      and holding.bytes == @model.own_bytes(holding.piece.number)
      and @model.is_inside(holding.piece.number, top)
      and holding.piece.number > after
  }

  claim every number: Int {
    if @model.is_inside(number, top) and number > after { lists(result, number) }
  }

  claim if after <= 0 {
    result.sum(holding => holding.bytes) == @model.handed_out(top)
  }

  var found = @children_of(outer.child.allocator, proof_only(top)), next = 0
  proof sums_children(@model, @sites.glossary(), top, found)
  while next < found.size {
    invariant is_searched(@model, @sites.glossary(), top, found, next)

    // Each step only passes some of a piece's bytes on to its children.
    invariant found.sum(holding => holding.bytes) == @model.handed_out(top)

    spec before = found
    children = @children_of(found[next].allocator, proof_only(found[next].piece.number))
    proof sums_children(@model, @sites.glossary(), found[next].piece.number, children)
    found[next].bytes -= children.sum(child => child.bytes)
    found.extend(children)
    proof search_goes_on(@model, @sites.glossary(), top, before, found, next, children)
    next += 1
  }

  proof search_ends(@model, @sites.glossary(), top, found)
  found.retain(holding => holding.piece.number > after)
  found
}

// Each has its whole size for now.
fn Ledger.children_of(self, id: u32, parent: ProofOnly<Int>) -> List<Holding> {
  proved require @is_valid() and @model.is_live(parent) and id_of(@model.get(parent)) == id
  claim are_children(@model, @sites.glossary(), parent, result)

  if id == 0 { return [] }
  room = @tenancies[id].room
  proof room_has_children(@books(), parent)
  proof shows_room(self, room)
  prove room == @books().room_of(parent)
  prove every number: Int {
    @model.is_child(number, parent) == (@rooms[room].children.kid(number) is not none)
  }

  children = @rooms[room].children.all()
  prove every child in children { @model.is_child(child.number, parent) }
  prove every number: Int {
    if @model.is_child(number, parent) {
      any child in children { child.number == number }
    }
  }

  holdings = children.map(child => @holding(room, child))
  prove every at, child in children { holdings[at].piece.number == child.number }
  prove every number: Int {
    if @model.is_child(number, parent) { lists(holdings, number) }
  }

  holdings
}

inline fn Ledger.holding(self, room: u32, child: Child) -> Holding {
  proved require @is_valid() and @books().is_current(room) and room != outermost
  proved require @rooms.get(room) is some(outer) and outer.children.has(child)
  claim result.is_true(@model, @sites.glossary()) and result.piece.number == child.number
  claim result.bytes == @model.get(child.number).size

  proof shows_room(self, room)
  proof shows_sites(@books(), room, child.number)
  Child { number, span, site, allocator, .. } = child
  piece = Piece { ledger_id: @id, room, index: @rooms[room].children.first_index(child), number }
  Holding { piece, site, allocator, bytes: span.size }
}
