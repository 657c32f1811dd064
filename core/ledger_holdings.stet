// Lists what's live inside an allocator, for a survey. It follows rooms inward and needs no
// addresses, so it doesn't matter which of them have been told of a move.

part of ledger

// A live piece, and how many bytes it's the innermost owner of. `allocator` is 0 for a block.
pub data Holding { piece: Piece, site: Site, allocator: u32, bytes: u64 }

// Returns the pieces inside an allocator whose numbers are higher than `after`, in no given order.
pub fn Ledger.holdings(self, outer: Place, after: Int) -> List<Holding> {
  require outer.is_allocator()
  proved require @is_valid() and @is_place(outer)

  var found = @children_of(outer.child.allocator), next = 0
  while next < found.size {
    if found[next].allocator != 0 {
      children = @children_of(found[next].allocator)
      found[next].bytes -= children.sum(child => child.bytes)
      found.append(children)
    }

    next += 1
  }

  found.retain(holding => holding.piece.number > after)
  found
}

// Each has its whole size for now.
fn Ledger.children_of(self, parent: u32) -> List<Holding> {
  room = @tenancies[parent].room
  children = @rooms[room].children
  children.all().map(child => {
    Child { number, span, site, allocator, .. } = child
    piece = Piece { ledger_id: @id, room, index: children.first_index(child), number }
    Holding { piece, site, allocator, bytes: span.size }
  })
}
