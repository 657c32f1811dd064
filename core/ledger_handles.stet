// The handles that callers keep. A handle says which room to look in, and its number shows whether
// what's there is still its piece.

part of ledger

// Stands for one piece. Pieces are numbered from 1 as they're carved, and no number is used twice.
// Every Checker numbers its pieces alike, so a handle also has the id of the ledger that made it.
pub type Piece { ledger_id: Int, room: u32, index: u32, pub readonly number: Int }

// Stands for a piece that others can be carved from.
pub type Allocator { pub readonly piece: Piece, id: u32 }

Piece is Equal
Allocator is Equal

Piece is Shown {
  fn text(self) -> Text { "#{@number}" }
}

Allocator is Shown {
  fn text(self) -> Text { "{@piece}" }
}

// The outermost allocator, which heaps are carved from. All ledgers share its handle.
pub const address_space = Allocator {
  piece: Piece { ledger_id: 0, room: outermost, index: 0, number: 0 },
  id: 1,
}

// Stands in for the owner of the outermost room, which has none.
pub const nobody = Allocator { piece: Piece { ..address_space.piece, number: -1 }, id: 0 }

// Whether another ledger made a handle. Its other fields mean nothing here, even if they match.
pub fn Ledger.is_foreign(self, piece: Piece) -> Bool {
  piece.ledger_id != @id and piece != address_space.piece
}
