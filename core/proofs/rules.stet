// The spec's rules that are about a Checker at rest, and not about one call.

part of nestcheck

// Every piece lies wholly inside its parent.
pub proof fn pieces_are_inside_their_parents(checker: Checker, piece: Piece) {
  claim if checker.allocator_of(piece) is some(parent) and checker.span_of(piece) is some(inner) {
    checker.span_of(parent.piece) is some(outer) and outer.holds(inner.footprint())
  }
}

// No piece overlaps a sibling.
pub proof fn siblings_never_overlap(checker: Checker, one: Piece, other: Piece) {
  require one.number != other.number

  claim if checker.allocator_of(one) is some(parent) and checker.allocator_of(other) == parent {
    checker.span_of(one) is some(a) and checker.span_of(other) is some(b) and not a.overlaps(b)
  }

  siblings_are_apart(checker.model())
}

// Unless two Checkers drew the same id, each one's handles are foreign to the other, and equal none
// of its own.
pub proof fn checkers_share_no_piece(maker: Checker, other: Checker, piece: Piece) {
  require maker.model().id != other.model().id
  require maker.model().made(piece) and piece != address_space.piece

  claim other.model().is_foreign(piece) and not other.model().made(piece)
}

// The address space is good in every Checker.
pub proof fn checkers_share_the_address_space(checker: Checker) {
  claim checker.model().made_allocator(address_space) and checker.model().is_live(0)
}

// One piece is inside another exactly if its parent is that piece, or is inside it.
pub proof fn inside_means_carved_from(checker: Checker, inner: Int, outer: Int) {
  spec model = checker.model()
  spec parent = model.get(inner).parent

  require model.is_live(inner) and model.is_live(outer)

  claim model.is_inside(inner, outer) == (parent == outer or model.is_inside(parent, outer))

  inside_means_descendant(checker.model(), outer)
}

// An access passes only if the piece that it names is the innermost owner of every byte.
pub proof fn only_the_innermost_piece_has_access(
  checker: Checker,
  piece: Piece,
  start: u64,
  size: u64,
) {
  claim if checker.check(piece, start, size) succeeds {
    every byte in start..start + size { checker.model().innermost(byte) == piece.number }
  }

  prove every byte in start..start + size {
    if checker.model().has_room(piece.number, start, size) {
      checker.model().innermost(byte) == piece.number
    }
  } by {
    if checker.model().has_room(piece.number, start, size) {
      finds_innermost(checker.model(), piece.number, byte)
    }
  }
}

// A survey never has a dead piece, or has a piece in two places.
pub proof fn surveys_count_a_live_piece_once(
  checker: Checker,
  found: Survey,
  outer: Int,
  after: Int,
) {
  require checker.model().is_survey(found, outer, after)

  claim every row in found.rows {
    every piece in row.pieces { checker.span_of(piece) is not none }
  }

  claim every i, row in found.rows {
    every j, other in found.rows {
      every a, piece in row.pieces {
        every b, same in other.pieces { piece.number != same.number or (i == j and a == b) }
      }
    }
  }
}
