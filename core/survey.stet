// What the checker says is live inside an allocator.

import ./ledger { Holding, Owner, Piece }
import ./report { carved_at, label }
import ./sites { Sites }

pub type Kind = block | allocator

// The pieces of one kind that were carved at one site. Each byte counts for its innermost piece, so
// an allocator counts only those that it hasn't handed out.
pub data Row {
  site: Text?,
  kind: Kind,
  bytes: u64,
  pieces: List<Piece>,  // The oldest is first.
}

pub data Survey {
  allocator: Owner?,  // This is none for the address space.
  piece_count: Int,
  bytes: u64,
  rows: List<Row>,  // From most bytes to fewest, and in a tie by oldest piece.
}

pub fn summarize(take allocator: Owner?, take holdings: List<Holding>, sites: Sites) -> Survey {
  holdings.sort_by_int(holding => holding.piece.number)
  groups = holdings.group_by(holding => (holding.site, kind_of(holding)))
  var rows = groups.map(((site, kind), group) => Row {
    site: sites.text(site),
    kind,
    bytes: group.sum(holding => holding.bytes),
    pieces: group.map(holding => holding.piece),
  })

  // The rows are in the order of their oldest pieces, and the sort is stable.
  rows.sort_with((a, b) => a.bytes > b.bytes)
  Survey { allocator, piece_count: holdings.size, bytes: rows.sum(row => row.bytes), rows }
}

fn kind_of(holding: Holding) -> Kind {
  if holding.allocator == 0 { :block } else { :allocator }
}

Survey is Shown {
  fn text(self) -> Text {
    var text = "live in {label(@allocator)}: "
    text.add("{counted(u64(@piece_count), "piece")}, {counted(@bytes, "byte")}")
    for row in @rows { text.add("\n  {row_text(row)}") }
    text
  }
}

fn row_text(row: Row) -> Text {
  bytes = "{counted(row.bytes, "byte")}{if row.kind == :allocator { " spare" } else { "" }}"
  pieces = counted(u64(row.pieces.size), row.kind.name)
  "{bytes} in {pieces}, oldest {row.pieces[0]}{carved_at(row.site)}"
}

// `with_noun` would put commas in the number.
fn counted(count: u64, noun: Str) -> Text { "{count} {noun}{if count == 1 { "" } else { "s" }}" }
