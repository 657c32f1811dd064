// What the checker says is live inside an allocator.

part proofs/survey

import ./ledger { Holding, Owner, Piece, are_distinct, lists }
import ./model { Model, comes_before }
import ./report { carved_at, label }
import ./sites { Glossary, Site, Sites }
import ./words { counted }

pub type Kind = block | allocator

// The pieces of one kind that were carved at one site. Each byte counts for its innermost piece, so
// an allocator counts only those that it hasn't handed out.
pub data Row {
  site: Text?,
  kind: Kind,
  bytes: u64,
  pieces: List<Piece>,  // The oldest is first.
}

pub data Survey {
  allocator: Owner?,  // This is none for the address space.
  piece_count: Int,
  bytes: u64,
  rows: List<Row>,  // From most bytes to fewest, and in a tie by oldest piece.
}

pub fn summarize(
  take allocator: Owner?,
  take holdings: List<Holding>,
  sites: Sites,
  model: ProofOnly<Model>,
) -> Survey {
  proved require are_counted(model, sites.glossary(), holdings) and are_distinct(holdings)
  claim are_rows_of(model, old holdings, result.rows)
  claim every j in 0..result.rows.size {
    every i in 0..j { comes_before(result.rows[i], result.rows[j]) }
  }

  claim result.piece_count == result.rows.sum(row => row.pieces.size)
  claim result.bytes == result.rows.sum(row => row.bytes)
  claim result.bytes == (old holdings).sum(holding => holding.bytes)

  spec unsorted = holdings
  holdings.sort_by_int(holding => holding.piece.number)
  var rows = group(holdings, sites, model)
  spec by_age = rows

  // The sort is stable, so rows that tie stay in the order of their oldest pieces.
  rows.sort_with((a, b) => a.bytes > b.bytes)

  proof order_is_ignored(model, holdings, unsorted, by_age, rows)
  Survey { allocator, piece_count: holdings.size, bytes: rows.sum(row => row.bytes), rows }
}

fn group(holdings: [Holding], sites: Sites, model: ProofOnly<Model>) -> List<Row> {
  proved require are_counted(model, sites.glossary(), holdings) and are_by_age(holdings)
  claim are_rows_of(model, holdings, result) and are_by_oldest(result)
  claim result.sum(row => row.bytes) == holdings.sum(holding => holding.bytes)

  var rows = List<Row>(), positions = Map<(Site, Kind), Int>()
  for done, holding in holdings {
    // The rows have just the pieces so far, and `positions` leads to each row.
    invariant are_rows_of(model, holdings[..done], rows) and are_by_oldest(rows)
    invariant finds_rows(positions, sites.glossary(), rows)
    invariant rows.sum(row => row.bytes) == holdings[..done].sum(each => each.bytes)

    spec before = rows
    spec known = positions
    kind = kind_of(holding)
    at = positions.get_or_insert((holding.site, kind), rows.size)
    if at == rows.size {
      rows.push(Row { site: sites.text(holding.site), kind, bytes: 0, pieces: [] })
    }

    rows[at].bytes += holding.bytes
    rows[at].pieces.push(holding.piece)
    proof lookup_is_right(model, sites, known, positions, before, rows, holding, at)
    proof adding_keeps_rows(model, sites.glossary(), holdings, done, before, rows, at)
  }

  rows
}

fn kind_of(holding: Holding) -> Kind {
  if holding.allocator == 0 { :block } else { :allocator }
}

Survey is Shown {
  fn text(self) -> Text {
    var text = "live in {label(@allocator)}: "
    text.add("{counted(u64(@piece_count), "piece")}, {counted(@bytes, "byte")}")
    for row in @rows { text.add("\n  {row_text(row)}") }
    text
  }
}

fn row_text(row: Row) -> Text {
  bytes = "{counted(row.bytes, "byte")}{if row.kind == :allocator { " spare" } else { "" }}"
  pieces = counted(u64(row.pieces.size), row.kind.name)
  "{bytes} in {pieces}, oldest {row.pieces[0]}{carved_at(row.site)}"
}
