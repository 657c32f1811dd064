// Why grouping and sorting lose no piece, and count none twice.

part of survey

// Whether each holding is true of its piece, and has that piece's own bytes.
pub spec fn are_counted(model: Model, sites: Glossary, holdings: [Holding]) -> Bool {
  every holding in holdings {
    holding.is_true(model, sites) and holding.bytes == model.own_bytes(holding.piece.number)
  }
}

// Whether the rows have just these pieces, with one row for each site and kind.
pub spec fn are_rows_of(model: Model, holdings: [Holding], rows: [Row]) -> Bool {
  (every row in rows { model.is_row(row) })
    and (every row in rows {
      every piece in row.pieces { lists(holdings, piece.number) }
    })
    and (every holding in holdings { is_in_a_row(rows, holding.piece) })
    and (every j in 0..rows.size {
      every i in 0..j { rows[i].site != rows[j].site or rows[i].kind != rows[j].kind }
    })
    and rows.sum(row => row.pieces.size) == holdings.size
}

spec fn is_in_a_row(rows: [Row], piece: Piece) -> Bool {
  any row in rows { row.pieces.has(piece) }
}

spec fn are_by_age(holdings: [Holding]) -> Bool {
  every j in 0..holdings.size {
    every i in 0..j { holdings[i].piece.number < holdings[j].piece.number }
  }
}

spec fn are_by_oldest(rows: [Row]) -> Bool {
  every j in 0..rows.size {
    every i in 0..j { oldest(rows[i]) < oldest(rows[j]) }
  }
}

spec fn oldest(row: Row) -> Int { row.pieces.first()?.number else 0 }

// Whether `positions` has each row, by its site and kind, and nothing else.
spec fn finds_rows(positions: Map<(Site, Kind), Int>, sites: Glossary, rows: [Row]) -> Bool {
  (every key: (Site, Kind) {
    if positions.get(key) is some(at) {
      0 <= at < rows.size and sites.means(key.0, rows[at].site) and rows[at].kind == key.1
    }
  })
    and every at in 0..rows.size {
      every site: Site {
        if sites.means(site, rows[at].site) { positions.get((site, rows[at].kind)) == at }
      }
    }
}

// Whether a piece has joined the row at `at`, which is a new one if it's past the end.
spec fn has_joined(model: Model, was: [Row], now: [Row], holding: Holding, at: Int) -> Bool {
  0 <= at <= was.size
    and now.size == max(was.size, at + 1)
    and (every i in 0..was.size { i == at or identical(now[i], was[i]) })
    and now[at].kind == kind_of(holding)
    and if at < was.size {
      now[at].site == was[at].site
        and now[at].kind == was[at].kind
        and now[at].bytes == was[at].bytes + holding.bytes
        and now[at].pieces == was[at].pieces + [holding.piece]
    } else {
      now[at].site == model.get(holding.piece.number).site
        and now[at].bytes == holding.bytes
        and now[at].pieces == [holding.piece]
    }
}

proof fn lookup_is_right(
  model: Model,
  sites: Sites,
  known: Map<(Site, Kind), Int>,
  positions: Map<(Site, Kind), Int>,
  was: [Row],
  now: [Row],
  holding: Holding,
  at: Int,
) {
  spec key = (holding.site, kind_of(holding))

  require holding.is_true(model, sites.glossary()) and finds_rows(known, sites.glossary(), was)
  require at == (known.get(key) else was.size) and has_joined(model, was, now, holding, at)
  require every other: (Site, Kind) {
    positions.get(other) == if other == key { at } else { known.get(other) }
  }

  claim finds_rows(positions, sites.glossary(), now)
  claim now[at].site == model.get(holding.piece.number).site
  claim if at == was.size {
    every row in was { row.site != now[at].site or row.kind != now[at].kind }
  }
}

proof fn adding_keeps_rows(
  model: Model,
  sites: Glossary,
  holdings: [Holding],
  done: Int,
  was: [Row],
  now: [Row],
  at: Int,
) {
  require are_counted(model, sites, holdings) and are_by_age(holdings) and 0 <= done < holdings.size
  require are_rows_of(model, holdings[..done], was) and are_by_oldest(was)
  require has_joined(model, was, now, holdings[done], at)
    and now[at].site == model.get(holdings[done].piece.number).site
  require if at == was.size {
    every row in was { row.site != now[at].site or row.kind != now[at].kind }
  }

  claim are_rows_of(model, holdings[..done + 1], now) and are_by_oldest(now)

  spec added = holdings[done].piece
  prove every row in was {
    every piece in row.pieces { piece.number < added.number }
  }

  prove identical(now, if at < was.size { was.with_item_at(at, now[at]) } else { was + [now[at]] })
}

proof fn order_is_ignored(
  model: Model,
  some_holdings: [Holding],
  holdings: [Holding],
  some_rows: [Row],
  rows: [Row],
) {
  require are_rows_of(model, some_holdings, some_rows)
  require is_permutation(some_holdings, holdings) and is_permutation(rows, some_rows)
  claim are_rows_of(model, holdings, rows)

  prove every number: Int {
    if lists(some_holdings, number) { lists(holdings, number) }
  }
}
