// Why the search for a survey finds each piece inside an allocator once, with its own bytes.

part of ledger

// Whether a holding is of a live piece, and has its handle, its site and its kind.
pub spec fn Holding.is_true(self, model: Model, sites: Glossary) -> Bool {
  entry = model.get(@piece.number)
  model.made(@piece)
    and entry.is_live
    and sites.means(@site, entry.site)
    and @allocator == id_of(entry)
    and (entry.allocator is none) == (@allocator == 0)
}

pub spec fn lists(holdings: [Holding], number: Int) -> Bool {
  any holding in holdings { holding.piece.number == number }
}

pub spec fn are_distinct(holdings: [Holding]) -> Bool {
  every j in 0..holdings.size {
    every i in 0..j { holdings[i].piece.number != holdings[j].piece.number }
  }
}

spec fn are_children(model: Model, sites: Glossary, parent: Int, holdings: [Holding]) -> Bool {
  are_distinct(holdings)
    and (every holding in holdings {
      holding.is_true(model, sites)
        and model.is_child(holding.piece.number, parent)
        and holding.bytes == model.get(holding.piece.number).size
    })
    and every number: Int {
      if model.is_child(number, parent) { lists(holdings, number) }
    }
}

// Whether `found` has just the children of `top` and of its own first `done` pieces.
spec fn is_searched(model: Model, sites: Glossary, top: Int, found: [Holding], done: Int) -> Bool {
  0 <= done <= found.size
    and are_distinct(found)
    and (every at, holding in found {
      number = holding.piece.number
      holding.is_true(model, sites)
        and model.is_inside(number, top)
        and holding.bytes
          == (if at < done { model.own_bytes(number) } else { model.get(number).size })
        and is_opened(top, found, done, model.get(number).parent)
    })
    and every number: Int {
      if model.is_live(number) and is_opened(top, found, done, model.get(number).parent) {
        lists(found, number)
      }
    }
}

spec fn is_opened(top: Int, found: [Holding], done: Int, number: Int) -> Bool {
  number == top or any at in 0..done { found.get(at)?.piece.number == number }
}

proof fn search_goes_on(
  model: Model,
  sites: Glossary,
  top: Int,
  was: [Holding],
  now: [Holding],
  done: Int,
  children: [Holding],
) {
  require model.is_nested() and is_searched(model, sites, top, was, done) and done < was.size
  require are_children(model, sites, was[done].piece.number, children)
  require now.size == was.size + children.size
  require every at in 0..was.size { at == done or now[at] == was[at] }
  require now[done] == Holding { ..was[done], bytes: now[done].bytes }
    and now[done].bytes == model.own_bytes(was[done].piece.number)
  require every at in 0..children.size { now[was.size + at] == children[at] }
  claim is_searched(model, sites, top, now, done + 1)

  spec parent = was[done].piece.number
  prove not is_opened(top, was, done, parent)
  prove every number: Int {
    is_opened(top, now, done + 1, number) == (number == parent or is_opened(top, was, done, number))
  }

  prove every number: Int {
    if lists(was, number) or lists(children, number) { lists(now, number) }
  }

  prove are_distinct(now)
}

proof fn search_ends(model: Model, sites: Glossary, top: Int, found: [Holding]) {
  require model.is_nested() and is_searched(model, sites, top, found, found.size)
  claim every number: Int {
    if model.is_inside(number, top) { lists(found, number) }
  } by {
    if model.is_inside(number, top) { search_finds(model, sites, top, found, number) }
  }
}

proof fn search_finds(model: Model, sites: Glossary, top: Int, found: [Holding], number: Int) {
  require model.is_nested() and is_searched(model, sites, top, found, found.size)
  require model.is_inside(number, top)
  decreases number
  claim lists(found, number)

  if model.get(number).parent != top {
    search_finds(model, sites, top, found, model.get(number).parent)
  }
}

proof fn sums_children(model: Model, sites: Glossary, parent: Int, children: [Holding]) {
  require are_children(model, sites, parent, children) and model.entries.size - 1 <= Int.max_value()
  claim model.handed_out(parent) == children.sum(child => child.bytes)
  claim model.own_bytes(parent) == model.get(parent).size - children.sum(child => child.bytes)

  sums_listed(model, children)
}

proof fn sums_listed(model: Model, holdings: [Holding]) {
  spec numbers = range_list(0, model.entries.size)

  require are_distinct(holdings) and every holding in holdings {
    model.made(holding.piece) and holding.bytes == model.get(holding.piece.number).size
  }

  decreases holdings.size

  claim holdings.sum(holding => holding.bytes)
    == numbers.sum(number => if lists(holdings, number) { model.get(number).size } else { 0 })

  if holdings.last() is some(last) {
    spec rest = holdings[..holdings.size - 1]
    sums_listed(model, rest)
    sum_differs_at(
      numbers,
      last.piece.number,
      number => if lists(holdings, number) { model.get(number).size } else { 0 },
      number => if lists(rest, number) { model.get(number).size } else { 0 },
    )
  }
}
