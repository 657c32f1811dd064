// The rules, said as plainly as can be, for claims to use. None of this is ever run.
//
// A Model lists every piece that has been carved, by its number, with its address and its parent's
// number. Piece 0 is the address space. The claims in nestcheck.stet say that a Checker behaves as
// its Model does.

part proofs/model

import ./ledger { Allocator, Owner, Piece, address_space, nobody }
import ./report { Report }
import ./sites { site_of }
import ./span { Span }
import ./survey { Row, Survey }
import ./tally { Tally }

pub spec data Entry {
  piece: Piece,
  parent: Int,
  start: Int,
  size: Int,
  site: Text? = none,
  allocator: Allocator? = none,  // This is none for a block.
  is_live: Bool = true,
  ending_site: Text? = none,  // The site of the free or the reset that ended it.
}

// The id tells this Checker's handles from another's.
pub spec data Model { id: Int, entries: List<Entry> }

pub spec fn Model.new(id: Int) -> Model {
  everything = Entry {
    piece: address_space.piece,
    parent: -1,
    start: 0,
    size: u64.max_value(),
    allocator: address_space,
  }

  Model { id, entries: [everything] }
}

pub spec fn Model.get(self, number: Int) -> Entry {
  opaque

  claim if not 0 <= number < @entries.size { result == no_entry() }

  @entries.get(number) else no_entry()
}

pub spec fn no_entry() -> Entry {
  Entry { piece: nobody.piece, parent: -1, start: 0, size: 0, is_live: false }
}

// An empty piece takes up its first address, as malloc(0) does.
pub spec fn Entry.end(self) -> Int { @start + max(@size, 1) }

pub spec fn Entry.overlaps(self, start: Int, size: Int) -> Bool {
  start < @end() and @start < start + max(size, 1)
}

pub spec fn Entry.holds(self, start: Int, size: Int) -> Bool {
  @start <= start and start + max(size, 1) <= @start + @size
}

pub spec fn Entry.is_at(self, span: Span) -> Bool { @start == span.start and @size == span.size }

pub spec fn Model.is_live(self, number: Int) -> Bool { @get(number).is_live }

pub spec fn Model.is_live_allocator(self, number: Int) -> Bool {
  @is_live(number) and @get(number).allocator is not none
}

pub spec fn Model.is_child(self, number: Int, parent: Int) -> Bool {
  @is_live(number) and number != 0 and @get(number).parent == parent
}

// Whether a handle came from this Checker. It may be stale.
pub spec fn Model.made(self, piece: Piece) -> Bool {
  0 <= piece.number < @entries.size and @get(piece.number).piece == piece
}

pub spec fn Model.made_allocator(self, allocator: Allocator) -> Bool {
  @made(allocator.piece) and @get(allocator.piece.number).allocator == allocator
}

// Whether a handle came from another Checker. One that a copy of this Checker made later is neither
// foreign nor made here.
pub spec fn Model.is_foreign(self, piece: Piece) -> Bool {
  not piece.is_from(@id) and piece != address_space.piece
}

// Whether one live piece is inside another, at any depth. A parent is older than its children.
pub spec fn Model.is_inside(self, inner: Int, outer: Int) -> Bool {
  @is_live(inner)
    and @is_live(outer)
    and outer < inner
    and @get(outer).holds(@get(inner).start, @get(inner).size)
}

// The number of the innermost live piece at an address.
pub spec fn Model.innermost(self, address: Int) -> Int {
  opaque

  claim result == 0 or (@is_live(result) and @get(result).overlaps(address, 1))
  claim every number: Int {
    if @is_live(number) and @get(number).overlaps(address, 1) { number <= result }
  }

  @entries.find_last_where(entry => entry.is_live and entry.overlaps(address, 1)) else 0
}

// Whether none of a piece's children takes up any of these bytes, unless it's `ignored`.
pub spec fn Model.is_clear(self, parent: Int, start: Int, size: Int, ignored: Int) -> Bool {
  every number: Int {
    if @is_child(number, parent) and number != ignored { not @get(number).overlaps(start, size) }
  }
}

// Whether these bytes are wholly inside a live piece that hasn't handed any of them out.
pub spec fn Model.has_room(self, parent: Int, start: Int, size: Int) -> Bool {
  @has_room_but_for(0, parent, start, size)
}

pub spec fn Model.has_room_but_for(self, ignored: Int, parent: Int, start: Int, size: Int) -> Bool {
  @is_live(parent) and @get(parent).holds(start, size) and @is_clear(parent, start, size, ignored)
}

pub spec fn Model.may_carve(self, parent: Int, start: Int, size: Int) -> Bool {
  @get(parent).allocator is not none and @has_room(parent, start, size)
}

pub spec fn Model.may_access(self, number: Int, start: Int, size: Int) -> Bool {
  if size == 0 { @is_live(number) } else { @has_room(number, start, size) }
}

// Whether there are some bytes, and all are in this live block.
pub spec fn Model.is_in_block(self, number: Int, bytes: Span) -> Bool {
  entry = @get(number)
  entry.is_live
    and entry.allocator is none
    and bytes.size > 0
    and entry.holds(bytes.start, bytes.size)
}

// A move keeps a piece's size unless it's given one.
pub spec fn Model.size_after(self, number: Int, size: u64?) -> Int {
  given = size else return @get(number).size
  given
}

pub spec fn Model.may_reshape(self, by: Int, number: Int, start: Int, size: Int) -> Bool {
  @is_child(number, by) and @has_room_but_for(number, by, start, size) and every inner: Int {
    if @is_child(inner, number) { @get(inner).end() <= @get(number).start + size }
  }
}

// The next five give the model after each kind of change.
pub spec fn Model.carved(
  self,
  piece: Piece,
  parent: Int,
  start: Int,
  size: Int,
  site: Str,
) -> Model {
  opaque

  claim result.id == @id and result.entries.size == @entries.size + 1
  claim every i: Int {
    result.get(i)
      == if i == @entries.size {
        Entry { piece, parent, start, size, site: site_of(site) }
      } else {
        @get(i)
      }
  }

  Model { id: @id, entries: @entries + [Entry { piece, parent, start, size, site: site_of(site) }] }
}

pub spec fn Model.with_allocator(self, allocator: Allocator) -> Model {
  opaque

  claim result.id == @id and result.entries.size == @entries.size
  claim every i: Int { result.get(i) == @after_making(i, allocator) }

  Model { id: @id, entries: range_list(0, @entries.size).map(i => @after_making(i, allocator)) }
}

pub spec fn Model.after_making(self, i: Int, allocator: Allocator) -> Entry {
  if i == allocator.piece.number and @is_live(i) { Entry { ..@get(i), allocator } } else { @get(i) }
}

pub spec fn Model.reshaped(self, number: Int, start: Int, size: Int) -> Model {
  opaque

  claim result.id == @id and result.entries.size == @entries.size
  claim every i: Int { result.get(i) == @after_reshape(i, number, start, size) }

  Model {
    id: @id,
    entries: range_list(0, @entries.size).map(i => @after_reshape(i, number, start, size)),
  }
}

pub spec fn Model.after_reshape(self, i: Int, number: Int, start: Int, size: Int) -> Entry {
  entry = @get(i)
  if i == number and entry.is_live { return Entry { ..entry, start, size } }
  if @is_inside(i, number) {
    Entry { ..entry, start: entry.start + start - @get(number).start }
  } else {
    entry
  }
}

// A reset ends what's inside a piece, and a free ends the piece too.
pub spec fn Model.ended(self, number: Int, is_freed: Bool, site: Str) -> Model {
  opaque

  claim result.id == @id and result.entries.size == @entries.size
  claim every i: Int { result.get(i) == @after_ending(i, number, is_freed, site) }

  Model {
    id: @id,
    entries: range_list(0, @entries.size).map(i => @after_ending(i, number, is_freed, site)),
  }
}

pub spec fn Model.after_ending(self, i: Int, number: Int, is_freed: Bool, site: Str) -> Entry {
  if @is_inside(i, number) or (is_freed and i == number and @is_live(i)) {
    Entry { ..@get(i), is_live: false, ending_site: site_of(site) }
  } else {
    @get(i)
  }
}

// Whether a chain has a piece, its parent, and so on out to its heap, and says where each was
// carved and where each live one is.
pub spec fn Model.is_chain(self, chain: [Owner], number: Int) -> Bool {
  opaque

  (chain.first()?.piece.number else 0) == number and every depth, owner in chain {
    entry = @get(owner.piece.number)
    @made(owner.piece)
      and owner.piece.number != 0
      and owner.site == entry.site
      and entry.parent == (chain.get(depth + 1)?.piece.number else 0)
      and if entry.is_live {
        owner.start is some(start) and start == entry.start and owner.size == entry.size
      } else {
        owner.start is none
      }
  }
}

// Whether a chain has no gaps, wherever it starts.
pub spec fn Model.is_whole(self, chain: [Owner]) -> Bool {
  @is_chain(chain, chain.first()?.piece.number else 0)
}

// Whether a report has a piece's whole chain, unless it says that the piece is dead and forgotten.
// It blames the site of the call that ended the piece, if any did.
// What a piece runs into is always another piece, though an allocator can be sent to itself.
pub spec fn Model.explains(self, report: Report, piece: Piece) -> Bool {
  (report.problem is :gone(_)) == not @is_live(piece.number)
    and report.problem is not :foreign
    and (report.problem is :gone(:forgotten) or @is_chain(report.owners, piece.number))
    and report.ending_site
      == (if report.problem is :gone(:forgotten) { none } else { @get(piece.number).ending_site })
    and @is_whole(report.others)
    and (report.problem is :wrong_allocator(_)
      or report.others.first()?.piece.number != piece.number)
}

// The same, for a call that was sent to `by`. If that's the wrong allocator, as another Checker's
// always is, it names the right one.
pub spec fn Model.explains_owner(self, report: Report, by: Allocator, piece: Piece) -> Bool {
  parent = @get(piece.number).parent
  @explains(report, piece)
    and if @is_child(piece.number, parent)
        and (parent != by.piece.number or @is_foreign(by.piece)) {
          report.problem is :wrong_allocator(named) and @get(parent).allocator == named
        }
}

// Whether a report says that its piece is another Checker's, and gives it no owners here.
pub spec fn disowns(report: Report) -> Bool {
  report.problem is :foreign and report.owners.is_empty() and report.ending_site is none
}

// Whether a report is right for a call on an allocator. One that a copy of this Checker made later
// can have a live block's handle, and then it's called foreign.
pub spec fn Model.explains_allocator(self, report: Report, allocator: Allocator) -> Bool {
  entry = @get(allocator.piece.number)
  if entry.is_live and entry.allocator is none {
    return disowns(report) and report.others.is_empty()
  }

  @explains(report, allocator.piece)
}

// The same for a carve, except that a lack of room comes first.
pub spec fn Model.explains_carve(
  self,
  report: Report,
  from: Allocator,
  start: Int,
  size: Int,
) -> Bool {
  if @has_room(from.piece.number, start, size) { return @explains_allocator(report, from) }
  @explains(report, from.piece)
}

// Whether a report is right for a piece that was sent to an allocator, when either is foreign.
pub spec fn Model.explains_foreign(self, report: Report, by: Allocator, piece: Piece) -> Bool {
  if @is_foreign(piece) { return disowns(report) }
  report.others.is_empty() and if @made(piece) { @explains_owner(report, by, piece) }
}

// The sum of the sizes of a piece's live children.
pub spec fn Model.handed_out(self, number: Int) -> Int {
  opaque

  range_list(0, @entries.size)
    .sum(child => if @is_child(child, number) { @get(child).size } else { 0 })
}

pub spec fn Model.child_count(self, number: Int) -> Int {
  opaque

  range_list(0, @entries.size).count(child => @is_child(child, number))
}

pub spec fn Model.is_tally(self, tally: Tally, number: Int) -> Bool {
  tally.piece_count == @child_count(number) and tally.bytes == @handed_out(number)
}

// A piece's size, less the sizes of its live children.
pub spec fn Model.own_bytes(self, number: Int) -> Int {
  opaque

  @get(number).size - @handed_out(number)
}

// Whether a row has some pieces, oldest first, that all have its site and kind, and has their
// bytes.
pub spec fn Model.is_row(self, row: Row) -> Bool {
  not row.pieces.is_empty()
    and row.bytes == row.pieces.sum(piece => @own_bytes(piece.number))
    and (every piece in row.pieces {
      entry = @get(piece.number)
      @made(piece) and entry.site == row.site and (entry.allocator is none) == (row.kind == :block)
    })
    and every j in 0..row.pieces.size {
      every i in 0..j { row.pieces[i].number < row.pieces[j].number }
    }
}

// Whether a survey has just the pieces inside `outer` whose numbers are higher than `after`. None
// can be there twice, since no two rows have the same site and kind.
pub spec fn Model.is_survey(self, survey: Survey, outer: Int, after: Int) -> Bool {
  rows = survey.rows
  (every row in rows {
    @is_row(row)
      and every piece in row.pieces { @is_inside(piece.number, outer) and piece.number > after }
  })
    and (every number: Int {
      if @is_inside(number, outer) and number > after {
        any row in rows { row.pieces.has(@get(number).piece) }
      }
    })
    and (every j in 0..rows.size {
      every i in 0..j {
        (rows[i].site != rows[j].site or rows[i].kind != rows[j].kind)
          and comes_before(rows[i], rows[j])
      }
    })
    and survey.piece_count == rows.sum(row => row.pieces.size)
    and survey.bytes == rows.sum(row => row.bytes)
}

pub spec fn comes_before(a: Row, b: Row) -> Bool {
  a.bytes > b.bytes
    or (a.bytes == b.bytes
      and (a.pieces.first()?.number else 0) < (b.pieces.first()?.number else 0))
}

// Whether every earlier handle still stands for the same piece, with the same site, and every dead
// piece is still dead, by the same call.
pub spec fn Model.follows(self, was: Model) -> Bool {
  @id == was.id and was.entries.size <= @entries.size and every number in 0..was.entries.size {
    (before, now) = (was.get(number), @get(number))
    now.piece == before.piece
      and now.parent == before.parent
      and now.site == before.site
      and (before.allocator is none or now.allocator == before.allocator)
      and (before.is_live or (not now.is_live and now.ending_site == before.ending_site))
  }
}

// What's always true of a Checker's model. Two live pieces share an address only if one is inside
// the other.
pub spec fn Model.is_nested(self) -> Bool {
  @get(0) == Model.new(@id).entries[0]
    and @entries.size > 0
    and (every number in 0..@entries.size {
      entry = @get(number)
      entry.piece.number == number
        and -1 <= entry.parent < number
        and (number == 0 or (entry.parent >= 0 and entry.piece.is_from(@id)))
        and entry.size >= 0
        and (entry.ending_site is none or not entry.is_live)
        and if entry.allocator is some(own) { own.piece == entry.piece }
    })
    and (every number in 1..@entries.size {
      if @is_live(number) {
        @is_inside(number, @get(number).parent)
          and @get(@get(number).parent).allocator is not none
          and @get(number).start >= 0
          and @get(number).end() <= u64.max_value()
      }
    })
    and @has_no_overlaps()
}

pub spec fn Model.has_no_overlaps(self) -> Bool {
  opaque

  every outer: Int {
    every inner: Int {
      entry = @get(inner)
      if entry.is_live
          and @is_live(outer)
          and outer < inner
          and @get(outer).overlaps(entry.start, entry.size) {
        @is_inside(inner, outer) and outer <= entry.parent
      }
    }
  }
}
