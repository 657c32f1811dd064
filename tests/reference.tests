// The checker as it was before it was tuned, with a sorted list for each allocator's children, and
// a record of every piece there has ever been. Unlike the one in plain.tests it can follow large
// sizes and many pieces, and it gives whole reports. A piece is known by its number, and a negative
// number is another checker's.

import nestcheck {
  Action, Allocator, Ending, Owner, Piece, Problem, Report, Row, Span, Survey, Tally, address_space,
}

pub data Record {
  piece: Piece,
  parent: Int,
  offset: u64,
  size: u64,
  site: Text? = none,
  allocator: Allocator? = none,
  children: List<Int> = [],
  cut: Ending? = none,
  cut_site: Text? = none,
  cut_at: Int = 0,  // The number of the last piece that had been carved by then.
}

pub data Reference {
  records: List<Record> = [
    Record {
      piece: address_space.piece,
      parent: 0,
      offset: 0,
      size: u64.max_value(),
      allocator: address_space,
    },
  ],
}

// The handles are the real checker's, so that the two can give equal reports.
pub fn Reference.carve(edit self, from: Int, bytes: Span, site: Text?, made: Piece?) {
  @check_live(from, :carve(bytes))
  @check_room(from, from, bytes, :carve(bytes), :outside)
  piece = made else panic("a good carve was rejected")
  expect piece.number == @records.size
  offset = bytes.start - @span(from).start
  @records.push(Record { piece, parent: from, offset, size: bytes.size, site })
  @link(piece.number)
}

pub fn Reference.make_allocator(edit self, piece: Int, made: Allocator?) {
  @check_live(piece, :make_allocator)
  if @records[piece].allocator is not none { @refuse(:make_allocator, :already_allocator, piece) }
  @records[piece].allocator = made else panic("a good allocator was rejected")
}

pub fn Reference.reshape(edit self, by: Int, piece: Int, to: Span, action: Action) {
  @check_owner(by, piece, action)
  @check_room(by, piece, to, action, :leaves_parent)
  from = @span(piece)
  if to.size < from.size {
    lost = Span { start: from.start + to.size, size: from.size - to.size }
    if @last_child_in(piece, lost) is some(child) { @refuse(action, :cuts_off, piece, child) }
  }

  @unlink(piece)
  @records[piece].offset = to.start - @span(by).start
  @records[piece].size = to.size
  @link(piece)
}

pub fn Reference.free(
  edit self,
  by: Int,
  piece: Int,
  site: Text?,
  action: Action = :free,
) -> Tally {
  @check_owner(by, piece, action)
  tally = @tally(piece)
  @unlink(piece)
  @cut(piece, :freed(@records[piece].piece), site)
  tally
}

pub fn Reference.free_at(edit self, by: Int, address: u64, site: Text?) -> Tally {
  piece = @innermost(address)
  is_start = @span(piece).start == address
  if @records[piece].allocator is not none and (not is_start or piece == by or piece == 0) {
    @refuse(:free_at(address), :not_carved, piece)
  }

  if not is_start { @refuse(:free_at(address), :not_start, piece) }
  @free(by, piece, site, :free_at(address))
}

pub fn Reference.reset(edit self, piece: Int, site: Text?) -> Tally {
  @check_live(piece, :reset)
  tally = @tally(piece)
  for child in @records[piece].children.take() { @cut(child, :reset(@allocator(piece)), site) }
  tally
}

fn Reference.tally(self, piece: Int) -> Tally {
  children = @records[piece].children
  Tally { piece_count: children.size, bytes: children.sum(child => @records[child].size) }
}

pub fn Reference.check(self, piece: Int, bytes: Span) {
  @check_live(piece, :access(bytes))
  if bytes.size == 0 { return }
  if not holds(@span(piece), bytes) {
    @refuse(:access(bytes), :outside, piece, @first_stray(piece, bytes))
  }

  if @last_child_in(piece, bytes) is some(child) {
    @refuse(:access(bytes), :handed_out, piece, @innermost(max(bytes.start, @span(child).start)))
  }
}

pub fn Reference.check_at(self, bytes: Span) {
  if bytes.size == 0 { return }
  piece = @innermost(bytes.start)
  if @records[piece].allocator is not none { @refuse(:access(bytes), :not_carved, piece) }
  @check(piece, bytes)
}

pub fn Reference.survey(self, outer: Int, after: Int) -> Survey {
  @check_live(outer, :survey)
  pieces = @inside(outer).filter(piece => piece > after).sorted()
  var rows = Map<(Text, Bool), Row>()
  for piece in pieces {
    record = @records[piece]
    is_block = record.allocator is none
    empty = Row {
      site: record.site,
      kind: if is_block { :block } else { :allocator },
      bytes: 0,
      pieces: [],
    }

    edit row = rows.get_or_insert((record.site else "", is_block), empty)
    row.pieces.push(record.piece)
    row.bytes += record.size - record.children.sum(child => @records[child].size)
  }

  Survey {
    allocator: @chain(outer).first(),
    piece_count: pieces.size,
    bytes: rows.values().sum(row => row.bytes),
    rows: rows.values().sorted_by(row => (~row.bytes, row.pieces[0].number)),
  }
}

fn Reference.inside(self, outer: Int) -> List<Int> {
  @records[outer].children.flat_map(child => [child] + @inside(child))
}

pub fn Reference.allocator(self, piece: Int) -> Allocator {
  @records[piece].allocator else panic("only an allocator is chosen")
}

// A piece that's gone keeps its last offset in its parent.
pub fn Reference.span(self, piece: Int) -> Span {
  record = @records[piece]
  base = if piece == 0 { 0 } else { @span(record.parent).start }
  Span { start: base +% record.offset, size: record.size }
}

// Returns the piece whose cut ended this one, or none if it's live.
pub fn Reference.ended_by(self, piece: Int) -> Int? {
  if piece == 0 { return none }
  if @records[piece].cut is not none { piece } else { @ended_by(@records[piece].parent) }
}

pub fn Reference.innermost(self, address: u64) -> Int {
  var piece = 0
  while @last_child_in(piece, Span { start: address, size: 1 }) is some(child) { piece = child }
  piece
}

pub fn Reference.chain(self, piece: Int) -> List<Owner> {
  if piece <= 0 { return [] }
  record = @records[piece]
  name: Text? = if record.allocator is none { none } else { "a{piece}" }
  start: u64? = if @ended_by(piece) is none { @span(piece).start } else { none }
  owner = Owner { piece: record.piece, name, size: record.size, start, site: record.site }
  [owner] + @chain(record.parent)
}

fn holds(outer: Span, inner: Span) -> Bool {
  outer.start <= inner.start and end(inner) <= end(outer)
}

fn end(span: Span) -> i128 { i128(span.start) + span.size }

fn Reference.last_child_in(self, parent: Int, bytes: Span, ignored: Int = 0) -> Int? {
  base = i128(@span(parent).start)
  children = @records[parent].children
  below = children.partition_point(child => base + @records[child].offset < end(bytes))
  last = try children[..below].last_where(child => child != ignored)
  if base + @records[last].offset + max(@records[last].size, 1) > bytes.start { last } else { none }
}

fn Reference.first_stray(self, piece: Int, bytes: Span) -> Int {
  own = @span(piece)
  @innermost(if own.start <= bytes.start < end(own) { own.start + own.size } else { bytes.start })
}

fn Reference.link(edit self, piece: Int) {
  at = @position(piece)
  @records[@records[piece].parent].children.insert(at, piece)
}

fn Reference.unlink(edit self, piece: Int) {
  at = @position(piece)
  @records[@records[piece].parent].children.remove(at)
}

fn Reference.position(self, piece: Int) -> Int {
  record = @records[piece]
  @records[record.parent].children.partition_point(child => @records[child].offset < record.offset)
}

fn Reference.cut(edit self, piece: Int, ending: Ending, site: Text?) {
  @records[piece].cut_site = site
  @records[piece].cut = ending
  @records[piece].cut_at = @records.size - 1
}

fn Reference.check_live(self, piece: Int, action: Action) {
  problem: Problem = if piece < 0 {
    :foreign
  } else {
    :gone(@records[@ended_by(piece) else return].cut else panic("it was cut"))
  }

  other = if action is :access(bytes) { @innermost(bytes.start) } else { 0 }
  @refuse(action, problem, piece, other)
}

fn Reference.check_owner(self, by: Int, piece: Int, action: Action) {
  if piece < 0 { @refuse(action, :foreign, piece, by) }
  @check_live(piece, action)
  if piece == 0 { @refuse(action, :permanent, piece) }
  parent = @records[piece].parent
  if parent != by {
    @refuse(action, :wrong_allocator(@allocator(parent)), piece, by)
  }
}

fn Reference.check_room(self, parent: Int, piece: Int, to: Span, action: Action, outside: Problem) {
  wanted = Span { start: to.start, size: max(to.size, 1) }
  if not holds(@span(parent), wanted) {
    @refuse(action, outside, piece, @first_stray(parent, wanted))
  }

  if @last_child_in(parent, wanted, piece) is some(other) {
    @refuse(action, :overlap, piece, other)
  }
}

fn Reference.refuse(self, action: Action, problem: Problem, piece: Int, other: Int = 0) {
  runs_into_itself = other == piece and problem is not :wrong_allocator(_) | :foreign
  others = @chain(if runs_into_itself { 0 } else { other })
  var report = Report { action, problem, owners: @chain(piece), others }
  if piece > 0 and @ended_by(piece) is some(cut) { report.ending_site = @records[cut].cut_site }
  fail report
}
