// A slow and obvious checker, written from the rules. It shares no code with the real one: it keeps
// absolute addresses in one list, looks at each byte in turn, and ends every descendant at once.
// A piece is known by its number, and piece 0 is the address space. A negative number is another
// checker's.

pub data Plot {
  parent: Int,
  start: Int,
  size: Int,
  is_allocator: Bool = false,
  site: Text = "",
  ending: Text? = none,
  ending_site: Text = "",
}

pub data Plain {
  plots: List<Plot> = [Plot { parent: -1, start: 0, size: 1 << 40, is_allocator: true }],
}

// It has the site of each piece in the chain, and of the call that's blamed.
pub data Refusal { problem: Text, chain: List<Int>, sites: List<Text> = [], ending_site: Text = "" }

pub data PlainRow { site: Text, is_allocator: Bool, bytes: Int, pieces: List<Int> }

pub data PlainTally { pieces: Int, bytes: Int }

pub fn Plain.chain(self, piece: Int) -> List<Int> {
  if piece == 0 { [] } else { [piece] + @chain(@plots[piece].parent) }
}

// A piece is carved after its parent, so the last one that has a byte is the innermost.
pub fn Plain.innermost(self, byte: Int) -> Int {
  @plots.find_last_where(plot => plot.takes(byte)) else panic("the address space has every byte")
}

pub fn Plain.carve(edit self, from: Int, start: Int, size: Int, site: Str) {
  @check_live(from)
  bytes = range(start, max(size, 1))
  if not bytes.all(byte => @plots[from].has(byte)) { @refuse("outside", from) }
  if bytes.any(byte => @innermost(byte) != from) { @refuse("overlap", from) }
  @plots.push(Plot { parent: from, start, size, site })
}

pub fn Plain.make_allocator(edit self, piece: Int) {
  @check_live(piece)
  if @plots[piece].is_allocator { @refuse("already_allocator", piece) }
  @plots[piece].is_allocator = true
}

pub fn Plain.move(edit self, by: Int, piece: Int, start: Int, size: Int) {
  @check_owner(by, piece)
  bytes = range(start, max(size, 1))
  if not bytes.all(byte => @plots[by].has(byte)) { @refuse("leaves_parent", piece) }
  if bytes.any(byte => @innermost(byte) != by and not @chain(@innermost(byte)).has(piece)) {
    @refuse("overlap", piece)
  }

  before = @plots[piece]
  if range(before.start + size, before.size - size).any(byte => @innermost(byte) != piece) {
    @refuse("cuts_off", piece)
  }

  for each in @inside(piece) + [piece] { @plots[each].start += start - before.start }
  @plots[piece].size = size
}

pub fn Plain.free(edit self, by: Int, piece: Int, site: Str) -> PlainTally {
  @check_owner(by, piece)
  tally = @tally(piece)
  for each in @inside(piece) + [piece] { @plots[each].end("freed {piece}", site) }
  tally
}

pub fn Plain.free_at(edit self, by: Int, address: Int, site: Str) -> PlainTally {
  piece = @innermost(address)
  if piece == 0 or piece == by { @refuse("not_carved", piece) }
  if @plots[piece].start != address {
    @refuse(if @plots[piece].is_allocator { "not_carved" } else { "not_start" }, piece)
  }

  @free(by, piece, site)
}

pub fn Plain.reset(edit self, allocator: Int, site: Str) -> PlainTally {
  @check_live(allocator)
  tally = @tally(allocator)
  for each in @inside(allocator) { @plots[each].end("reset {allocator}", site) }
  tally
}

pub fn Plain.check(self, piece: Int, start: Int, size: Int) {
  @check_live(piece)
  if not range(start, size).all(byte => @plots[piece].has(byte)) { @refuse("outside", piece) }
  if range(start, size).any(byte => @innermost(byte) != piece) { @refuse("handed_out", piece) }
}

pub fn Plain.check_at(self, start: Int, size: Int) {
  piece = @innermost(start)
  if size > 0 and @plots[piece].is_allocator { @refuse("not_carved", piece) }
  @check(piece, start, size)
}

// Gives each byte to its innermost piece, and each piece to the row of its site and kind.
pub fn Plain.survey(self, allocator: Int, after: Int) -> List<PlainRow> {
  @check_live(allocator)
  end = @inside(0).map(each => @plots[each].start + @plots[each].size).max() else 0
  owners = range(0, end)
    .map(byte => @plots.find_last_where(plot => plot.ending is none and plot.has(byte)))
  var rows = List<PlainRow>()
  for piece in @inside(allocator).filter(each => each > after) {
    Plot { site, is_allocator, .. } = @plots[piece]
    at = rows.find_where(row => row.site == site and row.is_allocator == is_allocator)
      else rows.size
    if at == rows.size {
      rows.push(PlainRow { site, is_allocator, bytes: 0, pieces: [] })
    }

    rows[at].pieces.push(piece)
    rows[at].bytes += owners.count(owner => owner == piece)
  }

  rows.sorted_by(row => (-row.bytes, row.pieces[0]))
}

fn range(start: Int, size: Int) -> List<Int> { List.filled_by(max(size, 0), i => start + i) }

fn Plot.has(self, byte: Int) -> Bool { @start <= byte < @start + @size }

fn Plot.end(edit self, ending: Str, site: Str) {
  @ending = ending
  @ending_site = site
}

fn Plot.takes(self, byte: Int) -> Bool { @ending is none and (@has(byte) or byte == @start) }

fn Plain.inside(self, outer: Int) -> List<Int> {
  range(1, @plots.size - 1).filter(
    each => each != outer
      and @plots[each].ending is none
      and (outer == 0 or @chain(each).has(outer))
  )
}

fn Plain.tally(self, piece: Int) -> PlainTally {
  own = @plots.filter(plot => plot.parent == piece and plot.ending is none)
  PlainTally { pieces: own.size, bytes: own.sum(plot => plot.size) }
}

fn Plain.check_live(self, piece: Int) {
  if piece < 0 { fail Refusal { problem: "foreign", chain: [] } }
  if @plots[piece].ending is some(ending) { @refuse(ending, piece) }
}

fn Plain.check_owner(self, by: Int, piece: Int) {
  @check_live(piece)
  if piece == 0 { @refuse("permanent", piece) }
  if @plots[piece].parent != by { @refuse("belongs to {@plots[piece].parent}", piece) }
}

fn Plain.refuse(self, problem: Str, piece: Int) {
  chain = @chain(piece)
  sites = chain.map(owner => @plots[owner].site)
  fail Refusal { problem, chain, sites, ending_site: @plots[piece].ending_site }
}
