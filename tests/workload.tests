// Runs the real checker beside the reference one on generated allocators: pools and arenas that are
// filled in several ways, drained, refilled and moved, with stray calls in between.

import nestcheck { Allocator, Checker, Piece, Report, Span, Tally, address_space }
import random { Rng }
import ./reference { Reference }

type Call =
  | carve(Int, Span)
  | make_allocator(Int)
  | resize(Int, Int, u64)
  | move(Int, Int, Span)
  | free(Int, Int)
  | free_at(Int, u64)
  | reset(Int)
  | check(Int, Span)
  | check_at(Span)

type Fill = even | ragged | packed | gappy | falling | shuffled | nested

type Pair {
  rng: Rng,
  site_rng: Rng,
  site_chance: F64 = 0.0,
  history: Size,
  checker: Checker,
  reference: Reference = Reference {},
  allocators: List<Int> = [0],
  stranger: Reference = Reference {},  // This has another checker's handles, for negative numbers.
}

fn Pair.piece(self, number: Int) -> Piece {
  if number < 0 { @stranger.records[-number].piece } else { @reference.records[number].piece }
}

fn Pair.id(self, number: Int) -> Allocator {
  if number < 0 { @stranger.allocator(-number) } else { @reference.allocator(number) }
}

// Most are common, and some are new to the checker.
fn Pair.draw_site(edit self) -> Text? {
  if not @site_rng.chance(@site_chance) { return none }
  "s{@site_rng.below(if @site_rng.chance(0.9) { 7 } else { 100_000 })}"
}

// Makes a call on both checkers, and returns whether they accepted it.
fn Pair.make(edit self, call: Call) -> Bool {
  var got: Report? = none, wanted: Report? = none, piece: Piece? = none, id: Allocator? = none
  var tally: Tally? = none, wanted_tally: Tally? = none
  site = @draw_site()
  text = site else ""
  match call {
    :carve(from, bytes) => piece = @checker.carve(@id(from), bytes.start, bytes.size, text)
    :make_allocator(number) => id = @checker.make_allocator(@piece(number), "a{number}")
    :resize(by, number, size) => @checker.resize(@id(by), @piece(number), size)
    :move(by, number, to) => @checker.move(@id(by), @piece(number), to.start, to.size)
    :free(by, number) => tally = @checker.free(@id(by), @piece(number), text)
    :free_at(by, address) => tally = @checker.free_at(@id(by), address, text)
    :reset(number) => tally = @checker.reset(@id(number), text)
    :check(number, bytes) => @checker.check(@piece(number), bytes.start, bytes.size)
    :check_at(bytes) => @checker.check_at(bytes.start, bytes.size)
  } catch report {
    got = report
  }

  match call {
    :carve(from, bytes) => @reference.carve(from, bytes, site, piece)
    :make_allocator(number) => @reference.make_allocator(number, id)
    :resize(by, number, size) => {
      start = if number < 0 { 0 } else { @reference.span(number).start }
      @reference.reshape(by, number, Span { start, size }, :resize(size))
    }

    :move(by, number, to) => @reference.reshape(by, number, to, :move(to.start, to.size))
    :free(by, number) => wanted_tally = @reference.free(by, number, site)
    :free_at(by, address) => wanted_tally = @reference.free_at(by, address, site)
    :reset(number) => wanted_tally = @reference.reset(number, site)
    :check(number, bytes) => @reference.check(number, bytes)
    :check_at(bytes) => @reference.check_at(bytes)
  } catch report {
    wanted = report
  }

  if id is some(made) { @allocators.push(made.piece.number) }
  if got is some(said) and wanted is some(full) and said != full {
    expect said == @without_history(full)
  } else {
    expect got == wanted
  }

  expect tally == wanted_tally
  if got is none { @expect_no_harm(call) }
  got is none
}

// What has to be true once a call is accepted, without the reference's word for it.
fn Pair.expect_no_harm(self, call: Call) {
  match call {
    :carve(from, bytes) =>
      expect @checker.span_of(@piece(from)) is some(outer) and outer.holds(bytes)
    :free(_, number) => expect @checker.span_of(@piece(number)) is none
    :check(number, bytes) => {
      expect @checker.span_of(@piece(number)) is some(own) and (bytes.size == 0 or own.holds(bytes))
    }

    else => {}
  }
}

// The one chain in a report that can be of a dead piece may be left out, if it's older than the
// history.
fn Pair.without_history(self, report: Report) -> Report {
  is_gone = report.problem is :gone(_)
  chain = if is_gone { report.owners } else { report.others }
  ended_by = @reference.ended_by(chain.first()?.piece.number else 0) else return report
  if @reference.records.size - 1 - @reference.records[ended_by].cut_at <= @history { return report }
  if is_gone {
    return Report { ..report, problem: :gone(:forgotten), owners: [], ending_site: none }
  }

  Report { ..report, others: [] }
}

fn Pair.one_of(edit self, sizes: [u64]) -> u64 { sizes[@rng.below(sizes.size)] }

fn Pair.live_allocator(edit self) -> Int {
  loop {
    at = @rng.below(@allocators.size)
    if @reference.ended_by(@allocators[at]) is none { return @allocators[at] }
    _ = @allocators.swap_remove(at)
  }
}

// Half are live, and the rest are any that there have ever been.
fn Pair.any_piece(edit self) -> Int {
  if @rng.chance(0.5) { return @rng.below(@reference.records.size) }
  parent = @live_allocator()
  @rng.choice(@reference.records[parent].children) else parent
}

// Returns bytes that begin or end at one of a piece's edges, or just miss it.
fn Pair.bytes_near(edit self, number: Int) -> Span {
  own = @reference.span(number)
  half = own.size / 2
  start = own.start +% @one_of([0, 0, 0, 1, half, own.size -% 1, own.size, 2 *% own.size, ~u64(0)])
  size = @one_of([0, 1, 1, 8, half, own.size, own.size, own.size +% 1, 40 *% own.size, ~u64(0)])
  Span { start, size }
}

fn Pair.look_around(edit self, number: Int) {
  bytes = @bytes_near(number)
  _ = @make(:check(number, bytes))
  _ = @make(:check_at(bytes))
  is_live = @reference.ended_by(number) is none
  parent = @id(@reference.records[number].parent)
  expect @checker.span_of(@piece(number)) == if is_live { @reference.span(number) } else { none }
  expect @checker.allocator_of(@piece(number)) == if is_live and number > 0 { parent } else { none }

  owners = @reference.chain(@reference.innermost(bytes.start))
  expect @checker.owners(bytes.start) == owners
  starts_here = owners.first()?.start == bytes.start
  expect @checker.piece_at(bytes.start) == if starts_here { owners[0].piece } else { none }
}

fn Pair.survey(edit self, number: Int) {
  after = @site_rng.below(@reference.records.size)
  expect @checker.survey(@id(number), after) == @reference.survey(number, after)
  whole = @checker.survey(@id(number))
  expect whole == @reference.survey(number, 0)

  // No byte is counted twice or left out, so the total is just what the allocator has handed out.
  children = @reference.records[number].children
  expect whole.bytes == children.sum(child => @reference.records[child].size)

  // A reset would take back those same bytes, and so would a free.
  var to_reset = copy @checker, to_free = copy @checker
  tally = to_reset.reset(@id(number))
  expect tally == Tally { piece_count: children.size, bytes: whole.bytes }
  if number != 0 {
    expect to_free.free(@id(@reference.records[number].parent), @piece(number)) == tally
  }
}

fn Pair.make_stray_call(edit self) {
  number = @any_piece()
  parent = @reference.records[number].parent
  by = if @rng.chance(0.9) { parent } else { @reference.records[@any_piece()].parent }
  bytes = @bytes_near(@rng.choice(@reference.records[parent].children) else number)
  _ = @make(match @rng.below(12) {
    0..=2 => :carve(by, bytes)
    3 => :make_allocator(number)
    4..=5 => :resize(by, number, bytes.size)
    6 => :move(by, number, bytes)
    7..=8 => :move(by, number, Span { ..bytes, size: @reference.records[number].size })
    9 => :free(by, number)
    10 => :free_at(by, bytes.start)
    else => :check(by, bytes)
  })

  @look_around(number)
}

// Takes a call that suits one of the stranger's pieces, and gives each of its handles from either
// checker. Those that mention the stranger all have to be rejected.
fn Pair.make_foreign_calls(edit self) {
  number = 1 + @rng.below(@stranger.records.size - 1)
  parent = @stranger.records[number].parent
  own = if number < @reference.records.size { number } else { @any_piece() }
  bytes = if @rng.chance(0.5) { @reference.span(own) } else { @bytes_near(own) }
  var calls: List<Call> = [:make_allocator(-number), :check(-number, bytes)]
  var pairs: List<(Int, Int)> = [(@reference.records[own].parent, -number), (-parent, -number)]
  if parent != 0 {
    calls.extend([:carve(-parent, bytes), :reset(-parent), :free_at(-parent, bytes.start)])
    pairs.push((-parent, own))
  }

  for (by, piece) in pairs {
    calls.extend([:resize(by, piece, bytes.size), :move(by, piece, bytes), :free(by, piece)])
  }

  for call in calls { expect not @make(call) }
  expect @checker.span_of(@piece(-number)) is none
    and @checker.allocator_of(@piece(-number)) is none
  expect @piece(-number) != @piece(own)
    and (parent == 0 or @id(-parent) != @id(@reference.records[own].parent))
}

// Returns an address at or somewhat above the end of an allocator's last piece.
fn Pair.frontier(edit self, parent: Int) -> u64 {
  last = @reference.span(@reference.records[parent].children.last() else parent)
  is_empty = @reference.records[parent].children.is_empty()
  last.start +% (if is_empty { 0 } else { last.size }) +% @one_of([0, 0, 0, 0, 16, 5000, 1 << 33])
}

// Returns the new allocator, or its parent if there was no room.
fn Pair.add_allocator(edit self, parent: Int, bytes: Span) -> Int {
  number = @reference.records.size
  if @make(:carve(parent, bytes)) and @make(:make_allocator(number)) { number } else { parent }
}

fn Pair.fill(edit self, parent: Int) {
  how = Fill.all[@rng.below(Fill.all.size)]
  stride = @one_of([1, 16, 24, 48, 512, 5000, 70_000, 1 << 27])
  var spans = List<Span>(), start = @frontier(parent)
  for _ in 0..@one_of([1, 2, 5, 40, 40, 350]) {
    size = if how is :ragged | :packed { 1 + @rng.next() % stride } else { stride }
    spans.push(Span { start, size })
    start = start +% (if how == :packed { size } else { stride })
    if how == :gappy { start = start +% stride * @one_of([0, 0, 1, 3]) }
  }

  if how == :falling { spans.reverse() }
  if how == :shuffled { @rng.shuffle(edit spans) }
  for bytes in spans {
    inner = if how == :nested { @add_allocator(parent, bytes) } else { parent }
    if not @make(:carve(inner, bytes)) { break }
  }
}

// Frees some of an allocator's pieces, and may carve the same bytes again.
fn Pair.drain(edit self, parent: Int) {
  var victims = @reference.records[parent].children.reversed()
  if @rng.chance(0.7) { @rng.shuffle(edit victims) }
  victims.truncate(Int(@one_of([1, 10, u64(victims.size) * 49 / 50, u64(victims.size)])))
  spans = victims.map(number => @reference.span(number))
  for at, number in victims {
    _ = @make(
      if @rng.chance(0.5) { :free(parent, number) } else { :free_at(parent, spans[at].start) }
    )
  }

  if @rng.chance(0.6) {
    for bytes in spans { _ = @make(:carve(parent, bytes)) }
  }
}

// Shrinks an allocator to just what it has handed out, and moves it to its parent's very end.
fn Pair.squeeze(edit self, parent: Int, number: Int) {
  last = @reference.records[@reference.records[number].children.last() else return]
  (outer, size) = (@reference.span(parent), last.offset + max(last.size, 1))
  _ = @make(:move(parent, number, Span { start: outer.end() - size, size }))
}

fn Pair.step(edit self) {
  number = @live_allocator()
  own = @reference.span(number)
  parent = @reference.records[number].parent
  match @rng.below(18) {
    0..=5 => {
      size = own.size / @one_of([2, 7, 50, 1 << 16])
      @fill(@add_allocator(number, Span { start: @frontier(number), size }))
    }

    6..=7 => @fill(number)
    8..=11 => @drain(number)
    12..=13 => _ = @make(:move(parent, number, Span { ..own, start: @frontier(parent) }))
    14..=15 => @squeeze(parent, number)
    16 => _ = @make(:reset(number))
    else => _ = @make(:free(parent, number))
  }

  @survey(if @reference.ended_by(number) is none { number } else { parent })
  for _ in 0..20 { @look_around(@any_piece()) }
  for _ in 0..@one_of([0, 0, 20]) { @make_stray_call() }
}

fn run(seed: u64, steps: Size) -> Pair {
  history: Size = [0, 7, 300, 65_536][seed % 4]
  checker = Checker.new(history)
  var pair = Pair { rng: random.new(seed), site_rng: random.new(~seed), history, checker }

  // A run starts without sites, and now and then changes how many of its calls have one.
  for _ in 0..steps {
    pair.step()
    if pair.site_rng.chance(0.3) {
      pair.site_chance = [0.0, 0.02, 0.7, 1.0][pair.site_rng.below(4)]
    }
  }

  pair
}

test "whole reports agree with the reference checker's on pools and arenas" (seed: u64) {
  set_time_limit(120s)
  var pair = run(seed, 40)
  pair.survey(0)
  for number in 0..pair.reference.records.size { pair.look_around(number) }
}

// With the same seed, the stranger's handles are as like this checker's as they can be.
test "they agree on another checker's handles too, which change nothing" (
  seed: u64,
  is_twin: Bool,
) {
  set_time_limit(120s)
  var pair = run(seed, 12)
  pair.stranger = run(if is_twin { seed } else { ~seed }, 12).reference
  if pair.stranger.records.size == 1 { return }
  for _ in 0..100 { pair.make_foreign_calls() }
  for number in 0..pair.reference.records.size { pair.look_around(number) }
}
