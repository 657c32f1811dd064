// Makes random calls on the real checker and the plain one, and compares all that they say. A twin
// of the real one gets the same calls, so that its handles are as alike as another checker's can
// be. The twin is given no sites, and has to accept just the same calls.

import nestcheck { Allocator, Checker, Piece, Report, Span, Tally, address_space }
import random { Rng }
import ./reports { report_of }
import ./plain { Plain, PlainRow, PlainTally, Refusal }

// The memory is small, so that calls collide and addresses are reused.
const memory_size = 80

type Kind = carve | make_allocator | resize | move | free | free_at | reset | check | check_at
const weights = [10.0, 4.0, 2.0, 3.0, 1.5, 1.5, 0.4, 3.0, 2.0]

// A negative number means the twin's handle.
data Call { kind: Kind, by: Int, piece: Int, start: Size, size: Size, site: Text = "" }

// The handles are indexed by their numbers.
type Real {
  checker: Checker,
  pieces: List<Piece> = [address_space.piece],
  allocators: Map<Int, Allocator> = Map.of_pairs([(0, address_space)]),
}

// Most calls name a live piece, its own allocator and bytes near it, since few others get far.
fn random_call(edit rng: Rng, plain: Plain) -> Call {
  kind = Kind.all[rng.weighted(weights) else panic("the weights are positive")]
  near = plain.innermost(rng.below(memory_size))
  piece = if rng.chance(0.85) { near } else { rng.below(plain.plots.size) }
  plot = plain.plots[piece]
  var by = if kind is :carve | :reset or piece == 0 { piece } else { plot.parent }
  if rng.chance(0.15) { by = rng.below(plain.plots.size) }
  while not plain.plots[by].is_allocator { by = plain.plots[by].parent }

  room = min(plot.size, memory_size)
  start = if rng.chance(0.3) { plot.start } else { max(plot.start + rng.between(-3, room), 0) }
  Call { kind, by, piece, start, size: rng.below(if rng.chance(0.5) { 5 } else { room + 3 }) }
}

// Some are common, and some are new to the checker.
fn random_site(edit rng: Rng) -> Text {
  if rng.chance(0.3) { "" } else { "s{rng.below(if rng.chance(0.7) { 3 } else { 1000 })}" }
}

fn with_twins_handles(edit rng: Rng, call: Call) -> Call {
  (by, piece) = [(-1, 1), (1, -1), (-1, -1)][rng.below(3)]
  Call { ..call, by: by * call.by, piece: piece * call.piece }
}

fn Real.make(edit self, call: Call, twin: Real) -> Tally? {
  allocators = if call.by < 0 { twin.allocators } else { @allocators }
  by = allocators.get(call.by.abs()) else panic("only an allocator is chosen")
  piece = if call.piece < 0 { twin.pieces[-call.piece] } else { @pieces[call.piece] }
  (start, size) = (u64(call.start), u64(call.size))
  match call.kind {
    :carve => @pieces.push(@checker.carve(by, start, size, call.site))
    :make_allocator => @allocators[call.piece] = @checker.make_allocator(piece, "a{call.piece}")
    :resize => @checker.resize(by, piece, size)
    :move => @checker.move(by, piece, start, size)
    :free => return @checker.free(by, piece, call.site)
    :free_at => return @checker.free_at(by, start, call.site)
    :reset => return @checker.reset(by, call.site)
    :check => @checker.check(piece, start, size)
    :check_at => @checker.check_at(start, size)
  }

  none
}

fn make_plain(edit plain: Plain, call: Call) -> PlainTally? {
  match call.kind {
    :carve => plain.carve(call.by, call.start, call.size, call.site)
    :make_allocator => plain.make_allocator(call.piece)
    :resize => plain.move(call.by, call.piece, plain.plots[call.piece.abs()].start, call.size)
    :move => plain.move(call.by, call.piece, call.start, call.size)
    :free => return plain.free(call.by, call.piece, call.site)
    :free_at => return plain.free_at(call.by, call.start, call.site)
    :reset => return plain.reset(call.by, call.site)
    :check => plain.check(call.piece, call.start, call.size)
    :check_at => plain.check_at(call.start, call.size)
  }

  none
}

fn as_refusal(report: Report) -> Refusal {
  problem = match report.problem {
    :gone(:freed(piece)) => "freed {piece.number}"
    :gone(:reset(allocator)) => "reset {allocator.piece.number}"
    :gone(:forgotten) => "forgotten"
    :wrong_allocator(right) => "belongs to {right.piece.number}"
    else => "{report.problem}"
  }

  expect "{report}".starts_with("bad ")
  chain = report.owners.map(owner => owner.piece.number)
  sites = report.owners.map(owner => site_text(owner.site))
  Refusal { problem, chain, sites, ending_site: site_text(report.ending_site) }
}

fn site_text(site: Text?) -> Text {
  expect site != ""
  site else ""
}

fn Real.expect_same_state(self, plain: Plain) {
  for number, plot in plain.plots[1..] {
    span = Span { start: u64(plot.start), size: u64(plot.size) }
    expect @checker.span_of(@pieces[number + 1]) == if plot.ending is none { span } else { none }
    parent = @checker.allocator_of(@pieces[number + 1])?.piece.number
    expect parent == if plot.ending is none { plot.parent } else { none }
  }

  for byte in 0..memory_size {
    owners = @checker.owners(u64(byte))
    expect owners.map(owner => owner.piece.number) == plain.chain(plain.innermost(byte))
    for owner in owners {
      plot = plain.plots[owner.piece.number]
      expect owner.start == u64(plot.start) and owner.size == u64(plot.size)
      expect owner.name == if plot.is_allocator { "a{owner.piece.number}" } else { none }
      expect site_text(owner.site) == plot.site
    }
  }
}

// Surveys any allocator that there has been, which may be the twin's.
fn Real.expect_same_survey(self, edit rng: Rng, plain: Plain, twin: Real) -> Text {
  number = @allocators.key_at(rng.below(@allocators.size))
  is_foreign = number != 0 and rng.chance(0.05)
  after = if rng.chance(0.5) { 0 } else { rng.below(@checker.carve_count() + 1) }
  expect @checker.carve_count() == plain.plots.size - 1
  allocator = if is_foreign { twin.allocators[number] } else { @allocators[number] }
  survey = @checker.survey(allocator, after) catch report {
    var same = copy @checker
    expect report_of(() => same.reset(allocator)) == Report { ..report, action: :reset }
    expect plain.survey(if is_foreign { -number } else { number }, after) fails _
    return as_refusal(report).problem
  }

  wanted = plain.survey(if is_foreign { -number } else { number }, after)
  expect wanted == survey.rows.map(row => PlainRow {
    site: site_text(row.site),
    is_allocator: row.kind == :allocator,
    bytes: Int(row.bytes),
    pieces: row.pieces.map(piece => piece.number),
  })

  expect survey.rows.all(row => row.pieces.all(piece => piece == @pieces[piece.number]))
  expect survey.piece_count == wanted.sum(row => row.pieces.size)
  expect Int(survey.bytes) == wanted.sum(row => row.bytes)
  "ok"
}

// Rule 1, from the real checker's own spans, so that it doesn't rest on the plain one's refusals.
fn Real.expect_nested(self, plain: Plain) {
  var taken = Set<(Int, u64)>()
  for number in 1..@pieces.size {
    span = @checker.span_of(@pieces[number]) else continue
    parent = plain.plots[number].parent
    outer = @checker.span_of(@pieces[parent]) else panic("a live piece has outlived its parent")
    for byte in span.start..span.start + span.size {
      expect outer.start <= byte < outer.start + outer.size
      expect taken.add((parent, byte))
    }
  }
}

// Returns each kind of call and the first word of each outcome that it met.
fn compare(seed: u64, steps: Size, history: Size) -> Set<Text> {
  var rng = random.new(seed), real = Real { checker: Checker.new(history) }, plain = Plain {}
  var twin = Real { checker: Checker.new(history) }, seen = Set<Text>(), last_live = List<Int>()
  var site_rng = random.new(~seed), survey_rng = random.new(seed +% 1)
  for _ in 0..steps {
    var call = random_call(edit rng, plain)
    if rng.chance(0.1) { call = with_twins_handles(edit rng, call) }
    var got: Refusal? = none, wanted: Refusal? = none, is_twin_refused = false
    var tally: Tally? = none, twins_tally: Tally? = none, wanted_tally: PlainTally? = none
    { twins_tally = twin.make(call, real) } catch _ { is_twin_refused = true }
    call.site = random_site(edit site_rng)
    { tally = real.make(call, twin) } catch report { got = as_refusal(report) }
    expect is_twin_refused == (got is not none) and twins_tally == tally
    { wanted_tally = make_plain(edit plain, call) } catch refusal { wanted = refusal }
    expect tally.map(it => PlainTally { pieces: it.piece_count, bytes: Int(it.bytes) })
      == wanted_tally
    if got?.problem == "forgotten" {
      refusal = wanted else panic("a live piece was forgotten")
      expect refusal.problem.starts_with("freed") or refusal.problem.starts_with("reset")
      expect plain.plots.size - last_live[refusal.chain[0]] > history
    } else {
      expect got == wanted
    }

    // This has how many pieces had been carved when each was last seen alive.
    last_live.grow_to(plain.plots.size, 0)
    for number, plot in plain.plots {
      if plot.ending is none { last_live[number] = plain.plots.size }
    }

    real.expect_same_state(plain)
    real.expect_nested(plain)
    _ = seen.add("survey {real.expect_same_survey(edit survey_rng, plain, twin).cut(' ').0}")
    _ = seen.add("{call.kind} {(wanted?.problem else "ok").cut(' ').0}")
  }

  seen
}

test "the checker agrees with a plain one" (seed: u64) { _ = compare(seed, 280, history: 280) }

test "it still agrees when it reuses its records" (seed: u64) {
  _ = compare(seed, 280, history: each(0, 3))
}

test "the random calls reach every outcome" {
  var seen = Set<Text>()
  for seed in 0..40 { seen.add_all(compare(u64(seed), 400, history: 400)) }
  outcomes = [
    ("carve", "ok outside overlap freed reset foreign"),
    ("make_allocator", "ok already_allocator freed reset foreign"),
    ("resize", "ok leaves_parent overlap cuts_off belongs permanent freed reset foreign"),
    ("move", "ok leaves_parent overlap cuts_off belongs permanent freed reset foreign"),
    ("free", "ok belongs permanent freed reset foreign"),
    ("free_at", "ok belongs not_carved not_start"),
    ("reset", "ok freed reset foreign"),
    ("check", "ok outside handed_out freed reset foreign"),
    ("check_at", "ok outside not_carved"),
    ("survey", "ok freed reset foreign"),
  ]

  wanted = outcomes.flat_map(((kind, words)) => words.words().map(word => "{kind} {word}"))
  expect wanted.filter(outcome => not seen.has(outcome)) == []
}
