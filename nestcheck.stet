// A memory checker for allocators inside allocators, such as pools carved from arenas carved from
// heaps. Each allocator tells a Checker what it does, and the Checker keeps track of who owns every
// byte. Addresses are only numbers to it: it never touches the memory.
//
// A call that breaks a rule fails with a Report, and changes nothing.
//
// A carve, a free or a reset may be given a site, which is any text that says where the call was
// made, such as "gun:41". Reports repeat it. An empty one is none.
//
// The claims speak of a Checker's model, which core/model.stet defines. It's a plain list of every
// piece that has been carved, by number. A call that's accepted is always one that the model
// allows. The converse, and what a report says, are claimed for handles that this Checker made. A
// call with another Checker's handle always fails.

pub module

part core/proofs/rules

import ./core/ledger { Ledger, Place }
import ./core/model {
  Model, blocks_are_innermost, disowns, finds_innermost, inside_means_descendant,
  siblings_are_apart,
}
import ./core/report
import ./core/span
import ./core/survey
import ./core/tally { empty_tally }

pub type Piece = ledger.Piece
pub type Allocator = ledger.Allocator
pub type Owner = ledger.Owner
pub type Ending = ledger.Ending
pub type Span = span.Span
pub type Report = report.Report
pub type Action = report.Action
pub type Problem = report.Problem
pub type Survey = survey.Survey
pub type Row = survey.Row
pub type Kind = survey.Kind
pub type Tally = tally.Tally

// The outermost allocator. Carve each heap from it. It's good in every Checker.
pub const address_space: Allocator = ledger.address_space

pub type Checker { ledger: Ledger }
  claim @ledger.is_valid()
  // No number is used twice, and nothing that's dead comes back to life.
  claim every pub method { @model().follows((old self).model()) }

spec fn Checker.model(self) -> Model { @ledger.model }

// For at least `history` carves after a piece has ended, reports can say how it ended and what it
// was inside. After that its handle is still rejected, as `:gone(:forgotten)`.
//
// Each new Checker draws a random id, by which it knows its own handles. A copy has the same one.
pub fn Checker.new(history: Size = 65_536) -> Checker uses Random {
  claim result.model() == Model.new(result.model().id)

  Checker { ledger: Ledger.new(history) }
}

// Records that an allocator has handed out `size` bytes at `start`.
pub inline fn Checker.carve(
  edit self,
  from: Allocator,
  start: u64,
  size: u64,
  site: Str = "",
) -> Piece fails Report {
  spec was = (old self).model()
  spec is_allowed = was.may_carve(from.piece.number, start, size)
  claim if succeeds {
    is_allowed
      and @model() == was.carved(result, from.piece.number, start, size, site)
      and @model().made(result)
  }

  claim if is_allowed and was.made(from.piece) { succeeds }
  claim if fails { identical(self, old self) }
  claim if fails Report(report) and was.made(from.piece) {
    was.explains_carve(report, from, start, size)
  }

  claim if was.is_foreign(from.piece) { fails Report(report) and disowns(report) }

  // It accepts only bytes inside a live parent.
  claim if succeeds and was.made(from.piece) {
    (old self).span_of(from.piece) is some(outer) and outer.holds(Span { start, size })
  }

  bytes = Span { start, size }
  @ledger.try_add(from, bytes, site) else @carve_in_full(from, bytes, site)
}

// Lets other pieces be carved from this one. Reports call it by `name`.
pub fn Checker.make_allocator(edit self, piece: Piece, name: Str) -> Allocator fails Report {
  spec was = (old self).model()
  spec is_allowed = was.is_live(piece.number) and was.get(piece.number).allocator is none
  claim if succeeds {
    is_allowed
      and @model() == was.with_allocator(result)
      and @model().made_allocator(result)
      and result.piece.number == piece.number
  }

  claim if is_allowed and was.made(piece) { succeeds }
  claim if fails { identical(self, old self) }
  claim if fails Report(report) and was.made(piece) { was.explains(report, piece) }
  claim if was.is_foreign(piece) { fails Report(report) and disowns(report) }

  place = @live(piece, :make_allocator)
  if place.is_allocator() { fail @report(:make_allocator, :already_allocator, place) }
  @ledger.make_allocator(place, name)
}

// Carves a piece and makes it an allocator.
pub fn Checker.carve_allocator(
  edit self,
  from: Allocator,
  name: Str,
  start: u64,
  size: u64,
  site: Str = "",
) -> Allocator fails Report {
  spec was = (old self).model()
  spec is_allowed = was.may_carve(from.piece.number, start, size)
  claim if succeeds {
    is_allowed
      and @model()
        == was.carved(result.piece, from.piece.number, start, size, site).with_allocator(result)
      and @model().made_allocator(result)
  }

  claim if is_allowed and was.made(from.piece) { succeeds }
  claim if fails { identical(self, old self) }
  claim if fails Report(report) and was.made(from.piece) {
    was.explains_carve(report, from, start, size)
  }

  claim if was.is_foreign(from.piece) { fails Report(report) and disowns(report) }

  bytes = Span { start, size }
  @make_allocator(@ledger.add(@with_room_for(from, bytes), bytes, site, for_allocator: true), name)
}

// Records that a piece has grown or shrunk where it is.
pub fn Checker.resize(edit self, by: Allocator, piece: Piece, size: u64) fails Report {
  spec was = (old self).model()
  spec start = was.get(piece.number).start
  spec is_allowed = was.may_reshape(by.piece.number, piece.number, start, size)
  claim if succeeds {
    is_allowed and @model() == was.reshaped(piece.number, start, size)
  }

  claim if is_allowed and was.made(piece) and was.made_allocator(by) { succeeds }
  claim if fails { identical(self, old self) }
  claim if fails Report(report) and was.made(piece) and was.made_allocator(by) {
    was.explains_owner(report, by, piece)
  }

  claim if was.is_foreign(piece) or was.is_foreign(by.piece) {
    fails Report(report) and was.explains_foreign(report, by, piece)
  }

  place = @owned_by(by, piece, :resize(size))
  @reshape(by, place, Span { start: place.span.start, size }, :resize(size))
}

// Records that a piece has moved within its allocator, along with everything inside it. Their
// handles stay good. With a `size` it's resized in the same step, as by realloc.
pub fn Checker.move(edit self, by: Allocator, piece: Piece, to: u64, size: u64? = none)
    fails Report {
  spec was = (old self).model()
  spec new_size = was.size_after(piece.number, size)
  spec is_allowed = was.may_reshape(by.piece.number, piece.number, to, new_size)
  claim if succeeds {
    is_allowed and @model() == was.reshaped(piece.number, to, new_size)
  }

  claim if is_allowed and was.made(piece) and was.made_allocator(by) { succeeds }
  claim if fails { identical(self, old self) }
  claim if fails Report(report) and was.made(piece) and was.made_allocator(by) {
    was.explains_owner(report, by, piece)
  }

  claim if was.is_foreign(piece) or was.is_foreign(by.piece) {
    fails Report(report) and was.explains_foreign(report, by, piece)
  }

  place = @owned_by(by, piece, :move(to, size))
  @reshape(by, place, Span { start: to, size: size else place.span.size }, :move(to, size))
}

// Records that an allocator has taken back a piece, which ends everything inside that piece too.
// Returns the tally of what was still live inside it.
pub fn Checker.free(edit self, by: Allocator, piece: Piece, site: Str = "") -> ignorable Tally
    fails Report {
  spec was = (old self).model()
  spec is_allowed = was.is_child(piece.number, by.piece.number)
  claim if succeeds {
    is_allowed and @model() == was.ended(piece.number, is_freed: true, site)
  }

  claim if succeeds { was.is_tally(result, piece.number) }
  claim if is_allowed and was.made(piece) and was.made_allocator(by) { succeeds }
  claim if fails { identical(self, old self) }
  claim if fails Report(report) and was.made(piece) and was.made_allocator(by) {
    was.explains_owner(report, by, piece)
  }

  claim if was.is_foreign(piece) or was.is_foreign(by.piece) {
    fails Report(report) and was.explains_foreign(report, by, piece)
  }

  // It succeeds exactly when it's sent to the piece's own allocator, and otherwise names that one.
  claim succeeds == ((old self).allocator_of(piece) == by)
  claim if (old self).allocator_of(piece) is some(right) and right != by {
    fails Report { problem: :wrong_allocator(named), .. } and named == right
  }

  // Neither the piece nor anything that was inside it is live afterward.
  claim if succeeds { @span_of(piece) is none }
  claim every inner: Piece {
    if succeeds and was.is_inside(inner.number, piece.number) { @span_of(inner) is none }
  }

  if @ledger.try_free(by, piece, site) { return empty_tally }
  @ledger.free(@owned_by(by, piece, :free), site)
}

// Frees the innermost piece that starts at an address, for an allocator that keeps no handles. So
// to free a pool this way while a block is live at its first byte, reset the pool first.
// Returns the tally of what was still live inside the piece.
pub fn Checker.free_at(edit self, by: Allocator, address: u64, site: Str = "") -> ignorable Tally
    fails Report {
  spec was = (old self).model()
  spec number = was.innermost(address)
  spec is_allowed = was.is_child(number, by.piece.number) and was.get(number).start == address
  claim if succeeds {
    is_allowed and @model() == was.ended(number, is_freed: true, site)
  }

  claim if succeeds { was.is_tally(result, number) }
  claim if is_allowed and was.made_allocator(by) { succeeds }
  claim if fails { identical(self, old self) }
  claim if fails Report(report) and was.made_allocator(by) {
    was.explains(report, was.get(number).piece)
  }

  claim if was.made_allocator(by)
      and number != 0
      and number != by.piece.number
      and was.get(number).start == address
      and not is_allowed {
    fails Report(report) and was.explains_owner(report, by, was.get(number).piece)
  }

  claim if was.is_foreign(by.piece) {
    fails Report(report)
      and was.explains(report, was.get(number).piece)
      and report.others.is_empty()
      and if was.get(number).start == address {
        was.explains_foreign(report, by, was.get(number).piece)
      }
  }

  if @ledger.try_free_at(by, address, site) { return empty_tally }
  place = @ledger.innermost(address)
  piece = @ledger.piece(place)
  is_start = address == place.span.start

  // An allocator's own first byte is free space to it, as after its first block has been freed.
  is_free_space = not is_start or piece == by.piece or piece == address_space.piece
  if place.is_allocator() and is_free_space { fail @report(:free_at(address), :not_carved, place) }
  if not is_start { fail @report(:free_at(address), :not_start, place) }
  @ledger.free(@owned_by(by, piece, :free_at(address)), site)
}

// Records that an allocator has taken back all of its pieces, and returns their tally. It visits
// none of them.
pub fn Checker.reset(edit self, allocator: Allocator, site: Str = "") -> ignorable Tally
    fails Report {
  spec was = (old self).model()
  spec number = allocator.piece.number
  claim if succeeds {
    was.is_live(number) and @model() == was.ended(number, is_freed: false, site)
  }

  claim if succeeds { was.is_tally(result, number) }
  claim if was.made(allocator.piece) { succeeds == was.is_live_allocator(number) }
  claim if fails { identical(self, old self) }
  claim if fails Report(report) and was.made(allocator.piece) {
    was.explains_allocator(report, allocator)
  }

  claim if was.is_foreign(allocator.piece) { fails Report(report) and disowns(report) }

  // Nothing that was inside it is live afterward.
  claim every inner: Piece {
    if succeeds and was.is_inside(inner.number, number) { @span_of(inner) is none }
  }

  @ledger.reset(@live_allocator(allocator, :reset), site)
}

// Checks a read or a write through a pointer that came from `piece`. The piece has to be the
// innermost live owner of every byte, so an allocator may touch only what it hasn't handed out.
pub inline fn Checker.check(self, piece: Piece, start: u64, size: u64) fails Report {
  spec is_allowed = @model().may_access(piece.number, start, size)
  claim if succeeds { is_allowed }
  claim if is_allowed and @model().made(piece) { succeeds }
  claim if fails Report(report) and @model().made(piece) { @model().explains(report, piece) }
  claim if @model().is_foreign(piece) { fails Report(report) and disowns(report) }

  // It accepts only bytes inside a live piece.
  claim if succeeds and @model().made(piece) {
    @span_of(piece) is some(own) and (size == 0 or own.holds(Span { start, size }))
  }

  bytes = Span { start, size }
  if not @ledger.is_surely_in(piece, bytes) { @check_in_full(piece, bytes) }
}

// Checks a read or a write of which only the address is known. All of its bytes have to be in one
// live block. It can't tell a stale pointer from a good one once the address is in a new block.
pub inline fn Checker.check_at(self, start: u64, size: u64) fails Report {
  spec number = @model().innermost(start)
  claim succeeds == (size == 0 or @model().is_in_block(number, Span { start, size }))
  claim if fails Report(report) { @model().explains(report, @model().get(number).piece) }

  bytes = Span { start, size }
  proof blocks_are_innermost(@model(), bytes)
  if not @ledger.is_surely_in_a_block(bytes) { @check_at_in_full(bytes) }
}

// Returns the live pieces that own a byte, from the innermost out to its heap.
pub fn Checker.owners(self, address: u64) -> List<Owner> {
  claim @model().is_chain(result, @model().innermost(address))

  @chain(@ledger.innermost(address))
}

// Returns the innermost live piece that starts at an address, if there is one.
pub fn Checker.piece_at(self, address: u64) -> Piece? {
  spec entry = @model().get(@model().innermost(address))
  claim result
    == if entry.start == address and entry.piece != address_space.piece {
      entry.piece
    } else {
      none
    }

  place = @ledger.innermost(address)
  piece = @ledger.piece(place)
  if place.span.start == address and piece != address_space.piece { piece } else { none }
}

// Returns where a piece is now, or none if it's no longer live or is another Checker's.
pub fn Checker.span_of(self, piece: Piece) -> Span? {
  claim never panics
  claim terminates
  claim if result is some(span) {
    @model().is_live(piece.number) and @model().get(piece.number).is_at(span)
  }

  claim if @model().made(piece) and @model().is_live(piece.number) { result is not none }
  claim if @model().is_foreign(piece) { result is none }

  @ledger.locate(piece)?.span
}

// Returns the allocator that a live piece was carved from.
pub fn Checker.allocator_of(self, piece: Piece) -> Allocator? {
  claim never panics
  claim terminates
  claim if result is some(parent) {
    @model().made_allocator(parent) and @model().is_child(piece.number, parent.piece.number)
  }

  claim if @model().made(piece) and @model().is_live(piece.number) and piece.number != 0 {
    result is not none
  }

  claim if @model().is_foreign(piece) { result is none }

  @ledger.parent(try @ledger.locate(piece))
}

// Returns how many pieces have been carved so far, which is the newest one's number.
pub fn Checker.carve_count(self) -> Int {
  claim result == @model().entries.size - 1

  @ledger.last_number
}

// Sums up the live pieces inside an allocator, at any depth, by where they were carved. Given an
// earlier `carve_count()` as `after`, it covers only those that have been carved since.
pub fn Checker.survey(self, allocator: Allocator, after: Int = 0) -> Survey fails Report {
  spec number = allocator.piece.number
  claim if succeeds {
    @model().is_live(number) and @model().is_survey(result, number, after)
  }

  // A whole survey has the bytes that a reset or a free of the allocator would tally.
  claim if succeeds and after <= 0 { result.bytes == @model().handed_out(number) }

  claim if @model().made(allocator.piece) { succeeds == @model().is_live_allocator(number) }
  claim if fails Report(report) and @model().made(allocator.piece) {
    @model().explains_allocator(report, allocator)
  }

  claim if @model().is_foreign(allocator.piece) { fails Report(report) and disowns(report) }

  place = @live_allocator(allocator, :survey)
  survey.summarize(
    @ledger.owner_at(place),
    @ledger.holdings(place, after),
    @ledger.sites,
    @ledger.model,
  )
}

// These three have the full rules, for the calls that miss the ledger's shortcuts.
fn Checker.carve_in_full(edit self, from: Allocator, bytes: Span, site: Str) -> Piece fails Report {
  claim if succeeds {
    (old self).span_of(from.piece) is some(outer) and outer.holds(bytes)
  }

  @ledger.add(@with_room_for(from, bytes), bytes, site)
}

fn Checker.check_in_full(self, piece: Piece, bytes: Span) fails Report {
  spec is_allowed = @model().may_access(piece.number, bytes.start, bytes.size)
  claim if succeeds { is_allowed }
  claim if fails Report(report) and @model().made(piece) {
    not is_allowed and @model().explains(report, piece)
  }

  claim if succeeds {
    @span_of(piece) is some(own) and (bytes.size == 0 or own.holds(bytes))
  }

  place = @live(piece, :access(bytes))
  if bytes.size == 0 { return }
  if not place.span.holds(bytes) {
    fail @report(:access(bytes), :outside, place, @first_stray(place, bytes))
  }

  if @ledger.last_child_in(place, bytes) is some(child) {
    fail @report(:access(bytes), :handed_out, place, @owners(max(bytes.start, child.span.start)))
  }
}

fn Checker.check_at_in_full(self, bytes: Span) fails Report {
  if bytes.size == 0 { return }
  place = @ledger.innermost(bytes.start)
  if place.is_allocator() { fail @report(:access(bytes), :not_carved, place) }
  if not place.span.holds(bytes) {
    fail @report(:access(bytes), :outside, place, @first_stray(place, bytes))
  }
}

fn Checker.live(self, piece: Piece, action: Action) -> Place fails Report {
  claim if succeeds {
    @ledger.is_place(result)
      and result.child.number == piece.number
      and @ledger.locate(piece) == result
  }

  claim if fails { @ledger.locate(piece) is none }
  claim if fails Report(report) and action is not :access(_) { report.others.is_empty() }
  claim if fails Report(report) and @model().made(piece) {
    not @model().is_live(piece.number) and @model().explains(report, piece)
  }

  @ledger.locate(piece) else fail @missing(piece, action)
}

fn Checker.live_allocator(self, allocator: Allocator, action: Action) -> Place fails Report {
  place = @live(allocator.piece, action)
  confirm_allocator(place, action)
  place
}

// An allocator's handle leads to a block only if a copy of this Checker made it.
fn confirm_allocator(place: Place, action: Action) fails Report {
  if not place.is_allocator() { fail foreign_report(action) }
}

// Returns the allocator's place, if it may carve those bytes.
fn Checker.with_room_for(self, from: Allocator, bytes: Span) -> Place fails Report {
  spec is_allowed = @model().may_carve(from.piece.number, bytes.start, bytes.size)
  claim if succeeds {
    is_allowed and @ledger.describes(result) and result.child.number == from.piece.number
  }

  claim if succeeds { @span_of(from.piece) is some(outer) and outer.holds(bytes) }
  claim if fails Report(report) and @model().made(from.piece) {
    not is_allowed and @model().explains_carve(report, from, bytes.start, bytes.size)
  }

  parent = @live(from.piece, :carve(bytes))
  wanted = bytes.footprint()
  if not parent.span.holds(wanted) {
    fail @report(:carve(bytes), :outside, parent, @first_stray(parent, wanted))
  }

  if @ledger.last_child_in(parent, wanted) is some(sibling) {
    fail @report(:carve(bytes), :overlap, parent, @chain(sibling))
  }

  // This has to come last. If a copy's allocator is taken for a block here, a carve that doesn't
  // fit in that block is `outside`, and only one that fits is `foreign`.
  confirm_allocator(parent, :carve(bytes))
  parent
}

// A live piece's parent is live, so `by` needs no check of its own.
fn Checker.owned_by(self, by: Allocator, piece: Piece, action: Action) -> Place fails Report {
  spec is_owner = @model().is_child(piece.number, by.piece.number)
  proved require action is not :access(_)
  claim if succeeds {
    is_owner
      and @model().made_allocator(by)
      and @ledger.is_place(result)
      and result.child.number == piece.number
  }

  claim succeeds == (@allocator_of(piece) == by)
  claim if @allocator_of(piece) is some(right) and right != by {
    fails Report { problem: :wrong_allocator(named), .. } and named == right
  }

  claim if fails Report(report) and @model().made(piece) and @model().made_allocator(by) {
    not is_owner and @model().explains_owner(report, by, piece)
  }

  claim if @model().is_foreign(piece) or @model().is_foreign(by.piece) {
    fails Report(report) and @model().explains_foreign(report, by, piece)
  }

  if @ledger.is_foreign(piece) { fail foreign_report(action, @ledger.story(by.piece).chain) }
  place = @live(piece, action)
  parent = @ledger.parent(place) else fail @report(action, :permanent, place)
  if parent != by {
    fail @report(action, :wrong_allocator(parent), place, @ledger.story(by.piece).chain)
  }

  place
}

fn Checker.reshape(edit self, by: Allocator, place: Place, to: Span, action: Action) fails Report {
  spec was = (old self).model()
  spec number = place.child.number
  spec is_allowed = was.may_reshape(by.piece.number, number, to.start, to.size)
  proved require @ledger.is_place(place)
    and @model().made(by.piece)
    and @model().is_child(number, by.piece.number)
  claim if succeeds {
    is_allowed and @model() == was.reshaped(number, to.start, to.size)
  }

  claim if fails Report(report) {
    not is_allowed and identical(self, old self) and was.explains(report, was.get(number).piece)
  }

  parent = @live(by.piece, action)
  wanted = to.footprint()
  if not parent.span.holds(wanted) {
    fail @report(action, :leaves_parent, place, @first_stray(parent, wanted))
  }

  if @ledger.last_sibling_in(parent, place, wanted) is some(sibling) {
    fail @report(action, :overlap, place, @chain(sibling))
  }

  if to.size < place.span.size {
    lost = Span { start: place.span.start + to.size, size: place.span.size - to.size }
    if @ledger.last_child_in(place, lost) is some(child) {
      fail @report(action, :cuts_off, place, @chain(child))
    }
  }

  @ledger.move(place, to)
}

// Reports a piece that's dead, or is another Checker's. For an access, it also says who has those
// bytes now.
fn Checker.missing(self, piece: Piece, action: Action) -> Report {
  claim if @model().made(piece) and not @model().is_live(piece.number) {
    @model().explains(result, piece)
  }

  others: List<Owner> = if action is :access(bytes) { @owners(bytes.start) } else { [] }
  if @ledger.is_foreign(piece) { return foreign_report(action, others) }
  story = @ledger.story(piece)
  ending = story.ending else panic("a piece that isn't live has an ending")
  Report {
    action,
    problem: :gone(ending),
    owners: story.chain,
    others,
    ending_site: story.ending_site,
  }
}

// Returns the owners of the first byte that sticks out of a piece, unless that's the address which
// an empty piece takes up itself.
fn Checker.first_stray(self, place: Place, bytes: Span) -> List<Owner> {
  claim @model().is_whole(result)

  stray = if place.span.has(bytes.start) { place.span.start + place.span.size } else { bytes.start }
  owner = @ledger.innermost(stray)
  if owner.child.number == place.child.number { [] } else { @chain(owner) }
}

fn Checker.report(
  self,
  action: Action,
  problem: Problem,
  subject: Place,
  take others: List<Owner> = [],
) -> Report {
  proved require @ledger.is_place(subject)
  claim result.problem == problem and @model().is_chain(result.owners, subject.child.number)
  claim identical(result.others, others) and result.ending_site is none

  Report { action, problem, owners: @chain(subject), others }
}

// Rejects a handle that this Checker didn't make, and so has no owners for.
fn foreign_report(action: Action, take others: List<Owner> = []) -> Report {
  Report { action, problem: :foreign, owners: [], others }
}

fn Checker.chain(self, place: Place) -> List<Owner> {
  proved require @ledger.is_place(place)
  claim @model().is_chain(result, place.child.number)

  @ledger.story(@ledger.piece(place)).chain
}
