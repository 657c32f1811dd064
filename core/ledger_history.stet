// Chains of owners, and what became of dead pieces. A closed room keeps its children, and a freed
// piece has a grave, for `history` carves.

part of ledger

// One link in a chain of owners. Only an allocator has a name, and only a live piece has a start.
// The site is its carve's.
pub data Owner { piece: Piece, name: Text?, size: u64, start: u64?, site: Text? = none }

// Why a piece isn't live.
pub type Ending =
  | freed(Piece)  // This is the piece itself, or one that it was inside.
  | reset(Allocator)
  | forgotten  // The piece ended too long ago for the checker to say how.

// The chain has a piece and all that it is or was inside, innermost first, without the address
// space. A live piece has no ending. The site is that of the call that the ending blames.
pub data Story { chain: List<Owner>, ending: Ending?, ending_site: Text? = none }

type Cut { ending: Ending, at: Int, site: Site }

// Another ledger's piece has no chain here, just as if it were forgotten.
pub fn Ledger.story(self, piece: Piece) -> Story {
  proved require @is_valid()
  claim if @model.is_foreign(piece) { result.chain.is_empty() }
  claim if @model.made(piece) { (result.ending is none) == @model.is_live(piece.number) }
  claim if @model.made(piece) {
    if result.ending == :forgotten {
      result.chain.is_empty() and result.ending_site is none
    } else {
      @model.is_chain(result.chain, piece.number)
        and result.ending_site == @model.get(piece.number).ending_site
    }
  }

  @recall(piece) else Story { chain: [], ending: :forgotten }
}

// Only a live piece can be freed or reset, so the innermost cut was the first. If that's within the
// history then so is the rest, and no room or tenancy on the way has been reused.
fn Ledger.recall(self, piece: Piece) -> Story? {
  proved require @is_valid()
  claim if @model.is_foreign(piece) { result is none }
  claim if @model.made(piece) {
    if result is some(story) {
      @model.is_chain(story.chain, piece.number)
        and story.ending != :forgotten
        and story.ending_site == @model.get(piece.number).ending_site
        and (story.ending is none) == @model.is_live(piece.number)
    } else {
      not @model.is_live(piece.number)
    }
  }

  if @is_foreign(piece) { return none }
  var chain = List<Owner>(), first_cut: Cut? = none, dead_count = 0, next = piece
  while next != address_space.piece {
    invariant (first_cut is none) == (dead_count == 0) and first_cut?.ending != :forgotten
    invariant if @model.made(piece) {
      @model.made(next) and is_draft(@model, chain, dead_count, piece.number, next.number)
    }

    invariant if @model.made(piece) {
      if first_cut is some(cut) {
        @sites.glossary().means(cut.site, @model.get(piece.number).ending_site)
      } else {
        @model.get(piece.number).ending_site == @model.get(next.number).ending_site
      }
    }

    proof shows_room(self, next.room)
    proof shows_sites(@books(), next.room, next.number)
    proof if @model.made(piece) { climbs_one(@books(), next) }
    room = try @rooms.get(next.room)
    if next.number <= room.opened_at { return none }
    var cut: Cut? = none
    if room.find(next) is some(child) {
      chain.push(@owner(next, child.allocator, child.span.size, child.span.start, child.site))
      if room.state == :reset {
        cut = Cut { ending: :reset(room.owner), at: room.closed_at, site: room.reset_site }
      }
    } else {
      grave = try @graveyard.find(next.number)
      chain.push(@owner(next, grave.allocator, grave.size, none, grave.epitaph.carved))
      cut = Cut { ending: :freed(next), at: grave.ended_at, site: grave.epitaph.freed }
    }

    if cut is not none { dead_count = chain.size }
    first_cut = first_cut else cut
    next = room.owner.piece
  }

  if first_cut is some(cut) and cut.at < @oldest_remembered() { return none }
  place_in_memory(edit chain, dead_count, @model)
  Story { chain, ending: first_cut?.ending, ending_site: @sites.text(first_cut?.site else no_site) }
}

// Returns the first link of a live piece's chain, without climbing the rest.
pub fn Ledger.owner_at(self, place: Place) -> Owner? {
  proved require @is_valid() and @is_place(place)

  if place.room == outermost { return none }
  @owner(@piece(place), place.child.allocator, place.span.size, place.span.start, place.child.site)
}

// Anything that ended before this time is forgotten.
fn Ledger.oldest_remembered(self) -> Int { @last_number - @history }

fn Ledger.owner(self, piece: Piece, allocator: u32, size: u64, start: u64?, site: Site) -> Owner {
  name: Text? = if allocator == 0 { none } else { @tenancies[allocator].name }
  Owner { piece, name, size, start, site: @sites.text(site) }
}

// Turns each live owner's offset into an address. The dead ones are at the front.
fn place_in_memory(edit chain: [Owner], dead_count: Int, model: ProofOnly<Model>) {
  spec first = (old chain).first()?.piece.number else 0
  claim if model.is_nested() and is_draft(model, old chain, dead_count, first, 0) {
    model.is_chain(chain, first)
  }

  spec draft = chain
  spec is_good =
    model.is_nested() and is_draft(model, draft, dead_count, draft.first()?.piece.number else 0, 0)
  var start: u64 = 0
  for depth in reverse dead_count..chain.size {
    invariant chain.size == draft.size
      and every i in 0..chain.size { chain[i] == Owner { ..draft[i], start: chain[i].start } }
    invariant every i in 0..min(depth, chain.size) { chain[i].start == draft[i].start }
    invariant if is_good {
      start == model.get(draft.get(depth)?.piece.number else 0).start
        and every i in depth..chain.size {
          chain[i].start is some(own) and own == model.get(draft[i].piece.number).start
        }
    }

    start += chain[depth].start else panic("a live piece has an offset")
    chain[depth].start = start
  }

  for edit owner in chain[..dead_count] { owner.start = none }
}
