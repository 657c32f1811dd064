// The record of which piece is inside which. It makes whatever change it's told to: deciding what's
// allowed is nestcheck.stet's job.
//
// Each allocator keeps its children in a room. A reset or a free closes one room, and visits
// nothing inside it. After a reset the allocator carries on in a new one. A piece is live if it's
// in its room and no room is closed between it and the address space, and a room never opens again.
//
// So that a call needn't climb through all of those rooms, each also says where it is in the
// address space. ledger_belief.stet says when that can be believed, and ledger_upkeep.stet puts it
// right. Each part begins by saying what it's for.

part ledger_handles, ledger_rooms, ledger_belief, ledger_lookups, ledger_changes
part ledger_shortcuts, ledger_signposts, ledger_upkeep, ledger_reserves
part ledger_history, ledger_holdings
part proofs/ledger, proofs/ledger_changes, proofs/ledger_holdings

import clock { random_id }
import ./child { Child }
import ./children { Children, Kid, new_kid, records_are_kids, tally_is_true }
import ./doubts { Doubt, Doubts, Suspect, doubt_is_passed_on }
import ./graveyard { Epitaph, Grave, Graveyard }
import ./model {
  Entry, Model, all_is_in_children, allocator_keeps_nested, blocks_have_empty_tallies,
  carve_keeps_nested, empty_reset_changes_nothing, ending_keeps_nested, finds_innermost,
  inside_means_descendant, new_is_nested, reshape_keeps_nested, siblings_are_apart,
}
import ./page_table { shares_page }
import ./signposts { Signposts }
import ./sites { Glossary, Site, Sites, no_site, site_of }
import ./slots { Cell, max_size }
import ./span { Span }
import ./tally { Tally, empty_tally }

// There's one clock, `last_number`, which counts carves. Every time in the ledger is such a count,
// as `opened_at`, `closed_at`, `retired_at` and `next_upkeep` are.
pub type Ledger {
  id: Int,
  rooms: List<Room>,
  tenancies: List<Tenancy>,
  signposts: Signposts = Signposts.new(),
  pub readonly sites: Sites = Sites.new(),
  pub readonly last_number: Int = 0,
  next_upkeep: Int = 0,
  doubts: Doubts = Doubts.new(),
  to_settle: Deque<u32> = Deque(),
  history: Size,
  graveyard: Graveyard = Graveyard.new(),
  retired: Deque<Retired> = Deque(),
  vacant_rooms: List<u32> = [],
  vacant_tenancies: List<u32> = [],
  pub readonly model: ProofOnly<Model>,
  untold: ProofOnly<Untold> = proof_only(Untold { flags: [] }),
}

const all_bytes = Span { start: 0, size: u64.max_value() }

pub fn Ledger.new(history: Size) -> Ledger {
  claim result.is_valid() and result.model == Model.new(result.model.id)

  var root = Room { span: all_bytes, offset: 0, owner: nobody, opened_at: -1 }
  index = root.children.add_loose(0, all_bytes, no_site)
  if index != address_space.piece.index { panic("a room's first record has index 0") }
  root.children.make_allocator(
    root.find(address_space.piece) else panic("it was just added"),
    address_space.id,
  )
  heaps = Room { span: all_bytes, offset: 0, owner: address_space, opened_at: 0 }
  tenancies: List<Tenancy> = [Tenancy { name: "", room: outermost }, Tenancy { name: "", room: 1 }]
  id = random_id(Int.max_value())
  ledger = Ledger { id, rooms: [root, heaps], tenancies, history, model: proof_only(Model.new(id)) }
  proof new_is_sound(ledger.books())
  ledger
}
