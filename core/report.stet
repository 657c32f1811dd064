// What the checker says when it rejects a call.

import ./ledger { Allocator, Ending, Owner, Piece }
import ./span { Span }

// The call that was rejected.
pub type Action =
  | carve(Span)
  | make_allocator
  | resize(u64)
  | move(u64, u64?)
  | free
  | free_at(u64)
  | reset
  | access(Span)
  | survey

pub type Problem =
  | gone(Ending)                // The piece is no longer live.
  | foreign                     // The piece is another Checker's.
  | wrong_allocator(Allocator)  // This holds the right one.
  | outside                     // The bytes aren't all inside the piece.
  | leaves_parent               // A resized or moved piece wouldn't be wholly inside its parent.
  | cuts_off                    // A smaller size would leave out a live piece that's inside.
  | overlap                     // Some of the bytes belong to a sibling.
  | handed_out                  // An allocator touched bytes that belong to a piece inside it.
  | not_carved                  // The address is in an allocator's free space, or in no heap.
  | not_start                   // The address is in the middle of a block.
  | already_allocator
  | permanent  // The address space belongs to no allocator.

// Each chain starts at a piece and goes out to its heap. It's empty for the address space, for a
// piece that's forgotten or is another Checker's, and if there's no second party.
pub data Report {
  action: Action,
  problem: Problem,
  owners: List<Owner>,        // The chain of the piece that the problem is about.
  others: List<Owner> = [],   // The chain of a second party, such as the sibling in an overlap.
  ending_site: Text? = none,  // The site of the free or the reset that a `gone` problem blames.
}

Report is Shown {
  fn text(self) -> Text {
    // No owner is left out, however deep the nesting.
    claim shows_all(result, @owners) and shows_all(result, @others)

    var text = "bad {action_text(@action)}: {@problem_text()}"
    add_chain(edit text, "owners", @owners)
    add_chain(edit text, @others_heading(), @others)
    text
  }
}

fn Report.others_heading(self) -> Str {
  match @problem {
    :wrong_allocator(_) => "sent to"
    :foreign if @action is not :access(_) => "sent to"
    else => "runs into"
  }
}

fn action_text(action: Action) -> Text {
  match action {
    :carve(span) => "carve of {span}"
    :make_allocator => "new allocator"
    :resize(size) => "resize to {size}"
    :move(start, none) => "move to 0x{start.hex(1)}"
    :move(start, some(size)) => "move to {Span { start, size }}"
    :free => "free"
    :free_at(address) => "free of 0x{address.hex(1)}"
    :reset => "reset"
    :access(span) => "access to {span}"
    :survey => "survey"
  }
}

fn Report.problem_text(self) -> Text {
  subject = label(@owners.first())
  match @problem {
    :gone(:freed(piece)) => "{@label_of(piece)} was freed{site_text(" at", @ending_site)}"
    :gone(:reset(allocator)) =>
      "{@label_of(allocator.piece)} was reset{site_text(" at", @ending_site)}"
    :gone(:forgotten) => "the piece is gone, and is older than the checker's `history`"
    :foreign => "the handle is from another Checker"
    :wrong_allocator(right) => "{subject} belongs to {@label_of(right.piece)}"
    :outside => "it isn't wholly inside {subject}"
    :leaves_parent => "{subject} wouldn't be wholly inside {label(@owners.get(1))}"
    :cuts_off => "{subject} would cut off {label(@others.first())}"
    :overlap => "it overlaps {label(@others.first())}"
    :handed_out => "{subject} has handed out some of those bytes"
    :not_carved => "{subject} has no live piece there"
    :not_start => "that isn't the start of {subject}"
    :already_allocator => "{subject} is one already"
    :permanent => "the address space belongs to no allocator"
  }
}

fn Report.label_of(self, piece: Piece) -> Text {
  label(@owners.first_where(owner => owner.piece == piece))
}

fn add_chain(edit text: Text, heading: Str, chain: [Owner]) {
  claim shows_all(text, chain)
  claim every part: [u8] {
    if (old text).bytes.contains(part) { text.bytes.contains(part) }
  }

  if chain.is_empty() { return }
  text.add("\n  {heading}:")
  for depth, owner in chain {
    text.add("\n    {if depth > 0 { "in " } else { "" }}{owner_text(owner)}")
  }
}

fn owner_text(owner: Owner) -> Text {
  start = owner.start else return "{label(owner)}, gone{carved_at(owner.site)}"
  "{label(owner)}, {Span { start, size: owner.size }}{carved_at(owner.site)}"
}

pub fn carved_at(site: Text?) -> Text { site_text(", carved at", site) }

fn site_text(lead: Str, site: Text?) -> Text {
  if site is some(text) { "{lead} {text}" } else { "" }
}

// Whether a text has the line of each owner in a chain.
spec fn shows_all(text: [u8], chain: [Owner]) -> Bool {
  every owner in chain { text.contains(owner_text(owner)) }
}

pub fn label(owner: read Owner?) -> Text {
  known = owner else return "the address space"
  name = known.name else return "block {known.piece}"
  "\"{name}\" {known.piece}"
}
