// A piece, as the allocator that it was carved from sees it.

import ./sites { Site }
import ./span { Span }

// The span is measured from the allocator's start, so that a piece takes its contents along when it
// moves.
pub data Child {
  number: Int,
  span: Span,
  site: Site,
  index: u32,  // Where its record is, among the slots or else the loose children.
  is_loose: Bool = false,
  has_moved: Bool = false,  // Whether its record has, so that its handle may have another index.
  allocator: u32 = 0,       // Its own id as an allocator, or 0 if it's a block.
}
