# Notes

## Open questions about the spec
None.

## Rules that must always hold
1. Every piece lies wholly inside its parent, and overlaps no sibling.
2. Once a piece is freed or reset, nothing that was inside it works again, even if the same
   addresses are carved again.
3. A free sent to the wrong allocator is rejected, and names the right one.
4. An access passes exactly when all of its bytes have the same innermost live piece, which is the
   one that the caller named, or is a plain block if the caller named none.
5. A report gives the whole chain of owners.
6. A rejected call changes nothing.
7. Resetting an arena takes the same time however many pieces it contains, and freeing one visits
   nothing inside it.

## Other rules
- A dead piece's chain is kept for `history` carves. As soon as more than that have followed its
  end, it's reported as forgotten, without its name or its owners.
- Handles survive a move, both the piece's and those of everything inside it. So an old address is
  caught unless it still falls inside the same piece, as it can after a short slide.
- An empty piece takes one address, as `malloc(0)` does. No sibling may have that address, and
  nothing may be read or written there.
- A free by address means the innermost piece there, whichever allocator it's sent to.
- Names are printed as they were given, even one with a newline or a quote in it.
- The very last address, 2^64 - 1, can't be carved, so that one past a piece's end is an address.
- An access of no bytes passes at any address, unless it's through a stale handle.
- An empty piece is listed among the owners of its address.
- A resize or a move that would cut off a live piece inside is rejected. It doesn't free that piece.
- A resize or a move sent to the wrong allocator is rejected as a free is.
- A piece can't move to another allocator. Carve a new one there, and free the old one.
- An allocator stays one until it's freed, and so `check_at` rejects its bytes even after a reset.
- If a piece was ended more than once, as by a free and then its arena's reset, reports blame the first.
- A call that's sent to the wrong allocator leaves out that allocator's chain, if it's forgotten.
- A handle from another Checker is taken for the piece with its number here, or is rejected. If it's
  an allocator's and that piece is a block, a carve from it or a reset of it panics.
- A chain of owners leaves out the address space, and gives no address for a piece that's gone.
