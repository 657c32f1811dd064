# Notes

## Open questions about the spec
1. A copy's allocator can be taken for a live block here. Should a carve from it that doesn't fit in
   that block be `foreign` too? It never panicked, and such calls have to keep their answers, so
   it's still `outside`, with the block's chain.

## Rules that must always hold
1. Every piece lies wholly inside its parent, and overlaps no sibling.
2. Once a piece is freed or reset, nothing that was inside it works again, even if the same
   addresses are carved again.
3. A free sent to the wrong allocator is rejected, and names the right one.
4. An access passes exactly when all of its bytes have the same innermost live piece, which is the
   one that the caller named, or is a plain block if the caller named none.
5. A report gives the whole chain of owners, and prints every one, however deep the nesting.
6. A rejected call changes nothing.
7. Resetting an arena takes the same time however many pieces it contains, whatever sites have been
   given, and freeing one visits nothing inside it.
8. A handle from another Checker never passes a check or changes anything. No handle causes a panic,
   whichever Checker or copy made it.
9. A survey counts every live piece that it covers exactly once, no other piece, and no byte twice.
10. A site is never shown for the wrong piece or call, whatever has been moved or reused since.
11. Sites never change whether a call is accepted, or any part of an answer but its sites and the
    rows that they group.
12. A tally's bytes equal those of a survey of the same allocator just before, whatever has been
    resized, moved, freed or rejected.
13. Depth doesn't slow a check of any byte of a block in a row of slots, whatever has been reset,
    freed or moved that it isn't inside. README.md names the exceptions.

## Other rules
- A dead piece's chain is kept for `history` carves. As soon as more than that have followed its
  end, it's reported as forgotten, without its name, its owners or any site.
- Handles survive a move, both the piece's and those of everything inside it. So an old address is
  caught unless it still falls inside the same piece, as it can after a short slide.
- An empty piece takes one address, as `malloc(0)` does. No sibling may have that address, and
  nothing may be read or written there.
- A free by address means the innermost piece there, whichever allocator it's sent to.
- Names and sites are printed as they were given, even one with a newline or a quote in it.
- The very last address, 2^64 - 1, can't be carved, so that one past a piece's end is an address.
- An access of no bytes passes at any address, unless its handle is stale or another Checker's.
- An empty piece is listed among the owners of its address. But where "runs into" would begin with
  the report's own piece, `others` is empty.
- A resize or a move that would cut off a live piece inside is rejected. It doesn't free that piece.
- A resize or a move sent to the wrong allocator is rejected as a free is.
- A piece can't move to another allocator. Carve a new one there, and free the old one.
- An allocator stays one until it's freed, and so `check_at` rejects its bytes even after a reset.
- If a piece was ended more than once, as by a free and then its arena's reset, reports blame the first.
  If that call had no site, they give none.
- A report leaves out the chain under "sent to" if that allocator is forgotten or another Checker's.
- A `foreign` report has no `owners`. For a free, a resize or a move, its `others` is the chain of
  the allocator that was called, under "sent to". For an access, even of no bytes, it's the owners
  of the first address, under "runs into". Otherwise it's empty.
- If only the allocator is another Checker's, `free`, `free_at`, `resize` and `move` answer as for
  any wrong allocator.
- `span_of` and `allocator_of` give none for another Checker's piece.
- Handles from different Checkers are unequal, even if they print alike. Every Checker numbers its
  pieces from 1, and no report shows its id, so reports read the same on every run.
- A handle that a copy of this Checker made later is taken for the piece with its number here, or is
  rejected. If it's an allocator's and that piece is a live block, a reset or a survey of it, or a
  carve that fits in it, is rejected as `foreign`, with both chains empty.
- A chain of owners leaves out the address space, and gives no address for a piece that's gone.
- Two sites are the same only if their bytes are. Only the empty text is no site: a space is one.
- A piece has its carve's site for life, through any resize, move or `make_allocator`.
- A rejected call's site is neither kept nor printed.
- A report has the site of a free or a reset only if its problem blames that call. A dead allocator
  under "sent to" has just the sites of its chain's carves.
- A survey's row of allocators has each one's `Piece`, as a chain of owners does.
- An empty piece takes none of its allocator's spare bytes, though it takes an address.
- A survey's count may be any number. One below 1 covers every piece, and one that the Checker
  hasn't reached covers none. A rejected carve isn't counted, and nor is `make_allocator`.
- A survey or a tally prints its numbers without commas.
- A tally counts an empty piece as a piece, of no bytes, and leaves out any that had already ended.
