# Notes

## Rules that must always hold
1. Every piece lies wholly inside its parent, and overlaps no sibling.
2. Once a piece is freed or reset, nothing that was inside it works again, even if the same
   addresses are carved again.
3. A free sent to the wrong allocator is rejected, and names the right one.
4. An access passes exactly when all of its bytes have the same innermost live piece, which is the
   one that the caller named, or is a plain block if the caller named none.
5. A report gives the whole chain of owners, and prints every one, however deep the nesting.
6. A rejected call changes nothing.
7. Resetting an arena takes the same time however many pieces it contains, whatever sites have been
   given, and freeing one visits nothing inside it.
8. A handle from another Checker never passes a check or changes anything. No handle causes a panic,
   whichever Checker or copy made it.
9. A survey counts every live piece that it covers exactly once, no other piece, and no byte twice.
   A tally's bytes equal those of a survey of the same allocator just before, whatever has been
   resized, moved, freed or rejected.
10. A site is never shown for the wrong piece or call, whatever has been moved or reused since.
    Sites never change whether a call is accepted, or any part of an answer but its sites and the
    rows that they group.
11. Depth doesn't slow a check of any byte of a block in a row of slots, whatever has been reset,
    freed or moved that it isn't inside. README.md names the exceptions.

## Other rules
- **Addresses.** The very last one, 2^64 - 1, can't be carved, so that one past a piece's end is an
  address. An access of no bytes passes at any address, unless its handle is stale or another
  Checker's.
- **Allocators.** An allocator stays one until it's freed, and so `check_at` rejects its bytes even
  after a reset.
- **Empty pieces.** Nothing may be read or written at an empty piece's address, though the piece is
  listed among its owners. It takes none of its allocator's spare bytes, and a tally counts it as a
  piece. Where "runs into" would begin with the report's own empty piece, `others` is empty.
- **Chains.** A chain of owners leaves out the address space, and gives no address for a piece
  that's gone. A survey's row of allocators has each one's `Piece`, as a chain does.
- **The history.** As soon as more than `history` carves have followed a piece's end, it's reported
  as forgotten, without its name, its owners or any site. A forgotten allocator has no chain under
  "sent to".
- **Sites.** Two are the same only if their bytes are, and a space is one. A rejected call's site is
  neither kept nor printed. A report has the site of a free or a reset only if its problem blames
  that call, so a dead allocator under "sent to" has just the sites of its chain's carves.
- **Other Checkers' handles.** A `foreign` report of a free, a resize or a move has the chain of the
  allocator that was called, under "sent to". One of an access, even of no bytes, has the owners of
  the first address, under "runs into". Any other has no chain. A carve from a copy's allocator
  that's taken for a live block, and that doesn't fit in the block, is `outside`, with the block's
  chain.
- **Counts.** A survey's `after` may be any number. One below 1 covers every piece, and one that the
  Checker hasn't reached covers none. A rejected carve isn't counted, and nor is `make_allocator`.
- **Printing.** Names and sites are printed as they were given, even with a newline or a quote in
  them, and numbers have no commas. Every Checker numbers its pieces from 1, and no report shows its
  id, so reports read the same on every run.
