# Notes

## Open questions about the spec
- **Should a handle from another Checker be caught?** We assume not. But two Checkers number their
  pieces alike, so with one for each thread, a free that's sent to the wrong thread's allocator can
  be accepted, and end a piece there. To catch it, each Checker would need an id, from its caller or
  from `Random`, and handles would have to carry that.
- **For how long must a report give a dead piece's whole chain?** We assume for `history` carves,
  since keeping every chain would take memory without end. After that the call is still rejected,
  but its report doesn't name the piece or its owners.
- **Does a move end a piece's identity?** We assume not. Its handle, and those of everything inside
  it, go on working at the new addresses. So an old address is caught unless it still falls inside
  the same piece, as it can after a short slide.
- **Is a piece of no bytes allowed?** We assume so, on `malloc(0)`'s terms: it needs an address
  that no sibling has, and nothing may be read or written there.
- **What does a free by address mean when a pool and its first block start at the same byte?** We
  assume the innermost piece, so a block that's sent to the pool's arena is refused, and doesn't
  take the pool with it. But then the arena's own good `free_at` of that pool is refused too, until
  the pool is reset. And once the first block has been freed, a second free of it that's sent to the
  arena does end the pool. The alternative is to free whichever piece there belongs to the allocator
  that's called, which accepts every good free and misses that first bad one.

## Rules that must always hold
1. Every piece lies wholly inside its parent, and overlaps no sibling.
2. Once a piece is freed or reset, nothing that was inside it works again, even if the same
   addresses are carved again.
3. A free sent to the wrong allocator is rejected, and names the right one.
4. An access passes exactly when all of its bytes have the same innermost live piece, which is the
   one that the caller named, or is a plain block if the caller named none.
5. A report gives the whole chain of owners.
6. A rejected call changes nothing.
7. Resetting an arena takes the same time however many pieces it contains, and freeing one visits
   nothing inside it.

## Other rules
- The very last address, 2^64 - 1, can't be carved, so that one past a piece's end is an address.
- An access of no bytes passes at any address, unless it's through a stale handle.
- An empty piece is listed among the owners of its address.
- A resize or a move that would cut off a live piece inside is rejected. It doesn't free that piece.
- A resize or a move sent to the wrong allocator is rejected as a free is.
- A piece can't move to another allocator. Carve a new one there, and free the old one.
- An allocator stays one until it's freed, and so `check_at` rejects its bytes even after a reset.
- If a piece was ended more than once, as by a free and then its arena's reset, reports blame the first.
- A dead piece is reported as forgotten as soon as more than `history` carves have followed its end.
- A call that's sent to the wrong allocator leaves out that allocator's chain, if it's forgotten.
- A handle from another Checker is taken for the piece with its number here, or is rejected. If it's
  an allocator's and that piece is a block, a carve from it or a reset of it panics.
- A chain of owners leaves out the address space, and gives no address for a piece that's gone.
