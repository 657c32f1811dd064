# Notes

## Open questions about the spec
- **Does a move end a piece's identity?** We assume not. Its handle, and those of everything inside
  it, go on working at the new addresses. So an old address is caught unless it still falls inside
  the same piece, as it can after a short slide.
- **Is a piece of no bytes allowed?** We assume so, on `malloc(0)`'s terms: it needs an address
  that no sibling has, and nothing may be read or written there.
- **What does a free by address mean when a pool and its first block start at the same byte?** We
  assume the innermost piece, so a block that's sent to the pool's arena is refused, and doesn't
  take the pool with it. To free the pool by address, reset it first.

## Rules that must always hold
1. Every piece lies wholly inside its parent, and overlaps no sibling.
2. Once a piece is freed or reset, nothing that was inside it works again, even if the same
   addresses are carved again.
3. A free sent to the wrong allocator is rejected, and names the right one.
4. An access passes exactly when all of its bytes have the same innermost live piece, which is the
   one that the caller named, or is a plain block if the caller named none.
5. A report gives the whole chain of owners.
6. A rejected call changes nothing.
7. Resetting an arena takes the same time however many pieces it contains.
