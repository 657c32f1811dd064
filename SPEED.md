# Speed and memory
README.md gives the costs and limits that a user needs. This page has the measurements behind them,
and says where they come from. core/ledger.stet is the place to start on how the checker works.

## Resets and frees
A reset or a free visits nothing inside the piece: resetting an arena of a million pieces takes
about a microsecond. Later carves tidy up after it, a little each. A reset allocates only to
keep a site that's new, since carves reserve the rest (except in a Checker that has just been
copied). Keeping a new site takes a few microseconds at most, whichever calls gave the earlier ones,
or about 10 once resets and frees have given a million. A tally takes no search either, since each
allocator keeps a running total.

## Slots and loose pieces
The checker is quickest on blocks of under 64 KB that are evenly spaced, as a pool's are, or carved
upward, as an arena's are. Those go in a row of *slots*, where a call finds them in a few steps
however deep they're nested, and at any of their bytes. Any other piece is *loose*, and takes a
search of a B+ tree.

That holds after any number of resets, frees and moves of pieces that a block isn't inside, with no
further carves. But a move stays quick by leaving most of what's inside it to be tidied up later.
**So inside a moved allocator, checks can be slower for a while,** in step with their depth. Carves
end that, and so do moves of other allocators, but no other call does. It takes about one of those
for every 30 allocators or 60 loose blocks that are waiting, and moving the piece again starts it
over. The same goes for one rare case outside it: a block is carved in the old place of an allocator
that's still being tidied up, and then another of about that size ends or moves there too.

## Times
These times are for one core of an AMD EPYC, from test/scale.stet and test/unusual.stet.

| Live blocks | `carve` | `check` | `check_at` |
|-|-:|-:|-:|
| 1,000 in a pool, in rising order | 6 ns | 2 ns | 3 ns |
| 1,000,000 in a pool, in rising order | 12 ns | 3 ns | 3 ns |
| 1,000,000 in a pool, in random order | 45 ns | 9 ns | 5 ns |
| 1,000 loose, in random order | 130 ns | 5 ns | 26 ns |
| 500,000 loose, in random order | 320 ns | 35 ns | 250 ns |

Freeing a block and carving its slot again takes about 20 ns. Moving one out of its slot takes 100
to 700 ns, and moving an arena of 100,000 pools about a microsecond. In an arena where blocks come
and go far above the rest, as in a two-ended one, `check_at` takes about twice as long.

Now and then a free pauses to enlarge the history, or its allocator's list of freed records. That
depends on how many frees came before, and not on what's inside the piece. A move pauses to look at
every allocator only if pieces keep moving too often to be tidied up, and have been to at least as
many new places as there are allocators.

## Signposts
`check_at` finds a block by a signpost on each 4 KB page. Without the right one it walks down
through the block's allocators, at 10 to 20 ns each, which `check` never has to. That can happen in
these layouts, until a block of the same allocator is carved in that page:
- Several allocators have had blocks in one page. It keeps a signpost for the latest, and for the
  deepest of the others if that's over 8 deep. Their near relatives are quick too, but no others.
- Blocks are a multiple of 16 GB apart, since their pages share a signpost.
- The block's allocator has moved, or one around it has, and the block is loose or is more than
  16 MB into its row.

## A game's frames
test/frames.stet makes a game's calls, frame after frame: about 240,000 a frame, with 500,000 live
blocks. A frame takes 4 to 6 ms, mostly in waiting for memory on scattered checks. The run peaks
at 29 MB, of which 22 MB is the game's own.

## Memory
A block takes 8 bytes in a pool, 14 in an arena and about 50 if it's loose, and some 35 more once it
has moved to another slot or out of one. An allocator takes about 650. Memory follows the most
allocators that there have been at once, and the most pieces that each live one has held. To that,
add the history, and 16 KB of signposts for each 16 MB of addresses that has had blocks, up to 16 MB
in all. The signposts can double if allocators are over 8 deep.

## What sites and surveys cost
These times are for one core of an Intel Xeon, on which the calls above take about twice as long.
They're from test/surveys.stet, with 300 different sites of 25 bytes.

| Call | With no site | With a site |
|-|-:|-:|
| `carve` | 15 ns | 30 ns |
| `free`, and `carve` again | 40 ns | 80 ns |

Checks cost the same either way. With a site on every carve and free of a block, test/frames.stet's
frames take about a third longer, and it peaks at 35 MB.

A site adds 4 bytes to a block, however long its text, and 8 to a freed one while it's in the
history. Once some blocks of an allocator have sites, its others may take those 4 bytes too, and
once a freed block has had one, later ones take the 8. Each different text is kept once, for the
Checker's life, so don't put a counter in one. A program that gives no sites pays none of this.

| Survey | Time |
|-|-:|
| A million blocks, carved in rising order | 60 ms |
| A million blocks, carved in random order | 120 ms |
| A million blocks, each with its own site or its own pool | 230 ms |
| A pool of 10 blocks, with or without a million outside it | 0.5 us |

A survey needs about 80 bytes for each piece while it runs, and its result keeps a handle for each.
