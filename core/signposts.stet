// Guesses which room has an address. A guess can be out of date, so it always has to be checked.
//
// A page has up to two signposts. The first points to the latest room that had a block put there.
// Where rooms share a page, the one that loses the first gets the second, unless that points to a
// third room of higher rank.
//
// The caller gives `rank(room, address)`, which says how much a room needs a signpost on an
// address's page. A room of rank 0 never gets the second.

import ./page_table { PageTable, are_in_one_page }

pub type Signposts {
  firsts: PageTable = PageTable.new(),
  seconds: Box<PageTable>? = none,  // Most programs never need one.
}

pub fn Signposts.new() -> Signposts { Signposts {} }

pub inline fn Signposts.first(self, address: u64) -> u32? { @firsts.guess(address) }

pub inline fn Signposts.second(self, address: u64) -> u32? { @seconds?.guess(address) }

// Points the first signpost of each page from `low`'s to `high`'s to a room.
pub inline fn Signposts.put_up(
  edit self,
  low: u64,
  high: u64,
  room: u32,
  rank: fn(u32, u64) -> u32,
) {
  if not are_in_one_page(low, high) { return @put_up_across_pages(low, high, room, rank) }
  if @first(low) == room { return }
  @demote_first(low, room, rank)
  @firsts.set(low, room)
}

// Only the pages at the two ends can be shared with another room.
fn Signposts.put_up_across_pages(
  edit self,
  low: u64,
  high: u64,
  room: u32,
  rank: fn(u32, u64) -> u32,
) {
  @demote_first(low, room, rank)
  @demote_first(high, room, rank)
  @firsts.set_range(low, high, room)
}

// Gives a page's second signpost, if it's due, to the room that's about to lose the first to
// `latest`.
inline fn Signposts.demote_first(edit self, address: u64, latest: u32, rank: fn(u32, u64) -> u32) {
  loser = @first(address) else return
  if loser == latest { return }
  needed = rank(loser, address)
  if needed == 0 { return }
  if @second(address) is some(holder) and holder != latest and rank(holder, address) > needed {
    return
  }

  @set_second(address, loser)
}

fn Signposts.set_second(edit self, address: u64, room: u32) {
  if @seconds is none { @seconds = Box.of(PageTable.new()) }
  if edit @seconds is some(seconds) { seconds.set(address, room) }
}
