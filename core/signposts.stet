// Guesses which room has an address, by remembering which last carved a block in the same page. A
// guess can be out of date, or be for a page a multiple of 16 GB away, so it always has to be
// checked.

import hint

const page_bits = 12
const pages_per_sheet = 1 << 12
const sheet_count = 1 << 10

// Only the sheets that have been written to take any memory. The others start past the end of
// `rooms`.
pub type Signposts {
  sheet_starts: [u32; sheet_count] = [no_sheet; sheet_count],
  rooms: List<u32> = [],
}

const no_sheet = u32(sheet_count * pages_per_sheet)

pub fn Signposts.new() -> Signposts { Signposts {} }

pub inline fn Signposts.guess(self, address: u64) -> u32? { @rooms.get(@position(address)) }

pub inline fn Signposts.set(edit self, address: u64, room: u32) {
  position = @position(address)
  if position < @rooms.size { @rooms[position] = room } else { @add_sheet(address, room) }
}

// Sets the pages that have `start` up to `end`, but no more than a sheet has.
pub fn Signposts.set_range(edit self, start: u64, end: u64, room: u32) {
  for page in 0..min(Int((end - start) >> page_bits), pages_per_sheet) {
    @set(start + (u64(page) << page_bits), room)
  }

  @set(end, room)
}

inline fn Signposts.position(self, address: u64) -> Int {
  Int(@sheet_starts[sheet_of(address)]) + Int((address >> page_bits) % pages_per_sheet)
}

fn Signposts.add_sheet(edit self, address: u64, room: u32) {
  hint.no_inline()
  @sheet_starts[sheet_of(address)] = u32(@rooms.size)
  @rooms.grow_by(pages_per_sheet, room)
}

inline fn sheet_of(address: u64) -> Int {
  Int((address >> page_bits) / pages_per_sheet % sheet_count)
}
