// Keeps a room for each 4 KB page of addresses. It's only ever a guess, since pages that are a
// multiple of 16 GB apart share an entry, and one that was never set may have a neighbor's room.

import ./span { Span }

const page_bits = 12
const pages_per_sheet = 1 << 12
const sheet_bytes: u64 = pages_per_sheet << page_bits
const sheet_count = 1 << 10

// Only the sheets that have been written to take any memory. The others start past the end of
// `rooms`.
pub type PageTable {
  sheet_starts: [u32; sheet_count] = [no_sheet; sheet_count],
  rooms: List<u32> = [],
}

const no_sheet = u32(sheet_count * pages_per_sheet)

pub fn PageTable.new() -> PageTable { PageTable {} }

pub inline fn PageTable.guess(self, address: u64) -> u32? { @rooms.get(@position(address)) }

pub inline fn PageTable.set(edit self, address: u64, room: u32) {
  position = @position(address)
  if position < @rooms.size { @rooms[position] = room } else { @add_sheet(address, room) }
}

// Sets the pages from `first`'s to `last`'s. It stops after two sheets, to bound the time it takes.
pub fn PageTable.set_range(edit self, first: u64, last: u64, room: u32) {
  var address = first
  for _ in 0..2 {
    end = min(address | (sheet_bytes - 1), last)
    @set(address, room)
    (from, to) = (@position(address), @position(end))
    @rooms[from..=to].fill(room)
    if end == last { break }
    address = end + 1
  }
}

inline fn PageTable.position(self, address: u64) -> Int {
  Int(@sheet_starts[sheet_of(address)]) + Int((address >> page_bits) % pages_per_sheet)
}

// Every page of a new sheet starts with this room. The nearest block's room is the best guess for a
// page that has no small block, and `guess` needs no test for a page that was never set.
fn PageTable.add_sheet(edit self, address: u64, room: u32) {
  @sheet_starts[sheet_of(address)] = u32(@rooms.size)
  @rooms.grow_by(pages_per_sheet, room)
}

pub inline fn are_in_one_page(a: u64, b: u64) -> Bool { a >> page_bits == b >> page_bits }

// Whether a span has some of an address's page.
pub fn shares_page(span: Span, address: u64) -> Bool {
  are_in_one_page(address.clamp(span.start, span.footprint().end() - 1), address)
}

inline fn sheet_of(address: u64) -> Int { Int(address / sheet_bytes % sheet_count) }
