// Runs of bytes. Callers can pass any numbers at all, so nothing here may overflow.

must not panic

import ./words { plural }

pub data Span { start: u64, size: u64 }

// Whether all of `inner` is in this span. An empty one may be at either end.
pub fn Span.holds(self, inner: Span) -> Bool {
  claim result == (@start <= inner.start and inner.start + inner.size <= @start + @size)

  // No byte of what's held sticks out.
  claim if result {
    every byte: u64 {
      if inner.has_byte(byte) { @has_byte(byte) }
    }
  }

  inner.start >= @start and inner.size <= @size and inner.start - @start <= @size - inner.size
}

// Whether `address` is one of this span's bytes.
pub fn Span.has(self, address: u64) -> Bool {
  claim result == @has_byte(address)

  address >= @start and address - @start < @size
}

// The bytes that a piece keeps from its siblings. As with malloc(0), an empty piece still has an
// address of its own, since a free by address couldn't otherwise say which piece it means.
pub fn Span.footprint(self) -> Span {
  claim result.start == @start and result.size == max(@size, 1)

  Span { start: @start, size: max(@size, 1) }
}

// The address just past a span that's known to have one, such as any that has been carved.
pub fn Span.end(self) -> u64 {
  require @size <= u64.max_value() - @start

  @start + @size
}

// The smallest span that has all the bytes of both. Each has to have some bytes, and an end.
pub fn Span.hull(self, other: Span) -> Span {
  require 0 < @size <= u64.max_value() - @start, 0 < other.size <= u64.max_value() - other.start
  claim result.covers(self) and result.covers(other)

  start = min(@start, other.start)
  Span { start, size: max(@end(), other.end()) - start }
}

Span is Shown {
  fn text(self) -> Text { "{@size} byte{plural(@size)} at 0x{@start.hex(1)}" }
}

pub spec fn Span.has_byte(self, byte: Int) -> Bool { @start <= byte < @start + @size }

// Whether `inner` lies wholly inside this span. An empty one has to have its own address there.
pub spec fn Span.has_room_for(self, inner: Span) -> Bool {
  @start <= inner.start and inner.start + max(inner.size, 1) <= @start + @size
}

// Whether two pieces would take up the same address. An empty one takes up its start.
pub spec fn Span.overlaps(self, other: Span) -> Bool {
  @start < other.start + max(other.size, 1) and other.start < @start + max(@size, 1)
}

// Whether this span has every byte of `inner`.
pub spec fn Span.covers(self, inner: Span) -> Bool { inner.size == 0 or @has_room_for(inner) }
