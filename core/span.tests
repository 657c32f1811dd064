const top = u64.max_value()

fn span(start: u64, size: u64) -> Span { Span { start, size } }

test "a span holds what reaches its edges, and no more" {
  outer = span(10, 5)
  expect outer.holds(outer) and outer.holds(span(14, 1)) and outer.holds(span(15, 0))
  expect not outer.holds(each(span(9, 2), span(14, 2), span(16, 0), span(9, 7)))
  expect outer.has(10) and outer.has(14) and not outer.has(9) and not outer.has(15)
}

test "a size that wraps around doesn't get back inside" {
  expect not span(0, 100).holds(span(50, top))
  expect not span(0, top).holds(span(top, 1))
}

test "an empty span takes up one address" {
  expect span(7, 0).footprint() == span(7, 1) and span(7, 3).footprint() == span(7, 3)
}

expect "{span(255, 1)}, {span(0, 16)}" == "1 byte at 0xff, 16 bytes at 0x0"
