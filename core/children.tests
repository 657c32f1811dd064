import random
import ./sites { Sites, no_site }
import ./slots { max_number }

fn span(start: Int, size: Int) -> Span { Span { start: u64(start), size: u64(size) } }

fn Children.carve(edit self, number: Int, bytes: Span) -> u32 { @add(number, bytes, no_site) }

// The child in the pool's slot `i` is numbered `i + 1`.
fn pool(count: Int, stride: Int, size: Int) -> Children {
  var children = Children.new()
  for i in 0..count {
    expect children.carve(i + 1, span(100 + i * stride, size)) == i
  }

  children
}

fn Children.child(self, number: Int) -> Child {
  @find(number, u32(number - 1)) else panic("the child is there")
}

test "a pool's blocks go in slots, whether or not they fill them" {
  (stride, size) = each((2, 1), (48, 48), (48, 20), (65_535, 65_535))
  children = pool(300, stride, size)
  expect children.loose.count() == 0
  for i in 0..300 {
    expect children.last_in(span(100 + i * stride + size - 1, 1))?.number == i + 1
    expect size == stride or children.last_in(span(100 + i * stride + size, stride - size)) is none
  }
}

test "a slot is used again after its block is removed" {
  var children = pool(10, 32, 32)
  children.remove(children.child(4))
  expect children.find(4, 3) is none and children.last_in(span(100, 4 * 32))?.number == 3
  expect children.carve(11, span(100 + 3 * 32, 16)) == 3 and children.loose.count() == 0
}

test "what doesn't fit in a cell is loose" {
  (number, size) = each((5, 0), (5, 65_536), (max_number + 1, 32))
  var children = pool(4, 32, 32)
  index = children.carve(number, span(100 + 4 * 32, size))
  expect children.find(number, index)?.span == span(100 + 4 * 32, size)
  expect children.loose.count() == 1
}

test "an arena's blocks go in slots too, and so do a stack's" {
  var children = Children.new(), number = 0
  for (count, size) in [(300, 7), (200, 90)] {
    var start = children.last_in(span(0, 1 << 20))?.span.end() else 0, added = List<(Int, u32)>()
    for i in 0..count {
      number += 1
      block = Span { start, size: u64(size + i % 13) }
      added.push((number, children.carve(number, block)))
      expect children.last_in(Span { start, size: 1 })?.span == block
      start = block.end()
    }

    for (gone, index) in reverse added[100..] {
      children.remove(children.find(gone, index) else panic("it was added"))
    }
  }

  expect children.slots.count() == 200 and children.loose.count() == 0
}

test "a pool's blocks end up in slots in whatever order they came" {
  var order = List.filled_by(1000, i => i).reversed(), rng = random.new(1)
  if each(false, true) { rng.shuffle(edit order) }
  var children = Children.new()
  indexes = order.map(i => children.carve(i + 1, span(100 + i * 48, 40)))
  expect children.loose.count() == 0 and children.moved.size <= 130
  for at, i in order {
    child = children.find(i + 1, indexes[at]) else panic("it was added")
    expect child.span == span(100 + i * 48, 40) and children.first_index(child) == indexes[at]
  }
}

test "one odd block doesn't make a long row uneven" {
  var children = pool(300, 32, 32)
  _ = children.carve(301, span(100 + 300 * 32 + 5, 70))
  expect children.loose.count() == 1
}

test "a pinned row finds exactly the bytes of its blocks, and an unpinned one finds none" {
  (stride, size) = each((2, 1), (48, 48), (48, 20), (65_535, 65_534))
  var children = pool(300, stride, size)
  children.pin(span(7000, 1 << 30))
  for i in 0..300 {
    start = 7100 + i * stride
    expect children.slots.pinned_cell_around(span(start, size))?.number() == i + 1
    expect children.slots.pinned_cell_around(span(start + size - 1, 1))?.number() == i + 1
    expect children.slots.pinned_cell_around(span(start + size - 1, 2)) is none
  }

  expect children.slots.pinned_cell_around(span(each(7099, 7100 + 300 * stride, 1 << 62), 1))
    is none
  children.unpin()
  expect children.slots.pinned_cell_around(span(7100, 1)) is none
}

test "a handle follows its child from record to record" {
  var children = pool(4, 32, 32)
  for to in [span(100 + 6 * 32, 32), span(100 + 5 * 32, 8), span(100 + 5 * 32, 33), span(7, 0)] {
    children.move(children.child(2), to)
    expect children.child(2).span == to and children.first_index(children.child(2)) == 1
  }

  children.remove(children.child(2))
  expect children.find(2, 1) is none and children.moved.is_empty()
}

test "a search gets past a long stretch of vacant slots, and finds what's put back there" {
  var children = pool(10_000, 32, 32)
  for number in 71..=9000 { children.remove(children.child(number)) }
  stretch = span(100, 9000 * 32)
  expect children.last_in(stretch)?.number == 70
  expect children.last_in(span(100 + 70 * 32, 8930 * 32)) is none
  for slot in [127, 128, 4095, 4096, 8999] {
    expect children.carve(20_000 + slot, span(100 + slot * 32, 32)) == slot
    expect children.last_in(stretch)?.number == 20_000 + slot
  }
}

test "a row that's emptied and filled again has no gaps left" {
  (is_even, kept) = each((true, 0), (false, 0), (false, 10))
  var children = Children.new()
  for round in 0..2 {
    for i in children.count()..200 {
      expect children.carve(i + 1, span(round + i * 32 + if is_even { 0 } else { i % 3 }, 16)) == i
    }

    children.remove(children.child(129))
    expect children.last_in(span(0, 129 * 32))?.number == 128
    for number in kept + 1..=200 {
      if number != 129 { children.remove(children.child(number)) }
    }
  }
}

test "a row that's reshaped is no longer pinned" {
  var children = pool(3, 32, 32)
  children.pin(span(7000, 1000))
  if each(true, false) {
    for number in 1..=3 { children.remove(children.child(number)) }
  }

  _ = children.carve(4, span(500, 50))
  expect children.loose.count() == 0 and children.slots.pinned_cell_around(span(7100, 1)) is none
}

test "a few survivors don't keep a whole row" {
  var children = pool(3000, 32, 32)
  for number in 1..=3000 {
    if number % 100 != 0 { children.remove(children.child(number)) }
  }

  expect children.slots == Slots.new() and children.count() == 30
  for number in 100..=3000 by 100 {
    expect children.child(number).span == span(68 + number * 32, 32)
  }
}

// Every third child has no site, so that one which took over another's would show.
fn site_for(edit sites: Sites, number: Int) -> Site {
  sites.add(if number % 3 == 0 { "" } else { "s{number}" })
}

test "a child keeps its site as it's gathered, moved, made an allocator and left by its row" {
  var order = List.filled_by(3000, i => i), rng = random.new(1)
  if each(false, true) { rng.shuffle(edit order) }
  var children = Children.new(), sites = Sites.new(), indexes = List.filled(3000, u32(0))
  for i in order {
    indexes[i] = children.add(i + 1, span(i * 32, 32), site_for(edit sites, i + 1))
  }

  for i in 0..3000 {
    child = children.find(i + 1, indexes[i]) else panic("it was added")
    expect child.site == site_for(edit sites, i + 1)
    match i % 400 {
      100 => children.move(child, span((i - 1) * 32, 32))
      200 => children.move(child, span(i * 32 - 1, 33))
      300 => children.make_allocator(child, 7)
      0 => {}
      else => children.remove(child)
    }
  }

  expect children.slots.count() == 0
  for i in 0..3000 by 100 {
    expect children.find(i + 1, indexes[i])?.site == site_for(edit sites, i + 1)
  }
}

test "a record that's used again doesn't pass on its site" {
  var children = Children.new(), sites = Sites.new()
  size = each(32, 0)
  for number in 1..10 {
    site = site_for(edit sites, number)
    child = children.find(number, children.add(number, span(0, size), site)) else panic("it's new")
    expect child.index == 0 and child.site == site
    children.remove(child)
  }
}
