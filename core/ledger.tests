fn Ledger.carve(edit self, parent: Place, start: Int, size: Int) -> Place {
  span = Span { start: u64(start), size: u64(size) }
  Place { slot: @add(parent, span).slot, span }
}

// Fills an arena with 20 pools of `blocks` blocks each.
fn Ledger.fill(edit self, arena: Place, blocks: Int) {
  for at in 0..20 {
    pool = @carve(arena, at * 100, 100)
    _ = @make_allocator(pool.slot, "pool")
    for i in 0..blocks { _ = @carve(pool, at * 100 + i, 1) }
  }
}

test "a reset changes one record, however many pieces it ends" {
  var ledger = Ledger.new(0)
  arena = ledger.carve(everywhere, 0, 2000)
  ledger.fill(arena, 100)
  before = ledger.records
  ledger.reset(arena.slot)
  expect (before.size, ledger.retired.size) == (2022, 0)
  expect ledger.records[..1] == before[..1] and ledger.records[2..] == before[2..]
}

test "frame after frame needs no more memory" {
  (history, blocks) = (each(0, 50), each(0, 1, 40))
  var ledger = Ledger.new(history)
  arena = ledger.carve(everywhere, 0, 2000)
  for _ in 0..100 {
    ledger.fill(arena, blocks)
    ledger.reset(arena.slot)
  }

  // Each block in the history can keep its pool's record too.
  expect ledger.records.size <= 2 + 20 * (1 + blocks) + 2 * history
  expect ledger.names.size == ledger.records.count(record => record.is_allocator) - 1
}

test "nor do pools that are freed whole" {
  var ledger = Ledger.new(0)
  for _ in 0..100 {
    arena = ledger.carve(everywhere, 0, 2000)
    ledger.fill(arena, 3)
    ledger.free(arena.slot)
  }

  expect ledger.records.size == 2 + 20 * 4
}

test "a handle doesn't come back to life when its slot is reused" {
  history = each(0, 1, 5)
  var ledger = Ledger.new(history)
  first = ledger.piece(ledger.carve(everywhere, 0, 8).slot)
  ledger.free(first.slot)
  for _ in 0..history { ledger.free(ledger.carve(everywhere, 0, 8).slot) }
  expect ledger.ending(first) == :freed(first)
  expect ledger.carve(everywhere, 0, 8).slot == first.slot
  expect ledger.locate(first) is none and ledger.ending(first) == :forgotten
}
