fn Ledger.place(self, piece: Piece) -> Place { @locate(piece) else panic("the piece is live") }

fn Ledger.carve(edit self, parent: Piece, start: Int, size: Int) -> Piece {
  @add(@place(parent), Span { start: u64(start), size: u64(size) }, site: "")
}

fn Ledger.carve_allocator(edit self, parent: Piece, start: Int, size: Int) -> Piece {
  piece = @carve(parent, start, size)
  @make_allocator(@place(piece), "pool").piece
}

// Fills an arena with 20 pools of `blocks` blocks each.
fn Ledger.fill(edit self, arena: Piece, blocks: Int) {
  for at in 0..20 {
    pool = @carve_allocator(arena, at * 100, 100)
    for i in 0..blocks { _ = @carve(pool, at * 100 + 2 * i, 2) }
  }
}

test "a reset changes one room, however many pieces it ends" {
  var ledger = Ledger.new(0)
  arena = ledger.carve_allocator(address_space.piece, 0, 2000)
  ledger.fill(arena, 50)
  before = ledger.rooms.map(room => (room.state, room.span, room.children.count()))
  ledger.reset(ledger.place(arena), site: "")
  after = ledger.rooms.map(room => (room.state, room.span, room.children.count()))
  expect (before.size, after.size, ledger.retired.size) == (23, 24, 0)
  expect after[..2] == before[..2] and after[3..23] == before[3..]
}

test "a free tells none of the rooms inside it, however many pieces it ends" {
  var ledger = Ledger.new(0)
  arena = ledger.carve_allocator(address_space.piece, 0, 2000)
  ledger.fill(arena, 50)
  before = ledger.rooms.map(room => (room.state, room.span, room.children.count()))
  ledger.free(ledger.place(arena), site: "")
  after = ledger.rooms.map(room => (room.state, room.span, room.children.count()))
  expect (after.size, ledger.retired.size) == (23, 0) and after[3..] == before[3..]
}

test "frame after frame needs no more memory" {
  (history, blocks) = (each(0, 50), each(0, 1, 40))
  var ledger = Ledger.new(history)
  arena = ledger.carve_allocator(address_space.piece, 0, 2000)
  for _ in 0..100 {
    ledger.fill(arena, blocks)
    ledger.reset(ledger.place(arena), site: "")
  }

  // This frame has its rooms, and so do the last one and those in the history.
  frames = 2 + history.ceil_div(20 * (1 + blocks))
  expect ledger.rooms.size <= 3 + 21 * frames and ledger.tenancies.size <= 3 + 20 * frames
}

test "nor do pools that are freed whole" {
  var ledger = Ledger.new(0)
  for _ in 0..100 {
    arena = ledger.carve_allocator(address_space.piece, 0, 2000)
    ledger.fill(arena, 3)
    ledger.free(ledger.place(arena), site: "")
  }

  expect ledger.rooms.size <= 2 + 2 * 21
}

test "nor does a frame's arena, while a level of 126 pools is moved in every frame" {
  var ledger = Ledger.new(0)
  level = ledger.carve_allocator(address_space.piece, 0, 1000)
  for at in 0..126 { _ = ledger.carve_allocator(level, at, 1) }
  arena = ledger.carve_allocator(address_space.piece, 2000, 1000)
  for frame in 0..500 {
    ledger.reset(ledger.place(arena), site: "")
    ledger.move(ledger.place(level), Span { start: u64(frame + 1), size: 1000 })
    _ = ledger.carve_allocator(arena, 2000, 100)
  }

  // Each frame ends two rooms.
  expect ledger.rooms.size <= 4 + 126 + 2 * 10
}

test "nor does a level that's moved to ever new places, too often to settle" {
  var ledger = Ledger.new(0), blocks = List<Piece>()
  level = ledger.carve_allocator(address_space.piece, 0, 200)
  for at in 0..200 {
    blocks.push(ledger.carve(ledger.carve_allocator(level, at, 1), at, 1))
  }

  for frame in 1..=1500 {
    ledger.move(ledger.place(level), Span { start: u64(frame * 200), size: 200 })
    expect not ledger.to_settle.is_empty() and ledger.doubts.count() <= 2 * ledger.rooms.size
    for at, block in blocks {
      expect ledger.place(block).span.start == u64(frame * 200 + at)
    }
  }
}

type Chore = reset | replace | fill | move_first | move_second

// The levels' size runs from no tidying at all to more than a frame's calls can pay for.
test "a game that does the same in every frame needs no more memory, whatever it moves" {
  chores: List<Chore> = each(
    [:reset, :move_first, :fill],
    [:move_first, :reset, :fill],
    [:replace, :move_first, :fill],
    [:reset, :fill, :move_first, :move_second],
    [:move_first, :replace, :move_second, :fill],
  )
  pools = each(0..6 * children_per_settling)
  var ledger = Ledger.new(0), arena = ledger.carve_allocator(address_space.piece, 0, 100)
  levels = [1000, 2000].map(start => ledger.carve_allocator(address_space.piece, start, 500))
  for at in 0..pools { _ = ledger.carve_allocator(levels[0], 1000 + at, 1) }
  for at in 0..pools / 3 { _ = ledger.carve_allocator(levels[1], 2000 + at, 1) }
  rooms_at_first = ledger.rooms.size
  for frame in 1..=60 {
    for chore in chores {
      match chore {
        :reset => ledger.reset(ledger.place(arena), site: "")
        :replace => {
          ledger.free(ledger.place(arena), site: "")
          arena = ledger.carve_allocator(address_space.piece, 0, 100)
        }

        :fill => _ = ledger.carve_allocator(ledger.carve_allocator(arena, 0, 100), 0, 100)
        :move_first =>
          ledger.move(ledger.place(levels[0]), Span { start: u64(1000 + frame), size: 500 })
        :move_second =>
          ledger.move(ledger.place(levels[1]), Span { start: u64(2000 + frame), size: 500 })
      }
    }
  }

  // Each frame ends three rooms, which may wait a few frames to be reused.
  expect ledger.rooms.size <= rooms_at_first + 3 * 10
}

test "a handle doesn't come back to life when its record is reused" {
  history = each(0, 1, 5)
  var ledger = Ledger.new(history)
  first = ledger.carve(address_space.piece, 0, 8)
  ledger.free(ledger.place(first), site: "")
  for _ in 0..history {
    ledger.free(ledger.place(ledger.carve(address_space.piece, 0, 8)), site: "")
  }

  expect ledger.story(first).ending == :freed(first)
  expect ledger.carve(address_space.piece, 0, 8).index == first.index
  expect ledger.locate(first) is none and ledger.story(first).ending == :forgotten
}

test "nor when its room is" {
  var ledger = Ledger.new(0)
  first = ledger.carve(address_space.piece, 0, 8)
  var next = first
  while next == first or next.room != first.room {
    ledger.reset(ledger.place(address_space.piece), site: "")
    next = ledger.carve(address_space.piece, 0, 8)
  }

  expect ledger.locate(first) is none and ledger.story(first).ending == :forgotten
}

test "a move or a reset holds for rooms that haven't been told of it yet" {
  var ledger = Ledger.new(0), blocks = List<Piece>()
  arena = ledger.carve_allocator(address_space.piece, 0, 5000)
  for at in 0..500 {
    blocks.push(ledger.carve(ledger.carve_allocator(arena, at * 10, 10), at * 10 + 1, 4))
  }

  for start in [10_000, 2, 20_000] {
    ledger.move(ledger.place(arena), Span { start: u64(start), size: 5000 })
    expect not ledger.to_settle.is_empty()
    for at, block in blocks {
      address = u64(start + at * 10 + 1)
      expect ledger.place(block).span.start == address
      expect ledger.piece(ledger.innermost(address)) == block
    }
  }

  ledger.reset(ledger.place(arena), site: "")
  for at in 0..20 {
    expect blocks.all(block => ledger.locate(block) is none)
    _ = ledger.carve(arena, 20_000 + at, 1)
  }

  expect ledger.to_settle.is_empty() and ledger.doubts.count() == 0
}

test "a dead allocator can't carve in the room of one that has its id now" {
  var ledger = Ledger.new(0), ids = List<Allocator>()
  block = Span { start: 32, size: 32 }
  while ids.size < 2 or ids[ids.size - 1].id != ids[0].id {
    ledger.reset(ledger.place(address_space.piece), site: "")
    pool = ledger.carve(address_space.piece, 0, 100)
    ids.push(ledger.make_allocator(ledger.place(pool), "pool"))
    _ = ledger.carve(pool, 0, 32)
  }

  expect ledger.try_add(ids[0], block, site: "") is none
  expect ledger.try_add(ids[ids.size - 1], block, site: "") is not none
}

test "graves are dropped soon after they leave the history" {
  var ledger = Ledger.new(10)
  for _ in 0..2000 {
    ledger.free(ledger.place(ledger.carve(address_space.piece, 0, 8)), site: "")
  }

  expect ledger.graveyard.find(2000 - 10 - carves_between_upkeep - 1) is none
}

test "a room finishes settling even if its loose blocks are gathered meanwhile" {
  var ledger = Ledger.new(0)
  pool = ledger.carve_allocator(address_space.piece, 0, 8008)
  inner = ledger.carve_allocator(pool, 8000, 8)
  for slot in reverse 491..1000 { _ = ledger.carve(pool, slot * 8, 8) }
  ledger.move(ledger.place(pool), Span { start: 8, size: 8008 })
  ledger.free(ledger.place(inner), site: "")
  for slot in reverse 480..491 { _ = ledger.carve(pool, 8 + slot * 8, 8) }
  expect ledger.rooms[ledger.room_of(ledger.place(pool))].children.loose.count() == 0
  expect ledger.to_settle.is_empty()
}

// README.md gives the chance that two Checkers are confused from this.
test "each of an id's 63 bits varies" {
  ids = List.filled_by(100, _ => Ledger.new(0).id)
  bit = Int(1) << each(0..63)
  expect ids.any(id => (id & bit) == 0) and ids.any(id => (id & bit) != 0)
}
