// Times checks of blocks that are 1,000 allocators deep, and of the same blocks 4 deep. It panics
// if an answer is wrong, or if the depth makes a check slow.

import nestcheck { Allocator, Checker, Piece, Report, address_space }
import random { Rng }
import /tests/reports { headline_of }
import ./support { confirm, one_of }

const allowed_ratio = 3.0

// A drawn scene may take a shorter way at one depth than at the other. Walking the whole nest is
// hundreds of times as slow.
const drawn_ratio = 10.0

// Four bytes of a block.
data Spot { piece: Piece, address: u64 }

data Scene { checker: Checker, spots: List<Spot> = [] }

fn Scene.new() -> Scene { Scene { checker: Checker.new() } }

// Returns the allocators from the outermost in.
fn Scene.nest(edit self, outer: Allocator, depth: Size, start: u64, size: u64) -> List<Allocator> {
  var nest = List<Allocator>()
  for _ in 0..depth {
    nest.push(@checker.carve_allocator(nest.last() else outer, "nested", start, size))
  }

  nest
}

fn Scene.confirm_refusal(self, address: u64, words: Str) {
  confirm(
    headline_of(() => @checker.check_at(address, 4)).ends_with(words),
    "a report says {words}",
  )
}

// Returns the nanoseconds that a check takes. Each reads one of two addresses, or the compiler
// would share their work.
fn Scene.time(self, spot: Spot, by_handle: Bool) -> F64 {
  calls = 20_000
  start = Clock.monotonic()
  for call in 0..calls {
    skipped = u64(call % 2)
    if by_handle {
      @checker.check(spot.piece, spot.address + skipped, 4 - skipped)
    } else {
      @checker.check_at(spot.address + skipped, 4 - skipped)
    }
  }

  (Clock.monotonic() - start).float_seconds() * 1e9 / F64(calls)
}

// Returns the slowest deep check's time. The best of many tries ignores a busy machine.
fn compare(title: Str, ratio: F64, build: fn(Size) -> Scene fails Report) -> F64 {
  (shallow, deep) = (build(4), build(1000))
  var slowest = 0.0
  for at, spot in deep.spots {
    for by_handle in [true, false] {
      var usual = F64.infinity(), time = F64.infinity()
      for attempt in 0..20 {
        usual = min(usual, shallow.time(shallow.spots[at], by_handle))
        time = min(time, deep.time(spot, by_handle))
        if attempt >= 2 and time <= ratio * usual { break }
      }

      if time > ratio * usual {
        Log.line(
          "{title}: 0x{spot.address.hex(1)} takes {time.round()} ns, and {usual.round()} ns 4 deep"
        )
        panic("depth shouldn't slow a check")
      }

      slowest = max(slowest, time)
    }
  }

  slowest
}

fn show(title: Str, build: fn(Size) -> Scene fails Report) {
  Console.print(
    "{title.pad_end(60)}{compare(title, allowed_ratio, build).to_fixed(0).pad_start(6)} ns"
  )
}

// The heap's own block is the first in those 16 MB, so the heap is the first guess for all of them.
fn Scene.nest_in_heap(edit self, depth: Size, size: u64) -> Allocator {
  heap = @checker.carve_allocator(address_space, "heap", 0x10_0000, 1 << 20)
  _ = @checker.carve(heap, 0x10_0000, 64)
  @nest(heap, depth - 1, 0x11_0000, size)[depth - 2]
}

fn long_block(depth: Size) -> Scene {
  var scene = Scene.new()
  inner = scene.nest_in_heap(depth, 65_536)
  piece = scene.checker.carve(inner, 0x11_0000, 8192)
  for address in [0x11_0000, 0x11_1000, 0x11_1ffc] {
    scene.spots.push(Spot { piece, address: u64(address) })
  }

  scene.confirm_refusal(0x11_1ffd, "it isn't wholly inside block #{depth + 2}")

  var freed = copy scene
  freed.checker.free(inner, piece)
  freed.confirm_refusal(0x11_1000, "has no live piece there")
  scene
}

fn pool_of_long_blocks(depth: Size) -> Scene {
  var scene = Scene.new()
  pool = scene.nest_in_heap(depth, 524_288)
  for start in u64(0x11_0000)..0x19_0000 by 16_384 {
    scene.spots.push(Spot {
      piece: scene.checker.carve(pool, start, 16_384),
      address: start + 16_380,
    })
  }

  scene.confirm_refusal(0x11_3ffe, "it isn't wholly inside block #{depth + 2}")
  scene
}

type Change = reset | free | move

// The nest has `count` arenas below it and as many above, which are then changed.
fn between_arenas(depth: Size, count: u64, change: Change) -> Scene {
  var scene = Scene.new(), arenas = List<(Allocator, u64)>()
  nest = scene.nest(address_space, depth, 0x1_0000, 4096)
  piece = scene.checker.carve(nest[depth - 1], 0x1_0000, 32)
  scene.spots.push(Spot { piece, address: 0x1_0000 })
  for at in u64(0)..count {
    for (name, first) in [("low", 0x1000), ("high", 0x3_0000)] {
      start = u64(first) + 512 * at
      arena = scene.checker.carve_allocator(address_space, name, start, 256)
      _ = scene.checker.carve_allocator(arena, "pool", start, 64)
      arenas.push((arena, start))
    }
  }

  for (arena, start) in arenas {
    match change {
      :reset => scene.checker.reset(arena)
      :free => scene.checker.free(address_space, arena.piece)
      :move => scene.checker.move(address_space, arena.piece, start + 256)
    }
  }

  if change == :reset {
    scene.confirm_refusal(0x3_0000, "\"high\" #{depth + 4} has no live piece there")
  }

  var moved = copy scene.checker
  moved.move(address_space, nest[0].piece, 0x2_0000)
  moved.check(piece, 0x2_0000, 4)
  moved.check_at(0x2_0000, 4)
  confirm(is_refused(() => moved.check(piece, 0x1_0000, 4)), "the block has left its place")
  confirm(is_refused(() => moved.check_at(0x1_0000, 4)), "nothing has taken that place")
  scene
}

// It takes a carve for every 30 allocators, as README.md says.
fn tidied_after_move(depth: Size) -> Scene {
  var scene = Scene.new()
  nest = scene.nest(address_space, depth, 0x1_0000, 8192)
  piece = scene.checker.carve(nest[depth - 1], 0x1_0000, 8192)
  scene.checker.move(address_space, nest[0].piece, 0x2_0000)
  for at in 0..depth / 30 { _ = scene.checker.carve(address_space, u64(at), 1) }
  scene.spots.push(Spot { piece, address: 0x2_1ffc })
  scene
}

fn is_refused(call: fn() fails Report) -> Bool {
  call() catch _ { return true }
  false
}

fn show_drawn(title: Str, draw: fn(Size, edit Rng) -> Scene fails Report) {
  var slowest = 0.0
  for seed in u64(0)..200 {
    slowest = max(slowest, compare("{title}, seed {seed}", drawn_ratio, depth => {
      var rng = random.new(seed)
      draw(depth, edit rng)
    }))
  }

  Console.print("{title.pad_end(60)}{slowest.to_fixed(0).pad_start(6)} ns")
}

// Carves blocks end to end.
fn Scene.fill(edit self, allocator: Allocator, start: u64, sizes: [u64]) -> List<Piece> {
  List.filled_by(sizes.size, at => @checker.carve(allocator, start + sizes[..at].sum(), sizes[at]))
}

fn Scene.add_spots(edit self, edit rng: Rng, blocks: [Piece]) {
  for piece in blocks {
    span = @checker.span_of(piece) else panic("the block is live")
    for offset in [0, rng.next() % (span.size - 3), span.size - 4] {
      @spots.push(Spot { piece, address: span.start + offset })
    }
  }
}

// The sizes of a pool's blocks, or an arena's.
fn draw_sizes(edit rng: Rng) -> List<u64> {
  (most, is_even) = (one_of(edit rng, [64, 5000, 16_384, 65_535]), rng.chance(0.5))
  List.filled_by(3, _ => if is_even { most } else { 8 + rng.next() % (most - 7) })
}

// Blocks at any alignment, which may have grown or been moved. Later blocks of the allocator that's
// halfway out may share their first and last pages.
fn draw_layout(depth: Size, edit rng: Rng) -> Scene {
  var scene = Scene.new()
  heap = scene.checker.carve_allocator(address_space, "heap", 0, 1 << 24)
  _ = scene.checker.carve(heap, 0, 64)
  middle = scene.nest(heap, depth / 2, 1 << 20, 1 << 23)[depth / 2 - 1]
  (start, sizes) = ((1 << 21) + one_of(edit rng, [0, 64, 4000]), draw_sizes(edit rng))
  size = sizes.sum()
  parent = scene.nest(middle, depth / 2, start, 2 * size)[depth / 2 - 1]
  is_moved = rng.chance(0.3)
  first = if is_moved { start + size } else { start }
  pool = scene.checker.carve_allocator(parent, "pool", first, size)
  blocks = scene.fill(pool, first, [sizes[0], sizes[1], one_of(edit rng, [1, sizes[2]])])
  scene.checker.resize(pool, blocks[2], sizes[2])
  if is_moved { scene.checker.move(parent, pool.piece, start) }
  if rng.chance(0.5) { _ = scene.checker.carve(middle, start - 5000, 5000) }
  if rng.chance(0.5) { _ = scene.checker.carve(middle, start + 2 * size, 8) }
  scene.add_spots(edit rng, blocks)
  scene
}

data Arena { id: Allocator, parent: Allocator }

// Each of its pools has a block.
fn Scene.add_arena(edit self, parent: Allocator, start: u64, size: u64, pools: u64) -> Arena {
  id = @checker.carve_allocator(parent, "arena", start, size)
  for at in start..start + min(pools, size) {
    _ = @checker.carve(@checker.carve_allocator(id, "pool", at, 1), at, 1)
  }

  Arena { id, parent }
}

// Some of these calls are rejected, as when the arena has been freed or its new place is taken.
fn Scene.change(edit self, arena: Arena, change: Change, to: u64) {
  match change {
    :reset => @checker.reset(arena.id)
    :free => @checker.free(arena.parent, arena.id.piece)
    :move => @checker.move(arena.parent, arena.id.piece, to)
  } catch _ {}
}

const home: u64 = 0x100_0040
const home_size: u64 = 2048

// Returns a place that touches the nest or is some way off, on either side.
fn draw_place(edit rng: Rng, size: u64) -> u64 {
  gap = rng.next() % one_of(edit rng, [1, 4096, 1 << 22])
  if rng.chance(0.5) { home - gap - size } else { home + home_size + gap }
}

// Arenas of any size are reset, freed and moved all around a nest, with no carve afterward. They're
// outside it or belong to the allocator that's halfway in. The nest may be in the place of one that
// had too many pools to have been tidied up since.
fn draw_changes(depth: Size, edit rng: Rng) -> Scene {
  var scene = Scene.new(), arenas = List<Arena>()
  is_halfway = rng.chance(0.5)
  parent = scene.nest(address_space, if is_halfway { depth / 2 } else { 1 }, 0, 1 << 30).last()
    else panic("it has levels")
  if rng.chance(0.2) {
    former = scene.add_arena(parent, home, 1 << 20, pools: 100_000)
    scene.change(former, if rng.chance(0.5) { :free } else { :move }, to: 1 << 29)
  }

  inner = scene.nest(parent, depth / 2, home, home_size)[depth / 2 - 1]
  scene.add_spots(edit rng, scene.fill(inner, home, [32, one_of(edit rng, [32, 1000])]))
  for _ in 0..one_of(edit rng, [2, 20]) {
    (size, pools) = (one_of(edit rng, [16, 256, 3000, 100_000]), one_of(edit rng, [1, 500]))
    arenas.push(scene.add_arena(parent, draw_place(edit rng, size), size, pools) catch _ {
      continue
    })
  }

  for _ in 0..one_of(edit rng, [5, 50, 5000]) {
    arena = rng.choice(arenas) else break
    size = scene.checker.span_of(arena.id.piece)?.size else continue
    change = if rng.chance(0.7) or arena == arenas[0] { :move } else { Change.all[rng.below(2)] }
    scene.change(arena, change, draw_place(edit rng, size))
  }

  scene
}

fn main() {
  show("far into a block", long_block)
  show("the ends of a pool's long blocks", pool_of_long_blocks)
  show_drawn("drawn layouts", draw_layout)
  for count in [1, 50] {
    for change in Change.all {
      show(
        "after a {change} of arenas, {count} on each side",
        depth => between_arenas(depth, u64(count), change),
      )
    }
  }

  show("inside a moved nest, after some carves", tidied_after_move)
  show_drawn("drawn changes", draw_changes)
}
