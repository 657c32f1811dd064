// The calls of a game that runs frame after frame. It prints the reports of its few bad calls, logs
// what each kind of call costs, and panics if an answer is wrong.
//
// Usage: frames [FRAMES [LAYOUT]]

import nestcheck { Allocator, Checker, Piece, Report, address_space }
import random { Rng }

const heap_start: u64 = 0x7f3a_4000_0000
const level_size: u64 = 2 << 30
const frame_size: u64 = 256 << 20
const zone_size: u64 = 64 << 20
const zone_count = 10
const pools_per_zone = 20
const blocks_per_pool = 2500
const spare_slots = 32
const frames_per_level = 50

// How the level's pools are filled. The first is the usual load.
type Layout =
  | even      // Upward, and each block fills its slot.
  | ragged    // Upward, and a block may be smaller than its slot.
  | packed    // Upward, with blocks of mixed sizes end to end.
  | shuffled  // Each block fills its slot, but the slots are handed out in random order.

data Block { piece: Piece, address: u64, size: u32, pool: u32 }

// A pool moves back and forth between `start` and `other_start`.
data Pool { id: Allocator, parent: Allocator, start: u64, other_start: u64, spares: List<u64> }

data Arena { id: Allocator, start: u64 }

type Game {
  layout: Layout,
  checker: Checker,
  rng: Rng = random.new(1),
  level: Arena,
  frames: List<Arena>,
  pools: List<Pool> = [],
  blocks: List<Block> = [],
  frame_blocks: List<Block> = [],
  victims: List<Int> = [],
  times: Map<Text, Duration> = Map(),
}

fn Game.new(layout: Layout) -> Game {
  var checker = Checker.new()
  heap = checker.carve_allocator(address_space, "heap", heap_start, 4 << 30)
  level = checker.carve_allocator(heap, "level", heap_start, level_size)
  frames = List.filled_by(2, i => {
    start = heap_start + level_size + u64(i) * frame_size
    Arena { id: checker.carve_allocator(heap, "frame {i}", start, frame_size), start }
  })

  Game { layout, checker, level: Arena { id: level, start: heap_start }, frames }
}

// Blocks are three allocators deep in the first zone, five in the last three, and otherwise four.
fn Game.fill_level(edit self) {
  @checker.reset(@level.id)
  @pools.clear()
  @blocks.clear()
  for zone in 0..zone_count {
    var parent = @level.id, start = @level.start + u64(zone) * zone_size
    if zone > 0 {
      parent = @checker.carve_allocator(parent, "zone {zone}", start, zone_size)
    }

    if zone > 6 {
      parent = @checker.carve_allocator(parent, "sector", start, zone_size)
    }

    for _ in 0..pools_per_zone { start += @fill_pool(parent, start) }
  }
}

// Returns how many bytes it took, which includes room for the pool to move to.
fn Game.fill_pool(edit self, parent: Allocator, start: u64) -> u64 {
  slot_size: u32 = if @layout == :packed { 512 } else { 16 * u32(@rng.between(1, 32)) }
  pool_size = u64(slot_size) * (blocks_per_pool + spare_slots)
  id = @checker.carve_allocator(parent, "pool", start, pool_size)
  first = @blocks.size
  var address = start
  for _ in 0..blocks_per_pool {
    size = if @layout is :ragged | :packed { u32(@rng.between(16, slot_size)) } else { slot_size }
    piece = if @layout == :shuffled { id.piece } else { @checker.carve(id, address, size) }
    @blocks.push(Block { piece, address, size, pool: u32(@pools.size) })
    address += if @layout == :packed { size } else { slot_size }
  }

  if @layout == :shuffled {
    var order = List.filled_by(blocks_per_pool, i => first + i)
    @rng.shuffle(edit order)
    for i in order {
      @blocks[i].piece = @checker.carve(id, @blocks[i].address, slot_size)
    }
  }

  spares = List.filled_by(spare_slots, i => address - start + u64(i) * slot_size).reversed()
  @pools.push(Pool { id, parent, start, other_start: start + pool_size, spares })
  2 * pool_size
}

fn Game.fill_frame(edit self, arena: Arena) {
  @checker.reset(arena.id)
  @frame_blocks.clear()
  var address = arena.start
  for _ in 0..100 {
    for _ in 0..150 {
      size = 8 + u32(@rng.next() & 255)
      piece = @checker.carve(arena.id, address, size)
      @frame_blocks.push(Block { piece, address, size, pool: 0 })
      address += (size + 15) & ~15
    }

    size = 16 * u32(@rng.between(1, 8))
    scratch = @checker.carve_allocator(arena.id, "scratch", address, 50 * size)
    for _ in 0..50 {
      piece = @checker.carve(scratch, address, size)
      @frame_blocks.push(Block { piece, address, size, pool: 0 })
      address += size
    }
  }
}

// Frees one block in each hundred, and then carves their slots again.
fn Game.churn(edit self) {
  @victims.clear()
  for first in 0..@blocks.size by 100 { @victims.push(first + @rng.below(100)) }
  @rng.shuffle(edit @victims)
  for turn, i in @victims {
    block = @blocks[i]
    by = @pools[block.pool].id
    if turn % 2 == 0 { @checker.free(by, block.piece) } else { @checker.free_at(by, block.address) }
  }

  for i in @victims {
    edit block = @blocks[i]
    block.piece = @checker.carve(@pools[block.pool].id, block.address, block.size)
  }
}

// Shrinks 250 blocks, moves 250 to spare slots, and moves one whole pool.
fn Game.reshape(edit self) {
  for _ in 0..250 {
    edit shrunk = @blocks[@rng.below(@blocks.size)]
    shrunk.size = u32(@rng.between(16, shrunk.size))
    @checker.resize(@pools[shrunk.pool].id, shrunk.piece, shrunk.size)

    edit moved = @blocks[@rng.below(@blocks.size)]
    edit pool = @pools[moved.pool]
    to = pool.start + (pool.spares.pop() else continue)
    @checker.move(pool.id, moved.piece, to)
    if @layout != :packed { pool.spares.push(moved.address - pool.start) }
    moved.address = to
  }

  index = @rng.below(@pools.size)
  edit pool = @pools[index]
  @checker.move(pool.parent, pool.id.piece, pool.other_start)
  for edit block in @blocks[index * blocks_per_pool..(index + 1) * blocks_per_pool] {
    block.address = block.address - pool.start + pool.other_start
  }

  (pool.start, pool.other_start) = (pool.other_start, pool.start)
}

// Visits 50 runs of 1,000 neighbors, a fifth of them in this frame's arena.
fn Game.sweep(edit self, by_handle: Bool) {
  for run in 0..50 {
    blocks = if run % 5 == 0 { @frame_blocks[..] } else { @blocks[..] }
    first = @rng.below(blocks.size - 1000)
    for block in blocks[first..first + 1000] {
      if by_handle {
        @checker.check(block.piece, block.tail(), 8)
      } else {
        @checker.check_at(block.tail(), 8)
      }
    }
  }
}

fn Game.scatter(edit self, by_handle: Bool) {
  for _ in 0..50_000 {
    block = @blocks[@rng.below(@blocks.size)]
    if by_handle {
      @checker.check(block.piece, block.tail(), 8)
    } else {
      @checker.check_at(block.tail(), 8)
    }
  }
}

// The address of a block's last eight bytes.
fn Block.tail(self) -> u64 { @address + @size - 8 }

fn print_report(call: fn() fails Report) {
  call() catch report { return Console.print("{report}") }
  panic("a bad call was accepted")
}

// `stale` is from the arena that this frame reset.
fn Game.make_mistakes(edit self, stale: Block?) {
  edit block = @blocks[@rng.below(@blocks.size)]
  pool = @pools[block.pool].id
  wrong_pool = @pools[(block.pool + 1) % @pools.size].id
  print_report(() => @checker.check_at(block.tail() + 4, 8))
  print_report(() => @checker.free(wrong_pool, block.piece))

  @checker.free(pool, block.piece)
  freed = replace(edit block.piece, @checker.carve(pool, block.address, block.size))
  print_report(() => @checker.check(freed, block.address, 8))
  if stale is some(old) { print_report(() => @checker.check(old.piece, old.tail(), 8)) }
}

fn Game.timed(edit self, title: Str, work: fn(edit Game) fails Report) {
  start = Clock.monotonic()
  work(edit self)
  @times.get_or_insert(title, 0s) += Clock.monotonic() - start
}

fn Game.run(edit self, frames: Int) {
  var samples: List<Block?> = [none, none]
  for frame in 0..frames {
    if frame % frames_per_level == 0 { @timed("fill the level", (edit game) => game.fill_level()) }
    arena = @frames[frame % 2]
    @timed("fill the frame", (edit game) => game.fill_frame(arena))
    @timed("free and carve", (edit game) => game.churn())
    @timed("resize and move", (edit game) => game.reshape())
    @timed("sweep by handle", (edit game) => game.sweep(by_handle: true))
    @timed("sweep by address", (edit game) => game.sweep(by_handle: false))
    @timed("scatter by handle", (edit game) => game.scatter(by_handle: true))
    @timed("scatter by address", (edit game) => game.scatter(by_handle: false))
    stale = replace(edit samples[frame % 2], @rng.choice(@frame_blocks))
    @timed("bad calls", (edit game) => game.make_mistakes(stale))
  }
}

fn main() {
  args = Env.args()
  frames = args.get(0).map(arg => arg.to_int() else panic("FRAMES is a number")) else 1000
  layout =
    Layout.from_name(args.get(1).map(arg => "{arg}") else "even") else panic("no such LAYOUT")
  var game = Game.new(layout), total = 0s
  game.run(frames)
  for title, time in game.times {
    Log.line("{(time / frames).micros()} us a frame: {title}")
    total += time
  }

  Log.line("{(total / frames).micros()} us a frame in all")
}
