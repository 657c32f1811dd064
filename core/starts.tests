import random

test "a search agrees with a plain one as the list grows and shrinks" (seed: u64) {
  var rng = random.new(seed), starts = Starts.new(), model: List<u32> = [0]
  starts.push(0)
  for _ in 0..8 {
    widest = 1 << rng.between(0, 29)
    for _ in 0..rng.below(100) {
      next = u32.of(Int(model[model.size - 1]) + rng.between(1, widest)) else break
      starts.push(next)
      model.push(next)
    }

    model.truncate(rng.between(1, 2 * model.size))
    starts.truncate(model.size)
    for index, offset in model {
      expect starts.last_from(offset) == index
      expect index == 0 or starts.last_from(offset - 1) == index - 1
    }

    expect starts.last_from(u64.max_value()) == model.size - 1
    expect starts.directory.size <= 800 + 3 * window
  }
}

test "a far offset that keeps coming back soon skips few chunks, and searches still agree" {
  (count, far) = (each(1, 10_000), each(u32(50_000), 1 << 20, u32.max_value()))
  var starts = Starts.new()
  for i in 0..10_000 { starts.push(u32(3 * i)) }
  starts.truncate(count)
  for _ in 0..40 {
    starts.push(far)
    expect starts.last_from(far - 1) == count - 1 and starts.last_from(far) == count
    starts.truncate(count)
  }

  expect starts.chunk_of(far) - starts.last_chunk() <= chunks_per_push
  for i in 0..count { expect starts.last_from(u64(3 * i + 2)) == i }
}
