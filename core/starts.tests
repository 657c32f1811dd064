import random

test "a search agrees with a plain one as the list grows and shrinks" (seed: u64) {
  var rng = random.new(seed), starts = Starts.new(), model: List<u32> = [0]
  starts.push(0)
  for _ in 0..8 {
    widest = 1 << rng.between(0, 29)
    for _ in 0..rng.below(100) {
      next = u32.of(Int(model[model.size - 1]) + rng.between(1, widest)) else break
      starts.push(next)
      model.push(next)
    }

    model.truncate(rng.between(1, 2 * model.size))
    starts.truncate(model.size)
    for index, offset in model {
      expect starts.last_from(offset) == index
      expect index == 0 or starts.last_from(offset - 1) == index - 1
    }

    expect starts.last_from(u64.max_value()) == model.size - 1
    expect starts.directory.size <= 800 + 3 * window
  }
}
