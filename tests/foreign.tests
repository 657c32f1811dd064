// A handle from another Checker is the caller's mistake, but it mustn't damage this one's records.

import nestcheck { Checker, address_space }
import sim
import tasks

test "another checker's allocator can't carve from or reset the block that has its number here" {
  var other = Checker.new()
  stranger = other.carve_allocator(address_space, "stranger", 0, 1 << 20)
  is_reset = each(false, true)
  sim.allow_panics(1)
  expect tasks.isolated(() => {
    var checker = Checker.new()
    block = checker.carve(address_space, 0, 1 << 20)
    if block != stranger.piece { return }
    if is_reset { checker.reset(stranger) } else { _ = checker.carve(stranger, 0, 8) }
  }) fails tasks.StopReport { .. }
}
