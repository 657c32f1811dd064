// Times single resets and frees that have new sites. It panics if an answer is wrong, or if one of
// them would drop a frame.

import nestcheck { Allocator, Checker, address_space }
import /tests/reports { headline_of }
import ./support { confirm }

const count = 1_000_000

// Visiting a million of anything takes a millisecond or more.
const allowed = 200us

type Ending = reset | free

// Each call's time is its best in a few runs, which ignores a busy machine.
fn confirm_quick(title: Str, run: fn() -> List<Duration> fails nestcheck.Report) {
  var best = run()
  for _ in 0..4 {
    if best.all(time => time < allowed) { break }
    for call, time in run() { best[call] = min(best[call], time) }
  }

  slowest = best.find_max_by(time => time) else panic("a run times some calls")
  Console.print("{title}: the slowest is call {slowest + 1}, at {best[slowest].micros()} us")
  confirm(best[slowest] < allowed, "every reset and free is quick")
}

fn add_level(edit checker: Checker) -> Allocator {
  checker.carve_allocator(address_space, "level", 0, 4 << 30)
}

fn end_full_levels(how: Ending) -> List<Duration> {
  var checker = Checker.new(), level = add_level(edit checker), times = List<Duration>()
  for round in 1..=20 {
    var pool = level
    for i in 0..count {
      pool = checker.carve_allocator(level, "pool", u64(i) * 256, 256)
    }

    site = "r{round}"
    start = Clock.monotonic()
    tally = match how {
      :reset => checker.reset(level, site)
      :free => checker.free(address_space, level.piece, site)
    }

    times.push(Clock.monotonic() - start)
    confirm("{tally}" == "1000000 pieces, 256000000 bytes", "the tally has every pool")
    first_line = headline_of(() => checker.check(pool.piece, 0, 4))
    blame = "\"level\" {level} was {if how == :reset { "reset" } else { "freed" }} at {site}"
    confirm(first_line.ends_with(blame), "the site is blamed")
    if how == :free { level = add_level(edit checker) }
  }

  times
}

fn main() {
  for how in Ending.all {
    confirm_quick("{how} a million pools", () => end_full_levels(how))
  }
}
