// What the scripts in this folder share. It has no main, and so isn't run as one of them.

import nestcheck { Report }
import random { Rng }

pub fn confirm(is_true: Bool, rule: Str) {
  if not is_true { panic("expected that {rule}") }
}

pub fn one_of(edit rng: Rng, choices: [u64]) -> u64 { choices[rng.below(choices.size)] }

// Prints and returns the nanoseconds for each of the calls that `work` makes. The best of several
// tries ignores a busy machine.
pub fn timed(title: Str, calls: Int, work: fn() fails Report, tries: Int = 1) -> ignorable F64 {
  var best = 1h
  for _ in 0..tries {
    start = Clock.monotonic()
    work()
    best = min(best, Clock.monotonic() - start)
  }

  nanoseconds = best.float_seconds() * 1e9 / F64(calls)
  Console.print("{title.pad_end(60)}{nanoseconds.to_fixed(0).pad_start(10)} ns")
  nanoseconds
}

// Like `timed`, for `work` that makes one call, and is given its number.
pub fn timed_each(title: Str, calls: Int, work: fn(Int) fails Report) -> ignorable F64 {
  timed(title, calls, () => {
    for call in 0..calls { work(call) }
  })
}
