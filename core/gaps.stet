// A set of small numbers, a bit for each, that can skip a long run of them quickly.

pub type Gaps { words: List<u64> = [] }

pub fn Gaps.new() -> Gaps {
  claim every n: Size { not result.has(n) }

  Gaps {}
}

pub spec fn Gaps.has(self, n: Int) -> Bool {
  opaque
  n >= 0 and @words.get(n / 64) is some(word) and has_bit(word, n % 64)
}

spec fn has_bit(word: u64, at: Int) -> Bool { 0 <= at < 64 and (word >> at) & 1 == 1 }

pub fn Gaps.add(edit self, n: Size) {
  claim every other: Size { @has(other) == (other == n or (old self).has(other)) }

  @words.grow_to(n / 64 + 1, 0)
  @words[n / 64] |= bit(n)
}

pub inline fn Gaps.remove(edit self, n: Size) {
  claim every other: Size { @has(other) == (other != n and (old self).has(other)) }

  if edit @words.get(n / 64) is some(word) { word &= ~bit(n) }
}

// Removes all from `n` up.
pub fn Gaps.truncate(edit self, n: Size) {
  claim every other: Size { @has(other) == (other < n and (old self).has(other)) }

  @words.truncate(n / 64 + 1)
  if edit @words.get(n / 64) is some(word) { word &= bit(n) - 1 }
}

// Returns the greatest number that's less than `limit` and isn't in the set, or -1.
pub fn Gaps.last_missing_below(self, limit: Size) -> Int {
  claim -1 <= result < limit
  claim every n in result + 1..limit { @has(n) }

  var at = limit / 64
  var missing = ~(@words.get(at) else 0) & (bit(limit) - 1)
  while missing == 0 and at > 0 {
    invariant every place in 0..64 {
      has_bit(missing, place) == (64 * at + place < limit and not @has(64 * at + place))
    }

    invariant every n in 64 * (at + 1)..limit { @has(n) }

    at -= 1
    missing = ~(@words.get(at) else 0)
  }

  64 * at + missing.bit_width() - 1
}

inline fn bit(n: Size) -> u64 { u64(1) << (n % 64) }
