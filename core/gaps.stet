// A set of small numbers, a bit for each, that can skip a long run of them quickly.

pub type Gaps { words: List<u64> = [] }

pub fn Gaps.new() -> Gaps { Gaps {} }

pub fn Gaps.add(edit self, n: Size) {
  @words.grow_to(n / 64 + 1, 0)
  @words[n / 64] |= bit(n)
}

pub inline fn Gaps.remove(edit self, n: Size) {
  if edit @words.get(n / 64) is some(word) { word &= ~bit(n) }
}

// Removes all from `n` up.
pub fn Gaps.truncate(edit self, n: Size) {
  @words.truncate(n / 64 + 1)
  if edit @words.get(n / 64) is some(word) { word &= bit(n) - 1 }
}

// Returns the greatest number that's less than `limit` and isn't in the set, or -1.
pub fn Gaps.last_missing_below(self, limit: Size) -> Int {
  var at = limit / 64
  var missing = ~(@words.get(at) else 0) & (bit(limit) - 1)
  while missing == 0 and at > 0 {
    at -= 1
    missing = ~(@words.get(at) else 0)
  }

  64 * at + missing.bit_width() - 1
}

inline fn bit(n: Size) -> u64 { u64(1) << (n % 64) }
