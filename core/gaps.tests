test "the last missing number is the one that a Set gives" (runs: List<(u8, u8, Bool)>, end: u8) {
  var gaps = Gaps.new(), model = Set<Int>()
  for (first, last, is_added) in runs {
    for n in Int(first)..=Int(last) {
      if is_added { gaps.add(n) } else { gaps.remove(n) }
      _ = if is_added { model.add(n) } else { model.swap_remove(n) }
    }
  }

  gaps.truncate(end)
  var last_missing = -1
  for limit in 0..400 {
    expect gaps.last_missing_below(limit) == last_missing
    if limit >= end or not model.has(limit) { last_missing = limit }
  }
}
