fn Sites.add_either_way(edit self, text: Str, may_pause: Bool) -> Site {
  if may_pause { @add(text) } else { @add_without_pause(text) }
}

test "equal texts are one site, and each site gives back its text" (calls: List<(Text, Bool)>) {
  var sites = Sites.new()
  for i in 0..each(0, small_size - 2, 3 * small_size) { _ = sites.add_without_pause("s{i}") }
  added = calls.map(((text, may_pause)) => sites.add_either_way(text, may_pause))
  for at, (text, may_pause) in calls {
    expect sites.find(text) == added[at] and sites.add_either_way(text, not may_pause) == added[at]
    expect sites.text(added[at]) == if text.is_empty() { none } else { text }
  }
}

test "only the empty text is found before it's added" {
  sites = Sites.new()
  expect sites.find("") == no_site and sites.find(" ") is none
}

test "a column has the last site that was set at each index" (edits: List<(u8, u8)>) {
  var column = SiteColumn.new(), plain = List.filled(256, no_site)
  for (index, id) in edits {
    site = Site { id: id % 3 }
    column.set(index % 16, site)
    plain[index % 16] = site
  }

  for index, site in plain { expect column.get(index) == site }
}

test "a column of no sites takes no memory" {
  var column = SiteColumn.new()
  column.set(1000, no_site)
  expect column.sites.is_empty()
}
