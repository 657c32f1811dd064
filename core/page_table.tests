const base: u64 = 0x7f00_0000_0000

test "a page's guess is the last room that was set for it" {
  var pages = PageTable.new()
  expect pages.guess(each(0, base, u64.max_value())) is none
  for (address, room) in [(base, 1), (base + 0x1000, 2), (base + 0xfff, 3), (base + (1 << 30), 4)] {
    pages.set(address, u32(room))
  }

  expect [0, 0x1fff, 1 << 30].list().map(offset => pages.guess(base + u64(offset))) == [3, 2, 4]
}

test "a range is set to its last page, and no further" {
  var pages = PageTable.new()
  pages.set(base, 1)
  pages.set_range(base + 0x1800, base + 0x4000, 2)
  expect [0, 1, 2, 4, 5].list().map(page => pages.guess(base + u64(page << 12))) == [1, 2, 2, 2, 1]
}

test "a range may go on into a second sheet" {
  var pages = PageTable.new()
  pages.set(base, 1)
  pages.set_range(base + 0x1000, base + 3 * sheet_bytes, 2)
  expect pages.guess(base + 2 * sheet_bytes - 1) == 2 and pages.guess(base) == 1
  expect pages.guess(base + 2 * sheet_bytes) is none
}
