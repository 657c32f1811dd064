// Why the children's tally is true, though it visits none of them.

part of children

pub spec fn Children.size_of(self, number: Int) -> Int { @kid(number)?.span.size else 0 }

pub spec fn Children.is_below(self, limit: Int) -> Bool {
  limit >= 0 and every number: Int {
    if @kid(number) is not none { number < limit }
  }
}

pub spec fn Children.bytes_below(self, limit: Int) -> Int {
  opaque

  range_list(0, limit).sum(number => @size_of(number))
}

// The sum of the children's sizes, which `bytes` has to be.
spec fn Children.total(self) -> Int {
  opaque

  @bytes_below(Int.max_value() + 1)
}

proof fn total_changes_at(was: Children, now: Children, number: Int) {
  require 0 <= number <= Int.max_value()
  require every other: Int { other == number or now.kid(other) == was.kid(other) }
  claim now.total() - now.size_of(number) == was.total() - was.size_of(number)

  sum_differs_at(
    range_list(0, Int.max_value() + 1),
    number,
    n => now.size_of(n),
    n => was.size_of(n),
  )
}

proof fn total_is_kept(was: Children, now: Children) {
  require now.has_kids_of(was)
  claim now.total() == was.total()
}

proof fn higher_limits_add_nothing(children: Children, limit: Int, higher: Int) {
  require children.is_below(limit) and limit <= higher
  decreases higher - limit
  claim children.bytes_below(higher) == children.bytes_below(limit)

  if limit < higher { higher_limits_add_nothing(children, limit, higher - 1) }
}

spec fn Children.record_at(self, is_loose: Bool, index: Int) -> Child? {
  if is_loose { @loose.at(index) } else { @slots.at(index) }
}

// This is 1 if a child is in the first `places` slots or loose records, and otherwise 0.
spec fn Children.times_in(self, is_loose: Bool, places: Int, number: Int) -> Int {
  if @records.get(number) is some(child) and child.is_loose == is_loose and child.index < places {
    1
  } else {
    0
  }
}

// Each child has one record, so counting those counts the children.
proof fn counts_places(children: Children, is_loose: Bool, places: Int, limit: Int) {
  spec numbers = range_list(0, limit)

  require children.is_placed() and children.is_below(limit) and places >= 0
  decreases places

  claim range_list(0, places).count(i => children.record_at(is_loose, i) is not none)
    == numbers.sum(n => children.times_in(is_loose, places, n))

  if places > 0 {
    counts_places(children, is_loose, places - 1, limit)
    if children.record_at(is_loose, places - 1) is some(last) {
      prove children.kid(last.number) is not none
      sum_differs_at(
        numbers,
        last.number,
        n => children.times_in(is_loose, places, n),
        n => children.times_in(is_loose, places - 1, n),
      )
    } else {
      sum_same(
        numbers,
        n => children.times_in(is_loose, places, n),
        n => children.times_in(is_loose, places - 1, n),
      )
    }
  }
}

pub proof fn tally_is_true(children: Children, limit: Int) {
  require children.is_valid() and children.is_below(limit) and limit <= Int.max_value() + 1
  claim children.tally().piece_count == range_list(0, limit).count(n => children.kid(n) is not none)
  claim children.tally().bytes == children.bytes_below(limit)

  higher_limits_add_nothing(children, limit, Int.max_value() + 1)
  counts_blocks(children.slots)
  counts_records(children.loose)
  counts_places(children, false, children.slots.index_limit(), limit)
  counts_places(children, true, children.loose.index_limit(), limit)
  prove every n: Int {
    children.times_in(false, children.slots.index_limit(), n)
        + children.times_in(true, children.loose.index_limit(), n)
      == if children.kid(n) is none { 0 } else { 1 }
  }
}
