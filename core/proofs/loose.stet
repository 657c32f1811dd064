// What the claims on loose children mean: `at` says which has a record, and the rest is how that's
// stored.

part of loose

pub spec fn Loose.at(self, index: Int) -> Child? {
  opaque

  claim if result is some(child) { child.index == index and child.is_loose }

  Record { number, span, allocator, has_moved } = try @records.get(index)
  if number == no_number or index > u32.max_value() { return none }
  site = @sites.get(index)
  Child { number, span, site, index: u32(index), is_loose: true, has_moved, allocator }
}

pub spec fn Loose.is_empty(self) -> Bool {
  every i: Int { @at(i) is none }
}

pub spec fn Loose.is_clear(self, span: Span) -> Bool {
  every i: Int {
    if @at(i) is some(child) { not child.span.overlaps(span) }
  }
}

pub spec fn Loose.is_changed_at(self, before: Loose, index: Int, child: Child?) -> Bool {
  @at(index) == child and every i: Int { i == index or @at(i) == before.at(i) }
}

pub spec fn Loose.is_valid(self) -> Bool {
  opaque

  claim if result and @allocator_count != 0 {
    any i in 0..@records.size { @at(i) is some(child) and child.allocator != 0 }
  }

  claim if result and @allocator_count <= 0 {
    every i: Int {
      if @at(i) is some(child) { child.allocator == 0 }
    }
  }

  @has_true_counts() and @has_true_tree() and @has_no_overlaps()
}

spec fn Loose.has_true_counts(self) -> Bool {
  @records.size <= 1 << 32
    and @allocator_count
      == @records.count(record => record.number != no_number and record.allocator != 0)
    and @vacant.size == @records.count(record => record.number == no_number)
    and (every index in @vacant {
      index < @records.size and @records[index].number == no_number
    })
    and every j in 0..@vacant.size {
      every i in 0..j { @vacant[i] != @vacant[j] }
    }
}

spec fn Loose.has_true_tree(self) -> Bool {
  @tree.is_valid()
    and (every key: u64 {
      every index: u32 {
        if @tree.has(key, index) { @at(index)?.span.start == key }
      }
    })
    and every i: Int {
      if @at(i) is some(child) {
        @tree.has(child.span.start, child.index)
          and @lowest <= child.span.start
          and child.span.start + max(child.span.size, 1) <= @highest
      }
    }
}

spec fn Loose.has_no_overlaps(self) -> Bool {
  every i: Int {
    every j: Int {
      if @at(i) is some(a) and @at(j) is some(b) and i != j { not a.span.overlaps(b.span) }
    }
  }
}

pub proof fn counts_records(loose: Loose) {
  require loose.is_valid()
  claim loose.count() == range_list(0, loose.index_limit()).count(i => loose.at(i) is not none)

  prove every i, record in loose.records { (loose.at(i) is none) == (record.number == no_number) }
}
