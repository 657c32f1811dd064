// The children of an allocator that aren't in slots, of any sizes and in any order. Each has a
// record, which stays at the same index until it's removed, and a tree finds that by its offset.

part proofs/loose

import ./child { Child }
import ./sites { Site, SiteColumn }
import ./span { Span }
import ./tree { Tree }

type Record { number: Int, span: Span, allocator: u32, has_moved: Bool }

const no_number = -1

pub type Loose {
  records: List<Record> = [],
  sites: SiteColumn = SiteColumn.new(),
  vacant: List<u32> = [],
  tree: Tree = Tree.new(),
  lowest: u64 = u64.max_value(),  // No child has ever been outside these two offsets.
  highest: u64 = 0,
  pub readonly allocator_count: Int = 0,
}

pub fn Loose.new() -> Loose {
  claim result.is_valid() and result.is_empty()

  Loose {}
}

pub fn Loose.count(self) -> Int {
  claim if @is_valid() and result == 0 { @is_empty() }

  @records.size - @vacant.size
}

// Every child's index is less than this.
pub fn Loose.index_limit(self) -> Int {
  claim every i: Int {
    if @at(i) is not none { i < result }
  }

  @records.size
}

pub fn Loose.get(self, index: u32) -> Child? {
  claim result == @at(index)

  Record { number, span, allocator, has_moved } = try @records.get(index)
  if number == no_number { return none }
  Child { number, span, site: @sites.get(index), index, is_loose: true, has_moved, allocator }
}

pub fn Loose.all(self) -> List<Child> {
  claim every child in result { @at(child.index) == child }
  claim every j in 0..result.size {
    every i in 0..j { result[i].index < result[j].index }
  }

  claim every i: Int {
    if @at(i) is some(child) { result.has(child) }
  }

  var all = List<Child>()
  for index in 0..@records.size {
    if @get(u32(index)) is some(child) { all.push(child) }
  }

  all
}

pub inline fn Loose.may_overlap(self, span: Span) -> Bool {
  claim if @is_valid() and span.size > 0 and not result { @is_clear(span) }

  span.start < @highest and span.end() > @lowest
}

// Returns the highest child that takes up some of `span`.
pub fn Loose.last_in(self, span: Span) -> Child? {
  proved require @is_valid() and span.size > 0
  claim if result is some(last) { @at(last.index) == last and last.span.overlaps(span) }
  claim every i: Int {
    if @at(i) is some(child) and child.span.overlaps(span) {
      result is some(last) and child.span.start <= last.span.start
    }
  }

  if not @may_overlap(span) { return none }

  // Siblings don't overlap, so if the last one to start before the span's end is clear of it, then
  // so are those before.
  entry = try @tree.last_below(span.end())
  last = @get(entry.value) else panic("the tree has only live records")
  if last.span.footprint().end() > span.start { last } else { none }
}

// Returns the new child's index.
pub fn Loose.add(edit self, number: Int, span: Span, site: Site, has_moved: Bool = false) -> u32 {
  proved require @is_valid() and @is_clear(span) and number >= 0
  claim @is_valid() and (old self).at(result) is none
  claim @is_changed_at(old self, result, Child {
    number,
    span,
    site,
    index: result,
    is_loose: true,
    has_moved,
  })

  record = Record { number, span, allocator: 0, has_moved }
  index = @vacant.pop() else u32(@records.size)
  if index == @records.size { @records.push(record) } else { @records[index] = record }
  @sites.set(index, site)
  @tree.insert(span.start, index)
  @cover(span)
  index
}

pub fn Loose.make_allocator(edit self, index: u32, id: u32) {
  proved require @is_valid() and id != 0 and @at(index) is some(child) and child.allocator == 0
  claim @is_valid()
  claim (old self).at(index) is some(child)
    and @is_changed_at(old self, index, Child { ..child, allocator: id })

  @records[index].allocator = id
  @allocator_count += 1
}

pub fn Loose.move(edit self, index: u32, to: Span) {
  proved require @is_valid() and @at(index) is not none
  proved require every i: Int {
    if @at(i) is some(other) and i != index { not other.span.overlaps(to) }
  }

  claim @is_valid()
  claim (old self).at(index) is some(child)
    and @is_changed_at(old self, index, Child { ..child, span: to })

  from = replace(edit @records[index].span, to)
  @cover(to)
  if to.start == from.start { return }
  @tree.remove(from.start)
  @tree.insert(to.start, index)
}

pub fn Loose.remove(edit self, index: u32) {
  proved require @is_valid() and @at(index) is not none
  claim @is_valid() and @is_changed_at(old self, index, none)

  edit record = @records[index]
  record.number = no_number
  if record.allocator != 0 { @allocator_count -= 1 }
  @tree.remove(record.span.start)
  @vacant.push(index)
}

fn Loose.cover(edit self, span: Span) {
  @lowest = min(@lowest, span.start)
  @highest = max(@highest, span.footprint().end())
}
