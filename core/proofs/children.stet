// What the claims on an allocator's children mean. `kid` says what's known of each child, which is
// the same wherever its record goes.

part of children

// An allocator's `seat` is its index among the loose children, which never changes. A block's is 0.
pub spec data Kid { span: Span, site: Site, allocator: u32, first_index: u32, seat: u32 }

pub spec fn new_kid(span: Span, site: Site, first_index: u32) -> Kid {
  Kid { span, site, allocator: 0, first_index, seat: 0 }
}

pub spec fn Children.kid(self, number: Int) -> Kid? {
  opaque

  child = try @records.get(number)
  first_index = @moved.get(number)?.first_index else child.index
  Kid {
    span: child.span,
    site: child.site,
    allocator: child.allocator,
    first_index,
    seat: if child.allocator == 0 { 0 } else { child.index },
  }
}

// Whether this is a child's record as it is now.
pub spec fn Children.has(self, child: Child) -> Bool {
  opaque

  claim if result {
    @kid(child.number) is some(kid)
      and kid.span == child.span
      and kid.site == child.site
      and kid.allocator == child.allocator
      and (child.allocator == 0 or kid.seat == child.index)
  }

  @records.get(child.number) == child
}

pub spec fn Children.is_empty(self) -> Bool {
  every number: Int { @kid(number) is none }
}

pub spec fn Children.has_kids_of(self, before: Children) -> Bool {
  every number: Int { @kid(number) == before.kid(number) }
}

pub spec fn Children.is_changed_at(self, before: Children, number: Int, kid: Kid?) -> Bool {
  @kid(number) == kid
    and @slots.keeps_pin_of(before.slots)
    and every other: Int { other == number or @kid(other) == before.kid(other) }
}

pub spec fn Children.is_clear(self, span: Span) -> Bool {
  every number: Int {
    if @kid(number) is some(kid) { not kid.span.overlaps(span) }
  }
}

pub spec fn Children.is_clear_but_for(self, ignored: Int, span: Span) -> Bool {
  every number: Int {
    if @kid(number) is some(kid) and number != ignored { not kid.span.overlaps(span) }
  }
}

pub spec fn Children.may_add(self, number: Int, span: Span) -> Bool {
  number >= 0 and @kid(number) is none and @is_clear(span)
}

pub spec fn Children.is_valid(self) -> Bool {
  opaque

  claim if result { @slots.is_valid() and @loose.is_valid() }

  @is_sound() and @bytes == @total() and every number: Int {
    if @moved.has(number) { @records.has(number) }
  }
}

// The shortcuts read the slots and the loose records directly.
pub proof fn records_are_kids(children: Children) {
  require children.is_valid()
  claim every i: Int {
    if children.slots.at(i) is some(block) { children.has(block) }
  }

  claim every i: Int {
    if children.loose.at(i) is some(child) { children.has(child) }
  }

  claim every number: Int {
    if children.kid(number) is some(kid) and kid.allocator != 0 {
      children.loose.at(kid.seat) is some(child)
        and child.number == number
        and child.allocator == kid.allocator
    }
  }
}

// A child that's between records is a stray. This allows for those, which are still in `moved`.
spec fn Children.is_sound(self) -> Bool {
  @is_placed() and every number: Int {
    if @records.get(number) is some(child) {
      if child.has_moved {
        @moved.get(number)?.index == child.index
      } else {
        not @moved.has(number)
      }
    }
  }
}

spec fn Children.is_placed(self) -> Bool {
  opaque

  @slots.is_valid()
    and @loose.is_valid()
    and (every i: Int {
      if @slots.at(i) is some(block) { @records.get(block.number) == block }
    })
    and (every i: Int {
      if @loose.at(i) is some(child) { @records.get(child.number) == child }
    })
    and (every number: Int {
      if @records.get(number) is some(child) {
        child.number == number
          and number >= 0
          and (if child.is_loose { @loose.at(child.index) } else { @slots.at(child.index) })
            == child
      }
    })
    and every a: Int {
      every b: Int {
        if @records.get(a) is some(one) and @records.get(b) is some(other) and a != b {
          not one.span.overlaps(other.span)
        }
      }
    }
}

spec fn Children.has_recorded(self, before: Children, child: Child) -> Bool {
  @is_placed()
    and @slots.keeps_pin_of(before.slots)
    and identical(@moved, before.moved)
    and every number: Int {
      @records.get(number)
        == if number == child.number { child } else { before.records.get(number) }
    }
}

spec fn Children.keeps_strays_of(self, before: Children) -> Bool {
  every number: Int {
    if @kid(number) is none { @moved.get(number) == before.moved.get(number) }
  }
}

spec fn Children.has_put_back(self, before: Children, block: Child, to: Span) -> Bool {
  first_index = before.moved.get(block.number)?.first_index else block.index
  @is_sound()
    and @is_changed_at(before, block.number, new_kid(to, block.site, first_index))
    and @keeps_strays_of(before)
}

spec fn Children.is_rearranged_from(self, before: Children) -> Bool {
  @is_sound()
    and @has_kids_of(before)
    and @keeps_strays_of(before)
    and @slots.keeps_pin_of(before.slots)
}

// Whether these are the children that there were, but for the blocks from `done` on, which are
// strays.
spec fn Children.is_short_of(self, before: Children, blocks: [Child], done: Int) -> Bool {
  require 0 <= done

  @is_sound()
    and @keeps_strays_of(before)
    and @slots.pinned_at() is none
    and (every block in blocks { before.has(block) and block.allocator == 0 })
    and (every j in 0..blocks.size {
      every i in 0..j { blocks[i].number != blocks[j].number }
    })
    and (every i in done..blocks.size { @kid(blocks[i].number) is none })
    and every number: Int {
      @kid(number) == before.kid(number)
        or any i in done..blocks.size { blocks[i].number == number }
    }
}

proof fn edit_keeps_valid(was: Children, now: Children, child: Child, edited: Child) {
  require was.is_valid() and was.has(child) and was.is_clear_but_for(child.number, edited.span)
  require edited == Child { ..child, span: edited.span, allocator: edited.allocator }
  require identical(now.moved, was.moved)
    and identical(now.records, was.records.with_entry(child.number, edited))
  require now.bytes == was.bytes - child.span.size + edited.span.size
  require now.slots.is_valid() and now.loose.is_valid()
  require every i: Int {
    now.slots.at(i)
      == if i == child.index and not child.is_loose { edited } else { was.slots.at(i) }
  }

  require every i: Int {
    now.loose.at(i) == if i == child.index and child.is_loose { edited } else { was.loose.at(i) }
  }

  claim now.is_valid() and now.has(edited)
  claim now.kid(child.number)?.first_index == was.kid(child.number)?.first_index
  claim every other: Int { other == child.number or now.kid(other) == was.kid(other) }

  prove every number: Int {
    if was.records.get(number) is some(other) { was.kid(number)?.span == other.span }
  }

  prove now.is_placed()

  total_changes_at(was, now, child.number)
}

proof fn forgetting_keeps_valid(was: Children, now: Children, number: Int) {
  require was.is_sound()
    and was.bytes == was.total()
    and was.kid(number) is none
    and identical(now, Children { ..was, moved: now.moved })
  require every other: Int {
    now.moved.get(other) == if other == number { none } else { was.moved.get(other) }
  }

  require every other: Int {
    if other != number and was.kid(other) is none { was.moved.get(other) is none }
  }

  claim now.is_valid() and now.has_kids_of(was)

  total_is_kept(was, now)
}
