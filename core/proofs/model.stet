// Why every allowed change leaves the pieces nested.

part of model

// So `is_inside` means what it should, though it only compares addresses and ages.
pub proof fn inside_means_descendant(model: Model, outer: Int) {
  require model.is_nested() and model.is_live(outer)
  claim every inner: Int {
    parent = model.get(inner).parent
    model.is_inside(inner, outer)
      == (model.is_live(inner) and (parent == outer or model.is_inside(parent, outer)))
  }
}

// Returns the child of `outer` that a piece is, or is inside.
pub spec fn Model.branch(self, inner: Int, outer: Int) -> Int {
  opaque

  decreases max(inner, 0)

  parent = @get(inner).parent
  if outer < parent < inner and inner > 0 { @branch(parent, outer) } else { inner }
}

proof fn branch_is_a_child(model: Model, inner: Int, outer: Int) {
  spec branch = model.branch(inner, outer)

  require model.is_nested() and model.is_inside(inner, outer)
  decreases inner

  claim model.is_child(branch, outer)
  claim branch == inner
    or (model.is_inside(inner, branch) and model.get(branch).allocator is not none)

  if model.get(inner).parent != outer { branch_is_a_child(model, model.get(inner).parent, outer) }
}

pub proof fn all_is_in_children(model: Model, outer: Int) {
  require model.is_nested()
  claim every inner: Int {
    branch = model.branch(inner, outer)
    if model.is_inside(inner, outer) {
      model.is_child(branch, outer)
        and (branch == inner
          or (model.is_inside(inner, branch) and model.get(branch).allocator is not none))
    }
  } by {
    if model.is_inside(inner, outer) { branch_is_a_child(model, inner, outer) }
  }
}

// Bytes that a piece hasn't handed out belong only to it, and to what it's inside.
pub proof fn room_is_private(model: Model, parent: Int, start: Int, size: Int, ignored: Int) {
  require model.is_nested() and model.has_room_but_for(ignored, parent, start, size)
  claim every number: Int {
    if model.is_live(number) and model.get(number).overlaps(start, size) {
      number == parent
        or model.is_inside(parent, number)
        or (ignored != 0 and (number == ignored or model.is_inside(number, ignored)))
    }
  }

  all_is_in_children(model, parent)
}

pub proof fn finds_innermost(model: Model, number: Int, address: Int) {
  require model.is_nested() and model.is_live(number) and model.get(number).overlaps(address, 1)
  require model.is_clear(number, address, 1, ignored: 0)
  claim model.innermost(address) == number

  if model.is_inside(model.innermost(address), number) {
    branch_is_a_child(model, model.innermost(address), number)
  }
}

pub proof fn new_is_nested(id: Int) { claim Model.new(id).is_nested() }

pub proof fn carve_keeps_nested(
  model: Model,
  piece: Piece,
  parent: Int,
  start: Int,
  size: Int,
  site: Str,
) {
  require model.is_nested() and piece.number == model.entries.size and size >= 0
  require piece.is_from(model.id)
  require model.has_room(parent, start, size) and model.get(parent).allocator is not none
  claim model.carved(piece, parent, start, size, site).is_nested()

  room_is_private(model, parent, start, size, 0)
  prove model.carved(piece, parent, start, size, site).has_no_overlaps()
}

pub proof fn allocator_keeps_nested(model: Model, allocator: Allocator) {
  require model.is_nested() and model.made(allocator.piece) and allocator.piece.number != 0
  claim model.with_allocator(allocator).is_nested()
}

pub proof fn ending_keeps_nested(model: Model, number: Int, is_freed: Bool, site: Str) {
  require model.is_nested() and model.is_live(number) and (number != 0 or not is_freed)
  claim model.ended(number, is_freed, site).is_nested()
}

pub proof fn reshape_keeps_nested(model: Model, by: Int, number: Int, start: Int, size: Int) {
  spec after = model.reshaped(number, start, size)

  require model.is_nested() and model.may_reshape(by, number, start, size) and size >= 0

  claim after.is_nested()

  inside_means_descendant(model, number)
  prove every inner: Int {
    if model.is_inside(inner, number) { model.get(inner).end() <= model.get(number).start + size }
  } by {
    all_is_in_children(model, number)
  }

  room_is_private(model, by, start, size, number)
  prove every outer: Int {
    every inner: Int {
      entry = after.get(inner)
      if entry.is_live
          and after.is_live(outer)
          and outer < inner
          and after.get(outer).overlaps(entry.start, entry.size) {
        after.is_inside(inner, outer) and outer <= entry.parent
      }
    }
  } by {
    unfold model.has_no_overlaps()
    cases inner == number,
      outer == number,
      model.is_inside(inner, number),
      model.is_inside(outer, number)
  }

  prove after.has_no_overlaps()
}

pub proof fn empty_reset_changes_nothing(model: Model, number: Int, site: Str) {
  spec after = model.ended(number, is_freed: false, site)

  require model.is_nested() and every child: Int { not model.is_child(child, number) }

  claim after == model

  all_is_in_children(model, number)
}

pub proof fn siblings_are_apart(model: Model) {
  require model.is_nested()
  claim every a: Int {
    every b: Int {
      other = model.get(b)
      if a != b and model.is_child(a, other.parent) and other.is_live {
        not model.get(a).overlaps(other.start, other.size)
      }
    }
  }
}

pub proof fn blocks_are_innermost(model: Model, bytes: Span) {
  require model.is_nested()
  claim every number: Int {
    if model.is_in_block(number, bytes) { model.innermost(bytes.start) == number }
  } by {
    if model.is_in_block(number, bytes) { finds_innermost(model, number, bytes.start) }
  }
}

pub proof fn blocks_have_empty_tallies(model: Model, number: Int) {
  require model.is_nested() and model.get(number).allocator is none
  claim model.child_count(number) == 0 and model.handed_out(number) == 0
}
