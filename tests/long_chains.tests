// A printed report has every owner in its chains, however deep the nesting.

import nestcheck { Allocator, Checker, Piece, address_space }
import ./game { new_game }
import ./reports { report_of }

// The allocators run from "a1", the outermost, and the block is in the last of them.
data Nest { checker: Checker, allocators: List<Allocator>, block: Piece }

fn new_nest(depth: Size) -> Nest {
  var checker = Checker.new(), allocators = List<Allocator>(), inner = address_space
  for level in 1..=depth {
    inner = checker.carve_allocator(inner, "a{level}", 0x1000, 64)
    allocators.push(inner)
  }

  block = checker.carve(inner, 0x1000, 8)
  Nest { checker, allocators, block }
}

// Returns a chain's lines from one allocator outward. Those inside `live_depth` are gone.
fn levels(depth: Size, live_depth: Size) -> Text {
  List
    .filled_by(depth, i => depth - i)
    .map(n => "\"a{n}\" #{n}, {if n > live_depth { "gone" } else { "64 bytes at 0x1000" }}")
    .join("\n    in ")
}

test "a report prints all of 100 allocators in both chains" {
  nest = new_nest(100)
  lines = "{report_of(() => nest.checker.check(nest.block, 0x1008, 1))}".lines().map(l => copy l)
  expect lines.size == 1 + (1 + 101) + (1 + 100)
  expect lines[1] == "  owners:" and lines[103] == "  runs into:"
  expect lines[each(102, 203)] == `    in "a1" #1, 64 bytes at 0x1000`
}

type Depth = Size where 2 <= it <= 600

test "every level is printed in order, under each heading" (depth: Depth) {
  var nest = new_nest(depth)
  block = "block #{depth + 1}, 8 bytes at 0x1000\n    in {levels(depth, depth)}"
  expect "{report_of(() => nest.checker.check(nest.block, 0x1008, 1))}" == """
    bad access to 1 byte at 0x1008: it isn't wholly inside block #{depth + 1}
      owners:
        {block}
      runs into:
        {levels(depth, depth)}
    """
  expect "{report_of(() => nest.checker.free(nest.allocators[depth - 2], nest.block))}" == """
    bad free: block #{depth + 1} belongs to "a{depth}" #{depth}
      owners:
        {block}
      sent to:
        {levels(depth - 1, depth)}
    """
  stranger = new_game().block
  expect "{report_of(() => nest.checker.free(nest.allocators[depth - 1], stranger))}" == """
    bad free: the handle is from another Checker
      sent to:
        {levels(depth, depth)}
    """
}

test "so are the levels that are gone, and the outermost can be blamed" (depth: Depth) {
  var nest = new_nest(depth)
  is_reset = each(false, true)
  outermost = nest.allocators[0]
  if is_reset {
    nest.checker.reset(outermost)
  } else {
    nest.checker.free(address_space, outermost.piece)
  }

  expect "{report_of(() => nest.checker.check(nest.block, 0, 1))}" == """
    bad access to 1 byte at 0x0: "a1" #1 was {if is_reset { "reset" } else { "freed" }}
      owners:
        block #{depth + 1}, gone
        in {levels(depth, if is_reset { 1 } else { 0 })}
    """
}
