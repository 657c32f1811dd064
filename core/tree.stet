// A sorted map from offsets to indexes. It's a B+ tree whose nodes are in one list, so that a whole
// tree can be thrown away without visiting it, as a SortedMap can't.

const width = 32

// Fills the unused keys of a node, so that a search needn't look at the node's count.
const no_key = u64.max_value()

pub type Key = u64 where it < no_key
pub data Entry { key: u64, value: u32 }

// In an inner node each value is a child, and its key is exactly the least key under that child.
// So a search never has to back up.
type Node {
  count: Int where 0 <= it <= width = 0,
  is_leaf: Bool,
  keys: [u64; width] = [no_key; width],
  values: [u32; width] = [0; width],
}

pub type Tree { root: u32? = none, nodes: List<Node> = [], vacant: List<u32> = [] }

pub fn Tree.new() -> Tree { Tree {} }

pub fn Tree.is_empty(self) -> Bool { @root is none }

// Returns the entry with the greatest key that's less than `limit`.
pub fn Tree.last_below(self, limit: u64) -> Entry? {
  var id = try @root
  loop {
    node = @nodes[id]
    at = node.count_below(limit) - 1
    if at < 0 { return none }
    if node.is_leaf { return Entry { key: node.keys[at], value: node.values[at] } }
    id = node.values[at]
  }
}

// Adds a key that isn't in the tree yet.
pub fn Tree.insert(edit self, key: Key, value: u32) {
  var id = @root_with_room(), is_right_edge = true

  // Each full node is split on the way down, so its parent always has room for the new half.
  while not @nodes[id].is_leaf {
    var at = max(@nodes[id].count_below(key) - 1, 0)
    is_right_edge = is_right_edge and at == @nodes[id].count - 1
    child = @nodes[id].values[at]
    if @nodes[child].count == width {
      // An arena carves upward, and would never come back to fill a node that was split in half.
      is_append = is_right_edge and key > @nodes[child].keys[width - 1]
      @split_child(id, at, kept: if is_append { width - 1 } else { width / 2 })
      if key > @nodes[id].keys[at + 1] { at += 1 } else { is_right_edge = false }
    }

    edit node = @nodes[id]
    node.keys[at] = min(node.keys[at], key)
    id = node.values[at]
  }

  edit leaf = @nodes[id]
  leaf.insert(leaf.count_below(key), key, value)
}

// Removes a key that's in the tree.
pub fn Tree.remove(edit self, key: Key) {
  var root = @root else panic("only a key that's in the tree is removed")
  @remove_under(root, key)
  while not @nodes[root].is_leaf and @nodes[root].count == 1 {
    @vacant.push(root)
    root = @nodes[root].values[0]
  }

  @root = root
  if @nodes[root].count > 0 { return }
  @vacant.push(root)
  @root = none
}

fn Tree.remove_under(edit self, id: u32, key: Key) {
  at = @nodes[id].count_below(key + 1) - 1
  if @nodes[id].is_leaf {
    if @nodes[id].keys[at] != key { panic("only a key that's in the tree is removed") }
    return @nodes[id].remove(at)
  }

  child = @nodes[id].values[at]

  // allow(may-not-terminate): each call goes one level down a tree, which has only a few.
  @remove_under(child, key)
  if @nodes[child].count == 0 {
    @nodes[id].remove(at)
    @vacant.push(child)
    return
  }

  @nodes[id].keys[at] = @nodes[child].keys[0]
  if @nodes[child].count <= width / 4 {
    @merge_if_sparse(id, at)
    @merge_if_sparse(id, at - 1)
  }
}

// Merges the children at `at` and `at + 1`, if both exist and the result wouldn't soon split again.
fn Tree.merge_if_sparse(edit self, parent: u32, at: Int) {
  if not 0 <= at < @nodes[parent].count - 1 { return }
  left = @nodes[parent].values[at]
  right = @nodes[parent].values[at + 1]
  if @nodes[left].count + @nodes[right].count > width * 3 / 4 { return }

  @nodes.edit_two(right, left, (edit from, edit to) => from.move_tail(0, edit to))
  @nodes[parent].remove(at + 1)
  @vacant.push(right)
}

fn Tree.root_with_room(edit self) -> u32 {
  var root = @root else @add_node(is_leaf: true)
  if @nodes[root].count == width {
    (full, least) = (root, @nodes[root].keys[0])
    root = @add_node(is_leaf: false)
    @nodes[root].insert(0, least, full)
  }

  @root = root
  root
}

fn Tree.split_child(edit self, parent: u32, at: Int, kept: Int) {
  left = @nodes[parent].values[at]
  right = @add_node(@nodes[left].is_leaf)
  @nodes.edit_two(left, right, (edit from, edit to) => from.move_tail(kept, edit to))
  least = @nodes[right].keys[0]
  @nodes[parent].insert(at + 1, least, right)
}

fn Tree.add_node(edit self, is_leaf: Bool) -> u32 {
  if @vacant.pop() is some(reused) {
    @nodes[reused] = Node { is_leaf }
    return reused
  }

  id = u32.of(@nodes.size) else panic("the checker has run out of 32-bit node numbers")
  if id == 0 { @nodes.reserve_exact(1) }  // Most trees never need a second node.
  @nodes.push(Node { is_leaf })
  id
}

// This narrows to eight keys and then to two, with comparisons that run side by side and don't
// branch. A loop over the eight would be vectorized, and adding up its lanes is slower.
inline fn Node.count_below(self, limit: u64) -> Int {
  claim if @is_in_order() {
    every at in 0..width { (at < result) == (@keys[at] < limit) }
  }

  // An arena always carves past its last piece, so this branch is easy to predict.
  if @count > 0 and @keys[@count - 1] < limit { return @count }

  eight = 8 * (@below(7, limit) + @below(15, limit) + @below(23, limit))
  two = eight + 2 * (@below(eight + 1, limit) + @below(eight + 3, limit) + @below(eight + 5, limit))
  two + @below(two, limit) + @below(two + 1, limit)
}

inline fn Node.below(self, at: Int, limit: u64) -> Int { Int(@keys[at] < limit) }

spec fn Node.is_in_order(self) -> Bool {
  every at in 0..width {
    (at < @count or @keys[at] == no_key) and every before in 0..at { @keys[before] <= @keys[at] }
  }
}

fn Node.insert(edit self, at: Int, key: u64, value: u32) {
  require 0 <= at <= @count < width

  if at < @count {
    @keys.copy_items(at, at + 1, @count - at)
    @values.copy_items(at, at + 1, @count - at)
  }

  @keys[at] = key
  @values[at] = value
  @count += 1
}

fn Node.remove(edit self, at: Int) {
  require 0 <= at < @count

  @count -= 1
  if at < @count {
    @keys.copy_items(at + 1, at, @count - at)
    @values.copy_items(at + 1, at, @count - at)
  }

  @keys[@count] = no_key
}

// Moves all but the first `kept` entries to the end of `next`.
fn Node.move_tail(edit self, kept: Int, edit next: Node) {
  require 0 <= kept <= @count, next.count + @count - kept <= width

  end = next.count + @count - kept
  next.keys[next.count..end].copy_from(@keys[kept..@count])
  next.values[next.count..end].copy_from(@values[kept..@count])
  next.count = end
  @keys[kept..@count].fill(no_key)
  @count = kept
}
