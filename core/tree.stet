// A sorted map from 64-bit keys to indexes in its user's own list. It's a B+ tree whose nodes are
// in one list, so that a whole tree can be thrown away without visiting it, as a SortedMap can't.

part proofs/tree

const width = 32

// Fills the unused keys of a node, so that a search needn't look at the node's count.
const no_key = u64.max_value()

pub type Key = u64 where it < no_key
pub data Entry { key: u64, value: u32 }

// In an inner node each value is a child, and its key is exactly the least key under that child.
// So a search never has to back up.
type Node {
  count: Int where 0 <= it <= width = 0,
  is_leaf: Bool,
  keys: [u64; width] = [no_key; width],
  values: [u32; width] = [0; width],
  rank: ProofOnly<Rank>,
  label: ProofOnly<u64> = proof_only(0),  // The key that its parent has for it.
}

pub type Tree { root: u32? = none, nodes: List<Node> = [], vacant: List<u32> = [] }

pub fn Tree.new() -> Tree {
  claim result.is_valid() and every key: u64 {
    every value: u32 { not result.has(key, value) }
  }

  Tree {}
}

// Removes every key, and keeps the memory.
pub fn Tree.clear(edit self) {
  claim @is_valid() and every key: u64 {
    every value: u32 { not @has(key, value) }
  }

  @root = none
  @nodes.clear()
  @vacant.clear()
}

// Makes room for this many keys in all, if none is removed. Then only the last node of each level
// can be less than half full.
pub fn Tree.reserve_for(edit self, count: Int) {
  claim identical(self, old self)

  @nodes.reserve(max(count / (width / 4) + 1 - @nodes.size, 0))
}

// Returns the entry with the greatest key that's less than `limit`.
pub fn Tree.last_below(self, limit: u64) -> Entry? {
  proved require @is_valid()
  claim never panics
  claim terminates
  claim if result is some(entry) { @has(entry.key, entry.value) and entry.key < limit }
  claim every key: u64 {
    every value: u32 {
      if @has(key, value) and key < limit { result is some(entry) and key <= entry.key }
    }
  }

  var id = try @root
  loop {
    invariant @is_in_use(id)
      and @reaches(id, limit - 1)
      and (@root == id or @nodes[id].label < limit)
    decreases @nodes[id].level()

    node = @nodes[id]
    at = node.count_below(limit) - 1
    proof if at < 0 { root_has_least(self, 0) }
    if at < 0 { return none }
    prove node.has(node.keys[at], node.values[at])
    proof if not node.is_leaf { child_reaches(self, id, at, limit - 1) }
    if node.is_leaf { return Entry { key: node.keys[at], value: node.values[at] } }
    id = node.values[at]
  }
}

// Adds a key that isn't in the tree yet.
pub fn Tree.insert(edit self, key: Key, value: u32) {
  proved require @is_valid() and every other: u32 { not @has(key, other) }
  claim @is_valid()
  claim every k: u64 {
    every v: u32 {
      @has(k, v) == ((old self).has(k, v) or (k == key and v == value))
    }
  }

  var id = @root_with_room(), is_right_edge = true

  // Each full node is split on the way down, so its parent always has room for the new half.
  while not @nodes[id].is_leaf {
    invariant @is_valid_but(id) and @has_entries_of(old self) and @awaits(id, key)

    var at = max(@nodes[id].count_below(key + 1) - 1, 0)
    is_right_edge = is_right_edge and at == @nodes[id].count - 1
    child = @nodes[id].values[at]
    if @nodes[child].count == width {
      // An arena carves upward, and would never come back to fill a node that was split in half.
      is_append = is_right_edge and key > @nodes[child].keys[width - 1]
      @split_child(id, at, kept: if is_append { width - 1 } else { width / 2 })
      if key >= @nodes[id].keys[at + 1] { at += 1 } else { is_right_edge = false }
    }

    id = @step_down(id, at, key)
  }

  @add_to_leaf(id, key, value)
}

// Returns the child that a new key is to go under, and makes that its least key if it will be.
inline fn Tree.step_down(edit self, parent: u32, at: Int, key: Key) -> u32 {
  spec node = (old @nodes)[parent]
  proved require @is_valid_but(parent) and @awaits(parent, key) and not node.is_leaf
  proved require 0 <= at < node.count and (at == 0 or node.keys[at] <= key)
  proved require at + 1 == node.count or key < node.keys[at + 1]
  claim @is_valid_but(result) and @has_entries_of(old self) and @awaits(result, key)

  proof child_reaches(self, parent, at, key)
  prove node.has(node.keys[at], node.values[at])
  child = @nodes[parent].values[at]
  @relabel(parent, at, min(@nodes[parent].keys[at], key))
  child
}

inline fn Tree.relabel(edit self, parent: u32, at: Int, key: Key) {
  spec node = (old @nodes)[parent]
  proved require @is_shaped() and @is_in_use(parent) and not node.is_leaf and 0 <= at < node.count
  proved require @may_have(parent, key) and @may_be_labeled(node.values[at], key)
  proved require (at == 0 or node.keys[at - 1] < key)
    and (at + 1 == node.count or key < node.keys[at + 1])
  claim @is_shaped()
    and @has_entries_of(old self)
    and @root == old @root
    and @nodes.size == old @nodes.size
  claim every id in 0..@nodes.size {
    id == parent or id == node.values[at] or identical(@nodes[id], (old @nodes)[id])
  }

  claim identical(@nodes[parent], Node { ..node, keys: @nodes[parent].keys })
  claim every i in 0..width {
    @nodes[parent].keys[i] == if i == at { key } else { node.keys[i] }
  }

  claim identical(@nodes[node.values[at]], Node { ..(old @nodes)[node.values[at]], label: key })

  prove node.has(node.keys[at], node.values[at])
  child = @nodes[parent].values[at]
  @nodes[parent].set_key(at, key)
  @nodes[child].label = proof_only(key)
  prove @lists(node.level(), key, child)
}

inline fn Tree.add_to_leaf(edit self, id: u32, key: Key, value: u32) {
  proved require @is_valid_but(id) and @awaits(id, key) and @nodes[id].is_leaf
  proved require every other: u32 { not @has(key, other) }
  claim @is_valid()
  claim every k: u64 {
    every v: u32 {
      @has(k, v) == ((old self).has(k, v) or (k == key and v == value))
    }
  }

  spec before = @nodes[id]
  prove every at in 0..before.count {
    before.has(before.keys[at], before.values[at]) and before.keys[at] != key
  }

  edit leaf = @nodes[id]
  leaf.insert(leaf.count_below(key), key, value)
}

// Removes a key that's in the tree.
pub fn Tree.remove(edit self, key: Key) {
  proved require @is_valid()
  claim @is_valid()
  claim every k: u64 {
    every v: u32 { @has(k, v) == ((old self).has(k, v) and k != key) }
  }

  var root = @root else panic("only a key that's in the tree is removed")
  @remove_under(root, key)
  spec pruned = self
  while not @nodes[root].is_leaf and @nodes[root].count == 1 {
    invariant @is_valid_but(root) and @root == root and @has_entries_of(pruned)

    prove @nodes[root].has(@nodes[root].keys[0], @nodes[root].values[0])
    @drop_node(root)
    root = @nodes[root].values[0]
    @root = root
  }

  if @nodes[root].count > 0 { return }
  prove every id in 0..@nodes.size { id == root or @nodes[id].level() < 0 } by {
    root_has_least(self, max(@nodes[id].level(), 0))
  }

  @drop_node(root)
  @root = none
}

fn Tree.remove_under(edit self, id: u32, key: Key) {
  proved require @is_valid() and @is_in_use(id)
  claim @is_valid_but(id) and @keeps_upper_nodes_of(old self, id)
  claim every k: u64 {
    every v: u32 { @has(k, v) == ((old self).has(k, v) and k != key) }
  }

  at = @nodes[id].count_below(key + 1) - 1
  prove if at >= 0 { @nodes[id].has(@nodes[id].keys[at], @nodes[id].values[at]) }
  if @nodes[id].is_leaf {
    if @nodes[id].keys[at] != key { panic("only a key that's in the tree is removed") }
    return @nodes[id].remove(at)
  }

  child = @nodes[id].values[at]

  // allow(may-not-terminate): each call goes one level down a tree, which has only a few.
  @remove_under(child, key)
  if @nodes[child].count == 0 {
    @nodes[id].remove(at)
    @drop_node(child)
    return
  }

  proof key_fits_parent(self, id, at, @nodes[child].keys[0])
  @relabel(id, at, @nodes[child].keys[0])
  if @nodes[child].count <= width / 4 {
    @merge_if_sparse(id, at)
    @merge_if_sparse(id, at - 1)
  }
}

// Merges the children at `at` and `at + 1`, if both exist and the result wouldn't soon split again.
fn Tree.merge_if_sparse(edit self, parent: u32, at: Int) {
  proved require @is_valid_but(parent) and not @nodes[parent].is_leaf
  claim @is_valid_but(parent)
    and @keeps_upper_nodes_of(old self, parent)
    and @has_entries_of(old self)

  if not 0 <= at < @nodes[parent].count - 1 { return }
  left = @nodes[parent].values[at]
  right = @nodes[parent].values[at + 1]
  if @nodes[left].count + @nodes[right].count > width * 3 / 4 { return }

  prove @nodes[parent].has(@nodes[parent].keys[at], left)
  prove @nodes[parent].has(@nodes[parent].keys[at + 1], right)
  proof child_reaches(self, parent, at, @nodes[right].label - 1)
  @nodes.edit_two(right, left, (edit from, edit to) => from.move_tail(0, edit to))
  @nodes[parent].remove(at + 1)
  @drop_node(right)
}

fn Tree.root_with_room(edit self) -> u32 {
  proved require @is_valid()
  claim @is_valid_but(result) and @root == result and @has_entries_of(old self)
  claim @nodes[result].is_leaf or @nodes[result].count > 0

  var root = @root else @add_node(is_leaf: true, rank: proof_only(Rank { level: 0 }))
  if @nodes[root].count == width {
    (full, least) = (root, @nodes[root].keys[0])
    root = @add_node(is_leaf: false, rank: proof_only(Rank { level: @nodes[full].level() + 1 }))
    @nodes[full].label = proof_only(least)
    @nodes[root].insert(0, least, full)
  }

  @root = root
  root
}

fn Tree.split_child(edit self, parent: u32, at: Int, kept: Int) {
  spec node = (old @nodes)[parent]
  proved require @is_valid_but(parent) and not node.is_leaf
  proved require 0 <= at < node.count and 0 < kept < @nodes[node.values[at]].count
  claim @is_valid_but(parent)
    and @keeps_upper_nodes_of(old self, parent)
    and @has_entries_of(old self)
  claim @nodes[parent].count == node.count + 1
  claim every i in 0..node.count {
    @nodes[parent].keys[if i <= at { i } else { i + 1 }] == node.keys[i]
  }

  left = @nodes[parent].values[at]
  prove node.has(node.keys[at], left)
  proof key_fits_parent(self, parent, at, @nodes[left].keys[kept])
  right = @add_node(@nodes[left].is_leaf, @nodes[left].rank)
  @nodes.edit_two(left, right, (edit from, edit to) => from.move_tail(kept, edit to))
  least = @nodes[right].keys[0]
  @nodes[right].label = proof_only(least)
  @nodes[parent].insert(at + 1, least, right)
  proof split_keeps_shape(old self, self, parent, left, right, least)
}

fn Tree.add_node(edit self, is_leaf: Bool, rank: ProofOnly<Rank>) -> u32 {
  proved require @has_true_vacancies()
  claim @has_true_vacancies() and @root == old @root and not (old self).is_in_use(result)
  claim result <= old @nodes.size and @nodes.size == max(old @nodes.size, result + 1)
  claim every id in 0..old @nodes.size { id == result or identical(@nodes[id], (old @nodes)[id]) }
  claim @nodes[result].is_sorted() and @nodes[result].count == 0
  claim @nodes[result].is_leaf == is_leaf and @nodes[result].level() == rank.level

  if @vacant.pop() is some(reused) {
    @nodes[reused] = Node { is_leaf, rank }
    return reused
  }

  id = u32.of(@nodes.size) else panic("the checker has run out of 32-bit node numbers")
  if id == 0 { @nodes.reserve_exact(1) }  // Most trees never need a second node.
  @nodes.push(Node { is_leaf, rank })
  id
}

inline fn Tree.drop_node(edit self, id: u32) {
  @nodes[id].rank = proof_only(Rank { level: -1 })
  @vacant.push(id)
}

// This narrows to eight keys and then to two, with comparisons that run side by side and don't
// branch. A loop over the eight would be vectorized, and adding up its lanes is slower.
inline fn Node.count_below(self, limit: u64) -> Int {
  claim if @is_in_order() {
    every at in 0..width { (at < result) == (@keys[at] < limit) }
  }

  claim if @is_sorted() { 0 <= result <= @count }

  // An arena always carves past its last piece, so this branch is easy to predict.
  if @count > 0 and @keys[@count - 1] < limit { return @count }

  eight = 8 * (@below(7, limit) + @below(15, limit) + @below(23, limit))
  two = eight + 2 * (@below(eight + 1, limit) + @below(eight + 3, limit) + @below(eight + 5, limit))
  two + @below(two, limit) + @below(two + 1, limit)
}

inline fn Node.below(self, at: Int, limit: u64) -> Int { Int(@keys[at] < limit) }

spec fn Node.is_in_order(self) -> Bool {
  every at in 0..width {
    (at < @count or @keys[at] == no_key) and every before in 0..at { @keys[before] <= @keys[at] }
  }
}

inline fn Node.set_key(edit self, at: Int, key: Key) {
  proved require @is_sorted() and 0 <= at < @count
  proved require (at == 0 or @keys[at - 1] < key) and (at + 1 == @count or key < @keys[at + 1])
  claim @is_sorted() and identical(self, Node { ..old self, keys: @keys })
  claim every i in 0..width {
    @keys[i] == if i == at { key } else { (old @keys)[i] }
  }

  claim every k: u64 {
    every v: u32 {
      @has(k, v)
        == (((old self).has(k, v) and k != (old @keys)[at]) or (k == key and v == @values[at]))
    }
  }

  @keys[at] = key
}

fn Node.insert(edit self, at: Int, key: u64, value: u32) {
  require 0 <= at <= @count < width
  proved require @is_sorted() and key < no_key
  proved require (at == 0 or @keys[at - 1] < key) and (at == @count or key < @keys[at])
  claim @is_sorted() and @is_in_place_of(old self) and @count == old @count + 1 and @keys[at] == key
  claim every i in 0..old @count {
    @keys[if i < at { i } else { i + 1 }] == (old @keys)[i]
  }

  claim every k: u64 {
    every v: u32 {
      @has(k, v) == ((old self).has(k, v) or (k == key and v == value))
    }
  }

  if at < @count {
    @keys.copy_items(at, at + 1, @count - at)
    @values.copy_items(at, at + 1, @count - at)
  }

  @keys[at] = key
  @values[at] = value
  @count += 1
}

fn Node.remove(edit self, at: Int) {
  require 0 <= at < @count
  proved require @is_sorted()
  claim @is_sorted() and @is_in_place_of(old self) and @count == old @count - 1
  claim every k: u64 {
    every v: u32 {
      @has(k, v) == ((old self).has(k, v) and k != (old @keys)[at])
    }
  }

  @count -= 1
  if at < @count {
    @keys.copy_items(at + 1, at, @count - at)
    @values.copy_items(at + 1, at, @count - at)
  }

  @keys[@count] = no_key
}

// Moves all but the first `kept` entries to the end of `next`.
fn Node.move_tail(edit self, kept: Int, edit next: Node) {
  require 0 <= kept <= @count, next.count + @count - kept <= width
  spec cut = (old @keys)[kept]
  proved require @is_sorted() and next.is_sorted() and kept < @count and next.is_below(cut)
  claim @is_sorted() and @is_in_place_of(old self) and @count == kept
  claim next.is_sorted() and next.is_in_place_of(old next) and next.count > 0
  claim next.keys[0] == if old next.count == 0 { cut } else { (old next.keys)[0] }
  claim kept == 0 or @keys[0] == (old @keys)[0]
  claim every k: u64 {
    every v: u32 { @has(k, v) == ((old self).has(k, v) and k < cut) }
  }

  claim every k: u64 {
    every v: u32 {
      next.has(k, v) == ((old next).has(k, v) or ((old self).has(k, v) and k >= cut))
    }
  }

  prove next.count == 0 or next.has(next.keys[next.count - 1], next.values[next.count - 1])
  end = next.count + @count - kept
  next.keys[next.count..end].copy_from(@keys[kept..@count])
  next.values[next.count..end].copy_from(@values[kept..@count])
  next.count = end
  @keys[kept..@count].fill(no_key)
  @count = kept
}
