// What the tree's claims mean. Each level is a sorted map that's cut into nodes. The leaves' level
// is the tree's own map, and each level above lists the nodes of the one below by their labels.

part of tree

// The level is 0 for a leaf, and -1 for a node that's vacant.
spec data Rank { level: Int }

spec fn Node.level(self) -> Int { @rank.level }

pub spec fn Tree.has(self, key: u64, value: u32) -> Bool { @lists(0, key, value) }

spec fn Tree.has_entries_of(self, before: Tree) -> Bool {
  every key: u64 {
    every value: u32 { @has(key, value) == before.has(key, value) }
  }
}

spec fn Tree.lists(self, level: Int, key: u64, value: u32) -> Bool {
  any id in 0..@nodes.size { @nodes[id].level() == level and @nodes[id].has(key, value) }
}

spec fn Node.has(self, key: u64, value: u32) -> Bool {
  opaque

  claim if result { @count > 0 }
  claim if result and @is_sorted() { @keys[0] <= key <= @keys[@count - 1] }

  any at in 0..@count { @keys[at] == key and @values[at] == value }
}

spec fn Node.is_sorted(self) -> Bool {
  opaque

  claim if result { @is_in_order() }

  every at in 0..width {
    (at < @count) == (@keys[at] < no_key)
      and (at >= @count or every before in 0..at { @keys[before] < @keys[at] })
  }
}

spec fn Node.is_below(self, limit: Int) -> Bool {
  every key: u64 {
    every value: u32 {
      if @has(key, value) { key < limit }
    }
  }
}

spec fn Node.is_in_place_of(self, before: Node) -> Bool {
  @is_leaf == before.is_leaf and @level() == before.level() and @label == before.label
}

pub spec fn Tree.is_valid(self) -> Bool {
  opaque
  @is_shaped() and every id in 0..@nodes.size {
    if @is_in_use(id) { @is_exact(id) }
  }
}

// While a key is on its way down or up, one node may be empty, or have a label that's too low.
spec fn Tree.is_valid_but(self, changing: Int) -> Bool {
  @is_shaped() and @is_in_use(changing) and every id in 0..@nodes.size {
    if @is_in_use(id) and id != changing { @is_exact(id) }
  }
}

spec fn Tree.is_in_use(self, id: Int) -> Bool { 0 <= id < @nodes.size and @nodes[id].level() >= 0 }

spec fn Tree.is_root(self, id: Int) -> Bool { @root is some(root) and root == id }

spec fn Tree.is_exact(self, id: Int) -> Bool {
  require 0 <= id < @nodes.size

  @nodes[id].count > 0 and (@is_root(id) or @nodes[id].label == @nodes[id].keys[0])
}

spec fn Tree.is_shaped(self) -> Bool {
  @has_true_vacancies()
    and @has_sorted_nodes()
    and @has_no_orphans()
    and @has_true_links()
    and @has_ordered_levels()
}

spec fn Tree.has_true_vacancies(self) -> Bool {
  @nodes.size <= 1 << 32
    and (every id in @vacant { id < @nodes.size and @nodes[id].level() < 0 })
    and every j in 0..@vacant.size {
      every i in 0..j { @vacant[i] != @vacant[j] }
    }
}

spec fn Tree.has_sorted_nodes(self) -> Bool {
  (if @root is some(root) { @is_in_use(root) }) and every id, node in @nodes {
    if node.level() >= 0 {
      node.is_sorted()
        and node.is_leaf == (node.level() == 0)
        and @root is some(root)
        and root < @nodes.size
        and (id == root or node.level() < @nodes[root].level())
    }
  }
}

spec fn Tree.has_no_orphans(self) -> Bool {
  every id, node in @nodes {
    if node.level() >= 0 and not @is_root(id) {
      u32.of(id) is some(value) and @lists(node.level() + 1, node.label, value)
    }
  }
}

spec fn Tree.has_true_links(self) -> Bool {
  every id, node in @nodes {
    every key: u64 {
      every value: u32 {
        if node.level() >= 0 and node.has(key, value) {
          (@is_root(id) or node.label <= key)
            and (node.level() == 0
              or (@nodes.get(value) is some(child)
                and child.level() == node.level() - 1
                and child.label == key))
        }
      }
    }
  }
}

spec fn Tree.has_ordered_levels(self) -> Bool {
  every a in 0..@nodes.size {
    every b in 0..@nodes.size {
      if @are_peers(a, b) and @nodes[a].label <= @nodes[b].label {
        @nodes[a].label < @nodes[b].label and @nodes[a].is_below(@nodes[b].label)
      }
    }
  }
}

spec fn Tree.are_peers(self, a: Int, b: Int) -> Bool {
  a != b and @is_in_use(a) and @is_in_use(b) and @nodes[a].level() == @nodes[b].level()
}

// Whether no later node of the same level starts by `key`.
spec fn Tree.reaches(self, id: Int, key: Int) -> Bool {
  every other in 0..@nodes.size {
    if @are_peers(id, other) {
      @nodes[other].label < @nodes[id].label or key < @nodes[other].label
    }
  }
}

spec fn Tree.is_first(self, id: Int) -> Bool {
  every other in 0..@nodes.size {
    if @are_peers(id, other) { @nodes[id].label < @nodes[other].label }
  }
}

spec fn Tree.may_have(self, id: Int, key: Int) -> Bool {
  @is_in_use(id) and (@is_root(id) or @nodes[id].label <= key) and @reaches(id, key)
}

spec fn Tree.may_be_labeled(self, id: Int, key: Int) -> Bool {
  @is_in_use(id)
    and @nodes[id].count > 0
    and key <= @nodes[id].keys[0]
    and @reaches(id, key)
    and (@nodes[id].label <= key or @is_first(id))
}

// Whether a new key belongs under this node, whose label already allows for it.
spec fn Tree.awaits(self, id: Int, key: Int) -> Bool {
  node = @nodes.get(id) else return false
  @may_have(id, key)
    and (node.count > 0 or (node.is_leaf and @is_root(id)))
    and (@is_root(id) or node.label == min(node.keys[0], key))
    and (node.keys[0] <= key or @is_first(id))
}

// Whether all that has changed is this node's entries, and the levels below it.
spec fn Tree.keeps_upper_nodes_of(self, before: Tree, changed: Int) -> Bool {
  @root == before.root
    and before.is_in_use(changed)
    and before.nodes.size <= @nodes.size
    and @nodes[changed].is_in_place_of(before.nodes[changed])
    and every id in 0..@nodes.size {
      level = before.nodes[changed].level()
      if id != changed
          and (@nodes[id].level() >= level
            or (id < before.nodes.size and before.nodes[id].level() >= level)) {
        id < before.nodes.size and identical(@nodes[id], before.nodes[id])
      }
    }
}

proof fn child_reaches(tree: Tree, parent: u32, at: Int, key: Int) {
  spec node = tree.nodes[parent]

  require tree.is_shaped() and tree.is_in_use(parent) and not node.is_leaf and 0 <= at < node.count
  require tree.reaches(parent, key) and (at + 1 == node.count or key < node.keys[at + 1])

  claim tree.is_in_use(node.values[at]) and tree.reaches(node.values[at], key)

  prove node.has(node.keys[at], node.values[at])
}

// A key that's in a child could stand for it in its parent.
proof fn key_fits_parent(tree: Tree, parent: u32, at: Int, key: u64) {
  spec node = tree.nodes[parent]
  spec child = tree.nodes[node.values[at]]

  require tree.is_shaped() and tree.is_in_use(parent) and not node.is_leaf and 0 <= at < node.count
  require every other in 0..tree.nodes.size {
    if tree.are_peers(parent, other) { tree.is_exact(other) }
  }

  require node.values[at] < tree.nodes.size and any i in 0..child.count { child.keys[i] == key }

  claim tree.may_have(parent, key) and tree.may_have(node.values[at], key)
  claim node.keys[at] <= key < no_key and (at + 1 == node.count or key < node.keys[at + 1])

  prove every i in 0..child.count { child.has(child.keys[i], child.values[i]) }
  prove node.has(node.keys[at], node.values[at])
  prove at + 1 == node.count or node.has(node.keys[at + 1], node.values[at + 1])
  prove every id, other in tree.nodes {
    if tree.are_peers(parent, id) { other.has(other.keys[0], other.values[0]) }
  }
}

proof fn root_has_least(tree: Tree, level: Int) {
  spec root = tree.nodes[tree.root else 0]

  require tree.is_shaped() and tree.root is not none and level >= 0
  decreases root.level() - level

  claim every id, node in tree.nodes {
    if node.level() == level and not tree.is_root(id) {
      root.count > 0 and root.keys[0] <= node.label
    }
  }

  if level < root.level() { root_has_least(tree, level + 1) }
}

proof fn split_keeps_shape(was: Tree, now: Tree, parent: u32, left: u32, right: u32, cut: u64) {
  require was.is_shaped() and was.are_linked(parent, left) and not was.is_in_use(right)
  require was.may_have(parent, cut) and was.may_have(left, cut) and was.nodes[left].label < cut
  require now.root == was.root and now.has_true_vacancies()
  require right <= was.nodes.size and now.nodes.size == max(was.nodes.size, right + 1)
  require every id in 0..was.nodes.size {
    id == parent or id == left or id == right or identical(now.nodes[id], was.nodes[id])
  }

  require now.nodes[parent].is_sorted() and now.nodes[parent].is_in_place_of(was.nodes[parent])
  require now.nodes[left].is_sorted() and now.nodes[left].is_in_place_of(was.nodes[left])
  require now.nodes[right].is_sorted()
    and now.nodes[right].is_in_place_of(Node { ..was.nodes[left], label: cut })
  require every k: u64 {
    every v: u32 {
      now.nodes[parent].has(k, v) == (was.nodes[parent].has(k, v) or (k == cut and v == right))
    }
  }

  require every k: u64 {
    every v: u32 {
      now.nodes[left].has(k, v) == (was.nodes[left].has(k, v) and k < cut)
    }
  }

  require every k: u64 {
    every v: u32 {
      now.nodes[right].has(k, v) == (was.nodes[left].has(k, v) and k >= cut)
    }
  }

  claim now.is_shaped() and now.has_entries_of(was)

  prove left != right and left != parent and right != parent and not was.is_root(left)
  prove now.has_true_links()
  prove every a in 0..now.nodes.size {
    every b in 0..now.nodes.size {
      if now.are_peers(a, b) and now.nodes[a].label <= now.nodes[b].label {
        now.nodes[a].label < now.nodes[b].label and now.nodes[a].is_below(now.nodes[b].label)
      }
    }
  }

  prove now.has_no_orphans()
}

spec fn Tree.are_linked(self, parent: u32, child: u32) -> Bool {
  @is_in_use(parent) and @is_in_use(child) and @nodes[parent].level() == @nodes[child].level() + 1
}
