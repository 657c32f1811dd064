import random

// Returns the entries under a node in order, and checks the shape that searches rely on.
fn Tree.entries(self, id: u32) -> List<Entry> {
  node = @nodes[id]
  expect node.count > 0
  expect node.keys[node.count..].all(key => key == no_key)
  var entries = List<Entry>()
  for at in 0..node.count {
    if node.is_leaf {
      entries.push(Entry { key: node.keys[at], value: node.values[at] })
    } else {
      below = @entries(node.values[at])
      expect below[0].key == node.keys[at]
      entries.append(below)
    }
  }

  entries
}

fn entry_for(key: u64) -> Entry { Entry { key, value: u32(key) + 7 } }

fn Tree.expect_keys(self, keys: [u64]) {
  entries = keys.sorted().map(key => entry_for(key))
  expect (@root.map(root => @entries(root)) else []) == entries
  for at, entry in entries {
    expect @last_below(entry.key) == entries.get(at - 1)
    expect @last_below(entry.key + 1) == entry
  }

  expect @last_below(no_key) == entries.last()
}

fn tree_of(keys: [u64]) -> Tree {
  var tree = Tree.new()
  for key in keys { tree.insert(key, entry_for(key).value) }
  tree
}

type Order = rising | falling | shuffled | rising_then_falling

fn keys_in(order: Order, count: Size) -> List<u64> {
  var keys = List.filled_by(count, i => u64(3 * i)), rng = random.new(1)
  match order {
    :rising => {}
    :falling => keys.reverse()
    :shuffled => rng.shuffle(edit keys)
    :rising_then_falling => keys[min(width, count)..].reverse()
  }

  keys
}

test "keys are found, and fill their nodes, in whatever order they came" {
  keys = keys_in(each(Order.all), each(0, 1, width, width + 1, 3000))
  tree = tree_of(keys)
  tree.expect_keys(keys)
  expect tree.nodes.size <= 3 + keys.size / 14
}

test "rising keys leave their nodes nearly full" {
  tree = tree_of(keys_in(:rising, 3000))
  expect tree.nodes.size <= 3000 / 29
}

fn Tree.nodes_in_use(self) -> Int { @nodes.size - @vacant.size }

test "keys can be removed in any order, and every node is given back" {
  var tree = tree_of(keys_in(each(Order.all), 1500))
  keys = keys_in(each(Order.all), 1500)
  for at, key in keys {
    tree.remove(key)
    if at % 250 == 249 { tree.expect_keys(keys[at + 1..]) }
  }

  expect tree.root is none and tree.nodes_in_use() == 0
}

test "scattered survivors don't keep a node each" {
  keys = keys_in(:rising, 3000)
  var tree = tree_of(keys)
  for key in keys.filter(key => key % 100 != 0) { tree.remove(key) }
  tree.expect_keys(keys.filter(key => key % 100 == 0))
  expect tree.nodes_in_use() <= 5
}

test "a tree that grows and shrinks agrees with a Set" (seed: u64) {
  var rng = random.new(seed), tree = Tree.new(), model = Set<u64>()
  for chance_to_add in [0.9, 0.05, 0.6] {
    for _ in 0..3000 {
      key = u64(rng.below(1500))
      if rng.chance(chance_to_add) {
        if model.add(key) { tree.insert(key, entry_for(key).value) }
      } else if model.swap_remove(key) {
        tree.remove(key)
      }
    }

    tree.expect_keys(model.keys())
  }
}
