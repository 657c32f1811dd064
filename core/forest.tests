import random

// Returns the entries under a node in order, and checks the shape that searches rely on.
fn Forest.entries(self, id: u32) -> List<Entry> {
  node = @nodes[id]
  expect (node.count > 0) == (id != 0)
  expect node.keys[node.count..].all(key => key == no_key)
  var entries = List<Entry>()
  for at in 0..node.count {
    if node.is_leaf {
      entries.push(Entry { key: node.keys[at], value: node.values[at] })
    } else {
      below = @entries(node.values[at])
      expect below[0].key == node.keys[at]
      entries.append(below)
    }
  }

  entries
}

fn entry_for(key: u64) -> Entry { Entry { key, value: u32(key) + 7 } }

fn Forest.expect_keys(self, tree: Tree, keys: [u64]) {
  entries = keys.sorted().map(key => entry_for(key))
  expect @entries(tree.root) == entries
  for at, entry in entries {
    expect @last_below(tree, entry.key) == entries.get(at - 1)
    expect @last_below(tree, entry.key + 1) == entry
  }

  expect @last_below(tree, no_key) == entries.last()
}

fn Forest.grow(edit self, keys: [u64]) -> Tree {
  var tree = Tree.new()
  for key in keys { tree = @insert(tree, key, entry_for(key).value) }
  tree
}

type Order = rising | falling | shuffled | rising_then_falling

fn keys_in(order: Order, count: Size) -> List<u64> {
  var keys = List.filled_by(count, i => u64(3 * i)), rng = random.new(1)
  match order {
    :rising => {}
    :falling => keys.reverse()
    :shuffled => rng.shuffle(edit keys)
    :rising_then_falling => keys[min(width, count)..].reverse()
  }

  keys
}

test "keys are found, and fill their nodes, in whatever order they came" {
  keys = keys_in(each(Order.all), each(0, 1, width, width + 1, 3000))
  var forest = Forest.new()
  tree = forest.grow(keys)
  forest.expect_keys(tree, keys)
  expect forest.nodes.size <= 4 + keys.size / 14
}

test "rising keys leave their nodes nearly full" {
  var forest = Forest.new()
  _ = forest.grow(keys_in(:rising, 3000))
  expect forest.nodes.size <= 3000 / 29
}

test "trees in one forest don't disturb each other" {
  var forest = Forest.new()
  first = forest.grow(keys_in(:shuffled, 200))
  second = forest.grow(keys_in(:falling, 100))
  forest.expect_keys(first, keys_in(:rising, 200))
  forest.expect_keys(second, keys_in(:rising, 100))
}

fn Forest.nodes_in_use(self) -> Int { @nodes.size - 1 - @vacant.size }

test "keys can be removed in any order, and every node is given back" {
  var forest = Forest.new(), tree = forest.grow(keys_in(each(Order.all), 1500))
  keys = keys_in(each(Order.all), 1500)
  for at, key in keys {
    tree = forest.remove(tree, key)
    if at % 250 == 249 { forest.expect_keys(tree, keys[at + 1..]) }
  }

  expect tree.is_empty() and forest.nodes_in_use() == 0
}

test "scattered survivors don't keep a node each" {
  keys = keys_in(:rising, 3000)
  var forest = Forest.new(), tree = forest.grow(keys)
  for key in keys.filter(key => key % 100 != 0) { tree = forest.remove(tree, key) }
  forest.expect_keys(tree, keys.filter(key => key % 100 == 0))
  expect forest.nodes_in_use() <= 5
}

test "a tree that grows and shrinks agrees with a Set" (seed: u64) {
  var rng = random.new(seed), forest = Forest.new(), tree = Tree.new(), model = Set<u64>()
  for chance_to_add in [0.9, 0.05, 0.6] {
    for _ in 0..3000 {
      key = u64(rng.below(1500))
      if rng.chance(chance_to_add) {
        if model.add(key) { tree = forest.insert(tree, key, entry_for(key).value) }
      } else if model.swap_remove(key) {
        tree = forest.remove(tree, key)
      }
    }

    forest.expect_keys(tree, model.keys())
  }
}

test "a discarded tree gives back each of its values once, and all of its nodes" {
  keys = keys_in(:shuffled, each(0, 1, 3000))
  var forest = Forest.new(), values = List<u32>()
  kept = forest.grow([5])
  discarded = forest.grow(keys)
  forest.discard(discarded)
  while forest.reclaim() is some(value) { values.push(value) }
  expect values.sorted() == keys.sorted().map(key => entry_for(key).value)
  expect forest.nodes_in_use() == 1
  forest.expect_keys(kept, [5])
}
