// The lemmas that share out a node's sets among the children that a search visits.
part of trie

pub proof fn pair_at<K: Key + Ordered + Copy + Owned, V: Owned>(node: Node<K, V>, low: K, high: K) {
  claim node.has_pair(low, high) == (node.at([low, high]) is not none)
}

proof fn child_is_sound<K: Key + Ordered + Copy + Owned, V: Owned>(
  node: Node<K, V>,
  key: K,
  index: Index<K>,
  prefix: [K],
) {
  require node.is_searchable(index, prefix), node.children.has(key)
  claim node.children[key].is_searchable(index, prefix + [key])

  child = node.children[key]
  children_are_closed(node, key, child)
  prove every low: K {
    every high: K {
      if child.has_pair(low, high) { index.pairs.has(low, high) }
    }
  } by {
    closed_at(node, [key, low, high], [low, high])
  }

  prove every rest: Keys<K> {
    if child.at(rest.list) is not none { index.crowd.covers_set(prefix + [key] + rest.list) }
  } by {
    crowd.covered_at(node, index.crowd, prefix, [key] + rest.list)
  }
}

// A stored superset of `keys` starts with their first key, or with one of `branches`.
proof fn split_superset<K: Key + Ordered + Copy + Owned, V: Owned>(
  node: Node<K, V>,
  branches: [K],
  keys: [K],
  path: [K],
) {
  require node.is_closed(),
    node.are_branches(branches, keys),
    is_path(keys),
    keys.size > 0,
    path.size > 0
  claim if path[0] == keys[0] { has_all(path, keys) == has_all(path[1..], keys[1..]) }
  claim if branches.has(path[0]) {
    path[0] != keys[0] and has_all(path, keys) == has_all(path[1..], keys)
  }

  claim if node.at(path) is not none and has_all(path, keys) {
    path[0] == keys[0] or branches.has(path[0])
  }

  if node.at(path) is not none and has_all(path, keys) and path[0] != keys[0] {
    closed_at(node, path, [path[0]] + keys)
  }
}

// A child holds those of its parent's sets that go through it.
proof fn held_by_child<K: Key + Ordered + Copy + Owned, V: Owned>(
  node: Node<K, V>,
  prefix: [K],
  key: K,
) {
  require node.children.has(key)
  claim every set: Simplex<K> {
    node.children[key].holds(prefix + [key], set)
      == (node.holds(prefix, set) and set.keys.size > prefix.size and set.keys[prefix.size] == key)
  }
}

proof fn superset_held_by_child<K: Key + Ordered + Copy + Owned, V: Owned>(
  node: Node<K, V>,
  branches: [K],
  keys: [K],
  prefix: [K],
  key: K,
) {
  require node.is_closed(),
    node.are_branches(branches, keys),
    is_path(keys),
    keys.size > 0,
    node.children.has(key)
  require key == keys[0] or branches.has(key)
  claim every set: Simplex<K> {
    node.children[key].holds_superset(
      prefix + [key],
      set,
      if key == keys[0] { keys[1..] } else { keys },
    )
      == (node.holds_superset(prefix, set, keys)
        and set.keys.size > prefix.size
        and set.keys[prefix.size] == key)
  } by {
    if set.keys.size > prefix.size {
      split_superset(node, branches, keys, set.keys[prefix.size..])
    }
  }

  claim every set: Simplex<K> {
    if node.holds_superset(prefix, set, keys) {
      set.keys.size > prefix.size
        and node.children.has(set.keys[prefix.size])
        and (set.keys[prefix.size] == keys[0] or branches.has(set.keys[prefix.size]))
    }
  }
}
