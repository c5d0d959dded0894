// The lemmas that show that the indexes miss nothing.
part of index

// A change that adds no set needs nothing of either index.
pub proof fn stays_covered<K: Key + Ordered + Copy + Owned, V: Owned>(
  before: Node<K, V>,
  after: Node<K, V>,
  index: Index<K>,
) {
  require index.covers(before, [])
  require every path: Keys<K> {
    if after.at(path.list) is not none { before.at(path.list) is not none }
  }

  claim index.covers(after, [])

  prove every low: K {
    every high: K {
      if after.has_pair(low, high) { before.has_pair(low, high) }
    }
  } by {
    trie.pair_at(before, low, high)
  }
}

pub proof fn only_inserted_are_new<K: Key + Ordered + Copy + Owned, V: Owned>(
  before: Node<K, V>,
  after: Node<K, V>,
  index: Index<K>,
  path: [K],
  level: trie.Level,
) {
  require index.covers(before, []), trie.is_inserted(before, after, path, level)
  claim index.covers_all_but(after, path)

  prove every low: K {
    every high: K {
      if after.has_pair(low, high) {
        before.has_pair(low, high) or (low < high and path.has(low) and path.has(high))
      }
    }
  } by {
    trie.pair_at(before, low, high)
  }
}

proof fn covered_after_add<K: Key + Ordered + Copy + Owned, V: Owned>(
  before: Index<K>,
  after: Index<K>,
  root: Node<K, V>,
  path: [K],
) {
  require is_path(path), before.covers_all_but(root, path)
  require after.crowd.has_grown_from(before.crowd), after.crowd.covers_set(path)
  claim after.crowd.covers(root, [])

  prove every set: Keys<K> {
    if root.at(set.list) is not none { after.crowd.covers_set(set.list) }
  } by {
    // Only the whole set was added, but its thirds include those of its subsets.
    if is_part(set.list, path) { crowd.part_is_covered(after.crowd, set.list, path) }
  }
}

proof fn pairs_after_prune<K: Key + Ordered + Copy + Owned, V: Owned>(
  before: Node<K, V>,
  after: Node<K, V>,
  keys: [K],
) {
  require trie.is_pruned(before, after, keys)
  claim every low: K {
    every high: K {
      if after.has_pair(low, high) {
        before.has_pair(low, high) and any key in keys { key != low and key != high }
      }
    }
  } by {
    trie.pair_at(before, low, high)
  }
}

// Both indexes have each key that can be put in front of `keys`.
proof fn branch_is_indexed<K: Key + Ordered + Copy + Owned, V: Owned>(
  node: Node<K, V>,
  index: Index<K>,
  prefix: [K],
  keys: [K],
  key: K,
) {
  require node.is_searchable(index, prefix), keys.size > 0, node.at([key] + keys) is not none
  claim node.has_child(key) and key < keys[0] and index.pairs.has_each(key, keys)
  claim if index.crowd.are_crowded(prefix + keys) {
    index.crowd.is_third_of_each(prefix + keys, prefix.size, key)
  }

  rest = [key] + keys
  prove every high in keys { index.pairs.has(key, high) } by {
    trie.closed_at(node, rest, [key, high])
  }

  crowd.covered_at(node, index.crowd, prefix, rest)
}

proof fn indexes_have_branches<K: Key + Ordered + Copy + Owned, V: Owned>(
  node: Node<K, V>,
  index: Index<K>,
  prefix: [K],
  keys: [K],
  found: [K],
) {
  require node.is_searchable(index, prefix), keys.size > 0, every key in found { key < keys[0] }
  require every key: K {
    if node.has_child(key) and index.pairs.has_each(key, keys) {
      found.has(key)
        or (index.crowd.are_crowded(prefix + keys)
          and not index.crowd.is_third_of_each(prefix + keys, prefix.size, key))
    }
  }

  claim node.are_branches(found, keys)

  prove every key: K {
    if node.at([key] + keys) is not none { found.has(key) }
  } by {
    if node.at([key] + keys) is not none { branch_is_indexed(node, index, prefix, keys, key) }
  }
}
