// The lemmas that show that the indexes miss nothing.
part of index

// A change that adds no set needs nothing of either index.
pub proof fn stays_covered<K: Key + Ordered + Copy + Owned, V: Owned>(
  before: Node<K, V>,
  after: Node<K, V>,
  index: Index<K>,
) {
  require index.covers(before, [])
  require every path: Keys<K> {
    if after.at(path.list) is not none { before.at(path.list) is not none }
  }

  claim index.covers(after, [])

  prove every low: K {
    every high: K {
      if after.has_pair(low, high) { before.has_pair(low, high) }
    }
  } by {
    trie.pair_at(before, low, high)
  }
}

pub proof fn only_inserted_are_new<K: Key + Ordered + Copy + Owned, V: Owned>(
  before: Node<K, V>,
  after: Node<K, V>,
  index: Index<K>,
  path: [K],
  level: trie.Level,
) {
  require index.covers(before, []), trie.is_inserted(before, after, path, level)
  claim index.covers_all_but(after, path)

  prove every low: K {
    every high: K {
      if after.has_pair(low, high) {
        before.has_pair(low, high) or (low < high and path.has(low) and path.has(high))
      }
    }
  } by {
    trie.pair_at(before, low, high)
  }
}

proof fn covered_after_add<K: Key + Ordered + Copy + Owned, V: Owned>(
  before: Index<K>,
  after: Index<K>,
  root: Node<K, V>,
  path: [K],
) {
  require is_path(path), before.covers_all_but(root, path)
  require after.crowd.has_grown_from(before.crowd), after.crowd.covers_set(path)
  claim after.crowd.covers(root, [])

  prove every set: Keys<K> {
    if root.at(set.list) is not none { after.crowd.covers_set(set.list) }
  } by {
    if is_part(set.list, path) { crowd.part_is_covered(after.crowd, set.list, path) }
  }
}

proof fn pairs_after_prune<K: Key + Ordered + Copy + Owned, V: Owned>(
  before: Node<K, V>,
  after: Node<K, V>,
  keys: [K],
) {
  require trie.is_pruned(before, after, keys)
  claim every low: K {
    every high: K {
      if after.has_pair(low, high) {
        before.has_pair(low, high) and any key in keys { key != low and key != high }
      }
    }
  } by {
    trie.pair_at(before, low, high)
  }
}
