// The lemmas that show that the indexes miss nothing.
part of trie

proof fn pair_at<K: Key + Ordered + Copy + Owned, V: Owned>(node: Node<K, V>, low: K, high: K) {
  claim node.has_pair(low, high) == (node.at([low, high]) is not none)
}

// Applies `Crowd.covers` to one path.
pub proof fn covered_at<K: Key + Ordered + Copy + Owned, V: Owned>(
  node: Node<K, V>,
  crowd: Crowd<K>,
  path: [K],
  rest: [K],
) {
  require crowd.covers(node, path)
  claim if node.at(rest) is not none { crowd.covers_set(path + rest) }
}

// A change that adds no set needs nothing of the index of triples.
pub proof fn stays_covered<K: Key + Ordered + Copy + Owned, V: Owned>(
  before: Node<K, V>,
  after: Node<K, V>,
  crowd: Crowd<K>,
) {
  require crowd.covers(before, [])
  require every path: Keys<K> {
    if after.at(path.list) is not none { before.at(path.list) is not none }
  }

  claim crowd.covers(after, [])
}

// Both indexes have each key that can be put in front of `keys`.
proof fn branch_is_indexed<K: Key + Ordered + Copy + Owned, V: Owned>(
  node: Node<K, V>,
  pairs: Pairs<K>,
  crowd: Crowd<K>,
  path: [K],
  keys: [K],
  key: K,
) {
  require node.is_searchable(pairs, crowd, path), keys.size > 0, node.at([key] + keys) is not none
  claim node.children.has(key) and key < keys[0] and pairs.has_each(key, keys)
  claim if crowd.are_crowded(path + keys) { crowd.is_third_of_each(path + keys, path.size, key) }

  rest = [key] + keys
  prove every high in keys { pairs.has(key, high) } by { closed_at(node, rest, [key, high]) }
  covered_at(node, crowd, path, rest)
}

proof fn indexes_have_branches<K: Key + Ordered + Copy + Owned, V: Owned>(
  node: Node<K, V>,
  pairs: Pairs<K>,
  crowd: Crowd<K>,
  path: [K],
  keys: [K],
  found: [K],
) {
  require node.is_searchable(pairs, crowd, path),
    keys.size > 0,
    every key in found { key < keys[0] }
  require every key: K {
    if node.children.has(key) and pairs.has_each(key, keys) {
      found.has(key)
        or (crowd.are_crowded(path + keys)
          and not crowd.is_third_of_each(path + keys, path.size, key))
    }
  }

  claim node.are_branches(found, keys)

  prove every key: K {
    if node.at([key] + keys) is not none { found.has(key) }
  } by {
    if node.at([key] + keys) is not none { branch_is_indexed(node, pairs, crowd, path, keys, key) }
  }
}

pub proof fn pairs_after_insert<K: Key + Ordered + Copy + Owned, V: Owned>(
  before: Node<K, V>,
  after: Node<K, V>,
  keys: [K],
  level: Level,
) {
  require is_inserted(before, after, keys, level)
  claim every low: K {
    every high: K {
      if after.has_pair(low, high) {
        before.has_pair(low, high) or (low < high and keys.has(low) and keys.has(high))
      }
    }
  } by {
    pair_at(before, low, high)
  }
}

pub proof fn pairs_after_prune<K: Key + Ordered + Copy + Owned, V: Owned>(
  before: Node<K, V>,
  after: Node<K, V>,
  keys: [K],
) {
  require is_pruned(before, after, keys)
  claim every low: K {
    every high: K {
      if after.has_pair(low, high) {
        before.has_pair(low, high) and any key in keys { key != low and key != high }
      }
    }
  } by {
    pair_at(before, low, high)
  }
}

pub proof fn pairs_after_raise<K: Key + Ordered + Copy + Owned, V: Owned>(
  before: Node<K, V>,
  after: Node<K, V>,
  keys: [K],
  level: Level,
) {
  require is_raised(before, after, keys, level)
  claim every low: K {
    every high: K {
      if after.has_pair(low, high) { before.has_pair(low, high) }
    }
  } by {
    pair_at(before, low, high)
  }
}

pub proof fn pairs_after_new_value<K: Key + Ordered + Copy + Owned, V: Owned>(
  before: Node<K, V>,
  after: Node<K, V>,
  path: [K],
  value: V?,
) {
  require is_revalued(before, after, path, value)
  claim every low: K {
    every high: K {
      if after.has_pair(low, high) { before.has_pair(low, high) }
    }
  } by {
    pair_at(before, low, high)
  }
}
