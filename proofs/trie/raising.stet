// The lemmas about raising a set's supersets.
part of trie

// Applies `is_raised` to one path.
pub proof fn raised_at<K: Key + Ordered + Copy + Owned, V: Owned>(
  before: Node<K, V>,
  after: Node<K, V>,
  keys: [K],
  level: Level,
  path: [K],
) {
  require is_raised(before, after, keys, level)
  claim identical(
    after.at(path),
    if has_all(path, keys) { raised(before.at(path), level) } else { before.at(path) },
  )
}

proof fn already_raised<K: Key + Ordered + Copy + Owned, V: Owned>(
  node: Node<K, V>,
  keys: [K],
  level: Level,
) {
  require node.is_closed(), is_path(keys), keys.size > 0
  require if node.at(keys) is some(slot) { level <= slot.level }
  claim is_raised(node, node, keys, level)
}

// No node under a child is lower than it.
proof fn high_child_is_raised<K: Key + Ordered + Copy + Owned, V: Owned>(
  node: Node<K, V>,
  key: K,
  level: Level,
) {
  require node.is_closed(), node.children.has(key), level <= node.children[key].level
  claim is_raised(node.children[key], node.children[key], [], level)

  prove every path: Keys<K> {
    if node.children[key].at(path.list) is some(slot) { level <= slot.level }
  } by {
    closed_at(node, [key] + path.list, [key])
  }
}

proof fn raise_all_step<K: Key + Ordered + Copy + Owned, V: Owned>(
  before: Node<K, V>,
  after: Node<K, V>,
  level: Level,
) {
  require identical(some(after.slot()), raised(some(before.slot()), level))
  require every key: K {
    if before.children.get(key) is some(child) {
      after.children.get(key) is some(grown) and is_raised(child, grown, [], level)
    } else {
      not after.children.has(key)
    }
  }

  claim is_raised(before, after, [], level)

  prove every path: Keys<K> {
    identical(after.at(path.list), raised(before.at(path.list), level))
  }
}

// A superset of `keys` that's below `level` starts with their first key, or with one of `branches`.
proof fn split_low_superset<K: Key + Ordered + Copy + Owned, V: Owned>(
  node: Node<K, V>,
  branches: [K],
  keys: [K],
  level: Level,
  path: [K],
) {
  require node.is_closed(), is_path(keys), keys.size > 0, path.size > 0
  require node.are_branches_below(branches, keys, level)
  claim if path[0] == keys[0] { has_all(path, keys) == has_all(path[1..], keys[1..]) }
  claim if branches.has(path[0]) {
    path[0] != keys[0] and has_all(path, keys) == has_all(path[1..], keys)
  }

  claim if node.at(path) is some(slot) and slot.level < level and has_all(path, keys) {
    path[0] == keys[0] or branches.has(path[0])
  }

  // Its first key and `keys` make one of its subsets, which is stored and is no higher.
  if node.at(path) is not none and has_all(path, keys) and path[0] != keys[0] {
    closed_at(node, path, [path[0]] + keys)
  }
}

proof fn raise_step<K: Key + Ordered + Copy + Owned, V: Owned>(
  before: Node<K, V>,
  after: Node<K, V>,
  keys: [K],
  branches: [K],
  level: Level,
) {
  require before.is_closed(), is_path(keys), keys.size > 0
  require before.are_branches_below(branches, keys, level)
  require identical(after.slot(), before.slot()), before.children.has(keys[0])
  require after.children.get(keys[0]) is some(child)
    and is_raised(before.children[keys[0]], child, keys[1..], level)

  require every key: K {
    if before.children.has(key) and branches.has(key) {
      after.children.get(key) is some(child) and is_raised(before.children[key], child, keys, level)
    } else {
      key == keys[0] or identical(after.children.get(key), before.children.get(key))
    }
  }

  claim is_raised(before, after, keys, level)

  prove every path: Keys<K> {
    identical(
      after.at(path.list),
      if has_all(path.list, keys) {
        raised(before.at(path.list), level)
      } else {
        before.at(path.list)
      },
    )
  } by {
    if path.list.size > 0 { split_low_superset(before, branches, keys, level, path.list) }
  }
}
