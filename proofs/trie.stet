// The lemmas behind the trie's claims.
part of trie

// Applies `is_closed` to two paths.
pub proof fn closed_at<K: Key + Ordered + Copy + Owned, V: Owned>(
  node: Node<K, V>,
  whole: [K],
  part: [K],
) {
  require node.is_closed()
  claim node.is_closed_at(whole, part)

  unfold node.is_closed()
  prove node.is_closed_at(Keys<K> { list: whole }.list, Keys<K> { list: part }.list)
}

// Applies `is_inserted` to one path.
pub proof fn inserted_at<K: Key + Ordered + Copy + Owned, V: Owned>(
  before: Node<K, V>,
  after: Node<K, V>,
  keys: [K],
  level: Level,
  path: [K],
) {
  require is_inserted(before, after, keys, level)
  claim identical(
    after.at(path),
    if is_part(path, keys) { some(lowered(before.at(path), level)) } else { before.at(path) },
  )

  unfold is_inserted(before, after, keys, level)
  prove identical(after.at(Keys<K> { list: path }.list), after.at(path))
}

// `child` is the node's child, or a new one if it has none. Its own level makes no difference.
spec fn stands_for_child<K: Key + Ordered + Copy + Owned, V: Owned>(
  child: Node<K, V>,
  node: Node<K, V>,
  key: K,
) -> Bool {
  if node.children.get(key) is some(real) {
    identical(child.children, real.children)
  } else {
    child.children.size == 0
  }
}

proof fn child_closed_at<K: Key + Ordered + Copy + Owned, V: Owned>(
  node: Node<K, V>,
  key: K,
  child: Node<K, V>,
  whole: [K],
  part: [K],
) {
  require node.is_closed()
  require stands_for_child(child, node, key)
  claim child.is_closed_at(whole, part)

  if whole.size > 0 and child.at(whole) is not none {
    closed_at(node, [key] + whole, [key] + part)
    prove ([key] + whole)[1..] == whole and ([key] + part)[1..] == part
    prove identical(node.at([key] + whole), child.at(whole))
    prove is_path([key] + whole)
    prove every i in 0..whole.size { ([key] + whole)[i + 1] == whole[i] and key < whole[i] }
    prove is_path(whole)
    if is_part(part, whole) {
      prove every each in part { key < each }
      prove is_part([key] + part, [key] + whole)
    }
  }
}

proof fn children_are_closed<K: Key + Ordered + Copy + Owned, V: Owned>(
  node: Node<K, V>,
  key: K,
  child: Node<K, V>,
) {
  require node.is_closed()
  require stands_for_child(child, node, key)
  claim child.is_closed()

  prove every whole: Keys<K> {
    every part: Keys<K> { child.is_closed_at(whole.list, part.list) }
  } by {
    child_closed_at(node, key, child, whole.list, part.list)
  }

  unfold child.is_closed()
}

proof fn already_inserted<K: Key + Ordered + Copy + Owned, V: Owned>(
  node: Node<K, V>,
  keys: [K],
  level: Level,
) {
  require node.is_closed()
  require keys.size == 0 or (node.at(keys) is some(slot) and slot.level <= level)
  claim is_inserted(node, node, keys, level)

  prove every path: Keys<K> {
    if is_part(path.list, keys) {
      identical(node.at(path.list), some(lowered(node.at(path.list), level)))
    }
  } by {
    prove keys.has(path.list[0])
    closed_at(node, keys, path.list)
  }

  unfold is_inserted(node, node, keys, level)
}

// A part of `keys` either starts with the first key, or does without it.
proof fn split_part<K: Exact + Ordered>(path: [K], keys: [K]) {
  require path.size > 0, keys.size > 0, is_path(keys)
  claim if path[0] == keys[0] {
    not is_part(path, keys[1..])
      and is_part(path, keys) == (path.size == 1 or is_part(path[1..], keys[1..]))
  } else {
    is_part(path, keys) == is_part(path, keys[1..])
  }

  prove every key in keys[1..] { keys[0] < key }
  prove every key in keys { key == keys[0] or keys[1..].has(key) }

  if is_part(path, keys) {
    prove keys.has(path[0])
    prove every key in path[1..] { keys[0] < key and path.has(key) }
    prove has_all(keys[1..], path[1..])
  }

  if path[0] == keys[0] and is_part(path[1..], keys[1..]) {
    prove every i in 1..path.size { path[1..][i - 1] == path[i] and keys[1..].has(path[i]) }
    prove is_path(path)
  }
}

// The subsets without the first key make `middle`. Those with it are then added under `child`.
proof fn insert_step<K: Key + Ordered + Copy + Owned, V: Owned>(
  before: Node<K, V>,
  middle: Node<K, V>,
  child: Node<K, V>,
  after: Node<K, V>,
  keys: [K],
  level: Level,
) {
  require keys.size > 0, is_path(keys), is_inserted(before, middle, keys[1..], level)
  require stands_for_child(child, before, keys[0])
  require identical(child.slot(), lowered(before.at([keys[0]]), level))
  require after.children.get(keys[0]) is some(grown) and is_inserted(child, grown, keys[1..], level)
  require identical(after.slot(), middle.slot())
  require every key: K {
    key == keys[0] or identical(after.children.get(key), middle.children.get(key))
  }

  claim is_inserted(before, after, keys, level)

  prove every path: Keys<K> {
    identical(
      after.at(path.list),
      if is_part(path.list, keys) {
        some(lowered(before.at(path.list), level))
      } else {
        before.at(path.list)
      },
    )
  } by {
    inserted_at(before, middle, keys[1..], level, path.list)
    if path.list.size > 0 {
      split_part(path.list, keys)
      if path.list[0] == keys[0] {
        inserted_at(child, after.children[keys[0]], keys[1..], level, path.list[1..])
        prove if path.list.size > 1 { identical(child.at(path.list[1..]), before.at(path.list)) }
        prove if path.list.size == 1 { path.list == [keys[0]] }
      } else {
        prove identical(after.at(path.list), middle.at(path.list))
      }
    }
  }

  unfold is_inserted(before, after, keys, level)
}

proof fn none_missing<K: Key + Ordered + Copy + Owned, V: Owned>(node: Node<K, V>, keys: [K]) {
  require node.is_closed(), node.at(keys) is not none
  decreases keys.size
  claim node.missing(keys) == 0

  if keys.size > 0 {
    closed_at(node, keys, keys[1..])
    prove keys.size == 1 or is_part(keys[1..], keys)
    none_missing(node, keys[1..])
    children_are_closed(node, keys[0], node.children[keys[0]])
    none_missing(node.children[keys[0]], keys[1..])
  }
}

proof fn missing_under_child<K: Key + Ordered + Copy + Owned, V: Owned>(
  node: Node<K, V>,
  key: K,
  child: Node<K, V>,
  keys: [K],
) {
  require stands_for_child(child, node, key)
  decreases keys.size
  claim child.missing(keys)
    == if node.children.get(key) is some(real) { real.missing(keys) } else { (1 << keys.size) - 1 }

  if keys.size > 0 { missing_under_child(node, key, child, keys[1..]) }
}

// Applies `is_pruned` to one path.
pub proof fn pruned_at<K: Key + Ordered + Copy + Owned, V: Owned>(
  before: Node<K, V>,
  after: Node<K, V>,
  keys: [K],
  path: [K],
) {
  require is_pruned(before, after, keys)
  claim identical(after.at(path), if has_all(path, keys) { none } else { before.at(path) })

  unfold is_pruned(before, after, keys)
  prove identical(after.at(Keys<K> { list: path }.list), after.at(path))
}

pub proof fn pair_at<K: Key + Ordered + Copy + Owned, V: Owned>(node: Node<K, V>, low: K, high: K) {
  claim node.has_pair(low, high) == (node.at([low, high]) is not none)

  unfold node.at([low, high]) 3
}

proof fn child_is_sound<K: Key + Ordered + Copy + Owned, V: Owned>(
  node: Node<K, V>,
  key: K,
  pairs: Pairs<K>,
) {
  require node.is_closed(), node.is_indexed(pairs), node.children.has(key)
  claim node.children[key].is_closed() and node.children[key].is_indexed(pairs)

  child = node.children[key]
  children_are_closed(node, key, child)
  prove every low: K {
    every high: K {
      if child.has_pair(low, high) { pairs.has(low, high) }
    }
  } by {
    pair_at(child, low, high)
    pair_at(node, low, high)
    prove [key, low, high][1..] == [low, high]
    closed_at(child, [low, high], [])
    closed_at(node, [key, low, high], [low, high])
  }
}

proof fn already_pruned<K: Key + Ordered + Copy + Owned, V: Owned>(node: Node<K, V>, keys: [K]) {
  require node.is_closed(), is_path(keys), node.at(keys) is none
  claim is_pruned(node, node, keys)

  prove every path: Keys<K> {
    if has_all(path.list, keys) { node.at(path.list) is none }
  } by {
    closed_at(node, path.list, keys)
  }

  unfold is_pruned(node, node, keys)
}

// A stored superset of `keys` starts with their first key, or with one that's paired below it.
proof fn split_superset<K: Key + Ordered + Copy + Owned, V: Owned>(
  node: Node<K, V>,
  pairs: Pairs<K>,
  keys: [K],
  path: [K],
) {
  require node.is_closed(), node.is_indexed(pairs), is_path(keys), keys.size > 0, path.size > 0
  claim if path[0] == keys[0] { has_all(path, keys) == has_all(path[1..], keys[1..]) }
  claim if pairs.has(path[0], keys[0]) {
    path[0] != keys[0] and has_all(path, keys) == has_all(path[1..], keys)
  }

  claim if node.at(path) is not none and has_all(path, keys) {
    path[0] == keys[0] or pairs.has(path[0], keys[0])
  }

  prove every key in keys[1..] { keys[0] < key }
  prove every key in keys { key == keys[0] or keys[1..].has(key) }
  prove every key in path { key == path[0] or path[1..].has(key) }

  closed_at(node, path, [path[0], keys[0]])
  pair_at(node, path[0], keys[0])
  if node.at(path) is not none and has_all(path, keys) and path[0] != keys[0] {
    prove path.has(keys[0])
    prove is_part([path[0], keys[0]], path)
  }
}

proof fn prune_step<K: Key + Ordered + Copy + Owned, V: Owned>(
  before: Node<K, V>,
  after: Node<K, V>,
  keys: [K],
  pairs: Pairs<K>,
) {
  require before.is_closed(), before.is_indexed(pairs), is_path(keys), keys.size > 0
  require identical(after.slot(), before.slot()), before.children.has(keys[0])
  require if keys.size == 1 {
    not after.children.has(keys[0])
  } else {
    after.children.get(keys[0]) is some(child)
      and is_pruned(before.children[keys[0]], child, keys[1..])
  }

  require every key: K {
    if before.children.has(key) and pairs.has(key, keys[0]) {
      after.children.get(key) is some(child) and is_pruned(before.children[key], child, keys)
    } else {
      key == keys[0] or identical(after.children.get(key), before.children.get(key))
    }
  }

  claim is_pruned(before, after, keys)

  prove every path: Keys<K> {
    identical(
      after.at(path.list),
      if has_all(path.list, keys) { none } else { before.at(path.list) },
    )
  } by {
    prove keys.has(keys[0])
    if path.list.size > 0 {
      key = path.list[0]
      split_superset(before, pairs, keys, path.list)
      if key == keys[0] and keys.size > 1 {
        pruned_at(before.children[key], after.children[key], keys[1..], path.list[1..])
      } else if before.children.has(key) and pairs.has(key, keys[0]) {
        pruned_at(before.children[key], after.children[key], keys, path.list[1..])
      }
    }
  }

  unfold is_pruned(before, after, keys)
}

// Each kind of change leaves a closed trie closed.

pub proof fn insert_keeps_closed<K: Key + Ordered + Copy + Owned, V: Owned>(
  before: Node<K, V>,
  after: Node<K, V>,
  keys: [K],
  level: Level,
) {
  require before.is_closed(), is_inserted(before, after, keys, level)
  claim after.is_closed()

  prove every whole: Keys<K> {
    every part: Keys<K> { after.is_closed_at(whole.list, part.list) }
  } by {
    closed_at(before, whole.list, part.list)
    inserted_at(before, after, keys, level, whole.list)
    inserted_at(before, after, keys, level, part.list)
    prove if is_part(part.list, whole.list) and is_part(whole.list, keys) {
      is_part(part.list, keys)
    }
  }

  unfold after.is_closed()
}

pub proof fn prune_keeps_closed<K: Key + Ordered + Copy + Owned, V: Owned>(
  before: Node<K, V>,
  after: Node<K, V>,
  keys: [K],
) {
  require before.is_closed(), is_pruned(before, after, keys)
  claim after.is_closed()

  prove every whole: Keys<K> {
    every part: Keys<K> { after.is_closed_at(whole.list, part.list) }
  } by {
    closed_at(before, whole.list, part.list)
    pruned_at(before, after, keys, whole.list)
    pruned_at(before, after, keys, part.list)
    prove if is_part(part.list, whole.list) and has_all(part.list, keys) {
      has_all(whole.list, keys)
    }
  }

  unfold after.is_closed()
}

pub proof fn cut_keeps_closed<K: Key + Ordered + Copy + Owned, V: Owned>(
  before: Node<K, V>,
  after: Node<K, V>,
  level: Level,
) {
  require before.is_closed(), is_cut(before, after, level)
  claim after.is_closed()

  prove every whole: Keys<K> {
    every part: Keys<K> { after.is_closed_at(whole.list, part.list) }
  } by {
    closed_at(before, whole.list, part.list)
    cut_at(before, after, level, whole.list)
    cut_at(before, after, level, part.list)
    prove if part.list.size > 0 and has_all(whole.list, part.list) { whole.list.has(part.list[0]) }
  }

  unfold after.is_closed()
}

pub proof fn new_value_keeps_closed<K: Key + Ordered + Copy + Owned, V: Owned>(
  before: Node<K, V>,
  after: Node<K, V>,
  path: [K],
  value: V?,
) {
  require before.is_closed(), is_revalued(before, after, path, value)
  claim after.is_closed()

  prove every whole: Keys<K> {
    every part: Keys<K> { after.is_closed_at(whole.list, part.list) }
  } by {
    closed_at(before, whole.list, part.list)
  }

  unfold after.is_closed()
}

// In a closed trie, a path's own level decides whether a cut keeps it.
pub proof fn cut_at<K: Key + Ordered + Copy + Owned, V: Owned>(
  before: Node<K, V>,
  after: Node<K, V>,
  level: Level,
  path: [K],
) {
  require before.is_closed(), is_cut(before, after, level)
  claim identical(
    after.at(path),
    if path.size > 0 and before.at(path) is some(slot) and slot.level > level {
      none
    } else {
      before.at(path)
    },
  )

  low_path(before, level, path)
  prove identical(after.at(Keys<K> { list: path }.list), after.at(path))
}

proof fn low_path<K: Key + Ordered + Copy + Owned, V: Owned>(
  node: Node<K, V>,
  level: Level,
  path: [K],
) {
  require node.is_closed()
  decreases path.size
  claim node.is_low(path, level)
    == (path.size == 0 or (node.at(path) is some(slot) and slot.level <= level))

  if path.size > 0 and node.children.get(path[0]) is some(child) {
    children_are_closed(node, path[0], child)
    low_path(child, level, path[1..])
    closed_at(node, path, [path[0]])
    prove is_part([path[0]], path)
    prove identical(node.at([path[0]]), some(child.slot()))
  }
}

pub proof fn empty_is_closed<K: Key + Ordered + Copy + Owned, V: Owned>(node: Node<K, V>) {
  require node.size == 0
  claim node.is_closed()
  claim every path: Keys<K> { path.list.size == 0 or node.at(path.list) is none }

  prove node.children.size == 0

  unfold node.is_closed()
}

// Each kind of change leaves the index with all the pairs that it needs.

pub proof fn pairs_after_insert<K: Key + Ordered + Copy + Owned, V: Owned>(
  before: Node<K, V>,
  after: Node<K, V>,
  keys: [K],
  level: Level,
) {
  require is_inserted(before, after, keys, level)
  claim every low: K {
    every high: K {
      if after.has_pair(low, high) {
        before.has_pair(low, high) or (low < high and keys.has(low) and keys.has(high))
      }
    }
  } by {
    pair_at(before, low, high)
    pair_at(after, low, high)
    inserted_at(before, after, keys, level, [low, high])
    prove [low, high][0] == low and [low, high][1] == high
  }
}

pub proof fn pairs_after_prune<K: Key + Ordered + Copy + Owned, V: Owned>(
  before: Node<K, V>,
  after: Node<K, V>,
  keys: [K],
) {
  require is_pruned(before, after, keys)
  claim every low: K {
    every high: K {
      if after.has_pair(low, high) {
        before.has_pair(low, high) and any key in keys { key != low and key != high }
      }
    }
  } by {
    pair_at(before, low, high)
    pair_at(after, low, high)
    pruned_at(before, after, keys, [low, high])
  }
}

pub proof fn pairs_after_new_value<K: Key + Ordered + Copy + Owned, V: Owned>(
  before: Node<K, V>,
  after: Node<K, V>,
  path: [K],
  value: V?,
) {
  require is_revalued(before, after, path, value)
  claim every low: K {
    every high: K {
      if after.has_pair(low, high) { before.has_pair(low, high) }
    }
  } by {
    pair_at(before, low, high)
    pair_at(after, low, high)
    prove (after.at(Keys<K> { list: [low, high] }.list) is none) == (before.at([low, high]) is none)
  }
}

// A child holds those of its parent's sets that go through it.
proof fn held_by_child<K: Key + Ordered + Copy + Owned, V: Owned>(
  node: Node<K, V>,
  path: [K],
  key: K,
) {
  require node.children.has(key)
  claim every set: Simplex<K> {
    node.children[key].holds(path + [key], set)
      == (node.holds(path, set) and set.keys.size > path.size and set.keys[path.size] == key)
  } by {
    if set.keys.size > path.size {
      prove set.keys[..path.size + 1] == set.keys[..path.size] + [set.keys[path.size]]
      prove (path + [key]).is_prefix_of(set.keys)
        == (path.is_prefix_of(set.keys) and set.keys[path.size] == key)
      prove set.keys[path.size..][1..] == set.keys[path.size + 1..]
    }
  }
}

proof fn superset_held_by_child<K: Key + Ordered + Copy + Owned, V: Owned>(
  node: Node<K, V>,
  pairs: Pairs<K>,
  keys: [K],
  path: [K],
  key: K,
) {
  require node.is_closed(),
    node.is_indexed(pairs),
    is_path(keys),
    keys.size > 0,
    node.children.has(key)
  require key == keys[0] or pairs.has(key, keys[0])
  claim every set: Simplex<K> {
    node.children[key].holds_superset(
      path + [key],
      set,
      if key == keys[0] { keys[1..] } else { keys },
    )
      == (node.holds_superset(path, set, keys)
        and set.keys.size > path.size
        and set.keys[path.size] == key)
  } by {
    held_by_child(node, path, key)
    if set.keys.size > path.size {
      split_superset(node, pairs, keys, set.keys[path.size..])
      prove set.keys[path.size..][1..] == set.keys[path.size + 1..]
    }
  }

  claim every set: Simplex<K> {
    if node.holds_superset(path, set, keys) {
      set.keys.size > path.size
        and node.children.has(set.keys[path.size])
        and (set.keys[path.size] == keys[0] or pairs.has(set.keys[path.size], keys[0]))
    }
  } by {
    prove set.keys[path.size..].has(keys[0])
    split_superset(node, pairs, keys, set.keys[path.size..])
  }
}
