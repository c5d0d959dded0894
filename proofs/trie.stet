// The lemmas behind the trie's claims.
part of trie

// Applies `is_closed` to two paths.
pub proof fn closed_at<K: Key + Ordered + Copy + Owned, V: Owned>(
  node: Node<K, V>,
  whole: [K],
  part: [K],
) {
  require node.is_closed()
  claim node.is_closed_at(whole, part)
}

// Applies `is_inserted` to one path.
pub proof fn inserted_at<K: Key + Ordered + Copy + Owned, V: Owned>(
  before: Node<K, V>,
  after: Node<K, V>,
  keys: [K],
  level: Level,
  path: [K],
) {
  require is_inserted(before, after, keys, level)
  claim identical(
    after.at(path),
    if is_part(path, keys) { some(lowered(before.at(path), level)) } else { before.at(path) },
  )
}

// `child` is the node's child, or a new one if it has none. Its own level makes no difference.
spec fn stands_for_child<K: Key + Ordered + Copy + Owned, V: Owned>(
  child: Node<K, V>,
  node: Node<K, V>,
  key: K,
) -> Bool {
  if node.children.get(key) is some(real) {
    identical(child.children, real.children)
  } else {
    child.children.size == 0
  }
}

proof fn child_closed_at<K: Key + Ordered + Copy + Owned, V: Owned>(
  node: Node<K, V>,
  key: K,
  child: Node<K, V>,
  whole: [K],
  part: [K],
) {
  require node.is_closed()
  require stands_for_child(child, node, key)
  claim child.is_closed_at(whole, part)

  if whole.size > 0 and child.at(whole) is not none { closed_at(node, [key] + whole, [key] + part) }
}

proof fn children_are_closed<K: Key + Ordered + Copy + Owned, V: Owned>(
  node: Node<K, V>,
  key: K,
  child: Node<K, V>,
) {
  require node.is_closed()
  require stands_for_child(child, node, key)
  claim child.is_closed()

  prove every whole: Keys<K> {
    every part: Keys<K> { child.is_closed_at(whole.list, part.list) }
  } by {
    child_closed_at(node, key, child, whole.list, part.list)
  }
}

// A part of `keys` either starts with the first key, or does without it.
proof fn split_part<K: Exact + Ordered>(path: [K], keys: [K]) {
  require path.size > 0, keys.size > 0, is_path(keys)
  claim if path[0] == keys[0] {
    not is_part(path, keys[1..])
      and is_part(path, keys) == (path.size == 1 or is_part(path[1..], keys[1..]))
  } else {
    is_part(path, keys) == is_part(path, keys[1..])
  }
}

// The subsets without the first key make `middle`. Those with it are then added under `child`.
proof fn insert_step<K: Key + Ordered + Copy + Owned, V: Owned>(
  before: Node<K, V>,
  middle: Node<K, V>,
  child: Node<K, V>,
  after: Node<K, V>,
  keys: [K],
  level: Level,
) {
  require keys.size > 0, is_path(keys), is_inserted(before, middle, keys[1..], level)
  require stands_for_child(child, before, keys[0])
  require identical(child.slot(), lowered(before.at([keys[0]]), level))
  require after.children.get(keys[0]) is some(grown) and is_inserted(child, grown, keys[1..], level)
  require identical(after.slot(), middle.slot())
  require every key: K {
    key == keys[0] or identical(after.children.get(key), middle.children.get(key))
  }

  claim is_inserted(before, after, keys, level)

  prove every path: Keys<K> {
    identical(
      after.at(path.list),
      if is_part(path.list, keys) {
        some(lowered(before.at(path.list), level))
      } else {
        before.at(path.list)
      },
    )
  } by {
    if path.list.size > 0 {
      split_part(path.list, keys)
      if path.list[0] == keys[0] {
        inserted_at(child, after.children[keys[0]], keys[1..], level, path.list[1..])
      }
    }
  }
}

pub proof fn none_missing<K: Key + Ordered + Copy + Owned, V: Owned>(node: Node<K, V>, keys: [K]) {
  require node.is_closed(), node.at(keys) is not none
  decreases keys.size
  claim node.missing(keys) == 0

  if keys.size > 0 {
    none_missing(node, keys[1..])
    children_are_closed(node, keys[0], node.children[keys[0]])
    none_missing(node.children[keys[0]], keys[1..])
  }
}

proof fn missing_under_child<K: Key + Ordered + Copy + Owned, V: Owned>(
  node: Node<K, V>,
  key: K,
  child: Node<K, V>,
  keys: [K],
) {
  require stands_for_child(child, node, key)
  decreases keys.size
  claim child.missing(keys)
    == if node.children.get(key) is some(real) { real.missing(keys) } else { (1 << keys.size) - 1 }

  if keys.size > 0 { missing_under_child(node, key, child, keys[1..]) }
}

proof fn pair_at<K: Key + Ordered + Copy + Owned, V: Owned>(node: Node<K, V>, low: K, high: K) {
  claim node.has_pair(low, high) == (node.at([low, high]) is not none)
}

proof fn child_is_sound<K: Key + Ordered + Copy + Owned, V: Owned>(
  node: Node<K, V>,
  key: K,
  pairs: Pairs<K>,
  crowd: Crowd<K>,
  path: [K],
) {
  require node.is_searchable(pairs, crowd, path), node.children.has(key)
  claim node.children[key].is_searchable(pairs, crowd, path + [key])

  child = node.children[key]
  children_are_closed(node, key, child)
  prove every low: K {
    every high: K {
      if child.has_pair(low, high) { pairs.has(low, high) }
    }
  } by {
    closed_at(node, [key, low, high], [low, high])
  }

  prove every rest: Keys<K> {
    if child.at(rest.list) is not none { crowd.knows(path + [key] + rest.list) }
  } by {
    known_at(node, crowd, path, [key] + rest.list)
  }
}

// Applies `is_known` to one path.
pub proof fn known_at<K: Key + Ordered + Copy + Owned, V: Owned>(
  node: Node<K, V>,
  crowd: Crowd<K>,
  path: [K],
  rest: [K],
) {
  require node.is_known(crowd, path)
  claim if node.at(rest) is not none { crowd.knows(path + rest) }
}

// A change that adds no set needs nothing of the index of crowded sets.
pub proof fn stays_known<K: Key + Ordered + Copy + Owned, V: Owned>(
  before: Node<K, V>,
  after: Node<K, V>,
  crowd: Crowd<K>,
) {
  require before.is_known(crowd, [])
  require every path: Keys<K> {
    if after.at(path.list) is not none { before.at(path.list) is not none }
  }

  claim after.is_known(crowd, [])
}

// Both indexes have each key that can be put in front of `keys`.
proof fn branch_is_indexed<K: Key + Ordered + Copy + Owned, V: Owned>(
  node: Node<K, V>,
  pairs: Pairs<K>,
  crowd: Crowd<K>,
  path: [K],
  keys: [K],
  key: K,
) {
  require node.is_searchable(pairs, crowd, path), keys.size > 0, node.at([key] + keys) is not none
  claim node.children.has(key) and key < keys[0] and pairs.has_each(key, keys)
  claim if crowd.is_tracked(path + keys) { crowd.allows(path + keys, path.size, key) }

  rest = [key] + keys
  prove every high in keys { pairs.has(key, high) } by { closed_at(node, rest, [key, high]) }
  known_at(node, crowd, path, rest)
}

proof fn indexes_have_branches<K: Key + Ordered + Copy + Owned, V: Owned>(
  node: Node<K, V>,
  pairs: Pairs<K>,
  crowd: Crowd<K>,
  path: [K],
  keys: [K],
  found: [K],
) {
  require node.is_searchable(pairs, crowd, path),
    keys.size > 0,
    every key in found { key < keys[0] }
  require every key: K {
    if node.children.has(key) and pairs.has_each(key, keys) {
      found.has(key)
        or (crowd.is_tracked(path + keys) and not crowd.allows(path + keys, path.size, key))
    }
  }

  claim node.are_branches(found, keys)

  prove every key: K {
    if node.at([key] + keys) is not none { found.has(key) }
  } by {
    if node.at([key] + keys) is not none { branch_is_indexed(node, pairs, crowd, path, keys, key) }
  }
}

proof fn already_pruned<K: Key + Ordered + Copy + Owned, V: Owned>(node: Node<K, V>, keys: [K]) {
  require node.is_closed(), is_path(keys), node.at(keys) is none
  claim is_pruned(node, node, keys)
}

// A stored superset of `keys` starts with their first key, or with one that's paired below each.
proof fn split_superset<K: Key + Ordered + Copy + Owned, V: Owned>(
  node: Node<K, V>,
  branches: [K],
  keys: [K],
  path: [K],
) {
  require node.is_closed(),
    node.are_branches(branches, keys),
    is_path(keys),
    keys.size > 0,
    path.size > 0
  claim if path[0] == keys[0] { has_all(path, keys) == has_all(path[1..], keys[1..]) }
  claim if branches.has(path[0]) {
    path[0] != keys[0] and has_all(path, keys) == has_all(path[1..], keys)
  }

  claim if node.at(path) is not none and has_all(path, keys) {
    path[0] == keys[0] or branches.has(path[0])
  }

  if node.at(path) is not none and has_all(path, keys) and path[0] != keys[0] {
    closed_at(node, path, [path[0]] + keys)
  }
}

proof fn prune_step<K: Key + Ordered + Copy + Owned, V: Owned>(
  before: Node<K, V>,
  after: Node<K, V>,
  keys: [K],
  branches: [K],
) {
  require before.is_closed(), before.are_branches(branches, keys), is_path(keys), keys.size > 0
  require identical(after.slot(), before.slot()), before.children.has(keys[0])
  require if keys.size == 1 {
    not after.children.has(keys[0])
  } else {
    after.children.get(keys[0]) is some(child)
      and is_pruned(before.children[keys[0]], child, keys[1..])
  }

  require every key: K {
    if before.children.has(key) and branches.has(key) {
      after.children.get(key) is some(child) and is_pruned(before.children[key], child, keys)
    } else {
      key == keys[0] or identical(after.children.get(key), before.children.get(key))
    }
  }

  claim is_pruned(before, after, keys)

  prove every path: Keys<K> {
    identical(
      after.at(path.list),
      if has_all(path.list, keys) { none } else { before.at(path.list) },
    )
  } by {
    if path.list.size > 0 { split_superset(before, branches, keys, path.list) }
  }
}

// Applies `is_raised` to one path.
pub proof fn raised_at<K: Key + Ordered + Copy + Owned, V: Owned>(
  before: Node<K, V>,
  after: Node<K, V>,
  keys: [K],
  level: Level,
  path: [K],
) {
  require is_raised(before, after, keys, level)
  claim identical(
    after.at(path),
    if has_all(path, keys) { raised(before.at(path), level) } else { before.at(path) },
  )
}

proof fn already_raised<K: Key + Ordered + Copy + Owned, V: Owned>(
  node: Node<K, V>,
  keys: [K],
  level: Level,
) {
  require node.is_closed(), is_path(keys), keys.size > 0
  require if node.at(keys) is some(slot) { level <= slot.level }
  claim is_raised(node, node, keys, level)
}

// No node under a child is lower than it.
proof fn high_child_is_raised<K: Key + Ordered + Copy + Owned, V: Owned>(
  node: Node<K, V>,
  key: K,
  level: Level,
) {
  require node.is_closed(), node.children.has(key), level <= node.children[key].level
  claim is_raised(node.children[key], node.children[key], [], level)

  prove every path: Keys<K> {
    if node.children[key].at(path.list) is some(slot) { level <= slot.level }
  } by {
    closed_at(node, [key] + path.list, [key])
  }
}

proof fn raise_all_step<K: Key + Ordered + Copy + Owned, V: Owned>(
  before: Node<K, V>,
  after: Node<K, V>,
  level: Level,
) {
  require identical(some(after.slot()), raised(some(before.slot()), level))
  require every key: K {
    if before.children.get(key) is some(child) {
      after.children.get(key) is some(grown) and is_raised(child, grown, [], level)
    } else {
      not after.children.has(key)
    }
  }

  claim is_raised(before, after, [], level)

  prove every path: Keys<K> {
    identical(after.at(path.list), raised(before.at(path.list), level))
  }
}

proof fn raise_step<K: Key + Ordered + Copy + Owned, V: Owned>(
  before: Node<K, V>,
  after: Node<K, V>,
  keys: [K],
  branches: [K],
  level: Level,
) {
  require before.is_closed(), before.are_branches(branches, keys), is_path(keys), keys.size > 0
  require identical(after.slot(), before.slot()), before.children.has(keys[0])
  require after.children.get(keys[0]) is some(child)
    and is_raised(before.children[keys[0]], child, keys[1..], level)

  require every key: K {
    if before.children.has(key) and branches.has(key) {
      after.children.get(key) is some(child) and is_raised(before.children[key], child, keys, level)
    } else {
      key == keys[0] or identical(after.children.get(key), before.children.get(key))
    }
  }

  claim is_raised(before, after, keys, level)

  prove every path: Keys<K> {
    identical(
      after.at(path.list),
      if has_all(path.list, keys) {
        raised(before.at(path.list), level)
      } else {
        before.at(path.list)
      },
    )
  } by {
    if path.list.size > 0 { split_superset(before, branches, keys, path.list) }
  }
}

// These changes leave a closed trie closed.

pub proof fn insert_keeps_closed<K: Key + Ordered + Copy + Owned, V: Owned>(
  before: Node<K, V>,
  after: Node<K, V>,
  keys: [K],
  level: Level,
) {
  require before.is_closed(), is_inserted(before, after, keys, level)
  claim after.is_closed()
}

pub proof fn prune_keeps_closed<K: Key + Ordered + Copy + Owned, V: Owned>(
  before: Node<K, V>,
  after: Node<K, V>,
  keys: [K],
) {
  require before.is_closed(), is_pruned(before, after, keys)
  claim after.is_closed()
}

pub proof fn raise_keeps_closed<K: Key + Ordered + Copy + Owned, V: Owned>(
  before: Node<K, V>,
  after: Node<K, V>,
  keys: [K],
  level: Level,
) {
  require before.is_closed(), is_raised(before, after, keys, level)
  claim after.is_closed()
}

pub proof fn new_value_keeps_closed<K: Key + Ordered + Copy + Owned, V: Owned>(
  before: Node<K, V>,
  after: Node<K, V>,
  path: [K],
  value: V?,
) {
  require before.is_closed(), is_revalued(before, after, path, value)
  claim after.is_closed()
}

spec fn is_child_cut<K: Key + Ordered + Copy + Owned, V: Owned>(
  before: Node<K, V>?,
  after: Node<K, V>?,
  level: Level,
) -> Bool {
  if before is some(child) and child.level <= level {
    after is some(kept) and is_cut(child, kept, level)
  } else {
    after is none
  }
}

proof fn cut_step<K: Key + Ordered + Copy + Owned, V: Owned>(
  before: Node<K, V>,
  after: Node<K, V>,
  level: Level,
) {
  require identical(after.slot(), before.slot())
  require every key: K {
    is_child_cut(before.children.get(key), after.children.get(key), level)
  }

  claim is_cut(before, after, level)
}

// In a closed trie, a path's own level decides whether a cut keeps it.
pub proof fn cut_at<K: Key + Ordered + Copy + Owned, V: Owned>(
  before: Node<K, V>,
  after: Node<K, V>,
  level: Level,
  path: [K],
) {
  require before.is_closed(), is_cut(before, after, level)
  claim identical(
    after.at(path),
    if path.size > 0 and before.at(path) is some(slot) and slot.level > level {
      none
    } else {
      before.at(path)
    },
  )

  low_path(before, level, path)
}

proof fn low_path<K: Key + Ordered + Copy + Owned, V: Owned>(
  node: Node<K, V>,
  level: Level,
  path: [K],
) {
  require node.is_closed()
  decreases path.size
  claim node.is_low(path, level)
    == (path.size == 0 or (node.at(path) is some(slot) and slot.level <= level))

  if path.size > 0 and node.children.get(path[0]) is some(child) {
    children_are_closed(node, path[0], child)
    low_path(child, level, path[1..])
    closed_at(node, path, [path[0]])
  }
}

// What each change does to the pairs, which the index has to follow.

pub proof fn pairs_after_insert<K: Key + Ordered + Copy + Owned, V: Owned>(
  before: Node<K, V>,
  after: Node<K, V>,
  keys: [K],
  level: Level,
) {
  require is_inserted(before, after, keys, level)
  claim every low: K {
    every high: K {
      if after.has_pair(low, high) {
        before.has_pair(low, high) or (low < high and keys.has(low) and keys.has(high))
      }
    }
  } by {
    pair_at(before, low, high)
  }
}

pub proof fn pairs_after_prune<K: Key + Ordered + Copy + Owned, V: Owned>(
  before: Node<K, V>,
  after: Node<K, V>,
  keys: [K],
) {
  require is_pruned(before, after, keys)
  claim every low: K {
    every high: K {
      if after.has_pair(low, high) {
        before.has_pair(low, high) and any key in keys { key != low and key != high }
      }
    }
  } by {
    pair_at(before, low, high)
  }
}

pub proof fn pairs_after_raise<K: Key + Ordered + Copy + Owned, V: Owned>(
  before: Node<K, V>,
  after: Node<K, V>,
  keys: [K],
  level: Level,
) {
  require is_raised(before, after, keys, level)
  claim every low: K {
    every high: K {
      if after.has_pair(low, high) { before.has_pair(low, high) }
    }
  } by {
    pair_at(before, low, high)
  }
}

pub proof fn pairs_after_new_value<K: Key + Ordered + Copy + Owned, V: Owned>(
  before: Node<K, V>,
  after: Node<K, V>,
  path: [K],
  value: V?,
) {
  require is_revalued(before, after, path, value)
  claim every low: K {
    every high: K {
      if after.has_pair(low, high) { before.has_pair(low, high) }
    }
  } by {
    pair_at(before, low, high)
  }
}

// A child holds those of its parent's sets that go through it.
proof fn held_by_child<K: Key + Ordered + Copy + Owned, V: Owned>(
  node: Node<K, V>,
  path: [K],
  key: K,
) {
  require node.children.has(key)
  claim every set: Simplex<K> {
    node.children[key].holds(path + [key], set)
      == (node.holds(path, set) and set.keys.size > path.size and set.keys[path.size] == key)
  }
}

proof fn superset_held_by_child<K: Key + Ordered + Copy + Owned, V: Owned>(
  node: Node<K, V>,
  branches: [K],
  keys: [K],
  path: [K],
  key: K,
) {
  require node.is_closed(),
    node.are_branches(branches, keys),
    is_path(keys),
    keys.size > 0,
    node.children.has(key)
  require key == keys[0] or branches.has(key)
  claim every set: Simplex<K> {
    node.children[key].holds_superset(
      path + [key],
      set,
      if key == keys[0] { keys[1..] } else { keys },
    )
      == (node.holds_superset(path, set, keys)
        and set.keys.size > path.size
        and set.keys[path.size] == key)
  } by {
    if set.keys.size > path.size { split_superset(node, branches, keys, set.keys[path.size..]) }
  }

  claim every set: Simplex<K> {
    if node.holds_superset(path, set, keys) {
      set.keys.size > path.size
        and node.children.has(set.keys[path.size])
        and (set.keys[path.size] == keys[0] or branches.has(set.keys[path.size]))
    }
  }
}

// How many nodes are in the branches that start with one of `keys`.
spec fn Node.size_among(self, keys: [K]) -> Int {
  @children.entry_list().sum(entry => if keys.has(entry.key) { 1 + entry.value.size } else { 0 })
}

proof fn size_among_step<K: Key + Ordered + Copy + Owned, V: Owned>(node: Node<K, V>, keys: [K]) {
  require keys.size > 0, is_path(keys), node.children.has(keys[0])
  claim node.size_among(keys) == node.size_among(keys[1..]) + 1 + node.children[keys[0]].size

  entries = node.children.entry_list()
  if entries.find_where(entry => entry.key == keys[0]) is some(at) {
    sum_differs_at(
      entries,
      at,
      entry => if keys.has(entry.key) { 1 + entry.value.size } else { 0 },
      entry => if keys[1..].has(entry.key) { 1 + entry.value.size } else { 0 },
    )
  }
}

proof fn subsets_take_room<K: Key + Ordered + Copy + Owned, V: Owned>(node: Node<K, V>, path: [K]) {
  require node.is_closed(), node.at(path) is not none
  decreases path.size
  claim (1 << path.size) - 1 <= node.size_among(path) <= node.size

  if path.size > 0 {
    closed_at(node, path, path[1..])
    subsets_take_room(node, path[1..])
    children_are_closed(node, path[0], node.children[path[0]])
    subsets_take_room(node.children[path[0]], path[1..])
    size_among_step(node, path)
  }
}

pub proof fn paths_are_short<K: Key + Ordered + Copy + Owned, V: Owned>(
  node: Node<K, V>,
  path: [K],
) {
  require node.is_closed()
  claim if node.at(path) is not none { is_path(path) and path.size <= 56 }

  if node.at(path) is not none { subsets_take_room(node, path) }
}

// The lemmas from here on are about leaves, where the maximal and largest sets are found.

pub proof fn key_after_leads_on<K: Key + Ordered + Copy + Owned, V: Owned>(
  node: Node<K, V>,
  path: [K],
) {
  decreases path.size
  claim if node.key_after(path) is some(key) { node.at(path + [key]) is not none }

  if path.size > 0 and node.children.get(path[0]) is some(child) {
    key_after_leads_on(child, path[1..])
  }
}

pub proof fn leaf_is_an_end<K: Key + Ordered + Copy + Owned, V: Owned>(
  node: Node<K, V>,
  path: [K],
  key: K,
) {
  require node.key_after(path) is none
  decreases path.size
  claim node.at(path + [key]) is none

  if path.size > 0 and node.children.get(path[0]) is some(child) {
    leaf_is_an_end(child, path[1..], key)
  }
}

// A key that leads on from a path leads on from each part of it.
pub proof fn superset_is_leaf<K: Key + Ordered + Copy + Owned, V: Owned>(
  node: Node<K, V>,
  leaf: [K],
  whole: [K],
) {
  require node.is_closed(), is_part(leaf, whole), node.key_after(leaf) is none
  claim node.key_after(whole) is none

  key_after_leads_on(node, whole)
  if node.key_after(whole) is some(key) {
    leaf_is_an_end(node, leaf, key)
    closed_at(node, whole + [key], leaf + [key])
  }
}
