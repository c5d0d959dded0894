// The lemmas behind the claims about the index of crowded sets.
part of crowd

// Only a set with a newly crowded key can need more joiners.
proof fn other_sets_stay_known<K: Key + Ordered + Copy + Owned>(
  before: Crowd<K>,
  after: Crowd<K>,
  added: [K],
) {
  require identical(after.joiners, before.joiners)
  require every key: K {
    if after.keys.has(key) { before.keys.has(key) or added.has(key) }
  }

  claim every set: Keys<K> {
    if before.knows(set.list) and every key in added { not set.list.has(key) } {
      after.knows(set.list)
    }
  }
}

proof fn nothing_to_add<K: Key + Ordered + Copy + Owned, V: Owned>(
  crowd: Crowd<K>,
  root: Node<K, V>,
  set: [K],
  fixed: Int,
) {
  require root.is_closed(), is_path(set)
  require set.size < 3 or root.at(set) is not none or every key in set { not crowd.keys.has(key) }
  claim every part: Keys<K> {
    if is_gained(part.list, root, set, fixed) { crowd.knows(part.list) }
  } by {
    trie.closed_at(root, set, part.list)
  }
}

proof fn gained_with_or_without<K: Key + Ordered + Copy + Owned, V: Owned>(
  root: Node<K, V>,
  set: [K],
  gap: Int,
) {
  require is_path(set), 0 <= gap < set.size
  claim is_path(set.without(gap))
  claim every part: Keys<K> {
    if is_gained(part.list, root, set, gap) {
      is_gained(part.list, root, set, gap + 1) or is_gained(part.list, root, set.without(gap), gap)
    }
  } by {
    cases part.list.has(set[gap])
  }

  paths.path_without(set, gap)
}

proof fn gained_with_every_key<K: Key + Ordered + Copy + Owned, V: Owned>(
  root: Node<K, V>,
  set: [K],
) {
  require is_path(set)
  claim every part: Keys<K> {
    if is_gained(part.list, root, set, set.size) { part.list == set }
  } by {
    if is_path(part.list) { paths.same_path(part.list, set) }
  }
}

proof fn listed_are_known<K: Key + Ordered + Copy + Owned, V: Owned>(
  crowd: Crowd<K>,
  root: Node<K, V>,
  sets: [Simplex<K>],
) {
  require every set: Simplex<K> { trie.times(sets, set) == Int(root.holds([], set)) }
  require every set in sets { crowd.knows(set.keys) }
  claim if root.is_closed() { root.is_known(crowd, []) }

  if root.is_closed() {
    prove every path: Keys<K> {
      if root.at(path.list) is not none { crowd.knows(path.list) }
    } by {
      trie.paths_are_short(root, path.list)
      if path.list.size > 0 and root.at(path.list) is some(slot) {
        prove trie.times(sets, Simplex<K> { keys: path.list, level: slot.level }) == 1
      }
    }
  }
}

pub proof fn known_after_insert<K: Key + Ordered + Copy + Owned, V: Owned>(
  before: Node<K, V>,
  after: Node<K, V>,
  set: [K],
  level: trie.Level,
  earlier: Crowd<K>,
  crowd: Crowd<K>,
) {
  require trie.is_inserted(before, after, set, level)
  require before.is_known(earlier, []), crowd.knows_all_of(earlier)
  require every part: Keys<K> {
    if is_gained(part.list, before, set, 0) { crowd.knows(part.list) }
  }

  claim after.is_known(crowd, [])

  prove every path: Keys<K> {
    if after.at(path.list) is not none { crowd.knows(path.list) }
  } by {
    trie.inserted_at(before, after, set, level, path.list)
    trie.known_at(before, earlier, [], path.list)
  }
}
