// The lemmas that show which sets a merge leaves, and at what levels.
part of simplextree

spec fn SimplexTree.has_levels_of(self, before: SimplexTree<K, V>) -> Bool {
  every set: Keys<K> {
    every level: F64 {
      @is_formed(set.list, level) == before.is_formed(set.list, level)
    }
  }
}

// Whether inserting `sets`, with `key` renamed, forms `set` by this level.
spec fn is_brought<K: Key + Ordered + Copy + Owned>(
  sets: [Simplex<K>],
  key: K,
  into: K,
  set: [K],
  level: F64,
) -> Bool {
  set.size > 0 and any source in sets {
    source.level <= level and has_all(replaced(source.keys, key, into), set)
  }
}

// Whether this is `before`, with `sets` renamed and inserted.
spec fn SimplexTree.has_gained(
  self,
  before: SimplexTree<K, V>,
  sets: [Simplex<K>],
  key: K,
  into: K,
) -> Bool {
  every each: Keys<K> {
    every level: F64 {
      @is_formed(each.list, level)
        == (before.is_formed(each.list, level) or is_brought(sets, key, into, each.list, level))
    }
  }
}

spec fn SimplexTree.lists_sets_with(self, key: K, sets: [Simplex<K>]) -> Bool {
  every set: Simplex<K> {
    times(sets, set) == Int(@holds(set) and has_all(set.keys, [key]))
  }
}

proof fn brought_was_formed<K: Key + Ordered + Copy + Owned, V: Owned>(
  tree: SimplexTree<K, V>,
  moving: [Simplex<K>],
  key: K,
  into: K,
  set: [K],
  level: F64,
) {
  require key != into, tree.lists_sets_with(key, moving)
  claim if is_brought(moving, key, into, set, level) {
    not set.has(key) and tree.is_formed(replaced(set, into, key), level)
  }

  prove every source in moving {
    if set.size > 0 and source.level <= level and has_all(replaced(source.keys, key, into), set) {
      not set.has(key) and tree.is_formed(replaced(set, into, key), level)
    }
  } by {
    paths.replaced_members(source.keys, key, into)
    subsets_are_stored(tree, source.keys, replaced(set, into, key))
  }
}

proof fn formed_is_brought<K: Key + Ordered + Copy + Owned, V: Owned>(
  tree: SimplexTree<K, V>,
  moving: [Simplex<K>],
  key: K,
  into: K,
  set: [K],
  level: F64,
) {
  require key != into, tree.lists_sets_with(key, moving), set.size <= 1 << 48
  claim if not set.has(key) and tree.is_formed(replaced(set, into, key), level) {
    tree.is_formed(set, level) or is_brought(moving, key, into, set, level)
  }

  keys = replaced(set, into, key)
  if set.has(into) and not set.has(key) and tree.stored(keys) is some(slot) {
    source = Simplex<K> { keys: path_of(keys), level: slot.level }
    paths.same_path(source.keys, path_of(source.keys))
    prove tree.holds(source) and has_all(source.keys, [key])
    paths.replaced_members(source.keys, key, into)
    prove has_all(replaced(source.keys, key, into), set)
  }
}
