// The lemmas that show that a merge fits the budget. Removing the old sets makes room for as many
// new ones. And since each set is inserted after its subsets, each insertion adds at most one.
part of simplextree

proof fn removal_makes_room<K: Key + Ordered + Copy + Owned, V: Owned>(
  start: SimplexTree<K, V>,
  bare: SimplexTree<K, V>,
  pruned: SimplexTree<K, V>,
  moving: [Simplex<K>],
  key: K,
) {
  require start.lists_sets_with(key, moving), has_subsets_first(moving), bare.has_levels_of(start)
  require trie.is_pruned(bare.root, pruned.root, path_of([key]))
  claim pruned.size + moving.size <= bare.size

  prove every set in moving {
    bare.root.at(set.keys) is not none and has_all(set.keys, path_of([key]))
  } by {
    prove times(moving, set) > 0
    prove bare.is_formed(set.keys, set.level)
    path_is_stored(bare, set.keys)
  }

  trie.lost_paths_make_room(
    bare.root,
    pruned.root,
    path_of([key]),
    moving.map(set => Keys<K> { list: set.keys }),
  )
}

// Whether each of `sets`, with `key` renamed, finds its smaller subsets there when its turn comes.
spec fn SimplexTree.is_ready_for(self, sets: [Simplex<K>], key: K, into: K) -> Bool {
  opaque
  every at in 0..sets.size {
    every part: Keys<K> {
      @is_ready_at(sets[..at], sets[at].keys, key, into, part.list)
    }
  }
}

spec fn SimplexTree.is_ready_at(
  self,
  earlier: [Simplex<K>],
  source: [K],
  key: K,
  into: K,
  part: [K],
) -> Bool {
  whole = replaced(source, key, into)
  if part.size == 0 or not has_all(whole, part) or has_all(part, whole) { return true }
  @is_formed(part, F64.infinity()) or is_brought(earlier, key, into, part, F64.infinity())
}

proof fn moving_set_is_stored<K: Key + Ordered + Copy + Owned, V: Owned>(
  tree: SimplexTree<K, V>,
  moving: [Simplex<K>],
  key: K,
  at: Int,
) {
  require tree.lists_sets_with(key, moving), 0 <= at < moving.size
  claim tree.stored(moving[at].keys) is not none
  claim moving[at].keys.has(key) and not moving[at].level.is_nan()
}

proof fn earlier_set_brings<K: Key + Ordered + Copy + Owned>(
  sets: [Simplex<K>],
  earlier: Int,
  at: Int,
  key: K,
  into: K,
  part: [K],
) {
  require 0 <= earlier < at < sets.size, not sets[earlier].level.is_nan()
  require part.size > 0, has_all(replaced(sets[earlier].keys, key, into), part)
  claim is_brought(sets[..at], key, into, part, F64.infinity())

  prove identical(sets[..at][earlier], sets[earlier])
}

proof fn subset_is_ready<K: Key + Ordered + Copy + Owned, V: Owned>(
  start: SimplexTree<K, V>,
  bare: SimplexTree<K, V>,
  pruned: SimplexTree<K, V>,
  moving: [Simplex<K>],
  at: Int,
  key: K,
  into: K,
  part: [K],
) {
  require start.lists_sets_with(key, moving), has_subsets_first(moving), bare.has_levels_of(start)
  require key != into, 0 <= at < moving.size, pruned.is_removal_of(bare, [key], part)
  claim pruned.is_ready_at(moving[..at], moving[at].keys, key, into, part)

  source = moving[at].keys
  whole = replaced(source, key, into)
  moving_set_is_stored(start, moving, key, at)
  if part.size > 0 and has_all(whole, part) and not has_all(part, whole) {
    prove not part.has(key)
    if part.has(into) {
      origin = replaced(part, into, key)
      prove has_all(source, origin) and origin.has(key)
      listed_if_stored(start, moving, key, origin)
      if moving.find_where(set => has_same(origin, set.keys)) is some(found) {
        moving_set_is_stored(start, moving, key, found)
        paths.sources_of_merge(moving[found].keys, key, into, part)
        prove has_all(source, moving[found].keys)
        prove found < at

        // The part came from a smaller set, which has had its turn.
        earlier_set_brings(moving, found, at, key, into, part)
      }
    } else {
      subsets_are_stored(start, source, part)
      prove bare.is_formed(part, F64.infinity())
    }
  }
}

proof fn subsets_are_ready<K: Key + Ordered + Copy + Owned, V: Owned>(
  start: SimplexTree<K, V>,
  bare: SimplexTree<K, V>,
  pruned: SimplexTree<K, V>,
  moving: [Simplex<K>],
  key: K,
  into: K,
) {
  require start.lists_sets_with(key, moving), has_subsets_first(moving), bare.has_levels_of(start)
  require key != into, every set: Keys<K> { pruned.is_removal_of(bare, [key], set.list) }
  claim pruned.is_ready_for(moving, key, into)

  prove every at in 0..moving.size {
    every part: Keys<K> {
      pruned.is_ready_at(moving[..at], moving[at].keys, key, into, part.list)
    }
  } by {
    subset_is_ready(start, bare, pruned, moving, at, key, into, part.list)
  }
}

proof fn ready_at<K: Key + Ordered + Copy + Owned, V: Owned>(
  tree: SimplexTree<K, V>,
  sets: [Simplex<K>],
  at: Int,
  key: K,
  into: K,
  part: [K],
) {
  require tree.is_ready_for(sets, key, into), 0 <= at < sets.size
  claim tree.is_ready_at(sets[..at], sets[at].keys, key, into, part)
}

proof fn adds_one_set<K: Key + Ordered + Copy + Owned, V: Owned>(
  start: SimplexTree<K, V>,
  tree: SimplexTree<K, V>,
  sets: [Simplex<K>],
  at: Int,
  key: K,
  into: K,
) {
  require start.is_ready_for(sets, key, into), 0 <= at < sets.size
  require tree.has_gained(start, sets[..at], key, into)
  claim tree.root.missing(path_of(replaced(sets[at].keys, key, into))) <= 1

  whole = replaced(sets[at].keys, key, into)
  path = path_of(whole)
  prove every gap in 0..path.size { tree.root.at(path.without(gap)) is not none } by {
    part = path.without(gap)
    paths.path_without(path, gap)
    prove has_all(whole, part) and not has_all(part, whole)
    ready_at(start, sets, at, key, into, part)
    path_is_stored(tree, part)
  }

  trie.one_missing(tree.root, path)
}
