// Laws about a whole tree, and the lemmas behind its claims.
part of simplextree

// The tree's first claim, as a caller sees it.
pub proof fn subsets_are_stored<K: Key + Ordered + Copy + Owned, V: Owned>(
  tree: SimplexTree<K, V>,
  set: [K],
  subset: [K],
) {
  require subset.size > 0, has_all(set, subset)
  claim if tree.stored(set) is some(above) {
    tree.stored(subset) is some(below) and below.level <= above.level
  }

  prove has_all(path_of(set), path_of(subset))

  trie.closed_at(tree.root, path_of(set), path_of(subset))
}

proof fn held_by_root<K: Key + Ordered + Copy + Owned, V: Owned>(tree: SimplexTree<K, V>) {
  claim every set: Simplex<K> { tree.root.holds([], set) == tree.holds(set) } by {
    trie.closed_at(tree.root, set.keys, [])
    if is_path(set.keys) { paths.same_path(set.keys, path_of(set.keys)) }
  }
}
