// Laws about a whole tree, and the lemmas behind its claims.
part of simplextree

// The tree's first claim, as a caller sees it.
pub proof fn subsets_are_stored<K: Key + Ordered + Copy + Owned, V: Owned>(
  tree: SimplexTree<K, V>,
  set: [K],
  subset: [K],
) {
  require subset.size > 0, has_all(set, subset)
  claim if tree.stored(set) is some(above) {
    tree.stored(subset) is some(below) and below.level <= above.level
  }

  prove has_all(path_of(set), path_of(subset))

  trie.closed_at(tree.root, path_of(set), path_of(subset))
}

// No budget has room for the subsets of a larger set, so the trie is shallow.
pub proof fn sets_are_small<K: Key + Ordered + Copy + Owned, V: Owned>(
  tree: SimplexTree<K, V>,
  set: [K],
) {
  claim if tree.stored(set) is not none { path_of(set).size <= 56 }

  trie.paths_are_short(tree.root, path_of(set))
}

// A set that goes down has no superset in its way, and no subset to add.
proof fn lowering_corrects<K: Key + Ordered + Copy + Owned, V: Owned>(
  before: SimplexTree<K, V>,
  after: SimplexTree<K, V>,
  keys: [K],
  level: F64,
  set: [K],
) {
  require before.stored(keys) is some(slot) and level < slot.level
  require after.is_insert_of(before, path_of(keys), level, set)
  claim after.is_correction_of(before, keys, level, set)

  prove has_all(keys, set) == has_all(path_of(keys), set)

  if set.size > 0 and has_all(keys, set) { subsets_are_stored(before, keys, set) }
}

// A set that goes up has no subset in its way.
proof fn raising_corrects<K: Key + Ordered + Copy + Owned, V: Owned>(
  before: SimplexTree<K, V>,
  after: SimplexTree<K, V>,
  keys: [K],
  level: Level,
  set: [K],
) {
  require before.stored(keys) is some(slot) and slot.level <= level
  require trie.is_raised(before.root, after.root, path_of(keys), level)
  claim after.is_correction_of(before, keys, level, set)

  prove has_all(set, keys) == has_all(path_of(set), path_of(keys))

  trie.raised_at(before.root, after.root, path_of(keys), level, path_of(set))
  if set.size > 0 and has_all(keys, set) { subsets_are_stored(before, keys, set) }
}

proof fn held_by_root<K: Key + Ordered + Copy + Owned, V: Owned>(tree: SimplexTree<K, V>) {
  claim every set: Simplex<K> { tree.root.holds([], set) == tree.holds(set) } by {
    if is_path(set.keys) { paths.same_path(set.keys, path_of(set.keys)) }
  }
}

proof fn keys_are_ordered<K: Exact + Ordered>(a: [K], b: [K], c: [K]) {
  claim not (a < b and b < a)
  claim if a < c { a < b or b < c }
}

proof fn order_is_valid<K: Key + Ordered + Copy + Owned>(sets: [Simplex<K>]) {
  require every set in sets { not set.level.is_nan() }
  claim is_strict_weak_order(sets, (a, b) => comes_before(a, b))

  // No two sets each come before the other.
  prove every a in sets {
    every b in sets { not (comes_before(a, b) and comes_before(b, a)) }
  } by {
    keys_are_ordered(a.keys, b.keys, a.keys)
  }

  // Any third set comes after the first of two, or before the second.
  prove every a in sets {
    every b in sets {
      every c in sets {
        not comes_before(a, c) or comes_before(a, b) or comes_before(b, c)
      }
    }
  } by {
    keys_are_ordered(a.keys, b.keys, c.keys)
  }
}

proof fn subset_comes_before<K: Key + Ordered + Copy + Owned, V: Owned>(
  tree: SimplexTree<K, V>,
  set: Simplex<K>,
  subset: Simplex<K>,
) {
  require tree.holds(set), tree.holds(subset), has_all(set.keys, subset.keys)
  claim identical(subset, set) or comes_before(subset, set)

  subsets_are_stored(tree, set.keys, subset.keys)
  paths.part_is_shorter(subset.keys, set.keys)
}

proof fn subsets_come_first<K: Key + Ordered + Copy + Owned, V: Owned>(
  tree: SimplexTree<K, V>,
  sets: [Simplex<K>],
) {
  require is_in_order(sets), every set: Simplex<K> { times(sets, set) <= Int(tree.holds(set)) }
  claim has_subsets_first(sets)

  prove every j in 0..sets.size {
    every i in 0..j { not has_all(sets[i].keys, sets[j].keys) }
  } by {
    subset_comes_before(tree, sets[i], sets[j])
  }
}

proof fn sets_are_listing<K: Key + Ordered + Copy + Owned, V: Owned>(
  tree: SimplexTree<K, V>,
  sets: [Simplex<K>],
) {
  require every set: Simplex<K> { times(sets, set) == Int(tree.holds(set)) }
  require is_in_order(sets), has_subsets_first(sets)
  claim every set in sets { tree.holds(set) }
  claim shape.is_listing(sets)

  prove every set in sets {
    every gap in 0..set.keys.size {
      set.keys.size == 1 or shape.lists(sets, set.keys.without(gap))
    }
  } by {
    if set.keys.size > 1 { face_is_listed(tree, sets, set, gap) }
  }
}

proof fn face_is_listed<K: Key + Ordered + Copy + Owned, V: Owned>(
  tree: SimplexTree<K, V>,
  sets: [Simplex<K>],
  whole: Simplex<K>,
  gap: Int,
) {
  require every set: Simplex<K> { times(sets, set) == Int(tree.holds(set)) }
  require tree.holds(whole), whole.keys.size > 1, 0 <= gap < whole.keys.size
  claim shape.lists(sets, whole.keys.without(gap))

  keys = whole.keys.without(gap)
  subsets_are_stored(tree, whole.keys, keys)
  if tree.stored(keys) is some(slot) { prove times(sets, Simplex { keys, level: slot.level }) == 1 }
}

spec fn SimplexTree.is_leaf(self, path: [K]) -> Bool {
  path.size > 0 and @root.at(path) is not none and @root.key_after(path) is none
}

spec fn SimplexTree.lists_leaves(self, sets: [Simplex<K>]) -> Bool {
  every set: Simplex<K> { times(sets, set) == Int(@holds(set) and @is_leaf(set.keys)) }
}

// The trie's paths are the stored sets.
proof fn path_is_stored<K: Key + Ordered + Copy + Owned, V: Owned>(
  tree: SimplexTree<K, V>,
  path: [K],
) {
  claim if path.size > 0 and (is_path(path) or tree.root.at(path) is not none) {
    path_of(path) == path and identical(tree.stored(path), tree.root.at(path))
  }

  if is_path(path) { paths.same_path(path, path_of(path)) }
}

proof fn leaf_is_listed<K: Key + Ordered + Copy + Owned, V: Owned>(
  tree: SimplexTree<K, V>,
  leaves: [Simplex<K>],
  path: [K],
) {
  require tree.lists_leaves(leaves)
  claim tree.is_leaf(path) == any leaf in leaves { leaf.keys == path }

  path_is_stored(tree, path)
  sets_are_small(tree, path)
  if tree.is_leaf(path) and tree.root.at(path) is some(slot) {
    prove times(leaves, Simplex<K> { keys: path, level: slot.level }) == 1
  }
}

// Every path leads on to a leaf.
proof fn no_longer_than_leaves<K: Key + Ordered + Copy + Owned, V: Owned>(
  tree: SimplexTree<K, V>,
  leaves: [Simplex<K>],
  most_keys: Int,
  path: [K],
) {
  require tree.lists_leaves(leaves), every leaf in leaves { leaf.keys.size <= most_keys }
  require 0 < path.size <= 56, tree.root.at(path) is not none
  decreases 56 - path.size
  claim path.size < most_keys or (path.size == most_keys and tree.is_leaf(path))

  leaf_is_listed(tree, leaves, path)
  if tree.root.key_after(path) is some(key) {
    trie.key_after_leads_on(tree.root, path)
    trie.paths_are_short(tree.root, path + [key])
    no_longer_than_leaves(tree, leaves, most_keys, path + [key])
  }
}

proof fn filtered_by_size<K: Key + Ordered + Copy + Owned>(sets: [Simplex<K>], size: Int) {
  claim every set: Simplex<K> {
    times(sets.filter(each => each.keys.size == size), set)
      == if set.keys.size == size { times(sets, set) } else { 0 }
  }
}

proof fn largest_are_leaves<K: Key + Ordered + Copy + Owned, V: Owned>(
  tree: SimplexTree<K, V>,
  leaves: [Simplex<K>],
  most_keys: Int,
) {
  require tree.lists_leaves(leaves), every leaf in leaves { leaf.keys.size <= most_keys }
  require most_keys == 0 or any leaf in leaves { leaf.keys.size == most_keys }
  claim every set: Simplex<K> {
    if tree.holds(set) {
      tree.is_largest(set.keys) == (tree.is_leaf(set.keys) and set.keys.size == most_keys)
    }
  } by {
    path_is_stored(tree, set.keys)
    sets_are_small(tree, set.keys)
    no_longer_than_leaves(tree, leaves, most_keys, set.keys)
  }

  prove every other: Keys<K> {
    if tree.stored(other.list) is not none { path_of(other.list).size <= most_keys }
  } by {
    sets_are_small(tree, other.list)
    no_longer_than_leaves(tree, leaves, most_keys, path_of(other.list))
  }

  if leaves.first_where(leaf => leaf.keys.size == most_keys) is some(leaf) {
    leaf_is_listed(tree, leaves, leaf.keys)
  }
}

// If a key can be added to a leaf's set, that makes another leaf.
proof fn covered_by_leaf<K: Key + Ordered + Copy + Owned, V: Owned>(
  tree: SimplexTree<K, V>,
  leaves: [Simplex<K>],
  path: [K],
  key: K,
  whole: [K],
) {
  require tree.lists_leaves(leaves), tree.is_leaf(path), is_path(path), not path.has(key)
  require tree.stored(whole) is not none, has_all(whole, path), whole.has(key)
  claim any leaf in leaves { is_one_short(path, leaf.keys) }

  longer = path_of(path + [key])
  subsets_are_stored(tree, whole, path + [key])
  trie.superset_is_leaf(tree.root, path, longer)
  trie.leaf_is_an_end(tree.root, path, key)
  paths.path_with_key(path, key, longer)
  leaf_is_listed(tree, leaves, longer)
}

proof fn not_maximal<K: Key + Ordered + Copy + Owned, V: Owned>(
  tree: SimplexTree<K, V>,
  path: [K],
  whole: [K],
) {
  require tree.root.at(whole) is not none, has_all(whole, path), whole.size > path.size
  claim not tree.is_maximal(path)

  if has_all(path, whole) { pigeonhole(whole, key => key, path) }
}

proof fn maximal_are_leaves<K: Key + Ordered + Copy + Owned, V: Owned>(
  tree: SimplexTree<K, V>,
  leaves: [Simplex<K>],
  path: [K],
) {
  require tree.lists_leaves(leaves), path.size > 0, is_path(path), tree.root.at(path) is not none

  spec is_covered = any leaf in leaves { is_one_short(path, leaf.keys) }
  claim tree.is_maximal(path) == (tree.is_leaf(path) and not is_covered)

  if tree.root.key_after(path) is some(key) {
    trie.key_after_leads_on(tree.root, path)
    not_maximal(tree, path, path + [key])
  } else if leaves.first_where(leaf => is_one_short(path, leaf.keys)) is some(leaf) {
    not_maximal(tree, path, leaf.keys)
  } else {
    prove every other: Keys<K> {
      if tree.stored(other.list) is not none and has_all(other.list, path) {
        has_all(path, other.list)
      }
    } by {
      if tree.stored(other.list) is not none
          and has_all(other.list, path)
          and other.list.first_where(key => not path.has(key)) is some(key) {
        covered_by_leaf(tree, leaves, path, key, other.list)
      }
    }
  }
}
