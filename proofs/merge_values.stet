// The lemmas that show where a merge puts each value.
part of simplextree

proof fn same_set<K: Key + Ordered + Copy + Owned, V: Owned>(
  tree: SimplexTree<K, V>,
  a: [K],
  b: [K],
) {
  claim if has_same(a, b) { identical(tree.stored(a), tree.stored(b)) }

  paths.same_path(path_of(a), path_of(b))
  if has_same(a, b) { prove has_same(path_of(a), path_of(b)) }
}

spec fn SimplexTree.has_values_of(self, before: SimplexTree<K, V>) -> Bool {
  every set: Keys<K> { identical(@values_on(set.list), before.values_on(set.list)) }
}

spec fn is_listed<K: Key + Ordered + Copy + Owned>(sets: [Simplex<K>], keys: [K]) -> Bool {
  any set in sets { has_same(keys, set.keys) }
}

spec fn SimplexTree.has_lost_values_of(
  self,
  before: SimplexTree<K, V>,
  sets: [Simplex<K>],
) -> Bool {
  every set: Keys<K> {
    identical(
      @values_on(set.list),
      if is_listed(sets, set.list) { [] } else { before.values_on(set.list) },
    )
  }
}

spec fn SimplexTree.values_if_listed(self, sets: [Simplex<K>], keys: [K]) -> List<V> {
  if is_listed(sets, keys) { @values_on(keys) } else { [] }
}

// The values that renaming `sets` sends to `set`.
spec fn SimplexTree.values_moved(self, sets: [Simplex<K>], key: K, into: K, set: [K]) -> List<V> {
  if set.has(key) or not set.has(into) { return [] }
  @values_if_listed(sets, replaced(set, into, key)) + @values_if_listed(sets, set + [key])
}

spec fn SimplexTree.sends_values(
  self,
  sets: [Simplex<K>],
  key: K,
  into: K,
  values: [Displaced<K, V>],
) -> Bool {
  every set: Keys<K> {
    identical(values_for(values, set.list), @values_moved(sets, key, into, set.list))
  }
}

// Whether inserting `sets`, with `key` renamed, makes a set for each of the values.
spec fn are_brought<K: Key + Ordered + Copy + Owned, V: Owned>(
  sets: [Simplex<K>],
  key: K,
  into: K,
  values: [Displaced<K, V>],
) -> Bool {
  every each in values {
    is_path(each.keys) and is_brought(sets, key, into, each.keys, F64.infinity())
  }
}

proof fn one_more_value<K: Key + Ordered + Copy + Owned, V: Owned>(
  values: [Displaced<K, V>],
  next: Displaced<K, V>,
  set: [K],
) {
  claim identical(
    values_for(values + [next], set),
    values_for(values, set) + if has_same(next.keys, set) { [next.value] } else { [] },
  )
}

proof fn one_more_listed<K: Key + Ordered + Copy + Owned>(sets: [Simplex<K>], at: Int, keys: [K]) {
  require 0 <= at < sets.size, has_subsets_first(sets)
  claim is_listed(sets[..at + 1], keys)
    == (is_listed(sets[..at], keys) or has_same(keys, sets[at].keys))
  claim if has_all(keys, sets[at].keys) { not is_listed(sets[..at], keys) }
}

proof fn one_more_moved<K: Key + Ordered + Copy + Owned, V: Owned>(
  tree: SimplexTree<K, V>,
  sets: [Simplex<K>],
  at: Int,
  key: K,
  into: K,
  set: [K],
) {
  require key != into, 0 <= at < sets.size, has_subsets_first(sets), tree.lists_sets_with(key, sets)
  claim identical(
    tree.values_moved(sets[..at + 1], key, into, set),
    tree.values_moved(sets[..at], key, into, set)
      + if has_same(replaced(sets[at].keys, key, into), set) {
        tree.values_on(sets[at].keys)
      } else {
        []
      },
  )

  source = sets[at].keys
  prove times(sets, sets[at]) > 0
  prove source.has(key)
  paths.sources_of_merge(source, key, into, set)
  one_more_listed(sets, at, replaced(set, into, key))
  one_more_listed(sets, at, set + [key])
  same_set(tree, replaced(set, into, key), source)
  same_set(tree, set + [key], source)
}

proof fn value_is_lost<K: Key + Ordered + Copy + Owned, V: Owned>(
  start: SimplexTree<K, V>,
  before: SimplexTree<K, V>,
  after: SimplexTree<K, V>,
  sets: [Simplex<K>],
  at: Int,
) {
  require 0 <= at < sets.size, has_subsets_first(sets), before.has_lost_values_of(start, sets[..at])
  require if before.stored(sets[at].keys) is none {
    identical(after, before)
  } else {
    every set: Keys<K> { after.is_new_value_of(before, sets[at].keys, none, set.list) }
  }

  claim after.has_lost_values_of(start, sets[..at + 1])

  prove every set: Keys<K> {
    identical(
      after.values_on(set.list),
      if is_listed(sets[..at + 1], set.list) { [] } else { start.values_on(set.list) },
    )
  } by {
    same_set(before, set.list, sets[at].keys)
  }
}

proof fn value_is_sent<K: Key + Ordered + Copy + Owned, V: Owned>(
  tree: SimplexTree<K, V>,
  sets: [Simplex<K>],
  at: Int,
  key: K,
  into: K,
  values: [Displaced<K, V>],
  next: Displaced<K, V>,
) {
  require key != into, 0 <= at < sets.size
  require has_subsets_first(sets), tree.lists_sets_with(key, sets)
  require tree.sends_values(sets[..at], key, into, values), are_brought(sets, key, into, values)
  require next.keys == path_of(replaced(sets[at].keys, key, into))
  require identical(tree.values_on(sets[at].keys), [next.value])
  claim tree.sends_values(sets[..at + 1], key, into, values + [next])
  claim are_brought(sets, key, into, values + [next])

  prove times(sets, sets[at]) > 0
  prove is_brought(sets, key, into, next.keys, F64.infinity())
  prove every set: Keys<K> {
    identical(
      values_for(values + [next], set.list),
      tree.values_moved(sets[..at + 1], key, into, set.list),
    )
  } by {
    prove has_same(next.keys, set.list) == has_same(replaced(sets[at].keys, key, into), set.list)
    one_more_value(values, next, set.list)
    one_more_moved(tree, sets, at, key, into, set.list)
  }
}

proof fn nothing_is_sent<K: Key + Ordered + Copy + Owned, V: Owned>(
  tree: SimplexTree<K, V>,
  sets: [Simplex<K>],
  at: Int,
  key: K,
  into: K,
  values: [Displaced<K, V>],
) {
  require key != into, 0 <= at < sets.size
  require has_subsets_first(sets), tree.lists_sets_with(key, sets)
  require tree.sends_values(sets[..at], key, into, values), tree.values_on(sets[at].keys).size == 0
  claim tree.sends_values(sets[..at + 1], key, into, values)

  prove every set: Keys<K> {
    identical(values_for(values, set.list), tree.values_moved(sets[..at + 1], key, into, set.list))
  } by {
    one_more_moved(tree, sets, at, key, into, set.list)
  }
}

proof fn listed_if_stored<K: Key + Ordered + Copy + Owned, V: Owned>(
  tree: SimplexTree<K, V>,
  moving: [Simplex<K>],
  key: K,
  set: [K],
) {
  require tree.lists_sets_with(key, moving)
  claim if is_listed(moving, set) {
    set.has(key)
  } else {
    not set.has(key) or tree.stored(set) is none
  }

  if set.has(key) and tree.stored(set) is some(slot) {
    sets_are_small(tree, set)
    source = Simplex<K> { keys: path_of(set), level: slot.level }
    path_is_stored(tree, source.keys)
    prove times(moving, source) == 1
  }
}

proof fn all_values_taken<K: Key + Ordered + Copy + Owned, V: Owned>(
  tree: SimplexTree<K, V>,
  moving: [Simplex<K>],
  key: K,
  into: K,
  set: [K],
) {
  require tree.lists_sets_with(key, moving)
  claim identical(
    tree.merged_values(key, into, set),
    if set.has(key) {
      []
    } else {
      tree.values_on(set) + tree.values_moved(moving, key, into, set)
    },
  )

  paths.replaced_members(set, into, key)
  listed_if_stored(tree, moving, key, set + [key])
}
