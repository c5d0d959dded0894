// A simplex tree: a store of sets of keys, each at a level, such as the distance at which it forms.
// Every nonempty subset of a stored set is stored too, at a level no higher.
//
// A set is passed as a list of its keys. Their order doesn't matter, and nor do repeats.
//
// Every list of sets that the tree returns is in order of level, then of size, and then of keys. So
// a set always comes after its subsets.

pub module

part proofs/simplextree, proofs/merge_levels, proofs/merge_values, proofs/merge_budget

import ./index { Index }
import ./paths { Keys, ascending, has_all, has_same, is_one_short, is_path, path_of, replaced }
import ./shape
import ./trie { Node, lowered, revalued, times }

// A float that isn't NaN.
pub type Level = trie.Level

// A set's level and value, as claims see them.
pub type Slot<V> = trie.Slot<V>

// A stored set. It has `keys`, in ascending order, and a `level`.
pub type Simplex<K: Key + Ordered + Copy + Owned> = trie.Simplex<K>

// A feature of dimension 0 is a connected piece, 1 a ring, 2 a void, and so on. This is any Int
// from 0 up.
pub type Dimension = shape.Dimension

// A feature of the sets' shape. It has a `dimension`, an `opening` set, and a `closing` set, which
// is none if it never closes.
pub type Feature<K: Key + Ordered + Copy + Owned> = shape.Feature<K>

// K is the type of the keys. A set may also carry a value of type V, which is `()` if none will.
pub type SimplexTree<K: Key + Ordered + Copy + Owned, V: Owned> {
  // The most sets that the tree may hold, counting those that were added as subsets.
  pub readonly budget: Size,
  // How many sets it holds.
  pub readonly size: Size,
  root: Node<K, V>,
  index: Index<K>,
  // How many sets have been removed since their memory was last freed.
  unfreed: Size,
}
  // Every nonempty subset of a stored set is stored, at a level no higher.
  claim @root.is_closed()
  claim @index.covers(@root, [])
  claim @size == @root.size
  claim @size <= @budget
  claim every method { @budget == old @budget }

// A value that lost its place in a merge, because the set at `keys` already had one.
pub data Displaced<K: Key + Ordered + Copy + Owned, V: Owned> { keys: List<K>, value: V }

// Why a call was refused. A call that's refused changes nothing.
pub type Refusal = empty_set | nan_level | over_budget(Size) | not_stored

Refusal is Shown {
  fn text(self) -> Text {
    match self {
      :empty_set => "a set needs at least one key"
      :nan_level => "a level can't be NaN"
      :not_stored => "the set isn't stored"
      :over_budget(budget) =>
        "the tree would exceed its budget of {budget.with_noun("set", "sets")}"
    }
  }
}

// Makes an empty tree that will hold at most `budget` sets. A set of n keys takes up to 2^n - 1.
pub fn SimplexTree.new(budget: Size) -> SimplexTree<K, V> {
  claim never panics
  claim result.budget == budget and result.size == 0
  claim every set: Keys<K> { result.stored(set.list) is none }

  root = Node<K, V>.new(-F64.infinity())
  SimplexTree { budget, size: 0, root, index: Index.new(), unfreed: 0 }
}

// Returns a set's level, or none if it isn't stored.
pub fn SimplexTree.level(self, keys: [K]) -> F64? {
  claim never panics except ["deep recursion"]
  claim terminates
  claim if @stored(keys) is some(slot) {
    result is some(level) and identical(level, slot.level)
  } else {
    result is none
  }

  if keys.is_empty() { return none }
  (try @root.find(ascending(keys))).level
}

pub fn SimplexTree.has(self, keys: [K]) -> Bool {
  claim never panics except ["deep recursion"]
  claim terminates
  claim result == (@stored(keys) is not none)

  @level(keys) is not none
}

// Stores a set and its missing subsets at `level`, and returns how many sets that added. Any of
// them that's already stored keeps the lower of its own level and this one.
pub fn SimplexTree.insert(edit self, keys: [K], level: F64) -> ignorable Size fails Refusal {
  spec needed = (old @root).missing(path_of(keys))

  claim never panics except ["deep recursion"]
  claim terminates
  claim if keys.size == 0 {
    fails :empty_set
  } else if level.is_nan() {
    fails :nan_level
  } else if old @size + needed > old @budget {
    fails :over_budget(budget) and budget == @budget
  } else {
    succeeds
  }

  claim if fails {
    identical(self, old self)
  } else {
    result == needed and @size == old @size + result
  }

  claim if succeeds {
    every set: Keys<K> { @is_insert_of(old self, keys, level, set.list) }
  }

  if keys.is_empty() { fail :empty_set }
  checked_level = Level.of(level) else fail :nan_level
  path = ascending(keys)
  added = @root.count_missing(path, @budget - @size) else fail :over_budget(@budget)
  @add_subsets(path, checked_level)
  added
}

fn SimplexTree.add_subsets(edit self, path: [K], level: Level) {
  proved require is_path(path), @size + @root.missing(path) <= @budget
  claim @size == old @size + (old @root).missing(path) and @budget == old @budget
  claim every set: Keys<K> { @is_insert_of(old self, path, level, set.list) }

  @root.add_subsets(path, level)
  @size = @root.size
  proof {
    trie.insert_keeps_closed(old @root, @root, path, level)
    index.only_inserted_are_new(old @root, @root, @index, path, level)
  }

  @index.add(@root, path)
  prove every set: Keys<K> { @is_insert_of(old self, path, level, set.list) } by {
    trie.inserted_at(old @root, @root, path, level, path_of(set.list))
  }
}

// Moves a stored set to `level`, and returns the level that it had.
//
// Careful: no subset may be above its set, so any subset that's higher than `level` comes down to
// it, and any superset that's lower goes up to it. Correcting the set back doesn't restore those.
pub fn SimplexTree.correct_level(edit self, keys: [K], level: F64) -> ignorable F64 fails Refusal {
  claim never panics except ["deep recursion"]
  claim terminates
  claim if keys.size == 0 {
    fails :empty_set
  } else if level.is_nan() {
    fails :nan_level
  } else if (old self).stored(keys) is some(slot) {
    succeeds and identical(result, F64(slot.level))
  } else {
    fails :not_stored
  }

  claim if fails {
    identical(self, old self)
  } else {
    @stored(keys) is some(slot) and slot.level == level and @size == old @size
  }

  claim if succeeds {
    every set: Keys<K> { @is_correction_of(old self, keys, level, set.list) }
  }

  if keys.is_empty() { fail :empty_set }
  checked_level = Level.of(level) else fail :nan_level
  previous = @level(keys) else fail :not_stored
  path = ascending(keys)
  if level < previous {
    // The subsets are all stored, so this only lowers them.
    proof trie.none_missing(@root, path)
    @add_subsets(path, checked_level)
    prove every set: Keys<K> { @is_correction_of(old self, keys, level, set.list) } by {
      lowering_corrects(old self, self, keys, level, set.list)
    }
  } else {
    var prefix = List<K>()
    @root.raise_supersets(path, @index, edit prefix, checked_level)
    proof {
      trie.raise_keeps_closed(old @root, @root, path, checked_level)
      index.stays_covered(old @root, @root, @index)
    }

    prove every set: Keys<K> { @is_correction_of(old self, keys, level, set.list) } by {
      raising_corrects(old self, self, keys, checked_level, set.list)
    }
  }

  prove @is_correction_of(old self, keys, level, Keys<K> { list: keys }.list)
  previous
}

// Returns a set's value, or none if it has no value or isn't stored.
pub fn SimplexTree.value(self, keys: [K]) -> read V? {
  from self

  claim never panics except ["deep recursion"]
  claim terminates
  claim if @stored(keys) is some(slot) { identical(result, slot.value) } else { result is none }

  if keys.is_empty() { return none }
  (try @root.find(ascending(keys))).value()
}

// Puts a value on a stored set, and returns the one that it had. Its subsets don't get the value.
pub fn SimplexTree.set_value(edit self, keys: [K], take value: V) -> ignorable V? fails Refusal {
  claim never panics except ["deep recursion"]
  claim terminates
  claim if (old self).stored(keys) is some(slot) {
    succeeds and identical(result, slot.value)
  } else {
    fails :not_stored and identical(self, old self)
  }

  claim if succeeds {
    every set: Keys<K> { @is_new_value_of(old self, keys, some(old value), set.list) }
  }

  if not @has(keys) { fail :not_stored }
  @replace_value(keys, value)
}

// Takes a set's value off it, if it has one. The set stays.
pub fn SimplexTree.take_value(edit self, keys: [K]) -> V? {
  claim never panics except ["deep recursion"]
  claim terminates
  claim if (old self).stored(keys) is some(slot) {
    identical(result, slot.value)
      and every set: Keys<K> { @is_new_value_of(old self, keys, none, set.list) }
  } else {
    result is none and identical(self, old self)
  }

  claim @size == old @size

  if not @has(keys) { return none }
  @replace_value(keys, none)
}

fn SimplexTree.replace_value(edit self, keys: [K], take value: V?) -> V? {
  proved require @stored(keys) is not none
  claim if (old self).stored(keys) is some(slot) { identical(result, slot.value) }
  claim every set: Keys<K> { @is_new_value_of(old self, keys, old value, set.list) }
  claim @size == old @size and @budget == old @budget

  path = ascending(keys)
  replaced = @root.replace_value(path, value)
  proof {
    trie.new_value_keeps_closed(old @root, @root, path, old value)
    index.stays_covered(old @root, @root, @index)
  }

  prove every set: Keys<K> { @is_new_value_of(old self, keys, old value, set.list) } by {
    own = Keys<K> { list: path_of(set.list) }
    paths.same_path(own.list, path)
    prove (own.list == path) == has_same(set.list, keys)
  }

  replaced
}

// Removes a set and its supersets, and returns how many sets that was. The empty set is refused,
// since every set is a superset of it, and a list that's empty by mistake would clear the tree.
pub fn SimplexTree.remove(edit self, keys: [K]) -> ignorable Size fails Refusal {
  claim never panics except ["deep recursion"]
  claim terminates
  claim if keys.size == 0 {
    fails :empty_set and identical(self, old self)
  } else {
    succeeds and result == old @size - @size
  }

  claim if succeeds {
    every set: Keys<K> { @is_removal_of(old self, keys, set.list) }
  }

  if keys.is_empty() { fail :empty_set }
  @remove_supersets(keys)
}

fn SimplexTree.remove_supersets(edit self, keys: [K]) -> Size {
  require not keys.is_empty()

  claim result == old @size - @size and @budget == old @budget
  claim trie.is_pruned(old @root, @root, path_of(keys))
  claim every set: Keys<K> { @is_removal_of(old self, keys, set.list) }

  path = ascending(keys)
  removed = @index.remove_from(edit @root, path)
  @size -= removed
  proof trie.prune_keeps_closed(old @root, @root, path)
  @free_memory(removed)
  prove every set: Keys<K> { @is_removal_of(old self, keys, set.list) } by {
    prove has_all(set.list, keys) == has_all(path_of(set.list), path)
  }

  removed
}

// Removes every set whose level is above `level`, and returns how many that was.
pub fn SimplexTree.cut_above(edit self, level: F64) -> ignorable Size fails Refusal {
  claim never panics except ["deep recursion"]
  claim terminates
  claim if level.is_nan() {
    fails :nan_level and identical(self, old self)
  } else {
    succeeds and result == old @size - @size
  }

  claim if succeeds {
    every set: Keys<K> { @is_cut_of(old self, level, set.list) }
  }

  checked_level = Level.of(level) else fail :nan_level
  size_before = @size
  @root.cut_above(checked_level)
  @size = @root.size
  @index.follow_cut(@root)
  @free_memory(size_before - @size)
  prove every set: Keys<K> { @is_cut_of(old self, level, set.list) } by {
    trie.cut_at(old @root, @root, checked_level, path_of(set.list))
  }

  size_before - @size
}

// A Map keeps the room of the entries that it loses, so every removal has to be counted here. Once
// the removed sets outnumber the stored ones, they've paid for a pass over the tree to free it.
fn SimplexTree.free_memory(edit self, removed: Size) {
  claim trie.has_same_sets(old @root, @root) and @size == old @size

  if removed <= @size - @unfreed {
    @unfreed += removed
    return
  }

  @root.shrink_to_fit()
  @index.rebuild(@root)
  @unfreed = 0
}

// Replaces `key` with `into` in every set. If `into` isn't in the tree, that's just a renaming.
//
// Sets that become the same get the lowest of their levels. They keep the first value that one of
// them has, in this order: the set with only `into`, the set with only `key`, the set with both.
// The other values are returned. A merge never makes the tree larger, so it can't be refused.
pub fn SimplexTree.merge(edit self, key: K, into: K) -> List<Displaced<K, V>> {
  claim never panics except ["deep recursion"]
  claim terminates
  claim if key == into {
    identical(self, old self) and result.size == 0
  } else {
    every set: List<K> {
      every level: F64 { @is_merge_of(old self, key, into, set, level) }
    }
  }

  claim if key != into {
    every set: Keys<K> {
      @keeps_first(set.list, (old self).merged_values(key, into, set.list), result)
    }
  }

  claim @has_sets_of(result)
  claim @size <= old @size

  if key == into { return [] }

  // A set is listed before its supersets, which gives the values their order.
  moving = @supersets([key])
  values = @take_values(moving, key, into)
  spec bare = self
  spec taken = values

  // The old sets go first, so that the new ones have room.
  _ = @remove_supersets([key])
  proof {
    removal_makes_room(old self, bare, self, moving, key)
    subsets_are_ready(old self, bare, self, moving, key, into)
  }

  @insert_renamed(moving, key, into)
  prove every set: Keys<K> {
    identical(
      @values_on(set.list) + values_for(taken, set.list),
      (old self).merged_values(key, into, set.list),
    )
  } by {
    listed_if_stored(old self, moving, key, set.list)
    all_values_taken(old self, moving, key, into, set.list)
  }

  left_over = @place_values(values)

  prove every set: List<K> {
    every level: F64 { @is_merge_of(old self, key, into, set, level) }
  } by {
    brought_was_formed(old self, moving, key, into, set, level)
    formed_is_brought(old self, moving, key, into, set, level)
  }

  left_over
}

// Takes the values off these sets, and pairs each with the set that it's bound for.
fn SimplexTree.take_values(
  edit self,
  sets: [Simplex<K>],
  key: K,
  into: K,
) -> List<Displaced<K, V>> {
  proved require key != into, @lists_sets_with(key, sets), has_subsets_first(sets)
  claim @has_levels_of(old self) and @size == old @size
  claim @has_lost_values_of(old self, sets)
  claim (old self).sends_values(sets, key, into, result)
  claim are_brought(sets, key, into, result)

  var values = List<Displaced<K, V>>()
  for at, set in sets {
    invariant @has_levels_of(old self) and @size == old @size and @budget == old @budget
    invariant @has_lost_values_of(old self, sets[..at])

    // Each value that's been taken is in the list, with the keys of a set that the merge will make.
    invariant (old self).sends_values(sets[..at], key, into, values)
      and are_brought(sets, key, into, values)

    spec earlier = values
    spec before = self
    if @take_value(set.keys) is some(value) {
      values.push(Displaced { keys: ascending(renamed(set.keys, key, into)), value })
      proof value_is_sent(old self, sets, at, key, into, earlier, values[earlier.size])
    } else {
      proof nothing_is_sent(old self, sets, at, key, into, values)
    }

    proof value_is_lost(old self, before, self, sets, at)
  }

  values
}

fn SimplexTree.insert_renamed(edit self, sets: [Simplex<K>], key: K, into: K) {
  proved require @size + sets.size <= @budget, @is_ready_for(sets, key, into)
  proved require every set in sets { not set.level.is_nan() }
  claim @has_gained(old self, sets, key, into)
  claim @has_values_of(old self)
  claim @size <= old @size + sets.size

  for at, set in sets {
    invariant @has_values_of(old self)
    invariant @has_gained(old self, sets[..at], key, into)
    invariant @size <= old @size + at and @budget == old @budget

    proof adds_one_set(old self, self, sets, at, key, into)
    keys = renamed(set.keys, key, into)
    path = ascending(keys)
    spec before = self
    @add_subsets(path, set.level)
    prove every each: Keys<K> { @is_insert_of(before, keys, set.level, each.list) } by {
      prove has_all(keys, each.list) == has_all(path, each.list)
    }
  }
}

// Puts each value on its set, which has to be stored. Returns those whose sets had one already.
fn SimplexTree.place_values(
  edit self,
  take values: List<Displaced<K, V>>,
) -> List<Displaced<K, V>> {
  proved require @has_sets_of(values)
  claim @has_levels_of(old self) and @size == old @size
  claim every set: Keys<K> {
    @keeps_first(
      set.list,
      (old self).values_on(set.list) + values_for(old values, set.list),
      result,
    )
  }

  claim @has_sets_of(result)

  var left_over = List<Displaced<K, V>>()
  for at, each in take values {
    invariant @has_levels_of(old self) and @size == old @size and @budget == old @budget
    invariant @has_sets_of(old values) and @has_sets_of(left_over)
    invariant every set: Keys<K> {
      @keeps_first(
        set.list,
        (old self).values_on(set.list) + values_for((old values)[..at], set.list),
        left_over,
      )
    }

    spec before = self
    spec earlier = left_over
    spec next = each
    if @value(each.keys) is none {
      _ = @replace_value(each.keys, take each.value)
    } else {
      left_over.push(each)
    }

    prove every set: Keys<K> {
      @keeps_first(
        set.list,
        (old self).values_on(set.list) + values_for((old values)[..at + 1], set.list),
        left_over,
      )
    } by {
      same_set(before, set.list, next.keys)
      one_more_value((old values)[..at], next, set.list)
      one_more_value(earlier, next, set.list)
    }
  }

  left_over
}

// Lists every stored set.
pub fn SimplexTree.sets(self) -> List<Simplex<K>> {
  claim never panics except ["deep recursion"]
  claim terminates
  claim every set: Simplex<K> { times(result, set) == Int(@holds(set)) }
  claim result.size == @size
  claim is_in_order(result) and has_subsets_first(result) by { subsets_come_first(self, result) }

  proof held_by_root(self)
  var found = List<Simplex<K>>()
  @root.list_all([], edit found)
  in_order(found)
}

// Lists the stored sets that have no keys but these. That includes the set itself if it's stored,
// but it doesn't have to be.
pub fn SimplexTree.subsets(self, keys: [K]) -> List<Simplex<K>> {
  claim never panics except ["deep recursion"]
  claim terminates
  claim every set: Simplex<K> {
    times(result, set) == Int(@holds(set) and has_all(keys, set.keys))
  }

  claim is_in_order(result) and has_subsets_first(result) by { subsets_come_first(self, result) }

  proof held_by_root(self)
  var found = List<Simplex<K>>()
  @root.list_subsets(Set.of(keys), [], edit found)
  in_order(found)
}

// Lists the stored sets that have all of these keys, which includes the set itself.
pub fn SimplexTree.supersets(self, keys: [K]) -> List<Simplex<K>> {
  claim never panics except ["deep recursion"]
  claim terminates
  claim every set: Simplex<K> {
    times(result, set) == Int(@holds(set) and has_all(set.keys, keys))
  }

  claim is_in_order(result) and has_subsets_first(result) by { subsets_come_first(self, result) }

  proof held_by_root(self)
  var prefix = List<K>(), found = List<Simplex<K>>()
  @root.list_supersets(ascending(keys), @index, edit prefix, edit found)
  in_order(found)
}

// Lists the stored sets that are inside no other. Every stored set is a subset of one of them.
pub fn SimplexTree.maximal(self) -> List<Simplex<K>> {
  claim never panics except ["deep recursion"]
  claim terminates
  claim every set: Simplex<K> {
    times(result, set) == Int(@holds(set) and @is_maximal(set.keys))
  }

  claim is_in_order(result)

  // No larger key can be added to a leaf's set. If a smaller one can, that makes another leaf, so
  // the leaves to drop are those that are one key short of another.
  var leaves = @leaves()
  covered = one_key_short(leaves)
  spec all = leaves
  leaves.retain(leaf => not covered.has(leaf.keys))

  prove every set: Simplex<K> {
    times(leaves, set) == Int(@holds(set) and @is_maximal(set.keys))
  } by {
    if @holds(set) { maximal_are_leaves(self, all, set.keys) }
  }

  in_order(leaves)
}

// Returns the sets that are one of these without one key, which isn't its last.
fn one_key_short<K: Key + Ordered + Copy + Owned>(sets: [Simplex<K>]) -> Set<List<K>> {
  claim every keys: List<K> {
    result.has(keys) == any set in sets { is_one_short(keys, set.keys) }
  }

  var parts = Set<List<K>>(), part = List<K>()
  for set in sets {
    spec earlier = parts
    for at in 0..set.keys.size - 1 {
      invariant every keys: List<K> {
        parts.has(keys) == (earlier.has(keys) or any i in 0..at { keys == set.keys.without(i) })
      }

      part.clear()
      part.extend(set.keys[..at])
      part.extend(set.keys[at + 1..])
      parts.add(part)
    }
  }

  parts
}

// Lists the stored sets that have the most keys.
pub fn SimplexTree.largest(self) -> List<Simplex<K>> {
  claim never panics except ["deep recursion"]
  claim terminates
  claim every set: Simplex<K> {
    times(result, set) == Int(@holds(set) and @is_largest(set.keys))
  }

  claim is_in_order(result)

  var leaves = @leaves()
  most_keys = leaves.map(leaf => leaf.keys.size).max() else 0
  proof largest_are_leaves(self, leaves, most_keys)
  proof filtered_by_size(leaves, most_keys)
  leaves.retain(leaf => leaf.keys.size == most_keys)
  in_order(leaves)
}

fn SimplexTree.leaves(self) -> List<Simplex<K>> {
  claim @lists_leaves(result)
  claim every leaf in result { leaf.keys.size > 0 and not leaf.level.is_nan() }

  proof held_by_root(self)
  var found = List<Simplex<K>>()
  @root.list_leaves([], edit found)
  found
}

// Lists the features up to `max_dimension`, which are the sets' persistent homology modulo 2. One
// that closes is only listed if its closing level minus its opening level is above both `threshold`
// and 0. The order is by dimension, then those that never close, then the longest first, and then
// that of the opening sets.
//
// Careful: only stored sets close features. A tree with no triples closes no rings, one with no
// quadruples closes no voids, and so on.
pub fn SimplexTree.features(self, max_dimension: Dimension, threshold: F64) -> List<Feature<K>>
    fails Refusal {
  claim never panics except ["deep recursion"]
  claim terminates
  claim if threshold.is_nan() { fails :nan_level } else { succeeds }
  claim if succeeds {
    every feature in result {
      @has_sets_for(feature) and feature.dimension <= max_dimension and feature.is_kept(threshold)
    }
  }

  claim if succeeds { shape.share_no_set(result) and shape.is_ranked(result) }

  if threshold.is_nan() { fail :nan_level }
  sets = @sets()
  proof sets_are_listing(self, sets)
  shape.features(sets, max_dimension, threshold)
}

// Counts the features of each dimension that have opened at or below `level`, and haven't closed by
// then. The counts run from dimension 0 to `max_dimension`, but there are no more of them than the
// most keys of any set at or below the level.
pub fn SimplexTree.count_features(self, max_dimension: Dimension, level: F64) -> List<Size>
    fails Refusal {
  claim never panics except ["deep recursion"]
  claim terminates
  claim if level.is_nan() { fails :nan_level } else { succeeds }
  claim if succeeds {
    every dimension: Size {
      (dimension < result.size)
        == (dimension <= max_dimension and shape.reaches(@sets(), dimension, level))
    }
  }

  claim if succeeds {
    every dimension, count in result {
      count == shape.open_count(@features(max_dimension, 0.0), dimension, level)
    }
  }

  if level.is_nan() { fail :nan_level }
  sets = @sets()
  proof sets_are_listing(self, sets)
  shape.counts(sets, max_dimension, level)
}

fn renamed<K: Key + Ordered + Copy + Owned>(keys: [K], key: K, into: K) -> List<K> {
  claim result == replaced(keys, key, into)

  keys.map(each => if each == key { into } else { each })
}

fn in_order<K: Key + Ordered + Copy + Owned>(take sets: List<Simplex<K>>) -> List<Simplex<K>> {
  claim every set: Simplex<K> { times(result, set) == times(old sets, set) }
  claim result.size == (old sets).size
  claim if every set in old sets { not set.level.is_nan() } { is_in_order(result) }

  // The prover only needs this for keys such as lists of lists.
  proof if every set in sets { not set.level.is_nan() } { order_is_valid(sets) }
  sets.sort_with((a, b) => {
    if a.level != b.level { return a.level < b.level }
    if a.keys.size != b.keys.size { return a.keys.size < b.keys.size }
    a.keys < b.keys
  })

  sets
}

// The claims above are written in terms of these definitions. Each `is_…_of` says what a change
// does to one set.

// The level and the value of the set that has these keys.
pub spec fn SimplexTree.stored(self, keys: [K]) -> Slot<V>? {
  if keys.size == 0 { none } else { @root.at(path_of(keys)) }
}

// Whether a listed set has its keys in ascending order, and is stored at the level that it gives.
pub spec fn SimplexTree.holds(self, set: Simplex<K>) -> Bool {
  is_path(set.keys) and @stored(set.keys) is some(slot) and identical(F64(slot.level), set.level)
}

// Whether no stored set has all of these keys and another.
pub spec fn SimplexTree.is_maximal(self, keys: [K]) -> Bool {
  every other: Keys<K> {
    if @stored(other.list) is not none and has_all(other.list, keys) { has_all(keys, other.list) }
  }
}

// Whether no stored set has more keys than this one.
pub spec fn SimplexTree.is_largest(self, keys: [K]) -> Bool {
  every other: Keys<K> {
    @stored(other.list) is none or path_of(other.list).size <= keys.size
  }
}

// Whether a list is in order of level, then of size, and then of keys.
pub spec fn is_in_order<K: Key + Ordered + Copy + Owned>(sets: [Simplex<K>]) -> Bool {
  every j in 0..sets.size {
    every i in 0..j { not comes_before(sets[j], sets[i]) }
  }
}

pub spec fn comes_before<K: Key + Ordered + Copy + Owned>(a: Simplex<K>, b: Simplex<K>) -> Bool {
  (a.level, a.keys.size, a.keys) < (b.level, b.keys.size, b.keys)
}

// Whether no set in a list is followed by one of its subsets.
pub spec fn has_subsets_first<K: Key + Ordered + Copy + Owned>(sets: [Simplex<K>]) -> Bool {
  every j in 0..sets.size {
    every i in 0..j { not has_all(sets[i].keys, sets[j].keys) }
  }
}

// Whether a feature's sets are stored at the levels that it gives, and have the sizes that its
// dimension calls for.
pub spec fn SimplexTree.has_sets_for(self, feature: Feature<K>) -> Bool {
  @holds(feature.opening)
    and feature.opening.keys.size == feature.dimension + 1
    and if feature.closing is some(closing) {
      @holds(closing) and closing.keys.size == feature.dimension + 2
    }
}

pub spec fn SimplexTree.is_insert_of(
  self,
  before: SimplexTree<K, V>,
  keys: [K],
  level: F64,
  set: [K],
) -> Bool {
  if set.size > 0 and has_all(keys, set) {
    not level.is_nan() and identical(@stored(set), some(lowered(before.stored(set), level)))
  } else {
    identical(@stored(set), before.stored(set))
  }
}

// No set comes or goes, and no value does. Only a set that's on the wrong side of `level` moves.
pub spec fn SimplexTree.is_correction_of(
  self,
  before: SimplexTree<K, V>,
  keys: [K],
  level: F64,
  set: [K],
) -> Bool {
  was = before.stored(set) else return @stored(set) is none
  now = @stored(set) else return false
  moves = (has_all(keys, set) and was.level > level) or (has_all(set, keys) and was.level < level)
  identical(now.value, was.value)
    and identical(F64(now.level), if moves { level } else { F64(was.level) })
}

pub spec fn SimplexTree.is_removal_of(
  self,
  before: SimplexTree<K, V>,
  keys: [K],
  set: [K],
) -> Bool {
  identical(@stored(set), if has_all(set, keys) { none } else { before.stored(set) })
}

pub spec fn SimplexTree.is_cut_of(self, before: SimplexTree<K, V>, level: F64, set: [K]) -> Bool {
  is_above = before.stored(set) is some(slot) and slot.level > level
  identical(@stored(set), if is_above { none } else { before.stored(set) })
}

pub spec fn SimplexTree.is_new_value_of(
  self,
  before: SimplexTree<K, V>,
  keys: [K],
  value: V?,
  set: [K],
) -> Bool {
  identical(@stored(set), revalued(before.stored(set), has_same(set, keys), value))
}

// Whether a set is stored at or below a level. Knowing that for each level tells its own.
pub spec fn SimplexTree.is_formed(self, keys: [K], level: F64) -> Bool {
  @stored(keys) is some(slot) and slot.level <= level
}

pub spec fn SimplexTree.is_merge_of(
  self,
  before: SimplexTree<K, V>,
  key: K,
  into: K,
  set: [K],
  level: F64,
) -> Bool {
  was_formed = before.is_formed(set, level) or before.is_formed(replaced(set, into, key), level)
  @is_formed(set, level) == (was_formed and not set.has(key))
}

// A set's value, as a list of one or none.
pub spec fn SimplexTree.values_on(self, keys: [K]) -> List<V> {
  if @stored(keys) is some(slot) and slot.value is some(value) { [value] } else { [] }
}

// The values of the sets that a merge turns into `set`, with the one that stays first.
pub spec fn SimplexTree.merged_values(self, key: K, into: K, set: [K]) -> List<V> {
  if set.has(key) { return [] }
  if not set.has(into) { return @values_on(set) }
  @values_on(set) + @values_on(replaced(set, into, key)) + @values_on(set + [key])
}

// Whether the first of `values` is on the set, and the rest are all that's displaced from it.
pub spec fn SimplexTree.keeps_first(
  self,
  set: [K],
  values: [V],
  displaced: [Displaced<K, V>],
) -> Bool {
  identical(@values_on(set) + values_for(displaced, set), values)
    and @values_on(set).size == min(1, values.size)
}

// Whether each value names a stored set, by its keys in ascending order.
pub spec fn SimplexTree.has_sets_of(self, displaced: [Displaced<K, V>]) -> Bool {
  every each in displaced { is_path(each.keys) and @is_formed(each.keys, F64.infinity()) }
}

pub spec fn values_for<K: Key + Ordered + Copy + Owned, V: Owned>(
  displaced: [Displaced<K, V>],
  set: [K],
) -> List<V> {
  last = displaced.last() else return []
  values_for(displaced[..displaced.size - 1], set)
    + if has_same(last.keys, set) { [last.value] } else { [] }
}
