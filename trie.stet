// The trie that holds the sets. A set is a path from the root, which spells its keys in ascending
// order, and the root itself is the empty set.
//
// A set of n keys brings 2^n - 1 sets with it, so no path is longer than 56 keys, and recursion is
// always shallow.
//
// Many claims here begin with a condition, such as that the trie is closed. A function that could
// panic without it has a `proved require`, and has to be `internal`. On a `pub` function, that
// would be proved again by each importer's release, for their own type of key.

part proofs/trie/closure, proofs/trie/counting, proofs/trie/leaves, proofs/trie/searching
part proofs/trie/inserting, proofs/trie/raising, proofs/trie/removing, proofs/trie/cutting

import ./crowd
import ./index { Index }
import ./pairs { Pairs }
import ./paths { Keys, has_all, is_part, is_path }

pub type Level = F64 where not it.is_nan()

pub type Node<K: Key + Ordered + Copy + Owned, V: Owned> {
  pub readonly level: Level,
  // A V may be large, and without the Box, a node with no value would still have room for one.
  boxed: Box<V>?,
  // How many nodes are under this one.
  pub readonly size: Size,
  children: Map<K, Node<K, V>>,
}
  claim @size == total_size(@children)

// A stored set, with its keys in ascending order.
pub data Simplex<K: Key + Ordered + Copy + Owned> { keys: List<K>, level: F64 }

pub fn Node.new(level: Level) -> Node<K, V> {
  Node { level, boxed: none, size: 0, children: Map() }
}

pub fn Node.value(self) -> read V? {
  box = try @boxed
  some(box.value)
}

pub fn Node.find(self, path: [K]) -> read Node<K, V>? {
  from self

  claim if result is some(node) {
    identical(@at(path), some(node.slot()))
  } else {
    @at(path) is none
  }

  [first, ..] = path else return self
  (try @children.get(first)).find(path[1..])
}

pub fn Node.child_keys(self) -> List<K> { @children.keys() }

pub fn Node.child_count(self) -> Size { @children.size }

// Counts the pairs whose smaller key is `key`.
pub fn Node.pairs_from(self, key: K) -> Size { @children.get(key)?.children.size else 0 }

// Counts the subsets of `keys` that aren't stored, or returns none as soon as it's past `limit`.
// It only goes down branches where one is missing, so its work grows with the count that it
// reaches, and not with the number of stored subsets.
// allow(deep-input): it goes no deeper than the trie, or than a set that fits a budget.
pub fn Node.count_missing(self, keys: [K], limit: Size) -> Size? {
  spec is_sound = @is_closed() and is_path(keys)

  claim terminates
  claim if result is some(count) { count <= limit }
  claim if is_sound {
    if result is some(count) { count == @missing(keys) } else { @missing(keys) > limit }
  }

  if @find(keys) is not none {
    proof if is_sound { none_missing(self, keys) }
    return 0
  }

  rest = keys[1..]
  proof if is_sound and @children.get(keys[0]) is some(child) {
    children_are_closed(self, keys[0], child)
  }

  with_first = match @children.get(keys[0]) {
    some(child) => try child.count_missing(rest, limit)
    none => if rest.size <= 56 { 1 << rest.size } else { return none }
  }

  if with_first > limit { return none }
  with_first + try @count_missing(rest, limit - with_first)
}

// Stores each nonempty subset of `keys` at `level`, unless it's already stored that low.
// allow(deep-input): it goes no deeper than the trie, or than a set that fits a budget.
internal fn Node.add_subsets(edit self, keys: [K], level: Level) {
  proved require @is_closed(), is_path(keys), @size + @missing(keys) <= 1 << 56
  decreases keys.size
  claim terminates
  claim never panics except ["deep recursion"]
  claim is_inserted(old self, self, keys, level)
  claim @size == old @size + (old self).missing(keys)
  claim every key: K {
    keys.has(key) or identical(@children.get(key), (old @children).get(key))
  }

  // A set that's low enough already has subsets that are too.
  if keys.is_empty() or (@find(keys) is some(node) and node.level <= level) {
    proof none_missing(self, keys)
    return
  }

  rest = keys[1..]
  @add_subsets(rest, level)
  spec middle = self
  if not @children.has(keys[0]) {
    @children[keys[0]] = Node.new(level)
    @size += 1
  }

  edit child = @children[keys[0]]
  size_before = child.size
  if level < child.level { child.level = level }
  spec lowered_child = child
  proof children_are_closed(old self, keys[0], child)
  proof missing_under_child(old self, keys[0], child, rest)
  child.add_subsets(rest, level)

  // For some types of key, the prover needs this to see that the new size fits.
  prove @size + child.size - size_before == old @size + (old self).missing(keys) <= 1 << 56
  @size += child.size - size_before

  // Without this, some types of key need the prover's longer search.
  prove @size == total_size(@children)
  proof insert_step(old self, middle, lowered_child, self, keys, level)
}

// Swaps the value at `path`, which has to be stored, for another.
internal fn Node.replace_value(edit self, path: [K], take value: V?) -> V? {
  proved require @at(path) is not none
  claim (old self).at(path) is some(slot) and identical(result, slot.value)
  claim is_revalued(old self, self, path, old value)
  claim @size == old @size

  if not path.is_empty() { return @children[path[0]].replace_value(path[1..], value) }
  previous = @boxed.take()
  if take value is some(new) { @boxed = Box.of(new) }
  some(unboxed(try previous))
}

fn unboxed<V: Owned>(take box: Box<V>) -> V { box.value }

// In the three searches for supersets, `prefix` is the way from the root to this node. Each adds a
// key to it on the way down, and takes that off on the way back.

// Removes the nodes whose paths from here have all of `keys`, and returns how many there were.
// allow(deep-input): it goes no deeper than the trie, or than a set that fits a budget.
pub fn Node.remove_supersets(edit self, keys: [K], index: Index<K>, edit prefix: List<K>) -> Size {
  spec is_sound = (old self).is_searchable(index, old prefix) and is_path(keys)

  require not keys.is_empty()
  decreases (keys.size, @size)
  claim terminates
  claim never panics except ["deep recursion"]
  claim result == old @size - @size
  claim prefix == old prefix
  claim if is_sound { is_pruned(old self, self, keys) }

  // A set that isn't stored has no stored supersets.
  if @find(keys) is none {
    proof if is_sound { already_pruned(self, keys) }
    return 0
  }

  first = keys[0]
  branches = @branches(keys, index, prefix)
  var removed = 0
  for at, key in branches {
    invariant total_size(@children) == @size - removed and 0 <= removed <= @size
    invariant prefix == old prefix
    invariant every each: K {
      if branches[..at].has(each) {
        @children.get(each) is some(child)
          and if is_sound { is_pruned((old @children)[each], child, keys) }
      } else {
        identical(@children.get(each), (old @children).get(each))
      }
    }

    prove not branches[..at].has(key)
    proof if is_sound { child_is_sound(old self, key, index, prefix) }
    prove @children[key].size < old @size
    prefix.push(key)
    removed += @children[key].remove_supersets(keys, index, edit prefix)
    _ = prefix.pop()
  }

  prove not branches.has(first)
  proof if is_sound { child_is_sound(old self, first, index, prefix) }
  if keys.size > 1 {
    prefix.push(first)
    removed += @children[first].remove_supersets(keys[1..], index, edit prefix)
    _ = prefix.pop()
  } else {
    removed += 1 + @children[first].size
    _ = @children.swap_remove(first)
  }

  @size -= removed
  proof if is_sound { prune_step(old self, self, keys, branches) }
  removed
}

// Raises the nodes whose paths from here have all of `keys` to `level`, unless they're that high.
// allow(deep-input): it goes no deeper than the trie, or than a set that fits a budget.
pub fn Node.raise_supersets(
  edit self,
  keys: [K],
  index: Index<K>,
  edit prefix: List<K>,
  level: Level,
) {
  spec is_sound = (old self).is_searchable(index, old prefix) and is_path(keys)

  decreases (keys.size, @size)
  claim terminates
  claim never panics except ["deep recursion"]
  claim @size == old @size
  claim prefix == old prefix
  claim if is_sound { is_raised(old self, self, keys, level) }

  if keys.is_empty() { return @raise_all(level) }

  // A set that's high enough already has supersets that are too.
  if not @has_below(level, keys) {
    proof if is_sound { already_raised(self, keys, level) }
    return
  }

  first = keys[0]
  branches = @branches_below(level, keys, index, prefix)
  for at, key in branches {
    invariant total_size(@children) == @size
    invariant prefix == old prefix
    invariant every each: K {
      if branches[..at].has(each) {
        @children.get(each) is some(child)
          and if is_sound { is_raised((old @children)[each], child, keys, level) }
      } else {
        identical(@children.get(each), (old @children).get(each))
      }
    }

    prove not branches[..at].has(key)
    proof if is_sound { child_is_sound(old self, key, index, prefix) }
    prove @children[key].size < old @size
    prefix.push(key)
    @children[key].raise_supersets(keys, index, edit prefix, level)
    _ = prefix.pop()
  }

  prove not branches.has(first)
  proof if is_sound { child_is_sound(old self, first, index, prefix) }
  prefix.push(first)
  @children[first].raise_supersets(keys[1..], index, edit prefix, level)
  _ = prefix.pop()
  proof if is_sound { raise_step(old self, self, keys, branches, level) }
}

// Raises this node and all that are under it to `level`, unless they're that high.
// allow(deep-input): it goes no deeper than the trie, or than a set that fits a budget.
fn Node.raise_all(edit self, level: Level) {
  spec is_sound = (old self).is_closed()

  decreases @size
  claim terminates
  claim never panics except ["deep recursion"]
  claim @size == old @size
  claim if is_sound { is_raised(old self, self, [], level) }

  if @level < level { @level = level }
  for key, edit child in @children {
    invariant every each: K {
      if (old @children).has(each) and not _rest.has(each) {
        @children.get(each) is some(done)
          and if is_sound { is_raised((old @children)[each], done, [], level) }
      } else {
        identical(@children.get(each), (old @children).get(each))
      }
    }

    proof if is_sound {
      children_are_closed(old self, key, child)
      if level <= child.level { high_child_is_raised(old self, key, level) }
    }

    if child.level < level { child.raise_all(level) }
  }

  proof if is_sound { raise_all_step(old self, self, level) }
}

// Removes the nodes under this one that are above `level`.
// allow(deep-input): it goes no deeper than the trie, or than a set that fits a budget.
pub fn Node.cut_above(edit self, level: Level) {
  decreases @size
  claim terminates
  claim never panics except ["deep recursion"]
  claim is_cut(old self, self, level)
  claim @size <= old @size

  @children.retain((_, child) => child.level <= level)

  // The prover finds these steps by itself for some types of key, but not for all.
  prove total_size(@children) <= old @size
  for _, edit child in @children {
    invariant total_size(@children) <= old @size

    child.cut_above(level)
  }

  prove every key: K {
    is_child_cut((old @children).get(key), @children.get(key), level)
  }

  var kept = 0
  for _, child in @children {
    // The prover finds this one by itself too, but not for every type of key.
    invariant kept + _rest.entry_list().sum(entry => 1 + entry.value.size) == total_size(@children)

    kept += 1 + child.size
  }

  @size = kept
  proof cut_step(old self, self, level)
}

// Frees the spare room in this node and those under it.
// allow(deep-input): it goes no deeper than the trie, or than a set that fits a budget.
pub fn Node.shrink_to_fit(edit self) {
  decreases @size
  claim terminates
  claim never panics except ["deep recursion"]
  claim has_same_sets(old self, self) and @size == old @size

  @children.shrink_to_fit()
  for _, edit child in @children { child.shrink_to_fit() }
}

// Makes an index of the pairs under this node.
internal fn Node.pairs(self) -> Pairs<K> {
  proved require @is_closed()
  claim result.covers(self)

  var pairs = Pairs<K>.new()
  for low, child in @children {
    invariant every a: K {
      every b: K {
        if @has_pair(a, b) and not _rest.has(a) { pairs.has(a, b) }
      }
    }

    for high, _ in child.children {
      invariant every b: K {
        if child.children.has(b) and not _rest.has(b) { pairs.has(low, b) }
      }

      proof paths_are_short(self, [low, high])
      pairs.add(low, high)
    }
  }

  pairs
}

// The functions that list sets add them to `out`. `prefix` is the way from the root to this node.

// Lists this node and all that are under it.
pub fn Node.list_all(self, prefix: [K], edit out: List<Simplex<K>>) {
  claim every set: Simplex<K> {
    times(out, set) == times(old out, set) + Int(@holds(prefix, set))
  }

  claim out.size == old out.size + @size + Int(prefix.size > 0)

  for key, child in @children {
    invariant every set: Simplex<K> {
      times(out, set)
        == times(old out, set) + Int(
          @holds(prefix, set)
            and set.keys.size > prefix.size
            and not _rest.has(set.keys[prefix.size])
        )
    }

    invariant out.size + _rest.entry_list().sum(entry => 1 + entry.value.size)
      == old out.size + @size

    child.list_all(prefix + [key], edit out)
  }

  @list_self(prefix, edit out)
}

// Lists the nodes that have no children.
pub fn Node.list_leaves(self, prefix: [K], edit out: List<Simplex<K>>) {
  claim every set: Simplex<K> {
    times(out, set) == times(old out, set) + Int(@holds_leaf(prefix, set))
  }

  for key, child in @children {
    invariant every set: Simplex<K> {
      times(out, set)
        == times(old out, set) + Int(
          @holds_leaf(prefix, set)
            and set.keys.size > prefix.size
            and not _rest.has(set.keys[prefix.size])
        )
    }

    child.list_leaves(prefix + [key], edit out)
  }

  if @children.is_empty() { @list_self(prefix, edit out) }
}

// Lists this node, and those under it that can be reached by `keys` alone.
pub fn Node.list_subsets(self, keys: Set<K>, prefix: [K], edit out: List<Simplex<K>>) {
  claim every set: Simplex<K> {
    times(out, set) == times(old out, set) + Int(@holds_subset(prefix, set, keys))
  }

  branches = @children_among(keys)
  for at, key in branches {
    invariant every set: Simplex<K> {
      times(out, set)
        == times(old out, set)
          + Int(@holds_subset(prefix, set, keys) and goes_through(set, prefix, branches[..at]))
    }

    prove not branches[..at].has(key)
    proof held_by_child(self, prefix, key)
    @children[key].list_subsets(keys, prefix + [key], edit out)
  }

  @list_self(prefix, edit out)
}

// Lists the nodes under this one whose paths from here have all of `keys`.
pub fn Node.list_supersets(
  self,
  keys: [K],
  index: Index<K>,
  edit prefix: List<K>,
  edit out: List<Simplex<K>>,
) {
  spec is_sound = @is_searchable(index, old prefix) and is_path(keys)

  claim prefix == old prefix
  claim if is_sound {
    every set: Simplex<K> {
      times(out, set) == times(old out, set) + Int(@holds_superset(old prefix, set, keys))
    }
  }

  if keys.is_empty() { return @list_all(prefix, edit out) }

  // A set that isn't stored has no stored supersets.
  if @find(keys) is none {
    proof if is_sound {
      prove every set: Simplex<K> { not @holds_superset(prefix, set, keys) } by {
        closed_at(self, set.keys[prefix.size..], keys)
      }
    }

    return
  }

  first = keys[0]
  branches = @branches(keys, index, prefix)
  for at, key in branches {
    invariant prefix == old prefix
    invariant if is_sound {
      every set: Simplex<K> {
        times(out, set)
          == times(old out, set) + Int(
            @holds_superset(old prefix, set, keys) and goes_through(set, old prefix, branches[..at])
          )
      }
    }

    prove not branches[..at].has(key)
    proof if is_sound {
      child_is_sound(self, key, index, prefix)
      superset_held_by_child(self, branches, keys, prefix, key)
    }

    prefix.push(key)
    @children[key].list_supersets(keys, index, edit prefix, edit out)
    _ = prefix.pop()
  }

  prove not branches.has(first)
  proof if is_sound {
    child_is_sound(self, first, index, prefix)
    superset_held_by_child(self, branches, keys, prefix, first)
  }

  prefix.push(first)
  @children[first].list_supersets(keys[1..], index, edit prefix, edit out)
  _ = prefix.pop()
}

fn Node.list_self(self, prefix: [K], edit out: List<Simplex<K>>) {
  claim every set: Simplex<K> {
    times(out, set)
      == times(old out, set) + Int(@holds(prefix, set) and set.keys.size == prefix.size)
  }

  claim out.size == old out.size + Int(prefix.size > 0)

  if not prefix.is_empty() { out.push(Simplex { keys: prefix, level: @level }) }
}

// Returns a search's branches, which are the keys of the children that have all of `keys` under
// them.
fn Node.branches(self, keys: [K], index: Index<K>, prefix: [K]) -> List<K> {
  require not keys.is_empty()

  claim every each in result { @children.has(each) and each < keys[0] }
  claim result.all_distinct(each => each)
  claim if @is_searchable(index, prefix) { @are_branches(result, keys) }

  // The search would turn back from a wrong branch anyway. But in one tight loop, the waits for
  // memory overlap, and the search then finds its nodes in the cache. So this pass saves time even
  // when it drops nothing.
  var found = index.possible_branches(self, keys, prefix)
  found.retain(each => @children.get(each)?.find(keys) is not none)
  found
}

// Returns those of the branches that have something to raise to `level`. Leaving out the others in
// the same pass saves a second visit to each, which adds up for a key that has many high pairs.
fn Node.branches_below(self, level: Level, keys: [K], index: Index<K>, prefix: [K]) -> List<K> {
  require not keys.is_empty()

  claim every each in result { @children.has(each) and each < keys[0] }
  claim result.all_distinct(each => each)
  claim if @is_searchable(index, prefix) { @are_branches_below(result, keys, level) }

  var found = index.possible_branches(self, keys, prefix)
  found.retain(each => @children.get(each) is some(child) and child.has_below(level, keys))
  found
}

fn Node.has_below(self, level: Level, path: [K]) -> Bool {
  @find(path) is some(node) and node.level < level
}

// Either side may be huge, so this goes through the smaller one.
pub fn Node.children_among(self, keys: Set<K>) -> List<K> {
  claim every each: K { result.has(each) == (@has_child(each) and keys.has(each)) }
  claim result.all_distinct(each => each)

  var found = List<K>()
  if keys.size < @children.size {
    for key in keys {
      if @children.has(key) { found.push(key) }
    }
  } else {
    for key, _ in @children {
      if keys.has(key) { found.push(key) }
    }
  }

  found
}

// The claims above are written in terms of these definitions.

// What the trie holds for one set.
pub spec data Slot<V: Owned> { level: Level, value: V? }

spec fn Node.slot(self) -> Slot<V> {
  Slot { level: @level, value: if @boxed is some(box) { some(box.value) } else { none } }
}

pub spec fn Node.at(self, path: [K]) -> Slot<V>? {
  if path.size == 0 { return @slot() }
  (try @children.get(path[0])).at(path[1..])
}

pub spec fn is_revalued<K: Key + Ordered + Copy + Owned, V: Owned>(
  before: Node<K, V>,
  after: Node<K, V>,
  changed: [K],
  value: V?,
) -> Bool {
  every path: Keys<K> {
    identical(after.at(path.list), revalued(before.at(path.list), path.list == changed, value))
  }
}

pub spec fn revalued<V: Owned>(slot: Slot<V>?, is_changed: Bool, value: V?) -> Slot<V>? {
  if is_changed { Slot { level: (try slot).level, value } } else { slot }
}

// Every path is in ascending order, and has each of its parts at a level no higher.
pub spec fn Node.is_closed(self) -> Bool {
  opaque
  every whole: Keys<K> {
    every part: Keys<K> { @is_closed_at(whole.list, part.list) }
  }
}

pub spec fn Node.is_closed_at(self, whole: [K], part: [K]) -> Bool {
  above = @at(whole) else return true
  is_path(whole)
    and if is_part(part, whole) { @at(part) is some(below) and below.level <= above.level }
}

pub spec fn is_inserted<K: Key + Ordered + Copy + Owned, V: Owned>(
  before: Node<K, V>,
  after: Node<K, V>,
  keys: [K],
  level: Level,
) -> Bool {
  opaque
  every path: Keys<K> {
    identical(
      after.at(path.list),
      if is_part(path.list, keys) {
        some(lowered(before.at(path.list), level))
      } else {
        before.at(path.list)
      },
    )
  }
}

// How many nonempty subsets of `keys` aren't stored.
pub spec fn Node.missing(self, keys: [K]) -> Int {
  claim result >= 0

  first = keys.first() else return 0
  rest = keys[1..]
  @missing(rest)
    + if @children.get(first) is some(child) { child.missing(rest) } else { 1 << rest.size }
}

pub spec fn is_pruned<K: Key + Ordered + Copy + Owned, V: Owned>(
  before: Node<K, V>,
  after: Node<K, V>,
  keys: [K],
) -> Bool {
  opaque
  every path: Keys<K> {
    identical(
      after.at(path.list),
      if has_all(path.list, keys) { none } else { before.at(path.list) },
    )
  }
}

pub spec fn is_raised<K: Key + Ordered + Copy + Owned, V: Owned>(
  before: Node<K, V>,
  after: Node<K, V>,
  keys: [K],
  level: Level,
) -> Bool {
  opaque
  every path: Keys<K> {
    identical(
      after.at(path.list),
      if has_all(path.list, keys) {
        raised(before.at(path.list), level)
      } else {
        before.at(path.list)
      },
    )
  }
}

pub spec fn raised<V: Owned>(slot: Slot<V>?, level: Level) -> Slot<V>? {
  stored = try slot
  if stored.level < level { Slot { level, value: stored.value } } else { stored }
}

pub spec fn Node.has_child(self, key: K) -> Bool { @children.has(key) }

pub spec fn Node.has_pair(self, low: K, high: K) -> Bool {
  @children.get(low) is some(child) and child.children.has(high)
}

pub spec fn Node.is_searchable(self, index: Index<K>, prefix: [K]) -> Bool {
  @is_closed() and index.covers(self, prefix)
}

// Whether `branches` are all below `keys`, and include each key that can be put in front of them.
pub spec fn Node.are_branches(self, branches: [K], keys: [K]) -> Bool {
  opaque
  keys.size > 0 and every key in branches { key < keys[0] } and every key: K {
    if @at([key] + keys) is not none { branches.has(key) }
  }
}

// The same, but they need only include a key if that makes a set that's below `level`.
spec fn Node.are_branches_below(self, branches: [K], keys: [K], level: Level) -> Bool {
  opaque
  keys.size > 0 and every key in branches { key < keys[0] } and every key: K {
    if @at([key] + keys) is some(slot) and slot.level < level { branches.has(key) }
  }
}

pub spec fn lowered<V: Owned>(slot: Slot<V>?, level: Level) -> Slot<V> {
  stored = slot else return Slot { level, value: none }
  if level < stored.level { Slot { level, value: stored.value } } else { stored }
}

// Whether the node at `path` and all those on the way to it are at or below `level`.
pub spec fn Node.is_low(self, path: [K], level: Level) -> Bool {
  path.size == 0
    or (@children.get(path[0]) is some(child)
      and child.level <= level
      and child.is_low(path[1..], level))
}

pub spec fn is_cut<K: Key + Ordered + Copy + Owned, V: Owned>(
  before: Node<K, V>,
  after: Node<K, V>,
  level: Level,
) -> Bool {
  every path: Keys<K> {
    identical(
      after.at(path.list),
      if before.is_low(path.list, level) { before.at(path.list) } else { none },
    )
  }
}

// Whether two tries hold the same sets, with the same levels and values.
pub spec fn has_same_sets<K: Key + Ordered + Copy + Owned, V: Owned>(
  before: Node<K, V>,
  after: Node<K, V>,
) -> Bool {
  every path: Keys<K> { identical(after.at(path.list), before.at(path.list)) }
}

// How many times a list has a set, at its level.
pub spec fn times<K: Key + Ordered + Copy + Owned>(sets: [Simplex<K>], set: Simplex<K>) -> Int {
  sets.count(each => identical(each, set))
}

// Whether the set is at this node or under it, if `prefix` is the way to this node.
pub spec fn Node.holds(self, prefix: [K], set: Simplex<K>) -> Bool {
  set.keys.size > 0
    and prefix.is_prefix_of(set.keys)
    and @at(set.keys[prefix.size..]) is some(slot)
    and identical(F64(slot.level), set.level)
}

pub spec fn Node.holds_subset(self, prefix: [K], set: Simplex<K>, keys: Set<K>) -> Bool {
  @holds(prefix, set) and every at in prefix.size..set.keys.size { keys.has(set.keys[at]) }
}

pub spec fn Node.holds_superset(self, prefix: [K], set: Simplex<K>, keys: [K]) -> Bool {
  @holds(prefix, set) and has_all(set.keys[prefix.size..], keys)
}

pub spec fn Node.holds_leaf(self, prefix: [K], set: Simplex<K>) -> Bool {
  @holds(prefix, set) and @key_after(set.keys[prefix.size..]) is none
}

// A key that leads on from `path`, if there is one.
pub spec fn Node.key_after(self, path: [K]) -> K? {
  if path.size == 0 { return (try @children.entry_list().first()).key }
  (try @children.get(path[0])).key_after(path[1..])
}

// Whether the set's next key after `prefix` is one of `branches`.
spec fn goes_through<K: Key + Ordered + Copy + Owned>(
  set: Simplex<K>,
  prefix: [K],
  branches: [K],
) -> Bool {
  set.keys.size > prefix.size and branches.has(set.keys[prefix.size])
}

spec fn total_size<K: Key + Ordered + Copy + Owned, V: Owned>(children: Map<K, Node<K, V>>) -> Int {
  children.entry_list().sum(entry => 1 + entry.value.size)
}
