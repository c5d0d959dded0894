// An index of the sets whose keys are all crowded, which means that each is in many pairs.
//
// To extend a set by a smaller key than its last, a search can try each neighbor of the key that
// has the fewest. That's only slow if every key is crowded. So for those sets, this lists the keys
// that work, and a tree with no such sets spends no memory on it.

part proofs/crowd

import ./paths { Keys, has_all, is_part, is_path }
import ./trie { Node, Simplex }

// A key is crowded once it has been in more pairs than this.
pub const few_pairs = 64

pub type Crowd<K: Key + Ordered + Copy + Owned> {
  keys: Set<K>,
  // For each set that it tracks, the keys below its last that make a stored set with it. It may
  // also have keys that made a set which has since been removed.
  joiners: Map<List<K>, Set<K>>,
}

pub fn Crowd.new() -> Crowd<K> {
  claim every set: Keys<K> { result.knows(set.list) }

  Crowd { keys: Set(), joiners: Map() }
}

pub fn Crowd.has_key(self, key: K) -> Bool { @keys.has(key) }

// Whether it tracks the set `start + end`. The index of pairs already serves single keys.
pub fn Crowd.tracks(self, start: [K], end: [K]) -> Bool {
  claim result == @is_tracked(start + end)

  start.size + end.size > 1 and start.all(key => @keys.has(key)) and end.all(key => @keys.has(key))
}

// Returns the keys that may join a tracked set below its last key, or none if there are none.
pub fn Crowd.joiners_of(self, set: [K]) -> read Set<K>? {
  from self

  @joiners.get(set)
}

// Adds a key that has become crowded. `sets` has to be all that have it.
pub fn Crowd.add_key(edit self, key: K, sets: [Simplex<K>]) {
  claim every set in sets { @knows(set.keys) }
  claim every set: Keys<K> {
    if (old self).knows(set.list) and not set.list.has(key) { @knows(set.list) }
  }

  @keys.add(key)
  proof other_sets_stay_known(old self, self, [key])
  @add_sets(sets)
}

// Adds the subsets of `set` that `root` is about to gain, and that have its first `fixed` keys.
// allow(deep-input): it goes no deeper than a set that fits a budget.
pub fn Crowd.add_missing<K, V: Owned>(edit self, root: Node<K, V>, set: [K], fixed: Size = 0) {
  spec is_sound = root.is_closed() and is_path(set)

  require fixed <= set.size
  decreases set.size
  claim terminates
  claim never panics except ["deep recursion"]
  claim @knows_all_of(old self)
  claim if is_sound {
    every part: Keys<K> {
      if is_gained(part.list, root, set, fixed) { @knows(part.list) }
    }
  }

  if set.size < 3 or not set.any(key => @keys.has(key)) or root.find(set) is not none {
    proof if is_sound { nothing_to_add(self, root, set, fixed) }
    return
  }

  @add_set(set)
  for gap in fixed..set.size {
    invariant @knows_all_of(old self) and @knows(set)
    invariant if is_sound {
      every part: Keys<K> {
        if is_gained(part.list, root, set, fixed) {
          @knows(part.list) or is_gained(part.list, root, set, gap)
        }
      }
    }

    proof if is_sound { gained_with_or_without(root, set, gap) }
    if set.size > 3 { @add_missing(root, set[..gap] + set[gap + 1..], gap) }
  }

  proof if is_sound { gained_with_every_key(root, set) }
}

fn Crowd.add_sets(edit self, sets: [Simplex<K>]) {
  claim @knows_all_of(old self) and every set in sets { @knows(set.keys) }

  for at, set in sets {
    invariant @knows_all_of(old self) and every done in sets[..at] { @knows(done.keys) }

    @add_set(set.keys)
  }
}

fn Crowd.add_set(edit self, set: [K]) {
  claim @knows_all_of(old self) and @knows(set)

  for gap in 0..set.size - 1 {
    invariant identical(@keys, old @keys)
    invariant every other: Keys<K> {
      every key: K {
        if (old self).has_joiner(other.list, key) { @has_joiner(other.list, key) }
      }
    }

    invariant every done in 0..gap { @knows_gap(set, done) }

    if @tracks(set[..gap], set[gap + 1..]) {
      @joiners.get_or_insert(set[..gap] + set[gap + 1..], Set()).add(set[gap])
    }
  }
}

// Forgets the sets that `root` has lost, and the keys too.
pub fn Crowd.rebuild<K, V: Owned>(edit self, root: Node<K, V>) {
  claim if root.is_closed() and root.is_known(old self, []) { root.is_known(self, []) }

  @keys.retain(key => root.find([key]) is not none)
  @keys.shrink_to_fit()
  proof other_sets_stay_known(old self, self, [])
  if @joiners.is_empty() { return }

  @joiners = Map()
  var sets = List<Simplex<K>>()
  root.list_all([], edit sets)
  @add_sets(sets)
  proof listed_are_known(self, root, sets)
}

// The claims above are written in terms of these definitions.

pub spec fn Crowd.is_tracked(self, set: [K]) -> Bool {
  set.size > 1 and every key in set { @keys.has(key) }
}

pub spec fn Crowd.has_joiner(self, set: [K], key: K) -> Bool {
  @joiners.get(set) is some(keys) and keys.has(key)
}

// Whether a search can reach a set from each tracked one that lacks one key, other than its last.
pub spec fn Crowd.knows(self, set: [K]) -> Bool {
  opaque

  claim if set.size < 3 { result }

  every gap in 0..set.size - 1 { @knows_gap(set, gap) }
}

pub spec fn Crowd.knows_gap(self, set: [K], gap: Int) -> Bool {
  if 0 <= gap < set.size and @is_tracked(set.without(gap)) {
    @has_joiner(set.without(gap), set[gap])
  }
}

pub spec fn Crowd.knows_all_of(self, before: Crowd<K>) -> Bool {
  every set: Keys<K> {
    if before.knows(set.list) { @knows(set.list) }
  }
}

// Whether `part` is a subset of `set` that `root` lacks, and has its first `fixed` keys.
pub spec fn is_gained<K: Key + Ordered + Copy + Owned, V: Owned>(
  part: [K],
  root: Node<K, V>,
  set: [K],
  fixed: Int,
) -> Bool {
  opaque

  claim if result and is_path(set) { part.size <= set.size } by { paths.part_is_shorter(part, set) }

  is_part(part, set)
    and root.at(part) is none
    and every at, key in set { at >= fixed or part.has(key) }
}
