// An index of the sets whose keys are all crowded, which means that each is in many pairs.
//
// To extend a set by a smaller key than its last, a search can try each neighbor of the key that
// has the fewest. That's only slow if every key is crowded. So for those sets, this lists the keys
// that work, and a tree with no such sets spends no memory on it.

import ./paths { Keys, has_all, is_part, is_path }
import ./trie { Node, Simplex }

// A key is crowded once it has been in more pairs than this.
pub const few_pairs = 64

pub type Crowd<K: Key + Ordered + Copy + Owned> {
  keys: Set<K>,
  // For each set that it tracks, the keys below its last that make a stored set with it. It may
  // also have keys that made a set which has since been removed.
  joiners: Map<List<K>, Set<K>>,
}

pub fn Crowd.new() -> Crowd<K> { Crowd { keys: Set(), joiners: Map() } }

pub fn Crowd.has_key(self, key: K) -> Bool { @keys.has(key) }

// Whether it tracks the set `start + end`. The index of pairs already serves single keys.
pub fn Crowd.tracks(self, start: [K], end: [K]) -> Bool {
  start.size + end.size > 1 and start.all(key => @keys.has(key)) and end.all(key => @keys.has(key))
}

// Returns the keys that may join a tracked set below its last key, or none if there are none.
pub fn Crowd.joiners_of(self, set: [K]) -> read Set<K>? {
  from self

  @joiners.get(set)
}

// Adds a key that has become crowded. `sets` has to be all that have it.
pub fn Crowd.add_key(edit self, key: K, sets: [Simplex<K>]) {
  @keys.add(key)
  for set in sets { @add_set(set.keys) }
}

// Adds the subsets of `set` that `root` is about to gain, and that have its first `fixed` keys.
// allow(deep-input): it goes no deeper than a set that fits a budget.
pub fn Crowd.add_missing<K, V: Owned>(edit self, root: Node<K, V>, set: [K], fixed: Size = 0) {
  decreases set.size

  if set.size < 3 or not set.any(key => @keys.has(key)) or root.find(set) is not none { return }
  @add_set(set)
  if set.size == 3 { return }
  for gap in fixed..set.size { @add_missing(root, set[..gap] + set[gap + 1..], gap) }
}

fn Crowd.add_set(edit self, set: [K]) {
  for gap in 0..set.size - 1 {
    if @tracks(set[..gap], set[gap + 1..]) {
      @joiners.get_or_insert(set[..gap] + set[gap + 1..], Set()).add(set[gap])
    }
  }
}

// Forgets the sets that `root` has lost, and the keys too.
pub fn Crowd.rebuild<K, V: Owned>(edit self, root: Node<K, V>) {
  @keys.retain(key => root.find([key]) is not none)
  @keys.shrink_to_fit()
  if @joiners.is_empty() { return }

  @joiners = Map()
  var sets = List<Simplex<K>>()
  root.list_all([], edit sets)
  for set in sets { @add_set(set.keys) }
}
