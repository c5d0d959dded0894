// An index of the triples around each pair of crowded keys, which are keys with many neighbors.
//
// To extend a set by a smaller key than its last, a search can try each neighbor of the key that
// has the fewest. That's only slow if every key is crowded, and then it can try just the keys that
// make a triple with one of the set's pairs. A tree with no such pairs spends no memory on this.
//
// Larger sets aren't indexed, since that would make a large group many times as costly to insert.

part proofs/crowd

import ./paths { Keys, is_part, is_path }
import ./trie { Node, Simplex }

// A key is crowded once it has been in more pairs than this.
pub const few_pairs = 64

pub type Crowd<K: Key + Ordered + Copy + Owned> {
  keys: Set<K>,
  // For each pair of those keys, the keys below the larger that make a stored triple with it. It
  // may also have those of triples that have since been removed.
  thirds: Map<(K, K), Set<K>>,
}

pub fn Crowd.new() -> Crowd<K> {
  claim every set: Keys<K> { result.knows(set.list) }

  Crowd { keys: Set(), thirds: Map() }
}

pub fn Crowd.has_key(self, key: K) -> Bool { @keys.has(key) }

// Whether it can help with the set `start + end`.
pub fn Crowd.tracks(self, start: [K], end: [K]) -> Bool {
  claim result == @is_tracked(start + end)

  start.size + end.size > 1 and start.all(key => @keys.has(key)) and end.all(key => @keys.has(key))
}

// Returns some keys that include all that can go into a tracked set at position `gap`, or none if
// no key can.
pub fn Crowd.candidates(self, set: [K], gap: Size) -> read Set<K>? {
  from self

  require set.size > 1, gap < set.size

  claim every key: K {
    if @allows(set, gap, key) { result is some(found) and found.has(key) }
  }

  // Any of the pairs may be in many triples, so this finds the one that's in the fewest.
  var fewest: read Set<K> = try @thirds.get((set[set.size - 2], set[set.size - 1]))
  for high in gap..set.size {
    for low in 0..min(high, set.size - 2) {
      invariant every key: K {
        if @allows(set, gap, key) { fewest.has(key) }
      }

      thirds = try @thirds.get((set[low], set[high]))
      if thirds.size < fewest.size { fewest = thirds }
    }
  }

  fewest
}

// Adds every triple of these keys, which are in ascending order.
pub fn Crowd.add_all(edit self, set: [K]) {
  claim @knows_all_of(old self) and @knows(set)

  for high in 2..set.size {
    if not @keys.has(set[high]) { continue }
    spec before = self
    for low in 0..high {
      invariant @has_grown_from(before)
      invariant every done in 0..low { @knows_pair(set, done, high) }

      if @keys.has(set[low]) { @add_thirds(set, low, high) }
    }
  }
}

fn Crowd.add_thirds(edit self, set: [K], low: Size, high: Size) {
  require low < high < set.size

  claim @has_grown_from(old self) and @knows_pair(set, low, high)

  edit thirds = @thirds.get_or_insert((set[low], set[high]), Set())
  thirds.extend(set[..low])
  thirds.extend(set[low + 1..high])
}

// Adds a key that has become crowded. `sets` has to be all that have it.
pub fn Crowd.add_key(edit self, key: K, sets: [Simplex<K>]) {
  claim @knows_triples_of(sets)
  claim every set: Keys<K> {
    if (old self).knows(set.list) and not set.list.has(key) { @knows(set.list) }
  }

  @keys.add(key)
  @add_triples(sets)
}

fn Crowd.add_triples(edit self, sets: [Simplex<K>]) {
  claim @knows_all_of(old self) and @knows_triples_of(sets)

  for set in sets {
    if set.keys.size == 3 { @add_all(set.keys) }
  }
}

// Forgets the triples that `root` has lost, and the keys too.
pub fn Crowd.rebuild<K, V: Owned>(edit self, root: Node<K, V>) {
  claim if root.is_closed() and root.is_known(old self, []) { root.is_known(self, []) }

  @keys.retain(key => root.find([key]) is not none)
  @keys.shrink_to_fit()
  proof other_sets_stay_known(old self, self, [])
  if @thirds.is_empty() { return }

  @thirds = Map()
  var sets = List<Simplex<K>>()
  root.list_all([], edit sets)
  @add_triples(sets)
  proof if root.is_closed() { listed_are_known(self, root, sets) }
}

// The claims above are written in terms of these definitions.

pub spec fn Crowd.is_tracked(self, set: [K]) -> Bool {
  set.size > 1 and every key in set { @keys.has(key) }
}

pub spec fn Crowd.has_third(self, low: K, high: K, key: K) -> Bool {
  @thirds.get((low, high)) is some(keys) and keys.has(key)
}

// Whether `key` makes a triple with each of a set's pairs that ends at position `gap` or later.
pub spec fn Crowd.allows(self, set: [K], gap: Int, key: K) -> Bool {
  every high in 0..set.size {
    every low in 0..high { high < gap or @has_third(set[low], set[high], key) }
  }
}

// Whether it has all that it should of a set's triples.
pub spec fn Crowd.knows(self, set: [K]) -> Bool {
  opaque
  every high in 0..set.size {
    every low in 0..high { @knows_pair(set, low, high) }
  }
}

pub spec fn Crowd.knows_pair(self, set: [K], low: Int, high: Int) -> Bool {
  if 0 <= low < high < set.size and @keys.has(set[low]) and @keys.has(set[high]) {
    every at in 0..high { at == low or @has_third(set[low], set[high], set[at]) }
  }
}

pub spec fn Crowd.knows_triples_of(self, sets: [Simplex<K>]) -> Bool {
  every set in sets { set.keys.size != 3 or @knows(set.keys) }
}

pub spec fn Crowd.knows_all_of(self, before: Crowd<K>) -> Bool {
  every set: Keys<K> {
    if before.knows(set.list) { @knows(set.list) }
  }
}

spec fn Crowd.has_grown_from(self, before: Crowd<K>) -> Bool {
  identical(@keys, before.keys) and every low: K {
    every high: K {
      every key: K {
        if before.has_third(low, high, key) { @has_third(low, high, key) }
      }
    }
  }
}
