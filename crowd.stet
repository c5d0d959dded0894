// An index of the triples around each pair of crowded keys, which are keys with many neighbors.
//
// To extend a set by a smaller key than its last, a search can try each neighbor of the key that
// has the fewest. That's only slow if every key is crowded, and then it can try just the keys that
// make a triple with one of the set's pairs. A tree with no such pairs spends no memory on this.
//
// Larger sets aren't indexed, since that would make a large group many times as costly to insert.

part proofs/crowd

import ./pairs { Pairs }
import ./paths { Keys, is_part, is_path }
import ./trie { Node, Simplex }

// A key is crowded once it has been in more pairs than this.
const few_pairs = 64

pub type Crowd<K: Key + Ordered + Copy + Owned> {
  keys: Set<K>,
  // A pair's thirds are the keys below its larger one that make a stored triple with it. This has
  // them for each pair of crowded keys, and may also have those of triples that have since been
  // removed.
  thirds: Map<(K, K), Set<K>>,
}

pub fn Crowd.new() -> Crowd<K> {
  claim every set: Keys<K> { result.covers_set(set.list) }

  Crowd { keys: Set(), thirds: Map() }
}

// Whether a key has become crowded, and has yet to be added.
pub fn Crowd.is_newly_crowded<K, V: Owned>(
  self,
  key: K,
  root: Node<K, V>,
  pairs: Pairs<K>,
) -> Bool {
  not @keys.has(key) and pairs.count_below(key) + root.pairs_from(key) > few_pairs
}

pub fn Crowd.has_keys(self, keys: [K]) -> Bool {
  claim result == @are_crowded(keys)

  keys.all(key => @keys.has(key))
}

// Returns the thirds of one of a set's pairs, or none if one has none. If the set's keys are all
// crowded, those include each key that can go into it at position `gap`.
pub fn Crowd.fewest_thirds(self, set: [K], gap: Size) -> read Set<K>? {
  from self

  require set.size > 1, gap < set.size

  claim every key: K {
    if @is_third_of_each(set, gap, key) { result is some(found) and found.has(key) }
  }

  // Any of the pairs may be in many triples, so this finds the one that's in the fewest.
  var fewest: read Set<K> = try @thirds.get((set[set.size - 2], set[set.size - 1]))
  for high in gap..set.size {
    for low in 0..min(high, set.size - 2) {
      invariant every key: K {
        if @is_third_of_each(set, gap, key) { fewest.has(key) }
      }

      thirds = try @thirds.get((set[low], set[high]))
      if thirds.size < fewest.size { fewest = thirds }
    }
  }

  fewest
}

// Adds the thirds that a set gives to its pairs of crowded keys. Its keys are in ascending order.
pub fn Crowd.add_set(edit self, set: [K]) {
  claim @has_grown_from(old self) and @covers_set(set)

  for high in 2..set.size {
    if not @keys.has(set[high]) { continue }
    spec before = self
    for low in 0..high {
      invariant @has_grown_from(before)
      invariant every done in 0..low { @covers_pair(set, done, high) }

      if @keys.has(set[low]) { @add_thirds(set, low, high) }
    }
  }
}

fn Crowd.add_thirds(edit self, set: [K], low: Size, high: Size) {
  require low < high < set.size

  claim @has_grown_from(old self) and @covers_pair(set, low, high)

  edit thirds = @thirds.get_or_insert((set[low], set[high]), Set())
  thirds.extend(set[..low])
  thirds.extend(set[low + 1..high])
}

// Adds a key that has become crowded. `sets` has to be all that have it.
pub fn Crowd.add_key(edit self, key: K, sets: [Simplex<K>]) {
  claim every set in sets { set.keys.size != 3 or @covers_set(set.keys) }
  claim every set: Keys<K> {
    if (old self).covers_set(set.list) and not set.list.has(key) { @covers_set(set.list) }
  }

  @keys.add(key)
  @add_triples(sets)
}

fn Crowd.add_triples(edit self, sets: [Simplex<K>]) {
  claim @has_grown_from(old self)
  claim every set in sets { set.keys.size != 3 or @covers_set(set.keys) }

  for set in sets {
    if set.keys.size == 3 { @add_set(set.keys) }
  }
}

// Forgets the triples that `root` has lost, and the keys too.
pub fn Crowd.rebuild<K, V: Owned>(edit self, root: Node<K, V>) {
  claim if root.is_closed() and (old self).covers(root, []) { @covers(root, []) }

  @keys.retain(key => root.find([key]) is not none)
  @keys.shrink_to_fit()
  proof fewer_keys_need_no_more(old self, self)
  if @thirds.is_empty() { return }

  @thirds = Map()
  var sets = List<Simplex<K>>()
  root.list_all([], edit sets)
  @add_triples(sets)
  proof if root.is_closed() { covered_by_listing(self, root, sets) }
}

// The claims above are written in terms of these definitions.

// Whether it covers each set under `node`, if `prefix` is the way to that.
pub spec fn Crowd.covers<K, V: Owned>(self, node: Node<K, V>, prefix: [K]) -> Bool {
  opaque
  every rest: Keys<K> {
    if node.at(rest.list) is not none { @covers_set(prefix + rest.list) }
  }
}

// Whether it has all the thirds that a set gives to its pairs of crowded keys.
pub spec fn Crowd.covers_set(self, set: [K]) -> Bool {
  opaque
  every high in 0..set.size {
    every low in 0..high { @covers_pair(set, low, high) }
  }
}

spec fn Crowd.covers_pair(self, set: [K], low: Int, high: Int) -> Bool {
  if 0 <= low < high < set.size and @keys.has(set[low]) and @keys.has(set[high]) {
    every at in 0..high { at == low or @has_third(set[low], set[high], set[at]) }
  }
}

pub spec fn Crowd.are_crowded(self, keys: [K]) -> Bool {
  every key in keys { @keys.has(key) }
}

pub spec fn Crowd.has_third(self, low: K, high: K, key: K) -> Bool {
  @thirds.get((low, high)) is some(keys) and keys.has(key)
}

// Whether `key` is a third of each of a set's pairs that ends at position `gap` or later.
pub spec fn Crowd.is_third_of_each(self, set: [K], gap: Int, key: K) -> Bool {
  every high in 0..set.size {
    every low in 0..high { high < gap or @has_third(set[low], set[high], key) }
  }
}

pub spec fn Crowd.has_grown_from(self, before: Crowd<K>) -> Bool {
  identical(@keys, before.keys) and every low: K {
    every high: K {
      every key: K {
        if before.has_third(low, high, key) { @has_third(low, high, key) }
      }
    }
  }
}
