// The two indexes that guide a search for supersets, and all of their upkeep. A change that only
// moves levels or values needs none.

part proofs/index

import ./crowd { Crowd }
import ./pairs { Pairs }
import ./paths { Keys, is_part, is_path }
import ./trie { Node, Simplex }

pub type Index<K: Key + Ordered + Copy + Owned> {
  pub readonly pairs: Pairs<K>,
  pub readonly crowd: Crowd<K>,
}

pub fn Index.new() -> Index<K> { Index { pairs: Pairs.new(), crowd: Crowd.new() } }

// Adds a set that has just been inserted into `root`, and its subsets.
internal fn Index.add<K, V: Owned>(edit self, root: Node<K, V>, path: [K]) {
  proved require root.is_closed(), is_path(path), @covers_all_but(root, path)
  claim @covers(root, [])

  has_new_pair = @pairs.add_all(path)
  @crowd.add_set(path)
  proof covered_after_add(old self, self, root, path)
  if not has_new_pair { return }

  for key in path {
    if @crowd.is_newly_crowded(key, root, @pairs) { @add_crowded_key(root, key) }
  }
}

fn Index.add_crowded_key<K, V: Owned>(edit self, root: Node<K, V>, key: K) {
  proved require root.is_searchable(self, [])
  claim @covers(root, [])

  var prefix = List<K>(), sets = List<Simplex<K>>()
  root.list_supersets([key], self, edit prefix, edit sets)
  @crowd.add_key(key, sets)
  proof crowd.covered_after_new_key(old @crowd, @crowd, root, key, sets)
}

// Removes a set and its supersets from `root`, and from here. One call does both, since the search
// needs the pairs as they were, and finding the lost pairs needs the trie as it was.
internal fn Index.remove_from<K, V: Owned>(edit self, edit root: Node<K, V>, path: [K]) -> Size {
  proved require root.is_searchable(self, []), is_path(path), path.size > 0
  claim trie.is_pruned(old root, root, path) and result == (old root).size - root.size
  claim @covers(root, [])

  larger_keys = if path.size == 1 and root.find(path) is some(node) {
    node.child_keys()
  } else {
    []
  }

  var prefix = List<K>()
  removed = root.remove_supersets(path, self, edit prefix)
  proof {
    stays_covered(old root, root, self)
    pairs_after_prune(old root, root, path)
  }

  if path.size == 1 {
    @pairs.remove_below(path[0])
    for high in larger_keys { @pairs.remove(path[0], high) }
  } else if path.size == 2 {
    @pairs.remove(path[0], path[1])
  }

  removed
}

// Forgets the pairs that a cut took from `root`. As after a removal, the triples wait for
// `rebuild`.
internal fn Index.follow_cut<K, V: Owned>(edit self, root: Node<K, V>) {
  proved require root.is_closed(), @crowd.covers(root, [])
  claim @covers(root, [])

  @pairs = root.pairs()
}

// Forgets all that `root` has lost, and frees its memory.
internal fn Index.rebuild<K, V: Owned>(edit self, root: Node<K, V>) {
  proved require root.is_closed(), @crowd.covers(root, [])
  claim @covers(root, [])

  @pairs = root.pairs()
  @crowd.rebuild(root)
}

// Returns the keys of a node's children that the indexes can't rule out as branches of a search for
// `keys`. It goes by the triples where that's quicker, and otherwise by the pairs.
pub fn Index.possible_branches<K, V: Owned>(
  self,
  node: Node<K, V>,
  keys: [K],
  prefix: [K],
) -> List<K> {
  require not keys.is_empty()

  claim every each in result { node.has_child(each) and each < keys[0] }
  claim result.all_distinct(each => each)
  claim if node.is_searchable(self, prefix) { node.are_branches(result, keys) } by {
    indexes_have_branches(node, self, prefix, keys, result)
  }

  // A single key has no pair to look up, and a few children are quicker to try than a set's pairs.
  is_worth_asking = 1 < prefix.size + keys.size < node.child_count()
  if is_worth_asking and @crowd.has_keys(prefix) and @crowd.has_keys(keys) {
    thirds = @crowd.fewest_thirds(prefix + keys, prefix.size) else return []

    // A key's neighbors are used more often, so they're quicker to go through unless they're many
    // more. After many removals, they may even be fewer.
    if keys.all(key => @pairs.count_below(key) >= 2 * thirds.size) {
      var found = node.children_among(thirds)
      found.retain(each => each < keys[0])
      return found
    }
  }

  @possible_by_pairs(node, keys)
}

// Returns the keys of the children that are the smaller key of a pair with each of `keys`.
fn Index.possible_by_pairs<K, V: Owned>(self, node: Node<K, V>, keys: [K]) -> List<K> {
  require not keys.is_empty()

  claim every each: K {
    result.has(each) == (node.has_child(each) and @pairs.has_each(each, keys))
  }

  claim result.all_distinct(each => each)

  // Any of the keys may be a hub, so this starts from the one that has the fewest pairs.
  rarest = keys.min_by(key => @pairs.count_below(key)) else panic("there's a key")
  var found = node.children_among(@pairs.below(rarest) else return [])
  for at, key in keys {
    invariant every each: K {
      found.has(each)
        == (node.has_child(each) and @pairs.has(each, rarest) and @pairs.has_each(each, keys[..at]))
    }

    if key == rarest { continue }
    lows = @pairs.below(key) else return []
    found.retain(each => lows.has(each))
  }

  found
}

// The claims above are written in terms of these definitions. An index covers a set if it has all
// that it should of that set's pairs or triples. It may have more.

// Whether both indexes cover each set under `node`, if `prefix` is the way to that.
pub spec fn Index.covers<K, V: Owned>(self, node: Node<K, V>, prefix: [K]) -> Bool {
  @pairs.covers(node) and @crowd.covers(node, prefix)
}

// Whether they cover each set in `root` that isn't a subset of `path`.
pub spec fn Index.covers_all_but<K, V: Owned>(self, root: Node<K, V>, path: [K]) -> Bool {
  opaque
  every low: K {
    every high: K {
      if root.has_pair(low, high) {
        @pairs.has(low, high) or (low < high and path.has(low) and path.has(high))
      }
    }
  }
    and every set: Keys<K> {
      if root.at(set.list) is not none { @crowd.covers_set(set.list) or is_part(set.list, path) }
    }
}
