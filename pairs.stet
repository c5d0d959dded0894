// An index of the stored pairs by their larger key. The trie only leads from a key to larger ones,
// so without this, a search for supersets would have to try every smaller key in the tree.

pub type Pairs<K: Key + Ordered + Copy + Owned> { smaller: Map<K, Set<K>> }

pub fn Pairs.new() -> Pairs<K> { Pairs { smaller: Map() } }

// Returns the smaller keys that `key` is paired with, or none if there are none.
pub fn Pairs.below(self, key: K) -> read Set<K>? {
  from self

  @smaller.get(key)
}

pub fn Pairs.add(edit self, low: K, high: K) { @smaller.get_or_insert(high, Set()).add(low) }

// Adds every pair of these keys, which are in ascending order.
pub fn Pairs.add_all(edit self, keys: [K]) {
  for at, high in keys {
    for low in keys[..at] { @add(low, high) }
  }
}

pub fn Pairs.remove(edit self, low: K, high: K) {
  edit lows = @smaller.get(high) else return
  lows.swap_remove(low)
  if lows.is_empty() { @smaller.swap_remove(high) }
}

// Removes the pairs whose larger key is `high`.
pub fn Pairs.remove_below(edit self, high: K) { @smaller.swap_remove(high) }
