// An index of the stored pairs by their larger key. The trie only leads from a key to larger ones,
// so without this, a search for supersets would have to try every smaller key in the tree.

import ./paths { is_path }
import ./trie { Node }

pub type Pairs<K: Key + Ordered + Copy + Owned> { smaller: Map<K, Set<K>> }
  claim every high, lows in @smaller {
    every low in lows { low < high }
  }

pub spec fn Pairs.has(self, low: K, high: K) -> Bool {
  @smaller.get(high) is some(lows) and lows.has(low)
}

// Whether `low` is the smaller key of a pair with each of `keys`.
pub spec fn Pairs.has_each(self, low: K, keys: [K]) -> Bool {
  opaque

  claim if result and keys.size > 0 { low < keys[0] }

  every high in keys { @has(low, high) }
}

// Whether it has each pair under `node`.
pub spec fn Pairs.covers<K, V: Owned>(self, node: Node<K, V>) -> Bool {
  every low: K {
    every high: K {
      if node.has_pair(low, high) { @has(low, high) }
    }
  }
}

pub fn Pairs.new() -> Pairs<K> { Pairs { smaller: Map() } }

// Returns the smaller keys that `key` is paired with, or none if there are none.
pub fn Pairs.below(self, key: K) -> read Set<K>? {
  from self

  @smaller.get(key)
}

pub fn Pairs.count_below(self, key: K) -> Size { @below(key)?.size else 0 }

// Returns whether the pair is new.
pub fn Pairs.add(edit self, low: K, high: K) -> ignorable Bool {
  require low < high

  claim every a: K {
    every b: K {
      @has(a, b) == ((old self).has(a, b) or (a == low and b == high))
    }
  }

  @smaller.get_or_insert(high, Set()).add(low)
}

// Adds every pair of these keys, which are in ascending order. Returns whether any is new.
internal fn Pairs.add_all(edit self, keys: [K]) -> ignorable Bool {
  proved require is_path(keys)
  claim every a: K {
    every b: K {
      if (old self).has(a, b) or (a < b and keys.has(a) and keys.has(b)) { @has(a, b) }
    }
  }

  var has_new = false
  for at, high in keys {
    for done, low in keys[..at] {
      invariant every a: K {
        every b: K {
          if (old self).has(a, b) { @has(a, b) }
        }
      }

      invariant every j in 0..at {
        every i in 0..j { @has(keys[i], keys[j]) }
      }

      invariant every i in 0..done { @has(keys[i], high) }

      if @add(low, high) { has_new = true }
    }
  }

  has_new
}

pub fn Pairs.remove(edit self, low: K, high: K) {
  claim every a: K {
    every b: K {
      @has(a, b) == ((old self).has(a, b) and not (a == low and b == high))
    }
  }

  edit lows = @smaller.get(high) else return
  lows.swap_remove(low)
  if lows.is_empty() { @smaller.swap_remove(high) }
}

// Removes the pairs whose larger key is `high`.
pub fn Pairs.remove_below(edit self, high: K) { @smaller.swap_remove(high) }
