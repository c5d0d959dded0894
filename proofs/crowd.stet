// The lemmas behind the claims about the index of crowded sets.
part of crowd

// Only a set with a newly crowded key can need more in the index.
proof fn other_sets_stay_known<K: Key + Ordered + Copy + Owned>(
  before: Crowd<K>,
  after: Crowd<K>,
  added: [K],
) {
  require identical(after.thirds, before.thirds)
  require every key: K {
    if after.keys.has(key) { before.keys.has(key) or added.has(key) }
  }

  claim every set: Keys<K> {
    if before.knows(set.list) and every key in added { not set.list.has(key) } {
      after.knows(set.list)
    }
  }
}

// In a closed trie, each triple of a stored set is stored.
pub proof fn known_by_triples<K: Key + Ordered + Copy + Owned, V: Owned>(
  crowd: Crowd<K>,
  root: Node<K, V>,
) {
  require root.is_closed()
  require every path: Keys<K> {
    if path.list.size == 3 and root.at(path.list) is not none { crowd.knows(path.list) }
  }

  claim root.is_known(crowd, [])

  prove every path: Keys<K> {
    if root.at(path.list) is not none { crowd.knows(path.list) }
  } by {
    set = path.list
    if root.at(set) is not none {
      prove every high in 0..set.size {
        every middle in 0..high {
          every low in 0..middle { crowd.knows_triple(set[low], set[middle], set[high]) }
        }
      } by {
        triple = Keys<K> { list: [set[low], set[middle], set[high]] }
        trie.closed_at(root, set, triple.list)
        prove crowd.knows_pair(triple.list, 0, 2) and crowd.knows_pair(triple.list, 1, 2)
      }
    }
  }
}

spec fn Crowd.knows_triple(self, low: K, middle: K, high: K) -> Bool {
  if @keys.has(high) {
    (not @keys.has(low) or @has_third(low, high, middle))
      and (not @keys.has(middle) or @has_third(middle, high, low))
  }
}

proof fn listed_are_known<K: Key + Ordered + Copy + Owned, V: Owned>(
  crowd: Crowd<K>,
  root: Node<K, V>,
  sets: [Simplex<K>],
) {
  require every set: Simplex<K> { trie.times(sets, set) == Int(root.holds([], set)) }
  require root.is_closed(), crowd.knows_triples_of(sets)
  claim root.is_known(crowd, [])

  prove every path: Keys<K> {
    if path.list.size == 3 and root.at(path.list) is not none { crowd.knows(path.list) }
  } by {
    if path.list.size == 3 and root.at(path.list) is some(slot) {
      prove trie.times(sets, Simplex<K> { keys: path.list, level: slot.level }) == 1
    }
  }

  known_by_triples(crowd, root)
}

proof fn part_is_known<K: Key + Ordered + Copy + Owned>(crowd: Crowd<K>, part: [K], set: [K]) {
  require is_path(set), is_part(part, set), crowd.knows(set)
  claim crowd.knows(part)
}

pub proof fn known_after_insert<K: Key + Ordered + Copy + Owned, V: Owned>(
  before: Node<K, V>,
  after: Node<K, V>,
  set: [K],
  level: trie.Level,
  earlier: Crowd<K>,
  crowd: Crowd<K>,
) {
  require is_path(set), trie.is_inserted(before, after, set, level)
  require before.is_known(earlier, []), crowd.knows_all_of(earlier), crowd.knows(set)
  claim after.is_known(crowd, [])

  prove every path: Keys<K> {
    if after.at(path.list) is not none { crowd.knows(path.list) }
  } by {
    if is_part(path.list, set) { part_is_known(crowd, path.list, set) }
  }
}
