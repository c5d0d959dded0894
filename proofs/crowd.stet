// The lemmas behind the claims about the index of triples.
part of crowd

// Applies `Crowd.covers` to one prefix.
pub proof fn covered_at<K: Key + Ordered + Copy + Owned, V: Owned>(
  node: Node<K, V>,
  crowd: Crowd<K>,
  prefix: [K],
  rest: [K],
) {
  require crowd.covers(node, prefix)
  claim if node.at(rest) is not none { crowd.covers_set(prefix + rest) }
}

// A key that's no longer crowded leaves each set covered.
proof fn fewer_keys_need_no_more<K: Key + Ordered + Copy + Owned>(
  before: Crowd<K>,
  after: Crowd<K>,
) {
  require identical(after.thirds, before.thirds)
  require every key: K {
    if after.keys.has(key) { before.keys.has(key) }
  }

  claim every set: Keys<K> {
    if before.covers_set(set.list) { after.covers_set(set.list) }
  }
}

// In a closed trie, each triple of a stored set is stored.
proof fn covered_by_triples<K: Key + Ordered + Copy + Owned, V: Owned>(
  crowd: Crowd<K>,
  root: Node<K, V>,
) {
  require root.is_closed()
  require every path: Keys<K> {
    if path.list.size == 3 and root.at(path.list) is not none { crowd.covers_set(path.list) }
  }

  claim crowd.covers(root, [])

  prove every path: Keys<K> {
    if root.at(path.list) is not none { crowd.covers_set(path.list) }
  } by {
    set = path.list
    if root.at(set) is not none {
      prove every high in 0..set.size {
        every middle in 0..high {
          every low in 0..middle {
            if crowd.keys.has(set[high]) {
              (not crowd.keys.has(set[low]) or crowd.has_third(set[low], set[high], set[middle]))
                and (not crowd.keys.has(set[middle])
                  or crowd.has_third(set[middle], set[high], set[low]))
            }
          }
        }
      } by {
        triple = Keys<K> { list: [set[low], set[middle], set[high]] }
        trie.closed_at(root, set, triple.list)
        prove crowd.covers_pair(triple.list, 0, 2) and crowd.covers_pair(triple.list, 1, 2)
      }
    }
  }
}

proof fn covered_by_listing<K: Key + Ordered + Copy + Owned, V: Owned>(
  crowd: Crowd<K>,
  root: Node<K, V>,
  sets: [Simplex<K>],
) {
  require every set: Simplex<K> { trie.times(sets, set) == Int(root.holds([], set)) }
  require root.is_closed(), every set in sets { set.keys.size != 3 or crowd.covers_set(set.keys) }
  claim crowd.covers(root, [])

  prove every path: Keys<K> {
    if path.list.size == 3 and root.at(path.list) is not none { crowd.covers_set(path.list) }
  } by {
    if path.list.size == 3 and root.at(path.list) is some(slot) {
      prove trie.times(sets, Simplex<K> { keys: path.list, level: slot.level }) == 1
    }
  }

  covered_by_triples(crowd, root)
}

pub proof fn part_is_covered<K: Key + Ordered + Copy + Owned>(
  crowd: Crowd<K>,
  part: [K],
  set: [K],
) {
  require is_path(set), is_part(part, set), crowd.covers_set(set)
  claim crowd.covers_set(part)
}

// Only the sets with a newly crowded key can need more thirds.
pub proof fn covered_after_new_key<K: Key + Ordered + Copy + Owned, V: Owned>(
  before: Crowd<K>,
  after: Crowd<K>,
  root: Node<K, V>,
  key: K,
  sets: [Simplex<K>],
) {
  require root.is_closed(), before.covers(root, [])
  require every set: Simplex<K> {
    trie.times(sets, set) == Int(root.holds_superset([], set, [key]))
  }

  require every set in sets { set.keys.size != 3 or after.covers_set(set.keys) }
  require every set: Keys<K> {
    if before.covers_set(set.list) and not set.list.has(key) { after.covers_set(set.list) }
  }

  claim after.covers(root, [])

  prove every path: Keys<K> {
    if path.list.size == 3 and root.at(path.list) is not none { after.covers_set(path.list) }
  } by {
    if path.list.size == 3 and path.list.has(key) and root.at(path.list) is some(slot) {
      prove trie.times(sets, Simplex<K> { keys: path.list, level: slot.level }) == 1
    }
  }

  covered_by_triples(after, root)
}
