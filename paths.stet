// A set's path in the trie, which is its keys in ascending order, and the words that claims use for
// paths.

pub fn ascending<K: Key + Ordered + Copy + Owned>(keys: [K]) -> List<K> {
  claim is_path(result) and has_all(result, keys) and has_all(keys, result)

  var path = keys.sorted()
  path.dedup()
  path
}

// Any list of keys, of any length, for a claim to range over.
pub spec data Keys<K: Exact> { list: List<K> }

pub spec fn is_path<K: Exact + Ordered>(keys: [K]) -> Bool {
  every j in 0..keys.size {
    every i in 0..j { keys[i] < keys[j] }
  }
}

pub spec fn has_all<K: Exact + Equal>(whole: [K], part: [K]) -> Bool {
  every key in part { whole.has(key) }
}

// Whether `part` is the path of a nonempty subset of `whole`.
pub spec fn is_part<K: Exact + Ordered>(part: [K], whole: [K]) -> Bool {
  part.size > 0 and is_path(part) and has_all(whole, part)
}
