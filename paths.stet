// A set's path in the trie, which is its keys in ascending order, and the words that claims use for
// paths.

pub fn ascending<K: Key + Ordered + Copy + Owned>(keys: [K]) -> List<K> {
  claim result == path_of(keys)

  var path = keys.sorted()
  spec sorted = path
  prove sorted.sorted((a, b) => a < b)
  path.dedup()
  proof deduped_is_path(sorted)
  proof same_path(path, path_of(keys))
  path
}

// Any list of keys, of any length, for a claim to range over.
pub spec data Keys<K: Exact> { list: List<K> }

pub spec fn is_path<K: Exact + Ordered>(keys: [K]) -> Bool {
  every j in 0..keys.size {
    every i in 0..j { keys[i] < keys[j] }
  }
}

pub spec fn has_all<K: Exact + Equal>(whole: [K], part: [K]) -> Bool {
  every key in part { whole.has(key) }
}

// Whether `part` is the path of a nonempty subset of `whole`.
pub spec fn is_part<K: Exact + Ordered>(part: [K], whole: [K]) -> Bool {
  part.size > 0 and is_path(part) and has_all(whole, part)
}

pub spec fn has_same<K: Exact + Equal>(a: [K], b: [K]) -> Bool { has_all(a, b) and has_all(b, a) }

pub spec fn path_of<K: Exact + Ordered>(keys: [K]) -> List<K> {
  opaque

  claim is_path(result) and has_same(result, keys)
  claim (result.size == 0) == (keys.size == 0)
  claim result.size <= keys.size

  first = keys.first() else return []
  rest = path_of(keys[1..])
  prove rest.count(key => key < first) + rest.count(key => first < key) <= rest.size
  lows = rest.filter(key => key < first)
  highs = rest.filter(key => first < key)
  prove is_path(lows) and is_path(highs)
  proof joined_is_path(lows, first, highs)
  lows + [first] + highs
}

proof fn joined_is_path<K: Exact + Ordered>(lows: [K], middle: K, highs: [K]) {
  require is_path(lows), every low in lows { low < middle }
  require is_path(highs), every high in highs { middle < high }
  claim is_path(lows + [middle] + highs)
}

proof fn deduped_is_path<K: Exact + Ordered>(keys: [K]) {
  require keys.sorted((a, b) => a < b)
  claim is_path(keys.deduped())
}

// A set has only one path.
pub proof fn same_path<K: Exact + Ordered>(a: [K], b: [K]) {
  require is_path(a), is_path(b)
  claim (a == b) == has_same(a, b)

  if has_same(a, b) { same_members_sorted(a, b, (x, y) => x < y) }
}

// A part of a path is all of it, or is shorter.
pub proof fn part_is_shorter<K: Exact + Ordered>(part: [K], whole: [K]) {
  require is_path(part), is_path(whole), has_all(whole, part)
  claim part == whole or part.size < whole.size

  pigeonhole(part, key => key, whole)
  same_path(part, whole)
}

pub proof fn path_without<K: Exact + Ordered>(path: [K], at: Int) {
  require is_path(path), 0 <= at < path.size
  claim is_path(path.without(at)) and has_all(path, path.without(at))
  claim not path.without(at).has(path[at])
}

// Whether `part` is `whole` without one key, which isn't its last.
pub spec fn is_one_short<K: Exact + Equal>(part: [K], whole: [K]) -> Bool {
  any at in 0..whole.size - 1 { part == whole.without(at) }
}

// A new key goes at the end of a path, or somewhere before that.
pub proof fn path_with_key<K: Exact + Ordered>(path: [K], key: K, longer: [K]) {
  require is_path(path), not path.has(key), is_path(longer), has_same(longer, path + [key])
  claim longer == path + [key] or is_one_short(path, longer)

  if longer.find(key) is some(at) { same_path(path, longer.without(at)) }
}

pub spec fn replaced<K: Exact + Equal>(keys: [K], gone: K, new: K) -> List<K> {
  opaque

  claim result.size == keys.size
  claim every i in 0..keys.size {
    result[i] == if keys[i] == gone { new } else { keys[i] }
  }

  keys.map(key => if key == gone { new } else { key })
}

pub proof fn replaced_members<K: Exact + Equal>(keys: [K], gone: K, new: K) {
  claim every key in replaced(keys, gone, new) {
    (key == new and keys.has(gone)) or (key != gone and keys.has(key))
  }

  claim every key in keys {
    replaced(keys, gone, new).has(if key == gone { new } else { key })
  }
}

// Two sets with `key` can become `set` when it's replaced: one without `into`, and one with both.
pub proof fn sources_of_merge<K: Exact + Equal>(source: [K], key: K, into: K, set: [K]) {
  spec only_key = replaced(set, into, key)
  spec both = set + [key]

  require key != into, source.has(key)

  claim has_all(both, only_key)
  claim if set.has(into) { not (has_same(only_key, source) and has_same(both, source)) }
  claim if has_same(replaced(source, key, into), set) {
    set.has(into)
      and not set.has(key)
      and if source.has(into) { has_same(both, source) } else { has_same(only_key, source) }
  }

  claim if set.has(into)
      and not set.has(key)
      and (has_same(only_key, source) or has_same(both, source)) {
    has_same(replaced(source, key, into), set)
  }
}
