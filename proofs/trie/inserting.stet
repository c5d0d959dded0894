// The lemmas about an insertion, and about how many of its subsets are missing.
part of trie

// Applies `is_inserted` to one path.
pub proof fn inserted_at<K: Key + Ordered + Copy + Owned, V: Owned>(
  before: Node<K, V>,
  after: Node<K, V>,
  keys: [K],
  level: Level,
  path: [K],
) {
  require is_inserted(before, after, keys, level)
  claim identical(
    after.at(path),
    if is_part(path, keys) { some(lowered(before.at(path), level)) } else { before.at(path) },
  )
}

// A part of `keys` either starts with the first key, or does without it.
proof fn split_part<K: Exact + Ordered>(path: [K], keys: [K]) {
  require path.size > 0, keys.size > 0, is_path(keys)
  claim if path[0] == keys[0] {
    not is_part(path, keys[1..])
      and is_part(path, keys) == (path.size == 1 or is_part(path[1..], keys[1..]))
  } else {
    is_part(path, keys) == is_part(path, keys[1..])
  }
}

// The subsets without the first key make `middle`. Those with it are then added under `child`.
proof fn insert_step<K: Key + Ordered + Copy + Owned, V: Owned>(
  before: Node<K, V>,
  middle: Node<K, V>,
  child: Node<K, V>,
  after: Node<K, V>,
  keys: [K],
  level: Level,
) {
  require keys.size > 0, is_path(keys), is_inserted(before, middle, keys[1..], level)
  require stands_for_child(child, before, keys[0])
  require identical(child.slot(), lowered(before.at([keys[0]]), level))
  require after.children.get(keys[0]) is some(grown) and is_inserted(child, grown, keys[1..], level)
  require identical(after.slot(), middle.slot())
  require every key: K {
    key == keys[0] or identical(after.children.get(key), middle.children.get(key))
  }

  claim is_inserted(before, after, keys, level)

  prove every path: Keys<K> {
    identical(
      after.at(path.list),
      if is_part(path.list, keys) {
        some(lowered(before.at(path.list), level))
      } else {
        before.at(path.list)
      },
    )
  } by {
    if path.list.size > 0 {
      split_part(path.list, keys)
      if path.list[0] == keys[0] {
        inserted_at(child, after.children[keys[0]], keys[1..], level, path.list[1..])
      }
    }
  }
}

pub proof fn none_missing<K: Key + Ordered + Copy + Owned, V: Owned>(node: Node<K, V>, keys: [K]) {
  require node.is_closed(), node.at(keys) is not none
  decreases keys.size
  claim node.missing(keys) == 0

  if keys.size > 0 {
    none_missing(node, keys[1..])
    children_are_closed(node, keys[0], node.children[keys[0]])
    none_missing(node.children[keys[0]], keys[1..])
  }
}

proof fn missing_under_child<K: Key + Ordered + Copy + Owned, V: Owned>(
  node: Node<K, V>,
  key: K,
  child: Node<K, V>,
  keys: [K],
) {
  require stands_for_child(child, node, key)
  decreases keys.size
  claim child.missing(keys)
    == if node.children.get(key) is some(real) { real.missing(keys) } else { (1 << keys.size) - 1 }

  if keys.size > 0 { missing_under_child(node, key, child, keys[1..]) }
}

// If each set that's one key short of `keys` is stored, only the set itself can be missing.
pub proof fn one_missing<K: Key + Ordered + Copy + Owned, V: Owned>(node: Node<K, V>, keys: [K]) {
  require node.is_closed(), every at in 0..keys.size { node.at(keys.without(at)) is not none }
  decreases keys.size
  claim node.missing(keys) <= 1

  if keys.size > 0 {
    rest = keys[1..]
    none_missing(node, rest)
    if node.children.get(keys[0]) is some(child) {
      children_are_closed(node, keys[0], child)
      prove every at in 0..rest.size { child.at(rest.without(at)) is not none } by {
        prove node.at(keys.without(at + 1)) is not none
      }

      one_missing(child, rest)
    } else {
      // The first key isn't stored, so it's the only one. Dropping another would leave a stored
      // set.
      prove keys.size == 1
    }
  }
}
