// The lemmas that show that a closed trie's children are closed, and that changes leave it closed.
part of trie

// Applies `is_closed` to two paths.
pub proof fn closed_at<K: Key + Ordered + Copy + Owned, V: Owned>(
  node: Node<K, V>,
  whole: [K],
  part: [K],
) {
  require node.is_closed()
  claim node.is_closed_at(whole, part)
}

// `child` is the node's child, or a new one if it has none. Its own level makes no difference.
spec fn stands_for_child<K: Key + Ordered + Copy + Owned, V: Owned>(
  child: Node<K, V>,
  node: Node<K, V>,
  key: K,
) -> Bool {
  if node.children.get(key) is some(real) {
    identical(child.children, real.children)
  } else {
    child.children.size == 0
  }
}

proof fn child_closed_at<K: Key + Ordered + Copy + Owned, V: Owned>(
  node: Node<K, V>,
  key: K,
  child: Node<K, V>,
  whole: [K],
  part: [K],
) {
  require node.is_closed()
  require stands_for_child(child, node, key)
  claim child.is_closed_at(whole, part)

  if whole.size > 0 and child.at(whole) is not none { closed_at(node, [key] + whole, [key] + part) }
}

proof fn children_are_closed<K: Key + Ordered + Copy + Owned, V: Owned>(
  node: Node<K, V>,
  key: K,
  child: Node<K, V>,
) {
  require node.is_closed()
  require stands_for_child(child, node, key)
  claim child.is_closed()

  prove every whole: Keys<K> {
    every part: Keys<K> { child.is_closed_at(whole.list, part.list) }
  } by {
    child_closed_at(node, key, child, whole.list, part.list)
  }
}

pub proof fn insert_keeps_closed<K: Key + Ordered + Copy + Owned, V: Owned>(
  before: Node<K, V>,
  after: Node<K, V>,
  keys: [K],
  level: Level,
) {
  require before.is_closed(), is_inserted(before, after, keys, level)
  claim after.is_closed()
}

pub proof fn prune_keeps_closed<K: Key + Ordered + Copy + Owned, V: Owned>(
  before: Node<K, V>,
  after: Node<K, V>,
  keys: [K],
) {
  require before.is_closed(), is_pruned(before, after, keys)
  claim after.is_closed()
}

pub proof fn raise_keeps_closed<K: Key + Ordered + Copy + Owned, V: Owned>(
  before: Node<K, V>,
  after: Node<K, V>,
  keys: [K],
  level: Level,
) {
  require before.is_closed(), is_raised(before, after, keys, level)
  claim after.is_closed()
}

pub proof fn new_value_keeps_closed<K: Key + Ordered + Copy + Owned, V: Owned>(
  before: Node<K, V>,
  after: Node<K, V>,
  path: [K],
  value: V?,
) {
  require before.is_closed(), is_revalued(before, after, path, value)
  claim after.is_closed()
}
