// The lemmas about cutting at a level.
part of trie

spec fn is_child_cut<K: Key + Ordered + Copy + Owned, V: Owned>(
  before: Node<K, V>?,
  after: Node<K, V>?,
  level: Level,
) -> Bool {
  if before is some(child) and child.level <= level {
    after is some(kept) and is_cut(child, kept, level)
  } else {
    after is none
  }
}

proof fn cut_step<K: Key + Ordered + Copy + Owned, V: Owned>(
  before: Node<K, V>,
  after: Node<K, V>,
  level: Level,
) {
  require identical(after.slot(), before.slot())
  require every key: K {
    is_child_cut(before.children.get(key), after.children.get(key), level)
  }

  claim is_cut(before, after, level)
}

// In a closed trie, a path's own level decides whether a cut keeps it.
pub proof fn cut_at<K: Key + Ordered + Copy + Owned, V: Owned>(
  before: Node<K, V>,
  after: Node<K, V>,
  level: Level,
  path: [K],
) {
  require before.is_closed(), is_cut(before, after, level)
  claim identical(
    after.at(path),
    if path.size > 0 and before.at(path) is some(slot) and slot.level > level {
      none
    } else {
      before.at(path)
    },
  )

  low_path(before, level, path)
}

proof fn low_path<K: Key + Ordered + Copy + Owned, V: Owned>(
  node: Node<K, V>,
  level: Level,
  path: [K],
) {
  require node.is_closed()
  decreases path.size
  claim node.is_low(path, level)
    == (path.size == 0 or (node.at(path) is some(slot) and slot.level <= level))

  if path.size > 0 and node.children.get(path[0]) is some(child) {
    children_are_closed(node, path[0], child)
    low_path(child, level, path[1..])
    closed_at(node, path, [path[0]])
  }
}
