// The lemmas about removing a set's supersets.
part of trie

proof fn already_pruned<K: Key + Ordered + Copy + Owned, V: Owned>(node: Node<K, V>, keys: [K]) {
  require node.is_closed(), is_path(keys), node.at(keys) is none
  claim is_pruned(node, node, keys)
}

proof fn prune_step<K: Key + Ordered + Copy + Owned, V: Owned>(
  before: Node<K, V>,
  after: Node<K, V>,
  keys: [K],
  branches: [K],
) {
  require before.is_closed(), before.are_branches(branches, keys), is_path(keys), keys.size > 0
  require identical(after.slot(), before.slot()), before.children.has(keys[0])
  require if keys.size == 1 {
    not after.children.has(keys[0])
  } else {
    after.children.get(keys[0]) is some(child)
      and is_pruned(before.children[keys[0]], child, keys[1..])
  }

  require every key: K {
    if before.children.has(key) and branches.has(key) {
      after.children.get(key) is some(child) and is_pruned(before.children[key], child, keys)
    } else {
      key == keys[0] or identical(after.children.get(key), before.children.get(key))
    }
  }

  claim is_pruned(before, after, keys)

  prove every path: Keys<K> {
    identical(
      after.at(path.list),
      if has_all(path.list, keys) { none } else { before.at(path.list) },
    )
  } by {
    if path.list.size > 0 { split_superset(before, branches, keys, path.list) }
  }
}
