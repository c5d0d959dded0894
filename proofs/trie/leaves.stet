// The lemmas about leaves, where the maximal and largest sets are found.
part of trie

pub proof fn key_after_leads_on<K: Key + Ordered + Copy + Owned, V: Owned>(
  node: Node<K, V>,
  path: [K],
) {
  decreases path.size
  claim if node.key_after(path) is some(key) { node.at(path + [key]) is not none }

  if path.size > 0 and node.children.get(path[0]) is some(child) {
    key_after_leads_on(child, path[1..])
  }
}

pub proof fn leaf_is_an_end<K: Key + Ordered + Copy + Owned, V: Owned>(
  node: Node<K, V>,
  path: [K],
  key: K,
) {
  require node.key_after(path) is none
  decreases path.size
  claim node.at(path + [key]) is none

  if path.size > 0 and node.children.get(path[0]) is some(child) {
    leaf_is_an_end(child, path[1..], key)
  }
}

// A key that leads on from a path leads on from each part of it.
pub proof fn superset_is_leaf<K: Key + Ordered + Copy + Owned, V: Owned>(
  node: Node<K, V>,
  leaf: [K],
  whole: [K],
) {
  require node.is_closed(), is_part(leaf, whole), node.key_after(leaf) is none
  claim node.key_after(whole) is none

  key_after_leads_on(node, whole)
  if node.key_after(whole) is some(key) {
    leaf_is_an_end(node, leaf, key)
    closed_at(node, whole + [key], leaf + [key])
  }
}
