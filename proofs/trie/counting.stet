// The lemmas that count a trie's nodes. They show that a merge has room, and that paths are short.
part of trie

// Lists the way to this node, which is `start`, and to each one under it.
spec fn Node.all_paths(self, start: [K]) -> List<Keys<K>> {
  opaque

  decreases @size
  claim result.size == 1 + @size
  claim result.all_distinct(each => each)
  claim every path: Keys<K> { result.has(path) == @reaches(start, path.list) }

  var found: List<Keys<K>> = [Keys<K> { list: start }]
  for key, child in @children {
    invariant found.size + _rest.entry_list().sum(entry => 1 + entry.value.size) == 1 + @size
    invariant found.all_distinct(each => each)
    invariant every path: Keys<K> {
      found.has(path)
        == (@reaches(start, path.list)
          and (path.list.size == start.size or not _rest.has(path.list[start.size])))
    }

    proof reached_by_child(self, start, key)
    more = child.all_paths(start + [key])
    proof joined_are_distinct(found, more)
    found = found + more
  }

  found
}

spec fn Node.reaches(self, start: [K], path: [K]) -> Bool {
  start.is_prefix_of(path) and @at(path[start.size..]) is not none
}

proof fn reached_by_child<K: Key + Ordered + Copy + Owned, V: Owned>(
  node: Node<K, V>,
  start: [K],
  key: K,
) {
  require node.children.has(key)
  claim every path: Keys<K> {
    node.children[key].reaches(start + [key], path.list)
      == (node.reaches(start, path.list)
        and path.list.size > start.size
        and path.list[start.size] == key)
  }
}

proof fn joined_are_distinct<T: Exact + Equal>(a: [T], b: [T]) {
  require a.all_distinct(each => each), b.all_distinct(each => each)
  require every each in b { not a.has(each) }
  claim (a + b).all_distinct(each => each)
}

// A trie that loses some paths, and gains none, is smaller by at least that many.
pub proof fn lost_paths_make_room<K: Key + Ordered + Copy + Owned, V: Owned>(
  before: Node<K, V>,
  after: Node<K, V>,
  keys: [K],
  lost: [Keys<K>],
) {
  require is_pruned(before, after, keys), lost.all_distinct(each => each)
  require every path in lost {
    before.at(path.list) is not none and has_all(path.list, keys)
  }

  claim after.size + lost.size <= before.size

  all = before.all_paths([])
  kept = after.all_paths([])

  pigeonhole(kept + lost, each => each, all)
}

// How many nodes are in the branches that start with one of `keys`.
spec fn Node.size_among(self, keys: [K]) -> Int {
  @children.entry_list().sum(entry => if keys.has(entry.key) { 1 + entry.value.size } else { 0 })
}

proof fn size_among_step<K: Key + Ordered + Copy + Owned, V: Owned>(node: Node<K, V>, keys: [K]) {
  require keys.size > 0, is_path(keys), node.children.has(keys[0])
  claim node.size_among(keys) == node.size_among(keys[1..]) + 1 + node.children[keys[0]].size

  entries = node.children.entry_list()
  if entries.find_where(entry => entry.key == keys[0]) is some(at) {
    sum_differs_at(
      entries,
      at,
      entry => if keys.has(entry.key) { 1 + entry.value.size } else { 0 },
      entry => if keys[1..].has(entry.key) { 1 + entry.value.size } else { 0 },
    )
  }
}

proof fn subsets_take_room<K: Key + Ordered + Copy + Owned, V: Owned>(node: Node<K, V>, path: [K]) {
  require node.is_closed(), node.at(path) is not none
  decreases path.size
  claim (1 << path.size) - 1 <= node.size_among(path) <= node.size

  if path.size > 0 {
    closed_at(node, path, path[1..])
    subsets_take_room(node, path[1..])
    children_are_closed(node, path[0], node.children[path[0]])
    subsets_take_room(node.children[path[0]], path[1..])
    size_among_step(node, path)
  }
}

pub proof fn paths_are_short<K: Key + Ordered + Copy + Owned, V: Owned>(
  node: Node<K, V>,
  path: [K],
) {
  require node.is_closed()
  claim if node.at(path) is not none { is_path(path) and path.size <= 56 }

  if node.at(path) is not none { subsets_take_room(node, path) }
}
