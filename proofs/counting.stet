// The lemmas that count a trie's nodes, which show that a merge has room.
part of trie

// Lists the way to this node, which is `start`, and to each one under it.
spec fn Node.all_paths(self, start: [K]) -> List<Keys<K>> {
  opaque

  decreases @size
  claim result.size == 1 + @size
  claim result.all_distinct(each => each)
  claim every path: Keys<K> { result.has(path) == @reaches(start, path.list) }

  var found: List<Keys<K>> = [Keys<K> { list: start }]
  for key, child in @children {
    invariant found.size + _rest.entry_list().sum(entry => 1 + entry.value.size) == 1 + @size
    invariant found.all_distinct(each => each)
    invariant every path: Keys<K> {
      found.has(path)
        == (@reaches(start, path.list)
          and (path.list.size == start.size or not _rest.has(path.list[start.size])))
    }

    proof reached_by_child(self, start, key)
    more = child.all_paths(start + [key])
    proof joined_are_distinct(found, more)
    found = found + more
  }

  found
}

spec fn Node.reaches(self, start: [K], path: [K]) -> Bool {
  start.is_prefix_of(path) and @at(path[start.size..]) is not none
}

proof fn reached_by_child<K: Key + Ordered + Copy + Owned, V: Owned>(
  node: Node<K, V>,
  start: [K],
  key: K,
) {
  require node.children.has(key)
  claim every path: Keys<K> {
    node.children[key].reaches(start + [key], path.list)
      == (node.reaches(start, path.list)
        and path.list.size > start.size
        and path.list[start.size] == key)
  }
}

proof fn joined_are_distinct<T: Exact + Equal>(a: [T], b: [T]) {
  require a.all_distinct(each => each), b.all_distinct(each => each)
  require every each in b { not a.has(each) }
  claim (a + b).all_distinct(each => each)
}

// A trie that loses some paths, and gains none, is smaller by at least that many.
pub proof fn lost_paths_make_room<K: Key + Ordered + Copy + Owned, V: Owned>(
  before: Node<K, V>,
  after: Node<K, V>,
  keys: [K],
  lost: [Keys<K>],
) {
  require is_pruned(before, after, keys), lost.all_distinct(each => each)
  require every path in lost {
    before.at(path.list) is not none and has_all(path.list, keys)
  }

  claim after.size + lost.size <= before.size

  all = before.all_paths([])
  kept = after.all_paths([])

  pigeonhole(kept + lost, each => each, all)
}

// If each set that's one key short of `keys` is stored, only the set itself can be missing.
pub proof fn one_missing<K: Key + Ordered + Copy + Owned, V: Owned>(node: Node<K, V>, keys: [K]) {
  require node.is_closed(), every at in 0..keys.size { node.at(keys.without(at)) is not none }
  decreases keys.size
  claim node.missing(keys) <= 1

  if keys.size > 0 {
    rest = keys[1..]
    none_missing(node, rest)
    if node.children.get(keys[0]) is some(child) {
      children_are_closed(node, keys[0], child)
      prove every at in 0..rest.size { child.at(rest.without(at)) is not none } by {
        prove node.at(keys.without(at + 1)) is not none
      }

      one_missing(child, rest)
    } else if rest.size > 0 {}
  }
}
