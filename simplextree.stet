// A simplex tree: a store of sets of keys, each at a level, such as the distance at which it forms.
// Every nonempty subset of a stored set is stored too, at a level no higher.
//
// A set is passed as a list of its keys. Their order doesn't matter, and nor do repeats.

pub module

import ./trie { Level, Node }

pub type SimplexTree<K: Key + Ordered + Copy + Owned> {
  // The most sets that the tree may hold, counting those that were added as subsets.
  pub readonly budget: Size,
  // How many sets it holds.
  pub readonly size: Size,
  root: Node<K>,
}

// Why a call was refused. A call that's refused changes nothing.
pub type Refusal = empty_set | nan_level | over_budget(Size)

Refusal is Shown {
  fn text(self) -> Text {
    match self {
      :empty_set => "a set needs at least one key"
      :nan_level => "a level can't be NaN"
      :over_budget(budget) =>
        "the tree would exceed its budget of {budget.with_noun("set", "sets")}"
    }
  }
}

// Makes an empty tree that will hold at most `budget` sets. A set of n keys takes up to 2^n - 1.
pub fn SimplexTree.new(budget: Size) -> SimplexTree<K> {
  SimplexTree { budget, size: 0, root: Node.new(-F64.infinity()) }
}

// Returns a set's level, or none if it isn't stored.
pub fn SimplexTree.level(self, keys: [K]) -> F64? {
  if keys.is_empty() { return none }
  (try @root.find(ascending(keys))).level
}

pub fn SimplexTree.has(self, keys: [K]) -> Bool { @level(keys) is not none }

// Stores a set and its missing subsets at `level`, and returns how many sets that added. Any of
// them that's already stored keeps the lower of its own level and this one.
pub fn SimplexTree.insert(edit self, keys: [K], level: F64) -> ignorable Size fails Refusal {
  if keys.is_empty() { fail :empty_set }
  checked_level = Level.of(level) else fail :nan_level
  path = ascending(keys)
  added = @root.count_missing(path) else fail :over_budget(@budget)
  if added > @budget - @size { fail :over_budget(@budget) }

  @root.add_subsets(path, checked_level)
  @size += added
  added
}

// Returns a set's path in the trie.
fn ascending<K: Key + Ordered + Copy + Owned>(keys: [K]) -> List<K> {
  var path = keys.sorted()
  path.dedup()
  path
}
