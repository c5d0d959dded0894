// Draws large trees whose keys have many neighbors, and checks that a search costs about what it
// finds. Listing each set's subsets takes no search, and finds as many sets in all as listing each
// set's supersets does. So that gives the answer and the time limit.
import random
import simplextree { Simplex, SimplexTree }
import ./support/jobs { check_job }

type Tree = SimplexTree<Int, ()>

// Each group has a key from each of these ranges.
data Layer { group_count: Size, ranges: List<(Size, Size)> }

fn layer(group_count: Size, ranges: [(Size, Size)]) -> Layer { Layer { group_count, ranges } }

// Whether a key's neighbors sort before it or after it decides where a search has to look.
type Order = ascending | descending | shuffled

fn draw(edit rng: random.Rng, layers: [Layer], order: Order) -> Tree {
  var names = List.filled_by(2000, key => Int(key))
  match order {
    :ascending => {}
    :descending => names.reverse()
    :shuffled => rng.shuffle(edit names)
  }

  var tree = Tree.new(1_000_000)
  for each in layers {
    for _ in 0..each.group_count {
      tree.insert(each.ranges.map(((low, high)) => names[low + rng.below(high - low)]), rng.float())
    }
  }

  tree
}

fn raises_each(original: Tree, sets: [Simplex<Int>]) -> Bool {
  var tree = copy original
  for set in sets { tree.correct_level(set.keys, set.level + 2.0) }
  sets.all(set => tree.level(set.keys) == set.level + 2.0)
}

fn removes_each(original: Tree, sets: [Simplex<Int>]) -> Bool {
  var tree = copy original
  for set in reverse sets {
    if tree.remove(set.keys) != 1 { return false }
  }

  tree.size == 0
}

fn renames_each(original: Tree, sets: [Simplex<Int>]) -> Bool {
  var tree = copy original
  for set in sets {
    if set.keys is [key] { _ = tree.merge(key, into: key + 2000) }
  }

  tree.size == sets.size and sets.all(set => tree.has(set.keys.map(key => key + 2000)))
}

fn check_tree(name: Str, tree: Tree) {
  start = Clock.monotonic()
  sets = tree.sets()
  expected = sets.sum(set => tree.subsets(set.keys).size)
  limit = (Clock.monotonic() - start) * 12
  Console.print("{name}, with {tree.size} sets")
  check_job("  list", limit, () => sets.sum(set => tree.supersets(set.keys).size) == expected)
  check_job("  raise", limit, () => raises_each(tree, sets))
  check_job("  remove", limit, () => removes_each(tree, sets))
  check_job("  rename", limit, () => renames_each(tree, sets))
}

fn main() {
  var rng = random.new(1)
  all = (0, 700)
  others = (700, 1400)
  kinds: List<(Text, List<Layer>)> = [
    ("pairs of two kinds of key", [layer(200_000, [all, others])]),
    ("pairs, and some triples", [layer(200_000, [all, all]), layer(5000, [all, all, all])]),
    ("triples that seldom share a pair", [layer(70_000, [all, all, all])]),
    ("pairs that each meet a hub", [layer(150_000, [all, all, (700, 702)])]),
    ("quadruples", [layer(30_000, [all, all, all, all])]),
  ]

  for (name, layers) in kinds {
    for order in Order.all { check_tree("{name}, {order}", draw(edit rng, layers, order)) }
  }
}
