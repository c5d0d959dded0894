// Draws large trees whose keys have many neighbors, and checks that a search costs about what it
// finds. Listing each set's subsets takes no search, and finds as many sets in all as listing each
// set's supersets does. So that gives the answer and the time limit.
import random
import simplextree { Simplex }
import ../test/helpers/drawn_trees { Order, draw, layer }
import ../test/helpers/jobs { Limit, check_job, time_of }
import ../test/helpers/trees { Tree }

fn raises_each(original: Tree, sets: [Simplex<Int>]) -> Bool {
  var tree = copy original
  for set in sets { tree.correct_level(set.keys, set.level + 2.0) }
  sets.all(set => tree.level(set.keys) == set.level + 2.0)
}

fn removes_each(original: Tree, sets: [Simplex<Int>]) -> Bool {
  var tree = copy original
  for set in reverse sets {
    if tree.remove(set.keys) != 1 { return false }
  }

  tree.size == 0
}

fn renames_each(original: Tree, sets: [Simplex<Int>]) -> Bool {
  var tree = copy original
  for set in sets {
    if set.keys is [key] { _ = tree.merge(key, into: key + 2000) }
  }

  tree.size == sets.size and sets.all(set => tree.has(set.keys.map(key => key + 2000)))
}

fn check_tree(name: Str, tree: Tree) {
  var sets = List<Simplex<Int>>(), expected = 0
  yardstick = time_of(() => {
    sets = tree.sets()
    expected = sets.sum(set => tree.subsets(set.keys).size)
  })

  limit = Limit.time(yardstick * 12)
  Console.print("{name}, with {tree.size} sets")
  check_job("  list", limit, () => sets.sum(set => tree.supersets(set.keys).size) == expected)
  check_job("  raise", limit, () => raises_each(tree, sets))
  check_job("  remove", limit, () => removes_each(tree, sets))

  // A merge lists its sets, removes them and inserts them again.
  check_job("  rename", :time(yardstick * 24), () => renames_each(tree, sets))
}

fn main() {
  var rng = random.new(1)
  all = (0, 700)
  others = (700, 1400)
  hubs = (700, 702)
  for order in Order.all {
    check_tree("two kinds of key, {order}", draw(edit rng, [layer(200_000, [all, others])], order))
    check_tree(
      "pairs with a hub, {order}",
      draw(edit rng, [layer(100_000, [all, all, hubs])], order),
    )
  }

  mixed = [layer(200_000, [all, all]), layer(5000, [all, all, all])]
  check_tree("pairs and some triples", draw(edit rng, mixed))
  check_tree("triples", draw(edit rng, [layer(70_000, [all, all, all])]))
  check_tree("quadruples", draw(edit rng, [layer(20_000, [all, all, all, all])]))
}
