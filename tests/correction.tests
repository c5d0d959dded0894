// Corrects levels in trees whose answers were worked out by hand.
import simplextree { Refusal, Simplex, SimplexTree }
import ./shape { closed, lasting, square }

type Tree = SimplexTree<Int, Text>

const nan = 0.0 / 0.0
const infinity = F64.infinity()

// The sets whose levels differ from those that they have in the square.
fn moved(tree: Tree) -> List<(List<Int>, F64)> {
  before = square()
  tree.sets().filter(set => before.level(set.keys) != set.level).map(set => (set.keys, set.level))
}

test "a set in a full tree can be raised, and keeps its value" {
  var tree = square()
  tree.set_value([2, 3], "ferry")
  expect tree.correct_level([3, 2, 3], 3.0) == 1.5
  expect tree.level([2, 3]) == 3.0 and tree.value([2, 3]) == "ferry" and tree.size == 11
  expect tree.count_features(2, 2.0) == [1, 0] and tree.count_features(2, 3.0) == [1, 1]
  rings = tree.features(2, 0.0).filter(feature => feature.dimension == 1)
  expect rings == [closed(1, [2, 3], 3.0, [1, 3, 4], 5.0)]
}

test "a set can be lowered" {
  var tree = square()
  expect tree.correct_level([1, 4], 0.5) == 2.0
  expect tree.sets()[..6].map(set => set.keys) == [[1], [2], [3], [4], [1, 4], [1, 2]]
  expect tree.cut_above(0.5) == 6
}

test "a set can be corrected to the same level, or away and back again" {
  var tree = square()
  expect tree.correct_level([1, 2], 1.0) == 1.0
  expect tree.correct_level([1, 2], 4.0) == 1.0
  expect tree.correct_level([1, 2], 1.0) == 4.0
  expect tree.sets() == square().sets()
}

test "correcting a single key changes which piece lives on" {
  var tree = Tree.new(3)
  tree.insert([7], 0.0)
  tree.insert([8], 1.0)
  tree.insert([7, 8], 4.0)
  expect tree.correct_level([7], 2.0) == 0.0
  expect tree.features(2, 0.0) == [lasting(0, [8], 1.0), closed(0, [7], 2.0, [7, 8], 4.0)]
}

test "a corrected level can be infinite" {
  var tree = square()
  expect tree.correct_level([1, 3, 4], infinity) == 5.0
  expect tree.correct_level([1], -infinity) == 0.0
  expect tree.count_features(2, -infinity) == [1]
  expect tree.count_features(2, 5.0) == [1, 1, 0]
  expect tree.count_features(2, infinity) == [1, 0, 0]
}

test "insertions and merges start from the corrected level" {
  var tree = square()
  tree.correct_level([2, 3], 3.0)
  tree.insert([2, 3], 4.0)
  expect tree.level([2, 3]) == 3.0
  tree.insert([2, 3], 2.5)
  expect tree.level([2, 3]) == 2.5
  _ = tree.merge(4, into: 2)
  expect tree.level([2, 3]) == 1.0
}

test "a correction is refused for its keys, then its level, then a set that isn't stored" {
  var tree = square()
  tree.set_value([1, 2], "ferry")
  (keys, level, reason): (List<Int>, F64, Refusal) = each(
    ([], nan, :empty_set),
    ([], 1.0, :empty_set),
    ([1, 2], nan, :nan_level),
    ([2, 4], nan, :nan_level),
    ([2, 4], 1.0, :not_stored),
    ([9], 1.0, :not_stored),
  )

  expect tree.correct_level(keys, level) fails Refusal(found) and found == reason
  expect tree.sets() == square().sets()
  for set in tree.sets() {
    expect tree.value(set.keys) == if set.keys == [1, 2] { some("ferry") } else { none }
  }
}

test "a raised set takes its lower supersets up with it, wherever their other keys fall" {
  var tree = square()
  tree.set_value([2, 3], "ferry")
  expect tree.correct_level([3], 2.0) == 0.0
  expect moved(tree) == [([3], 2.0), ([2, 3], 2.0), ([3, 4], 2.0)]
  expect tree.value([2, 3]) == "ferry" and tree.size == 11
}

test "a lowered set takes its higher subsets down with it" {
  var tree = square()
  tree.set_value([2, 3], "ferry")
  expect tree.correct_level([1, 2, 3], 1.25) == 5.0
  expect moved(tree) == [([1, 3], 1.25), ([2, 3], 1.25), ([1, 2, 3], 1.25)]
  expect tree.value([2, 3]) == "ferry" and tree.size == 11
}

test "correcting a set back doesn't restore the sets that moved with it" {
  var tree = square()
  tree.correct_level([1, 3], 6.0)
  expect tree.correct_level([1, 3], 5.0) == 6.0
  expect moved(tree) == [([1, 2, 3], 6.0), ([1, 3, 4], 6.0)]
}

test "correcting zero to negative zero moves nothing" {
  var tree = square()
  expect tree.correct_level([4], -0.0) == 0.0
  expect tree.level([4]) == -0.0 and tree.sets() == square().sets()
}

test "the later of two corrections wins" {
  var tree = Tree.new(7)
  tree.insert([1, 2, 3], 2.0)
  if each(true, false) {
    expect tree.correct_level([1, 2], 5.0) == 2.0
    expect tree.correct_level([1, 2, 3], 3.0) == 5.0
    expect tree.level([1, 2]) == 3.0 and tree.level([1, 2, 3]) == 3.0
  } else {
    expect tree.correct_level([1, 2, 3], 3.0) == 2.0
    expect tree.correct_level([1, 2], 5.0) == 2.0
    expect tree.level([1, 2]) == 5.0 and tree.level([1, 2, 3]) == 5.0
  }

  expect tree.sets().count(set => set.level == 2.0) == 5
}
