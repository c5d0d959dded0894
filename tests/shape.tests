// Reads shapes whose features were worked out by hand.
import simplextree { Feature, Refusal, Simplex, SimplexTree }

type Tree = SimplexTree<Int, Text>

const nan = 0.0 / 0.0
const infinity = F64.infinity()

pub fn lasting(dimension: Size, keys: [Int], level: F64) -> Feature<Int> {
  Feature { dimension, opening: Simplex { keys, level }, closing: none }
}

pub fn closed(
  dimension: Size,
  keys: [Int],
  level: F64,
  by_keys: [Int],
  by_level: F64,
) -> Feature<Int> {
  Feature { ..lasting(dimension, keys, level), closing: Simplex { keys: by_keys, level: by_level } }
}

pub fn square() -> Tree {
  var tree = Tree.new(11)
  for key in 1..=4 { tree.insert([key], 0.0) }
  for pair in [[1, 2], [3, 4]] { tree.insert(pair, 1.0) }
  tree.insert([2, 3], 1.5)
  tree.insert([1, 4], 2.0)
  for triple in [[1, 2, 3], [1, 3, 4]] { tree.insert(triple, 5.0) }
  tree
}

const square_features: List<Feature<Int>> = [
  lasting(0, [1], 0.0),
  closed(0, [3], 0.0, [2, 3], 1.5),
  closed(0, [2], 0.0, [1, 2], 1.0),
  closed(0, [4], 0.0, [3, 4], 1.0),
  closed(1, [1, 4], 2.0, [1, 3, 4], 5.0),
]

test "a square in a full tree has four pieces and a ring" {
  tree = square()
  expect tree.size == tree.budget
  expect tree.features(2, 0.0) == square_features
  expect tree.sets() == square().sets()
}

test "a feature is open at its opening level, and not at its closing level" {
  tree = square()
  expect tree.count_features(2, -1.0).is_empty()
  expect tree.count_features(2, 0.0) == [4]
  expect tree.count_features(2, 1.0) == [2, 0]
  expect tree.count_features(2, 2.0) == [1, 1]
  expect tree.count_features(2, 5.0) == [1, 0, 0]
}

test "a feature that closes has to be strictly longer than the threshold" {
  tree = square()
  expect tree.features(2, each(-1.0, -infinity)) == square_features
  expect tree.features(2, 1.0) == square_features[..2] + square_features[4..]
  expect tree.features(2, 3.0) == square_features[..1]
}

test "the highest dimension only selects" {
  expect square().features(1, 0.0) == square_features
  expect square().features(0, 0.0) == square_features[..4]
}

test "values play no part in the shape" {
  var tree = square()
  tree.set_value([1, 4], "ferry")
  expect tree.features(2, 0.0) == square_features
  expect tree.value([1, 4]) == "ferry"
}

test "a cut leaves the ring open" {
  var tree = square()
  tree.cut_above(2.0)
  expect tree.features(2, 0.0) == square_features[..4] + [lasting(1, [1, 4], 2.0)]
}

test "a merge makes the ring smaller" {
  var tree = square()
  _ = tree.merge(4, into: 3)
  expect tree.features(2, 0.0) == square_features[..3] + [closed(1, [1, 3], 2.0, [1, 2, 3], 5.0)]
}

test "the older piece lives on" {
  var tree = Tree.new(3)
  tree.insert([5], 0.0)
  tree.insert([1], 1.0)
  tree.insert([1, 5], 3.0)
  expect tree.features(2, 0.0) == [lasting(0, [5], 0.0), closed(0, [1], 1.0, [1, 5], 3.0)]
}

test "four triples enclose a void" {
  var tree = Tree.new(15)
  for triple in [[1, 2, 3], [1, 2, 4], [1, 3, 4], [2, 3, 4]] { tree.insert(triple, 1.0) }
  tree.insert([1, 2, 3, 4], 4.0)
  expect tree.features(each(2, Int.max_value()), 0.0)
    == [lasting(0, [1], 1.0), closed(2, [2, 3, 4], 1.0, [1, 2, 3, 4], 4.0)]
  expect tree.count_features(Int.max_value(), 1.0) == [1, 0, 1]
  expect tree.count_features(Int.max_value(), 4.0) == [1, 0, 0, 0]
  expect tree.count_features(1, 4.0) == [1, 0]
}

test "a projective plane has a ring and a void, modulo 2" {
  var tree = Tree.new(31)
  for triple in [[1, 2, 3], [1, 3, 4], [1, 4, 5], [1, 5, 6], [1, 2, 6]] { tree.insert(triple, 0.0) }
  for triple in [[2, 3, 5], [3, 4, 6], [2, 4, 5], [3, 5, 6], [2, 4, 6]] { tree.insert(triple, 0.0) }
  expect tree.features(2, 0.0)
    == [lasting(0, [1], 0.0), lasting(1, [2, 4], 0.0), lasting(2, [3, 5, 6], 0.0)]
  expect tree.count_features(2, 0.0) == [1, 1, 1]
}

test "closing at infinity differs from never closing" {
  var tree = Tree.new(7)
  for pair in [[1, 2], [1, 3], [2, 3]] { tree.insert(pair, -infinity) }
  tree.insert([1, 2, 3], infinity)
  piece = lasting(0, [1], -infinity)
  expect tree.features(2, 0.0) == [piece, closed(1, [2, 3], -infinity, [1, 2, 3], infinity)]
  expect tree.features(2, infinity) == [piece]
  expect tree.count_features(2, infinity) == [1, 0, 0]

  tree.remove([1, 2, 3])
  expect tree.features(2, infinity) == [piece, lasting(1, [2, 3], -infinity)]
}

test "a feature that opens and closes at one level is never listed" {
  (opening, closing) = each((-infinity, -infinity), (-0.0, 0.0), (0.0, -0.0), (infinity, infinity))
  var tree = Tree.new(3)
  for key in [1, 2] { tree.insert([key], opening) }
  tree.insert([1, 2], closing)
  expect tree.features(2, each(-infinity, -1.0, 0.0)) == [lasting(0, [1], opening)]
}

test "infinite lengths tie, behind the features that never close" {
  huge = F64.max_value()
  var tree = Tree.new(6)
  for key in [1, 2, 3] { tree.insert([key], -huge) }
  tree.insert([1, 2], huge)
  tree.insert([1, 3], infinity)
  tree.insert([4], infinity)
  never_closed = [lasting(0, [1], -huge), lasting(0, [4], infinity)]
  tied = [closed(0, [2], -huge, [1, 2], huge), closed(0, [3], -huge, [1, 3], infinity)]
  expect tree.features(2, huge) == never_closed[..] + tied
  expect tree.features(2, infinity) == never_closed
}

test "an empty tree has no shape" {
  expect Tree.new(0).features(2, 0.0).is_empty()
  expect Tree.new(0).count_features(2, 0.0).is_empty()
}

test "a NaN is refused" {
  tree = each(Tree.new(0), square())
  expect tree.features(2, nan) fails Refusal.nan_level
  expect tree.count_features(2, nan) fails Refusal.nan_level
}

test "a length is rounded" {
  var tree = Tree.new(3)
  tree.insert([1], 0.0)
  tree.insert([2], 0.1)
  tree.insert([1, 2], 0.4)
  expect tree.features(0, 0.3) == [lasting(0, [1], 0.0), closed(0, [2], 0.1, [1, 2], 0.4)]
  expect tree.features(0, 0.30000000000000004) == [lasting(0, [1], 0.0)]
}

test "five quadruples enclose a feature of dimension 3" {
  var tree = Tree.new(31)
  keys = [1, 2, 3, 4, 5]
  for left_out in keys { tree.insert(keys.filter(key => key != left_out), 1.0) }
  tree.insert(keys, 2.0)
  expect tree.features(3, 0.0) == [lasting(0, [1], 1.0), closed(3, [2, 3, 4, 5], 1.0, keys, 2.0)]
  expect tree.count_features(4, 1.0) == [1, 0, 0, 1]
  expect tree.count_features(4, 2.0) == [1, 0, 0, 0, 0]
}
