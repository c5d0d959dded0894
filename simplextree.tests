import ./pairs { Pairs }

type Tree = SimplexTree<Int, Text>

const nan = 0.0 / 0.0

fn new_tree(budget: Size = 1000) -> Tree { SimplexTree.new(budget) }

fn keys_of(sets: [Simplex<Int>]) -> List<List<Int>> { sets.map(set => set.keys) }

test "a set brings its subsets with it" {
  var tree = new_tree()
  expect tree.insert([1, 2, 3], 0.5) == 7
  expect tree.size == 7
  expect tree.level([1, 3]) == 0.5 and tree.level([2]) == 0.5
  expect not tree.has([1, 4]) and not tree.has([])
}

test "the order of keys and their repeats don't matter" {
  var tree = new_tree(3)
  expect tree.insert([2, 1, 2, 2, 1], 1.0) == 3
  expect tree.level([1, 2]) == 1.0 and tree.level([2, 2, 1]) == 1.0
}

test "an insertion lowers levels, and never raises one" {
  var tree = new_tree()
  tree.insert([1], 0.0)
  tree.insert([1, 2, 3], 5.0)
  expect tree.insert([1, 2], 2.0) == 0
  expect tree.insert([2], 9.0) == 0
  expect tree.level([1]) == 0.0 and tree.level([2]) == 2.0 and tree.level([1, 2]) == 2.0
  expect tree.level([3]) == 5.0 and tree.level([1, 2, 3]) == 5.0
}

test "the budget can be filled exactly, and a refusal lowers no level" {
  var tree = new_tree(5)
  tree.insert([1, 2], 3.0)
  expect tree.insert([1, 2, 3], 1.0) fails :over_budget(5)
  expect tree.size == 3 and tree.level([1, 2]) == 3.0 and not tree.has([3])
  expect tree.insert([2, 3], 4.0) == 2
  expect tree.insert([4], 4.0) fails :over_budget(5)
  expect tree.insert([1, 2], 1.0) == 0
  expect tree.level([1]) == 1.0
}

test "a set whose subsets outnumber any budget is refused" {
  var tree = new_tree(1 << 56)
  tree.insert([0, 1, 2], 0.0)
  keys = List.filled_by(each(57, 58, 63, 64, 65, 100_000), key => key)
  expect tree.insert(keys, 0.0) fails :over_budget(_)
  expect tree.size == 7 and not tree.has(keys)
}

test "the empty set and NaN are refused, and infinite levels aren't" {
  var tree = new_tree()
  expect tree.insert([], 0.0) fails :empty_set
  expect tree.insert([1], nan) fails :nan_level
  expect tree.size == 0
  tree.insert([1, 2], F64.infinity())
  tree.insert([1], -F64.infinity())
  expect tree.level([1]) == -F64.infinity() and tree.level([2]) == F64.infinity()
}

test "an insertion with several faults is refused for its keys, then its level, then its size" {
  var tree = new_tree(0)
  expect tree.insert([], nan) fails :empty_set
  expect tree.insert([1], nan) fails :nan_level
  expect tree.insert([1], 0.0) fails :over_budget(0)
}

expect "{Refusal.over_budget(1)}" == "the tree would exceed its budget of 1 set"

test "sets are listed by level, then size, then keys" {
  var tree = new_tree()
  expect tree.sets().is_empty()
  tree.insert([1, 5], 2.0)
  tree.insert([9, 4], 1.0)
  expect keys_of(tree.sets()) == [[4], [9], [4, 9], [1], [5], [1, 5]]
  expect tree.sets().map(set => set.level) == [1.0, 1.0, 1.0, 2.0, 2.0, 2.0]
}

test "the subsets of a set that isn't stored are those that are" {
  var tree = new_tree()
  tree.insert([1, 2], 0.0)
  tree.insert([2, 3], 0.0)
  expect keys_of(tree.subsets([2, 1])) == [[1], [2], [1, 2]]
  expect keys_of(tree.subsets([1, 3, 3, 7])) == [[1], [3]]
  expect tree.subsets([]).is_empty()
}

test "supersets are found wherever their other keys fall" {
  var tree = new_tree()
  tree.insert([1, 2, 4], 0.0)
  tree.insert([2, 3, 4], 0.0)
  tree.insert([2, 4, 5], 0.0)
  tree.insert([0, 2], 0.0)
  expect keys_of(tree.supersets([4, 2])) == [[2, 4], [1, 2, 4], [2, 3, 4], [2, 4, 5]]
  expect tree.supersets([1, 3]).is_empty() and tree.supersets([7]).is_empty()
  expect tree.supersets([]) == tree.sets()
}

test "removing a set takes its supersets and leaves its subsets" {
  var tree = new_tree()
  tree.insert([1, 2, 3], 0.0)
  expect tree.remove([3, 2]) == 2
  expect keys_of(tree.sets()) == [[1], [2], [3], [1, 2], [1, 3]]
  expect tree.remove([2, 3]) == 0 and tree.remove([8]) == 0
  expect tree.remove([]) fails :empty_set
  expect tree.size == 5
}

test "removed sets give their room back" {
  var tree = new_tree(3)
  tree.insert([1, 2], 0.0)
  expect tree.remove([2]) == 2
  expect tree.insert([1, 3], 0.0) == 2
}

// A stale pair would change no answer, but would waste time and memory.
fn expect_no_stale_pairs(tree: Tree) {
  var fresh = Pairs<Int>.new()
  for set in tree.sets() { fresh.add_all(set.keys) }
  for key in 0..5 { expect tree.index.pairs.below(key) == fresh.below(key) }
}

test "the index of pairs forgets what's removed" {
  var tree = new_tree()
  tree.insert([0, 1, 2, 3], 0.0)
  tree.insert([1, 4], 0.0)
  tree.remove([each(0..5), each(0..5), each(0..5)])
  expect_no_stale_pairs(tree)
}

// A large cut also frees memory, which would hide a stale pair.
test "the index of pairs forgets what a small cut removes" {
  var tree = new_tree()
  tree.insert([0, 1, 2, 3], 0.0)
  tree.insert([1, 4], 1.0)
  expect tree.cut_above(0.0) == 2
  expect_no_stale_pairs(tree)
}

type SmallKey = Int where 0 <= it < 5

test "the index of pairs follows merges" (
  sets: List<[SmallKey; 3]>,
  merges: List<(SmallKey, SmallKey)>,
) {
  var tree = new_tree()
  for set in sets { tree.insert([set[0], set[1], set[2]], 0.0) }
  for (key, into) in merges {
    _ = tree.merge(key, into)
    expect_no_stale_pairs(tree)
  }
}

test "a cut keeps the sets that are exactly at its level" {
  var tree = new_tree()
  tree.insert([1, 2], 1.0)
  tree.insert([1, 2, 3], 2.0)
  expect tree.cut_above(nan) fails :nan_level
  expect tree.cut_above(2.0) == 0
  expect tree.cut_above(1.0) == 4
  expect keys_of(tree.sets()) == [[1], [2], [1, 2]]
  expect_no_stale_pairs(tree)
  expect tree.cut_above(0.999) == 3
  expect tree.size == 0
}

test "zero and negative zero are one level" {
  var tree = new_tree()
  tree.insert([1, 2], -0.0)
  tree.insert([0], 0.0)
  expect tree.cut_above(-0.0) == 0
  expect keys_of(tree.sets()) == [[0], [1], [2], [1, 2]]
}

test "a maximal set needn't be among the largest" {
  var tree = new_tree()
  expect tree.maximal().is_empty() and tree.largest().is_empty()
  tree.insert([1, 2, 3], 0.0)
  tree.insert([3, 4], 0.0)
  tree.insert([5], 0.0)
  expect keys_of(tree.maximal()) == [[5], [3, 4], [1, 2, 3]]
  expect keys_of(tree.largest()) == [[1, 2, 3]]
  tree.remove([1, 2, 3])
  expect keys_of(tree.largest()) == [[1, 2], [1, 3], [2, 3], [3, 4]]
}

test "a value belongs to one set, and goes when the set does" {
  var tree = new_tree()
  tree.insert([1, 2], 5.0)
  expect tree.set_value([2, 1], "pair") is none
  expect tree.value([1]) is none
  tree.insert([1, 2, 3], 1.0)
  expect tree.value([1, 2]) == "pair"
  expect tree.set_value([1, 2], "couple") == "pair"
  tree.remove([2])
  tree.insert([1, 2], 5.0)
  expect tree.value([1, 2]) is none
}

test "a value needs a stored set, and can be taken off it" {
  var tree = new_tree()
  tree.insert([1], 0.0)
  expect tree.set_value([2], "lost") fails :not_stored
  expect tree.set_value([], "lost") fails :not_stored
  tree.set_value([1], "point")
  expect tree.take_value([1]) == "point"
  expect tree.take_value([1]) is none and tree.take_value([2]) is none and tree.has([1])
}

data Reading { value: Int }

// Values are kept in boxes, whose contents are also called `value`.
test "a value can have a field called value, or be none" {
  var readings = SimplexTree<Int, Reading>.new(1), optionals = SimplexTree<Int, Int?>.new(1)
  readings.insert([1], 0.0)
  readings.set_value([1], Reading { value: 7 })
  expect readings.value([1]) == Reading { value: 7 }
  expect readings.take_value([1]) == Reading { value: 7 }

  optionals.insert([1], 0.0)
  optionals.set_value([1], none)
  expect optionals.value([1]) is some(none) and optionals.take_value([1]) is some(none)
  expect optionals.value([1]) is none
}

test "merging the ends of a path makes a ring" {
  var tree = new_tree()
  for key in 1..4 { tree.insert([key, key + 1], F64(key)) }
  expect tree.merge(4, into: 1).is_empty()
  expect keys_of(tree.sets()) == [[1], [2], [1, 2], [3], [2, 3], [1, 3]]
  expect tree.level([1]) == 1.0 and tree.level([1, 3]) == 3.0
  expect_no_stale_pairs(tree)
}

test "sets that a merge makes the same get the lowest level" {
  var tree = new_tree()
  tree.insert([1, 3], 7.0)
  tree.insert([2, 3], 4.0)
  tree.insert([1, 2, 3], 9.0)
  _ = tree.merge(2, into: 1)
  expect keys_of(tree.sets()) == [[1], [3], [1, 3]]
  expect tree.sets().all(set => set.level == 4.0)
}

test "a merge hands back the values that it has no place for" {
  var tree = new_tree()
  tree.insert([1, 2, 3], 0.0)
  tree.set_value([1], "one")
  tree.set_value([2], "two")
  tree.set_value([2, 3], "edge")
  tree.set_value([1, 2, 3], "face")
  expect tree.merge(2, into: 1)
    == [Displaced { keys: [1], value: "two" }, Displaced { keys: [1, 3], value: "face" }]
  expect tree.value([1]) == "one" and tree.value([1, 3]) == "edge"
}

test "the merged key's value comes before the pair's, even at the same level" {
  var tree = new_tree()
  tree.insert([1], 0.0)
  tree.insert([1, 2], each(-0.0, 0.0, F64.infinity()))
  tree.set_value([1, 2], "pair")
  tree.set_value([1], "one")
  expect tree.merge(1, into: 2) == [Displaced { keys: [2], value: "pair" }]
  expect tree.value([2]) == "one"
}

test "a full tree can have a key renamed" {
  var tree = new_tree(7)
  tree.insert([1, 2, 3], 0.0)
  _ = tree.merge(1, into: 9)
  expect tree.size == 7 and keys_of(tree.maximal()) == [[2, 3, 9]]
}

test "merging a key into itself, or one that isn't there, changes nothing" {
  var tree = new_tree()
  tree.insert([1, 2], 0.0)
  expect tree.merge(each(1, 8), into: 1).is_empty()
  expect keys_of(tree.sets()) == [[1], [2], [1, 2]]
}

test "keys can be text" {
  var tree = SimplexTree<Text, ()>.new(10)
  tree.insert(["cy", "ann", "bo"], 1.0)
  _ = tree.merge("ann", into: "cy")
  expect tree.maximal() == [Simplex<Text> { keys: ["bo", "cy"], level: 1.0 }]
}

test "a refusal reads as a sentence" {
  var tree = new_tree()
  expect tree.insert([], 0.0) fails Refusal(empty) and "{empty}" == "a set needs at least one key"
  expect tree.insert([1], nan) fails Refusal(level) and "{level}" == "a level can't be NaN"
  expect tree.correct_level([1], 0.0) fails Refusal(absent) and "{absent}" == "the set isn't stored"
}

test "a copy has its own values" {
  var tree = new_tree()
  tree.insert([1, 2], 1.0)
  tree.set_value([1, 2], "ferry")
  var other = copy tree
  expect other.set_value([1, 2], "bridge") == "ferry"
  other.correct_level([1], 4.0)
  expect other.merge(2, into: 3).is_empty()
  expect other.level([1, 3]) == 4.0 and other.value([1, 3]) == "bridge"
  expect tree.level([1, 2]) == 1.0 and tree.value([1, 2]) == "ferry" and not tree.has([3])
}
