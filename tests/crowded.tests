// The model's six keys have too few pairs to be crowded. Here they become crowded one by one, among
// other changes, and each search is compared with a pass over all of the sets.
import random
import simplextree { Displaced, Simplex, SimplexTree }

type Tree = SimplexTree<Int, Int>

const key_count = 6

// This is a few more pairs than it takes to crowd a key.
const spoke_count = 70

fn has_all(set: Simplex<Int>, keys: [Int]) -> Bool { keys.all(key => set.keys.has(key)) }

fn raised(set: Simplex<Int>, keys: [Int], level: F64) -> F64 {
  if has_all(set, keys) { max(set.level, level) } else { set.level }
}

fn take_step(edit tree: Tree, edit rng: random.Rng) {
  keys = List.filled_by(1 + rng.below(6), _ => Int(rng.below(key_count)))
  before = tree.sets()
  match rng.below(12) {
    0..=3 => _ = tree.insert(keys, rng.float())
    4..=7 => for spoke in 0..spoke_count {
      tree.insert([keys[0], if spoke % 2 == 0 { key_count + spoke } else { -spoke }], rng.float())
    }
    8 => if tree.level(keys) is some(level) {
      tree.correct_level(keys, level + 0.25)
      expect before.all(set => tree.level(set.keys) == raised(set, keys, level + 0.25))
    }
    9 => {
      tree.remove(keys)
      expect tree.sets() == before.filter(set => not has_all(set, keys))
    }
    10 => _ = tree.merge(keys[0], into: rng.below(key_count))
    else => _ = tree.cut_above(rng.float())
  }
}

test "searches find every superset, whichever keys are crowded" (seed: u64) {
  var rng = random.new(seed), tree = Tree.new(1000)
  for _ in 0..30 {
    take_step(edit tree, edit rng)
    sets = tree.sets()
    for size in 1..=4 {
      keys = List.filled_by(size, _ => Int(rng.below(key_count)))
      expect tree.supersets(keys) == sets.filter(set => has_all(set, keys))
    }
  }
}

fn supersets_of(tree: Tree, keys: [Int]) -> List<List<Int>> {
  tree.supersets(keys).map(set => set.keys)
}

test "no answer changes when a key gets its 65th neighbor" {
  var tree = Tree.new(3000)
  for high in 0..=64 {
    for low in 0..high { tree.insert([low, high], 1.0) }
  }

  tree.insert([0, 63, 64], 2.0)
  tree.insert([1, 63, 64], 3.0)
  expect tree.size == 2147
  expect supersets_of(tree, [63, 64]) == [[63, 64], [0, 63, 64], [1, 63, 64]]
  for key in [63, 64] {
    tree.insert([key, 65], 1.0)
    expect supersets_of(tree, [63, 64]) == [[63, 64], [0, 63, 64], [1, 63, 64]]
  }

  expect tree.remove([0, 63]) == 2
  expect supersets_of(tree, [63, 64]) == [[63, 64], [1, 63, 64]]
  expect tree.insert([0, 63, 64], 4.0) == 2
  expect supersets_of(tree, [63, 64]) == [[63, 64], [1, 63, 64], [0, 63, 64]]
}

fn three_hubs() -> Tree {
  var tree = Tree.new(1000)
  for spoke in 0..70 {
    tree.insert([spoke, 100, 102], 2.0)
    tree.insert([spoke, 101, 102], 1.0)
  }

  tree
}

test "crowded keys can be merged" {
  var tree = three_hubs()
  expect tree.size == 425
  tree.set_value([7, 100], 1)
  tree.set_value([7, 101], 2)
  tree.set_value([8, 101, 102], 3)
  expect tree.merge(101, into: 100) == [Displaced { keys: [7, 100], value: 2 }]
  expect tree.size == 283 and tree.value([7, 100]) == 1 and tree.value([8, 100, 102]) == 3
  expect tree.supersets([100, 102]).size == 71
  expect tree.cut_above(1.0) == 0
}

test "a crowded key can go and come back" {
  var tree = three_hubs()
  expect tree.remove([102]) == 213
  expect tree.insert([5, 100, 102], 3.0) == 4
  expect supersets_of(tree, [102]) == [[102], [5, 102], [100, 102], [5, 100, 102]]
  expect tree.supersets([102]).all(set => set.level == 3.0)
  expect tree.count_features(2, 3.0) == [1, 69, 0]
}
