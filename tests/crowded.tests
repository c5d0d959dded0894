// The model's six keys have too few pairs to be crowded. Here they become crowded one by one, among
// other changes, and each search is compared with a pass over all of the sets.
import random
import simplextree { Simplex, SimplexTree }

type Tree = SimplexTree<Int, ()>

const key_count = 6

// This is a few more pairs than it takes to crowd a key.
const spoke_count = 70

fn has_all(set: Simplex<Int>, keys: [Int]) -> Bool { keys.all(key => set.keys.has(key)) }

fn raised(set: Simplex<Int>, keys: [Int], level: F64) -> F64 {
  if has_all(set, keys) { max(set.level, level) } else { set.level }
}

fn take_step(edit tree: Tree, edit rng: random.Rng) {
  keys = List.filled_by(1 + rng.below(6), _ => Int(rng.below(key_count)))
  before = tree.sets()
  match rng.below(12) {
    0..=3 => _ = tree.insert(keys, rng.float())
    4..=7 => for spoke in 0..spoke_count {
      tree.insert([keys[0], if spoke % 2 == 0 { key_count + spoke } else { -spoke }], rng.float())
    }
    8 => if tree.level(keys) is some(level) {
      tree.correct_level(keys, level + 0.25)
      expect before.all(set => tree.level(set.keys) == raised(set, keys, level + 0.25))
    }
    9 => {
      tree.remove(keys)
      expect tree.sets() == before.filter(set => not has_all(set, keys))
    }
    10 => _ = tree.merge(keys[0], into: rng.below(key_count))
    else => _ = tree.cut_above(rng.float())
  }
}

test "searches find every superset, whichever keys are crowded" (seed: u64) {
  var rng = random.new(seed), tree = Tree.new(1000)
  for _ in 0..30 {
    take_step(edit tree, edit rng)
    sets = tree.sets()
    for size in 1..=4 {
      keys = List.filled_by(size, _ => Int(rng.below(key_count)))
      expect tree.supersets(keys) == sets.filter(set => has_all(set, keys))
    }
  }
}
