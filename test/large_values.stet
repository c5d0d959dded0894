// Checks that a large type of value only costs memory on the sets that have a value.
import random
import simplextree { SimplexTree }
import ./helpers/jobs { bytes_per_set, check_job }

type Vector = [F32; 768]

fn vector(key: Int) -> Vector {
  var numbers = [F32(0); 768]
  for at, edit number in numbers { number = F32(768 * key + at) }
  numbers
}

fn labels_strip() -> Bool {
  var tree = SimplexTree<Int, Vector>.new(500_000)
  for a in 0..60_000 { tree.insert([a, a + 1, a + 2, a + 3], 0.0) }
  keys = List.filled_by(1000, key => Int(key))
  for key in keys { tree.set_value([key], vector(key)) }
  tree.size == 480_007
    and keys.all(key => tree.value([key]) == vector(key))
    and tree.value([0, 1]) is none
}

const budget = 20_000
const most_values = 50

// Draws every kind of change. Many sets have a value at some time, but few at once.
fn churns<V: Copy + Owned>(seed: u64, value: V) -> Bool {
  var rng = random.new(seed), tree = SimplexTree<Int, V>.new(budget)
  for _ in 0..100 {
    while tree.size + 15 <= budget {
      tree.insert(List.filled_by(1 + rng.below(4), _ => Int(rng.below(2000))), rng.float())
    }

    sets = tree.sets()
    for _ in 0..most_values { tree.set_value(sets[rng.below(sets.size)].keys, value) }
    keys = sets[rng.below(sets.size)].keys
    match rng.below(4) {
      0 => _ = tree.correct_level(keys, rng.float())
      1 => _ = tree.remove(keys)
      2 => _ = tree.merge(keys[0], into: rng.below(2000))
      else => _ = tree.cut_above(0.9 + rng.float() / 10.0)
    }

    for set in tree.sets() { _ = tree.take_value(set.keys) }
  }

  tree.sets().all(set => tree.value(set.keys) is none)
}

// `bytes` is about the size of the type's largest value.
fn check_type<V: Copy + Owned>(name: Str, bytes: Size, value: V) {
  limit = budget * bytes_per_set + 2 * most_values * bytes
  check_job(name, :bytes(limit), () => churns(u64(bytes), value))
}

data Sample { name: Text, readings: [F64; 200] }
type Label = plain | embedded([Vector; 4])

fn main() {
  check_job("the strip", :bytes(150_000_000), labels_strip)
  check_type("an array", 3072, vector(0))
  check_type("a record", 1600, Sample { name: "well", readings: [0.0; 200] })
  check_type("a tuple", 6144, (vector(0), vector(1)))
  check_type("a variant", 12_288, Label.embedded([vector(0); 4]))
  check_type<Vector?>("an optional", 3080, none)
}
