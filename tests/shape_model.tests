// A plain model of a tree's shape. It uses the textbook method, which reduces each set's faces in
// turn and has no shortcuts.
import random
import simplextree { Feature, Simplex, SimplexTree }

fn faces_of<K: Key + Ordered + Copy + Owned>(set: Simplex<K>, sets: [Simplex<K>]) -> List<Bool> {
  sets.map(part => part.keys.size == set.keys.size - 1 and part.keys.all(key => set.keys.has(key)))
}

// Returns every feature, in the order that they open.
fn model_features<K: Key + Ordered + Copy + Owned>(sets: [Simplex<K>]) -> List<Feature<K>> {
  var opened = Map<Int, Feature<K>>(), filled = Map<Int, List<Bool>>()
  for at, set in sets {
    var rim = faces_of(set, sets)
    while rim.find_last_where(is_in => is_in) is some(last) and filled.get(last) is some(other) {
      for face, is_in in other { rim[face] = rim[face] != is_in }
    }

    if rim.find_last_where(is_in => is_in) is some(latest) {
      opened[latest].closing = set
      filled[latest] = rim
    } else {
      opened[at] = Feature { dimension: set.keys.size - 1, opening: set, closing: none }
    }
  }

  opened.values()
}

fn model_listing<K: Key + Ordered + Copy + Owned>(
  all: [Feature<K>],
  max_dimension: Int,
  threshold: F64,
) -> List<Feature<K>> {
  var places = List<(Int, Bool, F64, Int)>()
  for at, feature in all {
    if feature.dimension > max_dimension { continue }
    if feature.closing is some(closing) {
      length = closing.level - feature.opening.level
      if closing.level != feature.opening.level and length > threshold {
        places.push((feature.dimension, true, -length, at))
      }
    } else {
      places.push((feature.dimension, false, 0.0, at))
    }
  }

  places.sorted().map(place => all[place.3])
}

fn is_open<K: Key + Ordered + Copy + Owned>(feature: Feature<K>, level: F64) -> Bool {
  feature.opening.level <= level and (feature.closing.map(set => level < set.level) else true)
}

fn tally<K: Key + Ordered + Copy + Owned>(features: [Feature<K>], size: Size) -> List<Size> {
  var counts = List<Size>.filled(size, 0)
  for feature in features { counts[feature.dimension] += 1 }
  counts
}

// The model could be wrong in the same way as the tree, so this doesn't use it.
fn expect_sound<K: Key + Ordered + Copy + Owned>(features: [Feature<K>]) {
  var used = Set<List<K>>()
  for feature in features {
    expect used.add(feature.opening.keys)
    closing = feature.closing else continue
    expect used.add(closing.keys)
    expect closing.keys.size == feature.opening.keys.size + 1
    expect closing.level > feature.opening.level
  }
}

// Tries each of `numbers` as a threshold and as a level.
pub fn expect_same_shape<K: Key + Ordered + Copy + Owned>(
  tree: SimplexTree<K, Int>,
  max_dimension: simplextree.Dimension,
  numbers: [F64],
) {
  all = model_features(tree.sets())
  listed = tree.features(max_dimension, 0.0)
  expect_sound(listed)
  for threshold in numbers {
    expect tree.features(max_dimension, threshold) == model_listing(all, max_dimension, threshold)
  }

  for level in numbers {
    var cut = copy tree
    cut.cut_above(level)
    most_keys = cut.largest().first()?.keys.size else 0
    size = min(max_dimension, most_keys - 1) + 1
    counts = tree.count_features(max_dimension, level)
    expect counts == tally(listed.filter(feature => is_open(feature, level)), size)

    never_closed = cut.features(max_dimension, 0.0).filter(feature => feature.closing is none)
    expect counts == tally(never_closed, size)
  }
}

// Small sets tend to come first, so that many rings and voids are open at once.
test "a tangle of nine keys has the model's shape" (seed: u64, has_ties: Bool) {
  var rng = random.new(seed), tree = SimplexTree<Int, Int>.new(511)
  for size in 1..=5 {
    for _ in 0..rng.below(if size == 5 { 6 } else { 70 }) {
      level = F64(size) + 3.0 * rng.float()
      keys = List.filled_by(size, _ => Int(rng.below(9)))
      tree.insert(keys, if has_ties { level.floor() } else { level })
    }
  }

  expect_same_shape(tree, rng.below(4), [0.0, 1.0, F64(3 + rng.below(4))])
}
