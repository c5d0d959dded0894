// Builds and reads large shapes whose features are known. A reading that slips into quadratic time
// fails here. The shapes are shared out among several scripts, so that none takes a minute.
import random
import ./jobs { check_job }
import ./trees { Tree, tally }

const budget = 2_000_000
const side = 448
const key_count = side * side

// The slowest reading takes about 2 seconds, so this leaves room for a slow machine.
pub const time_limit = 30s

// Reads each shape with its levels in each order.
pub fn check_shapes(shapes: [Shape]) {
  for shape in shapes {
    for order in Order.all {
      check_lasting("{shape}, {order}", build(shape, order), [1, shape.rings, 0])
    }
  }
}

// `expected` is how many features of each dimension never close.
pub fn check_lasting(name: Str, tree: Tree, expected: [Size]) {
  check_job("{name}, {tree.size} sets", :time(time_limit), () => {
    tally(tree.features(2, 0.0).filter(feature => feature.closing is none)) == expected
  })
}

// A wheel is a star of triples around a key, and a book is one around a pair. A band is a ring of
// triples. A sieve is a grid that lacks every other triple.
pub table Shape | rings: Size {
  ring          | 1
  star          | 0
  band          | 1
  wheel         | 0
  book          | 0
  grid          | 0
  sieve         | (side - 2) * (side - 2)
}

fn Shape.sets(self) -> List<List<Int>> {
  hub = key_count - 1
  var sets = List<List<Int>>()
  for at in 0..key_count {
    is_corner = at % side < side - 1 and at / side < side - 1
    match self {
      :ring => sets.push([at, (at + 1) % key_count])
      :star => if at < hub { sets.push([at, hub]) }
      :band => sets.push([at, (at + 1) % key_count, (at + 2) % key_count])
      :wheel => if at < hub { sets.push([at, (at + 1) % hub, hub]) }
      :book => if at < hub - 1 { sets.push([at, hub - 1, hub]) }
      :grid | :sieve => if is_corner {
        sets.push([at, at + 1, at + side])
        if self == :grid { sets.push([at + 1, at + side, at + side + 1]) }
      }
    }
  }

  sets
}

// In the last three, smaller sets come first. Where the pairs rise or fall, the other sets go the
// opposite way.
type Order = tied | rising | falling | pairs_rising | pairs_falling | shuffled

fn Order.level(self, keys: [Int], edit rng: random.Rng) -> F64 {
  sum = F64(keys.sum())
  middle = sum / F64(keys.size)
  match self {
    :tied => 0.0
    :rising => middle
    :falling => -middle
    :pairs_rising => 1e9 * F64(keys.size) + if keys.size == 2 { sum } else { -sum }
    :pairs_falling => 1e9 * F64(keys.size) + if keys.size == 2 { -sum } else { sum }
    :shuffled => F64(keys.size) + rng.float()
  }
}

fn build(shape: Shape, order: Order) -> Tree {
  var rng = random.new(2), names = List.filled_by(key_count, key => Int(key))
  if order == :shuffled { rng.shuffle(edit names) }

  var tree = Tree.new(budget), part = List<Int>()
  for set in shape.sets() {
    for bits in 1..1 << set.size {
      part.clear()
      for bit, key in set {
        if (bits >> bit) & 1 == 1 { part.push(names[key]) }
      }

      tree.insert(part, order.level(part, edit rng))
    }
  }

  tree
}
