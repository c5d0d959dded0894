// Reads large shapes whose features are known, and prints how long it took. A reading that slips
// into quadratic time fails here. So does a slow batch of corrections to the torus.
import math { tau }
import random
import ./helpers/jobs { check_job, time_of }
import ./helpers/trees { Tree, close_groups, tally }

const budget = 2_000_000
const side = 448
const key_count = side * side

// The slowest reading takes about 2 seconds, so this leaves room for a slow machine.
const time_limit = 30s

// `expected` is how many features of each dimension never close.
fn check_listing(name: Str, tree: Tree, expected: [Size]) {
  check_job("{name}, {tree.size} sets", :time(time_limit), () => {
    tally(tree.features(2, 0.0).filter(feature => feature.closing is none)) == expected
  })
}

type Point = [F64; 3]

const reach = 0.525

fn distance(a: Point, b: Point) -> F64 { (a[0] - b[0]).hypot(a[1] - b[1]).hypot(a[2] - b[2]) }

// Each point is somewhere in its own patch, so that they leave no gaps.
fn torus_points() -> List<Point> {
  var rng = random.new(1)
  List.filled_by(2000, at => {
    around = tau * (F64(at / 25) + 0.8 * rng.float()) / 80.0
    across = tau * (F64(at % 25) + 0.8 * rng.float()) / 25.0
    radius = 2.0 + across.cos()
    [radius * around.cos(), radius * around.sin(), across.sin()]
  })
}

fn check_torus() {
  points = torus_points()
  tree = close_groups(budget, points.size, reach, (a, b) => distance(points[a], points[b]))
  check_listing("torus of {tree.sets().count(set => set.keys.size == 2)} pairs", tree, [1, 2, 1])
  check_job("torus, counts", :time(time_limit), () => tree.count_features(2, reach) == [1, 2, 1])

  // The best of a few tries isn't thrown off by a busy machine.
  var listing = time_limit, pieces = time_limit
  for _ in 0..5 {
    listing = min(listing, time_of(() => { _ = tree.sets() }))
    pieces = min(pieces, time_of(() => { _ = tree.features(0, 0.0) }))
  }

  Console.print("torus: sets in {listing}, pieces in {pieces}")
  if pieces > listing * 2 { panic("the pieces took over twice as long as the sets") }
  for size in 1..=4 {
    for direction in [1.0, -1.0] { check_corrections(tree, size, direction) }
  }
}

const batch_size = 1000
const batch_limit = 1s

// Corrects sets of one size. Each goes past every level so far, so it moves as many as it can.
fn check_corrections(torus: Tree, size: Int, direction: F64) {
  var rng = random.new(3), sets = torus.sets().filter(set => set.keys.size == size)
  rng.shuffle(edit sets)
  sets.truncate(batch_size)

  name = "torus, {sets.size} corrections to sets of {size} keys, in direction {direction}"
  var best = time_limit
  for _ in 0..3 {
    var tree = copy torus
    elapsed = time_of(() => {
      for at, set in sets { tree.correct_level(set.keys, direction * F64(at + 1)) }
    })

    best = min(best, elapsed)
    last = sets[batch_size - 1].keys
    moved = if direction > 0.0 { tree.supersets(last) } else { tree.subsets(last) }
    if tree.size != torus.size or moved.any(set => set.level != direction * F64(batch_size)) {
      panic("{name} left the wrong levels")
    }
  }

  Console.print("{name}: {best}")
  if best >= batch_limit { panic("{name} took over {batch_limit}") }
}

// A wheel is a star of triples around a key, and a book is one around a pair. A band is a ring of
// triples. A sieve is a grid that lacks every other triple.
table Shape | rings: Size {
  ring      | 1
  star      | 0
  band      | 1
  wheel     | 0
  book      | 0
  grid      | 0
  sieve     | (side - 2) * (side - 2)
}

fn Shape.sets(self) -> List<List<Int>> {
  hub = key_count - 1
  var sets = List<List<Int>>()
  for at in 0..key_count {
    is_corner = at % side < side - 1 and at / side < side - 1
    match self {
      :ring => sets.push([at, (at + 1) % key_count])
      :star => if at < hub { sets.push([at, hub]) }
      :band => sets.push([at, (at + 1) % key_count, (at + 2) % key_count])
      :wheel => if at < hub { sets.push([at, (at + 1) % hub, hub]) }
      :book => if at < hub - 1 { sets.push([at, hub - 1, hub]) }
      :grid | :sieve => if is_corner {
        sets.push([at, at + 1, at + side])
        if self == :grid { sets.push([at + 1, at + side, at + side + 1]) }
      }
    }
  }

  sets
}

// In the last three, smaller sets come first. Where the pairs rise or fall, the other sets go the
// opposite way.
type Order = tied | rising | falling | pairs_rising | pairs_falling | shuffled

fn Order.level(self, keys: [Int], edit rng: random.Rng) -> F64 {
  sum = F64(keys.sum())
  middle = sum / F64(keys.size)
  match self {
    :tied => 0.0
    :rising => middle
    :falling => -middle
    :pairs_rising => 1e9 * F64(keys.size) + if keys.size == 2 { sum } else { -sum }
    :pairs_falling => 1e9 * F64(keys.size) + if keys.size == 2 { -sum } else { sum }
    :shuffled => F64(keys.size) + rng.float()
  }
}

fn build(shape: Shape, order: Order) -> Tree {
  var rng = random.new(2), names = List.filled_by(key_count, key => Int(key))
  if order == :shuffled { rng.shuffle(edit names) }

  var tree = Tree.new(budget), part = List<Int>()
  for set in shape.sets() {
    for bits in 1..1 << set.size {
      part.clear()
      for bit, key in set {
        if (bits >> bit) & 1 == 1 { part.push(names[key]) }
      }

      tree.insert(part, order.level(part, edit rng))
    }
  }

  tree
}

fn main() {
  check_torus()
  for shape in Shape.all {
    for order in Order.all {
      check_listing("{shape}, {order}", build(shape, order), [1, shape.rings, 0])
    }
  }
}
