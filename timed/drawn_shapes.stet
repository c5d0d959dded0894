// Draws large shapes of overlapping groups, and reads each by the textbook method too, with a bit
// set for each column. The tree has to find the same features, and not be much slower.
import bitset { BitSet }
import random
import simplextree { Simplex }
import ../test/helpers/jobs { check_job, time_of }
import ../test/helpers/trees { Tree }

// The keys of each feature's opening set, and of its closing set if it has one.
type Closings = Map<List<Int>, List<Int>?>

fn textbook_closings(sets: [Simplex<Int>], max_dimension: Int) -> Closings {
  var positions = Map<List<Int>, Size>(), filled = Map<Int, BitSet>(), closings = Closings()
  for at, set in sets {
    positions[set.keys] = at
    var rim = BitSet.new()
    if set.keys.size > 1 {
      for key in set.keys { rim.add(positions[set.keys.filter(other => other != key)]) }
    }

    while rim.last() is some(last) and filled.get(last) is some(other) { rim.toggle_all(other) }

    if rim.last() is some(latest) {
      opening = sets[latest]
      if opening.level == set.level {
        closings.swap_remove(opening.keys)
      } else {
        closings[opening.keys] = set.keys
      }

      filled[latest] = rim
    } else if set.keys.size - 1 <= max_dimension {
      closings[set.keys] = none
    }
  }

  closings
}

fn check_shape(name: Str, tree: Tree, max_dimension: Size) {
  var expected = Closings()
  yardstick = time_of(() => { expected = textbook_closings(tree.sets(), max_dimension) })
  check_job("{name}, {tree.size} sets", :time(yardstick * 2 + 200ms), () => {
    found = tree.features(max_dimension, 0.0)
    found.size == expected.size
      and found.all(each => expected[each.opening.keys] == each.closing?.keys)
  })
}

table Levels | count: Size {
  tied       | 1
  few        | 4
  distinct   | 1 << 40
}

// With a crowding of 1, there are about enough groups to close every feature one dimension down.
fn check_groups(edit rng: random.Rng, size: Size, key_count: Size, crowding: F64, levels: Levels) {
  var face_count = 1
  for taken in 0..size - 1 { face_count = face_count * (key_count - taken) / (taken + 1) }

  var tree = Tree.new(1_000_000)
  group_count = (crowding * F64(face_count)).to_int() else panic("it's a small number")
  for _ in 0..group_count {
    keys = List.filled_by(size, _ => Int(rng.below(key_count)))
    tree.insert(keys, F64(rng.below(levels.count)))
  }

  check_shape("{group_count} groups of {size} among {key_count}, {levels}", tree, size - 2)
}

fn main() {
  var rng = random.new(1)
  for levels in Levels.all {
    for (size, key_count, crowding) in [(3, 160, 1.0), (3, 90, 4.0), (4, 40, 1.2), (5, 22, 2.0)] {
      check_groups(
        edit rng,
        size,
        key_count + rng.below(key_count / 10),
        crowding * (1.0 + rng.float() / 4.0),
        levels,
      )
    }
  }
}
