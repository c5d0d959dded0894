// Reads the largest crowded shape, which would take test/crowded_shapes.sh over a minute. The
// answers and the time limit are the owner's. Run it with timed/run.sh.
import simplextree { SimplexTree }
import ../test/helpers/jobs { check_job }
import ../test/helpers/trees { Draws }

type Tree = SimplexTree<Int, ()>

const budget = 4_000_000

fn bit_strings() -> Tree {
  var tree = Tree.new(budget), draws = Draws {}
  strings = List.filled_by(2500, _ => draws.next() % 65536)
  insert_close(edit tree, strings, [], List.filled_by(strings.size, key => key))
  tree
}

// Inserts each set of up to four close strings that adds some of `near` to `group`.
// allow(deep-input): it stops at four strings.
fn insert_close(edit tree: Tree, strings: [Int], group: [Int], near: [Int]) {
  decreases near.size

  for at, key in near {
    var level = tree.level(group) else 0.0
    for other in group { level = max(level, distance(strings[key], strings[other])) }
    tree.insert(group + [key], level)
    if group.size == 3 { continue }
    nearer = near[at + 1..].filter(other => distance(strings[key], strings[other]) <= 4.0)
    insert_close(edit tree, strings, group + [key], nearer)
  }
}

fn distance(a: Int, b: Int) -> F64 { F64((a ^ b).count_ones()) }

fn lists_bit_strings() -> Bool {
  tree = bit_strings()
  found = tree.features(2, 0.0)
  counts = List.filled_by(3, dimension => found.count(each => each.dimension == dimension))
  tree.size == 3_649_610 and counts == [2451, 3620, 472]
}

fn main() { check_job("bit strings", :time(60s), lists_bit_strings) }
