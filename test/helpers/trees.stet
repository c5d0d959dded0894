// What the scripts use to build large trees and to sum up their features.
import simplextree { Feature, SimplexTree }

pub type Tree = SimplexTree<Int, ()>

// The numbers 48271, 182605794, 1291394886 and so on.
pub data Draws { last: Int = 1 }

pub fn Draws.next(edit self) -> Int {
  @last = @last * 48271 % 2147483647
  @last
}

// Makes a tree of each set of up to four keys that are within `reach` of each other. Its level is
// the greatest distance between two of them.
pub fn close_groups(
  budget: Size,
  key_count: Size,
  reach: F64,
  distance: fn(Int, Int) -> F64,
) -> Tree {
  var tree = Tree.new(budget)
  extend_group(edit tree, [], List.filled_by(key_count, key => key), reach, distance)
  tree
}

// Inserts each of those sets that adds some of `near` to `group`.
// allow(deep-input): it stops at four keys.
fn extend_group(
  edit tree: Tree,
  group: [Int],
  near: [Int],
  reach: F64,
  distance: fn(Int, Int) -> F64,
) {
  decreases near.size

  for at, key in near {
    var level = tree.level(group) else 0.0
    for other in group { level = max(level, distance(key, other)) }
    tree.insert(group + [key], level)
    if group.size == 3 { continue }
    nearer = near[at + 1..].filter(other => distance(key, other) <= reach)
    extend_group(edit tree, group + [key], nearer, reach, distance)
  }
}

// Counts the pieces, rings and voids.
pub fn tally(features: [Feature<Int>]) -> List<Size> {
  List.filled_by(3, dimension => features.count(each => each.dimension == dimension))
}
