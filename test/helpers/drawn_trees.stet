// Draws large trees whose keys have many neighbors.
import random
import ./trees { Tree }

// Each group has a key from each of these ranges.
pub data Layer { group_count: Size, ranges: List<(Size, Size)> }

pub fn layer(group_count: Size, ranges: [(Size, Size)]) -> Layer { Layer { group_count, ranges } }

// Whether a key's neighbors sort before it or after it decides where a search has to look.
pub type Order = ascending | descending | shuffled

pub fn draw(edit rng: random.Rng, layers: [Layer], order: Order = :ascending) -> Tree {
  var names = List.filled_by(2000, key => Int(key))
  match order {
    :ascending => {}
    :descending => names.reverse()
    :shuffled => rng.shuffle(edit names)
  }

  var tree = Tree.new(1_000_000)
  for each in layers {
    for _ in 0..each.group_count {
      tree.insert(each.ranges.map(((low, high)) => names[low + rng.below(high - low)]), rng.float())
    }
  }

  tree
}
