// Checks that a budget bounds a tree's memory, however many sets have come and gone.
import simplextree { SimplexTree }
import ./helpers/jobs { Limit, bytes_per_set, check_job }

type Tree = SimplexTree<Int, Int>

const budget = 6000
const hubs = 400
const spokes = 1000

// The ways that a set can leave a tree.
type Loss = cut | remove_set | remove_key | merge

// Each hub, with the keys in `shared`, gains every spoke and then loses all but the first.
fn churn(loss: Loss, first_hub: Int, shared: [Int]) -> Bool {
  var tree = Tree.new(budget)
  for hub in first_hub..first_hub + hubs {
    tree.insert([hub, 0] + shared, 0.0)
    for spoke in 1..spokes { tree.insert([hub, spoke] + shared, 1.0) }
    match loss {
      :cut => tree.cut_above(0.0)
      :remove_set => for spoke in 1..spokes { tree.remove([hub, spoke]) }
      :remove_key => for spoke in 1..spokes { tree.remove([spoke]) }
      :merge => for spoke in 1..spokes { _ = tree.merge(spoke, into: 0) }
    }
  }

  // Each hub is left, with its pair. Removing a pair also leaves its spoke.
  unshared = 2 * hubs + if loss == :remove_set { spokes } else { 1 }
  tree.size == ((unshared + 1) << shared.size) - 1
    and tree.supersets([0]).size == (hubs + 1) << shared.size
}

// Every key is paired with every other, which makes them crowded. Each triple then comes and goes.
fn churn_triples(key_count: Int) -> Int {
  var tree = Tree.new(budget)
  for c in 0..key_count {
    for b in 0..c { tree.insert([b, c], 0.0) }
  }

  for c in 0..key_count {
    for b in 0..c {
      for a in 0..b {
        tree.insert([a, b, c], 1.0)
        tree.remove([a, b, c])
      }
    }
  }

  tree.size
}

fn main() {
  limit = Limit.bytes(budget * bytes_per_set)
  check_job("crowded triples", limit, () => churn_triples(100) == 5050)

  // The trie holds a hub's larger keys, and the index of pairs holds its smaller ones.
  others = [-hubs - 1]
  for loss in Loss.all {
    for first_hub in [-hubs, spokes] {
      for shared in [others[..0], others[..]] {
        name = "{loss}, hubs from {first_hub}, sharing {shared}"
        check_job(name, limit, () => churn(loss, first_hub, shared))
      }
    }
  }
}
