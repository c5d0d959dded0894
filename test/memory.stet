// Checks that a budget bounds a tree's memory, however many sets have come and gone.
import simplextree { Refusal, SimplexTree }
import tasks

type Tree = SimplexTree<Int, Int>

const budget = 6000
const hubs = 400
const spokes = 1000

// This is about four times what README.md gives. It counts the heap, and not address space.
const bytes_per_set = 500

fn within_budget(name: Str, expected: Int, work: concurrent fn() -> Int fails Refusal) {
  limits = tasks.Limits { memory: budget * bytes_per_set }
  size = tasks.isolated(limits, f: work) catch tasks.StopReport(report) {
    panic("{name} was stopped: {report}")
  }

  Console.print("{name}: {size}")
  if size != expected { panic("{name} should have left {expected} sets") }
}

// Each hub is paired with many spokes, and a cut then leaves it just one.
fn cut_stars() -> Int {
  var tree = Tree.new(budget)
  for hub in -hubs..0 {
    tree.insert([hub, 0], 0.0)
    for spoke in 1..spokes { tree.insert([hub, spoke], 1.0) }
    tree.cut_above(0.0)
  }

  tree.size
}

// The ways that a set can leave a tree.
type Loss = cut | remove_set | remove_key | merge

// Each hub, with the keys in `shared`, gains every spoke and then loses all but the first.
fn churn(loss: Loss, first_hub: Int, shared: [Int]) -> Int {
  var tree = Tree.new(budget)
  for hub in first_hub..first_hub + hubs {
    tree.insert([hub, 0] + shared, 0.0)
    for spoke in 1..spokes { tree.insert([hub, spoke] + shared, 1.0) }
    match loss {
      :cut => tree.cut_above(0.0)
      :remove_set => for spoke in 1..spokes { tree.remove([hub, spoke]) }
      :remove_key => for spoke in 1..spokes { tree.remove([spoke]) }
      :merge => for spoke in 1..spokes { _ = tree.merge(spoke, into: 0) }
    }
  }

  tree.supersets([0]).size
}

// Every key is paired with every other, which makes them crowded. Each triple then comes and goes.
fn churn_triples(key_count: Int) -> Int {
  var tree = Tree.new(budget)
  for c in 0..key_count {
    for b in 0..c { tree.insert([b, c], 0.0) }
  }

  for c in 0..key_count {
    for b in 0..c {
      for a in 0..b {
        tree.insert([a, b, c], 1.0)
        tree.remove([a, b, c])
      }
    }
  }

  tree.size
}

fn main() {
  within_budget("cut stars", 2 * hubs + 1, cut_stars)
  within_budget("crowded triples", 5050, () => churn_triples(100))

  // The trie holds a hub's larger keys, and the index of pairs holds its smaller ones.
  others = [-hubs - 1]
  for loss in Loss.all {
    for first_hub in [-hubs, spokes] {
      for shared in [others[..0], others[..]] {
        name = "{loss}, hubs from {first_hub}, sharing {shared}"
        within_budget(name, (hubs + 1) << shared.size, () => churn(loss, first_hub, shared))
      }
    }
  }
}
