// Checks that a budget bounds a tree's memory, however many sets have come and gone.
import simplextree { Refusal, SimplexTree }
import tasks

type Tree = SimplexTree<Int, Int>

const budget = 8000
const hubs = 1000
const spokes = 1000

// This is about four times what README.md gives. It counts the heap, and not address space.
const bytes_per_set = 500

fn within_budget(name: Str, expected: Int, work: concurrent fn() -> Int fails Refusal) {
  limits = tasks.Limits { memory: budget * bytes_per_set }
  size = tasks.isolated(limits, f: work) catch tasks.StopReport(report) {
    panic("{name} was stopped: {report}")
  }

  Console.print("{name}: {size}")
  if size != expected { panic("{name} should have left {expected} sets") }
}

// Each hub is paired with many spokes, and a cut then leaves it just one.
fn cut_stars() -> Int {
  var tree = Tree.new(budget)
  for hub in -hubs..0 {
    tree.insert([hub, 0], 0.0)
    for spoke in 1..spokes { tree.insert([hub, spoke], 1.0) }
    tree.cut_above(0.0)
  }

  tree.size
}

fn main() { within_budget("cut stars", 2 * hubs + 1, cut_stars) }
