// Runs each call on large trees of several shapes, and prints how long it took. A call that slips
// into quadratic time fails here. An argument doubles the sizes that many times, with no time
// limit.
import simplextree { Refusal, SimplexTree }
import ./helpers/jobs { Limit, check_change, check_job }

type Tree = SimplexTree<Int, Int>

// The slowest job takes well under a second, so this leaves room for a slow machine.
fn limit() -> Limit {
  :time(if Env.args().is_empty() { 10s } else { forever })
}

// Each run of four keys is a set.
fn strip(length: Int) {
  var tree = Tree.new(8 * length + 7)
  check_change("strip, insert", limit(), edit tree, (edit own) => {
    total(length, at => own.insert([at, at + 1, at + 2, at + 3], F64(at))) == own.budget
  })

  check_job("strip, sets", limit(), () => tree.sets().size == tree.size)
  check_job("strip, subsets", limit(), () => {
    tree.subsets(List.filled_by(length + 3, key => key)).size == tree.size
  })

  check_job("strip, supersets", limit(), () => {
    total(length - 3, at => tree.supersets([at + 3]).size) == 20 * (length - 3)
  })

  check_job("strip, maximal", limit(), () => tree.maximal().size == length)
  check_job("strip, largest", limit(), () => tree.largest().size == length)
  check_change("strip, cut", limit(), edit tree, (edit own) => {
    own.cut_above(F64(length / 2 - 1)) == 8 * (length / 2)
  })

  check_change("strip, merge", limit(), edit tree, (edit own) => {
    for key in 1..length { _ = own.merge(key, into: 0) }
    own.size == 1
  })
}

// One key is paired with every other.
fn star(spokes: Int, hub: Int) {
  var tree = Tree.new(2 * spokes + 1)
  check_change("star, insert", limit(), edit tree, (edit own) => {
    total(spokes, key => own.insert([key, hub], 1.0)) == own.budget
  })

  check_job("star, supersets", limit(), () => {
    total(spokes, key => tree.supersets([key]).size) == 2 * spokes
  })

  check_job("star, maximal", limit(), () => tree.maximal().size == spokes)
  check_change("star, correct", limit(), edit tree, (edit own) => {
    total(spokes, key => raise(edit own, [key], 2.0)) == spokes
  })

  check_change("star, correct the hub", limit(), edit tree, (edit own) => {
    raise(edit own, [hub], 3.0) == 1
  })

  check_change("star, merge", limit(), edit tree, (edit own) => {
    _ = own.merge(hub, into: -5)
    _ = own.merge(-5, into: hub)
    own.size == own.budget
  })

  check_change("star, remove", limit(), edit tree, (edit own) => {
    total(spokes, key => own.remove([key])) == 2 * spokes
  })
}

// A hub's key is in the middle of its spokes' keys.
fn middle_star(spokes: Int) {
  hub = spokes | 1
  var tree = Tree.new(2 * spokes + 1)
  for at in 0..spokes { tree.insert([2 * at, hub], 1.0) }
  check_job("middle star, supersets", limit(), () => {
    total(spokes, at => tree.supersets([2 * at, hub]).size) == spokes
  })
}

// Two hubs make a triple with every page. A call about a page should only cost what that page's few
// sets do, whichever hubs it names, and wherever their keys fall among the pages' keys.
fn book(pages: Int, hubs: [Int; 2]) {
  var tree = Tree.new(4 * pages + 3)
  for at in 0..pages { tree.insert(page_with(at, hubs), 1.0) }

  for named in [hubs[..0], hubs[..1], hubs[1..], hubs[..]] {
    name = "book of {hubs}, each page with {named}"
    above = pages * (4 >> named.size)
    below = pages * ((2 << named.size) - 1)
    check_job("{name}, subsets", limit(), () => {
      total(pages, at => tree.subsets(page_with(at, named)).size) == below
    })

    check_job("{name}, supersets", limit(), () => {
      total(pages, at => tree.supersets(page_with(at, named)).size) == above
    })

    var rest = copy tree
    check_change("{name}, correct", limit(), edit rest, (edit own) => {
      total(pages, at => raise(edit own, page_with(at, named), 2.0)) == pages
    })

    check_change("{name}, remove", limit(), edit rest, (edit own) => {
      total(pages, at => own.remove(page_with(at, named))) == above
    })
  }

  check_change("book of {hubs}, merge", limit(), edit tree, (edit own) => {
    for at in 1..pages { _ = own.merge(page(at), into: page(0)) }
    own.size == 7
  })
}

// This leaves room for two hubs between any two pages.
fn page(at: Int) -> Int { 3 * at }

fn page_with(at: Int, hubs: [Int]) -> List<Int> { [page(at)] + hubs }

// One set, with all of its subsets.
fn solid(key_count: Int) {
  keys = List.filled_by(key_count, key => key)
  half = 1 << (key_count - 1)
  var tree = Tree.new(2 * half - 1)
  check_change("solid, insert", limit(), edit tree, (edit own) => {
    own.insert(keys, 1.0) == own.budget
  })

  check_change("solid, lower", limit(), edit tree, (edit own) => own.insert(keys, 0.0) == 0)

  // The tree is full, so a refusal has no need to visit the stored subsets.
  for size in [key_count + 1, 40, 56] {
    too_many = List.filled_by(size, key => key)
    check_change("solid, refuse {size} keys", limit(), edit tree, (edit own) => {
      refusals = total(10_000, _ => {
        own.insert(too_many, 0.0) catch :over_budget(_) { return 1 }
        0
      })

      refusals == 10_000
    })
  }

  check_change("solid, correct up", limit(), edit tree, (edit own) => {
    raise(edit own, [key_count - 1], 2.0) == 1
  })

  check_change("solid, correct down", limit(), edit tree, (edit own) => {
    own.correct_level(keys, -1.0) == 2.0
  })

  // A key that stays below its pairs has no need to visit its larger supersets.
  for key in [0, key_count - 1] {
    check_change("solid, correct {key} alone", limit(), edit tree, (edit own) => {
      raises = total(100_000, _ => {
        own.correct_level([key], -3.0)
        raise(edit own, [key], -2.0)
      })

      raises == 100_000
    })
  }

  check_job("solid, supersets", limit(), () => tree.supersets([key_count - 1]).size == half)
  check_job("solid, maximal", limit(), () => tree.maximal().size == 1)
  check_change("solid, merge", limit(), edit tree, (edit own) => {
    _ = own.merge(0, into: key_count)
    own.size == own.budget
  })

  check_change("solid, remove", limit(), edit tree, (edit own) => own.remove([key_count]) == half)
}

// Corrects a set's level, and returns 1 if that raised it.
fn raise(edit tree: Tree, keys: [Int], level: F64) -> Int {
  Int(tree.correct_level(keys, level) < level)
}

fn total(count: Int, each: fn(Int) -> Int fails Refusal) -> Int {
  var sum = 0
  for at in 0..count { sum += each(at) }
  sum
}

fn main() {
  doublings = match Env.args() {
    [] => 0
    [arg] => arg.to_int() else panic("the argument is a number")
    else => panic("there's at most one argument")
  }

  scale = 1 << doublings
  strip(40_000 * scale)
  for hub in [-1, Int.max_value()] { star(100_000 * scale, hub) }
  middle_star(100_000 * scale)

  pages = 100_000 * scale
  places = [page(-1), page(pages / 2), page(pages)]
  for at, low in places {
    for high in places[at..] { book(pages, [low + 1, high + 2]) }
  }

  solid(17 + doublings)
}
