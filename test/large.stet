// Runs each call on large trees of several shapes, and prints how long it took. A call that slips
// into quadratic time fails here. An argument doubles the sizes that many times, with no time
// limit.
import simplextree { SimplexTree }

type Tree = SimplexTree<Int, Int>

// The slowest job takes about a seventh of a second, so this leaves room for a slow machine.
const time_limit = 10s

fn timed(name: Str, expected: Int, work: fn() -> Int fails simplextree.Refusal) {
  start = Clock.monotonic()
  found = work()
  elapsed = Clock.monotonic() - start
  Console.print("{name}: {found} in {elapsed}")
  if found != expected { panic("{name} should have been {expected}") }
  if elapsed > time_limit and Env.args().is_empty() { panic("{name} took over {time_limit}") }
}

// Each run of four keys is a set.
fn strip(length: Int) {
  var tree = Tree.new(8 * length + 7)
  timed(
    "strip, insert",
    tree.budget,
    () => total(length, at => tree.insert([at, at + 1, at + 2, at + 3], F64(at))),
  )
  timed("strip, sets", tree.size, () => tree.sets().size)
  timed(
    "strip, subsets",
    tree.size,
    () => tree.subsets(List.filled_by(length + 3, key => key)).size,
  )
  timed(
    "strip, supersets",
    20 * (length - 3),
    () => total(length - 3, at => tree.supersets([at + 3]).size),
  )
  timed("strip, maximal", length, () => tree.maximal().size)
  timed("strip, largest", length, () => tree.largest().size)
  timed("strip, cut", 8 * (length / 2), () => tree.cut_above(F64(length / 2 - 1)))
  timed("strip, merge", 1, () => {
    for key in 1..length { _ = tree.merge(key, into: 0) }
    tree.size
  })
}

// One key is paired with every other.
fn star(spokes: Int, hub: Int) {
  var tree = Tree.new(2 * spokes + 1)
  timed("star, insert", tree.budget, () => total(spokes, key => tree.insert([key, hub], 1.0)))
  timed("star, supersets", 2 * spokes, () => total(spokes, key => tree.supersets([key]).size))
  timed("star, maximal", spokes, () => tree.maximal().size)
  timed("star, correct", spokes, () => total(spokes, key => raise(edit tree, [key], 2.0)))
  timed("star, correct the hub", 1, () => raise(edit tree, [hub], 3.0))
  timed("star, merge", tree.budget, () => {
    _ = tree.merge(hub, into: -5)
    _ = tree.merge(-5, into: hub)
    tree.size
  })

  timed("star, remove", 2 * spokes, () => total(spokes, key => tree.remove([key])))
}

// A hub's key is in the middle of its spokes' keys.
fn middle_star(spokes: Int) {
  hub = spokes | 1
  var tree = Tree.new(2 * spokes + 1)
  for at in 0..spokes { tree.insert([2 * at, hub], 1.0) }
  timed(
    "middle star, supersets",
    spokes,
    () => total(spokes, at => tree.supersets([2 * at, hub]).size),
  )
}

// Two hubs make a triple with every page. A call about a page should only cost what that page's few
// sets do, whichever hubs it names, and wherever their keys fall among the pages' keys.
fn book(pages: Int, hubs: [Int; 2]) {
  var tree = Tree.new(4 * pages + 3)
  for at in 0..pages { tree.insert(page_with(at, hubs), 1.0) }

  for named in [hubs[..0], hubs[..1], hubs[1..], hubs[..]] {
    name = "book of {hubs}, each page with {named}"
    above = pages * (4 >> named.size)
    below = pages * ((2 << named.size) - 1)
    timed(
      "{name}, subsets",
      below,
      () => total(pages, at => tree.subsets(page_with(at, named)).size),
    )
    timed(
      "{name}, supersets",
      above,
      () => total(pages, at => tree.supersets(page_with(at, named)).size),
    )

    var rest = copy tree
    timed(
      "{name}, correct",
      pages,
      () => total(pages, at => raise(edit rest, page_with(at, named), 2.0)),
    )
    timed("{name}, remove", above, () => total(pages, at => rest.remove(page_with(at, named))))
  }

  timed("book of {hubs}, merge", 7, () => {
    for at in 1..pages { _ = tree.merge(page(at), into: page(0)) }
    tree.size
  })
}

// This leaves room for two hubs between any two pages.
fn page(at: Int) -> Int { 3 * at }

fn page_with(at: Int, hubs: [Int]) -> List<Int> { [page(at)] + hubs }

// One set, with all of its subsets.
fn solid(key_count: Int) {
  keys = List.filled_by(key_count, key => key)
  half = 1 << (key_count - 1)
  var tree = Tree.new(2 * half - 1)
  timed("solid, insert", tree.budget, () => tree.insert(keys, 1.0))
  timed("solid, lower", 0, () => tree.insert(keys, 0.0))

  // The tree is full, so a refusal has no need to visit the stored subsets.
  for size in [key_count + 1, 40, 56] {
    too_many = List.filled_by(size, key => key)
    timed("solid, refuse {size} keys", 10_000, () => total(10_000, _ => {
      tree.insert(too_many, 0.0) catch :over_budget(_) { return 1 }
      0
    }))
  }

  timed("solid, correct up", 1, () => raise(edit tree, [key_count - 1], 2.0))
  timed("solid, correct down", 1, () => Int(tree.correct_level(keys, -1.0) == 2.0))

  // A key that stays below its pairs has no need to visit its larger supersets.
  for key in [0, key_count - 1] {
    timed("solid, correct {key} alone", 100_000, () => total(100_000, _ => {
      tree.correct_level([key], -3.0)
      raise(edit tree, [key], -2.0)
    }))
  }

  timed("solid, supersets", half, () => tree.supersets([key_count - 1]).size)
  timed("solid, maximal", 1, () => tree.maximal().size)
  timed("solid, merge", tree.budget, () => {
    _ = tree.merge(0, into: key_count)
    tree.size
  })

  timed("solid, remove", half, () => tree.remove([key_count]))
}

// Corrects a set's level, and returns 1 if that raised it.
fn raise(edit tree: Tree, keys: [Int], level: F64) -> Int {
  Int(tree.correct_level(keys, level) < level)
}

fn total(count: Int, each: fn(Int) -> Int fails simplextree.Refusal) -> Int {
  var sum = 0
  for at in 0..count { sum += each(at) }
  sum
}

fn main() {
  doublings = match Env.args() {
    [] => 0
    [arg] => arg.to_int() else panic("the argument is a number")
    else => panic("there's at most one argument")
  }

  scale = 1 << doublings
  strip(40_000 * scale)
  for hub in [-1, Int.max_value()] { star(100_000 * scale, hub) }
  middle_star(100_000 * scale)

  pages = 100_000 * scale
  places = [page(-1), page(pages / 2), page(pages)]
  for at, low in places {
    for high in places[at..] { book(pages, [low + 1, high + 2]) }
  }

  solid(17 + doublings)
}
