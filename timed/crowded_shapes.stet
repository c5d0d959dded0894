// Reads the shapes of many overlapping groups. Except for the hinge's, the answers and the time
// limits are the owner's. Each limit includes building the tree.
import simplextree { Simplex }
import ../test/helpers/jobs { check_job }
import ../test/helpers/trees { Draws, Tree, tally }

const budget = 4_000_000

fn all_triples(key_count: Int) -> Tree {
  var tree = Tree.new(budget), draws = Draws {}
  for a in 0..key_count {
    for b in a + 1..key_count {
      for c in b + 1..key_count { tree.insert([a, b, c], F64(draws.next())) }
    }
  }

  tree
}

fn groups(count: Int, key_count: Int) -> Tree {
  var tree = Tree.new(budget), draws = Draws {}
  for _ in 0..count {
    tree.insert(List.filled_by(3, _ => draws.next() % key_count), 0.0)
  }

  tree
}

fn lists_all_triples() -> Bool {
  tree = all_triples(150)
  found = tree.features(1, 0.0)
  tree.size == 562_625
    and tally(found) == [22, 4190, 0]
    and found[22..].all(ring => ring.closing is not none)
    and found[22].opening == Simplex<Int> { keys: [26, 57], level: 14944984.0 }
    and found[22].closing == Simplex<Int> { keys: [26, 126, 137], level: 75761566.0 }
}

fn lists_groups(tree: Tree, size: Size, rings: Size) -> Bool {
  found = tree.features(1, 0.0)
  tree.size == size and tally(found) == [1, rings, 0] and found.all(each => each.closing is none)
}

// Many triples share one pair, and each has another triple attached. Nearly all of the work is in
// that pair's column, so this is slow if the other method has to wait for the column's end.
fn lists_hinge() -> Bool {
  pages = 200_000
  var tree = Tree.new(budget)
  for end in [-2, -1] { tree.insert([-3, end], 0.0) }
  tree.insert([-2, -1], 2.0)
  for page in 0..pages {
    flap = pages + page
    tree.insert([-1, page], 0.0)
    tree.insert([-2, flap], 0.0)
    tree.insert([page, flap], 1.0)
    tree.insert([-2, -1, page], F64(3 + page))
    tree.insert([-2, page, flap], F64(3 + flap))
  }

  tally(tree.features(1, 0.0)) == [1, pages + 1, 0]
}

fn main() {
  check_job("all triples of 150 keys", :time(10s), lists_all_triples)
  check_job("counts at 0", :time(2s), () => all_triples(100).count_features(1, 0.0).is_empty())
  check_job("counts at 5e7", :time(2s), () => all_triples(100).count_features(1, 5e7) == [1, 532])
  check_job("counts at infinity", :time(2s), () => {
    all_triples(100).count_features(1, F64.infinity()) == [1, 0]
  })

  check_job("45,000 groups", :time(10s), () => lists_groups(groups(45_000, 300), 87_225, 560))
  check_job("80,000 groups", :time(30s), () => lists_groups(groups(80_000, 400), 155_252, 928))
  check_job("hinge", :time(10s), lists_hinge)
}
