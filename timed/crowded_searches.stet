// Raises, lists, removes and renames sets whose keys have many neighbors. The answers and the time
// limits are the owner's, and each limit includes building the tree.
import ../test/helpers/jobs { check_job }
import ../test/helpers/repeated_searches { people_and_events }
import ../test/helpers/trees { Draws, Tree }

const budget = 3_000_000

fn table_of(points: Int) -> Tree {
  var tree = Tree.new(budget), draws = Draws {}
  for a in 0..points {
    tree.insert([a], 0.0)
    for b in 0..a { tree.insert([a, b], F64(draws.next())) }
  }

  tree
}

fn converts_miles() -> Bool {
  var tree = table_of(2000)
  for set in tree.sets() {
    if set.keys.size == 2 { tree.correct_level(set.keys, set.level * 1.6) }
  }

  tree.size == 2_001_000 and tree.cut_above(2.5e9) == 544_191
}

fn raises_keys(triples: Int, cut: Int) -> Bool {
  var tree = table_of(2000)
  for a in 0..triples { tree.insert([a, a + 1, a + 2], 2.2e9) }
  for key in 1000..2000 { tree.correct_level([key], 3e9 + F64(key)) }
  tree.level([0, 1999]) == 3_000_001_999.0
    and tree.level([1000, 1999]) == 3_000_001_999.0
    and tree.level([0, 999]) == 65168868.0
    and tree.cut_above(2.5e9) == cut
}

fn raises_one_key(key: Int) -> Bool {
  var tree = table_of(2000)
  for step in 0..1000 { tree.correct_level([key], 3e9 + F64(step)) }
  raised = tree.supersets([key])
  raised.size == 2000 and raised.all(set => set.level == 3_000_000_999.0)
}

fn lists_for_each_key(tree: Tree, first: Int, expected: Int) -> Bool {
  List.filled_by(1000, at => first + at).all(key => tree.supersets([key]).size == expected)
}

fn lists_for_each_set() -> Bool {
  tree = table_of(1000)
  tree.sets().all(set => {
    found = tree.supersets(set.keys)
    if set.keys.size == 1 { found.size == 1000 } else { found == [set] }
  })
}

fn removes_keys() -> Bool {
  var tree = table_of(1000)
  for key in reverse 0..1000 {
    if tree.remove([key]) != key + 1 { return false }
  }

  tree.size == 0
}

fn raised_events() -> Tree {
  var tree = people_and_events()
  for event in 1000..2000 { tree.correct_level([event], 2.0) }
  tree
}

fn renames_events() -> Bool {
  var tree = raised_events()
  for event in 1000..2000 { _ = tree.merge(event, into: event + 1000) }
  tree.size == 1_002_000
    and tree.level([0]) == 1.0
    and tree.level([0, 2000]) == 2.0
    and tree.level([999, 2999]) == 2.0
    and not tree.has([1000])
}

fn main() {
  check_job("miles to kilometers", :time(15s), converts_miles)
  check_job("raising keys", :time(15s), () => raises_keys(triples: 0, cut: 1_500_500))
  check_job("raising keys among triples", :time(15s), () => {
    raises_keys(triples: 1998, cut: 1_501_500)
  })

  check_job("raising the first key", :time(15s), () => raises_one_key(0))
  check_job("raising the last key", :time(15s), () => raises_one_key(1999))
  check_job("each key's supersets", :time(5s), () => lists_for_each_key(table_of(1000), 0, 1000))
  check_job("each set's supersets", :time(5s), lists_for_each_set)
  check_job("removing keys", :time(5s), removes_keys)
  check_job("each event's supersets", :time(5s), () => {
    lists_for_each_key(people_and_events(), 1000, 1001)
  })

  check_job("raising events", :time(5s), () => raised_events().level([999, 1999]) == 2.0)
  check_job("renaming events", :time(10s), renames_events)
}
