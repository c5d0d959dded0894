// Jobs that search from the same keys again and again. Each returns whether its answers, which are
// the owner's, were right.
import simplextree { Simplex }
import ./trees { Tree }

const budget = 3_000_000

// Pairs each of the people 0 to 999 with each of the events 1000 to 1999.
pub fn people_and_events() -> Tree {
  var tree = Tree.new(budget)
  for person in 0..1000 {
    for event in 1000..2000 { tree.insert([person, event], 1.0) }
  }

  tree
}

pub fn removes_events() -> Bool {
  var tree = people_and_events()
  for event in 1000..2000 {
    if tree.remove([event]) != 1001 { return false }
  }

  tree.sets() == List.filled_by(1000, person => Simplex<Int> { keys: [person], level: 1.0 })
}

pub fn raises_events(last_level: Int) -> Bool {
  var tree = people_and_events()
  for level in 2..=last_level {
    for event in 1000..2000 { tree.correct_level([event], F64(level)) }
  }

  tree.size == 1_002_000
    and tree.level([999, 1999]) == F64(last_level)
    and tree.level([999]) == 1.0
    and tree.cut_above(F64(last_level - 1)) == 1_001_000
}

pub fn lists_events(rounds: Int) -> Bool {
  tree = people_and_events()
  var listed = 0
  for _ in 0..rounds {
    for event in 1000..2000 { listed += tree.supersets([event]).size }
  }

  pairs = List.filled_by(1000, person => Simplex<Int> { keys: [person, 1000], level: 1.0 })
  listed == rounds * 1_001_000
    and tree.supersets([1000]) == [Simplex<Int> { keys: [1000], level: 1.0 }] + pairs
}

// The hub's pairs are all at 5000, so none of them moves until the last correction.
pub fn raises_hub(last_level: Int) -> Bool {
  hub = 200_000
  var tree = Tree.new(budget)
  tree.insert([hub], 0.0)
  for key in 0..hub { tree.insert([key, hub], 5000.0) }
  for level in 1..=last_level { tree.correct_level([hub], F64(level)) }
  tree.size == 400_001
    and tree.level([0, hub]) == 5000.0
    and tree.correct_level([hub], 6000.0) == F64(last_level)
    and tree.cut_above(5000.0) == 200_001
}

pub fn raises_full_table() -> Bool {
  var tree = Tree.new(budget)
  for a in 0..1000 {
    for b in 0..a { tree.insert([a, b], 1.0) }
  }

  for level in 2..=21 {
    for key in 0..1000 { tree.correct_level([key], F64(level)) }
  }

  tree.size == 500_500 and tree.sets().all(set => set.level == 21.0)
}
