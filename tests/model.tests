// Compares the tree with a model that has a slot for every set of six keys. The model numbers a set
// by its bits, and does everything by looking at all 63.
import simplextree { Refusal, Simplex, SimplexTree }

const key_count = 6
const set_count = 1 << key_count

type Tree = SimplexTree<Int, Int>
type SmallKey = Int where 0 <= it < key_count
type Bits = Int where 0 < it < set_count

// With so few levels, ties are common.
table Height | level: F64 {
  bottom     | -F64.infinity()
  low        | -1.5
  middle     | 0.0
  high       | 2.0
  top        | F64.infinity()
}

type Step =
  | insert(Bits, Height)
  | insert_pair(SmallKey, SmallKey, Height)
  | remove(Bits)
  | remove_pair(SmallKey, SmallKey)
  | cut_above(Height)
  | set_value(Bits, Int)
  | label_all
  | take_value(Bits)
  | merge(SmallKey, SmallKey)

type Model {
  budget: Size,
  levels: List<F64?> = List.filled(set_count, none),
  values: List<Int?> = List.filled(set_count, none),
}

fn keys_of(set: Int) -> List<Int> {
  List.filled_by(key_count, key => key).filter(key => (set >> key) & 1 == 1)
}

fn is_inside(part: Int, whole: Int) -> Bool { part & whole == part }

fn Model.size(self) -> Size { @levels.count(level => level is not none) }

fn Model.lower(edit self, set: Int, level: F64) {
  @levels[set] = min(level, @levels[set] else level)
}

fn Model.list(self, is_wanted: fn(Int) -> Bool) -> List<Simplex<Int>> {
  var sets = List<Simplex<Int>>()
  for set, stored in @levels {
    if stored is some(level) and is_wanted(set) { sets.push(Simplex { keys: keys_of(set), level }) }
  }

  sets.sorted_by(set => (set.level, set.keys.size, set.keys))
}

fn insert(edit tree: Tree, edit model: Model, set: Int, level: F64) {
  var next = copy model
  for part in 1..set_count {
    if is_inside(part, set) { next.lower(part, level) }
  }

  keys = keys_of(set).reversed()
  if next.size() > model.budget {
    expect tree.insert(keys, level) fails Refusal.over_budget(_)
  } else {
    expect tree.insert(keys, level) == next.size() - model.size()
    model = next
  }
}

fn Model.remove_where(edit self, is_doomed: fn(Int, F64) -> Bool) -> Size {
  var removed = 0
  for set in 1..set_count {
    if @levels[set] is some(level) and is_doomed(set, level) {
      @levels[set] = none
      @values[set] = none
      removed += 1
    }
  }

  removed
}

fn remove(edit tree: Tree, edit model: Model, doomed: Int) {
  removed = model.remove_where((set, _) => is_inside(doomed, set))
  expect tree.remove(keys_of(doomed).reversed()) == removed
}

fn set_value(edit tree: Tree, edit model: Model, set: Int, value: Int) {
  if model.levels[set] is none {
    expect tree.set_value(keys_of(set), value) fails Refusal.not_stored
  } else {
    expect tree.set_value(keys_of(set).reversed(), value) == model.values[set]
    model.values[set] = value
  }
}

fn merge(edit tree: Tree, edit model: Model, key: Int, into: Int) {
  var next = Model { budget: model.budget }, displaced = List<(List<Int>, Int)>()

  // The sets without `key` go first. After them, a set's number is lower than its supersets'.
  for has_key in [false, true] {
    for set in 1..set_count {
      level = model.levels[set] else continue
      if is_inside(1 << key, set) != has_key { continue }
      merged = if has_key { (set - (1 << key)) | (1 << into) } else { set }
      next.lower(merged, level)
      value = model.values[set] else continue
      if next.values[merged] is none {
        next.values[merged] = value
      } else {
        displaced.push((keys_of(merged), value))
      }
    }
  }

  expect tree.merge(key, into).map(each => (each.keys, each.value)).sorted() == displaced.sorted()
  model = next
}

fn take_step(edit tree: Tree, edit model: Model, step: Step) {
  match step {
    :insert(set, height) => insert(edit tree, edit model, set, height.level)
    :insert_pair(a, b, height) => insert(edit tree, edit model, (1 << a) | (1 << b), height.level)
    :remove(set) => remove(edit tree, edit model, set)
    :remove_pair(a, b) => remove(edit tree, edit model, (1 << a) | (1 << b))
    :cut_above(height) => {
      removed = model.remove_where((_, level) => level > height.level)
      expect tree.cut_above(height.level) == removed
    }
    :set_value(set, value) => set_value(edit tree, edit model, set, value)
    :label_all => for set in 1..set_count { set_value(edit tree, edit model, set, set) }
    :take_value(set) => {
      expect tree.take_value(keys_of(set).reversed()) == model.values[set]
      model.values[set] = none
    }
    :merge(key, into) => merge(edit tree, edit model, key, into)
  }
}

fn expect_same_sets(tree: Tree, model: Model) {
  expect tree.size == model.size() and tree.size <= model.budget
  for set in 0..set_count {
    keys = keys_of(set).reversed()
    expect tree.level(keys) == model.levels[set] and tree.value(keys) == model.values[set]
  }
}

fn expect_same_listings(tree: Tree, model: Model, asked: Int) {
  keys = keys_of(asked).reversed()
  expect tree.sets() == model.list(_ => true)
  expect tree.subsets(keys) == model.list(set => is_inside(set, asked))
  expect tree.supersets(keys) == model.list(set => is_inside(asked, set))
  for key in keys {
    expect tree.supersets([key]) == model.list(set => is_inside(1 << key, set))
  }
}

fn expect_same_largest(tree: Tree, model: Model) {
  stored = List.filled_by(set_count, set => set).filter(set => model.levels[set] is not none)
  expect tree.maximal() == model.list(set => stored.count(other => is_inside(set, other)) == 1)
  most_keys = stored.map(set => keys_of(set).size).max()
  expect tree.largest() == model.list(set => keys_of(set).size == most_keys)
}

// The model could be wrong in the same way as the tree, so this asks the tree alone.
fn expect_closed(tree: Tree) {
  for set in 1..set_count {
    level = tree.level(keys_of(set)) else continue
    for key in keys_of(set) {
      part = set - (1 << key)
      expect part == 0 or (tree.level(keys_of(part)) is some(lower) and lower <= level)
    }
  }
}

test "every step agrees with the model" (steps: List<Step>, tight_budget: Bits?, asked: Bits) {
  budget: Size = tight_budget else set_count
  var tree = Tree.new(budget), model = Model { budget }
  for step in steps {
    take_step(edit tree, edit model, step)
    expect_same_sets(tree, model)
    expect_same_listings(tree, model, asked)
    expect_same_largest(tree, model)
    expect_closed(tree)
  }
}

// Random steps seldom fill the budget just before a merge.
test "a merge fits in a full tree" (sets: List<(Bits, Height)>, key: SmallKey, into: SmallKey) {
  var sizing = Tree.new(set_count)
  for (set, height) in sets { sizing.insert(keys_of(set), height.level) }

  var tree = Tree.new(sizing.size), model = Model { budget: sizing.size }
  for (set, height) in sets { take_step(edit tree, edit model, :insert(set, height)) }
  take_step(edit tree, edit model, :label_all)
  take_step(edit tree, edit model, :merge(key, into))
  expect_same_sets(tree, model)
  expect_same_listings(tree, model, set_count - 1)
}
