// Compares the tree with a model that has a slot for every set of six keys. The model numbers a set
// by its bits, and does everything by looking at all 63.
import simplextree { Refusal, Simplex, SimplexTree }
import ./shape_model { expect_same_shape }

const key_count = 6
const set_count = 1 << key_count

type Tree<K: Key + Ordered + Copy + Owned> = SimplexTree<K, Int>
type SmallKey = Int where 0 <= it < key_count
type Bits = Int where 0 < it < set_count

// With so few levels, ties are common.
table Height | level: F64 {
  bottom     | -F64.infinity()
  low        | -1.5
  middle     | 0.0
  high       | 2.0
  top        | F64.infinity()
}

type Step =
  | insert(Bits, Height)
  | insert_pair(SmallKey, SmallKey, Height)
  | correct(Bits, Height)
  | correct_stored(Bits, Height)
  | remove(Bits)
  | remove_pair(SmallKey, SmallKey)
  | cut_above(Height)
  | set_value(Bits, Int)
  | label_all
  | take_value(Bits)
  | merge(SmallKey, SmallKey)

type Model<K: Key + Ordered + Copy + Owned> {
  // The key that each bit stands for. They can be in any order.
  keys: List<K>,
  budget: Size,
  levels: List<F64?> = List.filled(set_count, none),
  values: List<Int?> = List.filled(set_count, none),
}

fn bits_of(set: Int) -> List<Int> {
  List.filled_by(key_count, bit => bit).filter(bit => (set >> bit) & 1 == 1)
}

fn Model.keys_of(self, set: Int) -> List<K> { bits_of(set).map(bit => @keys[bit]) }

fn is_inside(part: Int, whole: Int) -> Bool { part & whole == part }

fn Model.size(self) -> Size { @levels.count(level => level is not none) }

fn Model.stored(self) -> List<Int> {
  List.filled_by(set_count, set => Int(set)).filter(set => @levels[set] is not none)
}

fn Model.lower(edit self, set: Int, level: F64) {
  @levels[set] = min(level, @levels[set] else level)
}

fn Model.list(self, is_wanted: fn(Int) -> Bool) -> List<Simplex<K>> {
  var sets = List<Simplex<K>>()
  for set, stored in @levels {
    if stored is some(level) and is_wanted(set) {
      sets.push(Simplex { keys: @keys_of(set).sorted(), level })
    }
  }

  sets.sorted_by(set => (set.level, set.keys.size, set.keys))
}

fn insert<K: Key + Ordered + Copy + Owned>(
  edit tree: Tree<K>,
  edit model: Model<K>,
  set: Int,
  level: F64,
) {
  var next = copy model
  for part in 1..set_count {
    if is_inside(part, set) { next.lower(part, level) }
  }

  keys = model.keys_of(set).reversed()
  if next.size() > model.budget {
    expect tree.insert(keys, level) fails Refusal.over_budget(budget) and budget == model.budget
  } else {
    expect tree.insert(keys, level) == next.size() - model.size()
    model = next
  }
}

fn correct<K: Key + Ordered + Copy + Owned>(
  edit tree: Tree<K>,
  edit model: Model<K>,
  set: Int,
  level: F64,
) {
  keys = model.keys_of(set).reversed()
  previous = model.levels[set] else {
    expect tree.correct_level(keys, level) fails Refusal.not_stored
    return
  }

  expect tree.correct_level(keys, level) == previous
  expect tree.level(keys) == level
  for other in 1..set_count {
    stored = model.levels[other] else continue
    if is_inside(other, set) and stored > level { model.levels[other] = level }
    if is_inside(set, other) and stored < level { model.levels[other] = level }
  }
}

fn Model.remove_where(edit self, is_doomed: fn(Int, F64) -> Bool) -> Size {
  var removed = 0
  for set in 1..set_count {
    if @levels[set] is some(level) and is_doomed(set, level) {
      @levels[set] = none
      @values[set] = none
      removed += 1
    }
  }

  removed
}

fn remove<K: Key + Ordered + Copy + Owned>(edit tree: Tree<K>, edit model: Model<K>, doomed: Int) {
  removed = model.remove_where((set, _) => is_inside(doomed, set))
  expect tree.remove(model.keys_of(doomed).reversed()) == removed
}

fn set_value<K: Key + Ordered + Copy + Owned>(
  edit tree: Tree<K>,
  edit model: Model<K>,
  set: Int,
  value: Int,
) {
  if model.levels[set] is none {
    expect tree.set_value(model.keys_of(set), value) fails Refusal.not_stored
  } else {
    expect tree.set_value(model.keys_of(set).reversed(), value) == model.values[set]
    model.values[set] = value
  }
}

fn merge<K: Key + Ordered + Copy + Owned>(
  edit tree: Tree<K>,
  edit model: Model<K>,
  key: Int,
  into: Int,
) {
  var next = Model<K> { keys: model.keys, budget: model.budget }, displaced = List<(List<K>, Int)>()

  // The sets without `key` go first. After them, a set's number is lower than its supersets'.
  for has_key in [false, true] {
    for set in 1..set_count {
      level = model.levels[set] else continue
      if is_inside(1 << key, set) != has_key { continue }
      merged = if has_key { (set - (1 << key)) | (1 << into) } else { set }
      next.lower(merged, level)
      value = model.values[set] else continue
      if next.values[merged] is none {
        next.values[merged] = value
      } else {
        displaced.push((model.keys_of(merged).sorted(), value))
      }
    }
  }

  returned = tree.merge(model.keys[key], model.keys[into])
  expect returned.map(each => (each.keys, each.value)).sorted() == displaced.sorted()
  model = next
}

fn take_step<K: Key + Ordered + Copy + Owned>(
  edit tree: Tree<K>,
  edit model: Model<K>,
  step: Step,
) {
  match step {
    :insert(set, height) => insert(edit tree, edit model, set, height.level)
    :insert_pair(a, b, height) => insert(edit tree, edit model, (1 << a) | (1 << b), height.level)
    :correct(set, height) => correct(edit tree, edit model, set, height.level)
    :correct_stored(pick, height) => if model.size() > 0 {
      correct(edit tree, edit model, model.stored()[pick % model.size()], height.level)
    }
    :remove(set) => remove(edit tree, edit model, set)
    :remove_pair(a, b) => remove(edit tree, edit model, (1 << a) | (1 << b))
    :cut_above(height) => {
      removed = model.remove_where((_, level) => level > height.level)
      expect tree.cut_above(height.level) == removed
    }
    :set_value(set, value) => set_value(edit tree, edit model, set, value)
    :label_all => for set in 1..set_count { set_value(edit tree, edit model, set, set) }
    :take_value(set) => {
      expect tree.take_value(model.keys_of(set).reversed()) == model.values[set]
      model.values[set] = none
    }
    :merge(key, into) => merge(edit tree, edit model, key, into)
  }
}

fn expect_same_sets<K: Key + Ordered + Copy + Owned>(tree: Tree<K>, model: Model<K>) {
  expect tree.size == model.size() and tree.size <= model.budget
  for set in 0..set_count {
    keys = model.keys_of(set).reversed()
    expect tree.level(keys) == model.levels[set] and tree.value(keys) == model.values[set]
  }
}

fn expect_same_listings<K: Key + Ordered + Copy + Owned>(
  tree: Tree<K>,
  model: Model<K>,
  asked: Int,
) {
  keys = model.keys_of(asked).reversed()
  expect tree.sets() == model.list(_ => true)
  expect tree.subsets(keys) == model.list(set => is_inside(set, asked))
  expect tree.supersets(keys) == model.list(set => is_inside(asked, set))
  for bit in bits_of(asked) {
    expect tree.supersets([model.keys[bit]]) == model.list(set => is_inside(1 << bit, set))
  }
}

fn expect_same_largest<K: Key + Ordered + Copy + Owned>(tree: Tree<K>, model: Model<K>) {
  stored = model.stored()
  expect tree.maximal() == model.list(set => stored.count(other => is_inside(set, other)) == 1)
  most_keys = stored.map(set => bits_of(set).size).max()
  expect tree.largest() == model.list(set => bits_of(set).size == most_keys)
}

// The model could be wrong in the same way as the tree, so this only takes its keys from it.
fn expect_closed<K: Key + Ordered + Copy + Owned>(tree: Tree<K>, model: Model<K>) {
  for set in 1..set_count {
    level = tree.level(model.keys_of(set)) else continue
    for bit in bits_of(set) {
      part = set - (1 << bit)
      expect part == 0 or (tree.level(model.keys_of(part)) is some(lower) and lower <= level)
    }
  }
}

fn expect_agreement<K: Key + Ordered + Copy + Owned>(
  keys: [K],
  steps: [Step],
  tight_budget: Bits?,
  asked: Bits,
) {
  budget: Size = tight_budget else set_count
  var tree = Tree<K>.new(budget), model = Model<K> { keys, budget }
  for step in steps {
    take_step(edit tree, edit model, step)
    expect_same_sets(tree, model)
    expect_same_listings(tree, model, asked)
    expect_same_largest(tree, model)
    expect_closed(tree, model)
  }
}

test "every step agrees with the model" (steps: List<Step>, budget: Bits?, asked: Bits) {
  expect_agreement<Int>([0, 1, 2, 3, 4, 5], steps, budget, asked)
}

test "keys can be any Ints" (steps: List<Step>, budget: Bits?, asked: Bits) {
  keys = [Int.max_value(), -1, 1 << 32, Int.min_value(), 0, 256]
  expect_agreement<Int>(keys, steps, budget, asked)
}

test "keys can be texts that barely differ" (steps: List<Step>, budget: Bits?, asked: Bits) {
  expect_agreement<Text>(["ab", "", "é", "a", "A", "a "], steps, budget, asked)
}

test "keys can be lists of text" (steps: List<Step>, budget: Bits?, asked: Bits) {
  keys: List<List<Text>> = [["a", "b"], [], ["ab"], [""], ["a"], ["", ""]]
  expect_agreement<List<Text>>(keys, steps, budget, asked)
}

// Random steps seldom fill the budget just before a merge or a correction. Each set has a value.
fn full_tree(sets: [(Bits, Height)]) -> (Tree<Int>, Model<Int>) {
  var sizing = Tree<Int>.new(set_count)
  for (set, height) in sets { sizing.insert(bits_of(set), height.level) }

  var tree = Tree<Int>.new(sizing.size)
  var model = Model<Int> { keys: [0, 1, 2, 3, 4, 5], budget: sizing.size }
  for (set, height) in sets { take_step(edit tree, edit model, :insert(set, height)) }
  take_step(edit tree, edit model, :label_all)
  (tree, model)
}

test "a merge fits in a full tree" (sets: List<(Bits, Height)>, key: SmallKey, into: SmallKey) {
  var (tree, model) = full_tree(sets)
  take_step(edit tree, edit model, :merge(key, into))
  expect_same_sets(tree, model)
  expect_same_listings(tree, model, set_count - 1)
}

test "a batch of corrections fits in a full tree" (
  sets: List<(Bits, Height)>,
  corrections: List<(Bits, Height)>,
) {
  var (tree, model) = full_tree(sets)
  for (pick, height) in corrections {
    take_step(edit tree, edit model, :correct_stored(pick, height))
    expect_same_sets(tree, model)
    expect_closed(tree, model)
  }
}

fn expect_shape_to_follow<K: Key + Ordered + Copy + Owned>(
  keys: [K],
  steps: [Step],
  max_dimension: SmallKey,
) {
  var tree = Tree<K>.new(set_count), model = Model<K> { keys, budget: set_count }
  for step in steps {
    take_step(edit tree, edit model, step)
    expect_same_shape(tree, max_dimension, Height.all.map(height => height.level))
    expect_same_sets(tree, model)
  }
}

test "the shape follows every step" (steps: List<Step>, max_dimension: SmallKey) {
  expect_shape_to_follow<Int>([0, 1, 2, 3, 4, 5], steps, max_dimension)
}

test "the shape of text keys follows every step" (steps: List<Step>, max_dimension: SmallKey) {
  expect_shape_to_follow<Text>(["ab", "", "é", "a", "A", "a "], steps, max_dimension)
}
