import random
import ./echelon { Echelon }

fn with_rows(count: Size) -> Reduced {
  var reduced = Reduced.new()
  for _ in 0..count { reduced.add_row() }
  reduced
}

test "a column gets a new pivot, unless it's a sum of earlier ones" {
  var reduced = with_rows(129)
  expect reduced.add([128, 63]) == 128
  expect reduced.add([64, 128]) == 64
  expect reduced.add([63, 64]) is none
  expect reduced.add([]) is none
  expect reduced.add([128]) == 63
  expect reduced.add([0, 64]) == 0
}

test "the pivots are an Echelon's, though rows come between the columns" (seed: u64) {
  var rng = random.new(seed), reduced = Reduced.new(), echelon = Echelon.new(200)
  for row_count in 1..=200 {
    reduced.add_row()
    for _ in 0..rng.below(1 + row_count / 50) {
      rows = Set.of(List<Size>.filled_by(rng.below(6), _ => rng.below(row_count))).keys()
      var column = rows.sorted(), expected: Size? = none
      while not column.is_empty() { expected = echelon.reduce(edit column) }
      expect reduced.add(rows) == expected
    }
  }
}

test "a long chain is only walked once" {
  length = 200_000
  var reduced = with_rows(length)
  for row in reverse 1..length { expect reduced.add([row - 1, row]) == row }
  for row in reverse 1..length { expect reduced.add([0, row]) is none }
  expect reduced.work < 100.0 * F64(length)
}
