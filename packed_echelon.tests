import random
import ./sparse_echelon { SparseEchelon }

fn with_rows(count: Size) -> PackedEchelon {
  var packed = PackedEchelon.new()
  for _ in 0..count { packed.add_row() }
  packed
}

test "a column gets a new pivot, unless it's a sum of earlier ones" {
  var packed = with_rows(129)
  expect packed.add([128, 63]) == 128
  expect packed.add([64, 128]) == 64
  expect packed.add([63, 64]) is none
  expect packed.add([]) is none
  expect packed.add([128]) == 63
  expect packed.add([0, 64]) == 0
}

test "the pivots are a SparseEchelon's, though rows come between the columns" (seed: u64) {
  var rng = random.new(seed), packed = PackedEchelon.new(), sparse = SparseEchelon.new(200)
  for row_count in 1..=200 {
    packed.add_row()
    for _ in 0..rng.below(1 + row_count / 50) {
      rows = Set.of(List<Size>.filled_by(rng.below(6), _ => rng.below(row_count))).keys()
      var column = rows.sorted(), expected: Size? = none
      while not column.is_empty() { expected = sparse.step(edit column) }
      expect packed.add(rows) == expected
    }
  }
}

test "a long chain is only walked once" {
  length = 200_000
  var packed = with_rows(length)
  for row in reverse 1..length { expect packed.add([row - 1, row]) == row }
  for row in reverse 1..length { expect packed.add([0, row]) is none }
  expect packed.work < 100.0 * F64(length)
}
