const row_count = 8

fn rows_of(bits: u8) -> List<Size> {
  List.filled_by(row_count, row => Size(row)).filter(row => (bits >> row) & 1 == 1)
}

fn SparseEchelon.add(edit self, take column: List<Size>) -> Size? {
  var pivot: Size? = none
  while not column.is_empty() { pivot = @step(edit column) }
  pivot
}

test "a column gets a new pivot, unless it's a sum of earlier ones" {
  var echelon = SparseEchelon.new(4)
  expect echelon.add([0, 3]) == 3
  expect echelon.add([1, 3]) == 1
  expect echelon.add([0, 1]) is none
  expect echelon.add([]) is none
  expect echelon.add([3]) == 0
}

test "toggling rows is an exclusive or" (a: u8, b: u8) {
  var column = rows_of(a)
  toggle_all(edit column, rows_of(b))
  expect column == rows_of(a ^ b)
}

fn expect_lowest_pivots(columns: [u8]) {
  var echelon = SparseEchelon.new(row_count), sums = Set<u8>.of([0])
  for column in columns {
    reachable = sums.map(sum => sum ^ column)
    lowest = reachable.min() else panic("there's the empty sum")
    expect echelon.add(rows_of(column)) == rows_of(lowest).last()
    sums.extend(reachable)
  }
}

test "a pivot is the lowest that any sum with earlier columns has" (columns: List<u8>) {
  expect_lowest_pivots(columns)
}

type Row = Int where 0 <= it < row_count

test "shortening chains changes no pivot" (links: List<(Row, Row)>, columns: List<u8>) {
  expect_lowest_pivots(links.map(((a, b)) => u8((1 << a) | (1 << b))) + columns)
}

// A grid makes these columns if its triples form along a winding path, and then beside it. Walking
// the whole chain for each would run past the test's time limit.
test "a long chain is only walked once" {
  length = 200_000
  var echelon = SparseEchelon.new(2 * length)
  for row in length + 1..2 * length { _ = echelon.add([row - 1, row]) }
  for row in reverse 0..length { expect echelon.add([row, length + row]) == row + 1 }
}
