// Gaussian elimination modulo 2, on a sparse matrix that arrives a column at a time.
//
// A column is a list of the rows where it has a 1, in ascending order. Its pivot is the last.
// That's fast while the columns stay short. For columns that fill up, see PackedEchelon.

pub type SparseEchelon {
  // For each row that's the pivot of a kept column, the rest of that column.
  tails: List<List<Size>?>,
  // Roughly how many rows it has gone through. Nothing bounds this, so an Int couldn't be proved
  // not to overflow. A float only rounds, which is harmless, since this just decides whose turn it
  // is.
  pub readonly work: F64 = 0.0,
}
  claim every pivot, kept in @tails {
    if kept is some(tail) { is_column(tail, pivot) }
  }

pub spec fn SparseEchelon.row_count(self) -> Int { @tails.size }

pub spec fn SparseEchelon.has_pivot(self, row: Int) -> Bool {
  0 <= row < @tails.size and @tails[row] is not none
}

// Whether these rows are in ascending order, and below `limit`.
pub spec fn is_column(rows: [Size], limit: Int) -> Bool {
  every j in 0..rows.size {
    rows[j] < limit and every i in 0..j { rows[i] < rows[j] }
  }
}

pub fn SparseEchelon.new(row_count: Size) -> SparseEchelon {
  SparseEchelon { tails: List.filled(row_count, none) }
}

// Takes one step with a new column. If its pivot is a new one, this keeps the column, leaves it
// empty and returns the pivot. Otherwise it adds an earlier column, which takes that pivot away. So
// repeated steps empty any column, and return no pivot if it was a sum of earlier ones.
internal fn SparseEchelon.step(edit self, edit column: List<Size>) -> Size? {
  proved require is_column(column, @row_count())
  claim never panics
  claim terminates
  claim @row_count() == (old self).row_count()
  claim is_column(column, height(old column) - 1)
  claim every row in 0..@row_count() {
    if (old self).has_pivot(row) { @has_pivot(row) }
  }

  claim if result is some(pivot) {
    pivot < height(old column)
      and @has_pivot(pivot)
      and not (old self).has_pivot(pivot)
      and column.size == 0
  }

  pivot = try column.pop()
  @shorten_chain(pivot)
  edit tail = @tails[pivot] else {
    @tails[pivot] = replace(edit column, [])
    return pivot
  }

  // Either column can be the one that's kept. A long one would be added again and again.
  if column.size < tail.size { swap(edit column, edit tail) }
  @work += F64(1 + toggle_all(edit column, tail))
  none
}

// One more than a column's pivot.
pub spec fn height(column: [Size]) -> Int {
  if column.last() is some(pivot) { pivot + 1 } else { 0 }
}

// A kept column of two rows just leads from one to the other. This points each such column on the
// way from `start` straight at the end of their chain, as union-find does.
fn SparseEchelon.shorten_chain(edit self, start: Size) {
  proved require start < @row_count()
  claim never panics
  claim terminates
  claim @row_count() == (old self).row_count()
  claim every row in 0..@row_count() { @has_pivot(row) == (old self).has_pivot(row) }

  var end = start
  while @tails[end] is some([next]) { end = next }

  var row = start
  while row > end and edit @tails[row] is some(tail) and tail.size == 1 {
    decreases row

    row = replace(edit tail[0], end)
  }
}

// Adds `rows` to a column, modulo 2. Returns how many rows it had to go through.
fn toggle_all(edit column: List<Size>, rows: [Size]) -> ignorable Size {
  spec limit = max(height(old column), height(rows))

  proved require is_column(column, height(column)), is_column(rows, height(rows))
  claim is_column(column, limit)

  lowest = rows.first() else return 0
  rest = column.split_off(column.partition_point(row => row < lowest))
  var at = 0
  for done, row in rows {
    invariant 0 <= at <= rest.size and is_column(column, limit)
    invariant if at < rest.size { height(column) <= rest[at] }
    invariant if done < rows.size { height(column) <= rows[done] }

    while at < rest.size and rest[at] < row {
      invariant 0 <= at <= rest.size and is_column(column, row)
      invariant if at < rest.size { height(column) <= rest[at] }

      column.push(rest[at])
      at += 1
    }

    if at < rest.size and rest[at] == row { at += 1 } else { column.push(row) }
  }

  column.extend(rest[at..])
  rows.size + rest.size
}
