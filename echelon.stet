// Gaussian elimination modulo 2, on a sparse matrix that arrives a column at a time.
//
// A column is a list of the rows where it has a 1, in ascending order. Its pivot is the last.

pub type Echelon {
  // For each row that's the pivot of a kept column, the rest of that column.
  tails: List<List<Size>?>,
}

pub fn Echelon.new(row_count: Size) -> Echelon { Echelon { tails: List.filled(row_count, none) } }

// Adds earlier columns to this one until its pivot is a new one, and returns that pivot. Returns
// none if the column is a sum of earlier ones.
pub fn Echelon.add(edit self, take column: List<Size>) -> Size? {
  while column.pop() is some(pivot) {
    @shorten_chain(pivot)
    edit tail = @tails[pivot] else {
      @tails[pivot] = column
      return pivot
    }

    // Either column can be the one that's kept. A long one would be added again and again.
    if column.size < tail.size { swap(edit column, edit tail) }
    toggle_all(edit column, tail)
  }

  none
}

// A kept column of two rows just leads from one to the other. This points each such column on the
// way from `start` straight at the end of their chain, as union-find does.
fn Echelon.shorten_chain(edit self, start: Size) {
  var end = start
  while @tails[end] is some([next]) { end = next }

  var row = start
  while edit @tails[row] is some(tail) and tail.size == 1 { row = replace(edit tail[0], end) }
}

// Adds `rows` to a column, modulo 2.
fn toggle_all(edit column: List<Size>, rows: [Size]) {
  lowest = rows.first() else return
  rest = column.split_off(column.partition_point(row => row < lowest))
  var at = 0
  for row in rows {
    while at < rest.size and rest[at] < row {
      column.push(rest[at])
      at += 1
    }

    if at < rest.size and rest[at] == row { at += 1 } else { column.push(row) }
  }

  column.extend(rest[at..])
}
