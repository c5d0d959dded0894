// Gauss-Jordan elimination modulo 2, on a matrix that arrives a column at a time. It finds the same
// pivots as an Echelon, but suits a matrix whose columns fill up as they're added together.
//
// Rows are packed 64 to a word. Before a kept column is used, the other pivots are cleared out of
// it, so a new column needs just one addition for each of its rows.

// The rows from 64 * at on where a column has a 1.
data Block { at: Size, bits: u64 }

pub type Reduced {
  // For each row that's the pivot of a kept column, the rest of that column, in no order.
  tails: List<List<Block>> = [],
  // For each row, what `rank` was when its tail was last cleared of pivots.
  cleared_at: List<Size> = [],
  // Which rows are pivots, and how many.
  pivots: List<u64> = [],
  rank: Size = 0,
  sum: Sum = Sum {},
  // Roughly how many blocks it has gone through.
  pub readonly work: F64 = 0.0,
}

// Keeping a block counts as this much work, so that a limit on work limits memory too.
const block_cost = 32.0

pub fn Reduced.new() -> Reduced { Reduced {} }

// Adds a row at the end, where the earlier columns have a 0.
pub fn Reduced.add_row(edit self) {
  if @tails.size % 64 == 0 {
    @pivots.push(0)
    @sum.words.push(0)
  }

  @tails.push([])
  @cleared_at.push(0)
}

// Adds earlier columns to the one with these rows until its pivot is a new one, and returns that
// pivot. Returns none if the column is a sum of earlier ones.
internal fn Reduced.add(edit self, rows: [Size]) -> Size? {
  given = rows.map(row => block_of(row))
  @clear_tails(given)
  var column = @without_pivots(given)
  edit top = column.max_by(block => block.at) else return none
  pivot = 64 * top.at + top.bits.bit_width() - 1
  top.bits ^= block_of(pivot).bits
  @pivots[top.at] |= block_of(pivot).bits
  @rank += 1
  @cleared_at[pivot] = @rank
  @keep(pivot, column)
  pivot
}

fn block_of(row: Size) -> Block { Block { at: row / 64, bits: u64(1) << (row % 64) } }

type Task = visit(Size) | clear(Size)

// Clears the tails of the pivots that a column has. That takes the cleared tails of the pivots that
// they have, and so on, in a chain that's too long for recursion.
fn Reduced.clear_tails(edit self, column: [Block]) {
  var tasks = List<Task>()
  each_pivot(column, @pivots, row => tasks.push(:visit(row)))
  while tasks.pop() is some(task) {
    match task {
      :visit(row) => if @cleared_at[row] != @rank {
        @cleared_at[row] = @rank
        @work += F64(1 + @tails[row].size)
        tasks.push(:clear(row))
        waiting = tasks.size
        each_pivot(@tails[row], @pivots, other => tasks.push(:visit(other)))
        if tasks.size == waiting { _ = tasks.pop() }
      }
      :clear(row) => {
        tail = @without_pivots(@tails[row])
        @keep(row, tail)
      }
    }
  }
}

// Returns a column, with the kept column of each pivot that it has added to it.
fn Reduced.without_pivots(edit self, column: [Block]) -> List<Block> {
  for block in column {
    @sum.add([Block { at: block.at, bits: block.bits & ~@pivots[block.at] }])
  }

  each_pivot(column, @pivots, row => {
    @sum.add(@tails[row])
    @work += F64(1 + @tails[row].size)
  })

  @sum.take_blocks()
}

fn Reduced.keep(edit self, pivot: Size, take tail: List<Block>) {
  @work += block_cost * F64(max(0, tail.size - @tails[pivot].size))
  @tails[pivot] = tail
}

fn each_pivot(column: [Block], pivots: [u64], visit: fn(Size)) {
  for block in column {
    var bits = block.bits & pivots[block.at]
    while bits != 0 {
      visit(64 * block.at + bits.trailing_zeros())
      bits &= bits - 1
    }
  }
}

// A column that's being added up. It has every word, so that adding a short column to a long one
// only costs the short one's length. `touched` has the position of each word that isn't 0.
data Sum { words: List<u64> = [], touched: List<Size> = [] }

fn Sum.add(edit self, column: [Block]) {
  for block in column {
    if @words[block.at] == 0 { @touched.push(block.at) }
    @words[block.at] ^= block.bits
  }
}

// Returns the column, and leaves 0 in its place.
fn Sum.take_blocks(edit self) -> List<Block> {
  var column = List<Block>()
  for at in @touched {
    bits = replace(edit @words[at], 0)
    if bits != 0 { column.push(Block { at, bits }) }
  }

  @touched.clear()
  column
}
