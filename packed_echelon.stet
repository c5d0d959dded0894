// Gauss-Jordan elimination modulo 2, on a matrix that arrives a column at a time. It finds the same
// pivots as a SparseEchelon, but suits a matrix whose columns fill up as they're added together.
//
// It differs in two ways. Rows are packed 64 to a word, where a SparseEchelon lists them. And
// before a kept column is used, the other pivots are cleared out of it. So a new column needs just
// one addition for each of its rows, where in a SparseEchelon each addition may call for more.

// The rows from 64 * at on where a column has a 1.
data Block { at: Size, bits: u64 }

pub type PackedEchelon {
  // For each row that's the pivot of a kept column, the rest of that column, in no order.
  tails: List<List<Block>> = [],
  // For each row, what `latest` was when its tail was last cleared of pivots. No row becomes a
  // pivot twice, so `latest` never repeats and can serve as a clock: while it's the same, there's
  // no new pivot to clear.
  cleared_at: List<Size> = [],
  // Which rows are pivots, and the last that became one.
  pivots: List<u64> = [],
  latest: Size = 0,
  sum: Sum = Sum {},
  // Roughly how many blocks it has gone through. It's a float for the same reason as a
  // SparseEchelon's.
  pub readonly work: F64 = 0.0,
}
  claim @cleared_at.size == @tails.size and @pivots.size == @sum.words.size
  claim @sum.row_count == @tails.size and every tail in @tails { all_fit(tail, @tails.size) }

// Keeping a block counts as this much work, so that a limit on work limits memory too.
const block_cost = 32.0

pub fn PackedEchelon.new() -> PackedEchelon { PackedEchelon {} }

// Adds a row at the end, where the earlier columns have a 0.
pub fn PackedEchelon.add_row(edit self) {
  claim @row_count() == (old self).row_count() + 1

  @tails.push([])
  @cleared_at.push(0)
  @sum.add_row()
  @pivots.grow_to(@sum.words.size, 0)
}

// Adds earlier columns to the one with these rows until its pivot is a new one, and returns that
// pivot. Returns none if the column is a sum of earlier ones.
internal fn PackedEchelon.add(edit self, rows: [Size]) -> Size? {
  proved require every row in rows { row < @row_count() }
  claim never panics
  claim terminates
  claim @row_count() == (old self).row_count()
  claim if result is some(pivot) { pivot < @row_count() }

  given = rows.map(row => block_of(row))
  @clear_tails(given)
  var column = @without_pivots(given)
  top = try column.find_max_by(block => block.at)
  pivot = column[top].take_last_row()
  @pivots[pivot / 64] |= block_of(pivot).bits
  @latest = pivot
  @cleared_at[pivot] = pivot
  @keep(pivot, column)
  pivot
}

fn block_of(row: Size) -> Block { Block { at: row / 64, bits: u64(1) << (row % 64) } }

fn Block.take_last_row(edit self) -> Size {
  spec height = 64 * old @at + (old @bits).bit_width()

  proved require @bits != 0, fits(@at, @bits, 1 << 56)
  claim result == height - 1 and fits(@at, @bits, height)

  bit = @bits.bit_width() - 1
  @bits ^= u64(1) << bit
  64 * @at + bit
}

type Task = visit(Size) | clear(Size)

// Clears the tails of the pivots that a column has. That takes the cleared tails of the pivots that
// they have, and so on, in a chain that's too long for recursion.
fn PackedEchelon.clear_tails(edit self, column: [Block]) {
  proved require all_fit(column, @row_count())
  claim never panics
  claim terminates
  claim @row_count() == (old self).row_count()

  var tasks = @pivots_in(column).map(row => Task.visit(row))
  while tasks.pop() is some(task) {
    invariant every each in tasks { each.row() < @row_count() }
    decreases (@cleared_at.count(pivot => pivot != @latest), tasks.size)

    match task {
      :visit(row) => if @cleared_at[row] != @latest {
        @cleared_at[row] = @latest
        @work += F64(1 + @tails[row].size)
        others = @pivots_in(@tails[row])
        if not others.is_empty() { tasks.push(:clear(row)) }
        for other in others { tasks.push(:visit(other)) }
      }
      :clear(row) => {
        tail = @without_pivots(@tails[row])
        @keep(row, tail)
      }
    }
  }
}

// Returns a column, with the kept column of each pivot that it has added to it.
fn PackedEchelon.without_pivots(edit self, column: [Block]) -> List<Block> {
  proved require all_fit(column, @row_count())
  claim never panics
  claim terminates
  claim @row_count() == (old self).row_count()
  claim all_fit(result, @row_count()) and every block in result { block.bits != 0 }

  for block in column {
    @sum.add([Block { at: block.at, bits: block.bits & ~@pivots[block.at] }])
  }

  for row in @pivots_in(column) {
    @sum.add(@tails[row])
    @work += F64(1 + @tails[row].size)
  }

  @sum.take_blocks()
}

fn PackedEchelon.keep(edit self, pivot: Size, take tail: List<Block>) {
  proved require pivot < @row_count(), all_fit(tail, @row_count())

  @work += block_cost * F64(max(0, tail.size - @tails[pivot].size))
  @tails[pivot] = tail
}

fn PackedEchelon.pivots_in(self, column: [Block]) -> List<Size> {
  proved require all_fit(column, @row_count())
  claim never panics
  claim terminates
  claim every row in result { row < @row_count() }

  var rows = List<Size>()
  for block in column {
    var bits = block.bits & @pivots[block.at]
    while bits != 0 {
      decreases bits

      rows.push(64 * block.at + bits.trailing_zeros())
      bits &= bits - 1
    }
  }

  rows
}

// A column that's being added up. It has every word, so that adding a short column to a long one
// only costs the short one's length. `touched` has the position of each word that isn't 0.
type Sum { row_count: Size = 0, words: List<u64> = [], touched: List<Size> = [] }
  claim @words.size == (@row_count + 63) / 64
  claim every at, bits in @words { fits(at, bits, @row_count) }
  claim every at in @touched { at < @words.size }

fn Sum.add_row(edit self) {
  if @row_count % 64 == 0 { @words.push(0) }
  @row_count += 1
}

fn Sum.add(edit self, column: [Block]) {
  proved require all_fit(column, @row_count)
  claim never panics

  for block in column {
    proof sum_is_no_wider(@words[block.at], block.bits)
    if @words[block.at] == 0 { @touched.push(block.at) }
    @words[block.at] ^= block.bits
  }
}

// Returns the column, and leaves 0 in its place.
fn Sum.take_blocks(edit self) -> List<Block> {
  claim never panics
  claim all_fit(result, @row_count) and every block in result { block.bits != 0 }

  var column = List<Block>()
  for at in @touched {
    bits = replace(edit @words[at], 0)
    if bits != 0 { column.push(Block { at, bits }) }
  }

  @touched.clear()
  column
}

// The claims above are written in terms of these definitions.

pub spec fn PackedEchelon.row_count(self) -> Int { @tails.size }

spec fn Task.row(self) -> Int {
  match self {
    :visit(row) | :clear(row) => row
  }
}

// Whether a matrix with this many rows has word `at`, and a row for each of these bits.
spec fn fits(at: Int, bits: u64, row_count: Int) -> Bool {
  64 * at < row_count and 64 * at + bits.bit_width() <= row_count
}

spec fn all_fit(column: [Block], row_count: Int) -> Bool {
  every block in column { fits(block.at, block.bits, row_count) }
}

proof fn sum_is_no_wider(a: u64, b: u64) {
  claim (a ^ b).bit_width() <= max(a.bit_width(), b.bit_width()) by bits
}
