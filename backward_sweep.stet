// Goes through the sets from the last to the first, and finds what closes each feature of one
// dimension. It can stop after any step, and carry on later. As in pairing.stet, a set is its
// position.
//
// It reduces the matrix of faces turned on its side, with both orders reversed, which gives the
// same pairs as a ForwardSweep (persistent cohomology). That way the larger sets, which are often
// many more, need no columns, and nor do those that are already known to close something.

import ./pairing { Role, are_faces, are_paired, key_count_of, only_closes_up_to, pair }
import ./sparse_echelon { SparseEchelon, height, is_column }

pub type BackwardSweep {
  // How many keys the opening sets have.
  key_count: Size,
  matrix: Matrix,
  echelon: SparseEchelon,
  // The set that it has come to, and what's left of that set's column.
  opening: Size,
  column: List<Size> = [],
}

internal fn BackwardSweep.new(faces: [List<Size>], key_count: Size) -> BackwardSweep {
  proved require are_faces(faces)

  matrix = sideways(faces, key_count + 1)
  echelon = SparseEchelon.new(matrix.rows.size)
  BackwardSweep { key_count, matrix, echelon, opening: faces.size }
}

pub fn BackwardSweep.is_done(self) -> Bool { @opening == 0 and @column.is_empty() }

pub fn BackwardSweep.work(self) -> F64 { @echelon.work }

// Takes one step with a column, and records the pair if that finds one. A single column can be
// nearly all of the work, so the other sweep mustn't have to wait for its end.
internal fn BackwardSweep.step(edit self, faces: [List<Size>], edit roles: List<Role>) {
  proved require not @is_done(), @is_of(faces, roles, @key_count)
  proved require are_paired(roles, faces), only_closes_up_to(roles, faces, @key_count + 1)
  claim never panics
  claim terminates
  claim @is_of(faces, roles, old @key_count)
  claim are_paired(roles, faces) and only_closes_up_to(roles, faces, @key_count + 1)
  claim (@sets_left(), @rows_left()) < ((old self).sets_left(), (old self).rows_left())

  while @column.is_empty() {
    invariant @opening < old @opening or identical(self, old self)
    decreases @opening

    if @opening == 0 { return }
    @opening -= 1
    column = @matrix.columns[@opening]
    if not column.is_empty() and roles[@opening] is :never_closed { @column = column }
  }

  if @echelon.step(edit @column) is some(row) { pair(edit roles, @opening, @matrix.rows[row]) }
}

// `rows` is some sets, from the last to the first. Each set has a column, of the rows that it's a
// face of.
data Matrix { rows: List<Size>, columns: List<List<Size>> }

// Makes the matrix whose rows are the sets with `key_count` keys.
fn sideways(faces: [List<Size>], key_count: Int) -> Matrix {
  proved require are_faces(faces)
  claim never panics
  claim is_sideways(result.rows, result.columns, faces, key_count)

  var rows = List<Size>(), columns = List.filled(faces.size, List<Size>())
  for set, own in reverse faces {
    invariant every later in rows { later >= set }

    if own.size != key_count { continue }
    spec before = columns
    for done, face in own {
      invariant every at in 0..faces.size {
        columns[at] == if own[..done].has(at) { before[at] + [rows.size] } else { before[at] }
      }

      columns[face].push(rows.size)
    }

    rows.push(set)
  }

  Matrix { rows, columns }
}

// The claims above are written in terms of these definitions.

// Whether all that it holds is about these sets, and agrees with their roles so far.
pub spec fn BackwardSweep.is_of(self, faces: [List<Size>], roles: [Role], key_count: Int) -> Bool {
  @key_count == key_count >= 1
    and @opening <= faces.size == roles.size
    and is_sideways(@matrix.rows, @matrix.columns, faces, key_count + 1)
    and @echelon.row_count() == @matrix.rows.size
    and every row, set in @matrix.rows {
      if roles[set] is :closes(_) { @echelon.has_pivot(row) }
    }
    and if @column.size > 0 {
      @opening < faces.size
        and roles[@opening] is :never_closed
        and is_column(@column, height(@matrix.columns[@opening]))
    }
}

// Each step lowers the first of these, or else the second.
pub spec fn BackwardSweep.sets_left(self) -> Int { @opening }
pub spec fn BackwardSweep.rows_left(self) -> Int { height(@column) }

spec fn is_sideways(
  rows: [Size],
  columns: [List<Size>],
  faces: [List<Size>],
  key_count: Int,
) -> Bool {
  columns.size == faces.size
    and every j, set in rows {
      set < faces.size and faces[set].size == key_count and every i in 0..j { rows[i] > set }
    }
    and every face, column in columns {
      is_column(column, rows.size)
        and if column.last() is some(row) {
          face < rows[row] and key_count_of(faces, face) + 1 == key_count
        }
    }
}
