// Pairs each set that opens a feature with the set that closes it.
//
// Here a set is just its position in the tree's listing. Its faces are its subsets with one key
// fewer, so a single key has none, and any other set has one for each key.

import ./echelon { Echelon }

pub type Role = never_closed | closed_by(Size) | closes(Size)

// Returns each set's role, given each set's faces.
pub fn roles_of(faces: [List<Size>]) -> List<Role> {
  var roles = List.filled(faces.size, Role.never_closed)
  close_pieces(faces, edit roles)
  most_keys = faces.map(own => own.size).max() else 0
  for key_count in 2..most_keys { close_holes(faces, key_count, edit roles) }
  roles
}

// This is union-find. Each key leads to an earlier one in its piece, and at last to the one that
// opened it.
fn close_pieces(faces: [List<Size>], edit roles: List<Role>) {
  var earlier = List<Size>.filled_by(faces.size, at => at)
  for closing, ends in faces {
    [one, other] = ends else continue
    a = first_in_piece(edit earlier, one)
    b = first_in_piece(edit earlier, other)
    if a != b {
      earlier[max(a, b)] = min(a, b)
      pair(edit roles, max(a, b), closing)
    }
  }
}

fn first_in_piece(edit earlier: List<Size>, start: Size) -> Size {
  var at = start
  while earlier[at] != at {
    earlier[at] = earlier[earlier[at]]
    at = earlier[at]
  }

  at
}

// Closes the features whose opening sets have `key_count` keys. Those with fewer have to be done.
//
// This reduces the matrix of faces turned on its side, with both orders reversed, which gives the
// same pairs (persistent cohomology). That way the larger sets, which are often many more, need no
// columns, and nor do those that are already known to close something.
fn close_holes(faces: [List<Size>], key_count: Size, edit roles: List<Role>) {
  // The rows are the sets with one more key, from the last to the first.
  var rows = List<Size>(), columns = List.filled(faces.size, List<Size>())
  for set, own in reverse faces {
    if own.size != key_count + 1 { continue }
    for face in own { columns[face].push(rows.size) }
    rows.push(set)
  }

  var echelon = Echelon.new(rows.size)
  for opening in reverse 0..faces.size {
    if roles[opening] is :never_closed
        and echelon.add(replace(edit columns[opening], [])) is some(row) {
      pair(edit roles, opening, rows[row])
    }
  }
}

fn pair(edit roles: List<Role>, opening: Size, closing: Size) {
  roles[opening] = :closed_by(closing)
  roles[closing] = :closes(opening)
}
