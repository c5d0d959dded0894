// Goes through the sets in order, and finds which of them close the features of one dimension. It
// can stop after any set, and carry on later. As in pairing.stet, a set is its position.

import ./pairing { Role, are_faces, can_pair }
import ./packed_echelon { PackedEchelon }

pub type ForwardSweep {
  // How many keys the opening sets have.
  key_count: Size,
  // It has a row for each opening set, and a column for each set with one more key.
  matrix: PackedEchelon = PackedEchelon.new(),
  // The row of each set that's been passed, and the set of each row.
  rows: List<Size?> = [],
  openings: List<Size> = [],
  // Each opening set that's been closed, and the set that closed it.
  pub readonly closed: List<(Size, Size)> = [],
}

pub fn ForwardSweep.new(key_count: Size) -> ForwardSweep { ForwardSweep { key_count } }

pub fn ForwardSweep.is_done(self, faces: [List<Size>]) -> Bool { @rows.size >= faces.size }

// Carries on until it's done, or has done this much work in all. `roles` has to say which sets
// close a feature of the dimension below.
internal fn ForwardSweep.advance(edit self, faces: [List<Size>], roles: [Role], work: F64) {
  proved require are_faces(faces), roles.size == faces.size, @is_of(faces, @key_count)
  claim never panics
  claim terminates
  claim @is_of(faces, old @key_count)

  while not @is_done(faces) and @matrix.work < work {
    invariant @is_of(faces, old @key_count)
    decreases faces.size - @rows.size

    set = @rows.size
    if faces[set].size == @key_count and roles[set] is not :closes(_) {
      @rows.push(@openings.size)
      @openings.push(set)
      @matrix.add_row()
      continue
    }

    @rows.push(none)
    if faces[set].size == @key_count + 1 {
      column = faces[set].filter_map(face => @rows[face])
      if @matrix.add(column) is some(row) { @closed.push((@openings[row], set)) }
    }
  }
}

// Whether all that it holds so far is about these sets.
pub spec fn ForwardSweep.is_of(self, faces: [List<Size>], key_count: Int) -> Bool {
  @key_count == key_count >= 1
    and @openings.size == @matrix.row_count()
    and every each in @rows {
      if each is some(row) { row < @openings.size }
    }
    and every set in @openings {
      set < @rows.size and pairing.key_count_of(faces, set) == @key_count
    }
    and can_pair(@closed, faces, key_count)
}
