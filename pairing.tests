import random

// Lists the faces of some sets of eight keys, in a random order that has subsets first. A set is
// numbered by its bits.
fn drawn_faces(edit rng: random.Rng) -> List<List<Size>> {
  var positions = Map<Int, Size>(), faces = List<List<Size>>()
  bits = List.filled_by(8, key => 1 << key)
  for _ in 0..rng.below(4000) {
    set = 1 + rng.below(255)
    parts = bits.filter(bit => set & bit != 0 and set != bit).map(bit => set - bit)
    if not positions.has(set) and parts.all(part => positions.has(part)) {
      positions[set] = faces.size
      faces.push(parts.map(part => positions[part]))
    }
  }

  faces
}

// A shape this small is finished within the backward sweep's head start.
test "a forward sweep gives a backward one's roles, wherever it takes over" (seed: u64) {
  var rng = random.new(seed)
  faces = drawn_faces(edit rng)
  expected = roles_of(faces)
  var roles = List.filled(faces.size, Role.never_closed)
  close_pieces(faces, edit roles)
  for key_count in 2..8 {
    var sweep = ForwardSweep.new(key_count)
    for opening in reverse rng.below(faces.size + 1)..faces.size {
      if faces[opening].size == key_count and expected[opening] is :closed_by(closing) {
        pair(edit roles, opening, closing)
      }

      sweep.advance(faces, roles, F64(faces.size - opening))
    }

    sweep.advance(faces, roles, F64.infinity())
    expect sweep.is_done(faces)
    pair_the_rest(edit roles, sweep.closed)
  }

  expect roles == expected
}
