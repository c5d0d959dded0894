// Pairs each set that opens a feature with the set that closes it.
//
// Here a set is just its position in the tree's listing. Its faces are its subsets with one key
// fewer, so a single key has none, and any other set has one for each key.

import ./backward_sweep { BackwardSweep }
import ./forward_sweep { ForwardSweep }

// What a set does. It opens a feature, which another set may close, or it closes another's.
pub type Role = never_closed | closed_by(Size) | closes(Size)

// Returns each set's role, given each set's faces.
internal fn roles_of(faces: [List<Size>]) -> List<Role> {
  proved require are_faces(faces)
  claim never panics
  claim terminates
  claim are_paired(result, faces)

  var roles = List.filled(faces.size, Role.never_closed)
  close_pieces(faces, edit roles)
  most_keys = faces.map(own => own.size).max() else 0
  for key_count in 2..most_keys { close_holes(faces, key_count, edit roles) }

  roles
}

// This is union-find. Each key leads to an earlier one in its piece, and at last to the one that
// opened it.
fn close_pieces(faces: [List<Size>], edit roles: List<Role>) {
  proved require are_faces(faces), roles.size == faces.size
  proved require every role in roles { role is :never_closed }
  claim never panics
  claim terminates
  claim are_paired(roles, faces) and only_closes_up_to(roles, faces, 2)

  var earlier = List<Size>.filled_by(faces.size, at => at)
  for closing, ends in faces {
    invariant every at in 0..roles.size {
      if roles[at] is :closes(_) { at < closing and faces[at].size == 2 }
    }

    invariant every at, next in earlier { next == at or faces[next].size == 0 }

    [one, other] = ends else continue
    a = first_in_piece(edit earlier, one)
    b = first_in_piece(edit earlier, other)
    if a != b {
      earlier[max(a, b)] = min(a, b)
      pair(edit roles, max(a, b), closing)
    }
  }
}

fn first_in_piece(edit earlier: List<Size>, start: Size) -> Size {
  proved require leads_back(earlier), start < earlier.size
  claim never panics
  claim terminates
  claim leads_back(earlier) and is_shortened(old earlier, earlier)
  claim result <= start and (result == start or is_led_to(old earlier, result))

  var at = start
  while earlier[at] != at {
    decreases at

    earlier[at] = earlier[earlier[at]]
    at = earlier[at]
  }

  at
}

// Closes the features whose opening sets have `key_count` keys. Those with fewer have to be done.
//
// Either sweep would find the same pairs. The backward one is fast on a thin shape, where the
// forward one can take quadratic time. Among many overlapping groups, the forward one is far
// faster. So the two take turns, until either has finished.
fn close_holes(faces: [List<Size>], key_count: Size, edit roles: List<Role>) {
  proved require are_faces(faces), key_count >= 2
  proved require are_paired(roles, faces), only_closes_up_to(roles, faces, key_count)
  claim never panics
  claim terminates
  claim are_paired(roles, faces) and only_closes_up_to(roles, faces, key_count + 1)

  var backward = BackwardSweep.new(faces, key_count), forward = ForwardSweep.new(key_count)
  while not backward.is_done() {
    invariant are_paired(roles, faces) and only_closes_up_to(roles, faces, key_count + 1)
    invariant backward.is_of(faces, roles, key_count) and forward.is_of(faces, key_count)
    decreases (backward.sets_left(), backward.rows_left())

    backward.step(faces, edit roles)
    forward.advance(faces, roles, forward_share * (backward.work() - head_start * F64(faces.size)))
    if forward.is_done(faces) { return pair_the_rest(edit roles, forward.closed) }
  }
}

// The backward sweep does this much work for each set before the forward one starts, so that a thin
// shape spends no time or memory on that.
const head_start = 128.0

// From then on, the forward sweep does this many times as much work as the backward one.
const forward_share = 4.0

pub fn pair(edit roles: List<Role>, opening: Size, closing: Size) {
  roles[opening] = :closed_by(closing)
  roles[closing] = :closes(opening)
}

// `closed` has all of a dimension's pairs, so this skips those that the backward sweep has made.
// That the sweeps agree is only tested. Checking both roles is what proves that no set gets two.
fn pair_the_rest(edit roles: List<Role>, closed: [(Size, Size)]) {
  for (opening, closing) in closed {
    if roles[opening] is :never_closed and roles[closing] is :never_closed {
      pair(edit roles, opening, closing)
    }
  }
}

// The claims above are written in terms of these definitions.

pub spec fn key_count_of(faces: [List<Size>], set: Int) -> Int {
  if faces.get(set) is some(own) { max(1, own.size) } else { 0 }
}

// Whether each set's faces are different sets that come before it, and have one key fewer.
pub spec fn are_faces(faces: [List<Size>]) -> Bool {
  every set, own in faces {
    every j, face in own {
      face < set
        and key_count_of(faces, face) + 1 == own.size
        and every i in 0..j { own[i] != face }
    }
  }
}

// Whether each closing set comes after its opening set, has one more key, and closes no other.
pub spec fn are_paired(roles: [Role], faces: [List<Size>]) -> Bool {
  roles.size == faces.size and every opening, role in roles {
    if role is :closed_by(closing) {
      opening < closing < roles.size
        and key_count_of(faces, closing) == key_count_of(faces, opening) + 1
        and roles[closing] is :closes(closed)
        and closed == opening
    }
  }
}

// Whether each opening set has `key_count` keys, and its closing set comes later and has one more.
pub spec fn can_pair(closed: [(Size, Size)], faces: [List<Size>], key_count: Int) -> Bool {
  every each in closed {
    each.0 < each.1 < faces.size
      and key_count_of(faces, each.0) == key_count
      and key_count_of(faces, each.1) == key_count + 1
  }
}

pub spec fn only_closes_up_to(roles: [Role], faces: [List<Size>], key_count: Int) -> Bool {
  every set, role in roles {
    if role is :closes(_) { key_count_of(faces, set) <= key_count }
  }
}

// These three describe union-find's links.
spec fn leads_back(earlier: [Size]) -> Bool {
  every at, next in earlier { next <= at }
}

spec fn is_led_to(earlier: [Size], set: Int) -> Bool {
  any at in 0..earlier.size { at != set and earlier[at] == set }
}

spec fn is_shortened(before: [Size], after: [Size]) -> Bool {
  after.size == before.size and every at, next in after { next == at or is_led_to(before, next) }
}
