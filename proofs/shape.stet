// The lemmas behind the claims about features.
part of shape

proof fn small_sets_are_listing<K: Key + Ordered + Copy + Owned>(
  sets: [Simplex<K>],
  max_dimension: Int,
) {
  require is_listing(sets)
  claim is_listing(sets.filter(set => set.keys.size - 2 <= max_dimension))
}

proof fn faces_are_sound<K: Key + Ordered + Copy + Owned>(faces: [List<Size>], sets: [Simplex<K>]) {
  require is_listing(sets), faces.size == sets.size
  require every at, own in faces { are_faces_of(own, sets[at].keys, sets[..at]) }
  claim pairing.are_faces(faces)
  claim every at, set in sets { pairing.key_count_of(faces, at) == set.keys.size }
}

// Whether this is the feature that the set at position `at` opens.
spec fn Feature.is_at(self, at: Int, sets: [Simplex<K>], roles: [pairing.Role]) -> Bool {
  0 <= at < sets.size == roles.size and @opening.keys == sets[at].keys and match roles[at] {
    :never_closed => @closing is none
    :closed_by(other) =>
      other < sets.size and @closing is some(closing) and closing.keys == sets[other].keys
    :closes(_) => false
  }
}

proof fn features_are_apart<K: Key + Ordered + Copy + Owned>(
  features: [Feature<K>],
  openings: [Int],
  sets: [Simplex<K>],
  roles: [pairing.Role],
  faces: [List<Size>],
) {
  require is_ascending(sets), pairing.are_paired(roles, faces)
  require is_path(openings), openings.size == features.size
  require every i, feature in features { feature.is_at(openings[i], sets, roles) }
  claim share_no_set(features)
}

// A threshold of 0 only drops features that are never open.
proof fn open_ones_are_kept<K: Key + Ordered + Copy + Owned>(
  all: [Feature<K>],
  kept: [Feature<K>],
  dimension: Int,
  level: F64,
) {
  require is_permutation(kept, all.filter(each => each.is_kept(0.0)))
  claim open_count(kept, dimension, level) == open_count(all, dimension, level)
}
