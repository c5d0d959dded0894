// The lemmas behind the claims about features.
part of shape

proof fn small_sets_are_listing<K: Key + Ordered + Copy + Owned>(
  sets: [Simplex<K>],
  max_dimension: Int,
) {
  require is_listing(sets)
  claim is_listing(sets.filter(set => set.keys.size - 2 <= max_dimension))
}

proof fn faces_are_sound<K: Key + Ordered + Copy + Owned>(faces: [List<Size>], sets: [Simplex<K>]) {
  require is_listing(sets), faces.size == sets.size
  require every at, own in faces { are_faces_of(own, sets[at].keys, sets[..at]) }
  claim pairing.are_faces(faces)
  claim every at, set in sets { pairing.key_count_of(faces, at) == set.keys.size }
}
