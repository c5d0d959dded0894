// Reads the features of a shape from its sets, as the tree lists them.

part proofs/shape

import ./pairing
import ./paths { has_all, is_path }
import ./trie { Simplex }

pub type Dimension = Int where it >= 0

pub data Feature<K: Key + Ordered + Copy + Owned> {
  dimension: Dimension,
  opening: Simplex<K>,
  closing: Simplex<K>?,
}

// Lists the features that never close or are longer than `threshold`, most lasting first.
internal fn features<K: Key + Ordered + Copy + Owned>(
  take sets: List<Simplex<K>>,
  max_dimension: Dimension,
  threshold: F64,
) -> List<Feature<K>> {
  proved require is_listing(sets)
  claim never panics
  claim terminates
  claim are_features_of(result, old sets, max_dimension)
  claim is_permutation(
    result,
    all_features(old sets, max_dimension).filter(each => each.is_kept(threshold)),
  )
  claim is_ranked(result)

  var found = all_features(sets, max_dimension)
  found.retain(feature => feature.outlasts(threshold))

  // The sort is stable, so ties stay in the order of their opening sets.
  found.sort_with((a, b) => {
    if a.dimension != b.dimension { return a.dimension < b.dimension }
    other = b.length() else return false
    length = a.length() else return true
    length > other
  })

  found
}

fn Feature.length(self) -> F64? { (try @closing).level - @opening.level }

fn Feature.outlasts(self, threshold: F64) -> Bool {
  length = @length() else return true
  @closing?.level != @opening.level and length > threshold
}

// Counts the features of each dimension that are open at `level`.
internal fn counts<K: Key + Ordered + Copy + Owned>(
  take sets: List<Simplex<K>>,
  max_dimension: Dimension,
  level: F64,
) -> List<Size> {
  proved require is_listing(sets), not level.is_nan()
  claim never panics
  claim terminates
  claim every dimension: Size {
    (dimension < result.size)
      == (dimension <= max_dimension and reaches(old sets, dimension, level))
  }

  claim every dimension, count in result {
    count == open_count(features(old sets, max_dimension, 0.0), dimension, level)
  } by {
    open_ones_are_kept(
      all_features(old sets, max_dimension),
      features(old sets, max_dimension, 0.0),
      dimension,
      level,
    )
  }

  highest = highest_dimension(sets, level) else return []
  found = all_features(sets, max_dimension)
  List.filled_by(min(highest, max_dimension) + 1, dimension => {
    found.count(feature => feature.dimension == dimension and feature.is_open_at(level))
  })
}

// The highest dimension that a set at or below `level` could open, or none if there's no such set.
fn highest_dimension<K: Key + Ordered + Copy + Owned>(sets: [Simplex<K>], level: F64) -> Size? {
  claim every dimension: Size {
    reaches(sets, dimension, level) == (result is some(highest) and dimension <= highest)
  }

  var most_keys = 0
  for at, set in sets {
    invariant every seen in sets[..at] {
      if seen.level <= level { seen.keys.size <= most_keys }
    }

    invariant most_keys == 0 or reaches(sets, most_keys - 1, level)

    if set.level <= level { most_keys = max(most_keys, set.keys.size) }
  }

  if most_keys == 0 { none } else { most_keys - 1 }
}

fn Feature.is_open_at(self, level: F64) -> Bool {
  if @closing is some(closing) and closing.level <= level { return false }
  @opening.level <= level
}

// Lists the features in the order that they open, including those that close at the same level.
fn all_features<K: Key + Ordered + Copy + Owned>(
  take sets: List<Simplex<K>>,
  max_dimension: Dimension,
) -> List<Feature<K>> {
  proved require is_listing(sets)
  claim never panics
  claim terminates
  claim are_features_of(result, old sets, max_dimension)

  proof small_sets_are_listing(sets, max_dimension)
  sets.retain(set => set.keys.size - 2 <= max_dimension)
  faces = faces_of(sets)
  proof faces_are_sound(faces, sets)
  roles = pairing.roles_of(faces)
  var found = List<Feature<K>>()
  spec var openings = List<Int>()
  for at, opening in sets {
    invariant every feature in found { feature.is_from(sets, max_dimension) }
    invariant openings.size == found.size and every i, feature in found {
      0 <= openings[i] < at and feature.is_at(openings[i], sets, roles)
    }

    invariant is_path(openings)

    dimension = opening.keys.size - 1
    if dimension > max_dimension { continue }
    match roles[at] {
      :never_closed => found.push(Feature { dimension, opening, closing: none })
      :closed_by(other) => found.push(Feature { dimension, opening, closing: sets[other] })
      :closes(_) => continue
    }

    spec openings = openings + [at]
  }

  proof features_are_apart(found, openings, sets, roles, faces)
  found
}

// For each set, finds the positions of its subsets with one key fewer.
fn faces_of<K: Key + Ordered + Copy + Owned>(sets: [Simplex<K>]) -> List<List<Size>> {
  proved require is_listing(sets)
  claim never panics
  claim terminates
  claim result.size == sets.size
  claim every at, own in result { are_faces_of(own, sets[at].keys, sets[..at]) }

  most_keys = sets.map(set => set.keys.size).max() else 0
  var positions = Positions<K> {}, faces = List<List<Size>>()
  for at, set in sets {
    invariant faces.size == at
    invariant every keys: List<K> {
      if positions.get(keys) is some(i) { i < at and sets[i].keys == keys }
    }

    invariant every i in 0..at {
      sets[i].keys.size >= most_keys or positions.get(sets[i].keys) is not none
    }

    faces.push(positions.of_faces(set.keys))
    if set.keys.size < most_keys { positions.add(set.keys, at) }
  }

  faces
}

// Where sets are in a listing. Pieces only need the single keys, which are faster to find apart.
type Positions<K: Key + Ordered + Copy + Owned> {
  singles: Map<K, Size> = Map(),
  larger: Map<List<K>, Size> = Map(),
}

fn Positions.add(edit self, keys: [K], at: Size) {
  claim every other: List<K> {
    @get(other) == if other == keys { some(at) } else { (old self).get(other) }
  }

  if keys is [key] { @singles[key] = at } else { @larger[keys] = at }
}

fn Positions.get(self, keys: [K]) -> Size? {
  if keys is [key] { @singles.get(key) } else { @larger.get(keys) }
}

fn Positions.of_faces(self, keys: [K]) -> List<Size> {
  proved require keys.size == 1 or every gap in 0..keys.size { @get(keys.without(gap)) is not none }
  claim never panics
  claim result.size == if keys.size == 1 { 0 } else { keys.size }
  claim every gap, at in result { @get(keys.without(gap)) == at }

  if keys.size == 1 { return [] }
  var found = List<Size>(), face = List<K>()
  for gap in 0..keys.size {
    face.clear()
    face.extend(keys[..gap])
    face.extend(keys[gap + 1..])
    found.push(@get(face) else panic("a set is listed after its subsets"))
  }

  found
}

// The claims above are written in terms of these definitions.

// Whether these sets are in order of level, and each comes after all of its subsets.
pub spec fn is_listing<K: Key + Ordered + Copy + Owned>(sets: [Simplex<K>]) -> Bool {
  every set in sets {
    set.keys.size > 0 and is_path(set.keys) and not set.level.is_nan()
  }
    and is_ascending(sets)
    and has_every_face(sets)
}

pub spec fn is_ascending<K: Key + Ordered + Copy + Owned>(sets: [Simplex<K>]) -> Bool {
  every j in 0..sets.size {
    every i in 0..j {
      sets[i].level <= sets[j].level and not has_all(sets[i].keys, sets[j].keys)
    }
  }
}

pub spec fn has_every_face<K: Key + Ordered + Copy + Owned>(sets: [Simplex<K>]) -> Bool {
  opaque
  every set in sets {
    every gap in 0..set.keys.size { set.keys.size == 1 or lists(sets, set.keys.without(gap)) }
  }
}

pub spec fn lists<K: Key + Ordered + Copy + Owned>(sets: [Simplex<K>], keys: [K]) -> Bool {
  any set in sets { set.keys == keys }
}

// Whether `own` gives the position in `sets` of each subset with one key fewer.
spec fn are_faces_of<K: Key + Ordered + Copy + Owned>(
  own: [Size],
  keys: [K],
  sets: [Simplex<K>],
) -> Bool {
  own.size == (if keys.size == 1 { 0 } else { keys.size })
    and every gap, at in own { at < sets.size and sets[at].keys == keys.without(gap) }
}

// Whether each feature is made of these sets, and no two have a set in common.
pub spec fn are_features_of<K: Key + Ordered + Copy + Owned>(
  features: [Feature<K>],
  sets: [Simplex<K>],
  max_dimension: Int,
) -> Bool {
  every feature in features { feature.is_from(sets, max_dimension) } and share_no_set(features)
}

pub spec fn Feature.is_from(self, sets: [Simplex<K>], max_dimension: Int) -> Bool {
  @dimension == @opening.keys.size - 1 <= max_dimension
    and any set in sets { identical(set, @opening) }
    and if @closing is some(closing) {
      any set in sets { identical(set, closing) }
        and closing.keys.size == @opening.keys.size + 1
        and closing.level >= @opening.level
    }
}

pub spec fn share_no_set<K: Key + Ordered + Copy + Owned>(features: [Feature<K>]) -> Bool {
  every j in 0..features.size {
    every i in 0..j { features[i].is_apart_from(features[j]) }
  }
}

pub spec fn Feature.is_apart_from(self, other: Feature<K>) -> Bool {
  not @has_set(other.opening.keys)
    and if other.closing is some(closing) { not @has_set(closing.keys) }
}

pub spec fn Feature.has_set(self, keys: [K]) -> Bool {
  @opening.keys == keys or (@closing is some(closing) and closing.keys == keys)
}

pub spec fn Feature.is_kept(self, threshold: F64) -> Bool {
  if @closing is some(closing) {
    closing.level > @opening.level and closing.level - @opening.level > threshold
  }
}

// Whether a list is in order of dimension, then those that never close, and then the longest first.
pub spec fn is_ranked<K: Key + Ordered + Copy + Owned>(features: [Feature<K>]) -> Bool {
  every j in 0..features.size {
    every i in 0..j { not features[j].outranks(features[i]) }
  }
}

pub spec fn Feature.outranks(self, other: Feature<K>) -> Bool {
  if @dimension != other.dimension { return @dimension < other.dimension }
  match (@closing, other.closing) {
    (some(a), some(b)) => a.level - @opening.level > b.level - other.opening.level
    (none, some(_)) => true
    (_, none) => false
  }
}

// Whether some set at or below `level` has enough keys to open a feature of this dimension.
pub spec fn reaches<K: Key + Ordered + Copy + Owned>(
  sets: [Simplex<K>],
  dimension: Int,
  level: F64,
) -> Bool {
  any set in sets { set.level <= level and dimension < set.keys.size }
}

pub spec fn open_count<K: Key + Ordered + Copy + Owned>(
  features: [Feature<K>],
  dimension: Int,
  level: F64,
) -> Int {
  features.count(feature => {
    feature.dimension == dimension
      and feature.opening.level <= level
      and if feature.closing is some(closing) { level < closing.level }
  })
}
