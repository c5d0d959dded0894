// Reads the features of a shape from its sets, as the tree lists them.

import ./pairing
import ./trie { Simplex }

pub type Dimension = Int where it >= 0

pub data Feature<K: Key + Ordered + Copy + Owned> {
  dimension: Dimension,
  opening: Simplex<K>,
  closing: Simplex<K>?,
}

// Lists the features that never close or are longer than `threshold`, most lasting first.
pub fn features<K: Key + Ordered + Copy + Owned>(
  take sets: List<Simplex<K>>,
  max_dimension: Dimension,
  threshold: F64,
) -> List<Feature<K>> {
  var found = all_features(sets, max_dimension)
  found.retain(feature => feature.outlasts(threshold))

  // The sort is stable, so ties stay in the order of their opening sets.
  found.sort_with((a, b) => {
    if a.dimension != b.dimension { return a.dimension < b.dimension }
    other = b.length() else return false
    length = a.length() else return true
    length > other
  })

  found
}

fn Feature.length(self) -> F64? { (try @closing).level - @opening.level }

fn Feature.outlasts(self, threshold: F64) -> Bool {
  length = @length() else return true

  // One that opens and closes at the same infinity has a NaN length, which is above nothing.
  length > 0.0 and length > threshold
}

// Counts the features of each dimension that are open at `level`.
pub fn counts<K: Key + Ordered + Copy + Owned>(
  take sets: List<Simplex<K>>,
  max_dimension: Dimension,
  level: F64,
) -> List<Size> {
  var highest = -1
  for set in sets {
    if set.level <= level { highest = max(highest, set.keys.size - 1) }
  }

  found = all_features(sets, max_dimension)
  List.filled_by(min(highest, max_dimension) + 1, dimension => {
    found.count(feature => feature.dimension == dimension and feature.is_open_at(level))
  })
}

fn Feature.is_open_at(self, level: F64) -> Bool {
  if @closing is some(closing) and closing.level <= level { return false }
  @opening.level <= level
}

// Lists the features in the order that they open, including those that close at the same level.
fn all_features<K: Key + Ordered + Copy + Owned>(
  take sets: List<Simplex<K>>,
  max_dimension: Dimension,
) -> List<Feature<K>> {
  sets.retain(set => set.keys.size - 2 <= max_dimension)
  roles = pairing.roles_of(faces_of(sets))
  var found = List<Feature<K>>()
  for at, opening in sets {
    dimension = opening.keys.size - 1
    if dimension > max_dimension { continue }
    match roles[at] {
      :never_closed => found.push(Feature { dimension, opening, closing: none })
      :closed_by(other) => found.push(Feature { dimension, opening, closing: sets[other] })
      :closes(_) => {}
    }
  }

  found
}

// For each set, finds the positions of its subsets with one key fewer.
fn faces_of<K: Key + Ordered + Copy + Owned>(sets: [Simplex<K>]) -> List<List<Size>> {
  most_keys = sets.map(set => set.keys.size).max() else 0
  var positions = Positions<K> {}, faces = List<List<Size>>()
  for at, set in sets {
    faces.push(positions.of_faces(set.keys))
    if set.keys.size < most_keys { positions.add(set.keys, at) }
  }

  faces
}

// Where sets are in a listing. Pieces only need the single keys, which are faster to find apart.
type Positions<K: Key + Ordered + Copy + Owned> {
  singles: Map<K, Size> = Map(),
  larger: Map<List<K>, Size> = Map(),
}

fn Positions.add(edit self, keys: [K], at: Size) {
  if keys is [key] { @singles[key] = at } else { @larger[keys] = at }
}

fn Positions.get(self, keys: [K]) -> Size? {
  if keys is [key] { @singles.get(key) } else { @larger.get(keys) }
}

fn Positions.of_faces(self, keys: [K]) -> List<Size> {
  if keys.size == 1 { return [] }
  var found = List<Size>(), face = List<K>()
  for gap in 0..keys.size {
    face.clear()
    face.extend(keys[..gap])
    face.extend(keys[gap + 1..])
    found.push(@get(face) else panic("a set is listed after its subsets"))
  }

  found
}
