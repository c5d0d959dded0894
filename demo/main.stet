// Studies the shape of five villages around a lake. A group of villages forms at the distance at
// which each is in reach of all the others.
import simplextree { Simplex, SimplexTree }

data Village { name: Text, x: F64, y: F64 }

const villages: List<Village> = [
  Village { name: "Ash", x: 0.0, y: 0.0 },
  Village { name: "Birch", x: 4.0, y: 0.0 },
  Village { name: "Cedar", x: 4.0, y: 3.0 },
  Village { name: "Dale", x: 0.0, y: 3.0 },
  Village { name: "Elm", x: -1.0, y: 1.5 },
]

fn widest_gap(group: [Village]) -> F64 {
  var widest = 0.0
  for a in group {
    for b in group { widest = max(widest, (a.x - b.x).hypot(a.y - b.y)) }
  }

  widest
}

fn show(title: Str, sets: [Simplex<Text>]) {
  Console.print("{title}:")
  for set in sets {
    Console.print("  {set.level.to_fixed(1)} km  {set.keys.join(", ")}")
  }
}

fn describe(set: Simplex<Text>) -> Text { "{set.level.to_fixed(1)} km, with {set.keys.join(", ")}" }

fn main() {
  var tree = SimplexTree<Text, Text>.new(100)

  // Repeats don't count, so this inserts every village, pair and triple.
  for a in villages {
    for b in villages {
      for c in villages { tree.insert([a.name, b.name, c.name], widest_gap([a, b, c])) }
    }
  }

  for feature in tree.features(max_dimension: 1, threshold: 0.0) {
    if feature.dimension != 1 { continue }
    Console.print("A ring opens at {describe(feature.opening)}")
    if feature.closing is some(closing) { Console.print("It closes at {describe(closing)}") }
  }

  tree.set_value(["Birch", "Cedar"], "ferry")
  tree.cut_above(4.0)
  show("Within 4 km, the villages ring the lake", tree.maximal())
  show("Elm's groups", tree.supersets(["Elm"]))
  show("Groups among Ash, Birch and Cedar", tree.subsets(["Ash", "Birch", "Cedar"]))

  _ = tree.merge("Cedar", into: "Dale")
  show("Once Cedar joins Dale", tree.maximal())
  Console.print("Birch and Dale have the {tree.value(["Birch", "Dale"]) else "road"}")

  tree.insert(["A", "B", "C", "D", "E", "F", "G"], 9.0) catch refusal {
    Console.print("Seven more are refused: {refusal}")
    return
  }
}
