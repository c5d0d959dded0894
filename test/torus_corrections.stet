// Corrects batches of the torus's sets. A slow batch fails here.
import random
import ./helpers/jobs { time_of }
import ./helpers/torus
import ./helpers/trees { Tree }

const batch_size = 1000
const batch_limit = 1s

// Corrects sets of one size. Each goes past every level so far, so it moves as many as it can.
fn check_corrections(original: Tree, size: Int, direction: F64) {
  var rng = random.new(3), sets = original.sets().filter(set => set.keys.size == size)
  rng.shuffle(edit sets)
  sets.truncate(batch_size)

  name = "torus, {sets.size} corrections to sets of {size} keys, in direction {direction}"
  var best: Duration = forever
  for _ in 0..3 {
    var tree = copy original
    elapsed = time_of(() => {
      for at, set in sets { tree.correct_level(set.keys, direction * F64(at + 1)) }
    })

    best = min(best, elapsed)
    last = sets[batch_size - 1].keys
    moved = if direction > 0.0 { tree.supersets(last) } else { tree.subsets(last) }
    if tree.size != original.size or moved.any(set => set.level != direction * F64(batch_size)) {
      panic("{name} left the wrong levels")
    }
  }

  Console.print("{name}: {best}")
  if best >= batch_limit { panic("{name} took over {batch_limit}") }
}

fn main() {
  tree = torus.build()
  for size in 1..=4 {
    for direction in [1.0, -1.0] { check_corrections(tree, size, direction) }
  }
}
