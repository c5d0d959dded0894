// Reads the largest crowded shape, which would take test/crowded_shapes.sh over a minute. The
// answers and the time limit are the owner's. Run it with timed/run.sh.
import ../test/helpers/jobs { check_job }
import ../test/helpers/trees { Draws, close_groups, tally }

fn lists_bit_strings() -> Bool {
  var draws = Draws {}
  strings = List.filled_by(2500, _ => draws.next() % 65536)
  tree = close_groups(4_000_000, strings.size, 4.0, (a, b) => {
    F64((strings[a] ^ strings[b]).count_ones())
  })

  tree.size == 3_649_610 and tally(tree.features(2, 0.0)) == [2451, 3620, 472]
}

fn main() { check_job("bit strings", :time(60s), lists_bit_strings) }
