// Reads large grids of triples, with and without holes.
import ./helpers/thin_shapes { check_shapes }

fn main() { check_shapes([:grid, :sieve]) }
