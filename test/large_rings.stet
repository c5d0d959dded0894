// Reads large rings of pairs and of triples.
import ./helpers/thin_shapes { check_shapes }

fn main() { check_shapes([:ring, :band]) }
