// Reads large stars of pairs and of triples.
import ./helpers/thin_shapes { check_shapes }

fn main() { check_shapes([:star, :wheel, :book]) }
