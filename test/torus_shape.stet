// Reads the torus. A slow reading fails here, and so do pieces that cost much more than a listing.
import ./helpers/jobs { check_job, time_of }
import ./helpers/thin_shapes { check_lasting, time_limit }
import ./helpers/torus

fn main() {
  tree = torus.build()
  check_lasting("torus of {tree.sets().count(set => set.keys.size == 2)} pairs", tree, [1, 2, 1])
  check_job("torus, counts", :time(time_limit), () => {
    tree.count_features(2, torus.reach) == [1, 2, 1]
  })

  // The best of a few tries isn't thrown off by a busy machine.
  var listing = time_limit, pieces = time_limit
  for _ in 0..5 {
    listing = min(listing, time_of(() => { _ = tree.sets() }))
    pieces = min(pieces, time_of(() => { _ = tree.features(0, 0.0) }))
  }

  Console.print("torus: sets in {listing}, pieces in {pieces}")
  if pieces > listing * 2 { panic("the pieces took over twice as long as the sets") }
}
