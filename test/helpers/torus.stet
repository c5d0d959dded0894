// Builds the torus, which has 2,000 points on the surface of a doughnut, and their close groups.
import math { tau }
import random
import ./trees { Tree, close_groups }

type Point = [F64; 3]

pub const reach = 0.525

pub fn build() -> Tree {
  points = draw_points()
  close_groups(2_000_000, points.size, reach, (a, b) => distance(points[a], points[b]))
}

fn distance(a: Point, b: Point) -> F64 { (a[0] - b[0]).hypot(a[1] - b[1]).hypot(a[2] - b[2]) }

// Each point is somewhere in its own patch, so that they leave no gaps.
fn draw_points() -> List<Point> {
  var rng = random.new(1)
  List.filled_by(2000, at => {
    around = tau * (F64(at / 25) + 0.8 * rng.float()) / 80.0
    across = tau * (F64(at % 25) + 0.8 * rng.float()) / 25.0
    radius = 2.0 + across.cos()
    [radius * around.cos(), radius * around.sin(), across.sin()]
  })
}
