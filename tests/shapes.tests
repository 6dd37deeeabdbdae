// Outlines for the tests.

import random
import /src/geometry { Point }
import ./model

pub fn outline(pairs: [(Int, Int)]) -> List<Point> { pairs.map(((x, y)) => Point { x, y }) }

// Grows a simple polygon of at most `size` corners, which may run either way round. On a small
// grid, many of them line up.
pub fn random_polygon(edit rng: random.Rng, size: Int, grid: Int) -> List<Point> {
  var points = List<Point>()
  while not model.is_simple(points) {
    points = List.filled_by(3, _ => random_point(edit rng, grid))
  }

  for _ in 0..size * 20 {
    if points.size >= size { break }
    at = rng.below(points.size + 1)
    points.insert(at, random_point(edit rng, grid))
    if not model.is_simple(points) { points.remove(at) }
  }

  points
}

pub fn random_point(edit rng: random.Rng, grid: Int) -> Point {
  Point { x: rng.below(grid) - grid / 2, y: rng.below(grid) - grid / 2 }
}
