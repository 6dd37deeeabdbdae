// Outlines for the tests.

import random
import /src/geometry { Point }
import ./model

pub fn outline(pairs: [(Int, Int)]) -> List<Point> { pairs.map(((x, y)) => Point { x, y }) }

// Grows a simple polygon of at most `size` corners, which may run either way round. On a small
// grid, many of them line up.
pub fn random_polygon(edit rng: random.Rng, size: Int, grid: Int) -> List<Point> {
  var points = List<Point>()
  while not model.is_simple(points) {
    points = List.filled_by(3, _ => random_point(edit rng, grid))
  }

  for _ in 0..size * 20 {
    if points.size >= size { break }
    at = rng.below(points.size + 1)
    points.insert(at, random_point(edit rng, grid))
    if not model.is_simple(points) { points.remove(at) }
  }

  points
}

pub fn random_point(edit rng: random.Rng, grid: Int) -> Point {
  Point { x: rng.below(grid) - grid / 2, y: rng.below(grid) - grid / 2 }
}

// Every simple polygon on a grid, in both directions, starting from its first corner in the grid.
pub fn all_polygons(width: Int, height: Int) -> List<List<Point>> {
  grid = List.filled_by(width * height, i => Point { x: i / height, y: i % height })
  var found = List<List<Point>>()
  var paths: List<List<Point>> = grid.map(point => List.filled(1, point))
  while paths.pop() is some(path) {
    for point in grid {
      if path[0] < point and not path.has(point) { paths.push(path + [point]) }
    }

    if model.is_simple(path) { found.push(path) }
  }

  found
}
