// Small shapes, and the parts that the others are made from.

import convex { Point }
import math { tau }
import /tests/model

pub fn outline(pairs: [(Int, Int)]) -> List<Point> { pairs.map(((x, y)) => Point { x, y }) }

pub const square = outline([(0, 0), (9, 0), (9, 9), (0, 9)])
pub const window = outline([(3, 3), (6, 3), (6, 6), (3, 6)])

pub fn box(x: Int, y: Int, width: Int, height: Int) -> List<Point> {
  [(0, 0), (width, 0), (width, height), (0, height)].map(((dx, dy)) => Point {
    x: x + dx,
    y: y + dy,
  })
}

// The ring's sides have to be level or upright.
pub fn tiled(ring: [Point]) -> List<Point> {
  var corners = List<Point>()
  for i, from in ring {
    to = ring[(i + 1) % ring.size]
    (dx, dy) = (to.x - from.x, to.y - from.y)
    for step in 0..dx.abs() + dy.abs() {
      corners.push(Point { x: from.x + step * dx.sign(), y: from.y + step * dy.sign() })
    }
  }

  corners
}

pub fn polar(middle: F64, radius: F64, turns: F64) -> Point {
  x = (middle + radius * (turns * tau).cos()).round().to_int() else panic("a radius fits in an Int")
  y = (radius * (turns * tau).sin()).round().to_int() else panic("a radius fits in an Int")
  Point { x, y }
}

// Every simple polygon on a grid, in both directions, starting from its first corner in the grid.
pub fn all_polygons(width: Int, height: Int) -> List<List<Point>> {
  grid = List.filled_by(width * height, i => Point { x: i / height, y: i % height })
  var found = List<List<Point>>()
  var paths: List<List<Point>> = grid.map(point => List.filled(1, point))
  while paths.pop() is some(path) {
    for point in grid {
      if path[0] < point and not path.has(point) { paths.push(path + [point]) }
    }

    if model.is_simple(path) { found.push(path) }
  }

  found
}
