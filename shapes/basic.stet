// Small shapes, and the parts that the others are made from.

import convex { Point }
import math { tau }
import /tests/model

pub fn outline(pairs: [(Int, Int)]) -> List<Point> { pairs.map(((x, y)) => Point { x, y }) }

pub const square = outline([(0, 0), (9, 0), (9, 9), (0, 9)])
pub const window = outline([(3, 3), (6, 3), (6, 6), (3, 6)])

// It runs counterclockwise from (x, y).
pub fn box(x: Int, y: Int, width: Int, height: Int) -> List<Point> {
  outline([(x, y), (x + width, y), (x + width, y + height), (x, y + height)])
}

// Puts a corner at every unit. The ring's sides have to be level or upright.
pub fn tiled(ring: [Point]) -> List<Point> {
  var corners = List<Point>()
  for i, from in ring {
    to = ring[(i + 1) % ring.size]
    (dx, dy) = (to.x - from.x, to.y - from.y)
    for step in 0..dx.abs() + dy.abs() {
      corners.push(Point { x: from.x + step * dx.sign(), y: from.y + step * dy.sign() })
    }
  }

  corners
}

// The nearest point to one on a circle, whose center is on the x axis.
pub fn polar(radius: F64, turns: F64, center: F64 = 0.0) -> Point {
  x = (center + radius * (turns * tau).cos()).round().to_int() else panic("a radius fits in an Int")
  y = (radius * (turns * tau).sin()).round().to_int() else panic("a radius fits in an Int")
  Point { x, y }
}

// Every list of this many points on a 3 by 3 grid, though few are simple polygons.
pub fn all_outlines(size: Int) -> List<List<Point>> {
  List.filled_by(9.pow(size), code => {
    List.filled_by(size, i => Point { x: code / 9.pow(i) % 3, y: code / 9.pow(i) / 3 % 3 })
  })
}

// Every simple polygon on a grid, in both directions, starting from its first corner in the grid.
pub fn all_polygons(width: Int, height: Int) -> List<List<Point>> {
  grid = List.filled_by(width * height, i => Point { x: i / height, y: i % height })
  var found = List<List<Point>>()
  var paths: List<List<Point>> = grid.map(point => List.filled(1, point))
  while paths.pop() is some(path) {
    for point in grid {
      if path[0] < point and not path.has(point) { paths.push(path + [point]) }
    }

    if model.is_simple(path) { found.push(path) }
  }

  found
}
