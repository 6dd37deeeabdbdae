// Checks the thorough mode's count on polygons that are too slow for the models.

import convex { CornerLimit, Point }
import /bench/large_shapes { Shape }
import /tests/audit

fn audited_count(corners: [Point], limit: CornerLimit?) -> Int {
  answer = convex.split(corners, :thorough, limit)
  Console.print("{corners.size} corners: {answer.pieces.size} pieces")
  if audit.find_flaw(corners, limit else corners.size, answer) is some(flaw) { panic(flaw.name) }
  answer.pieces.size
}

// The fewest pieces can't depend on where an outline starts, though that gives the search other
// spans.
fn expect_same_count_from_any_start() {
  bowl = Shape.dented_bowl.corners(200)
  outlines = [bowl, bowl.reversed(), bowl[70..] + bowl[..70], bowl[141..] + bowl[..141]]
  if Set.of(outlines.map(corners => audited_count(corners, limit: 6))).size != 1 {
    panic("the fewest pieces depend on where the outline starts")
  }
}

// Two convex lobes of 502 corners each, which share the two dents at the waist.
fn peanut() -> List<Point> {
  heights = List.filled_by(501, i => i - 250)
  right = heights.map(y => Point { x: 250 * 250 + y.abs() * (250 - y.abs()), y })
  right + right.map(corner => Point { x: -corner.x, y: -corner.y })
}

fn expect_search_to_find(expected: Int, corners: [Point], limit: CornerLimit?) {
  if convex.split(corners, :quick, limit).pieces.size <= expected {
    panic("the quick mode does as well, so this no longer tests the search")
  }

  if audited_count(corners, limit) != expected { panic("expected {expected} pieces") }
}

fn main() {
  expect_same_count_from_any_start()

  // One cut mends both dents. Each lobe is 500 triangles' worth, and 102 corners hold 100.
  expect_search_to_find(2, peanut(), limit: none)
  expect_search_to_find(2, peanut(), limit: 502)
  expect_search_to_find(10, peanut(), limit: 102)
}
