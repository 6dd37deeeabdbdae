// Checks the thorough mode's count on polygons that are too slow for the models.

import convex { CornerLimit, Point }
import /shapes/large { Shape }
import ./checks { audited_split, expect_pieces }

// Two convex lobes of 502 corners each, which share the two dents at the waist.
fn peanut() -> List<Point> {
  heights = List.filled_by(501, i => i - 250)
  right = heights.map(y => Point { x: 250 * 250 + y.abs() * (250 - y.abs()), y })
  right + right.map(corner => Point { x: -corner.x, y: -corner.y })
}

fn expect_search_to_find(expected: Int, name: Str, corners: [Point], limit: CornerLimit?) {
  if convex.split(corners, :quick, limit).pieces.size <= expected {
    panic("the quick mode does as well, so this no longer tests the search")
  }

  expect_pieces(expected, audited_split(name, [corners], :thorough, limit))
}

fn main() {
  // Any split makes 198 triangles' worth, and a piece of 6 corners holds 4 of them. Each first
  // corner gives the search other spans.
  bowl = Shape.dented_bowl.corners(200)
  for corners in [bowl, bowl.reversed(), bowl[70..] + bowl[..70], bowl[141..] + bowl[..141]] {
    expect_search_to_find(50, "a dented bowl", corners, limit: 6)
  }

  // One cut mends both dents. Each lobe is 500 triangles' worth, and 102 corners hold 100.
  expect_search_to_find(2, "the peanut", peanut(), limit: none)
  expect_search_to_find(2, "the peanut", peanut(), limit: 502)
  expect_search_to_find(10, "the peanut", peanut(), limit: 102)
}
