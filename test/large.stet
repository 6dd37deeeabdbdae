// Splits polygons that are too large for the other tests, and checks every piece and cut.

import convex { CornerLimit, Mode, NotSimple, Partition, Point }
import /shapes/large { Shape }
import /tests/verdict { verdict }
import ./checks { audited_split, expect_pieces, expect_refusal }

const million = 1_000_000

fn split_shape(shape: Shape, size: Int, mode: Mode, limit: CornerLimit? = none) -> Partition {
  audited_split(shape.name, [shape.corners(size)], mode, limit)
}

fn main() {
  for shape in Shape.all {
    expect_pieces(million - 2, split_shape(shape, million, :quick, limit: 3))

    // A limit of 3 removes no cuts.
    _ = split_shape(shape, 100_000, :quick, limit: 8)
    _ = split_shape(shape, 100_000, :quick, limit: none)
  }

  expect_pieces(1, split_shape(:bowl, million, :quick))

  // No two of a comb's tips can see each other, so each needs a piece.
  expect_pieces(500, split_shape(:comb, 1000, :thorough))

  // Any split makes 198 triangles' worth, and a piece of 8 corners holds 6 of them.
  expect_pieces(33, split_shape(:bowl, 200, :thorough, limit: 8))

  // The quick answer can't be beaten here, so there's no search.
  expect_pieces(1, split_shape(:bowl, million, :thorough))

  // One tip of a comb is bent onto the next tooth, while the sweep line holds nearly every side.
  comb = Shape.comb.corners(million).map(corner => Point { x: 4 * corner.x, y: 4 * corner.y })
  tip = 500_001
  faults: List<(Point, NotSimple)> = [
    (comb[tip + 2], :repeated_corner(tip, tip + 2)),
    (Point { x: 6, y: 4 * tip + 6 }, :corner_on_side(tip, tip + 1)),
    (Point { x: 6, y: 4 * tip + 8 }, :crossing_sides(tip - 1, tip + 1)),
  ]

  for (place, fault) in faults {
    expect_refusal(:not_simple(fault), verdict([comb[..tip] + [place] + comb[tip + 1..]]))
  }
}
