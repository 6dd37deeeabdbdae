// Splits polygons that are too large for the other tests. Each split also checks its own pieces.

import convex { CornerLimit, Mode }
import /bench/large_shapes { Shape }

fn expect_pieces(expected: Int, shape: Shape, size: Int, mode: Mode, limit: CornerLimit? = none) {
  count = convex.split(shape.corners(size), mode, limit).pieces.size
  Console.print("{shape.name}, {size} corners, {mode.name}: {count} pieces of {expected} expected")
  if count != expected { panic("the number of pieces is wrong") }
}

fn main() {
  for shape in Shape.all { expect_pieces(999_998, shape, 1_000_000, :quick, limit: 3) }
  expect_pieces(1, :bowl, 1_000_000, :quick)

  // No two of a comb's tips can see each other, so each needs a piece.
  expect_pieces(500, :comb, 1000, :thorough)

  // Any split makes 198 triangles' worth, and a piece of 8 corners holds 6 of them.
  expect_pieces(33, :bowl, 200, :thorough, limit: 8)

  // The quick answer can't be beaten here, so there's no search.
  expect_pieces(1, :bowl, 1_000_000, :thorough)
}
