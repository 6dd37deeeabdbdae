// Splits polygons that are too large for the other tests, and checks every piece and cut.

import convex { CornerLimit, Mode, NotSimple, Point }
import /bench/large_shapes { Shape }
import /tests/audit

const million = 1_000_000

// Returns the number of pieces.
fn audited_split(shape: Shape, size: Int, mode: Mode, limit: CornerLimit?) -> Int {
  corners = shape.corners(size)
  answer = convex.split(corners, mode, limit)
  Console.print("{shape.name}, {size} corners, {mode.name}: {answer.pieces.size} pieces")
  if audit.find_flaw(corners, limit else size, answer) is some(flaw) { panic(flaw.name) }
  answer.pieces.size
}

fn expect_pieces(expected: Int, shape: Shape, size: Int, mode: Mode, limit: CornerLimit? = none) {
  if audited_split(shape, size, mode, limit) != expected { panic("expected {expected} pieces") }
}

fn expect_refusal(reasons: [NotSimple], take corners: List<Point>, moved: Int, to: Point) {
  corners[moved] = to
  _ = convex.split(corners, :quick) catch reason {
    Console.print("refused: {reason}")
    if not reasons.has(reason) { panic("the outline doesn't have that fault") }
    return
  }

  panic("an outline that isn't simple was accepted")
}

fn main() {
  for shape in Shape.all {
    expect_pieces(million - 2, shape, million, :quick, limit: 3)

    // A limit of 3 removes no cuts.
    _ = audited_split(shape, 100_000, :quick, limit: 8)
    _ = audited_split(shape, 100_000, :quick, limit: none)
  }

  expect_pieces(1, :bowl, million, :quick)

  // No two of a comb's tips can see each other, so each needs a piece.
  expect_pieces(500, :comb, 1000, :thorough)

  // Any split makes 198 triangles' worth, and a piece of 8 corners holds 6 of them.
  expect_pieces(33, :bowl, 200, :thorough, limit: 8)

  // The quick answer can't be beaten here, so there's no search.
  expect_pieces(1, :bowl, million, :thorough)

  // One tip of a comb is bent onto the next tooth, while the sweep line holds nearly every side.
  comb = Shape.comb.corners(million).map(corner => Point { x: 4 * corner.x, y: 4 * corner.y })
  tip = 500_001
  expect_refusal([:repeated_corner(tip, tip + 2)], comb, tip, comb[tip + 2])
  expect_refusal([:corner_on_side(tip, tip + 1)], comb, tip, Point { x: 6, y: 4 * tip + 6 })
  expect_refusal([:crossing_sides(tip - 1, tip + 1)], comb, tip, Point { x: 6, y: 4 * tip + 8 })
}
