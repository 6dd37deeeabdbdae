import /shapes/basic { outline }
import ./solid { Solid }

test "the check on a piece rejects one that's dented, flat, backward or empty" {
  flip = each(1, -1)
  points = outline([(0, 0), (2, 0), (4, 0), (4, 4 * flip), (2, flip), (0, 4 * flip)])
  polygon = Solid(points).polygon
  expect is_convex_piece(polygon, [0, 1, 2, 4])
  expect not is_convex_piece(polygon, [0, 2, 3, 4, 5])
  expect not is_convex_piece(polygon, [0, 2, 3, 4])
  expect not is_convex_piece(polygon, [0, 1, 2])
  expect not is_convex_piece(polygon, [4, 2, 0])
  expect not is_convex_piece(polygon, [])
}

test "the check on a piece rejects one that repeats a corner or goes round twice" {
  points = outline([(0, 10), (-10, 3), (-6, -8), (6, -8), (10, 3)])
  polygon = Solid(points).polygon
  expect is_convex_piece(polygon, [0, 1, 2, 3, 4])
  expect not is_convex_piece(polygon, [0, 1, 1, 2])
  expect not is_convex_piece(polygon, [0, 2, 4, 1, 3])
}
