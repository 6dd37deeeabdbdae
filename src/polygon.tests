import /tests/shapes { outline }

test "the check on a piece rejects one that's dented, flat, backward or empty" {
  flip = each(1, -1)
  points = outline([(0, 0), (2, 0), (4, 0), (4, 4 * flip), (2, flip), (0, 4 * flip)])
  polygon = Polygon(points)
  expect polygon.is_convex_piece([0, 1, 2, 4])
  expect not polygon.is_convex_piece([0, 2, 3, 4, 5])
  expect not polygon.is_convex_piece([0, 2, 3, 4])
  expect not polygon.is_convex_piece([0, 1, 2])
  expect not polygon.is_convex_piece([4, 2, 0])
  expect not polygon.is_convex_piece([])
}
