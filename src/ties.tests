import /shapes/basic { outline, square }

test "ties that share a corner are followed in the order that they fan out" {
  points =
    square + outline([(2, 5), (3, 5), (3, 7), (4, 1), (6, 1), (6, 2), (5, 3), (7, 3), (7, 4)])
  solid = Solid.with_holes(points, [4, 3, 3, 3])
  ties = [Tie { tip: 4, anchor: 0 }, Tie { tip: 7, anchor: 0 }, Tie { tip: 10, anchor: 0 }]
  expect ring_along(solid, ties) == [0, 4, 6, 5, 4, 0, 10, 12, 11, 10, 0, 7, 9, 8, 7, 0, 1, 2, 3]
}
