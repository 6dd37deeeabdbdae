import /shapes/basic { outline }

test "the way round is exact, though the area is too large for an i128" {
  (low, high) = (Int.min_value(), Int.max_value())
  points = each(
    outline([(low, low), (high, low), (high, high), (low, high)]),
    outline([(low, low), (high - 1, high - 2), (high, high - 1)]),
    outline([(high - 1, high - 1), (high, high - 1), (high, high)]),
  )

  expect is_counterclockwise(points, 0, points.size)
  expect not is_counterclockwise(points + points.reversed(), points.size, 2 * points.size)
}
