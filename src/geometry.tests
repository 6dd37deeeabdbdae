fn at(x: Int, y: Int) -> Point { Point { x, y } }

expect turn(at(0, 0), at(2, 0), at(2, 1)) == 1
expect turn(at(0, 0), at(2, 0), at(2, -1)) == -1
expect turn(at(0, 0), at(2, 0), at(5, 0)) == 0

test "a turn is exact at the ends of Int's range" {
  low = Int.min_value()
  high = Int.max_value()
  expect turn(at(low, low), at(high, low), at(high, high)) == 1
  expect turn(at(high, high), at(high, low), at(low, low)) == -1
  expect turn(at(low, low), at(high - 1, high - 1), at(high, high)) == 0
  expect turn(at(low, low), at(high - 1, high - 2), at(high, high - 1)) == 1
}

test "segments that only touch or overlap don't cross" {
  expect segments_cross(at(0, 0), at(2, 2), at(0, 2), at(2, 0))
  expect not segments_cross(at(0, 0), at(2, 2), at(1, 1), at(2, 0))
  expect not segments_cross(at(0, 0), at(2, 2), at(1, 1), at(3, 3))
}

test "only a point inside a segment is between its ends" {
  expect is_between(at(0, 4), at(0, 1), at(0, 0))
  expect not is_between(at(0, 0), each(at(0, 0), at(2, 2), at(3, 3), at(1, 0)), at(2, 2))
}
