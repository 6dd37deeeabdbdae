test "each corner's neighbors are in its own ring" {
  rings = Rings([4, 3, 3])
  corners = List.filled_by(10, corner => corner)
  expect corners.map(corner => rings.ring_of(corner)) == [0, 0, 0, 0, 1, 1, 1, 2, 2, 2]
  expect corners.map(corner => rings.next(corner)) == [1, 2, 3, 0, 5, 6, 4, 8, 9, 7]
  expect corners.map(corner => rings.previous(corner)) == [3, 0, 1, 2, 6, 4, 5, 9, 7, 8]
}
