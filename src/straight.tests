import /shapes/basic { outline }

fn kept_of(pairs: [(Int, Int)]) -> List<Int> { Kept(outline(pairs), [pairs.size]).indexes }

test "a straight corner may be first, last or one of several in a row" {
  expect kept_of([(1, 0), (2, 0), (2, 2), (0, 0)]) == [1, 2, 3]
  expect kept_of([(2, 0), (2, 2), (0, 0), (1, 0)]) == [0, 1, 2]
  expect kept_of([(3, 0), (4, 0), (5, 0), (5, 5), (0, 0), (1, 0), (2, 0)]) == [2, 3, 4]
}

test "a corner that doubles back or repeats its neighbor is kept" {
  expect kept_of([(0, 0), (3, 0), (2, 0), (2, 2)]) == [0, 1, 2, 3]
  expect kept_of([(0, 0), (1, 0), (1, 0), (2, 0), (2, 2)]) == [0, 1, 2, 3, 4]
  expect kept_of([(0, 0), (1, 1), (2, 2)]) == [0, 2]
}

test "each ring is judged alone, even where it lines up with the next" {
  points = outline([(0, 9), (0, 0), (1, 0), (2, 0), (3, 0), (4, 0), (4, 1)])
  kept = Kept(points, [4, 0, 3])
  expect kept.indexes == [0, 1, 3, 4, 5, 6]
  expect kept.points == points[..2] + points[3..]
  expect kept.sizes == [3, 0, 3]
}

test "pieces and cuts get their corners' old numbers, and keep their order" {
  kept = Kept(outline([(1, 0), (2, 0), (2, 1), (2, 2), (0, 2), (0, 0)]), [6])
  cut = Cut { from: 0, to: 2, pieces: (0, 1) }
  expect kept.renumbered(Partition { pieces: [[0, 1, 2], [0, 2, 3]], cuts: [cut] })
    == Partition { pieces: [[1, 3, 4], [1, 4, 5]], cuts: [Cut { from: 1, to: 4, pieces: (0, 1) }] }
}
