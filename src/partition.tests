expect cut_along(4, []) == Partition { pieces: [[0, 1, 2, 3]], cuts: [] }

test "diagonals that are nested leave a strip of pieces" {
  expect cut_along(6, [Diagonal { low: 0, high: 4 }, Diagonal { low: 0, high: 2 }]) == Partition {
    pieces: [[0, 1, 2], [0, 2, 3, 4], [0, 4, 5]],
    cuts: [Cut { from: 0, to: 2, pieces: (0, 1) }, Cut { from: 0, to: 4, pieces: (1, 2) }],
  }
}

test "a piece can have cuts for all of its sides" {
  diagonals = [(1, 5), (3, 5), (1, 3)].map(((low, high)) => Diagonal { low, high })
  expect cut_along(6, diagonals) == Partition {
    pieces: [[1, 2, 3], [3, 4, 5], [1, 3, 5], [0, 1, 5]],
    cuts: [
      Cut { from: 1, to: 3, pieces: (0, 2) },
      Cut { from: 3, to: 5, pieces: (1, 2) },
      Cut { from: 1, to: 5, pieces: (2, 3) },
    ],
  }
}
