fn base_of(piece: [Int]) -> Base {
  Base { low: piece[0], high: piece[piece.size - 1], piece: proof_only(piece) }
}

expect cut_along(4, [base_of([0, 1, 2, 3])]) == Partition { pieces: [[0, 1, 2, 3]], cuts: [] }

test "diagonals that are nested leave a strip of pieces" {
  bases = [base_of([0, 2, 3, 4]), base_of([0, 4, 5]), base_of([0, 1, 2])]
  expect cut_along(6, bases) == Partition {
    pieces: [[0, 1, 2], [0, 2, 3, 4], [0, 4, 5]],
    cuts: [Cut { from: 0, to: 2, pieces: (0, 1) }, Cut { from: 0, to: 4, pieces: (1, 2) }],
  }
}

test "a piece can have cuts for all of its sides" {
  bases = [base_of([0, 1, 5]), base_of([1, 3, 5]), base_of([3, 4, 5]), base_of([1, 2, 3])]
  expect cut_along(6, bases) == Partition {
    pieces: [[1, 2, 3], [3, 4, 5], [1, 3, 5], [0, 1, 5]],
    cuts: [
      Cut { from: 1, to: 3, pieces: (0, 2) },
      Cut { from: 3, to: 5, pieces: (1, 2) },
      Cut { from: 1, to: 5, pieces: (2, 3) },
    ],
  }
}
