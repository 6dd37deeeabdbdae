import sim
import tasks
import /shapes/basic { square, window }

const frame: List<List<Int>> = [[0, 1, 5, 4], [1, 2, 6, 5], [2, 3, 7, 6], [0, 4, 7, 3]]

fn answer_for(pieces: [List<Int>], limit: Int = 8) -> Partition? {
  points = square + window
  solid = Solid.with_holes(points, [4, 4])
  tasks.isolated(() => some(checked(solid, limit, pieces))) catch _ { none }
}

test "pieces are turned to start at their lowest corners, and their cuts are found" {
  expect answer_for([[5, 4, 0, 1], [1, 2, 6, 5], [6, 2, 3, 7], [4, 7, 3, 0]]) == Partition {
    pieces: frame,
    cuts: [
      Cut { from: 1, to: 5, pieces: (1, 0) },
      Cut { from: 2, to: 6, pieces: (2, 1) },
      Cut { from: 0, to: 4, pieces: (0, 3) },
      Cut { from: 3, to: 7, pieces: (3, 2) },
    ],
  }
}

test "pieces are refused if one is too large, dented, backward, repeated, missing or in a hole" {
  sim.allow_panics(7)
  expect answer_for(frame, limit: 3) is none
  expect answer_for([[0, 1, 2, 6, 5, 4], frame[2], frame[3]]) is none
  expect answer_for(frame.map(piece => piece.reversed())) is none
  expect answer_for(frame + [frame[0]]) is none
  expect answer_for(frame[1..]) is none
  expect answer_for(frame + [[4, 5, 6, 7]]) is none
  expect answer_for([[0, 1, 2, 3]]) is none
}
