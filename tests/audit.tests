import /shapes/basic { outline, window }
import /src/partition { Cut }

const dart = outline([(0, 0), (2, 1), (4, 0), (2, 4)])
const square = outline([(0, 0), (1, 0), (1, 1), (0, 1)])
const cut = Cut { from: 1, to: 3, pieces: (0, 1) }
const halves = Partition { pieces: [[1, 2, 3], [0, 1, 3]], cuts: [cut] }

test find_flaw {
  dart, 4, halves                                         => none
  square, 3, halves                                       => none
  square, 4, halves                                       => :needless_cut
  square, 3, Partition { pieces: [[0, 1, 2, 3]], cuts: [] } => :over_the_limit
  dart, 4, Partition { pieces: [[0, 1, 2, 3]], cuts: [] } => :not_convex
  dart, 4, Partition { ..halves, pieces: [[0, 1, 2], [0, 2, 3]] } => :not_convex
  dart, 4, Partition { ..halves, pieces: [[2, 3, 1], [0, 1, 3]] } => :corners_out_of_order
  dart, 4, Partition { ..halves, pieces: [[1, 2, 3], [1, 2, 3]] } => :side_used_twice
  dart, 4, Partition { ..halves, pieces: [[1, 2, 3]] }    => :outer_side_missing
  dart, 4, Partition { ..halves, cuts: [] }               => :inner_side_without_cut
  dart, 4, Partition { ..halves, cuts: [cut, cut] }       => :cut_misses_its_pieces
  dart, 4, Partition { ..halves, cuts: [Cut { ..cut, pieces: (1, 0) }] } => :cut_misses_its_pieces
}

fn flaw_in_frame(pieces: [List<Int>], cuts: [Cut]) -> Flaw? {
  find_flaw(basic.square, 4, Partition { pieces, cuts }, holes: [window])
}

test "a hole has to be left uncovered, and a piece beside it has to start at its lowest corner" {
  pieces: List<List<Int>> = [[0, 1, 5, 4], [1, 2, 6, 5], [2, 3, 7, 6], [0, 4, 7, 3]]
  cuts = [(0, 4, 0, 3), (1, 5, 1, 0), (2, 6, 2, 1), (3, 7, 3, 2)].map(
    ((from, to, first, second)) => Cut { from, to, pieces: (first, second) }
  )

  expect flaw_in_frame(pieces, cuts) is none
  expect flaw_in_frame([[0, 1, 2, 3]], []) == :outer_side_missing
  expect flaw_in_frame(pieces + [[4, 5, 6, 7]], cuts) == :inner_side_without_cut
  expect flaw_in_frame(pieces[..3] + [[3, 0, 4, 7]], cuts) == :corners_out_of_order
}
