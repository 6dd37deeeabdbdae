import sim
import tasks
import /shapes/basic { outline }

// The dent is at corner 1, so only the cut from there to corner 3 is inside.
const dart = outline([(0, 0), (2, 1), (4, 0), (2, 4)])

fn passes_the_check(corners: [(Int, Int, Int)]) -> Bool {
  polygon = Solid(dart).polygon
  tasks.isolated(() => {
    var merger = Merger { polygon, limit: 4, end: 0, open: [], kept: [] }
    for (low, middle, high) in corners { merger.add(Triangle { low, middle, high }) }
  }) catch _ {
    return false
  }

  true
}

test "a triangle is refused if it runs backward, is repeated or leaves a gap" {
  sim.allow_panics(3)
  expect passes_the_check([(1, 2, 3), (0, 1, 3)])
  expect not passes_the_check([(0, 1, 2), (0, 2, 3)])
  expect not passes_the_check([(1, 2, 3), (1, 2, 3)])
  expect not passes_the_check([(0, 1, 3)])
}
