// A large polygon whose corners nearly all see each other is too slow for the model. But its fewest
// pieces can't depend on where its outline starts, though that gives the search other spans.

import convex
import /bench/large_shapes { Shape }
import /tests/audit

const limit = 6

fn main() {
  bowl = Shape.dented_bowl.corners(200)
  var counts = Set<Int>()
  for corners in [bowl, bowl.reversed(), bowl[70..] + bowl[..70], bowl[141..] + bowl[..141]] {
    answer = convex.split(corners, :thorough, limit)
    Console.print("{answer.pieces.size} pieces")
    if audit.find_flaw(corners, limit, answer) is some(flaw) { panic(flaw.name) }
    counts.add(answer.pieces.size)
  }

  if counts.size != 1 {
    panic("the fewest pieces depend on where the outline starts")
  }
}
