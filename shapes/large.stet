// Polygons of any size, which are hard in different ways.

import convex { Point }
import random
import ./basic { polar }

pub type Shape = bowl | dented_bowl | star | comb | slanted_comb | spiral

pub fn Shape.corners(self, size: Int) -> List<Point> {
  var rng = random.new(1)
  List.filled_by(size, index => corner_of(self, index, size, edit rng))
}

fn corner_of(shape: Shape, index: Int, size: Int, edit rng: random.Rng) -> Point {
  is_end = index == 0 or index == size - 1
  match shape {
    // Nearly all the corners see each other, which is the thorough mode's worst case.
    :bowl => Point { x: index, y: index * index }
    :dented_bowl => Point { x: index, y: index * index + if is_end { 0 } else { rng.below(3) } }

    // A vertical line crosses nearly all the sides.
    :comb => Point { x: if is_end { 0 } else { 1 + index % 2 }, y: index }
    :star => polar(1e9 * (1.0 + rng.float()), F64(index) / F64(size))

    // Each tooth is met below all those before it, which is the sweep's worst case.
    :slanted_comb => Point { x: if is_end { 1 } else { -index * (index % 2) }, y: index }

    // It goes out along one wall and back along the other, with 16 corners to a turn.
    :spiral => {
      turns = F64(min(index, size - 1 - index)) / 16.0
      polar(1e6 * (turns + if index < size / 2 { 1.0 } else { 1.5 }), turns)
    }
  }
}

// A bowl of `2 * radius + 1` corners, with a thin spike in its lid. Of the bowl's corners, the
// spike's tip can only see the one that it's aimed from, counting from the left.
pub fn bowl_with_spike(radius: Int, aimed_from: Int) -> List<Point> {
  bowl = List.filled_by(2 * radius + 1, i => i - radius).map(x => Point { x: 99 * x, y: x * x })
  lid = radius * radius + 1
  tip = Point { x: -bowl[aimed_from].x, y: 2 * lid - bowl[aimed_from].y }
  [Point { x: -1, y: lid }] + bowl + [Point { x: 1, y: lid }, tip]
}
