// Leaves out the corners where a ring goes straight on, and gives a split of the rest the caller's
// numbering again.

import ./geometry { Point, is_between }
import ./partition { Cut, Partition }
import ./rings { Rings }

// Some rings without their straight corners.
pub type Kept {
  pub readonly points: List<Point>,
  pub readonly sizes: List<Int>,

  // The index that each of the points had. These rise, so renumbering keeps corners in order.
  indexes: List<Int>,
}

// The points are those of rings of these sizes, which needn't be simple. A corner that repeats its
// neighbor or doubles back is kept, so the kept rings have a fault just if the whole ones do.
pub fn Kept.new(points: [Point], sizes: [Int]) -> Kept {
  proved require sizes.size > 0 and sizes.sum() == points.size and every size in sizes { size >= 0 }

  rings = Rings(sizes)
  var indexes = List<Int>(), kept_sizes = List<Int>()
  for ring in 0..sizes.size {
    earlier = indexes.size
    for corner in rings.starts[ring]..rings.starts[ring + 1] {
      if not is_straight(points, rings, corner) { indexes.push(corner) }
    }

    kept_sizes.push(indexes.size - earlier)
  }

  Kept { points: indexes.map(corner => points[corner]), sizes: kept_sizes, indexes }
}

fn is_straight(points: [Point], rings: Rings, corner: Int) -> Bool {
  proved require 0 <= corner < points.size and rings.sizes.sum() == points.size

  is_between(points[rings.previous(corner)], points[corner], points[rings.next(corner)])
}

// Turns a split of the kept rings into one of the whole rings.
pub fn Kept.renumbered(self, answer: Partition) -> Partition {
  Partition {
    pieces: answer.pieces.map(piece => piece.map(corner => @indexes[corner])),
    cuts: answer.cuts.map(cut => Cut { ..cut, from: @indexes[cut.from], to: @indexes[cut.to] }),
  }
}

// The kept rings follow the same paths as the whole ones, but they aren't proved to be as valid.
pub fn made_a_fault() -> never {
  panic("a valid shape isn't valid without its straight corners")
}
