// Leaves out the corners where a ring goes straight on, and gives a split of the rest the caller's
// numbering again.

part proofs/skipping

import ./area { ring_area, solid_area, swept, wedge }
import ./geometry { Point, is_between, lies_between, triangle_area }
import ./outline { Outline, rises }
import ./partition { Cut, Partition, runs_along }
import ./rings { Rings }

// The ring of the corners in start..end goes exactly straight on at this one.
pub spec fn goes_straight_on(points: [Point], start: Int, end: Int, corner: Int) -> Bool {
  opaque

  0 <= start <= corner < end <= points.size
    and lies_between(
      points[if corner == start { end - 1 } else { corner - 1 }],
      points[corner],
      points[if corner + 1 == end { start } else { corner + 1 }],
    )
}

// The corners of that ring, up to `stop`, where it doesn't.
pub spec fn turns_before(points: [Point], start: Int, end: Int, stop: Int) -> [Int] {
  range_list(start, stop).filter(corner => not goes_straight_on(points, start, end, corner))
}

// The corners that aren't skipped, of rings of these sizes.
pub spec fn kept_corners(points: [Point], sizes: [Int]) -> [Int] {
  if sizes.is_empty() { return [] }
  earlier = sizes[..sizes.size - 1]
  kept_corners(points, earlier) + turns_before(points, earlier.sum(), sizes.sum(), sizes.sum())
}

// How many of them each ring has.
pub spec fn kept_counts(points: [Point], sizes: [Int]) -> [Int] {
  claim result.size == sizes.size and result.sum() == kept_corners(points, sizes).size
  claim every count in result { count >= 0 }

  if sizes.is_empty() { return [] }
  earlier = sizes[..sizes.size - 1]
  kept_counts(points, earlier)
    + [turns_before(points, earlier.sum(), sizes.sum(), sizes.sum()).size]
}

// Some rings without their straight corners.
pub type Kept {
  pub readonly points: List<Point>,
  pub readonly sizes: List<Int>,

  // The index that each of the points had. These rise, so renumbering keeps corners in order.
  pub readonly indexes: List<Int>,
}
  claim @sizes.size > 0 and every size in @sizes { size >= 0 }
  claim @sizes.sum() == @points.size == @indexes.size

// The kept corners are some of these points, in the same order.
pub spec fn Kept.is_among(self, points: [Point]) -> Bool {
  rises(@indexes, points.size) and every i, corner in @indexes { @points[i] == points[corner] }
}

// The points are those of rings of these sizes, which needn't be simple. A corner that repeats its
// neighbor or doubles back is kept, so the kept rings have a fault just if the whole ones do.
pub fn Kept.new(points: [Point], sizes: [Int]) -> Kept {
  proved require sizes.size > 0 and sizes.sum() == points.size and every size in sizes { size >= 0 }
  claim result.indexes == kept_corners(points, sizes) and result.sizes == kept_counts(points, sizes)
  claim result.is_among(points)
  claim every ring, size in sizes { result.sizes[ring] <= size }

  // Neither the outline's area nor the solid's changes.
  claim ring_area(result.points, range_list(0, result.sizes[0]))
    == ring_area(points, range_list(0, sizes[0]))
  claim solid_area(result.points, result.sizes) == solid_area(points, sizes)

  rings = Rings(sizes)
  var indexes = List<Int>(), kept_sizes = List<Int>()
  for ring in 0..sizes.size {
    invariant indexes == kept_corners(points, sizes[..ring])
    invariant kept_sizes == kept_counts(points, sizes[..ring])
    invariant rises(indexes, rings.starts[ring])
    invariant every i in 0..ring { kept_sizes[i] <= sizes[i] }

    earlier = indexes.size
    (start, end) = (rings.starts[ring], rings.starts[ring + 1])
    for corner in start..end {
      invariant indexes
        == kept_corners(points, sizes[..ring]) + turns_before(points, start, end, corner)
      invariant rises(indexes, corner)

      prove rings.ring_of(corner) == ring
      if not is_straight(points, rings, corner) { indexes.push(corner) }
    }

    kept_sizes.push(indexes.size - earlier)
  }

  kept = Kept { points: indexes.map(corner => points[corner]), sizes: kept_sizes, indexes }
  proof keeps_every_area(kept, points, sizes, 1)
  proof keeps_every_area(kept, points, sizes, sizes.size)
  kept
}

fn is_straight(points: [Point], rings: Rings, corner: Int) -> Bool {
  proved require 0 <= corner < points.size and rings.sizes.sum() == points.size

  spec ring = rings.ring_of(corner)
  claim result == goes_straight_on(points, rings.starts[ring], rings.starts[ring + 1], corner)

  is_between(points[rings.previous(corner)], points[corner], points[rings.next(corner)])
}

// What some kept corners are called in the whole rings.
pub spec fn as_given(indexes: [Int], corners: [Int]) -> [Int] {
  corners.map(corner => indexes.get(corner) else 0)
}

// The two answers differ only in what their corners are called.
pub spec fn is_renumbered(plain: Partition, indexes: [Int], answer: Partition) -> Bool {
  opaque

  answer.pieces.size == plain.pieces.size
    and (every i, piece in plain.pieces { answer.pieces[i] == as_given(indexes, piece) })
    and answer.cuts.size == plain.cuts.size
    and every i, cut in plain.cuts {
      indexes.get(cut.from) == answer.cuts[i].from
        and indexes.get(cut.to) == answer.cuts[i].to
        and cut.pieces == answer.cuts[i].pieces
    }
}

// Turns a split of the kept rings into one of the whole rings.
pub fn Kept.renumbered(self, answer: Partition) -> Partition {
  proved require answer.is_within(@indexes.size)
  claim is_renumbered(answer, @indexes, result) and result.names_only(@indexes)

  Partition {
    pieces: answer.pieces.map(piece => piece.map(corner => @indexes[corner])),
    cuts: answer.cuts.map(cut => Cut { ..cut, from: @indexes[cut.from], to: @indexes[cut.to] }),
  }
}

// The kept rings follow the same paths as the whole ones, but they aren't proved to be as valid.
pub fn made_a_fault() -> never {
  panic("a valid shape isn't valid without its straight corners")
}
