// Numbers the corners of several rings as one list. Ring 0 is the outline, and ring k + 1 is hole
// k.

import ./geometry { Point }

pub type Rings {
  pub readonly sizes: List<Int>,

  // Ring r has the corners in starts[r]..starts[r + 1].
  pub readonly starts: List<Int>,

  // The ring of each corner after the outline's, so that a polygon without holes needs no table.
  later_rings: List<Int>,
}
  claim @sizes.size > 0 and @starts.size == @sizes.size + 1 and every size in @sizes { size >= 0 }
  claim every ring, start in @starts {
    start == @sizes[..ring].sum() and 0 <= start <= @sizes.sum()
  }
  claim @starts[1] + @later_rings.size == @sizes.sum()
  claim every i, ring in @later_rings {
    0 < ring < @sizes.size and @starts[ring] <= @starts[1] + i < @starts[ring + 1]
  }

pub spec fn Rings.has(self, corner: Int) -> Bool { 0 <= corner < @sizes.sum() }

// The corner that follows this one in its own ring, if the rings have these sizes.
pub spec fn corner_after(sizes: [Int], corner: Int) -> Int {
  size = sizes.last() else return corner
  earlier = sizes[..sizes.size - 1]
  if corner < earlier.sum() { return corner_after(earlier, corner) }
  if corner + 1 == earlier.sum() + size { earlier.sum() } else { corner + 1 }
}

// Returns the corners of all the rings, and how many each ring has.
pub fn as_one_list(corners: [Point], holes: [List<Point>]) -> (List<Point>, List<Int>) {
  claim result.0 == corners + holes.flat_map(hole => hole)
  claim result.1 == [corners.size] + holes.map(hole => hole.size)
    and result.1.sum() == result.0.size

  var points = copy corners, sizes: List<Int> = [corners.size]
  for hole in holes {
    points.extend(hole)
    sizes.push(hole.size)
  }

  (points, sizes)
}

pub fn Rings.new(sizes: [Int]) -> Rings {
  proved require sizes.size > 0 and sizes.sum() <= 1 << 56 and every size in sizes { size >= 0 }
  claim result.sizes == sizes

  var starts: List<Int> = [0], later_rings = List<Int>()
  for ring, size in sizes {
    invariant every i, start in starts { start == sizes[..i].sum() and 0 <= start <= sizes.sum() }
    invariant later_rings.size == if ring == 0 { 0 } else { starts[ring] - sizes[0] }
    invariant every i, other in later_rings {
      0 < other < ring and starts[other] <= sizes[0] + i < starts[other + 1]
    }

    starts.push(starts[ring] + size)
    if ring > 0 { later_rings.grow_by(size, ring) }
  }

  Rings { sizes, starts, later_rings }
}

pub fn Rings.ring_of(self, corner: Int) -> Int {
  proved require @has(corner)
  claim 0 <= result < @sizes.size and @starts[result] <= corner < @starts[result + 1]

  if corner < @starts[1] { 0 } else { @later_rings[corner - @starts[1]] }
}

pub fn Rings.next(self, corner: Int) -> Int {
  proved require @has(corner)
  claim @has(result) and result == corner_after(@sizes, corner)

  ring = @ring_of(corner)
  proof stays_in_ring(@sizes, ring, corner)
  if corner + 1 == @starts[ring + 1] { @starts[ring] } else { corner + 1 }
}

pub fn Rings.previous(self, corner: Int) -> Int {
  proved require @has(corner)
  claim @has(result) and corner_after(@sizes, result) == corner

  ring = @ring_of(corner)
  before = if corner == @starts[ring] { @starts[ring + 1] - 1 } else { corner - 1 }
  proof stays_in_ring(@sizes, ring, before)
  before
}

proof fn stays_in_ring(sizes: [Int], ring: Int, corner: Int) {
  require 0 <= ring < sizes.size, every size in sizes { size >= 0 }

  spec start = sizes[..ring].sum()
  spec end = sizes[..ring + 1].sum()

  require start <= corner < end
  decreases sizes.size

  claim corner_after(sizes, corner) == if corner + 1 == end { start } else { corner + 1 }

  if ring < sizes.size - 1 { stays_in_ring(sizes[..sizes.size - 1], ring, corner) }
}
