// Numbers the corners of several rings as one list. Ring 0 is the outline, and ring k + 1 is hole
// k.

pub type Rings {
  pub readonly sizes: List<Int>,

  // Ring r has the corners in starts[r]..starts[r + 1].
  pub readonly starts: List<Int>,

  // The ring of each corner after the outline's, so that a polygon without holes needs no table.
  later_rings: List<Int>,
}

// The corner that follows this one in its own ring, if the rings have these sizes.
pub spec fn corner_after(sizes: [Int], corner: Int) -> Int {
  size = sizes.last() else return corner
  earlier = sizes[..sizes.size - 1]
  if corner < earlier.sum() { return corner_after(earlier, corner) }
  if corner + 1 == earlier.sum() + size { earlier.sum() } else { corner + 1 }
}

pub fn Rings.new(sizes: [Int]) -> Rings {
  var starts: List<Int> = [0], later_rings = List<Int>()
  for ring, size in sizes {
    starts.push(starts[ring] + size)
    if ring > 0 { later_rings.grow_by(size, ring) }
  }

  Rings { sizes, starts, later_rings }
}

pub fn Rings.ring_of(self, corner: Int) -> Int {
  if corner < @starts[1] { 0 } else { @later_rings[corner - @starts[1]] }
}

pub fn Rings.next(self, corner: Int) -> Int {
  ring = @ring_of(corner)
  if corner + 1 == @starts[ring + 1] { @starts[ring] } else { corner + 1 }
}

pub fn Rings.previous(self, corner: Int) -> Int {
  ring = @ring_of(corner)
  if corner == @starts[ring] { @starts[ring + 1] - 1 } else { corner - 1 }
}
