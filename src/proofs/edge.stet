// Why the solid's sides, as pieces follow them, go round the outline's area less the holes'.

part of solid

spec fn numbered_ring_area(points: [Point], rings: Rings, ring: Int) -> Int {
  if not (0 <= ring < rings.sizes.size) { return 0 }
  ring_area(points, range_list(rings.starts[ring], rings.starts[ring + 1]))
}

// The area that a line from the origin sweeps out along the sides that leave the first few corners.
pub spec fn Solid.swept_before(self, end: Int) -> Int {
  if not (0 < end <= @polygon.points.size) { return 0 }
  @swept_before(end - 1) + wedge(@polygon.points, end - 1, @after(end - 1))
}

// Holds for the outline and the holes up to this ring, and so for the whole solid at the last.
pub proof fn goes_round_its_area(solid: Solid, ring: Int) {
  require 0 <= ring < solid.rings.sizes.size
  decreases ring

  spec size = solid_area(solid.polygon.points, solid.rings.sizes[..ring + 1])
  claim solid.swept_before(solid.rings.starts[ring + 1])
    == if solid.polygon.is_counterclockwise { size } else { -size }

  if ring > 0 { goes_round_its_area(solid, ring - 1) }
  follows_a_ring(solid, ring, solid.rings.starts[ring + 1] - 1)
}

proof fn follows_a_ring(solid: Solid, ring: Int, last: Int) {
  require 0 <= ring < solid.rings.sizes.size

  spec points = solid.polygon.points
  spec start = solid.rings.starts[ring]
  spec end = solid.rings.starts[ring + 1]

  require start <= last < end
  decreases last

  spec path = swept(points, range_list(start, last + 1))
  claim solid.swept_before(last + 1) - solid.swept_before(start)
    == if solid.is_on_left[ring] == solid.polygon.is_counterclockwise {
      path + wedge(points, last, if last + 1 == end { start } else { last + 1 })
    } else {
      -path - wedge(points, end - 1, start)
    }

  prove solid.rings.ring_of(last) == ring
  if last > start { follows_a_ring(solid, ring, last - 1) }
}
