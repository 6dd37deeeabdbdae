// The steps that `split` and `split_with_holes` are made of.

import ../convex { CornerLimit, Mode }
import ./area { ring_area }
import ./holes
import ./outline { Outline, has_area }
import ./partition { Partition }
import ./quick
import ./solid { Solid }
import ./thorough
import ./tiling

// Splits a solid that has no holes.
pub fn split_polygon(solid: Solid, mode: Mode, max_corners: CornerLimit?) -> Partition {
  spec points = solid.polygon.points
  spec shape = solid.polygon.outline()
  spec whole = range_list(0, points.size)

  proved require solid.rings.sizes.size == 1
  claim result.is_within(points.size)
  claim result.pieces.sum(piece => ring_area(points, piece)) == ring_area(points, whole)
  claim every piece in result.pieces { shape.is_convex(piece) and shape.area_of(piece) > 0 }

  size = solid.polygon.points.size
  limit: Int = max_corners else size
  bases = match mode {
    :quick => quick.bases(solid, limit)
    :thorough => thorough.bases(solid, limit)
  }

  answer = partition.cut_along(size, bases)

  // The pieces all run the way that `shape` says, so the area that they add up to does too.
  prove every piece in answer.pieces { shape.area_of(piece) > 0 } by { has_area(shape, piece) }

  answer
}

// Splits a solid that has holes.
pub fn split_solid(solid: Solid, mode: Mode, max_corners: CornerLimit?) -> Partition {
  claim result.is_within(solid.polygon.points.size)
  claim tiling.tiles(solid, max_corners else solid.polygon.points.size, result)

  limit: Int = max_corners else solid.polygon.points.size
  match mode {
    :quick => holes.split_quickly(solid, limit)
    :thorough => holes.split_thoroughly(solid, limit)
  }
}
