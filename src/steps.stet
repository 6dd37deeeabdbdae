// The steps that `split` and `split_with_holes` are made of.

import ../convex { CornerLimit, Mode }
import ./area { ring_area, solid_area }
import ./geometry { Point }
import ./holes
import ./outline { Outline, has_area }
import ./partition { Partition }
import ./quick
import ./solid { BadHole, Solid }
import ./straight { Kept }
import ./sweep { NotSimple }
import ./thorough
import ./tiling

// Splits rings of these sizes, the outline's first, without their straight corners. It's inline so
// that the prover can see that `split` never reaches the checks for holes.
pub inline fn split_skipping(
  points: [Point],
  sizes: [Int],
  mode: Mode,
  max_corners: CornerLimit?,
) -> Partition fails NotSimple | BadHole {
  spec outer = range_list(0, sizes[0])
  spec shape = Outline { points, is_counterclockwise: ring_area(points, outer) > 0 }

  proved require sizes.size > 0 and sizes.sum() == points.size and every size in sizes { size >= 0 }

  // These repeat claims of `split_with_holes`, whose proof is slow without them.
  claim if succeeds and sizes.size > 1 {
    result.pieces.sum(piece => ring_area(points, piece)).abs() == solid_area(points, sizes)
  }

  claim if succeeds and sizes.size > 1 {
    every piece in result.pieces {
      shape.is_convex_in_any_order(piece)
        and shape.area_of(piece) > 0
        and piece.size <= (max_corners else piece.size)
        and every corner in piece { piece[0] <= corner }
    }
  }

  claim if succeeds and sizes.size > 1 {
    result.cuts.size == result.pieces.size + sizes.size - 2
      and every cut in result.cuts { cut.is_between(result.pieces) }
  }

  claim if fails NotSimple(fault) {
    Solid.with_holes(points, sizes) fails NotSimple(same) and same == fault
  }

  kept = Kept(points, sizes)
  solid = Solid.with_holes(kept.points, kept.sizes) catch _ { fail_as_given(points, sizes) }
  plain = if sizes.size == 1 {
    split_polygon(solid, mode, max_corners)
  } else {
    split_solid(solid, mode, max_corners)
  }

  answer = kept.renumbered(plain)
  prove solid.polygon.outline() == Outline { ..shape, points: kept.points }
  proof straight.carries_over(kept, shape, plain, answer)
  answer
}

// Fails with the fault of rings whose kept corners have one. The reason may name a straight corner,
// so only here are all the corners swept.
fn fail_as_given(points: [Point], sizes: [Int]) -> never fails NotSimple | BadHole {
  proved require sizes.size > 0 and sizes.sum() == points.size and every size in sizes { size >= 0 }

  // This is only called for its failure. To get past it would be a bug.
  _ = Solid.with_holes(points, sizes)
  straight.made_a_fault()
}

// Splits a solid that has no holes.
pub fn split_polygon(solid: Solid, mode: Mode, max_corners: CornerLimit?) -> Partition {
  spec points = solid.polygon.points
  spec shape = solid.polygon.outline()
  spec whole = range_list(0, points.size)

  proved require solid.rings.sizes.size == 1
  claim result.is_within(points.size)
  claim result.pieces.sum(piece => ring_area(points, piece)) == ring_area(points, whole)
  claim every piece in result.pieces { shape.is_convex(piece) and shape.area_of(piece) > 0 }

  size = solid.polygon.points.size
  limit: Int = max_corners else size
  bases = match mode {
    :quick => quick.bases(solid, limit)
    :thorough => thorough.bases(solid, limit)
  }

  answer = partition.cut_along(size, bases)

  // The pieces all run the way that `shape` says, so the area that they add up to does too.
  prove every piece in answer.pieces { shape.area_of(piece) > 0 } by { has_area(shape, piece) }

  answer
}

// Splits a solid that has holes.
pub fn split_solid(solid: Solid, mode: Mode, max_corners: CornerLimit?) -> Partition {
  claim result.is_within(solid.polygon.points.size)
  claim tiling.tiles(solid, max_corners else solid.polygon.points.size, result)

  limit: Int = max_corners else solid.polygon.points.size
  match mode {
    :quick => holes.split_quickly(solid, limit)
    :thorough => holes.split_thoroughly(solid, limit)
  }
}
