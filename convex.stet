// Splits a simple polygon, which may have holes, into convex pieces along its diagonals, with exact
// integer arithmetic.

pub module

must only panic explicitly

// The claims that compare one call with another are here.
part src/laws

import ./src/area { ring_area, solid_area }
import ./src/geometry { are_distinct }
import ./src/outline { Outline }
import ./src/partition
import ./src/quick
import ./src/rings { as_one_list }
import ./src/solid { Solid }
import ./src/steps { split_polygon, split_solid }
import ./src/straight { Kept, is_renumbered, kept_corners, kept_counts }
import ./src/sweep
import ./src/thorough
import ./src/ties
import ./src/tiling

pub type Point = geometry.Point
pub type Partition = partition.Partition
pub type Cut = partition.Cut
pub type NotSimple = sweep.NotSimple
pub type BadHole = solid.BadHole

// The most corners that a piece may have, counting straight ones that aren't skipped.
pub type CornerLimit = Int where it >= 3

// The quick mode suits any size, and leaves no cut that could be removed. The thorough mode finds
// the fewest pieces, unless there are several holes. Without holes it suits a few hundred corners,
// since its time grows with their cube or worse.
//
// With one hole, keep the thorough mode to about 150 kept corners, unless there are a dozen dents
// or fewer and no limit below the number of corners. Then a thousand take a few seconds at most.
pub type Mode = quick | thorough

// Splits the polygon that has these corners. They may run either way round, and the first isn't
// repeated at the end.
//
// With `skip_straight`, it's split as if the corners where it goes exactly straight on had been
// left out. The others keep their indexes.
pub fn split(
  corners: [Point],
  mode: Mode,
  max_corners: CornerLimit? = none,
  skip_straight: Bool = false,
) -> Partition fails NotSimple {
  spec whole = range_list(0, corners.size)
  spec shape = Outline { points: corners, is_counterclockwise: ring_area(corners, whole) > 0 }

  // An outline is only refused for a fault that it has, so a simple polygon never is.
  claim if fails fault { sweep.has_fault(corners, [corners.size], fault) }

  // Two kinds of fault are always found.
  claim if corners.size < 3 or (not skip_straight and not are_distinct(corners)) { fails }

  // The pieces' areas add up to exactly the polygon's. Each is positive, so none cancels another.
  claim if succeeds {
    result.pieces.sum(piece => ring_area(corners, piece)) == ring_area(corners, whole)
  }

  claim if succeeds {
    every piece in result.pieces { shape.area_of(piece) > 0 }
  }

  // Every piece is convex and within the limit.
  claim if succeeds {
    every piece in result.pieces { shape.is_convex(piece) }
  }

  claim if succeeds and max_corners is some(most) {
    every piece in result.pieces { piece.size <= most }
  }

  // No piece or cut names a skipped corner.
  claim if succeeds and skip_straight { result.names_only(kept_corners(corners, [corners.size])) }

  // There is one cut fewer than there are pieces, and each is a side of the two that it names.
  claim if succeeds { result.cuts.size == result.pieces.size - 1 }
  claim if succeeds {
    every cut in result.cuts { cut.joins(result.pieces) }
  }

  // No cut is listed twice, and none is left out.
  claim if succeeds { result.has_no_cut_twice() }
  claim if succeeds and not skip_straight { result.has_no_loose_side(corners.size) }

  // A convex polygon within the limit comes back whole.
  claim if succeeds
      and not skip_straight
      and shape.is_convex(whole)
      and not (max_corners is some(most) and most < corners.size) {
    result.pieces == [whole] and result.cuts.is_empty()
  }

  // Every call ends. It can only panic if the triangulation is wrong, the search finds nothing, or
  // skipping corners makes a fault.
  claim terminates
  claim never panics except [quick.bad_triangles, thorough.no_split_found, straight.made_a_fault]
  claim if not skip_straight { straight.made_a_fault never called }

  if not skip_straight { return split_polygon(Solid(corners), mode, max_corners) }

  // `split_with_holes` repeats these steps on purpose. `stet add` waits for the prover, and one
  // function for both calls makes that about four times as long. Even a helper for each makes it
  // longer. If you reshape them, run slow/first_add.sh.
  kept = Kept(corners, [corners.size])
  solid = Solid(kept.points) catch _ {
    // The reason may name a straight corner, so sweep them all, just for the failure.
    _ = Solid(corners)
    straight.made_a_fault()
  }

  plain = split_polygon(solid, mode, max_corners)
  answer = kept.renumbered(plain)
  prove solid.polygon.outline() == Outline { ..shape, points: kept.points }
  proof straight.carries_over(kept, shape, plain, answer)
  answer
}

// Splits what's left of a polygon without its holes. Each ring may run either way round. Corners
// are numbered as one list: the outline's, and then each hole's. `skip_straight` applies to every
// ring.
//
// With several holes, the thorough mode may not find the fewest pieces.
pub fn split_with_holes(
  corners: [Point],
  holes: [List<Point>],
  mode: Mode,
  max_corners: CornerLimit? = none,
  skip_straight: Bool = false,
) -> Partition fails NotSimple | BadHole {
  spec all = corners + holes.flat_map(hole => hole)
  spec ring_sizes = [corners.size] + holes.map(hole => hole.size)
  spec outer = range_list(0, corners.size)
  spec shape = Outline { points: all, is_counterclockwise: ring_area(all, outer) > 0 }

  // Without holes, it's just `split`.
  claim if holes.is_empty() and split(corners, mode, max_corners, skip_straight) returns answer {
    succeeds and result == answer
  }

  claim if holes.is_empty() and split(corners, mode, max_corners, skip_straight) fails fault {
    fails NotSimple(same) and same == fault
  }

  // A ring is only refused as too small, touching or crossing if it is.
  claim if fails NotSimple(fault) { sweep.has_fault(all, ring_sizes, fault) }
  claim if fails BadHole(fault) { solid.names_real_holes(ring_sizes, fault) }

  // Two kinds of fault are always found.
  claim if ring_sizes.any(size => size < 3) or (not skip_straight and not are_distinct(all)) {
    fails
  }

  // The pieces' areas add up to exactly the outline's less the holes'. Each is positive.
  claim if succeeds and not holes.is_empty() {
    result.pieces.sum(piece => ring_area(all, piece)).abs() == solid_area(all, ring_sizes)
      and every piece in result.pieces { shape.area_of(piece) > 0 }
  }

  // Every piece is convex and within the limit, and starts at its lowest corner.
  claim if succeeds and not holes.is_empty() {
    every piece in result.pieces {
      shape.is_convex_in_any_order(piece) and every corner in piece { piece[0] <= corner }
    }
  }

  claim if succeeds and max_corners is some(most) {
    every piece in result.pieces { piece.size <= most }
  }

  // No piece or cut names a skipped corner.
  claim if succeeds and skip_straight { result.names_only(kept_corners(all, ring_sizes)) }

  // Each hole takes one more cut, and each cut is a side of the two pieces that it names.
  claim if succeeds { result.cuts.size == result.pieces.size + holes.size - 1 }
  claim if succeeds {
    every cut in result.cuts { cut.is_between(result.pieces) }
  }

  // Every call ends. It can only panic at one of the checks on its own work.
  claim terminates
  claim never panics except [
    quick.bad_triangles,
    thorough.no_split_found,
    ties.no_anchor_found,
    tiling.bad_pieces,
    straight.made_a_fault,
  ]
  claim if not skip_straight { straight.made_a_fault never called }

  if holes.is_empty() { return split(corners, mode, max_corners, skip_straight) }

  (points, sizes) = as_one_list(corners, holes)
  if not skip_straight {
    return split_solid(Solid.with_holes(points, sizes), mode, max_corners)
  }

  // These are the same steps as in `split`, which says why they aren't shared.
  kept = Kept(points, sizes)
  solid = Solid.with_holes(kept.points, kept.sizes) catch _ {
    _ = Solid.with_holes(points, sizes)
    straight.made_a_fault()
  }

  plain = split_solid(solid, mode, max_corners)
  answer = kept.renumbered(plain)
  prove solid.polygon.outline() == Outline { ..shape, points: kept.points }
  proof straight.carries_over(kept, shape, plain, answer)
  answer
}
