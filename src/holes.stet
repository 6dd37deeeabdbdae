// The two modes, for a solid that has holes.

import ./merge
import ./partition { Partition }
import ./roles
import ./solid { Solid }
import ./thorough
import ./ties { Tie }
import ./tiling
import ./triangles { Triangle, triangulate }

pub fn split_quickly(solid: Solid, limit: Int) -> Partition {
  require limit >= 3
  claim tiling.tiles(solid, limit, result)

  pieces: List<List<Int>> = triangulate(solid).map(triangle => {
    Triangle { low, middle, high } = triangle
    if solid.polygon.is_dent(low, middle, high) { [low, high, middle] } else { [low, middle, high] }
  })

  finish(solid, limit, pieces)
}

// Keeps the quick mode's answer unless there's a better one.
pub fn split_thoroughly(solid: Solid, limit: Int) -> Partition {
  require limit >= 3
  claim tiling.tiles(solid, limit, result)
  claim result.pieces.size <= split_quickly(solid, limit).pieces.size

  fewest_cuts = thorough.fewest_conceivable_cuts(solid, limit)
  first_try = split_quickly(solid, limit)
  if first_try.cuts.size <= fewest_cuts { return first_try }

  if solid.tips() is [tip] {
    best = split_round_one_hole(solid, limit, tip.corner)
    if best.pieces.size < first_try.pieces.size { best } else { first_try }
  } else {
    improve_among_holes(solid, limit, fewest_cuts, first_try)
  }
}

// With several holes, a better split may leave a tie needless, and then has other ties to try. So
// this only stops at a split that can't be beaten with its own ties.
fn improve_among_holes(
  solid: Solid,
  limit: Int,
  fewest_cuts: Int,
  take start: Partition,
) -> Partition {
  require limit >= 3
  proved require tiling.tiles(solid, limit, start)
  claim tiling.tiles(solid, limit, result) and result.pieces.size <= (old start).pieces.size

  var best = start
  while best.cuts.size > fewest_cuts {
    decreases best.pieces.size
    invariant tiling.tiles(solid, limit, best)

    found = split_keeping(solid, limit, ties.among(solid, best.cuts))
    if found.pieces.size >= best.pieces.size { break }
    best = found
  }

  best
}

// Every split has some tie, so the best for a solid's only hole leads to the fewest pieces of all.
fn split_round_one_hole(solid: Solid, limit: Int, tip: Int) -> Partition {
  require limit >= 3
  proved require 0 <= tip < solid.polygon.points.size
  claim tiling.tiles(solid, limit, result)

  marked = roles.with_few_landings(solid, limit)
  hole = ties.round_hole(solid, tip)
  anchor =
    thorough.best_anchor(marked, solid.rings.sizes[0], hole, limit) else ties.no_anchor_found()

  split_keeping(solid, limit, [Tie { tip, anchor }])
}

// Finds the fewest pieces that keep these ties, and then removes any tie that they don't need.
fn split_keeping(solid: Solid, limit: Int, kept: [Tie]) -> Partition {
  require limit >= 3
  proved require every tie in kept { tie.is_within(solid) }
  claim tiling.tiles(solid, limit, result)

  ring = ties.ring_along(solid, kept)
  bases = thorough.search(roles.of(solid, limit).along(ring), limit)
  pieces = partition.cut_along(ring.size, bases).pieces
  finish(solid, limit, pieces.map(piece => piece.map(position => ring[position])))
}

fn finish(solid: Solid, limit: Int, pieces: [List<Int>]) -> Partition {
  require limit >= 3
  proved require every piece in pieces { piece.size >= 3 and solid.polygon.has_all(piece) }
  claim tiling.tiles(solid, limit, result)

  tiling.checked(solid, limit, merge.without_needless_cuts(solid, limit, pieces))
}
