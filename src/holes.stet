// The two modes, for a solid that has holes.

import ./merge
import ./partition { Partition }
import ./polygon { Polygon }
import ./roles
import ./solid { Solid }
import ./thorough
import ./ties { Tie }
import ./tiling
import ./triangles { Triangle, triangulate }

pub fn split_quickly(solid: Solid, limit: Int) -> Partition {
  require limit >= 3
  claim tiling.tiles(solid, limit, result)

  pieces: List<List<Int>> = triangulate(solid).map(triangle => {
    Triangle { low, middle, high } = triangle
    if solid.polygon.is_dent(low, middle, high) { [low, high, middle] } else { [low, middle, high] }
  })

  finish(solid, limit, pieces)
}

// Keeps the quick mode's answer unless there's a better one.
pub fn split_thoroughly(solid: Solid, limit: Int) -> Partition {
  require limit >= 3
  claim tiling.tiles(solid, limit, result)
  claim result.pieces.size <= split_quickly(solid, limit).pieces.size

  fewest_cuts = thorough.fewest_conceivable_cuts(solid, limit)
  var best = split_quickly(solid, limit)
  while best.cuts.size > fewest_cuts {
    decreases best.pieces.size
    invariant tiling.tiles(solid, limit, best)

    // With several holes, a better split may leave a tie needless, and then has other ties to try.
    // So this only stops at a split that can't be beaten with its own ties.
    kept = if solid.hole_count() == 1 {
      [best_tie(solid, limit)]
    } else {
      ties.among(solid, best.cuts)
    }

    found = split_keeping(solid, limit, kept)
    if found.pieces.size >= best.pieces.size { break }
    best = found
    if solid.hole_count() == 1 { break }
  }

  best
}

// Every split has some tie, so the best for a solid's only hole leads to the fewest pieces of all.
fn best_tie(solid: Solid, limit: Int) -> Tie {
  require limit >= 3
  claim result.is_within(solid)

  tip = (solid.tips().first() else thorough.no_split_found()).corner
  points = solid.polygon.points
  role_of = roles.with_few_landings(solid, limit)
  size = solid.rings.sizes[0]
  path = ties.round_hole(solid, tip)
  anchor = thorough.best_anchor(
    Polygon(points[..size], solid.polygon.is_counterclockwise),
    role_of[..size],
    path.map(corner => points[corner]),
    path.map(corner => role_of[corner]),
    limit,
  )

  Tie { tip, anchor }
}

// Finds the fewest pieces that keep these ties, and then removes any tie that they don't need.
fn split_keeping(solid: Solid, limit: Int, kept: [Tie]) -> Partition {
  require limit >= 3
  proved require every tie in kept { tie.is_within(solid) }
  claim tiling.tiles(solid, limit, result)

  ring = ties.ring_along(solid, kept)
  points = ring.map(corner => solid.polygon.points[corner])
  polygon = Polygon(points, solid.polygon.is_counterclockwise)
  role_of = roles.of(solid, limit)
  bases = thorough.search(polygon, ring.map(corner => role_of[corner]), limit)
  pieces = partition.cut_along(ring.size, bases).pieces
  finish(solid, limit, pieces.map(piece => piece.map(position => ring[position])))
}

fn finish(solid: Solid, limit: Int, pieces: [List<Int>]) -> Partition {
  require limit >= 3
  proved require every piece in pieces { piece.size >= 3 and solid.polygon.has_all(piece) }
  claim tiling.tiles(solid, limit, result)

  tiling.checked(solid, limit, merge.without_needless_cuts(solid, limit, pieces))
}
