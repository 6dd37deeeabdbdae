// The two modes, for a solid that has holes.

import ./merge
import ./partition { Partition }
import ./solid { Solid }
import ./tiling
import ./triangles { Triangle, triangulate }

pub fn split_quickly(solid: Solid, limit: Int) -> Partition {
  pieces: List<List<Int>> = triangulate(solid).map(triangle => {
    Triangle { low, middle, high } = triangle
    if solid.polygon.is_dent(low, middle, high) { [low, high, middle] } else { [low, middle, high] }
  })

  finish(solid, limit, pieces)
}

fn finish(solid: Solid, limit: Int, pieces: [List<Int>]) -> Partition {
  tiling.checked(solid, limit, merge.without_needless_cuts(solid, limit, pieces))
}
