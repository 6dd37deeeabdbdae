import random
import /shapes/basic { all_polygons }
import /shapes/drawn { dented_bowl, random_polygon, with_straight_corners }
import /tests/checks { limits }
import /tests/model

// A split often has no need of the search, so this tries it on every polygon.
test "the search finds the fewest cuts, which are no fewer than the bound" {
  limit: Int = each(limits) else Int.max_value()
  var rng = random.new(7), polygons = all_polygons(3, 3)
  for _ in 0..200 {
    plain = random_polygon(edit rng, 3 + rng.below(4), 4)
    polygons.push(with_straight_corners(edit rng, plain))
    polygons.push(random_polygon(edit rng, 16, 6))
    polygons.push(dented_bowl(edit rng, 12))
  }

  for points in polygons {
    fewest_cuts = model.fewest_pieces(points, limit) - 1
    solid = Solid(points)
    expect search(roles.of(solid, limit), limit).size == fewest_cuts + 1
    expect fewest_conceivable_cuts(solid, limit) <= fewest_cuts
  }
}
