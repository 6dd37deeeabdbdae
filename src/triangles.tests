import random
import /shapes/basic { all_polygons, outline }
import /shapes/drawn { random_polygon }
import /tests/checks { expect_tiling }

fn expect_triangulated(points: [geometry.Point]) {
  triangles = triangulate(Solid(points))
  expect triangles.size == points.size - 2
  expect_tiling([points], triangles.map(triangle => triangle.corners()))
}

fn Triangle.corners(self) -> List<Int> { [@low, @middle, @high] }

test "a straight corner gets a cut, so that no triangle is flat" {
  points = outline([(0, 0), (1, 0), (2, 0), (1, 5)])
  expect triangulate(Solid(points)).map(triangle => triangle.corners()).sorted()
    == [[0, 1, 3], [1, 2, 3]]
}

test "every polygon on a 3 by 3 grid is tiled by its triangles" {
  for points in all_polygons(3, 3) { expect_triangulated(points) }
}

test "random polygons are tiled by their triangles" {
  grid = each(5, 9, 1000)
  var rng = random.new(2)
  for _ in 0..300 {
    expect_triangulated(random_polygon(edit rng, 3 + rng.below(40), grid))
  }
}
