import random
import /shapes/basic { all_outlines, outline }
import /shapes/drawn { ragged_comb, random_point, random_polygon }
import /tests/model

fn sweep_one(points: [Point], block_size: BlockSize = 128) -> List<Stop> {
  sweep(points, Rings([points.size]), block_size)
}

expect sweep_one([]) fails :too_few_corners
expect sweep_one(outline([(0, 0), (1, 0)])) fails :too_few_corners
expect sweep_one(outline([(0, 0), (1, 0), (0, 1), (0, 0)])) fails :repeated_corner(0, 3)
expect sweep_one(outline([(0, 0), (1, 1), (2, 2)])) fails :corner_on_side(1, 2)
expect sweep_one(outline([(0, 0), (4, 0), (4, 4), (2, 0), (0, 4)])) fails :corner_on_side(3, 0)
expect sweep_one(outline([(0, 0), (2, 2), (2, 0), (0, 2)])) fails :crossing_sides(0, 2)

expect "{NotSimple.too_few_corners}" == "a polygon needs at least 3 corners"
expect "{NotSimple.repeated_corner(0, 3)}" == "corners 0 and 3 are in the same place"
expect "{NotSimple.corner_on_side(3, 0)}" == "corner 3 lies on the side after corner 0"
expect "{NotSimple.crossing_sides(0, 2)}" == "the sides after corners 0 and 2 cross"

test "each stop names the sides below and above its corner" {
  expect sweep_one(outline([(0, 0), (1, -1), (3, 0), (2, 1)])) == [
    Stop { corner: 0, below: none, above: none },
    Stop { corner: 1, below: none, above: 3 },
    Stop { corner: 3, below: 1, above: none },
    Stop { corner: 2, below: none, above: none },
  ]
}

// Simple rings that are apart have to be accepted, and any others refused for a fault that they
// have.
fn are_judged_rightly(rings: [List<Point>]) -> Bool {
  _ = sweep(rings.flatten(), Rings(rings.map(ring => ring.size))) catch fault {
    return not model.are_simple_and_apart(rings) and model.has_fault(rings, fault)
  }

  model.are_simple_and_apart(rings)
}

fn is_judged_rightly(points: [Point]) -> Bool { are_judged_rightly([points]) }

test "every outline of up to 6 corners on a 3 by 3 grid is judged rightly" {
  for points in all_outlines(each(3..=6)) { expect is_judged_rightly(points) }
}

test "a simple polygon is judged rightly, before and after one of its corners moves" {
  grid = each(5, 9, 1000)
  var rng = random.new(1)
  for _ in 0..200 {
    points = random_polygon(edit rng, 4 + rng.below(22), grid)
    expect is_judged_rightly(points)
    for corner in 0..points.size {
      var moved = copy points
      moved[corner] = random_point(edit rng, grid)
      expect is_judged_rightly(moved)
    }
  }
}

test "every two triangles on a 3 by 3 grid are judged rightly" {
  for points in all_outlines(6) { expect are_judged_rightly([points[..3], points[3..]]) }
}

test "a polygon with holes is judged rightly, before and after one of its corners moves" {
  grid = each(7, 12, 1000)
  var rng = random.new(12)
  for _ in 0..100 {
    rings = drawn.random_solid(edit rng, 1 + rng.below(3), 20, grid)
    expect are_judged_rightly(rings)
    for ring, corners in rings {
      for corner in 0..corners.size {
        var moved = copy rings
        moved[ring][corner] = random_point(edit rng, grid)
        expect are_judged_rightly(moved)
      }
    }
  }
}

type Verdict = accepted(List<Stop>) | refused(NotSimple)

fn verdict(points: [Point], block_size: BlockSize) -> Verdict {
  :accepted(sweep_one(points, block_size) catch fault { return :refused(fault) })
}

test "the size of the line's blocks changes no stop and no refusal" {
  block_size: BlockSize = each(1, 2, 3)
  var rng = random.new(8)
  for _ in 0..100 {
    points = random_polygon(edit rng, 4 + rng.below(22), 9)
    expect verdict(points, block_size) == verdict(points, 128)
    for corner in 0..points.size {
      var moved = copy points
      moved[corner] = random_point(edit rng, 9)
      expect verdict(moved, block_size) == verdict(moved, 128)
    }
  }
}

// A short move makes only a fault or two, so one that's missed isn't hidden by others.
test "a comb that fills several blocks is judged rightly, whichever corner is nudged" {
  facing = each(1, -1)
  var rng = random.new(9), verdicts = List<Verdict>()
  points = ragged_comb(edit rng, 200).map(point => Point { x: point.x * facing, y: point.y })
  expect is_judged_rightly(points)
  for corner, point in points {
    var moved = copy points
    moved[corner] = Point { x: point.x + rng.below(5) - 2, y: point.y + rng.below(5) - 2 }
    expect is_judged_rightly(moved)
    verdicts.push(verdict(moved, 128))
    expect verdicts.last() == verdict(moved, 1000)  // One block of this size holds every side.
  }

  expect verdicts.any(seen => seen is :accepted(_))
  expect verdicts.any(seen => seen is :refused(:repeated_corner(_, _)))
  expect verdicts.any(seen => seen is :refused(:corner_on_side(_, _)))
  expect verdicts.any(seen => seen is :refused(:crossing_sides(_, _)))
}
