import random
import /shapes/basic { outline, square, window }
import /shapes/drawn
import /tests/model

expect "{BadHole.too_few_corners(1)}" == "hole 1 has fewer than 3 corners"
expect "{BadHole.not_inside_outline(0)}" == "hole 0 isn't inside the outline"
expect "{BadHole.inside_another(0, 1)}" == "hole 0 lies inside hole 1"

test "a hole is followed the other way round from the outline, so its tips are dents" {
  points = square + window + outline([(1, 1), (1, 2), (2, 1)])
  solid = Solid.with_holes(points, [4, 4, 3])
  corners = List.filled_by(11, corner => corner)
  expect corners.map(corner => solid.after(corner)) == [1, 2, 3, 0, 7, 4, 5, 6, 9, 10, 8]
  expect corners.filter(corner => solid.has_dent_at(corner)) == corners[4..]
  expect solid.tips().map(tip => tip.corner) == [8, 4]
}

// Returns "accepted" or the name of the refusal, and expects that to be true.
fn judged(rings: [List<Point>]) -> Text {
  _ = Solid.with_holes(rings.flatten(), rings.map(ring => ring.size)) catch e {
    expect not model.is_solid(rings)
    match e {
      NotSimple(fault) => {
        expect model.has_fault(rings, fault)
        return "not simple"
      }
      BadHole(fault) => {
        expect model.has_bad_hole(rings, fault)
        return fault.name
      }
    }
  }

  expect model.is_solid(rings)
  "accepted"
}

test "rings that are thrown together are judged rightly" {
  var rng = random.new(13), verdicts = Set<Text>()
  for _ in 0..20_000 {
    var rings = drawn.scattered_rings(edit rng, 2 + rng.below(4))
    if rng.below(4) == 0 { rng.shuffle(edit rings) }
    if rng.below(20) == 0 { rings[rng.below(rings.size)].truncate(rng.below(3)) }
    verdicts.add(judged(rings))
  }

  expect verdicts.size == 5
}

// The holes of a solid often sit in each other's bays, which is outside them.
test "a solid is judged rightly, whichever of its rings is called the outline" {
  var rng = random.new(14)
  for _ in 0..200 {
    var rings = drawn.random_solid(edit rng, 1 + rng.below(4), 30, 20)
    expect judged(rings) == "accepted"
    expect judged([square.map(p => Point { x: 9 * p.x - 40, y: 9 * p.y - 40 })] + rings)
      == "inside_another"
    rings.swap(0, 1)
    expect judged(rings) == "not_inside_outline"
  }
}
