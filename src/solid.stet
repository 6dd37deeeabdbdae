// A simple polygon less its holes, which are known to be simple, inside it and apart.

part proofs/edge

import ./area { ring_area, solid_area, swept, wedge }
import ./geometry { Point, are_distinct }
import ./polygon { Polygon }
import ./rings { Rings }
import ./sweep { NotSimple, Stop }

// Why a ring can't be a hole. Holes are numbered from 0.
pub type BadHole =
  | too_few_corners(Int)
  | not_inside_outline(Int)
  | inside_another(Int, Int)  // The inner hole first.

pub BadHole is Shown {
  fn text(self) -> LogLine {
    match self {
      :too_few_corners(hole) => "hole {hole} has fewer than 3 corners"
      :not_inside_outline(hole) => "hole {hole} isn't inside the outline"
      :inside_another(inner, outer) => "hole {inner} lies inside hole {outer}"
    }
  }
}

pub type Solid {
  // The corners of all the rings, and the way that the outline runs.
  pub readonly polygon: Polygon,
  pub readonly rings: Rings,
  pub readonly stops: List<Stop>,

  // For each ring, whether the solid is on its left.
  is_on_left: List<Bool>,
}
  claim are_distinct(@polygon.points)
  claim every stop in @stops { stop.is_within(@polygon.points.size) }
  claim @rings.sizes.sum() == @polygon.points.size and every size in @rings.sizes { size >= 3 }
  claim 3 <= @rings.sizes[0] <= @polygon.points.size
  claim @polygon.is_counterclockwise
    == (ring_area(@polygon.points, range_list(0, @rings.sizes[0])) > 0)
  claim @is_on_left.size == @rings.sizes.size and @is_on_left[0] == @polygon.is_counterclockwise
  claim every ring, is_left in @is_on_left {
    is_left == ((numbered_ring_area(@polygon.points, @rings, ring) > 0) == (ring == 0))
  }

// What's proved of a refusal, which says nothing of where a hole lies. The rings have these sizes,
// the outline's first.
pub spec fn names_real_holes(sizes: [Int], fault: BadHole) -> Bool {
  holes = sizes.size - 1
  match fault {
    :too_few_corners(hole) => 0 <= hole < holes and sizes[hole + 1] < 3
    :not_inside_outline(hole) => 0 <= hole < holes
    :inside_another(inner, outer) => 0 <= inner < holes and 0 <= outer < holes
  }
}

pub fn Solid.new(points: [Point]) -> Solid fails NotSimple {
  claim if succeeds {
    result.polygon.points == points and result.rings.sizes == [points.size]
  }

  claim if fails fault { sweep.has_fault(points, [points.size], fault) }

  // There's no hole that could be at fault.
  Solid.with_holes(points, [points.size]) catch BadHole(_) { never }
}

// The points are those of rings of these sizes, the outline's first.
pub fn Solid.with_holes(points: [Point], sizes: [Int]) -> Solid fails NotSimple | BadHole {
  proved require sizes.size > 0 and sizes.sum() == points.size and every size in sizes { size >= 0 }
  claim if succeeds {
    result.polygon.points == points and result.rings.sizes == sizes
  }

  claim if fails NotSimple(fault) { sweep.has_fault(points, sizes, fault) }
  claim if fails BadHole(fault) { names_real_holes(sizes, fault) }

  if sizes[1..].find_where(size => size < 3) is some(hole) { fail BadHole.too_few_corners(hole) }
  solid = of_rings(points, sizes)

  // The holes further left have passed, so the side below this one says what's around it.
  for tip in solid.tips() {
    hole = solid.rings.ring_of(tip.corner) - 1
    side = tip.below else fail BadHole.not_inside_outline(hole)
    if solid.is_floor(side) { continue }

    ring = solid.rings.ring_of(side)
    if ring == 0 { fail BadHole.not_inside_outline(hole) }
    fail BadHole.inside_another(hole, ring - 1)
  }

  solid
}

fn of_rings(points: [Point], sizes: [Int]) -> Solid fails NotSimple {
  proved require sizes.size > 0 and sizes.sum() == points.size and sizes[0] >= 0
  proved require every ring in 1..sizes.size { sizes[ring] >= 3 }
  claim if succeeds {
    result.polygon.points == points and result.rings.sizes == sizes
  }

  claim if fails fault { sweep.has_fault(points, sizes, fault) }

  rings = Rings(sizes)
  stops = sweep.sweep(points, rings)
  is_on_left = List.filled_by(sizes.size, ring => {
    area.is_counterclockwise(points, rings.starts[ring], rings.starts[ring + 1]) == (ring == 0)
  })

  Solid { polygon: Polygon(points, is_counterclockwise: is_on_left[0]), rings, stops, is_on_left }
}

pub fn Solid.hole_count(self) -> Int { @rings.sizes.size - 1 }

// Returns the stop at each hole's *tip*, which is its leftmost corner, from left to right.
pub fn Solid.tips(self) -> List<Stop> {
  claim every tip in result {
    tip.is_within(@polygon.points.size) and tip.corner >= @rings.sizes[0]
  }

  var is_met = List.filled(@rings.sizes.size, false), tips = List<Stop>()
  for stop in @stops {
    if tips.size == @hole_count() { break }
    ring = @rings.ring_of(stop.corner)
    if ring > 0 and not is_met[ring] { tips.push(stop) }
    is_met[ring] = true
  }

  tips
}

// Whether the solid is above this side.
pub fn Solid.is_floor(self, side: Int) -> Bool {
  require 0 <= side < @polygon.points.size

  points = @polygon.points
  (points[side] < points[@rings.next(side)]) == @is_on_left[@rings.ring_of(side)]
}

// The corner that a piece goes on to, if it follows the solid's edge from this one. So a hole is
// followed the other way round from the outline.
pub fn Solid.after(self, corner: Int) -> Int {
  require 0 <= corner < @polygon.points.size
  claim 0 <= result < @polygon.points.size

  if @runs_with_pieces(corner) { @rings.next(corner) } else { @rings.previous(corner) }
}

fn Solid.before(self, corner: Int) -> Int {
  require 0 <= corner < @polygon.points.size

  if @runs_with_pieces(corner) { @rings.previous(corner) } else { @rings.next(corner) }
}

fn Solid.runs_with_pieces(self, corner: Int) -> Bool {
  require 0 <= corner < @polygon.points.size

  @is_on_left[@rings.ring_of(corner)] == @polygon.is_counterclockwise
}

pub fn Solid.has_dent_at(self, corner: Int) -> Bool {
  require 0 <= corner < @polygon.points.size

  @polygon.is_dent(@before(corner), corner, @after(corner))
}
