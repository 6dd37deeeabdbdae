// Sweeps a line across an outline from left to right, as Shamos and Hoey do. That finds out whether
// the outline is simple, and which sides lie straight below and above each corner.
//
// Corners with the same x are met from the bottom up, as if the line leaned a little, so vertical
// sides need no case of their own.

import ./geometry { Point, are_distinct, lies_between, segments_cross, separates, turn }
import ./sweep_line { BlockSize, SweepLine }

// Why an outline isn't a simple polygon. Side i runs from corner i to the next corner.
pub type NotSimple =
  | too_few_corners
  | repeated_corner(Int, Int)  // Two corners, the lower index first.
  | corner_on_side(Int, Int)   // A corner, and the side that it touches.
  | crossing_sides(Int, Int)   // Two sides, the lower index first.

pub NotSimple is Shown {
  fn text(self) -> LogLine {
    match self {
      :too_few_corners => "a polygon needs at least 3 corners"
      :repeated_corner(a, b) => "corners {a} and {b} are in the same place"
      :corner_on_side(corner, side) => "corner {corner} lies on the side after corner {side}"
      :crossing_sides(a, b) => "the sides after corners {a} and {b} cross"
    }
  }
}

pub spec fn has_fault(points: [Point], fault: NotSimple) -> Bool {
  size = points.size
  match fault {
    :too_few_corners => size < 3
    :repeated_corner(a, b) => 0 <= a < b < size and points[a] == points[b]
    :corner_on_side(corner, side) => 0 <= corner < size
      and 0 <= side < size
      and lies_between(points[side], points[corner], points[(side + 1) % size])
    :crossing_sides(a, b) => 0 <= a < b < size
      and separates(points[a], points[a + 1], points[b], points[(b + 1) % size])
      and separates(points[b], points[(b + 1) % size], points[a], points[a + 1])
  }
}

// A corner, with the nearest sides below and above it that aren't its own.
pub data Stop { corner: Int, below: Int?, above: Int? }

pub spec fn Stop.is_within(self, size: Int) -> Bool {
  0 <= @corner < size and 0 <= (@below else 0) < size and 0 <= (@above else 0) < size
}

type Side { index: Int, left: Point, right: Point }

spec fn Side.is_of(self, points: [Point]) -> Bool {
  if not (0 <= @index < points.size) { return false }
  ends = (points[@index], points[(@index + 1) % points.size])
  ends == (@left, @right) or ends == (@right, @left)
}

// Returns a stop for each corner, from left to right. The block size only affects the speed.
pub fn sweep(points: [Point], block_size: BlockSize = 128) -> List<Stop> fails NotSimple {
  claim if fails fault { has_fault(points, fault) }
  claim if succeeds { result.size == points.size >= 3 and are_distinct(points) }
  claim if succeeds {
    every stop in result { stop.is_within(points.size) }
  }

  claim never panics
  claim terminates

  if points.size < 3 { fail :too_few_corners }

  order = left_to_right(points)
  var line = SweepLine<Side>.new(block_size), stops = List<Stop>()
  for corner in order { stops.push(pass_corner(edit line, points, corner)) }

  stops
}

fn left_to_right(points: [Point]) -> List<Int> fails NotSimple {
  claim if fails fault { has_fault(points, fault) }
  claim if succeeds {
    result.size == points.size
      and (every corner in result { 0 <= corner < points.size })
      and every i in 1..result.size { points[result[i - 1]] < points[result[i]] }
  }

  claim if succeeds { are_distinct(points) }

  order = List.filled_by(points.size, corner => corner).sorted_by(corner => points[corner])
  for i in 1..order.size {
    if points[order[i - 1]] == points[order[i]] { fail :repeated_corner(order[i - 1], order[i]) }
  }

  prove every j in 0..order.size {
    every i in 0..j { points[order[i]] < points[order[j]] }
  }

  order
}

// Moves the line past a corner. The line holds the sides that it crosses, from the bottom up.
fn pass_corner(edit line: SweepLine<Side>, points: [Point], corner: Int) -> Stop fails NotSimple {
  proved require 0 <= corner < points.size
  proved require every side: Side {
    if line.holds(side) { side.is_of(points) and side.left < points[corner] }
  }

  claim if fails fault { has_fault(points, fault) }
  claim if succeeds { result.is_within(points.size) }
  claim every side: Side {
    if line.holds(side) { side.is_of(points) and side.left <= points[corner] }
  }

  point = points[corner]
  line.seek(side => turn(side.left, side.right, point) > 0)
  while line.above() is some(side) and turn(side.left, side.right, point) == 0 {
    decreases line.count()
    invariant every other: Side {
      if line.holds(other) { other.is_of(points) and other.left < point }
    }

    if point < side.right { fail :corner_on_side(corner, side.index) }
    line.remove_above()
  }

  // The first two sides to cross are neighbors on the line before they do, so it's enough to test
  // each pair that becomes neighbors.
  below = line.below()
  above = line.above()
  var upper = above
  for side in starting_sides(points, corner) {
    invariant if upper is some(other) { other.is_of(points) }
    invariant every other: Side {
      if line.holds(other) { other.is_of(points) and other.left <= point }
    }

    refuse_crossing(points, side, upper)
    line.insert_above(side)
    upper = side
  }

  refuse_crossing(points, below, upper)
  Stop { corner, below: below?.index, above: above?.index }
}

// Returns the sides whose left end is this corner, from the top down.
fn starting_sides(points: [Point], corner: Int) -> List<Side> {
  require 0 <= corner < points.size
  claim every side in result { side.is_of(points) and side.left == points[corner] }

  left = points[corner]
  previous = (corner - 1).floor_mod(points.size)
  next = (corner + 1) % points.size
  var sides = [
    Side { index: previous, left, right: points[previous] },
    Side { index: corner, left, right: points[next] },
  ].filter(side => left < side.right)

  if sides is [first, second] and turn(left, first.right, second.right) > 0 { sides.reverse() }
  sides
}

// The points are only for the claims.
fn refuse_crossing(_points: [Point], lower: Side?, upper: Side?) fails NotSimple {
  proved require if lower is some(side) { side.is_of(_points) }
  proved require if upper is some(side) { side.is_of(_points) }
  claim if fails fault { has_fault(_points, fault) }

  if lower is some(a) and upper is some(b) and segments_cross(a.left, a.right, b.left, b.right) {
    fail :crossing_sides(min(a.index, b.index), max(a.index, b.index))
  }
}
