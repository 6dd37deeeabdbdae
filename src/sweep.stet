// Sweeps a line across some rings from left to right, as Shamos and Hoey do. That finds out whether
// they're simple and apart, and which sides lie straight below and above each corner.
//
// Corners with the same x are met from the bottom up, as if the line leaned a little, so vertical
// sides need no case of their own.

import ./geometry { Point, are_distinct, lies_between, segments_cross, separates, turn }
import ./rings { Rings, corner_after }
import ./sweep_line { BlockSize, SweepLine }

// Why a ring isn't a simple polygon, or isn't apart from another. Side i runs from corner i to the
// next corner of its own ring.
pub type NotSimple =
  | too_few_corners            // In the outline.
  | repeated_corner(Int, Int)  // Two corners, the lower index first.
  | corner_on_side(Int, Int)   // A corner, and the side that it touches.
  | crossing_sides(Int, Int)   // Two sides, the lower index first.

pub NotSimple is Shown {
  fn text(self) -> LogLine {
    match self {
      :too_few_corners => "a polygon needs at least 3 corners"
      :repeated_corner(a, b) => "corners {a} and {b} are in the same place"
      :corner_on_side(corner, side) => "corner {corner} lies on the side after corner {side}"
      :crossing_sides(a, b) => "the sides after corners {a} and {b} cross"
    }
  }
}

// The rings have these sizes, the outline's first.
pub spec fn has_fault(points: [Point], sizes: [Int], fault: NotSimple) -> Bool {
  size = points.size
  match fault {
    :too_few_corners => sizes.size > 0 and sizes[0] < 3
    :repeated_corner(a, b) => 0 <= a < b < size and points[a] == points[b]
    :corner_on_side(corner, side) => 0 <= corner < size
      and ends_of(points, sizes, side) is some((from, to))
      and lies_between(from, points[corner], to)
    :crossing_sides(a, b) => a < b
      and ends_of(points, sizes, a) is some((a_from, a_to))
      and ends_of(points, sizes, b) is some((b_from, b_to))
      and separates(a_from, a_to, b_from, b_to)
      and separates(b_from, b_to, a_from, a_to)
  }
}

spec fn ends_of(points: [Point], sizes: [Int], side: Int) -> (Point, Point)? {
  (try points.get(side), try points.get(corner_after(sizes, side)))
}

// A corner, with the nearest sides below and above it that aren't its own.
pub data Stop { corner: Int, below: Int?, above: Int? }

pub spec fn Stop.is_within(self, size: Int) -> Bool {
  0 <= @corner < size and 0 <= (@below else 0) < size and 0 <= (@above else 0) < size
}

type Side { index: Int, left: Point, right: Point }

spec fn Side.is_of(self, points: [Point], rings: Rings) -> Bool {
  ends = ends_of(points, rings.sizes, @index)
  ends == (@left, @right) or ends == (@right, @left)
}

// Returns a stop for each corner, from left to right. The block size only affects the speed.
pub fn sweep(points: [Point], rings: Rings, block_size: BlockSize = 128) -> List<Stop>
    fails NotSimple {
  proved require rings.sizes.sum() == points.size
  claim if fails fault { has_fault(points, rings.sizes, fault) }
  claim if succeeds {
    result.size == points.size >= rings.sizes[0] >= 3 and are_distinct(points)
  }

  claim if succeeds {
    every stop in result { stop.is_within(points.size) }
  }

  claim never panics
  claim terminates

  if rings.sizes[0] < 3 { fail :too_few_corners }

  order = left_to_right(points)
  var line = SweepLine<Side>.new(block_size), stops = List<Stop>()
  for corner in order { stops.push(pass_corner(edit line, points, rings, corner)) }

  stops
}

fn left_to_right(points: [Point]) -> List<Int> fails NotSimple {
  claim if fails fault {
    every sizes: [Int] { has_fault(points, sizes, fault) }
  }

  claim if succeeds {
    result.size == points.size
      and (every corner in result { 0 <= corner < points.size })
      and every i in 1..result.size { points[result[i - 1]] < points[result[i]] }
  }

  claim if succeeds { are_distinct(points) }

  order = List.filled_by(points.size, corner => corner).sorted_by(corner => points[corner])
  for i in 1..order.size {
    if points[order[i - 1]] == points[order[i]] { fail :repeated_corner(order[i - 1], order[i]) }
  }

  prove every j in 0..order.size {
    every i in 0..j { points[order[i]] < points[order[j]] }
  }

  order
}

// Moves the line past a corner. The line holds the sides that it crosses, from the bottom up.
fn pass_corner(edit line: SweepLine<Side>, points: [Point], rings: Rings, corner: Int) -> Stop
    fails NotSimple {
  proved require 0 <= corner < points.size and rings.sizes.sum() == points.size
  proved require every side: Side {
    if line.holds(side) { side.is_of(points, rings) and side.left < points[corner] }
  }

  claim if fails fault { has_fault(points, rings.sizes, fault) }
  claim if succeeds { result.is_within(points.size) }
  claim every side: Side {
    if line.holds(side) { side.is_of(points, rings) and side.left <= points[corner] }
  }

  point = points[corner]
  line.seek(side => turn(side.left, side.right, point) > 0)
  while line.above() is some(side) and turn(side.left, side.right, point) == 0 {
    decreases line.count()
    invariant every other: Side {
      if line.holds(other) { other.is_of(points, rings) and other.left < point }
    }

    if point < side.right { fail :corner_on_side(corner, side.index) }
    line.remove_above()
  }

  // The first two sides to cross are neighbors on the line before they do, so it's enough to test
  // each pair that becomes neighbors.
  below = line.below()
  above = line.above()
  var upper = above
  for side in starting_sides(points, rings, corner) {
    invariant if upper is some(other) { other.is_of(points, rings) }
    invariant every other: Side {
      if line.holds(other) { other.is_of(points, rings) and other.left <= point }
    }

    refuse_crossing(points, rings, side, upper)
    line.insert_above(side)
    upper = side
  }

  refuse_crossing(points, rings, below, upper)
  Stop { corner, below: below?.index, above: above?.index }
}

// Returns the sides whose left end is this corner, from the top down.
fn starting_sides(points: [Point], rings: Rings, corner: Int) -> List<Side> {
  require 0 <= corner < points.size
  proved require rings.sizes.sum() == points.size
  claim every side in result { side.is_of(points, rings) and side.left == points[corner] }

  left = points[corner]
  previous = rings.previous(corner)
  next = rings.next(corner)
  var sides = [
    Side { index: previous, left, right: points[previous] },
    Side { index: corner, left, right: points[next] },
  ].filter(side => left < side.right)

  if sides is [first, second] and turn(left, first.right, second.right) > 0 { sides.reverse() }
  sides
}

// The points and rings are only for the claims.
fn refuse_crossing(_points: [Point], _rings: Rings, lower: Side?, upper: Side?) fails NotSimple {
  proved require if lower is some(side) { side.is_of(_points, _rings) }
  proved require if upper is some(side) { side.is_of(_points, _rings) }
  claim if fails fault { has_fault(_points, _rings.sizes, fault) }

  if lower is some(a) and upper is some(b) and segments_cross(a.left, a.right, b.left, b.right) {
    fail :crossing_sides(min(a.index, b.index), max(a.index, b.index))
  }
}
