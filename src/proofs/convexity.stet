// Why a few turns are enough to tell that a piece is still convex once it has grown.

part of outline

pub proof fn bend_is_symmetric(outline: Outline, a: Int, b: Int, c: Int) {
  about outline.bend(a, b, c)
  claim outline.bend(a, b, c) == outline.bend(b, c, a)
  claim outline.bend(a, b, c) == -outline.bend(b, a, c)
}

// Seen from the pivot, x is in the angle from a to b. So any line through the pivot that has both a
// and b on one side has x on that side too.
proof fn stays_in_angle(outline: Outline, pivot: Int, a: Int, x: Int, b: Int, line: Int) {
  require outline.bend(pivot, a, b) > 0
  require outline.bend(pivot, a, x) >= 0, outline.bend(pivot, x, b) >= 0

  spec of_a = outline.bend(pivot, a, line)
  spec of_b = outline.bend(pivot, b, line)
  spec of_x = outline.bend(pivot, x, line)
  claim if of_a >= 0 and of_b >= 0 { of_x >= 0 }
  claim if of_a <= 0 and of_b <= 0 { of_x <= 0 }

  pluecker(outline, pivot, a, x, b, line)
}

// The Grassmann-Plücker identity.
proof fn pluecker(outline: Outline, pivot: Int, a: Int, x: Int, b: Int, line: Int) {
  claim outline.bend(pivot, a, b) * outline.bend(pivot, x, line)
    == outline.bend(pivot, x, b) * outline.bend(pivot, a, line)
      + outline.bend(pivot, a, x) * outline.bend(pivot, b, line)
}

proof fn lines_meet_once(pivot: Point, a: Point, x: Point, b: Point) {
  require triangle_area(pivot, a, b) != 0
  require triangle_area(pivot, a, x) == 0, triangle_area(pivot, x, b) == 0
  claim x == pivot
}

// The line from the pivot through b has `left` on one side and `right` on the other. A line from
// the pivot through x doesn't part them, so it's another line.
proof fn is_off_the_line(outline: Outline, pivot: Int, b: Int, x: Int, left: Int, right: Int) {
  require outline.at(x) != outline.at(pivot)
  require outline.bend(pivot, b, left) > 0, outline.bend(pivot, b, right) < 0
  require (outline.bend(pivot, x, left) >= 0 and outline.bend(pivot, x, right) >= 0)
    or (outline.bend(pivot, x, left) <= 0 and outline.bend(pivot, x, right) <= 0)
  claim outline.bend(pivot, b, x) != 0

  if outline.bend(pivot, b, x) == 0 {
    pluecker(outline, pivot, b, x, left, right)
    prove outline.bend(pivot, x, left) == 0
    lines_meet_once(outline.at(pivot), outline.at(b), outline.at(x), outline.at(left))
  }
}

// No two of the path's corners make a dent with the apex.
pub spec fn Outline.faces(self, path: [Int], apex: Int) -> Bool {
  every j in 0..path.size {
    every i in 0..j { @bend(path[i], path[j], apex) >= 0 }
  }
}

// Only the path's ends are on the line that joins them.
pub spec fn Outline.bulges(self, path: [Int]) -> Bool {
  every i in 1..path.size - 1 { @bend(path[0], path[i], path[path.size - 1]) > 0 }
}

// A triangle stands on the side that closes a convex ring, and makes no dent at either end of it.
pub proof fn faces_an_apex(outline: Outline, ring: [Int], apex: Int) {
  require outline.is_convex(ring), outline.has_no_repeat(ring)

  spec last = ring.size - 1

  require outline.bend(ring[0], ring[last], apex) > 0
  require outline.bend(apex, ring[0], ring[1]) >= 0
  require outline.bend(ring[last - 1], ring[last], apex) >= 0

  claim outline.faces(ring, apex) and outline.bulges(ring)

  start = ring[0]
  end = ring[last]
  peak = peak_of(outline, ring)
  prove outline.never_turns_back(ring)
  prove outline.bend(start, ring[1], end) > 0 by {
    is_off_the_line(outline, start, end, ring[1], apex, ring[peak])
  }

  prove outline.bend(start, ring[last - 1], end) > 0 by {
    is_off_the_line(outline, end, start, ring[last - 1], ring[peak], apex)
  }

  prove every i in 1..last { outline.bend(start, ring[i], apex) >= 0 } by {
    stays_in_angle(outline, start, ring[1], ring[i], end, apex)
  }

  prove every i in 1..last { outline.bend(ring[i], end, apex) >= 0 } by {
    stays_in_angle(outline, end, start, ring[i], ring[last - 1], apex)
  }

  prove every i in 1..last { outline.bend(start, ring[i], end) > 0 } by {
    // Corners before the peak are seen from the start, and those after it from the end.
    if i < peak {
      is_off_the_line(outline, start, end, ring[i], apex, ring[peak])
    }

    if i > peak {
      is_off_the_line(outline, end, start, ring[i], ring[peak], apex)
    }
  }

  prove every j in 1..last {
    every i in 1..j { outline.bend(ring[i], ring[j], apex) >= 0 }
  } by {
    stays_in_angle(outline, ring[j], end, apex, start, ring[i])
  }
}

// The position of a corner that shows that a convex ring isn't flat.
spec fn peak_of(outline: Outline, ring: [Int]) -> Int {
  opaque

  require outline.is_convex(ring) or outline.is_convex_in_any_order(ring)
  claim 0 < result < ring.size - 1 and outline.bend(ring[0], ring[result], ring[ring.size - 1]) > 0

  ring.find_where(corner => outline.bend(ring[0], corner, ring[ring.size - 1]) > 0) else 0
}

// The path goes one way along a line, so each stretch of it has the same corners on its left.
pub spec fn Outline.is_straight(self, path: [Int]) -> Bool {
  opaque

  claim if result { path.size >= 2 and rises(path, @points.size) }

  path.size >= 2 and rises(path, @points.size) and every x in 0..@points.size {
    every j in 0..path.size {
      every i in 0..j {
        same_sign(@bend(path[i], path[j], x), @bend(path[0], path[path.size - 1], x))
      }
    }
  }
}

spec fn same_sign(a: Int, b: Int) -> Bool { (a > 0) == (b > 0) and (a < 0) == (b < 0) }

// The area that a point makes with p and q changes evenly as the point moves from a through b to c.
proof fn area_between(a: Point, b: Point, c: Point, p: Point, q: Point) {
  require lies_between(a, b, c)
  claim same_sign(
    triangle_area(p, q, b) - triangle_area(p, q, a),
    triangle_area(p, q, c) - triangle_area(p, q, b),
  )

  first = triangle_area(p, q, b) - triangle_area(p, q, a)
  second = triangle_area(p, q, c) - triangle_area(p, q, b)
  prove first * (c.x - b.x) - second * (b.x - a.x) == triangle_area(a, b, c) * (p.x - q.x)
  prove first * (c.y - b.y) - second * (b.y - a.y) == triangle_area(a, b, c) * (p.y - q.y)
}

proof fn bend_between(outline: Outline, a: Int, b: Int, c: Int, p: Int, q: Int) {
  require lies_between(outline.at(a), outline.at(b), outline.at(c))
  claim same_sign(
    outline.bend(p, q, b) - outline.bend(p, q, a),
    outline.bend(p, q, c) - outline.bend(p, q, b),
  )

  area_between(outline.at(a), outline.at(b), outline.at(c), outline.at(p), outline.at(q))
}

pub proof fn stays_on_the_line(outline: Outline, path: [Int], corner: Int) {
  require outline.is_straight(path), path[path.size - 1] < corner < outline.points.size
  require lies_between(outline.at(path[0]), outline.at(path[path.size - 1]), outline.at(corner))
  claim outline.is_straight(path + [corner])

  start = path[0]
  end = path[path.size - 1]
  prove every x in 0..outline.points.size {
    every i in 0..path.size {
      same_sign(outline.bend(path[i], corner, x), outline.bend(start, corner, x))
    }
  } by {
    bend_between(outline, start, end, corner, end, x)
    quadrilateral(outline, path[i], end, corner, x)
    quadrilateral(outline, start, end, corner, x)
  }

  prove every x in 0..outline.points.size {
    same_sign(outline.bend(start, end, x), outline.bend(start, corner, x))
  } by {
    bend_between(outline, start, end, corner, start, x)
  }
}

// Either diagonal gives a quadrilateral the same area.
proof fn quadrilateral(outline: Outline, a: Int, b: Int, c: Int, d: Int) {
  claim outline.bend(a, b, c) + outline.bend(a, c, d)
    == outline.bend(a, b, d) + outline.bend(b, c, d)
}

pub proof fn leaves_the_line(outline: Outline, path: [Int], corner: Int) {
  require outline.is_straight(path), path[path.size - 1] < corner < outline.points.size
  require outline.bend(path[0], path[path.size - 1], corner) > 0
  claim outline.is_convex(path + [corner]) and outline.has_no_repeat(path + [corner])
}

pub proof fn heads_home(outline: Outline, ring: [Int], corner: Int) {
  require outline.is_convex(ring), ring[ring.size - 1] < corner < outline.points.size
  require lies_between(outline.at(ring[ring.size - 1]), outline.at(corner), outline.at(ring[0]))
  claim outline.is_convex(ring + [corner])
  claim if outline.has_no_repeat(ring) { outline.has_no_repeat(ring + [corner]) }

  start = ring[0]
  end = ring[ring.size - 1]
  peak = peak_of(outline, ring)
  prove every j in 0..ring.size {
    every i in 0..j { outline.bend(ring[i], ring[j], corner) >= 0 }
  } by {
    bend_between(outline, end, corner, start, ring[i], ring[j])
  }

  bend_between(outline, end, corner, start, start, ring[peak])
  bend_between(outline, end, corner, start, end, ring[peak])
  prove every i in 0..ring.size { outline.at(ring[i]) != outline.at(corner) } by {
    prove outline.never_turns_back(ring)
  }
}

pub proof fn takes_a_corner(outline: Outline, path: [Int], corner: Int, peak: Int) {
  require 0 < peak < path.size, path[path.size - 1] < corner < outline.points.size
  require rises(path, outline.points.size), outline.never_turns_back(path)
  require outline.faces(path, corner), outline.bend(path[0], path[peak], corner) > 0
  claim outline.is_convex(path + [corner])
  claim if peak == path.size - 1 and outline.has_no_repeat(path) {
    outline.has_no_repeat(path + [corner])
  }
}

// The area of a convex ring has the sign of the way that the polygon runs.
pub proof fn has_area(outline: Outline, ring: [Int]) {
  require outline.is_convex(ring) or outline.is_convex_in_any_order(ring)
  claim outline.area_of(ring) > 0

  holds_a_triangle(outline, ring, peak_of(outline, ring), ring.size - 1)
}

pub spec fn Outline.area_of(self, ring: [Int]) -> Int {
  if @is_counterclockwise { ring_area(@points, ring) } else { -ring_area(@points, ring) }
}

proof fn holds_a_triangle(outline: Outline, ring: [Int], peak: Int, last: Int) {
  require every corner in ring { 0 <= corner < outline.points.size }
  require outline.never_turns_back(ring), 0 <= peak <= last < ring.size
  decreases last
  claim outline.area_of(ring[..last + 1]) >= outline.bend(ring[0], ring[peak], ring[last])

  if last > 0 {
    holds_a_triangle(outline, ring, min(peak, last - 1), last - 1)
    quadrilateral(outline, ring[0], ring[peak], ring[last - 1], ring[last])
  }
}

// A triangle has a cap on two of its sides. If it could take in either one, and they make no dent
// where they meet, it can take in both.
pub proof fn joins_two_caps(outline: Outline, lower: [Int], upper: [Int]) {
  require lower.size >= 2, rises(lower, outline.points.size), outline.never_turns_back(lower)
  require upper.size >= 2, rises(upper, outline.points.size), outline.never_turns_back(upper)

  spec low = lower[0]
  spec middle = upper[0]
  spec high = upper[upper.size - 1]

  require lower[lower.size - 1] == middle, outline.bend(low, middle, high) > 0
  require outline.faces(lower, high), outline.bulges(lower)
  require outline.faces(upper, low), outline.bulges(upper)
  require lower.size == 2 or outline.bend(lower[lower.size - 2], middle, upper[1]) >= 0

  claim outline.is_convex(lower + upper[1..])

  before = lower[lower.size - 2]
  prove every i in 1..lower.size - 1 {
    every j in 1..upper.size - 1 {
      outline.bend(lower[i], middle, upper[j]) >= 0
        and outline.bend(low, lower[i], upper[j]) >= 0
        and outline.bend(lower[i], upper[j], high) >= 0
    }
  } by {
    stays_in_angle(outline, middle, upper[1], upper[j], high, before)
    stays_in_angle(outline, middle, low, lower[i], before, upper[j])
    stays_in_angle(outline, low, middle, upper[j], high, lower[i])
    stays_in_angle(outline, high, low, lower[i], middle, upper[j])
  }

  prove every k in 1..upper.size - 1 {
    every j in 1..lower.size - 1 {
      every i in 0..j { outline.bend(lower[i], lower[j], upper[k]) >= 0 }
    }
  } by {
    stays_in_angle(outline, lower[j], middle, upper[k], low, lower[i])
  }

  prove every i in 1..lower.size - 1 {
    every k in 1..upper.size {
      every j in 1..k { outline.bend(lower[i], upper[j], upper[k]) >= 0 }
    }
  } by {
    stays_in_angle(outline, upper[j], high, lower[i], middle, upper[k])
  }
}

pub proof fn has_no_dents(outline: Outline) {
  spec whole = range_list(0, outline.points.size)

  require outline.is_convex(whole)

  claim every c in 0..outline.points.size {
    every b in 0..c {
      every a in 0..b { outline.bend(a, b, c) >= 0 }
    }
  }
}

// Whether a ring is convex depends only on where its corners are. The other ring has its corners in
// the same places, though they may have other numbers or belong to another outline.
pub proof fn is_convex_elsewhere(here: Outline, ring: [Int], there: Outline, other: [Int]) {
  require here.is_counterclockwise == there.is_counterclockwise, ring.size == other.size
  require every i, corner in other {
    0 <= corner < there.points.size and there.at(corner) == here.at(ring[i])
  }

  claim if here.is_convex(ring) and rises(other, there.points.size) { there.is_convex(other) }
  claim if here.is_convex_in_any_order(ring)
      or (here.is_convex(ring) and here.has_no_repeat(ring)) {
    there.is_convex_in_any_order(other)
  }

  prove every k in 0..ring.size {
    every j in 0..k {
      every i in 0..j {
        there.bend(other[i], other[j], other[k]) == here.bend(ring[i], ring[j], ring[k])
      }
    }
  }

  if here.is_convex(ring) or here.is_convex_in_any_order(ring) {
    peak = peak_of(here, ring)
    prove there.bend(other[0], other[peak], other[other.size - 1]) > 0
    prove there.never_turns_back(other)
  }
}
