// Slow, plain geometry to judge the package by. It shares none of the package's code, and is only
// for small coordinates. A solid is given as rings: its outline, and then any holes.

import /src/geometry { Point }
import /src/solid { BadHole }
import /src/sweep { NotSimple }

pub fn cross(a: Point, b: Point, c: Point) -> Int {
  (b.x - a.x) * (c.y - a.y) - (b.y - a.y) * (c.x - a.x)
}

// The segment includes its ends.
pub fn is_on_segment(p: Point, a: Point, b: Point) -> Bool {
  cross(a, b, p) == 0 and (a.x - p.x) * (b.x - p.x) + (a.y - p.y) * (b.y - p.y) <= 0
}

pub fn segments_meet(a: Point, b: Point, c: Point, d: Point) -> Bool {
  if is_on_segment(a, c, d) or is_on_segment(b, c, d) { return true }
  if is_on_segment(c, a, b) or is_on_segment(d, a, b) { return true }
  cross(a, b, c).sign() * cross(a, b, d).sign() < 0
    and cross(c, d, a).sign() * cross(c, d, b).sign() < 0
}

// Indexes wrap around.
pub fn corner(points: [Point], index: Int) -> Point { points[index % points.size] }

pub fn sides_meet(points: [Point], i: Int, j: Int) -> Bool {
  segments_meet(points[i], corner(points, i + 1), points[j], corner(points, j + 1))
}

// No side doubles back along the one before it, and no other two sides meet.
pub fn is_simple(points: [Point]) -> Bool {
  if points.size < 3 { return false }
  for i, a in points {
    b = corner(points, i + 1)
    c = corner(points, i + 2)
    if is_on_segment(c, a, b) or is_on_segment(a, b, c) { return false }
    for j in i + 2..points.size {
      if (j + 1) % points.size != i and sides_meet(points, i, j) { return false }
    }
  }

  true
}

// Whether the side that leaves a corner has just the direction of the side that arrives.
pub fn goes_straight_on(points: [Point], index: Int) -> Bool {
  (a, b, c) = (corner(points, index + points.size - 1), points[index], corner(points, index + 1))
  cross(a, b, c) == 0 and (b.x - a.x) * (c.x - b.x) + (b.y - a.y) * (c.y - b.y) > 0
}

// The sides of all the rings, by the numbers of their corners in one list.
pub fn sides_of_rings(rings: [List<Point>]) -> List<(Int, Int)> {
  var sides = List<(Int, Int)>()
  for ring in rings {
    start = sides.size
    sides.append(sides_of(List.filled_by(ring.size, i => start + i)))
  }

  sides
}

pub fn are_simple_and_apart(rings: [List<Point>]) -> Bool {
  for i, ring in rings {
    if not is_simple(ring) or rings[..i].any(other => rings_meet(ring, other)) { return false }
  }

  true
}

fn rings_meet(a: [Point], b: [Point]) -> Bool {
  any i in 0..a.size {
    any j in 0..b.size {
      segments_meet(a[i], corner(a, i + 1), b[j], corner(b, j + 1))
    }
  }
}

// Whether the first ring is an outline, and the others are holes in it.
pub fn is_solid(rings: [List<Point>]) -> Bool {
  are_simple_and_apart(rings) and every i in 1..rings.size {
    every j in 0..rings.size { i == j or is_inside(rings[j], rings[i][0]) == (j == 0) }
  }
}

pub fn has_fault(rings: [List<Point>], fault: NotSimple) -> Bool {
  points = rings.flatten()
  sides = sides_of_rings(rings)
  match fault {
    :too_few_corners => rings[0].size < 3
    :repeated_corner(a, b) => a < b and points[a] == points[b]
    :corner_on_side(touching, side) => touching != side
      and touching != sides[side].1
      and is_on_segment(points[touching], points[side], points[sides[side].1])
    :crossing_sides(a, b) => a < b
      and sides[a].1 != b
      and sides[b].1 != a
      and segments_meet(points[a], points[sides[a].1], points[b], points[sides[b].1])
  }
}

pub fn has_bad_hole(rings: [List<Point>], fault: BadHole) -> Bool {
  holes = rings[1..]
  match fault {
    :too_few_corners(hole) => holes[hole].size < 3
    :not_inside_outline(hole) => holes[hole].all(p => not is_inside(rings[0], p))
    :inside_another(inner, outer) =>
      inner != outer and holes[inner].all(p => is_inside(holes[outer], p))
  }
}

// Twice the signed area, added up as a fan of triangles.
pub fn area(points: [Point]) -> Int {
  var total = 0
  for i in 2..points.size { total += cross(points[0], points[i - 1], points[i]) }
  total
}

// Counts the sides that a ray to the right crosses. The point mustn't be on the outline.
pub fn is_inside(points: [Point], p: Point) -> Bool {
  var crossings = 0
  for i, a in points {
    b = corner(points, i + 1)
    if (a.y > p.y) != (b.y > p.y) and (cross(a, b, p) > 0) == (b.y > a.y) { crossings += 1 }
  }

  crossings % 2 == 1
}

// Whether a piece has some area, and no corner outside the line of any of its sides.
pub fn is_convex(points: [Point], piece: [Int]) -> Bool {
  winding = area(points).sign()
  area(piece.map(i => points[i])).sign() == winding and sides_of(piece).all(((a, b)) => {
    piece.all(c => cross(points[a], points[b], points[c]) * winding >= 0)
  })
}

pub fn sides_of(piece: [Int]) -> List<(Int, Int)> {
  List.filled_by(piece.size, i => (piece[i], piece[(i + 1) % piece.size]))
}

// Whether the segment between two corners runs through the solid, and touches nothing else.
pub fn is_cut(rings: [List<Point>], from: Int, to: Int) -> Bool {
  points = rings.flatten()
  (a, b) = (points[from], points[to])
  for (i, next) in sides_of_rings(rings) {
    p = points[i]
    shared_ends = [i, next].count(end => end == from or end == to)
    if shared_ends == 2 or (p != a and p != b and is_on_segment(p, a, b)) { return false }
    if shared_ends == 0 and segments_meet(a, b, p, points[next]) { return false }
  }

  middle = Point { x: a.x + b.x, y: a.y + b.y }
  from != to and every i, ring in rings {
    is_inside(ring.map(p => Point { x: 2 * p.x, y: 2 * p.y }), middle) == (i == 0)
  }
}

// The solid's sides, in the direction that pieces run along them.
pub fn edge_of(rings: [List<Point>]) -> List<(Int, Int)> {
  is_turned = rings.flat_map(ring => {
    List.filled(ring.size, ring != rings[0] and area(ring).sign() == area(rings[0]).sign())
  })

  sides_of_rings(rings).map(((a, b)) => if is_turned[a] { (b, a) } else { (a, b) })
}

// Tries every piece that could stand on each diagonal, with the best split of what's beyond it.
pub fn fewest_pieces(points: [Point], limit: Int) -> Int {
  rings = [copy points]
  var fewest = Map<(Int, Int), Int>()
  for low in reverse 0..points.size - 1 {
    fewest[(low, low + 1)] = 0
    for high in low + 2..points.size {
      if (low, high) == (0, points.size - 1) or is_cut(rings, low, high) {
        fewest[(low, high)] = fewest_with(points, limit, [low], high, fewest)
          else panic("a triangle stands on every diagonal")
      }
    }
  }

  fewest.get((0, points.size - 1)) else panic("the whole polygon is tried last")
}

// The fewest pieces, if one of them starts with `path` and ends at `high`.
fn fewest_with(
  points: [Point],
  limit: Int,
  path: [Int],
  high: Int,
  fewest: Map<(Int, Int), Int>,
) -> Int? {
  if path.size > limit { return none }
  if path is [.., a, b, c] and cross(points[a], points[b], points[c]) * area(points).sign() < 0 {
    return none
  }

  end = path[path.size - 1]
  if end == high {
    return if is_convex(points, path) { 1 } else { none }
  }

  var counts = List<Int>()
  for next in end + 1..=high {
    beyond = fewest.get((end, next)) else continue

    // allow(may-not-terminate): each call's path ends nearer to `high`.
    rest = fewest_with(points, limit, path + [next], high, fewest) else continue
    counts.push(beyond + rest)
  }

  counts.min()
}

// The same count in polynomial time, for hundreds of corners. A piece is a ring of sides and
// diagonals with no dent. Two unfinished ones are only compared if they have the same first side,
// last side and size, so this takes none of the thorough mode's shortcuts.
pub fn fewest_pieces_by_table(points: [Point], limit: Int?) -> Int {
  size = points.size
  winding = area(points).sign()
  reach = List.filled_by(size, from => corners_in_reach(points, from))
  var fewest = List.filled(size, List.filled(size, size))
  for low in reverse 0..size - 1 {
    fewest[low][low + 1] = 0
    for second in reach[low] {
      var paths_to = List.filled(size, Map<(Int, Int), Int>())
      paths_to[second][(low, 2)] = fewest[low][second]
      for end in second..size {
        for (before, corners), pieces in copy paths_to[end] {
          if cross(points[end], points[low], points[second]) * winding < 0 { continue }
          if cross(points[before], points[end], points[low]) * winding < 0 { continue }
          if end != second and reach[low].has(end) {
            fewest[low][end] = min(fewest[low][end], pieces + 1)
          }

          if limit == corners { continue }
          for next in reach[end] {
            if cross(points[before], points[end], points[next]) * winding < 0 { continue }
            counted = if limit is none { corners } else { corners + 1 }
            edit best = paths_to[next].get_or_insert((end, counted), size)
            best = min(best, pieces + fewest[end][next])
          }
        }
      }
    }
  }

  fewest[0][size - 1]
}

// The later corners that a side or a diagonal leads to.
fn corners_in_reach(points: [Point], from: Int) -> List<Int> {
  rings = [copy points]
  List.filled_by(points.size - from - 1, i => from + 1 + i).filter(to => {
    to == from + 1 or (to + 1) % points.size == from or is_cut(rings, from, to)
  })
}
