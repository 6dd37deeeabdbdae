// Finds the fewest pieces of a small solid by trying every split. It knows nothing of ties or
// spans.

import /src/geometry { Point }
import /src/partition { Partition }
import ./model { cross, sides_of }

type Side = (Int, Int)

// A solid's corners and sides, and every piece that fits in it.
pub type Puzzle { points: List<Point>, edge: List<Side>, pieces: List<List<Int>> }

pub fn Puzzle.new(rings: [List<Point>], limit: Int) -> Puzzle {
  points = rings.flatten()
  winding = model.area(rings[0]).sign()
  edge = model.edge_of(rings)
  corners = List.filled_by(points.size, i => i)
  steps = corners.map(a => corners.filter(b => edge.has((a, b)) or model.is_cut(rings, a, b)))

  var pieces = List<List<Int>>(), paths = corners.map(corner => List.filled(1, corner))
  while paths.pop() is some(path) {
    sides = sides_of(path)
    depths =
      corners.map(c => sides.map(((a, b)) => cross(points[a], points[b], points[c]) * winding))
    if path.any(c => depths[c].any(depth => depth < 0)) { continue }
    if depths.any(behind => behind.all(depth => depth > 0)) { continue }

    for next in steps[path[path.size - 1]] {
      if next == path[0] and model.area(path.map(i => points[i])) != 0 { pieces.push(path) }
      if next > path[0] and not path.has(next) and path.size < limit { paths.push(path + [next]) }
    }
  }

  Puzzle { points, edge, pieces }
}

// The fewest pieces of any split that keeps these cuts.
pub fn Puzzle.fewest_pieces(self, kept: [Side] = []) -> Int {
  var known = Map<List<Side>, Int>()
  @fewest_within((@edge + kept + kept.map(((a, b)) => (b, a))).sorted(), edit known)
}

// The open sides go round what's left to cover. Some piece has to run along the first.
fn Puzzle.fewest_within(self, open: List<Side>, edit known: Map<List<Side>, Int>) -> Int {
  first = open.first() else return 0
  if known.get(open) is some(count) { return count }

  var counts = List<Int>()
  for piece in @pieces {
    if not (piece.has(first.0) and piece.has(first.1)) { continue }
    sides = sides_of(piece)
    if not sides.has(first) or open.any(side => @runs_through(side, piece, sides)) { continue }

    left = open.filter(side => not sides.has(side))
    opened = sides.filter(side => not open.has(side)).map(((a, b)) => (b, a))
    counts.push(1 + @fewest_within((left + opened).sorted(), edit known))
  }

  fewest = counts.min() else panic("a triangle stands on every open side")
  known[open] = fewest
  fewest
}

fn Puzzle.runs_through(self, side: Side, piece: [Int], sides: [Side]) -> Bool {
  (a, b) = side
  if piece.has(a) and piece.has(b) { return not sides.has((a, b)) and not sides.has((b, a)) }
  sides.any(((c, d)) => {
    not [a, b].has(c)
      and not [a, b].has(d)
      and model.segments_meet(@points[a], @points[b], @points[c], @points[d])
  })
}

// Whether some of the answer's cuts, one for each hole, tie every hole to the outline, and no split
// that keeps those has fewer pieces.
pub fn is_best_for_some_ties(rings: [List<Point>], limit: Int, answer: Partition) -> Bool {
  puzzle = Puzzle(rings, limit)
  ring_of = List.filled_by(rings.size, ring => List.filled(rings[ring].size, ring)).flatten()
  var choices: List<List<Side>> = [[]], tried = Set<List<Side>>()
  while choices.pop() is some(ties) {
    if ties.size == rings.size - 1 and puzzle.fewest_pieces(ties) == answer.pieces.size {
      return true
    }

    tied = [0] + ties.flat_map(((a, b)) => [ring_of[a], ring_of[b]])
    for cut in answer.cuts {
      if tied.has(ring_of[cut.from]) == tied.has(ring_of[cut.to]) { continue }
      more = (ties + [(cut.from, cut.to)]).sorted()
      if tried.add(more) { choices.push(more) }
    }
  }

  false
}
