// The quick mode, after Hertel and Mehlhorn: cut the polygon into triangles, and then remove each
// cut that neither a dent nor the limit needs.

import ./arc
import ./geometry { are_distinct }
import ./outline { faces_an_apex, joins_two_caps, rises }
import ./plan { Base, are_apart, avoids, has_neighbors, is_plan }
import ./polygon { Polygon }
import ./solid { Solid }
import ./triangles { Triangle, triangulate }

// A piece that may yet grow across its base, which runs from low to high. If it has only those two
// corners, it's a side: one of the polygon's, or a cut that stays.
type OpenPiece {
  low: Int,
  after_low: Int,
  before_high: Int,
  high: Int,
  size: Int,
  corners: ProofOnly<List<Int>>,
}
  claim @size == @corners.size and 2 <= @size <= @high - @low + 1
  claim @corners[0] == @low and @corners[1] == @after_low
  claim @corners[@size - 2] == @before_high and @corners[@size - 1] == @high
  claim rises(@corners, @high + 1)

// The pieces that have been made so far, of the corners up to `end`.
type Merger { polygon: read Polygon, limit: Int, end: Int, open: List<OpenPiece>, kept: List<Base> }
  claim @limit >= 3 and 0 <= @end < @polygon.points.size and are_distinct(@polygon.points)
  claim every piece in @open { piece.size == 2 or @polygon.is_piece(piece.corners, @limit) }
  claim every piece in @open { piece.high <= @end and has_neighbors(piece.corners, @kept) }
  claim every j in 0..@open.size {
    every i in 0..j { @open[i].high <= @open[j].low }
  }
  claim every base in @kept {
    @polygon.is_piece(base.piece, @limit) and base.is_within(@end + 1)
  }
  claim are_apart(@kept) and every base in @kept { has_neighbors(base.piece, @kept) }
  claim every base in @kept {
    every piece in @open { avoids(piece.corners, base.low, base.high) }
  }

// Pieces only grow, so a cut that has to stay when it's tried has to stay for good.
pub fn bases(solid: Solid, limit: Int) -> List<Base> {
  require limit >= 3
  claim is_plan(solid.polygon, limit, result)
  claim if solid.polygon.is_one_piece(limit) { result.size == 1 }

  polygon = solid.polygon
  size = polygon.points.size
  if size <= limit and arc.is_convex_piece(polygon, List.filled_by(size, corner => corner)) {
    return [Base { low: 0, high: size - 1, piece: proof_only(range_list(0, size)) }]
  }

  // In this order, the pieces across a triangle's two shorter spans of indexes are already made,
  // and are the last two that are open.
  var merger = Merger { polygon, limit, end: 0, open: [], kept: [] }
  for triangle in triangulate(solid).sorted_by(triangle => (triangle.high, -triangle.low)) {
    merger.add(triangle)
  }

  if not (merger.open is [last] and last.low == 0 and last.high == size - 1 and last.size > 2) {
    bad_triangles()
  }

  merger.close(0)
  take merger.kept
}

// The triangles aren't proved to tile the polygon, so they're checked as they're used.
pub fn bad_triangles() -> never { panic("the triangles don't tile the polygon") }

// Joins a triangle to the open pieces on two of its sides, or keeps a cut where it can't.
fn Merger.add(edit self, triangle: Triangle) {
  proved require triangle.high < @polygon.points.size
  claim identical(@polygon, old @polygon) and @limit == old @limit
  claim if @polygon.is_one_piece(@limit) { @kept.size == old @kept.size }

  Triangle { low, middle, high } = triangle
  while @end < high {
    decreases high - @end

    @open_next_side()
  }

  [.., lower, upper] = @open else bad_triangles()
  if (lower.low, lower.high, upper.low, upper.high) != (low, middle, middle, high)
      or @polygon.turn(low, middle, high) <= 0 {
    bad_triangles()
  }

  // A side adds no corner and makes no dent, so it's always taken.
  takes_upper = upper.size < @limit and upper.can_take(@polygon, low)
  rest = if takes_upper { upper } else { OpenPiece.side(middle, high) }
  fits = lower.size + rest.size - 1 <= @limit
  takes_lower = fits
    and lower.can_take(@polygon, high)
    and (lower.size == 2 or not @polygon.is_dent(lower.before_high, middle, rest.after_low))

  prove if @polygon.is_one_piece(@limit) { takes_upper and takes_lower } by {
    outline.has_no_dents(@polygon.outline())
  }

  if not takes_upper { @close(@open.size - 1) }
  if not takes_lower { @close(@open.size - 2) }
  proof joins_two_caps(
    @polygon.outline(),
    @open[@open.size - 2].corners,
    @open[@open.size - 1].corners,
  )
  @join_last_two()
}

fn Merger.open_next_side(edit self) {
  proved require @end + 1 < @polygon.points.size
  claim identical(self, Merger { ..old self, end: old @end + 1, open: @open })

  @open.push(OpenPiece.side(@end, @end + 1))
  @end += 1
}

// Keeps an open piece's base as a cut.
fn Merger.close(edit self, at: Int) {
  spec was = (old @open)[at]

  proved require 0 <= at < @open.size and @open[at].size > 2
  claim identical(@polygon, old @polygon) and @limit == old @limit and @end == old @end
  claim @kept == old @kept + [Base { low: was.low, high: was.high, piece: was.corners }]
  claim @open == (old @open).with_item_at(at, OpenPiece.side(was.low, was.high))

  piece = @open[at]
  @kept.push(Base { low: piece.low, high: piece.high, piece: piece.corners })
  @open[at] = OpenPiece.side(piece.low, piece.high)
}

fn Merger.join_last_two(edit self) {
  proved require @open is [.., a, b]
    and a.high == b.low
    and @polygon.is_piece(a.corners + b.corners[1..], @limit)
  claim identical(self, Merger { ..old self, open: @open })

  upper = @open.pop() else never
  lower = @open.pop() else never
  @open.push(OpenPiece {
    low: lower.low,
    after_low: lower.after_low,
    before_high: upper.before_high,
    high: upper.high,
    size: lower.size + upper.size - 1,
    corners: proof_only(lower.corners + upper.corners[1..]),
  })
}

fn OpenPiece.side(low: Int, high: Int) -> OpenPiece {
  proved require 0 <= low < high

  OpenPiece {
    low,
    after_low: high,
    before_high: low,
    high,
    size: 2,
    corners: proof_only([low, high]),
  }
}

// Whether the piece stays convex if it takes in the triangle between its base and the apex.
fn OpenPiece.can_take(self, polygon: Polygon, apex: Int) -> Bool {
  spec shape = polygon.outline()

  proved require 0 <= apex < polygon.points.size and shape.bend(@low, @high, apex) > 0
  proved require are_distinct(polygon.points)
  proved require @size == 2 or shape.is_convex(@corners)
  claim result
    == (shape.bend(apex, @low, @after_low) >= 0 and shape.bend(@before_high, @high, apex) >= 0)
  claim if result { shape.faces(@corners, apex) and shape.bulges(@corners) }

  if @size == 2 { return true }
  if polygon.is_dent(apex, @low, @after_low) or polygon.is_dent(@before_high, @high, apex) {
    return false
  }

  proof faces_an_apex(shape, @corners, apex)
  true
}
