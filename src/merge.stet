// Removes each cut that neither a dent nor the limit needs. Around a hole, pieces don't nest by
// their indexes as quick.stet's do, so here each is a linked ring of sides.

import ./polygon { Polygon }
import ./solid { Solid }
import ./tiling

// It runs from `corner` to the next side's.
type PieceSide { corner: Int, piece: Int, previous: Int, next: Int }

// A piece that another has taken in has no side.
type Piece { size: Int, side: Int? }

type Mesh { polygon: read Polygon, sides: List<PieceSide>, pieces: List<Piece> }
  claim every side in @sides {
    0 <= side.corner < @polygon.points.size
      and 0 <= side.piece < @pieces.size
      and 0 <= side.previous < @sides.size
      and 0 <= side.next < @sides.size
  }
  claim every piece in @pieces { piece.size >= 3 and 0 <= (piece.side else 0) < @sides.size }

spec fn Mesh.has(self, side: Int) -> Bool { 0 <= side < @sides.size }

// Pieces only grow, so a cut that has to stay when it's tried has to stay for good.
pub fn without_needless_cuts(solid: Solid, limit: Int, pieces: [List<Int>]) -> List<List<Int>> {
  require limit >= 3
  proved require every piece in pieces { piece.size >= 3 and solid.polygon.has_all(piece) }

  var mesh = Mesh { polygon: solid.polygon, sides: [], pieces: [] }
  var starts = List<Int>()
  for done, piece in pieces {
    invariant identical(mesh.polygon, solid.polygon) and starts.size == done
    invariant every i, start in starts { 0 <= start <= mesh.sides.size - pieces[i].size }

    starts.push(mesh.sides.size)
    mesh.add(piece)
  }

  for cut in tiling.cuts_between(solid, pieces) {
    (first, second) = cut.pieces
    down = starts[first] + (pieces[first].find(cut.to) else tiling.bad_pieces())
    up = starts[second] + (pieces[second].find(cut.from) else tiling.bad_pieces())
    if not mesh.needs_cut(down, up, limit) { mesh.remove_cut(down, up) }
  }

  mesh.pieces.filter_map(piece => mesh.corners_from(try piece.side, piece.size))
}

fn Mesh.add(edit self, corners: [Int]) {
  proved require corners.size >= 3 and @polygon.has_all(corners)
  claim @sides.size == old @sides.size + corners.size

  start = @sides.size
  @sides.append(List.filled_by(corners.size, i => PieceSide {
    corner: corners[i],
    piece: @pieces.size,
    previous: start + (i - 1).floor_mod(corners.size),
    next: start + (i + 1) % corners.size,
  }))

  @pieces.push(Piece { size: corners.size, side: start })
}

// A cut is named by the two sides that run along it.
fn Mesh.needs_cut(self, a: Int, b: Int, limit: Int) -> Bool {
  proved require @has(a) and @has(b) and limit >= 3

  @piece_at(a).size - 2 > limit - @piece_at(b).size or @mends_dent(a, b) or @mends_dent(b, a)
}

fn Mesh.piece_at(self, side: Int) -> Piece {
  proved require @has(side)

  @pieces[@sides[side].piece]
}

// Whether there would be a dent, without the cut, at the corner that one of its sides leaves from.
fn Mesh.mends_dent(self, leaving: Int, arriving: Int) -> Bool {
  proved require @has(leaving) and @has(arriving)

  before = @sides[@sides[leaving].previous]
  onward = @sides[@sides[arriving].next]
  @polygon.is_dent(before.corner, onward.corner, @sides[onward.next].corner)
}

// The larger piece takes in the smaller, so no side changes hands more than log n times.
fn Mesh.remove_cut(edit self, a: Int, b: Int) {
  proved require @has(a)
    and @has(b)
    and @piece_at(a).size - 2 + @piece_at(b).size <= Int.max_value()
  claim @sides.size == old @sides.size

  (larger, smaller) = if @piece_at(a).size >= @piece_at(b).size { (a, b) } else { (b, a) }
  (kept, taken) = (@sides[larger], @sides[smaller])
  size = @pieces[taken.piece].size
  var side = smaller
  for _ in 0..size {
    @sides[side].piece = kept.piece
    side = @sides[side].next
  }

  @link(kept.previous, taken.next)
  @link(taken.previous, kept.next)
  @pieces[kept.piece] = Piece { size: @pieces[kept.piece].size - 2 + size, side: kept.next }
  @pieces[taken.piece].side = none
}

fn Mesh.link(edit self, side: Int, next: Int) {
  proved require @has(side) and @has(next)

  @sides[side].next = next
  @sides[next].previous = side
}

fn Mesh.corners_from(self, first: Int, count: Int) -> List<Int> {
  proved require @has(first)

  var corners = List<Int>(), side = first
  for _ in 0..count {
    corners.push(@sides[side].corner)
    side = @sides[side].next
  }

  corners
}
