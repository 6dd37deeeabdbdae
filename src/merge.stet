// Removes each cut that neither a dent nor the limit needs. Around a hole, pieces don't nest by
// their indexes as quick.stet's do, so here each is a linked ring of sides.

import ./polygon { Polygon }
import ./solid { Solid }
import ./tiling

// It runs from `corner` to the next side's.
type Side { corner: Int, piece: Int, previous: Int, next: Int }

// A piece that another has taken in has no side.
type Piece { size: Int, side: Int? }

type Mesh { polygon: read Polygon, sides: List<Side>, pieces: List<Piece> }

// Pieces only grow, so a cut that has to stay when it's tried has to stay for good.
pub fn without_needless_cuts(solid: Solid, limit: Int, pieces: [List<Int>]) -> List<List<Int>> {
  var mesh = Mesh { polygon: solid.polygon, sides: [], pieces: [] }
  starts = pieces.map(piece => mesh.add(piece))
  for cut in tiling.cuts_between(solid, pieces) {
    (first, second) = cut.pieces
    down = starts[first] + (pieces[first].find(cut.to) else tiling.bad_pieces())
    up = starts[second] + (pieces[second].find(cut.from) else tiling.bad_pieces())
    if not mesh.needs_cut(down, up, limit) { mesh.remove_cut(down, up) }
  }

  mesh.pieces.filter_map(piece => mesh.corners_from(try piece.side, piece.size))
}

// Returns the index of the piece's first side, which the others follow.
fn Mesh.add(edit self, corners: [Int]) -> Int {
  start = @sides.size
  for i, corner in corners {
    @sides.push(Side {
      corner,
      piece: @pieces.size,
      previous: start + (i - 1).floor_mod(corners.size),
      next: start + (i + 1) % corners.size,
    })
  }

  @pieces.push(Piece { size: corners.size, side: start })
  start
}

// A cut is named by the two sides that run along it.
fn Mesh.needs_cut(self, a: Int, b: Int, limit: Int) -> Bool {
  @piece_at(a).size - 2 > limit - @piece_at(b).size or @mends_dent(a, b) or @mends_dent(b, a)
}

fn Mesh.piece_at(self, side: Int) -> Piece { @pieces[@sides[side].piece] }

// Whether there would be a dent, without the cut, at the corner that one of its sides leaves from.
fn Mesh.mends_dent(self, leaving: Int, arriving: Int) -> Bool {
  before = @sides[@sides[leaving].previous]
  onward = @sides[@sides[arriving].next]
  @polygon.is_dent(before.corner, onward.corner, @sides[onward.next].corner)
}

// The larger piece takes in the smaller, so no side changes hands more than log n times.
fn Mesh.remove_cut(edit self, a: Int, b: Int) {
  (larger, smaller) = if @piece_at(a).size >= @piece_at(b).size { (a, b) } else { (b, a) }
  (kept, taken) = (@sides[larger], @sides[smaller])
  size = @pieces[taken.piece].size
  var side = smaller
  for _ in 0..size {
    @sides[side].piece = kept.piece
    side = @sides[side].next
  }

  @link(kept.previous, taken.next)
  @link(taken.previous, kept.next)
  @pieces[kept.piece] = Piece { size: @pieces[kept.piece].size - 2 + size, side: kept.next }
  @pieces[taken.piece].side = none
}

fn Mesh.link(edit self, side: Int, next: Int) {
  @sides[side].next = next
  @sides[next].previous = side
}

fn Mesh.corners_from(self, first: Int, count: Int) -> List<Int> {
  var corners = List<Int>(), side = first
  for _ in 0..count {
    corners.push(@sides[side].corner)
    side = @sides[side].next
  }

  corners
}
