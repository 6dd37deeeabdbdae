// Why leaving out straight corners changes no area, and renumbering spoils no piece or cut.

part of straight

// Any three points on the line through p and q are in line.
proof fn are_in_line(p: Point, q: Point, a: Point, b: Point, c: Point) {
  require p != q
  require triangle_area(p, q, a) == 0, triangle_area(p, q, b) == 0, triangle_area(p, q, c) == 0
  claim triangle_area(a, b, c) == 0

  to_b = triangle_area(p, q, b) - triangle_area(p, q, a)
  to_c = triangle_area(p, q, c) - triangle_area(p, q, a)
  prove (q.x - p.x) * triangle_area(a, b, c) == (b.x - a.x) * to_c - (c.x - a.x) * to_b
  prove (q.y - p.y) * triangle_area(a, b, c) == (b.y - a.y) * to_c - (c.y - a.y) * to_b
}

proof fn line_has_its_ends(p: Point, q: Point) {
  claim triangle_area(p, q, p) == 0 and triangle_area(p, q, q) == 0
}

proof fn wedges_of_triangle(points: [Point], a: Int, b: Int, c: Int) {
  require 0 <= a < points.size, 0 <= b < points.size, 0 <= c < points.size
  claim triangle_area(points[a], points[b], points[c])
    == wedge(points, a, b) + wedge(points, b, c) - wedge(points, a, c)
}

// A path from the ring's last corner to this one sweeps out the same area if it only visits the
// turns on its way.
proof fn shortcuts_to(points: [Point], start: Int, end: Int, corner: Int) {
  require 0 <= start <= corner < end <= points.size
  decreases corner

  spec last = end - 1
  spec turns = turns_before(points, start, end, corner)
  spec path = turns + [corner]
  spec latest = turns.last() else last
  spec behind = points[if corner == start { last } else { corner - 1 }]

  claim every turn in turns { start <= turn < corner }
  claim wedge(points, last, path[0]) + swept(points, path)
    == wedge(points, last, start) + swept(points, range_list(start, corner + 1))

  // Its last step is in line with the side that arrives, and its first with the one that leaves.
  claim triangle_area(behind, points[corner], points[latest]) == 0
  claim triangle_area(points[last], points[start], points[path[0]]) == 0
  claim if turns.is_empty() { triangle_area(behind, points[corner], points[start]) == 0 }

  line_has_its_ends(behind, points[corner])
  if corner > start {
    shortcuts_to(points, start, end, corner - 1)
    earlier = turns_before(points, start, end, corner - 1)
    if goes_straight_on(points, start, end, corner - 1) {
      prove turns == earlier
      from = points[if corner - 1 == start { last } else { corner - 2 }]
      prove from != behind and triangle_area(from, behind, points[corner]) == 0
      line_has_its_ends(from, behind)
      are_in_line(from, behind, behind, points[corner], points[latest])
      are_in_line(from, behind, points[latest], behind, points[corner])
      wedges_of_triangle(points, latest, corner - 1, corner)
      if turns.is_empty() {
        are_in_line(from, behind, points[last], points[start], points[corner])
        are_in_line(from, behind, behind, points[corner], points[start])
      }
    } else {
      prove turns == earlier + [corner - 1]
    }
  }
}

proof fn turns_keep_the_area(points: [Point], start: Int, end: Int) {
  require 0 <= start <= end <= points.size
  claim ring_area(points, turns_before(points, start, end, end))
    == ring_area(points, range_list(start, end))

  if start < end {
    last = end - 1
    shortcuts_to(points, start, end, last)
    turns = turns_before(points, start, end, last)
    if goes_straight_on(points, start, end, last) {
      if turns.last() is some(latest) {
        behind = points[last - 1]
        are_in_line(behind, points[last], points[last], points[start], points[latest])
        are_in_line(points[last], points[start], points[latest], points[last], points[turns[0]])
        wedges_of_triangle(points, latest, last, turns[0])
      }
    } else {
      prove turns_before(points, start, end, end) == turns + [last]
    }
  }
}

// An area doesn't depend on how its corners are numbered.
proof fn has_the_same_area(kept: Kept, points: [Point], ring: [Int]) {
  require kept.is_among(points), every corner in ring { 0 <= corner < kept.points.size }
  decreases ring.size
  claim swept(points, as_given(kept.indexes, ring)) == swept(kept.points, ring)
  claim ring_area(points, as_given(kept.indexes, ring)) == ring_area(kept.points, ring)

  if ring.size > 0 { has_the_same_area(kept, points, ring[..ring.size - 1]) }
}

proof fn starts_with_first_rings(points: [Point], sizes: [Int], count: Int) {
  require 0 <= count <= sizes.size
  decreases sizes.size
  claim kept_corners(points, sizes[..count]).is_prefix_of(kept_corners(points, sizes))
  claim kept_counts(points, sizes[..count]) == kept_counts(points, sizes)[..count]

  if count < sizes.size {
    starts_with_first_rings(points, sizes[..sizes.size - 1], count)
  }
}

// Holds for the last of the first few rings, and for the solid that those make.
proof fn keeps_every_area(kept: Kept, points: [Point], sizes: [Int], count: Int) {
  require sizes.sum() == points.size, every size in sizes { size >= 0 }
  require kept.indexes == kept_corners(points, sizes), kept.sizes == kept_counts(points, sizes)
  require kept.is_among(points), 0 < count <= sizes.size
  decreases count

  spec start = sizes[..count - 1].sum()
  spec end = sizes[..count].sum()
  spec ring = range_list(kept.sizes[..count - 1].sum(), kept.sizes[..count].sum())

  claim ring_area(kept.points, ring) == ring_area(points, range_list(start, end))
  claim solid_area(kept.points, kept.sizes[..count]) == solid_area(points, sizes[..count])

  if count > 1 { keeps_every_area(kept, points, sizes, count - 1) }
  starts_with_first_rings(points, sizes, count)
  starts_with_first_rings(points, sizes, count - 1)
  prove kept_corners(points, sizes[..count])
    == kept_corners(points, sizes[..count - 1]) + turns_before(points, start, end, end)
  prove as_given(kept.indexes, ring) == turns_before(points, start, end, end)
  has_the_same_area(kept, points, ring)
  turns_keep_the_area(points, start, end)
}

// The shape has all the corners, and `alone` just the kept ones.
proof fn is_the_same_piece(kept: Kept, shape: Outline, piece: [Int]) {
  spec alone = Outline { ..shape, points: kept.points }
  spec given = as_given(kept.indexes, piece)

  require kept.is_among(shape.points), every corner in piece { 0 <= corner < kept.points.size }

  claim ring_area(shape.points, given) == ring_area(kept.points, piece)
  claim if alone.is_convex(piece) { shape.is_convex(given) }
  claim if alone.is_convex_in_any_order(piece) { shape.is_convex_in_any_order(given) }

  has_the_same_area(kept, shape.points, piece)
  outline.is_convex_elsewhere(alone, piece, shape, given)
}

// What holds of a split of the kept rings holds of the whole ones, once it's renumbered.
pub proof fn carries_over(kept: Kept, shape: Outline, plain: Partition, answer: Partition) {
  spec alone = Outline { ..shape, points: kept.points }

  require kept.is_among(shape.points), plain.is_within(kept.indexes.size)
  require is_renumbered(plain, kept.indexes, answer)

  claim answer.pieces.sum(piece => ring_area(shape.points, piece))
    == plain.pieces.sum(piece => ring_area(kept.points, piece))
  claim answer.pieces.size == plain.pieces.size and answer.cuts.size == plain.cuts.size
  claim every i, piece in answer.pieces { piece.size == plain.pieces[i].size }
  claim if (every piece in plain.pieces { alone.area_of(piece) > 0 }) {
    every piece in answer.pieces { shape.area_of(piece) > 0 }
  }

  claim if (every piece in plain.pieces { alone.is_convex(piece) }) {
    every piece in answer.pieces { shape.is_convex(piece) }
  }

  claim if (every piece in plain.pieces { alone.is_convex_in_any_order(piece) }) {
    every piece in answer.pieces { shape.is_convex_in_any_order(piece) }
  }

  claim if (every piece in plain.pieces {
    every corner in piece { piece[0] <= corner }
  }) {
    every piece in answer.pieces {
      every corner in piece { piece[0] <= corner }
    }
  }

  claim if (every cut in plain.cuts { cut.joins(plain.pieces) }) {
    every cut in answer.cuts { cut.joins(answer.pieces) }
  }

  claim if (every cut in plain.cuts { cut.is_between(plain.pieces) }) {
    every cut in answer.cuts { cut.is_between(answer.pieces) }
  }

  claim if plain.has_no_cut_twice() { answer.has_no_cut_twice() }

  prove every i, piece in answer.pieces {
    ring_area(shape.points, piece) == ring_area(kept.points, plain.pieces[i])
      and (if alone.is_convex(plain.pieces[i]) { shape.is_convex(piece) })
      and if alone.is_convex_in_any_order(plain.pieces[i]) { shape.is_convex_in_any_order(piece) }
  } by {
    is_the_same_piece(kept, shape, plain.pieces[i])
  }
}
