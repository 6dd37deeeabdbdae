// Checks that the thorough mode is fast on large solids with one hole and few dents, if the limit
// doesn't matter.

import convex { CornerLimit, Partition, Point }
import random
import tasks
import /shapes/drawn { turned, walled }
import /shapes/holed { tiled_frame, tiled_room, wheel }
import ./checks { audited_split, expect_pieces }

// This leaves room for a slow machine.
const time_allowed = 10s

fn timely_split(name: Str, rings: [List<Point>], limit: CornerLimit? = none) -> Partition {
  tasks.isolated(limits: tasks.Limits { cpu: :total(time_allowed) }, () => {
    audited_split(name, rings, :thorough, limit)
  }) catch tasks.StopReport(report) {
    panic("{name} was stopped: {report}")
  }
}

fn mirrored(rings: [List<Point>]) -> List<List<Point>> {
  rings.map(ring => ring.map(p => Point { x: p.y, y: p.x }))
}

// How a solid is turned and numbered decides which corners the search starts from.
fn split_drawn_solids() {
  var rng = random.new(21)
  for draw in 0..6 {
    rings = walled(edit rng, 1000, grid: if draw % 2 == 0 { 8 } else { 1000 })
    fewest = timely_split("solid {draw}", rings).pieces.size
    limit = CornerLimit.of(rings.sum(ring => ring.size))
    expect_pieces(fewest, timely_split("solid {draw}, turned", turned(edit rng, rings), limit))
  }
}

fn main() {
  split_drawn_solids()
  expect_pieces(4, timely_split("the frame", tiled_frame()))
  expect_pieces(4, timely_split("the frame under a limit", tiled_frame(), limit: 960))
  expect_pieces(4, timely_split("the room with a pillar in its middle", tiled_room(50, 50)))
  expect_pieces(5, timely_split("the room with a pillar in a wing", tiled_room(150, 25)))
  expect_pieces(5, timely_split("the same room, mirrored", mirrored(tiled_room(150, 25))))
  expect_pieces(4, timely_split("the wheel", wheel()))

  expect_pieces(5, audited_split("the room", tiled_room(50, 50), :quick))
  expect_pieces(5, audited_split("the wheel", wheel(), :quick))
}
