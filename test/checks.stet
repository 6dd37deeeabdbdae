// What the scripts expect of a call. A shape is given as rings: its outline, and then any holes.

import convex { CornerLimit, Mode, Partition, Point }
import /tests/audit
import /tests/verdict { Verdict }

// Returns an answer in which the audit found no flaw. It prints the name first, so the last one
// printed says which shape a script failed on.
pub fn audited_split(
  name: Str,
  rings: [List<Point>],
  mode: Mode,
  limit: CornerLimit? = none,
) -> Partition {
  Console.print("{name}, {rings.sum(ring => ring.size)} corners, {mode.name}")
  (corners, holes) = (rings[0], rings[1..])
  answer = convex.split_with_holes(corners, holes, mode, limit)
  flaw = audit.find_flaw(corners, limit else Int.max_value(), answer, holes) else return answer
  panic("the audit found a flaw: {flaw.name}")
}

pub fn expect_pieces(expected: Int, answer: Partition) {
  if answer.pieces.size != expected { panic("{answer.pieces.size} pieces, not {expected}") }
}

pub fn expect_refusal(expected: Verdict, found: Verdict) {
  if found != expected { panic("the verdict is {found}, not {expected}") }
}
