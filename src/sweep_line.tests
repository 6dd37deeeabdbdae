import random

test "it behaves like a sorted List, as blocks split and empty" {
  var line = SweepLine<Int>.new(each(1, 2, 3, 128)), plain = List<Int>(), rng = random.new(6)
  for _ in 0..5000 {
    item = rng.below(12)
    at = plain.count(other => other < item)
    line.seek(other => other < item)
    expect line.below() == plain.get(at - 1) and line.above() == plain.get(at)

    if plain.has(item) {
      line.remove_above()
      plain.remove(at)
    } else {
      line.insert_above(item)
      plain.insert(at, item)
    }

    expect line.below() == plain.get(at - 1) and line.above() == plain.get(at)
    expect line.blocks.flat_map(items => items) == plain
  }
}
