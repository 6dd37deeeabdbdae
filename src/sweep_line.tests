import random

test "it behaves like a sorted List, as blocks split and empty" {
  var line = SweepLine<Int>.new(each(1, 2, 3, 128)), plain = List<Int>(), rng = random.new(6)
  for _ in 0..5000 {
    item = rng.below(12)
    at = plain.count(other => other < item)
    line.seek(other => other < item)
    expect line.below() == plain.get(at - 1) and line.above() == plain.get(at)

    if plain.has(item) {
      line.remove_above()
      plain.remove(at)
    } else {
      line.insert_above(item)
      plain.insert(at, item)
    }

    expect line.below() == plain.get(at - 1) and line.above() == plain.get(at)
    expect line.blocks.flat_map(items => items) == plain
  }
}

type Place = bottom | middle | top | anywhere

// Inserts or removes an item, and counts the items and the blocks that this shifts.
fn toggle(edit line: SweepLine<Int>, item: Int) -> Int {
  line.seek(other => other < item)
  blocks = line.blocks.size
  later_blocks = blocks - line.block
  later_items = line.blocks[line.block].size - line.index
  if line.above() == item { line.remove_above() } else { line.insert_above(item) }
  later_items + if line.blocks.size == blocks { 0 } else { later_blocks }
}

// Tiny blocks make this a scale model of a line of millions.
test "wherever a line grows and shrinks, an average change shifts only a few cube roots of it" {
  root = each(10, 30)
  place = each(Place.all)
  size = root.pow(3)
  var items = List.filled_by(size, i => i), rng = random.new(11)
  match place {
    :bottom => items.reverse()
    :middle => items.sort_by(item => min(item, size - item))
    :top => {}
    :anywhere => rng.shuffle(edit items)
  }

  var line = SweepLine<Int>.new(4), shifted = 0
  for item in items + items.reversed() { shifted += toggle(edit line, item) }
  expect shifted / (2 * size) <= 4 * root
}
