// A list from the bottom up, with a cursor in the gap between two items. It's kept in blocks, so
// that a change in the middle of a long one moves about the cube root of its items, on average.

// How many items a block can hold, until there are very many blocks.
pub type BlockSize = Int where it >= 1

// Only the last block can have the cursor after its last item.
pub type SweepLine<T: Plain> {
  blocks: List<List<T>>,
  block_size: BlockSize,
  block: Int,
  index: Int,
}
  claim 0 <= @block < @blocks.size and 0 <= @index <= @blocks[@block].size
  // Only the last block can be empty.
  claim every block in 0..@blocks.size - 1 { @blocks[block].size > 0 }

pub spec fn SweepLine.holds(self, item: T) -> Bool {
  any items in @blocks {
    any other in items { identical(other, item) }
  }
}

pub spec fn SweepLine.count(self) -> Int {
  claim result >= 0

  @blocks.sum(items => items.size)
}

pub fn SweepLine.new(block_size: BlockSize) -> SweepLine<T> {
  claim every item: T { not result.holds(item) }

  SweepLine { blocks: [[]], block_size, block: 0, index: 0 }
}

// Moves the cursor to just above the items that pass the test, which have to be the lowest ones.
pub fn SweepLine.seek(edit self, is_below: fn(T) -> Bool) {
  @block = @blocks[..@blocks.size - 1].partition_point(items => is_below(items[items.size - 1]))
  @index = @blocks[@block].partition_point(is_below)
}

pub fn SweepLine.above(self) -> T? {
  claim if result is some(item) { @holds(item) }

  @blocks[@block].get(@index)
}

pub fn SweepLine.below(self) -> T? {
  claim if result is some(item) { @holds(item) }

  if @index > 0 { return @blocks[@block][@index - 1] }
  (try @blocks.get(@block - 1)).last()
}

pub fn SweepLine.insert_above(edit self, item: T) {
  claim every other: T {
    if @holds(other) { identical(other, item) or (old self).holds(other) }
  }

  @blocks[@block].insert(@index, item)

  // To split a block shifts all the later ones, so the more there are, the larger they may grow.
  if @blocks[@block].size <= max(@block_size, @blocks.size.isqrt()) { return }

  half = @blocks[@block].size / 2
  upper = @blocks[@block].split_off(half)
  @blocks.insert(@block + 1, upper)
  if @index >= half {
    @block += 1
    @index -= half
  }
}

pub fn SweepLine.remove_above(edit self) {
  proved require @above() is not none

  claim @count() == (old self).count() - 1
  claim every item: T {
    if @holds(item) { (old self).holds(item) }
  }

  @blocks[@block].remove(@index)
  if @index < @blocks[@block].size or @block == @blocks.size - 1 { return }

  if @blocks[@block].is_empty() { @blocks.remove(@block) } else { @block += 1 }
  @index = 0
}
