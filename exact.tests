type Blocks = Int where 1 <= it <= 40

// No list of these is long enough to fill a counter.
type Few = Int where -5 <= it <= 5

test "exact scales agree with a plain list of counts" (blocks: Blocks, updates: [(u8, Few)]) {
  var scales = ExactScales.new(blocks), counts = List.filled(blocks, 0)
  for (pick, change) in updates {
    scales.add(Int(pick) % blocks, change)
    counts[Int(pick) % blocks] += change
  }

  expect scales.total() == counts.sum()
  expect scales.negative_blocks == counts.count(count => count < 0)
  for block in 0..blocks {
    expect scales.count_in(block) == counts[block]
    expect scales.count_before(block) == counts[..block].sum()
  }
}
