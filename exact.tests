type Blocks = Int where 1 <= it <= 40

// No list of these is long enough to fill a counter.
type Few = Int where -5 <= it <= 5

test "exact scales agree with a plain list of counts" (blocks: Blocks, updates: [(u8, Few)]) {
  var scales = ExactScales.new(blocks), counts = List.filled(blocks, 0)
  for (pick, change) in updates {
    scales.update(Int(pick) % blocks, change)
    counts[Int(pick) % blocks] += change
  }

  expect scales.total() == counts.sum()
  expect scales.negative_blocks == counts.count(count => count < 0)
  for block in 0..blocks {
    expect scales.count_in(block) == counts[block]
    expect scales.count_before(block) == counts[..block].sum()
  }
}

// These reach the limit exactly, and miss it by one.
type Quarters = Int where -6 <= it <= 6
type Nudge = Int where -1 <= it <= 1

test "a change is refused just when some scale has no room, and then leaves no trace" (
  blocks: Blocks,
  updates: [(u8, Quarters, Nudge)],
) {
  var scales = ExactScales.new(blocks), counts = List.filled(blocks, 0)
  for (pick, quarters, nudge) in updates {
    block = Int(pick) % blocks
    change = quarters * (1 << 53) + nudge
    var after = copy counts, expected = copy scales
    after[block] += change
    fits = every scale in 0..=6 {
      after.chunks(1 << scale).all(part => part.sum().abs() <= 1 << 55)
    }

    if fits {
      counts = after
      expected.update(block, change)
    }

    expect scales.try_update(block, change) == fits and scales == expected
  }
}
