test "each scale has its own key" (seed: Int) {
  expect Set.of(List.filled_by(63, scale => key_for(seed, scale))).size == 63
}

// These two lean the same way at just one scale, and cancel at all the coarser ones.
test "a change that just one sketch has no room for is refused, and leaves no trace" {
  var ladder = Ladder.new(255, Layout { hashed_scales: 6, columns: 50 }, each(0..3))
  other = u64(1) << each(0..6)
  expect ladder.try_update(0, 1 << 54) and ladder.try_update(other, -(1 << 54))

  before = ladder
  expect not ladder.try_update(0, 1) and not ladder.try_update(other, -1)
  expect ladder == before
  expect ladder.try_update(0, -1)
}
