// Nothing else notices a lower ceiling, since no test can make enough updates to reach it.
test "updates can take a counter to 3 × 2^54 in either direction" {
  expect changed((3 << 54) - 1, 1) == 3 << 54
  expect changed(1 - (3 << 54), -1) == -(3 << 54)
}
