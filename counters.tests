// Nothing else notices a lower ceiling, since no test can make enough updates to reach it.
test "updates can take a counter to 2^55 in either direction" {
  expect changed((1 << 55) - 1, 1) == 1 << 55
  expect changed(1 - (1 << 55), -1) == -(1 << 55)
}
