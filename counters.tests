// Nothing else notices a lower `panic_limit`, since no test can make enough updates to reach it.
test "updates can take a counter to 3 × 2^54 in either direction" {
  expect changed((3 << 54) - 1, 1) == 3 << 54
  expect changed(1 - (3 << 54), -1) == -(3 << 54)
}

test "a count can take a counter to 2^55 in either direction, and back from further out" {
  sign = each(1, -1)
  expect bulk_limit_allows(0, sign * (1 << 55)) and not bulk_limit_allows(sign, sign * (1 << 55))
  expect bulk_limit_allows(-sign * (1 << 55), sign * (1 << 56))

  beyond = sign * ((1 << 55) + 9)
  expect bulk_limit_allows(beyond, 0)
    and bulk_limit_allows(beyond, -sign)
    and not bulk_limit_allows(beyond, sign)
}
