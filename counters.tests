// Nothing else notices a lower ceiling, since no test can make enough updates to reach it.
test "updates can take a counter to 3 × 2^54 in either direction" {
  expect changed((3 << 54) - 1, 1) == 3 << 54
  expect changed(1 - (3 << 54), -1) == -(3 << 54)
}

test "a count can take a counter to 2^55 in either direction, and back from further out" {
  sign = each(1, -1)
  expect has_room(0, sign * (1 << 55)) and not has_room(sign, sign * (1 << 55))
  expect has_room(-sign * (1 << 55), sign * (1 << 56))

  beyond = sign * ((1 << 55) + 9)
  expect has_room(beyond, 0) and has_room(beyond, -sign) and not has_room(beyond, sign)
}
