type Row = Int where 0 <= it < 5

// The plain version, which reads every counter.
fn greatest_total(counters: [Counter]) -> i128 {
  var totals = [i128(0); 5]
  for at, counter in counters { totals[at % 5] += counter.abs() }
  totals.max() else panic("there are five")
}

test growth {
  0, 1   => 1
  0, -1  => 1
  3, 1   => 1
  3, -1  => -1
  -1, 1  => -1
  -1, -1 => 1
  3, 10  => 10
  3, -6  => 0
  3, -10 => 4
  -10, 3 => -3
}

test "a row may add up to the limit, and no more" (small: [i8]) {
  counters = small.map(counter => Counter(counter))
  greatest = Int(greatest_total(counters))
  expect not RowTotals.of(counters).any_exceeds(greatest)
  expect RowTotals.of(counters).any_exceeds(greatest - 1)
}

test "a total of 2^62, 2^63 or 2^64 isn't mistaken for 0, and can be crossed both ways" {
  row: Row = each(0..5)
  columns = each(1 << 7, 1 << 8, 1 << 9)
  var counters: List<Counter> = List.filled(5 * columns, 0)
  for column in 0..columns { counters[5 * column + row] = -(1 << 55) }
  full = RowTotals.of(counters)
  expect full.any_exceeds(1 << 55)

  var totals = copy full
  counters[row] += 1
  totals.grow(row, -1)
  expect totals == RowTotals.of(counters) and totals.any_exceeds(1 << 55)
  totals.grow(row, 1)
  expect totals == full
}
