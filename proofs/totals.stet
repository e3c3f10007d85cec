// Lemmas for the proofs in totals.stet and sketch.stet.

part of totals

// Changing one counter changes only its own row's total.
pub proof fn totals_after_change(before: [Int], after: [Int], place: Int) {
  require 0 <= place < before.size, after.size == before.size
  require every at in 0..before.size { at == place or after[at] == before[at] }
  claim every row in 0..rows {
    row_total(after, row)
      == row_total(before, row)
        + if row == place % rows { after[place].abs() - before[place].abs() } else { 0 }
  } by {
    sum_differs_at(
      range_list(0, before.size),
      place,
      at => if at % rows == row { before[at].abs() } else { 0 },
      at => if at % rows == row { after[at].abs() } else { 0 },
    )
  }
}

// Adding to a row keeps the totals right, if that's how the counters' totals changed.
pub proof fn totals_follow(
  was: RowTotals,
  now: RowTotals,
  before: [Int],
  after: [Int],
  row: Int,
  amount: Int,
) {
  require 0 <= row < rows, was.are_of(before), now.is_grown(was, row, amount)
  require every other in 0..rows {
    row_total(after, other) == row_total(before, other) + if other == row { amount } else { 0 }
  }

  claim now.are_of(after)

  sum_differs_at(
    range_list(0, rows),
    row,
    other => row_total(before, other) / base,
    other => row_total(after, other) / base,
  )
}

pub proof fn carries_fit(totals: RowTotals, counters: [Int]) {
  require totals.are_of(counters), counters.size <= 1 << 56
  require every counter in counters { counter.abs() <= panic_limit }
  claim totals.can_carry()

  prove every row in 0..rows { row_total(counters, row) <= panic_limit * counters.size } by {
    sum_bounds(
      range_list(0, counters.size),
      at => if at % rows == row { counters[at].abs() } else { 0 },
      0,
      panic_limit,
    )
  }

  sum_bounds(range_list(0, rows), row => row_total(counters, row) / base, 0, 1 << 50)
}
