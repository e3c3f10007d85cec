// Running totals of a sketch's rows, so that a percentile needn't read every counter.
//
// A row's total is what its counters add up to, taken without their signs. That can be too large
// for an Int, and an i128 for each row would be more bookkeeping than tests/memory.tests allows.
// But it doesn't matter which row is that large, so the rows share one count of their carries.

part proofs/totals

import ./counters { Change, Counter, panic_limit }
import ./layout { rows }

// What one carry is worth. It's more than any population's size.
const base = 1 << 62

type Remainder = Int where 0 <= it < base

pub type RowTotals { remainders: [Remainder; rows], carries: Int }

pub RowTotals is Equal

pub fn RowTotals.new() -> RowTotals { RowTotals { remainders: [0; rows], carries: 0 } }

// The counters are stored a column at a time.
pub fn RowTotals.of(counters: [Counter]) -> RowTotals {
  claim result.are_of(counters)

  var totals = RowTotals.new()
  for at, counter in counters {
    invariant totals.are_of(counters[..at])

    spec before = totals
    proof carries_fit(totals, counters[..at])
    totals.grow(at % rows, counter.abs())
    proof totals_follow(
      before,
      totals,
      counters[..at],
      counters[..at + 1],
      at % rows,
      counter.abs(),
    )
  }

  totals
}

pub inline fn RowTotals.grow(edit self, row: Int, amount: Counter) {
  require 0 <= row < rows
  proved require @can_carry()
  claim @is_grown(old self, row, amount)

  sum = @remainders[row] + amount
  if 0 <= sum < base {
    @remainders[row] = sum
  } else {
    @remainders[row] = sum.floor_mod(base)
    @carries += sum.floor_div(base)
  }
}

pub fn RowTotals.any_exceeds(self, limit: Counter) -> Bool {
  @carries > 0 or @remainders.any(total => total > limit)
}

// How much further from 0 a change takes a counter.
pub fn growth(counter: Counter, change: Change) -> Int { (counter + change).abs() - counter.abs() }

pub spec fn RowTotals.are_of(self, counters: [Int]) -> Bool {
  opaque

  @carries == range_list(0, rows).sum(row => row_total(counters, row) / base)
    and every row in 0..rows { @remainders[row] == row_total(counters, row) % base }
}

pub spec fn RowTotals.can_carry(self) -> Bool { 0 <= @carries < Int.max_value() }

pub spec fn RowTotals.is_grown(self, before: RowTotals, row: Int, amount: Int) -> Bool {
  0 <= row < rows
    and @carries * base + @remainders[row]
      == before.carries * base + before.remainders[row] + amount
    and every other in 0..rows {
      other == row or @remainders[other] == before.remainders[other]
    }
}

pub spec fn row_total(counters: [Int], row: Int) -> Int {
  claim result >= 0
  claim every at in 0..counters.size {
    if at % rows == row { counters[at].abs() <= result }
  }

  range_list(0, counters.size).sum(at => if at % rows == row { counters[at].abs() } else { 0 })
}
