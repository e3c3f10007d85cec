// What exact and hashed counters have in common.
//
// There are three limits on how far a counter may be from 0. They're given from the lowest up.

// Nothing past this is saved or loaded. Sums and differences stop here too, since each can double a
// counter.
pub const save_limit = 1 << 54

// A bulk update, which is one with a count, stops here. It then takes over 2^54 single updates to
// cause a panic, which is more than fifty years at ten million a second.
pub const bulk_limit = 1 << 55

// A single update panics rather than pass this, so no counter ever does. That leaves room to add up
// a counter from each of 64 scales, and to subtract two such sums, without overflow.
pub const panic_limit = 3 << 54

pub type Counter = Int where -panic_limit <= it <= panic_limit

// How many insertions an update stands for, or below 0, how many removals. Any more would take a
// counter past `panic_limit`, wherever it started.
pub type Change = Int where -2 * panic_limit <= it <= 2 * panic_limit

// Whether a number is no further from 0 than a sum of this many counters can be.
pub spec fn is_within_counters(number: Int, counters: Int) -> Bool {
  -counters * panic_limit <= number <= counters * panic_limit
}

pub inline fn changed(counter: Counter, change: Change) -> Counter {
  claim result == counter + change

  Counter.of(counter + change) else counter_is_full()
}

// Whether a bulk update may change this counter. One that single updates have taken past the limit
// can still be brought back.
pub inline fn bulk_limit_allows(counter: Counter, change: Change) -> Bool {
  claim result == keeps_bulk_limit(counter, change)

  -bulk_limit <= counter + change <= bulk_limit or (counter + change).abs() <= counter.abs()
}

pub fn counter_is_full() -> never { panic("a counter can't be more than 3 × 2^54 from 0") }

pub inline fn exceeds_save_limit(count: Int) -> Bool { count < -save_limit or count > save_limit }

pub fn any_exceeds_save_limit(counters: [Counter]) -> Bool {
  claim result == not all_fit(counters, save_limit)

  counters.any(counter => exceeds_save_limit(counter))
}

// The two ways to combine populations, which every layer does a counter at a time.
pub type Operation = plus | minus

// Adds or subtracts each counter's partner. Returns none if a result would exceed the save limit.
//
// Every layer's `combine` is inline, so that the operation is chosen as the code is built. Choosing
// it for each counter is slower.
pub inline fn combine(these: [Counter], operation: Operation, those: [Counter]) -> List<Counter>? {
  require these.size == those.size
  claim if result is some(combined) { is_combination(combined, these, operation, those) }
  claim (result is not none) == combination_fits(these, operation, those, save_limit)

  // A list that was left to grow would have spare room, which the memory budget has no place for.
  var counters = List<Counter>()
  counters.reserve_exact(these.size)
  for at, counter in these {
    count = match operation {
      :plus => counter + those[at]
      :minus => counter - those[at]
    }

    if exceeds_save_limit(count) { return none }
    counters.push(count)
  }

  counters
}

// These two write their numbers out, so that lowering a limit can't move the claims with it.
pub spec fn keeps_bulk_limit(counter: Int, change: Int) -> Bool {
  (counter + change).abs() <= max(1 << 55, counter.abs())
}

pub spec fn would_exceed_panic_limit(counter: Int, change: Int) -> Bool {
  (counter + change).abs() > 3 << 54
}

// Whether no counter is further from 0 than the limit.
pub spec fn all_fit(counters: [Int], limit: Int) -> Bool {
  every counter in counters { -limit <= counter <= limit }
}

pub spec fn Operation.of(self, a: Int, b: Int) -> Int {
  match self {
    :plus => a + b
    :minus => a - b
  }
}

pub spec fn is_combination(
  combined: [Int],
  these: [Int],
  operation: Operation,
  those: [Int],
) -> Bool {
  these.size == combined.size
    and those.size == combined.size
    and every at in 0..combined.size { combined[at] == operation.of(these[at], those[at]) }
}

// Whether each counter, plus or minus its partner, is no further from 0 than the limit.
pub spec fn combination_fits(these: [Int], operation: Operation, those: [Int], limit: Int) -> Bool {
  these.size == those.size
    and every at in 0..these.size { -limit <= operation.of(these[at], those[at]) <= limit }
}
