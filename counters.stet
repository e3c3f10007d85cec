// What exact and hashed counters have in common.

// No counter is further from 0 than this. That leaves room to add up a counter from each of 64
// scales, and to subtract two such sums, without overflow.
pub const ceiling = 3 << 54

pub type Counter = Int where -ceiling <= it <= ceiling

// How many insertions an update stands for, or below 0, how many removals. Any more would take a
// counter past the ceiling, wherever it started.
pub type Change = Int where -2 * ceiling <= it <= 2 * ceiling

// An update with a count stops here. It then takes over 2^54 single updates to pass the ceiling,
// which is more than fifty years at ten million a second.
pub const reach = 1 << 55

// Each sum or difference can double a counter, so they stop here.
pub const largest = 1 << 54

// Whether a number is no further from 0 than a sum of this many counters can be.
pub spec fn is_sum_of(number: Int, counters: Int) -> Bool {
  -counters * ceiling <= number <= counters * ceiling
}

pub inline fn changed(counter: Counter, change: Change) -> Counter {
  claim result == counter + change

  Counter.of(counter + change) else counter_is_full()
}

// Whether an update with a count may change this counter. One that single updates have taken out of
// reach can still be brought back.
pub inline fn has_room(counter: Counter, change: Change) -> Bool {
  claim result == stays_in_reach(counter, change)

  -reach <= counter + change <= reach or (counter + change).abs() <= counter.abs()
}

pub fn counter_is_full() -> never { panic("a counter can't be more than 3 × 2^54 from 0") }

pub fn has_too_large(counters: [Counter]) -> Bool {
  claim result == not all_fit(counters, largest)

  counters.any(counter => counter.abs() > largest)
}

// Subtracts each counter from its partner. Returns none if a result would be too large.
pub fn difference(later: [Counter], earlier: [Counter]) -> List<Counter>? {
  require later.size == earlier.size
  claim if result is some(net) { is_difference(later, earlier, net) }
  claim (result is not none) == are_within(later, earlier, largest)

  // A list that was left to grow would have spare room, which the memory budget has no place for.
  var counters = List<Counter>()
  counters.reserve_exact(later.size)
  for at, count in later {
    net = count - earlier[at]
    if net < -largest or net > largest { return none }
    counters.push(net)
  }

  counters
}

// Adds each counter to its partner. Returns none if a result would be too large.
pub fn merge(these: [Counter], those: [Counter]) -> List<Counter>? {
  require these.size == those.size
  claim if result is some(both) { is_merge(these, those, both) }
  claim (result is not none) == can_merge(these, those, largest)

  var counters = List<Counter>()
  counters.reserve_exact(these.size)
  for at, count in these {
    sum = count + those[at]
    if sum < -largest or sum > largest { return none }
    counters.push(sum)
  }

  counters
}

pub spec fn stays_in_reach(counter: Int, change: Int) -> Bool {
  (counter + change).abs() <= max(1 << 55, counter.abs())
}

// The number is written out, so that lowering `ceiling` can't move the claims with it.
pub spec fn overflows(counter: Int, change: Int) -> Bool { (counter + change).abs() > 3 << 54 }

// Whether no counter is further from 0 than the limit.
pub spec fn all_fit(counters: [Int], limit: Int) -> Bool {
  every counter in counters { -limit <= counter <= limit }
}

pub spec fn is_difference(later: [Int], earlier: [Int], net: [Int]) -> Bool {
  later.size == net.size
    and earlier.size == net.size
    and every at in 0..net.size { net[at] == later[at] - earlier[at] }
}

// Whether each counter is at most this far from its partner.
pub spec fn are_within(these: [Int], those: [Int], distance: Int) -> Bool {
  these.size == those.size
    and every at in 0..these.size { -distance <= these[at] - those[at] <= distance }
}

pub spec fn is_merge(these: [Int], those: [Int], both: [Int]) -> Bool {
  these.size == both.size
    and those.size == both.size
    and every at in 0..both.size { both[at] == these[at] + those[at] }
}

// Whether each counter and its partner add up to no further from 0 than the limit.
pub spec fn can_merge(these: [Int], those: [Int], limit: Int) -> Bool {
  these.size == those.size
    and every at in 0..these.size { -limit <= these[at] + those[at] <= limit }
}
