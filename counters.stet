// What exact and hashed counters have in common.

// Whether an update is a removal or an insertion.
pub type Change = Int where it == -1 or it == 1

// Updates would take decades to get a counter this far from 0, but each subtraction can double one.
// Stopping here leaves room to add up a counter from every scale without overflow.
pub const largest = 1 << 54

// Subtracts each counter from its partner. Returns none if a result would be too large.
pub fn difference(later: [Int], earlier: [Int]) -> List<Int>? {
  require later.size == earlier.size
  claim if result is some(net) { is_difference(later, earlier, net) }
  claim (result is not none) == are_within(later, earlier, largest)

  var counters = List<Int>()
  for at, count in later {
    net = try count.checked_sub(earlier[at])
    if net < -largest or net > largest { return none }
    counters.push(net)
  }

  counters
}

pub spec fn is_difference(later: [Int], earlier: [Int], net: [Int]) -> Bool {
  later.size == net.size
    and earlier.size == net.size
    and every at in 0..net.size { net[at] == later[at] - earlier[at] }
}

// Whether each counter is at most this far from its partner.
pub spec fn are_within(these: [Int], those: [Int], distance: Int) -> Bool {
  these.size == those.size
    and every at in 0..these.size { -distance <= these[at] - those[at] <= distance }
}
