// Asks the same questions of the same values under many seeds, and judges each question by itself.
// The other accuracy tests pool their questions, where a few bad ones can hide among the good.
import percentiles { Percent, Population, Settings }
import random
import ./builders { population_of }

const seeds = 1000
const copies = 20

// Some hundreds of values from all over the Ints. At the default settings, they leave about half of
// the readings at every scale out by 1, which is when rounding matters most.
fn scattered(count: Size) -> List<Int> {
  var rng = random.new(-1)
  List.filled_by(count, _ => Int.wrap(rng.next()))
}

fn is_missed(population: Population, sorted: [Int], rank: Int) -> Bool {
  found = population.percentile(Percent.units(rank * 100_000_000 / sorted.size))
  not (found.low <= sorted[rank - 1] <= found.high)
}

test "a percentile's bounds hold at the last copy of 0x3333_3333_3333_3333" {
  set_time_limit(120s)
  value = 0x3333_3333_3333_3333
  sorted = (List.filled(copies, value) + scattered(400)).sorted()
  rank = sorted.partition_point(v => v <= value)
  var misses = 0
  for seed in 0..seeds {
    misses += Int(is_missed(population_of(Settings { seed }, sorted), sorted, rank))
  }

  // Of 1,000 seeds 10 may be expected to miss, and twice that would be three deviations out.
  expect misses <= seeds / 50
}

// A value's bits are the turns that lead to it, so these take every way down that repeats within
// four scales.
const patterns: List<Int> =
  List.filled_by(16, digit => Int.wrap(u64(digit) * 0x1111_1111_1111_1111))

data Tally { excess: Int = 0, rank_misses: Int = 0, first_misses: Int = 0, last_misses: Int = 0 }

test "whatever a value's bits, its rank has no bias, and its margin and bounds hold" {
  set_time_limit(480s)
  sorted = (patterns.repeat(copies) + scattered(400)).sorted()
  var tallies = patterns.map(_ => Tally {})
  for seed in 0..seeds {
    population = population_of(Settings { seed }, sorted)
    for at, value in patterns {
      first = sorted.partition_point(v => v < value) + 1
      last = sorted.partition_point(v => v <= value)
      rank = population.rank(value)
      edit tally = tallies[at]
      tally.excess += rank.count - last
      tally.rank_misses += Int((rank.count - last).abs() > rank.margin)
      tally.first_misses += Int(is_missed(population, sorted, first))
      tally.last_misses += Int(is_missed(population, sorted, last))
    }
  }

  // A rank is out by about 3, so a mean of 0.4 would be four deviations out.
  expect tallies.filter(tally => tally.excess.abs() > seeds * 4 / 10) == []
  for tally in tallies {
    expect tally.rank_misses <= seeds / 50
    expect tally.first_misses <= seeds / 50 and tally.last_misses <= seeds / 50
  }
}
