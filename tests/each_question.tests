// Asks the same questions of the same values under many seeds, and judges each question by itself.
// The other accuracy tests pool their questions, where a few bad ones can hide among the good.
import percentiles { Percent, Population, Settings }
import random

const seeds = 1000
const copies = 20

// Some hundreds of values from all over the Ints. At the default settings, they leave about half of
// the readings at every scale out by 1, which is when rounding matters most.
fn scattered(count: Size) -> List<Int> {
  var rng = random.new(-1)
  List.filled_by(count, _ => Int.wrap(rng.next()))
}

fn population_of(values: [Int], seed: Int) -> Population {
  var population = Population.new(Settings { seed })
  for value in values { population.insert(value) }
  population
}

fn is_missed(population: Population, sorted: [Int], rank: Int) -> Bool {
  found = population.percentile(Percent.units(rank * 100_000_000 / sorted.size))
  not (found.low <= sorted[rank - 1] <= found.high)
}

test "a percentile's bounds hold at the last copy of 0x3333_3333_3333_3333" {
  set_time_limit(120s)
  value = 0x3333_3333_3333_3333
  sorted = (List.filled(copies, value) + scattered(400)).sorted()
  rank = sorted.partition_point(v => v <= value)
  var misses = 0
  for seed in 0..seeds {
    misses += Int(is_missed(population_of(sorted, seed), sorted, rank))
  }

  // Of 1,000 seeds 10 may be expected to miss, and twice that would be three deviations out.
  expect misses <= seeds / 50
}
