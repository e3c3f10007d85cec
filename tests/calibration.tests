// Measures how often a margin is missed, closely enough to tell 1 time in 100 from 1.2.
//
// The other accuracy tests can't. They ask few questions, and their counts are so small that an
// error often ties with its margin, which hides a margin that's a little too narrow.
import percentiles { Percent, Population, Settings }
import random

const values = 1024
const seeds = 1000
const questions_per_seed = 100
const questions = seeds * questions_per_seed

// A random count of up to 1,023 for each value, by a coin toss for each bit.
fn random_counts(seed: Int) -> List<Int> {
  var counts = List.filled(values, 0), rng = random.new(seed + seeds)
  for _ in 0..10 {
    for edit count in counts { count = 2 * count + Int(rng.chance(0.5)) }
  }

  counts
}

fn with_counts(counts: [Int], memory_bytes: Size, seed: Int) -> Population {
  var population = Population.new(Settings { lowest: 0, highest: values - 1, memory_bytes, seed })
  for value, count in counts { population.insert_many(value, count) }
  population
}

test "a count misses its margin 1 time in 100" {
  set_time_limit(120s)
  var misses = 0
  for seed in 0..seeds {
    counts = random_counts(seed)
    population = with_counts(counts, 6500, seed)
    expect population.exact_block_size() == 8
    var rng = random.new(seed)
    for _ in 0..questions_per_seed {
      // No exact block ends at an even value.
      value = 2 * rng.below(values / 2)
      estimate = population.rank(value)
      misses += Int((estimate.count - counts[..=value].sum()).abs() > estimate.margin)
    }
  }

  // 1,000 are expected, with a standard deviation of about 35.
  expect 850 <= misses <= 1120
}

// The bounds are only at risk when a percentile falls at the very edge of one value's ranks. So
// this asks on both sides of an edge, and counts a miss if either misses.
test "at the edge between two values, percentiles miss their bounds at most 1 time in 100" {
  set_time_limit(120s)
  (memory_bytes, block_size) = each((13_000, 2), (6500, 8))
  var misses = 0
  for seed in 0..seeds {
    counts = random_counts(seed)
    population = with_counts(counts, memory_bytes, seed)
    expect population.exact_block_size() == u64(block_size)
    var rng = random.new(seed)
    for _ in 0..questions_per_seed / 2 {
      value = 2 * rng.below(values / 2)
      edge = counts[..=value].sum()
      misses += Int([edge, edge + 1].any(rank => is_missed(population, counts, rank)))
    }
  }

  // With one hashed scale 500 are expected, with a standard deviation of about 30. With more, the
  // bounds are cautious.
  expect misses <= 590 and (misses >= 400 or block_size > 2)
}

fn is_missed(population: Population, counts: [Int], rank: Int) -> Bool {
  found = population.percentile(Percent.units(rank * 100_000_000 / population.size()))
  counts[..found.low].sum() >= rank or counts[..=found.high].sum() < rank
}
