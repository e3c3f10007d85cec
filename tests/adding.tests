// Sums of populations.
import percentiles { AdditionError, Population, Settings }
import random
import ./builders { SmallBudget, SmallValue, doubled, population_of, small, thousand, updated }

test "a value can enter one population and leave another" {
  a = population_of(thousand, [10, 20, 30])
  b = population_of(thousand, [20, 40], removed: [10])
  expect b.percentile(50) fails :negative_count

  sum = a.plus(b)
  expect sum.size() == 4
  expect "{sum.percentile(50)}" == "exactly 20"
  expect "{sum.percentile(75)}" == "exactly 30"
  expect "{sum.rank(20)}" == "exactly 2"
  expect sum.minus(b) == a
}

test "only a sum's own hashed counters decide whether it has a percentile" {
  missing = population_of(Settings {}, [100, 200, 300], removed: [99])
  expect missing.plus(population_of(Settings {}, [400])).percentile(50) fails :negative_count
  expect missing.plus(population_of(Settings {}, [99])).percentile(50).value == 200

  opposite = population_of(Settings {}, [99], removed: [100, 200, 300])
  expect missing.plus(opposite).percentile(50) fails :empty
}

test "however updates are split, and in whatever order they're added up, the sum has them all" (
  budget: SmallBudget,
  seed: Int,
  shares: [List<(SmallValue, Bool)>],
) {
  settings = small(budget, seed)
  var parts = shares.map(share => updated(settings, share)), rng = random.new(seed)
  parts.push(Population.new(settings))
  while parts.size > 1 {
    one = parts.swap_remove(rng.below(parts.size))
    other = parts.swap_remove(rng.below(parts.size))
    parts.push(one.plus(other))
  }

  expect parts[0] == updated(settings, shares.flat_map(share => share))
}

test "populations with different settings can't be added, however large they are" {
  other = each(
    Settings { ..thousand, lowest: -1 },
    Settings { ..thousand, highest: 1000 },
    Settings { ..thousand, memory_bytes: 2 << 20 },
    Settings { ..thousand, seed: 1 },
  )
  expect population_of(thousand, [10, 20, 30]).plus(Population.new(other)) fails :different_settings

  largest = doubled(population_of(thousand, [7]), 54)
  expect largest.plus(population_of(other, [7])) fails :different_settings
}

test "a sum's counters can be 2^54 from 0, and no more" {
  var largest = doubled(population_of(Settings {}, [7]), 54)
  expect largest.size() == 18_014_398_509_481_984
  expect "{largest.percentile(50)}" == "about 7 (7 to 7)"
  expect largest.plus(largest) fails :too_large
  expect largest.plus(population_of(Settings {}, [7])) fails :too_large

  removal = population_of(Settings {}, [], removed: [7])
  least = doubled(removal, 54)
  expect least.plus(removal) fails :too_large

  // A part may be over the limit, so long as the sum isn't.
  largest.insert(7)
  expect largest.plus(Population.new()) fails :too_large
  expect largest.plus(least) == population_of(Settings {}, [7])
}

test "a sum is too large if just its size is, or just a hashed counter" {
  spread = doubled(population_of(thousand, [0, 999]), 53)
  expect spread.plus(population_of(thousand, [500])) fails :too_large

  balanced = doubled(population_of(Settings {}, [6], removed: [7]), 53)
  expect balanced.size() == 0
  expect balanced.plus(population_of(Settings {}, [6])) fails :too_large
}

test "a sum fails in its own words" {
  expect AdditionError.all.map(error => "{error}") == [
    "only populations with the same settings can be added",
    "the sum has a count that's too large",
  ]
}
