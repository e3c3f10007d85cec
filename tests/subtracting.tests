// Differences of populations.
import percentiles { Estimate, Population, Settings, SubtractionError }
import random
import ./builders {
  SmallBudget, SmallValue, apply, population_of, small, small_range, thousand, updated,
}

test "subtracting a snapshot leaves just the later updates" (
  budget: SmallBudget,
  seed: Int,
  before: [(SmallValue, Bool)],
  after: [(SmallValue, Bool)],
) {
  var population = updated(small(budget, seed), before)
  snapshot = population
  for (value, is_insert) in after { apply(edit population, value, is_insert) }
  expect population.minus(snapshot) == updated(small(budget, seed), after)
}

test "a difference counts what left as negative, and then has no percentiles" {
  change = population_of(small_range, [5, 30, 31]).minus(population_of(small_range, [1, 5]))
  expect change.size() == 1 and change.rank(10).count == -1
  expect change.percentile(50) fails :negative_count
}

test "populations with different settings can't be subtracted" {
  other = each(
    Settings { ..small_range, lowest: -41 },
    Settings { ..small_range, highest: 61 },
    Settings { ..small_range, memory_bytes: 500 },
    Settings { ..small_range, seed: 1 },
  )
  expect Population.new(small_range).minus(Population.new(other)) fails :different_settings
}

// This doubles a population, so a few calls take subtraction to its limit.
fn minus_its_negation(population: Population) -> Population {
  population.minus(Population.new(population.settings).minus(population))
}

test "the largest counts that subtraction can make are usable, and larger ones are refused" {
  settings = Settings { memory_bytes: 5200 }
  empty = Population.new(settings)
  var population = population_of(settings, [12345])
  for _ in 0..54 { population = minus_its_negation(population) }
  expect population.size() == 1 << 54 and population.rank(12345).count == 1 << 54
  expect population.percentile(99.9).value == 12345
  expect minus_its_negation(population) fails :too_large

  // Updates can go on past that, in either direction, though subtraction can't.
  var negated = empty.minus(population)
  population.insert(12345)
  negated.remove(12345)
  expect population.rank(12345).count == (1 << 54) + 1
  expect negated.rank(12345).count == -(1 << 54) - 1
  expect population.minus(empty) fails :too_large
  expect negated.minus(empty) fails :too_large
}

test "the largest counts of both signs can be asked about and updated" {
  settings = Settings { memory_bytes: each(5200, 40_000), seed: each(0..3) }
  has_negatives = each(false, true)
  var population = Population.new(settings), rng = random.new(settings.seed)
  values = [Int.min_value(), Int.max_value()] + List.filled_by(200, _ => Int.wrap(rng.next()))
  for value in values {
    apply(edit population, value, not has_negatives or rng.chance(0.5))
  }

  // Doubling stops once some counter is over 2^53.
  size = population.size()
  below_zero = population.rank(-1).count
  var factor = 1
  loop {
    population = minus_its_negation(population) catch :too_large { break }
    factor *= 2
  }

  expect factor >= 1 << 46 and population.size() == size * factor
  expect population.rank(-1) == Estimate { count: below_zero * factor, margin: 0, is_exact: true }
  for value in values[2..40] {
    through = population.rank(value)
    above = population.count_between(value + 1, Int.max_value())
    expect through.count + above.count == size * factor and through.margin == above.margin
  }

  if not has_negatives {
    found = population.percentile(50)
    expect found.low <= found.value <= found.high
  }

  before = population
  for value in values { population.insert(value) }
  expect population.minus(before) == population_of(settings, values)
}

test "a difference is too large if just its size is" {
  var spread = Population.new(thousand)
  for value in [0, 999] { spread.insert_many(value, 1 << 53) }
  expect spread.minus(population_of(thousand, [], removed: [500])) fails :too_large

  smaller = spread.minus(population_of(thousand, [500]))
  expect smaller.size() == (1 << 54) - 1
  expect smaller.percentile(50) fails :negative_count
}

test "a difference is too large if just a hashed counter is" {
  var balanced = Population.new()
  balanced.insert_many(6, 1 << 53)
  balanced.remove_many(7, 1 << 53)
  expect balanced.minus(population_of(Settings {}, [], removed: [6])) fails :too_large
  expect balanced.minus(population_of(Settings {}, [6])).size() == -1
}

test "a population may be over the limit, so long as the difference isn't" {
  settings = each(thousand, Settings {})
  var whole = Population.new(settings), half = Population.new(settings)
  whole.insert_many(7, 1 << 55)
  half.insert_many(7, 1 << 54)
  expect whole.minus(half) == half
  expect whole.minus(Population.new(settings)) fails :too_large
}

test "a difference fails in its own words" {
  expect SubtractionError.all.map(error => "{error}") == [
    "only populations with the same settings can be subtracted",
    "the difference has a count that's too large",
  ]
}
