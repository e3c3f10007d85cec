type Small = Int where -40 <= it <= 60

const small = Settings { lowest: -40, highest: 60 }

fn population_of(settings: Settings, values: [Int]) -> Population {
  var population = Population.new(settings)
  for value in values { population.insert(value) }
  population
}

fn apply(edit population: Population, value: Int, is_insert: Bool) {
  if is_insert { population.insert(value) } else { population.remove(value) }
}

// The plain version of a range count.
fn true_count(updates: [(Small, Bool)], low: Int, high: Int) -> Int {
  inside = updates.filter(((value, _)) => low <= value <= high)
  inside.sum(((_, is_insert)) => if is_insert { 1 } else { -1 })
}

test "ranks and range counts include their ends" {
  var population = population_of(small, [-40, 3, 3, 7, 20, 60])
  population.remove(7)
  expect population.size() == 5
  expect [-41, -40, 2, 3, 59, 60, 61].map(v => population.rank(v).count) == [0, 1, 1, 3, 4, 5, 5]
  expect population.count_between(3, 20).count == 3
  expect population.count_between(20, 3).count == 0
  expect population.count_between(Int.min_value(), Int.max_value()).count == 5
}

test "a value outside the range is refused, and changes nothing" {
  var population = population_of(small, [1])
  value = each(Int.min_value(), -41, 61, Int.max_value())
  expect population.insert(value) fails OutOfRange { .. }
  expect population.remove(value) fails OutOfRange { .. }
  expect population == population_of(small, [1])
}

test "settings that can't work are refused" {
  expect Population.new(Settings { lowest: 1, highest: 0 }) fails :lowest_above_highest
  expect Population.new(Settings { memory_bytes: 100 }) fails :too_little_memory
}

test "a range of one value needs one counter" {
  population = population_of(Settings { lowest: 9, highest: 9, memory_bytes: 8 }, [9, 9])
  expect population.rank(8).count == 0 and population.rank(9).count == 2
}

test "with room for every scale, every count is exact" (
  updates: [(Small, Bool)],
  low: i8,
  high: i8,
) {
  var population = Population.new(small)
  for (value, is_insert) in updates { apply(edit population, value, is_insert) }
  estimate = population.count_between(low, high)
  expect estimate.is_exact and estimate.count == true_count(updates, low, high)
}

test nearest_rank {
  0, 10                => 1
  10, 10               => 1
  10.000001, 10        => 2
  // As floats, 0.07 * 100 is a little over 7.
  7, 100               => 7
  99.9, 1000           => 999
  100, Int.max_value() => Int.max_value()
}

type WholePercent = Int where 0 <= it <= 100

// The plain version of a percentile.
fn true_percentile(sorted: [Int], percent: WholePercent) -> Int {
  at = sorted.size.partition_point(i => (i + 1) * 100 < percent * sorted.size)
  sorted[at]
}

fn percent_of(whole: WholePercent) -> Percent { Percent.units(whole * 1_000_000) }

test "with room for every scale, every percentile is exact" (
  stay: [Small],
  leave: [Small],
  percent: WholePercent,
) {
  var population = population_of(small, (leave + stay).map(v => Int(v)))
  for value in leave { population.remove(value) }
  if stay.is_empty() {
    expect population.percentile(percent_of(percent)) fails :empty
    return
  }

  found = population.percentile(percent_of(percent))
  expect found.is_exact and found.value == true_percentile(stay.map(v => Int(v)).sorted(), percent)
}

test "there's no percentile while a removal is waiting for its insertion" {
  var population = population_of(small, [1, 2, 3])
  population.remove(9)
  expect population.percentile(50) fails :negative_count
  population.insert(9)
  expect population.percentile(50).value == 2
}
