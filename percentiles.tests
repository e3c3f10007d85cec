type Small = Int where -40 <= it <= 60

const small = Settings { lowest: -40, highest: 60 }

fn population_of(settings: Settings, values: [Int]) -> Population {
  var population = Population.new(settings)
  for value in values { population.insert(value) }
  population
}

fn apply(edit population: Population, value: Int, is_insert: Bool) {
  if is_insert { population.insert(value) } else { population.remove(value) }
}

// The plain version of a range count.
fn true_count(updates: [(Small, Bool)], low: Int, high: Int) -> Int {
  inside = updates.filter(((value, _)) => low <= value <= high)
  inside.sum(((_, is_insert)) => if is_insert { 1 } else { -1 })
}

test "ranks and range counts include their ends" {
  var population = population_of(small, [-40, 3, 3, 7, 20, 60])
  population.remove(7)
  expect population.size() == 5
  expect [-41, -40, 2, 3, 59, 60, 61].map(v => population.rank(v).count) == [0, 1, 1, 3, 4, 5, 5]
  expect population.count_between(3, 20).count == 3
  expect population.count_between(20, 3).count == 0
  expect population.count_between(Int.min_value(), Int.max_value()).count == 5
}

test "a value outside the range is refused, and changes nothing" {
  var population = population_of(small, [1])
  value = each(Int.min_value(), -41, 61, Int.max_value())
  expect population.insert(value) fails OutOfRange { .. }
  expect population.remove(value) fails OutOfRange { .. }
  expect population == population_of(small, [1])
}

test "settings that can't work are refused" {
  expect Population.new(Settings { lowest: 1, highest: 0 }) fails :lowest_above_highest
  expect Population.new(Settings { memory_bytes: 100 }) fails :too_little_memory
}

test "a range of one value needs one counter" {
  population = population_of(Settings { lowest: 9, highest: 9, memory_bytes: 8 }, [9, 9])
  expect population.rank(8).count == 0 and population.rank(9).count == 2
}

test "with room for every scale, every count is exact" (
  updates: [(Small, Bool)],
  low: i8,
  high: i8,
) {
  var population = Population.new(small)
  for (value, is_insert) in updates { apply(edit population, value, is_insert) }
  estimate = population.count_between(low, high)
  expect estimate.is_exact and estimate.count == true_count(updates, low, high)
}
