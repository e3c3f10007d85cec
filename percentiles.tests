import random
import ./tests/builders {
  SmallBudget, SmallValue, population_of, small, small_range, thousand, updated,
}

// The plain version of a range count.
fn true_count(updates: [(SmallValue, Bool)], low: Int, high: Int) -> Int {
  inside = updates.filter(((value, _)) => low <= value <= high)
  inside.sum(((_, is_insert)) => if is_insert { 1 } else { -1 })
}

test "ranks and range counts include their ends" {
  var population = population_of(small_range, [-40, 3, 3, 7, 20, 60])
  population.remove(7)
  expect population.size() == 5
  expect [-41, -40, 2, 3, 59, 60, 61].map(v => population.rank(v).count) == [0, 1, 1, 3, 4, 5, 5]
  expect population.count_between(3, 20).count == 3
  expect population.count_between(20, 3).count == 0
  expect population.count_between(Int.min_value(), Int.max_value()).count == 5
}

test "a range is cut to fit, and has exactly 0 values if it's backward or wholly outside" {
  settings = Settings { lowest: -500, highest: 9_999_999, memory_bytes: 16 << 10 }
  population = population_of(settings, [-500, 3, 9_999_999])
  for (low, high) in [(Int.min_value(), -501), (10_000_000, Int.max_value()), (4, 2)] {
    expect "{population.count_between(low, high)}" == "exactly 0"
  }

  expect "{population.count_between(-501, 10_000_000)}" == "exactly 3"
  expect "{population.count_between(3, 3)}" == "1 ± 0"
}

test "a value outside the range is refused, and changes nothing" {
  var population = population_of(small_range, [1])
  value = each(Int.min_value(), -41, 61, Int.max_value())
  expect population.insert(value) fails OutOfRange { .. }
  expect population.remove(value) fails OutOfRange { .. }
  expect population == population_of(small_range, [1])
}

test "settings that can't work are refused" {
  expect Population.new(Settings { lowest: 1, highest: 0 }) fails :lowest_above_highest
  expect Population.new(Settings { memory_bytes: 100 }) fails :too_little_memory
  for memory_bytes in 0..432 {
    expect Population.new(Settings { ..small_range, memory_bytes }) fails :too_little_memory
  }
}

test "settings are refused in their own words, and for their range first" {
  (settings, expected) = each(
    (Settings { lowest: 1, highest: 0, memory_bytes: 0 }, "the lowest value is above the highest"),
    (
      Settings { lowest: 0, highest: 0, memory_bytes: 7 },
      "memory_bytes is too small for this range",
    ),
  )
  var message = ""
  _ = Population.new(settings) catch reason { message = "{reason}" }
  expect message == expected
}

test "any range keeps to its budget, with every scale exact that fits an equal share" (
  a: Int,
  b: Int,
  memory_bytes: u16,
) {
  settings = Settings { lowest: min(a, b), highest: max(a, b), memory_bytes }
  span = i128(settings.highest) - settings.lowest
  scales = u64(span).bit_width() + 1
  var population = Population.new(settings) catch :too_little_memory {
    expect memory_bytes < 80 * scales
    return
  }

  population.insert(a)
  population.insert(b)
  expect population.bytes_used() <= memory_bytes
  expect population.size() == 2 and population.rank(settings.highest).count == 2
  expect settings.lowest <= population.percentile(0).low
  expect population.percentile(100).high <= settings.highest

  // The coarsest hashed scale has blocks of half this size.
  step = i128(population.exact_block_size())
  if step > 1 {
    expect (span / (step / 2) + 1) * 8 > Int(memory_bytes) / scales
  }
}

test "a budget is put to use" {
  expect Population.new().bytes_used() > 1_040_000
  expect Population.new(Settings { lowest: 0, highest: 255 }).bytes_used() == 511 * 8
}

test "a range of one value needs one counter" {
  population = population_of(Settings { lowest: 9, highest: 9, memory_bytes: 8 }, [9, 9])
  expect population.rank(8).count == 0 and population.rank(9).count == 2
}

test "a range of one value can be at either end of the Ints" {
  (value, expected) = each(
    (Int.max_value(), "exactly 9223372036854775807"),
    (Int.min_value(), "exactly -9223372036854775808"),
  )
  var population = Population.new(Settings { lowest: value, highest: value, memory_bytes: 8 })
  population.insert_many(value, 3)
  expect "{population.rank(value)}" == "exactly 3"
  expect "{population.percentile(0)}" == expected and "{population.percentile(100)}" == expected
}

test "with room for every scale, every count is exact" (
  updates: [(SmallValue, Bool)],
  low: i8,
  high: i8,
) {
  estimate = updated(small_range, updates).count_between(low, high)
  expect estimate.is_exact and estimate.count == true_count(updates, low, high)
}

test nearest_rank {
  0, 10                => 1
  10, 10               => 1
  10.000001, 10        => 2
  // As floats, 0.07 * 100 is a little over 7.
  7, 100               => 7
  99.9, 1000           => 999
  100, Int.max_value() => Int.max_value()
}

type WholePercent = Int where 0 <= it <= 100

// The plain version of a percentile.
fn true_percentile(sorted: [Int], percent: WholePercent) -> Int {
  at = sorted.size.partition_point(i => (i + 1) * 100 < percent * sorted.size)
  sorted[at]
}

fn percent_of(whole: WholePercent) -> Percent { Percent.units(whole * 1_000_000) }

test "with room for every scale, every percentile is exact" (
  stay: [SmallValue],
  leave: [SmallValue],
  percent: WholePercent,
) {
  var population = population_of(small_range, (leave + stay).map(v => Int(v)))
  for value in leave { population.remove(value) }
  if stay.is_empty() {
    expect population.percentile(percent_of(percent)) fails :empty
    return
  }

  found = population.percentile(percent_of(percent))
  value = true_percentile(stay.map(v => Int(v)).sorted(), percent)
  expect found == Percentile { value, low: value, high: value, is_exact: true }
}

test "a percent's sixth decimal place picks out one value in a hundred million" {
  var population = population_of(thousand, [2])
  population.insert_many(1, 99_999_999)
  expect "{population.percentile(99.999999)}" == "exactly 1"
  expect "{population.percentile(100)}" == "exactly 2"

  population.insert(2)
  expect "{population.percentile(99.999999)}" == "exactly 2"
}

test "a percentile is refused in its own words" {
  var population = Population.new(thousand), message = ""
  _ = population.percentile(50) catch reason { message = "{reason}" }
  expect message == "the population is empty"

  population.remove(5)
  _ = population.percentile(50) catch reason { message = "{reason}" }
  expect message == "a value has been removed more often than it was inserted"
}

test "there's no percentile while a removal is waiting for its insertion" {
  var population = population_of(small_range, [1, 2, 3])
  population.remove(9)
  expect population.percentile(50) fails :negative_count
  population.insert(9)
  expect population.percentile(50).value == 2
}

test "inserting and then removing a value leaves no trace" (
  budget: SmallBudget,
  seed: Int,
  updates: [(SmallValue, Bool)],
  value: SmallValue,
) {
  before = updated(small(budget, seed), updates)
  expect updated(small(budget, seed), [(value, true)] + updates) != before
  expect updated(small(budget, seed), [(value, true)] + updates + [(value, false)]) == before
}

test "the order of updates doesn't matter" (
  budget: SmallBudget,
  seed: Int,
  updates: [(SmallValue, Bool)],
) {
  var shuffled = copy updates, rng = random.new(seed)
  rng.shuffle(edit shuffled)
  expect updated(small(budget, seed), shuffled) == updated(small(budget, seed), updates)
}

test "a range is exact just when it's made of whole exact blocks" (
  budget: SmallBudget,
  updates: [(SmallValue, Bool)],
  low: SmallValue,
) {
  population = updated(small(budget, 0), updates)
  step = Int(population.exact_block_size())
  for high in low..=60 {
    estimate = population.count_between(low, high)
    expect estimate.is_exact == ((low + 40) % step == 0 and (high == 60 or (high + 41) % step == 0))
    if estimate.is_exact {
      expect estimate.count == true_count(updates, low, high) and estimate.margin == 0
    }
  }
}

test "the counts of neighboring ranges add up" (
  budget: SmallBudget,
  updates: [(SmallValue, Bool)],
  ends: [SmallValue; 3],
) {
  population = updated(small(budget, 0), updates)
  [a, b, c] = ends.sorted() else panic("there are three")
  parts = population.count_between(a, b).count + population.count_between(b + 1, c).count
  expect parts == population.count_between(a, c).count
}

test "a higher percentile is never a lower value, or outside the range" (
  budget: SmallBudget,
  value: SmallValue,
  others: [SmallValue],
) {
  population = updated(small(budget, 0), ([value] + others).map(v => (v, true)))
  values = List.filled_by(101, percent => population.percentile(percent_of(percent)).value)
  expect values.is_sorted() and values[0] >= -40 and values[100] <= 60
}

test "a few values from anywhere among the Ints are found through the hashed scales" {
  values = [Int.min_value(), -5_000_000_000, -1, 0, 0, 1, 77, 1 << 40, Int.max_value() - 1]
  var population = population_of(Settings {}, values + [Int.max_value(), 12])
  population.remove(12)
  expect population.exact_block_size() == 1 << 53
  expect values.map(v => population.rank(v).count) == [1, 2, 3, 5, 5, 6, 7, 8, 9]
  expect not population.rank(77).is_exact and population.rank(-1).is_exact
  for i, value in values {
    expect population.percentile(percent_of(10 * i + 10)).value == value
  }

  expect population.percentile(100).value == Int.max_value()
  expect not population.percentile(50).is_exact
}

test "an estimate says how sure it is" {
  expect "{Estimate { count: 7, margin: 0, is_exact: true }}" == "exactly 7"
  expect "{Estimate { count: 7, margin: 0, is_exact: false }}" == "7 ± 0"
  expect "{Percentile { value: 7, low: 7, high: 7, is_exact: true }}" == "exactly 7"
  expect "{Percentile { value: 7, low: 5, high: 8, is_exact: false }}" == "about 7 (5 to 8)"
}

test "a percentile and its bounds are in the same exact block as the true value" (
  budget: SmallBudget,
  value: SmallValue,
  others: [SmallValue],
  percent: WholePercent,
) {
  values = [value] + others
  population = updated(small(budget, 0), values.map(v => (v, true)))
  step = Int(population.exact_block_size())
  found = population.percentile(percent_of(percent))
  block = (true_percentile(values.map(v => Int(v)).sorted(), percent) + 40) / step
  expect found.low <= found.value <= found.high
  expect (found.low + 40) / step == block and (found.high + 40) / step == block
}
