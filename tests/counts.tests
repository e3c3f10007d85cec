// Updates that give a count with the value.
import percentiles { CountError, Population, Settings }
import random
import ./builders {
  SmallBudget, SmallValue, apply, doubled, population_of, small, thousand, updated,
}

fn report(edit population: Population, value: Int, count: Int, is_insert: Bool) {
  if is_insert {
    population.insert_many(value, count)
  } else {
    population.remove_many(value, count)
  }
}

test "a value weighs as much as its count" {
  var prices = Population.new(thousand)
  prices.insert_many(10, 300)
  prices.insert_many(20, 100)
  prices.insert_many(30, 600)
  expect prices.size() == 1000 and "{prices.rank(20)}" == "exactly 400"
  expect "{prices.percentile(30)}" == "exactly 10"
  expect "{prices.percentile(40)}" == "exactly 20"
  expect "{prices.percentile(40.1)}" == "exactly 30"

  prices.remove_many(30, 500)
  expect prices.size() == 500 and "{prices.percentile(50)}" == "exactly 10"
}

test "what's inserted with counts saves as single insertions do, and can be removed singly" {
  var population = Population.new()
  for i in 0..100 { population.insert_many(i * i, i) }

  values = List.filled_by(100, i => List.filled(i, i * i)).flat_map(copies => copies)
  singly = population_of(Settings {}, values)
  expect values.size == 4950 and population == singly and population.save() == singly.save()
  expect "{population.percentile(50)}" == "about 4900 (4900 to 5041)"

  for value in values { population.remove(value) }
  expect population.percentile(50) fails :empty
}

test "a count is the same as that many single updates" (
  budget: SmallBudget,
  seed: Int,
  reports: [(SmallValue, u8, Bool)],
) {
  settings = small(budget, seed)
  var population = Population.new(settings), singles = List<(SmallValue, Bool)>()
  for (value, count, is_insert) in reports {
    report(edit population, value, count, is_insert)
    singles.grow_by(count, (value, is_insert))
  }

  expect population == updated(settings, singles)
}

// Far too many to make singly, and few enough that no generated list fills a counter.
type Large = Int where 0 <= it <= 1 << 44

fn reported(settings: Settings, reports: [(SmallValue, Large, Bool)]) -> Population {
  var population = Population.new(settings)
  for (value, count, is_insert) in reports { report(edit population, value, count, is_insert) }
  population
}

test "large counts can be reordered, split, subtracted and undone" (
  budget: SmallBudget,
  seed: Int,
  earlier: [(SmallValue, Large, Bool)],
  later: [(SmallValue, Large, Bool)],
) {
  settings = small(budget, seed)
  var whole = reported(settings, earlier + later)
  var shuffled = earlier + later
  var rng = random.new(seed)
  rng.shuffle(edit shuffled)
  expect reported(settings, shuffled) == whole
  expect reported(settings, earlier).plus(reported(settings, later)) == whole
  expect whole.minus(reported(settings, earlier)) == reported(settings, later)

  for (value, count, is_insert) in later { report(edit whole, value, count, not is_insert) }
  expect whole == reported(settings, earlier)
}

test "with large counts, exact answers are true and there's always a percentile" (
  budget: SmallBudget,
  seed: Int,
  offers: [(SmallValue, Large)],
) {
  population = reported(small(budget, seed), offers.map(((value, count)) => (value, count, true)))
  lowest = population.settings.lowest
  ranks = List.filled_by(101, offset => {
    offers.sum(((value, count)) => if value <= lowest + offset { count } else { 0 })
  })

  for offset, rank in ranks {
    estimate = population.rank(lowest + offset)
    if estimate.is_exact { expect estimate.count == rank }
  }

  if ranks[100] == 0 {
    expect population.percentile(50) fails :empty
    return
  }

  step = Int(population.exact_block_size())
  median = ranks.partition_point(rank => 2 * rank < ranks[100])
  expect (population.percentile(50).value - lowest) / step == median / step
}

test "a count of 0 changes nothing, and nor does one below 0, which is refused" {
  is_insert = each(true, false)
  var population = population_of(thousand, [5])
  report(edit population, 5, 0, is_insert)
  expect population == population_of(thousand, [5])

  expect report(edit population, 5, each(-1, Int.min_value()), is_insert) fails :count_below_zero
  expect population == population_of(thousand, [5])
}

test "a value outside the range is refused in the same words, whatever the count" {
  var population = population_of(thousand, [5]), message = ""
  value = each(1000, -1)
  count = each(3, 0, -1, Int.min_value(), Int.max_value())
  report(edit population, value, count, each(true, false)) catch reason { message = "{reason}" }
  expect message == "{value} is outside the population's range"
  expect population == population_of(thousand, [5])
}

test "a count is refused in its own words" {
  expect CountError.all.map(error => "{error}") == [
    "the count is below zero",
    "the update would leave the population with a count that's too large",
  ]
}

fn refused_value(edit population: Population, value: Int) -> Int? {
  population.insert(value) catch reason { return reason.value }
  population.remove(value) catch reason { return reason.value }
  none
}

test "a single update still fails with OutOfRange alone" {
  var population = Population.new(thousand)
  expect refused_value(edit population, 1000) == 1000
}

test "more can be removed than are there" {
  var population = Population.new()
  for value in [100, 200, 300] { population.insert_many(value, 5) }
  population.remove_many(200, 7)
  expect population.size() == 8
  expect population.percentile(50) fails :negative_count

  population.insert_many(200, 2)
  expect "{population.percentile(50)}" == "about 100 (100 to 100)"
}

test "files can be counted once for each byte" {
  var bytes = Population.new(Settings { lowest: 0, highest: 1 << 40 })
  bytes.insert_many(4096, 4_096_000)
  bytes.insert_many(1_000_000, 50_000_000)
  snapshot = bytes
  bytes.insert_many(5_000_000_000, 5_000_000_000)
  expect bytes.size() == 5_054_096_000
  expect "{bytes.rank(1_000_000)}" == "54096000 ± 0"
  expect "{bytes.percentile(50)}" == "about 5000000000 (5000000000 to 5000000000)"

  bytes.remove_many(5_000_000_000, 5_000_000_000)
  expect bytes == snapshot
}

test "counts agree with sums, and apply to a loaded population" {
  sum = doubled(population_of(Settings {}, [7]), 20)
  var counted = Population.new()
  counted.insert_many(7, 1_048_576)
  expect sum == counted

  var loaded = Population.load(sum.save())
  loaded.remove_many(7, 1_048_575)
  expect loaded == population_of(Settings {}, [7])
}

test "a count that's too large is refused, and changes nothing" {
  settings = each(thousand, Settings { memory_bytes: 5200 })
  var population = population_of(settings, [5], removed: [900])
  count = each((1 << 55) + 1, 3 << 54, 3 << 55, (3 << 55) + 1, Int.max_value())
  expect report(edit population, 7, count, each(true, false)) fails :too_large
  expect population == population_of(settings, [5], removed: [900])
}

test "a count can reach 2^55 either way, and single updates can carry on from there" {
  settings = each(thousand, Settings { memory_bytes: 5200 })
  is_insert = each(true, false)
  var population = Population.new(settings)
  report(edit population, 7, 1 << 55, is_insert)
  expect report(edit population, 7, 1, is_insert) fails :too_large
  expect population.save() fails :too_large

  for _ in 0..3 { apply(edit population, 7, is_insert) }
  expect population.size().abs() == (1 << 55) + 3 and population.rank(7).count == population.size()

  // A count can still leave it as it is, or bring it back.
  report(edit population, 7, 0, is_insert)
  report(edit population, 7, 1, not is_insert)
  report(edit population, 7, (1 << 55) + 2, not is_insert)
  expect population == Population.new(settings)
}

test "single updates carry on from a count of five billion" {
  var population = Population.new(each(Settings {}, thousand))
  population.insert_many(7, 5_000_000_000)
  population.insert(7)
  expect population.size() == 5_000_000_001

  population.remove(7)
  population.remove(7)
  expect population.size() == 4_999_999_999
}

test "a count is too large if just the size would be, or just a hashed counter" {
  var spread = Population.new(thousand)
  for value in [0, 999] { spread.insert_many(value, 1 << 54) }
  before = spread
  expect spread.insert_many(500, 1) fails :too_large
  expect spread == before

  var balanced = Population.new()
  balanced.insert_many(6, 1 << 54)
  balanced.remove_many(7, 1 << 54)
  snapshot = balanced
  expect balanced.size() == 0
  expect balanced.insert_many(6, 1) fails :too_large
  expect balanced == snapshot
}

test "a count that's refused at the last scale leaves a negative count as it was" {
  var population = Population.new(thousand)
  population.insert_many(0, 1 << 55)
  population.remove(999)
  before = population
  expect population.insert_many(999, 2) fails :too_large
  expect population == before
  expect population.percentile(50) fails :negative_count

  population.insert_many(999, 1)
  expect population.size() == 1 << 55 and "{population.percentile(100)}" == "exactly 0"
}
