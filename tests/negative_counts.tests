// When a percentile is refused, and when it mustn't be.
import percentiles { Percent, Population, Settings }
import ./builders { apply, population_of, thousand }

const ten_million = Settings { lowest: 0, highest: 9_999_999 }

// The change since a snapshot, all of whose values have left.
fn turnover(settings: Settings, gone: [Int], arrived: [Int]) -> Population {
  var population = population_of(settings, gone)
  snapshot = population
  for value in gone { population.remove(value) }
  for value in arrived { population.insert(value) }
  population.minus(snapshot)
}

test "a difference whose gains outweigh its losses has ranks, but no percentiles" {
  var population = Population.new()
  for value in 5000..6000 { population.insert(value) }
  snapshot = population
  for value in 5000..6000 { population.remove(value) }
  for value in 8000..9500 { population.insert(value) }

  change = population.minus(snapshot)
  expect change.size() == 500
  expect "{change.rank(7999)}" == "-1000 ± 0"
  expect "{population.percentile(50)}" == "about 8749 (8749 to 8749)"
  percent: Percent = each(0, 50, 100)
  expect change.percentile(percent) fails :negative_count
}

test "a difference whose gains and losses balance isn't called empty" {
  settings = each(Settings {}, ten_million, thousand)
  change = turnover(settings, [100], [200])
  expect change.size() == 0
  expect change.percentile(50) fails :negative_count
}

test "a loss between two gains in the same exact block is noticed" {
  change = turnover(ten_million, [500], [200, 700])
  expect change.size() == 1
  expect change.percentile(50) fails :negative_count
}

test "a population is refused until its missing value is inserted" {
  var population = population_of(Settings {}, [100, 200, 300])
  population.remove(99)
  expect population.percentile(50) fails :negative_count
  population.insert(99)
  expect "{population.percentile(50)}" == "about 200 (200 to 200)"
}

test "a difference with only gains has percentiles" {
  var population = Population.new()
  for value in 5000..6000 { population.insert(value) }
  snapshot = population
  for value in 8000..9500 { population.insert(value) }
  expect "{population.minus(snapshot).percentile(50)}" == "about 8749 (8749 to 8749)"
}

test "a population whose updates have all been undone is empty" {
  var population = population_of(Settings {}, [100])
  population.remove(100)
  expect population.percentile(50) fails :empty

  var refused = population_of(Settings {}, [100, 200, 300])
  refused.remove(99)
  expect refused.minus(refused).percentile(50) fails :empty
}

test "rows that add up to just the size are sound" {
  settings = Settings { memory_bytes: 5200, seed: each(0..100) }
  expect population_of(settings, List.filled(1000, 7)).percentile(50).value == 7
}

// With eight values to choose from, updates often undo each other.
type Pick = Int where 0 <= it < 8
type Spacing = Int where 1 <= it < 60

// No two of these values are a pair, and a row has hundreds of counters, so a negative count could
// only hide by colliding in all five rows.
test "a few values, at any spacing, are refused just when the true counts say so" (
  updates: [(Pick, Bool)],
  spacing: Spacing,
  percent: Percent,
) {
  var population = Population.new(), counts = [0; 8]
  for (pick, is_insert) in updates {
    value = pick << spacing
    apply(edit population, value, is_insert)
    counts[pick] += if is_insert { 1 } else { -1 }

    if counts.any(count => count < 0) {
      expect population.percentile(percent) fails :negative_count
    } else if counts.sum() == 0 {
      expect population.percentile(percent) fails :empty
    } else {
      expect not population.percentile(percent).is_exact
    }
  }
}

// Doubling takes the rows' totals past 2^64, while the size and every exact counter stay 0.
test "gains and losses of any size are refused, and updates to them leave no trace" {
  settings = Settings { lowest: 0, highest: (1 << 34) - 1, memory_bytes: 8 << 20 }
  gone = List.filled_by(4096, i => 4 * i)
  var change = turnover(settings, gone, gone.map(value => value + 2)), doublings = 0
  loop {
    expect change.percentile(50) fails :negative_count
    expect Population.new(settings).minus(change).percentile(50) fails :negative_count
    change = change.plus(change) catch :too_large { break }
    doublings += 1
  }

  expect doublings >= 50 and change.size() == 0 and change.exact_block_size() >= 4 * 4096
  before = change
  for value in gone { change.insert(value) }
  expect change.percentile(50) fails :negative_count
  for value in gone { change.remove(value) }
  expect change == before
  expect change.minus(before).percentile(50) fails :empty
}

// Any range accepts these, and a wide one gets noisy sketches.
type TightBudget = Int where 5200 <= it <= 40_000

test "with any settings, there's a percentile once every missing value has been inserted" (
  first: Int,
  others: [Int],
  missing: [Int],
  memory_bytes: TightBudget,
  seed: Int,
  percent: Percent,
) {
  all = ([first] + others + missing).sorted()
  settings = Settings { lowest: all[0], highest: all[all.size - 1], memory_bytes, seed }
  var population = population_of(settings, [first] + others)
  answer = population.percentile(percent)
  for value in missing { population.remove(value) }
  for value in missing { population.insert(value) }
  expect population.percentile(percent) == answer
}

test "a negative count that neither check shows goes unnoticed" {
  change = turnover(Settings {}, [500, 500], List.filled_by(1000, i => i))
  expect not change.percentile(50).is_exact
}
