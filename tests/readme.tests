// README.md's warnings quote answers. These check that it has the warnings, and that they're true.
import percentiles { Percent, Population, Settings }

const readme: Str = embed "../README.md"

fn five_hundred_of_each(values: Int) -> Population {
  var population = Population.new()
  for value in 0..values { population.insert_many(value, 500) }
  population
}

test "one wrong count can hide, though it's nearly half of all that was inserted" {
  var population = five_hundred_of_each(1000)
  population.remove_many(500, 240_000)
  median = "{population.percentile(50)}"
  suspect = "{population.count_between(500, 500)}"
  expect population.size() == 260_000
  expect median == "about 739 (739 to 739)" and suspect == "-239500 ± 0"
  expect readme.contains(median) and readme.contains(suspect)

  population.remove_many(500, 10_000)
  expect population.percentile(50) fails :negative_count
  population.insert_many(500, 250_000)
  expect "{population.percentile(50)}" == "about 499 (499 to 499)"
}

test "losses that are spread among the gains can hide, though they're most of what was inserted" {
  var population = Population.new()
  for pair in 0..100_000 {
    population.insert_many(2 * pair, 100)
    population.remove_many(2 * pair + 1, 80)
  }

  median = "{population.percentile(50)}"
  suspect = "{population.count_between(501, 501)}"
  expect median == "about 99998 (99792 to 100206)" and suspect == "-980 ± 1530"
  expect readme.contains(median) and readme.contains(suspect)
}

type Value = Int where 0 <= it < 1024

// Each is more than a value has, and at most half of all that's inserted.
type Loss = Int where 500 < it <= 256_000

test "a wrong count of up to half hides at any value, and counting that value shows it" (
  value: Value,
  drawn: Loss,
) {
  var population = five_hundred_of_each(1024)
  loss = each(drawn, 256_000)
  population.remove_many(value, loss)
  expect not population.percentile(50).is_exact

  suspect = population.count_between(value, value)
  expect suspect.count == 500 - loss and suspect.count + suspect.margin < 0
}

fn squares(settings: Settings, sign: Int = 1) -> Population {
  var population = Population.new(settings)
  for i in 0..100_000 { population.insert(sign * i * i) }
  population
}

test "a top percentile's upper bound is useless at the defaults, and close with a range" {
  wide = "{squares(Settings {}).percentile(99.99)}"
  close = "{squares(Settings { lowest: 0, highest: 1 << 40 }).percentile(99.99)}"
  expect wide == "about 9997451264 (9991781323 to 9007199254740991)"
  expect close == "about 9997885439 (9992941656 to 10200547327)"
  expect readme.contains(wide) and readme.contains(close)
}

// Values below 0 have the same trouble at the bottom, since an exact block ends at -1.
test "at either end and with any budget, it takes a range to keep the bounds close" {
  memory_bytes = each(64 << 10, 1 << 20, 64 << 20)
  (sign, percent): (Int, Percent) = each((1, 100), (-1, 0))
  wide = squares(Settings { memory_bytes }, sign).percentile(percent)
  expect wide.high - wide.low > 1 << 46

  ranged = squares(Settings { lowest: -(1 << 40), highest: 1 << 40, memory_bytes }, sign)
  close = ranged.percentile(percent)
  expect close.high - close.low < Int(ranged.exact_block_size()) <= 1 << 34
}

test "of 100,000 squares, just the top 30 ranks have a useless bound" {
  population = squares(Settings {})
  expect population.percentile(99.97).high < 10_000_000_000
  expect population.percentile(99.971).high > 1 << 50
}
