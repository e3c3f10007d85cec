// README.md's warnings quote answers. These check that it has the warnings, and that they're true.
import percentiles { Population, Settings }

const readme: Str = embed "../README.md"

test "one wrong count can hide, though it's nearly half of all that was inserted" {
  var population = Population.new()
  for value in 0..1000 { population.insert_many(value, 500) }
  population.remove_many(500, 240_000)
  median = "{population.percentile(50)}"
  suspect = "{population.count_between(500, 500)}"
  expect population.size() == 260_000
  expect median == "about 739 (739 to 739)" and suspect == "-239500 ± 0"
  expect readme.contains(median) and readme.contains(suspect)

  population.remove_many(500, 10_000)
  expect population.percentile(50) fails :negative_count
  population.insert_many(500, 250_000)
  expect "{population.percentile(50)}" == "about 499 (499 to 499)"
}
