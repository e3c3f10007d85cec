// What saving gives, and when it fails.
import codec
import percentiles { Population, SaveError, Settings }
import ./builders { SmallBudget, SmallValue, doubled, population_of, small, thousand, updated }

test "the example in FORMAT.md" {
  settings = Settings { lowest: -1, highest: 4, memory_bytes: 1000, seed: 9 }
  expect codec.hex(population_of(settings, [1, 1], removed: [2]).save())
    == "5043544c01ffffffffffffffff04000000000000000900000000000000e8070407010053b709e5"
}

test "a population with little in it saves in few bytes" {
  saved = Population.new().save()
  expect saved.size <= 100

  values = List.filled_by(1000, i => i)
  expect population_of(Settings {}, values, removed: values).save() == saved
  expect population_of(Settings {}, [7]).save().size <= 2000
}

test "a new population saves in at most 100 bytes, even with the most hashed scales" {
  expect Population.new(Settings { memory_bytes: 5200, seed: Int.min_value() }).save().size <= 100
}

test "equal populations save as the same bytes, whatever their history" (
  budget: SmallBudget,
  seed: Int,
  first: [(SmallValue, Bool)],
  second: [(SmallValue, Bool)],
) {
  settings = small(budget, seed)
  sum = updated(settings, first).plus(updated(settings, second))
  expect sum.save() == updated(settings, second + first).save()
  expect sum.minus(updated(settings, first)).save() == updated(settings, second).save()
}

test "the largest counters save in at most 100 bytes more than they take in memory" {
  settings = Settings { memory_bytes: 5200 }
  values = List.filled_by(1000, i => Int.wrap(u64(i) *% 0x9e37_79b9_7f4a_7c15))
  var population = population_of(settings, values[..500], removed: values[500..])
  loop {
    population = population.plus(population) catch :too_large { break }
  }

  expect population.bytes_used() * 9 / 10 < population.save().size <= population.bytes_used() + 100
}

test "saving fails just while a counter is more than 2^54 from 0" {
  var largest = doubled(population_of(Settings {}, [7]), 54)
  saved = largest.save()
  largest.insert(7)
  expect largest.save() fails :too_large
  largest.remove(7)
  expect largest.save() == saved

  var least = Population.new().minus(largest)
  expect least.save() succeeds
  least.remove(7)
  expect least.save() fails :too_large
  expect "{SaveError.too_large}" == "the population has a count that's too large to save"
}

test "saving fails if just the size is too large, or just a hashed counter" {
  var population = doubled(
    each(population_of(thousand, [0, 999]), population_of(Settings {}, [6], removed: [7])),
    53,
  )
  expect population.save() succeeds
  population.insert(6)
  expect population.save() fails :too_large
}
