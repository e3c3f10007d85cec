// Loading what was saved, and what was damaged by accident.
import percentiles { LoadError, Population, Settings }
import ./builders { SmallBudget, SmallValue, doubled, population_of, small, thousand, updated }

test "what's saved loads as an equal population" (
  budget: SmallBudget,
  seed: Int,
  updates: [(SmallValue, Bool)],
) {
  population = updated(small(budget, seed), updates)
  expect Population.load(population.save()) == population
}

test "with any settings, a population loads just if the limit covers its counters" (
  a: Int,
  b: Int,
  memory_bytes: u16,
  seed: Int,
) {
  settings = Settings { lowest: min(a, b), highest: max(a, b), memory_bytes, seed }
  population = population_of(settings, [a, a], removed: [b]) catch :too_little_memory { return }
  expect Population.load(population.save(), population.bytes_used()) == population
  expect Population.load(population.save(), population.bytes_used() - 1) fails :over_limit
}

test "a loaded population keeps its negative counts, and can be updated and subtracted" {
  saved = population_of(Settings {}, [100, 200, 300], removed: [99]).save()
  var loaded = Population.load(saved)
  expect loaded.percentile(50) fails :negative_count
  loaded.insert(99)
  expect "{loaded.percentile(50)}" == "about 200 (200 to 200)"
  expect loaded.minus(Population.load(saved)) == population_of(Settings {}, [99])
}

test "a new population is still empty when it's loaded" {
  expect Population.load(Population.new().save()).percentile(50) fails :empty
}

test "the largest counts that can be saved are loaded" {
  one = each(population_of(Settings {}, [7]), population_of(Settings {}, [], removed: [7]))
  largest = doubled(one, 54)
  expect Population.load(largest.save()) == largest
}

test "the limit is on what the counters take, and not on the budget" {
  saved = Population.new().save()
  expect Population.load(saved, each(1_048_240, Int.max_value())) == Population.new()
  expect Population.load(saved, each(1_048_239, 0, Int.min_value())) fails :over_limit

  roomy = Population.new(Settings { ..thousand, memory_bytes: each(1 << 40, 1 << 56) })
  expect roomy.bytes_used() == 16_008
  expect Population.load(roomy.save()) == roomy
}

test "the limit is 64 MiB unless another is given" {
  saved = Population.new(Settings { memory_bytes: 128 << 20 }).save()
  expect Population.load(saved) fails :over_limit
  expect Population.load(saved, limit_bytes: 128 << 20) succeeds

  under = Population.new(Settings { lowest: 1, highest: 1 << 22, memory_bytes: 1 << 40 })
  over = Population.new(Settings { ..under.settings, lowest: 0 })
  expect under.bytes_used() == (64 << 20) - 8 and over.bytes_used() == (64 << 20) + 184
  expect Population.load(under.save()) succeeds
  expect Population.load(over.save()) fails :over_limit
}

test "bytes that were cut short, added to or changed are damaged" {
  sum = population_of(thousand, [10, 20, 30]).plus(population_of(thousand, [20, 40], removed: [10]))
  saved = each(sum, population_of(Settings { memory_bytes: 5200 }, [7])).save()

  // Damage comes before the limit.
  limit = each(64 << 20, 0)
  for size in 0..saved.size { expect Population.load(saved[..size], limit) fails :damaged }
  expect Population.load(saved + [0], limit) fails :damaged
  expect Population.load(saved + saved, limit) fails :damaged
  expect Population.load("hello", limit) fails :damaged
  for bit in 0..8 * saved.size {
    var flipped = copy saved
    flipped[bit / 8] ^= u8(1) << (bit % 8)
    expect Population.load(flipped, limit) fails :damaged
  }
}

test "each failure to load has its own message" {
  expect "{LoadError.damaged}" == "the bytes are damaged, or aren't a saved population"
  expect "{LoadError.unknown_version}"
    == "the population was saved in an unknown version of the format"
  expect "{LoadError.over_limit}"
    == "the saved population's counters would take more than limit_bytes"
}
