// Holds README.md's worst figure for margins to the populations that miss most often, which have a
// few values with unequal counts. The seeds are fixed, since an honest margin is sometimes missed.
import percentiles { Population, Settings }

const readme: Str = embed "../README.md"
const notes: Str = embed "../NOTES.md"

const seeds = 10_000

// How many times in 100 README.md says that a margin holds at worst, to one decimal place.
fn stated_figure() -> Str {
  (before, after) = readme.cut_text(" in the worst case that's known")
  if after is none { panic("README.md gives no worst figure") }
  before.last_bytes(4)
}

fn stated_misses() -> Int {
  per_thousand = stated_figure().replace(".", "").to_int() else panic("the figure isn't a number")
  (1000 - per_thousand) * seeds / 1000
}

// Some values with their counts, and a range to count.
data Question { counts: List<(Int, Int)>, low: Int, high: Int }

fn Question.population(self, settings: Settings) -> Population {
  var population = Population.new(settings)
  for (value, count) in @counts { population.insert_many(value, count) }
  population
}

// For how many of the seeds the count is outside its margin.
fn Question.misses(self, settings: Settings) -> Int {
  truth = @counts.sum(((value, count)) => if @low <= value <= @high { count } else { 0 })
  var misses = 0
  for seed in 0..seeds {
    estimate = @population(Settings { ..settings, seed }).count_between(@low, @high)
    misses += Int((estimate.count - truth).abs() > estimate.margin)
  }

  misses
}

fn up_to(highest: Int, memory_bytes: Size) -> Settings {
  Settings { lowest: 0, highest, memory_bytes }
}

const four_values = Question {
  counts: [(680, 3), (681, 228), (682, 1000), (1365, 536)],
  low: 682,
  high: 1365,
}

test "NOTES.md gives the same figure as README.md" { expect notes.contains(stated_figure()) }

test "four values miss no more often than is stated" {
  set_time_limit(120s)
  (settings, expected) = each(
    (up_to(32_767, 4096), 237),
    (up_to(32_767, 8192), 25),
    (Settings { memory_bytes: 21 << 10 }, 211),
    (Settings { memory_bytes: 64 << 10 }, 12),
  )
  misses = four_values.misses(settings)
  expect misses == expected and misses <= stated_misses()
}

test "two values miss no more often than is stated" {
  set_time_limit(120s)
  question = Question { counts: [(170, 1000), (340, 540)], low: 170, high: 340 }
  settings = up_to(9999, 3400)
  expect "{question.population(Settings { ..settings, seed: 78 }).count_between(170, 340)}"
    == "2052 ± 375"

  misses = question.misses(settings)
  expect misses == 181 and misses <= stated_misses()
}
