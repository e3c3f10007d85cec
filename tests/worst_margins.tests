// Holds README.md's worst figure for margins to the populations that miss most often, which have a
// few values with unequal counts. The seeds are fixed, since an honest margin is sometimes missed.
import percentiles { Population, Settings }

const readme: Str = embed "../README.md"
const notes: Str = embed "../NOTES.md"

const seeds = 10_000

// How many times in 100 README.md says that a margin holds at worst, to one decimal place.
fn stated_figure() -> Str {
  (before, after) = readme.cut_text(" in the worst case that's known")
  if after is none { panic("README.md gives no worst figure") }
  before.last_bytes(4)
}

fn stated_misses() -> Int {
  per_thousand = stated_figure().replace(".", "").to_int() else panic("the figure isn't a number")
  (1000 - per_thousand) * seeds / 1000
}

// Some values with their counts, and a range to count.
data Question { counts: List<(Int, Int)>, low: Int, high: Int }

fn Question.population(self, settings: Settings) -> Population {
  var population = Population.new(settings)
  for (value, count) in @counts { population.insert_many(value, count) }
  population
}

// For how many of the seeds the count is outside its margin.
fn Question.misses(self, settings: Settings) -> Int {
  truth = @counts.sum(((value, count)) => if @low <= value <= @high { count } else { 0 })
  var misses = 0
  for seed in 0..seeds {
    estimate = @population(Settings { ..settings, seed }).count_between(@low, @high)
    misses += Int((estimate.count - truth).abs() > estimate.margin)
  }

  misses
}

fn up_to(highest: Int, memory_bytes: Size) -> Settings {
  Settings { lowest: 0, highest, memory_bytes }
}

const four_values = Question {
  counts: [(680, 3), (681, 228), (682, 1000), (1365, 536)],
  low: 682,
  high: 1365,
}

test "NOTES.md gives the same figure as README.md" { expect notes.contains(stated_figure()) }

test "four values miss no more often than is stated" {
  set_time_limit(120s)
  (settings, expected) = each(
    (up_to(32_767, 4096), 237),
    (up_to(32_767, 8192), 25),
    (Settings { memory_bytes: 21 << 10 }, 211),
    (Settings { memory_bytes: 64 << 10 }, 12),
  )
  misses = four_values.misses(settings)
  expect misses == expected and misses <= stated_misses()
}

test "two values miss no more often than is stated" {
  set_time_limit(120s)
  question = Question { counts: [(170, 1000), (340, 540)], low: 170, high: 340 }
  settings = up_to(9999, 3400)
  expect "{question.population(Settings { ..settings, seed: 78 }).count_between(170, 340)}"
    == "2052 ± 375"

  misses = question.misses(settings)
  expect misses == 181 and misses <= stated_misses()
}

// The worst that a search has found, and README.md's input. Its small counts break ties between an
// error and its margin.
const nine_values = Question {
  counts: [
    (170, 16_500),
    (171, 9700),
    (172, 600),
    (174, 500),
    (175, 600),
    (176, 200),
    (187, 80),
    (191, 200),
    (853, 13_600),
  ],
  low: 171,
  high: 852,
}

test "the worst known population misses no more often than is stated" {
  set_time_limit(120s)
  expect nine_values.misses(up_to(32_767, 4096)) <= stated_misses()
}

// The kind that misses most: a range from one value to another, whose bits alternate. A collision
// at any scale then misreads both ends, while the two counts cancel in the sketch and hide it.
fn of_the_worst_kind(bits: Int, lighter: Int, neighbor: Int) -> Question {
  low = (1 << bits) / 3
  Question { counts: [(low - 1, neighbor), (low, 1000), (2 * low, lighter)], low, high: 2 * low }
}

test "a few values with unequal counts miss no more often than is stated, at any budget" {
  set_time_limit(480s)
  (bits, settings) = each(
    (6, up_to(999, 2200)),
    (10, up_to(32_767, 3600)),
    (10, up_to(32_767, 4096)),
    (10, up_to(32_767, 4600)),
    (16, up_to(9_999_999, 8 << 10)),
    (32, up_to(1 << 40, 18 << 10)),
    (54, Settings { memory_bytes: 40 << 10 }),
  )
  (lighter, neighbor) = each((400, 0), (600, 0), (400, 250), (550, 250))
  expect of_the_worst_kind(bits, lighter, neighbor).misses(settings) <= stated_misses()
}

test "with 1,280 bytes for each bit of the range, they miss at most 1 time in 100" {
  set_time_limit(480s)
  (bits, settings) = each(
    (8, up_to(32_767, 15 * 1280)),
    (32, up_to(1 << 40, 41 * 1280)),
    (54, Settings { memory_bytes: 64 * 1280 }),
  )
  question = each(four_values, nine_values, of_the_worst_kind(bits, 400, 250))
  expect question.misses(settings) <= seeds / 100
}
