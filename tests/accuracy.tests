// Compares estimates with a sorted list of the values, on populations of several shapes. The seeds
// are fixed, since an honest margin is sometimes missed.
import percentiles { Percent, Population, Settings }
import random
import ./shapes { Shape, Trial, draw, highest }

const size = 4000
const seeds = 20

// As many values leave as stay.
fn trial(shape: Shape, seed: Int) -> Trial {
  settings = Settings { lowest: 0, highest, memory_bytes: 64 << 10, seed }
  Trial.new(settings, staying: size, leaving: size, rng => draw(shape, edit rng))
}

test "a count is close, and within its margin 99 times in 100" {
  set_time_limit(120s)
  shape = each(Shape.all)
  var questions = 0, misses = 0, errors = 0, over_half = 0
  for seed in 0..seeds {
    Trial { population, sorted } = trial(shape, seed)
    var rng = random.new(seed)
    for i in 0..50 {
      ends = [draw(shape, edit rng), draw(shape, edit rng)].sorted()
      low = if i % 2 == 0 { 0 } else { ends[0] }
      truth = sorted.partition_point(v => v <= ends[1]) - sorted.partition_point(v => v < low)
      estimate = population.count_between(low, ends[1])
      error = (estimate.count - truth).abs()
      questions += 1
      misses += Int(error > estimate.margin)
      errors += error
      over_half += Int(2 * error > estimate.margin)
    }
  }

  // Of 1,000 questions 10 may be expected to miss, and twice that would be three deviations out.
  expect misses <= questions / 50

  // The margins aren't needlessly wide, since half of each wouldn't do.
  expect over_half > questions / 100

  // The mean error is under 0.5% of the population.
  expect errors < questions * size / 200
}

test "ranks are neither high nor low on average" {
  set_time_limit(120s)
  var questions = 0, excess = 0
  for seed in 0..seeds {
    Trial { population, sorted } = trial(:even, seed)
    for at in 0..size by 40 {
      questions += 1
      excess += population.rank(sorted[at]).count - sorted.partition_point(v => v <= sorted[at])
    }
  }

  expect excess.abs() < questions
}

test "a difference's counts are within their margins, though many are negative" {
  set_time_limit(120s)
  var questions = 0, misses = 0
  for seed in 0..seeds {
    earlier = trial(:spikes, seed)
    later = trial(:long_tail, seed)
    change = later.population.minus(earlier.population)
    var rng = random.new(seed)
    for _ in 0..50 {
      value = draw(:long_tail, edit rng)
      truth = later.sorted.count(v => v <= value) - earlier.sorted.count(v => v <= value)
      estimate = change.rank(value)
      questions += 1
      misses += Int((estimate.count - truth).abs() > estimate.margin)
    }
  }

  expect misses <= questions / 50
}

// How many values lie strictly between these two.
fn values_between(sorted: [Int], a: Int, b: Int) -> Int {
  if a == b { return 0 }
  sorted.partition_point(v => v < max(a, b)) - sorted.partition_point(v => v <= min(a, b))
}

test "a percentile is close, and within its bounds 99 times in 100" {
  set_time_limit(120s)
  shape = each(Shape.all)
  var questions = 0, misses = 0, errors = 0, widths = 0
  for seed in 0..seeds {
    Trial { population, sorted } = trial(shape, seed)
    for percent in 0..=100 by 2 {
      truth = sorted[max(size * percent / 100, 1) - 1]
      found = population.percentile(Percent.units(percent * 1_000_000))
      questions += 1
      misses += Int(truth < found.low or truth > found.high)
      errors += values_between(sorted, found.value, truth)
      widths += values_between(sorted, found.low, found.high)
    }
  }

  expect misses <= questions / 50

  // On average, under 0.5% of the population lies between the estimate and the truth, and under 5%
  // between the bounds.
  expect errors < questions * size / 200
  expect widths < questions * size / 20
}

// Two values of equal weight are the hardest case for a narrow sketch, since they can cancel.
test "margins and bounds hold with every small budget that's accepted" {
  set_time_limit(120s)
  (top, memory_bytes) = each(
    (7, 100),
    (15, 200),
    (31, 400),
    (63, 700),
    (63, 800),
    (63, 860),
    (100, 320),
    (100, 432),
    (1023, 500),
    (1023, 900),
    (1023, 1300),
  )
  settings = Settings { lowest: 0, highest: top, memory_bytes }
  _ = Population.new(settings) catch :too_little_memory {
    expect [100, 320, 500].has(memory_bytes)
    return
  }

  trials = 1000
  var count_misses = 0, percentile_misses = 0
  for seed in 0..trials {
    var population = Population.new(Settings { ..settings, seed })
    for _ in 0..10 {
      population.insert(2)
      population.insert(top - 1)
    }

    estimate = population.count_between(2, 2)
    count_misses += Int((estimate.count - 10).abs() > estimate.margin)
    median = population.percentile(50)
    percentile_misses += Int(not (median.low <= 2 <= median.high))
  }

  expect count_misses <= trials / 100 and percentile_misses <= trials / 100
}
