// Checks margins and bounds under several settings, and for each kind of question by itself, so
// that one kind's misses can't hide among the others. The seeds are fixed, since an honest margin
// is sometimes missed.
import percentiles { Percent, Settings }
import random
import ./shapes { Shape, Trial, draw }

const size = 1000
const seeds = 100
const questions_per_seed = 10
const questions = seeds * questions_per_seed

// The limits are on the mean error of a count, and on how many values lie between a percentile's
// bounds on average. Each is a little above what was measured.
table Setup        | error_limit: Int | width_limit: Int {
  defaults         | 1                | 7
  // The values crowd up against the greatest Int, where one more would overflow.
  top_of_the_ints  | 14               | 850
  across_zero      | 13               | 350
  // The range is just over a power of two, so most of its last block is past the end.
  below_zero       | 15               | 180
  one_hashed_scale | 1                | 1
  // The sketches are narrow, so their margins are cautious.
  little_memory    | 55               | 900
}

fn Setup.settings(self) -> Settings {
  match self {
    :defaults => Settings {}
    :top_of_the_ints => Settings { memory_bytes: 32 << 10 }
    :across_zero => Settings { lowest: -123_456_789, highest: 900_000_000, memory_bytes: 16 << 10 }
    :below_zero => Settings { lowest: -(1 << 20) - 5000, highest: -1, memory_bytes: 8 << 10 }
    :one_hashed_scale => Settings { lowest: -500, highest: 500, memory_bytes: 12 << 10 }
    :little_memory => Settings { lowest: 1, highest: 1_000_000_000, memory_bytes: 4 << 10 }
  }
}

// A value of this shape, moved into the setup's range.
fn Setup.draw(self, shape: Shape, edit rng: random.Rng) -> Int {
  settings = @settings()
  value = draw(shape, edit rng)
  match self {
    :defaults | :across_zero => value - 100_000_000
    :top_of_the_ints | :little_memory => settings.highest - value
    :below_zero | :one_hashed_scale => {
      settings.highest - value % (settings.highest - settings.lowest + 1)
    }
  }
}

fn Setup.trial(self, shape: Shape, seed: Int) -> Trial {
  settings = Settings { ..@settings(), seed }
  Trial.new(settings, staying: size, leaving: size / 4, rng => @draw(shape, edit rng))
}

type Question = at_most | at_least | between | just_one

data Tally { misses: Int = 0, over_half: Int = 0, errors: Int = 0 }

test "each kind of count is within its margin 99 times in 100, whatever the settings" {
  set_time_limit(120s)
  setup = each(Setup.all)
  var tallies = Question.all.map(_ => Tally {})
  for seed in 0..seeds {
    shape = Shape.all[seed % Shape.all.size]
    Trial { population, sorted } = setup.trial(shape, seed)
    var rng = random.new(seed)
    for _ in 0..questions_per_seed {
      ends = [setup.draw(shape, edit rng), setup.draw(shape, edit rng)].sorted()
      for question in Question.all {
        (low, high) = match question {
          :at_most => (population.settings.lowest, ends[1])
          :at_least => (ends[0], population.settings.highest)
          :between => (ends[0], ends[1])
          :just_one => (ends[0], ends[0])
        }

        truth = sorted.partition_point(v => v <= high) - sorted.partition_point(v => v < low)
        estimate = population.count_between(low, high)
        error = (estimate.count - truth).abs()
        edit tally = tallies[Int(question)]
        tally.misses += Int(error > estimate.margin)
        tally.over_half += Int(2 * error > estimate.margin)
        tally.errors += error
      }
    }
  }

  for tally in tallies {
    // Of 1,000 questions 10 may be expected to miss, and twice that would be three deviations out.
    expect tally.misses <= questions / 50
    expect tally.errors < questions * setup.error_limit

    // The margins aren't needlessly wide, since half of each wouldn't do.
    expect tally.over_half > questions / 100 or setup == :little_memory
  }
}

test "a percentile is within its bounds 99 times in 100, whatever the settings" {
  set_time_limit(120s)
  setup = each(Setup.all)
  var misses = 0, widths = 0
  for seed in 0..seeds {
    Trial { population, sorted } = setup.trial(Shape.all[seed % Shape.all.size], seed)
    var rng = random.new(seed)
    for _ in 0..questions_per_seed {
      percent = rng.between(0, 100)
      truth = sorted[max(size * percent / 100, 1) - 1]
      found = population.percentile(Percent.units(percent * 1_000_000))
      misses += Int(truth < found.low or truth > found.high)
      widths += sorted.count(v => found.low < v < found.high)
    }
  }

  expect misses <= questions / 100
  expect widths < questions * setup.width_limit
}
