// Times updates with a count. It exits with 1 if half a million take ten seconds, or if one takes
// over twice as long as a single update.
import percentiles { Population, Settings }

const rounds = 200
const batch = 2000

fn squares_are_quick() -> Bool {
  start = Clock.monotonic()
  var population = Population.new()
  for i in 0..500_000 { population.insert_many(i * i, 1_000_000) }
  elapsed = Clock.monotonic() - start

  Console.print("inserted {population.size()} values in {elapsed.ms()} ms")
  population.size() == 500_000_000_000 and elapsed < 10s
}

// The two take turns in short rounds, and the median round decides, so that a busy machine slows
// both alike.
fn keeps_up(settings: Settings, count: Int) -> Bool {
  values = List.filled_by(batch, i => i * i * 7919 % settings.highest)
  var population = Population.new(settings), percents = List<Int>()
  for _ in 0..rounds {
    start = Clock.monotonic()
    for value in values {
      population.insert(value)
      population.remove(value)
    }

    middle = Clock.monotonic()
    for value in values {
      population.insert_many(value, count)
      population.remove_many(value, count)
    }

    percents.push(100 * (Clock.monotonic() - middle).micros() / (middle - start).micros())
  }

  median = percents.sorted()[rounds / 2]
  Console.print("up to {settings.highest}, a count of {count} takes {median}% of a single update")
  population == Population.new(settings) and median <= 200
}

fn main() -> u8 {
  var is_quick = squares_are_quick()
  for settings in [Settings { lowest: 0, highest: 999 }, Settings {}] {
    for count in [1, 1_000_000, 1 << 55] {
      if not keeps_up(settings, count) { is_quick = false }
    }
  }

  if is_quick { 0 } else { 1 }
}
