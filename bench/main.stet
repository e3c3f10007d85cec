// Times updates and questions on ten million file sizes, and compares the answers with the truth.
import percentiles { Percent, Population, Settings }
import random

const values_inserted = 10_000_000
const questions = 2000

fn measure(title: Str, settings: Settings, sizes: [Int]) {
  var population = Population.new(settings)
  staying = sizes.size / 2
  var start = Clock.monotonic()
  for size in sizes { population.insert(size) }
  for size in sizes[staying..] { population.remove(size) }
  update_ns = (Clock.monotonic() - start).micros() * 1000 / (2 * sizes.size - staying)

  start = Clock.monotonic()
  ranks = sizes[..questions].map(size => population.rank(size))
  rank_us = (Clock.monotonic() - start).micros() / questions

  // Taking turns keeps the optimizer from sharing one margin among all the percentiles.
  copies = [population, population]
  start = Clock.monotonic()
  percents = List.filled_by(questions, i => Percent.units(100_000_000 * i / questions))
  found = List.filled_by(questions, i => copies[i % 2].percentile(percents[i]))
  percentile_us = (Clock.monotonic() - start).micros() / questions

  sorted = sizes[..staying].sorted()
  var errors = 0, rank_misses = 0, percentile_misses = 0
  for i in 0..questions {
    error = (ranks[i].count - sorted.partition_point(size => size <= sizes[i])).abs()
    errors += error
    rank_misses += Int(error > ranks[i].margin)
    truth = sorted[max((staying * i).ceil_div(questions), 1) - 1]
    percentile_misses += Int(truth < found[i].low or truth > found[i].high)
  }

  Console.print("{title}, with {staying.with_commas()} values left")
  Console.print("  update {update_ns} ns, rank {rank_us} us, percentile {percentile_us} us")
  margins = ranks.sum(rank => rank.margin)
  Console.print("  mean rank error {errors / questions}, mean margin {margins / questions}")
  Console.print(
    "  of {questions} each, {rank_misses} ranks and {percentile_misses} percentiles missed"
  )
}

fn main() {
  highest = (1 << 40) - 1
  var rng = random.new(1), sizes = List<Int>()
  for _ in 0..values_inserted {
    sizes.push((10.0 + 2.5 * rng.normal()).exp().to_int_clamped(0, highest))
  }

  measure("0 to 2^40 in 64 KiB", Settings { lowest: 0, highest, memory_bytes: 64 << 10 }, sizes)
  measure("0 to 2^40 in 1 MiB", Settings { lowest: 0, highest }, sizes)
  measure("0 to 2^40 in 64 MiB", Settings { lowest: 0, highest, memory_bytes: 64 << 20 }, sizes)
  measure("Every Int in 1 MiB", Settings {}, sizes)
}
