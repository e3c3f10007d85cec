// Times loading a saved population a thousand times, and adding each to a running sum. It exits
// with 1 if that's too slow, or if the bytes or the sum aren't the size that they should be.
import percentiles { Population }

fn main() -> u8 {
  var population = Population.new()
  for i in 0..100_000 { population.insert(i * i) }
  saved = population.save()

  start = Clock.monotonic()
  var sum = Population.new()
  for _ in 0..1000 { sum = sum.plus(Population.load(saved)) }
  elapsed = Clock.monotonic() - start

  Console.print(
    "saved in {saved.size} bytes, and added up {sum.size()} values in {elapsed.ms()} ms"
  )
  if saved.size <= 128 << 10 and sum.size() == 100_000_000 and elapsed < 10s { 0 } else { 1 }
}
