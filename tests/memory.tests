// Measures what a population asks the heap for. The claims only count its counters, and can't see
// a list's spare room.
import percentiles { Population, Settings }
import sim

// What the budget doesn't cover: a few dozen bytes for each of up to 65 scales.
const bookkeeping = 65 * 96

test "a difference at the default settings takes no more than 1 MiB" {
  population = Population.new()
  expect sim.bytes_allocated(() => { _ = population.minus(population) }) <= (1 << 20) + bookkeeping
}
