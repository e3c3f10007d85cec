// Measures what a population asks the heap for. The claims only count its counters, and can't see
// a list's spare room.
import percentiles { Population, Settings }
import sim

// What the budget doesn't cover: 96 bytes for each of up to 65 scales.
const bookkeeping = 65 * 96

test "a difference at the default settings takes no more than 1 MiB" {
  population = Population.new()
  expect sim.bytes_allocated(() => { _ = population.minus(population) }) <= (1 << 20) + bookkeeping
}

// Any range accepts these.
type AcceptedBudget = Int where 5200 <= it <= 2 << 20

test "however a population is made it keeps to its budget, and using it takes no more" (
  a: Int,
  b: Int,
  memory_bytes: AcceptedBudget,
) {
  settings = Settings { lowest: min(a, b), highest: max(a, b), memory_bytes }
  var population = Population.new(settings), other = Population.new(settings)
  limit = memory_bytes + bookkeeping
  expect sim.bytes_allocated(() => { population = Population.new(settings) }) <= limit
  expect sim.bytes_allocated(() => { other = copy population }) <= limit
  expect sim.bytes_allocated(() => { other = population.minus(other) }) <= limit

  in_use = sim.bytes_allocated(() => {
    other.insert(a)
    other.insert(b)
    other.remove(a)
    other.insert_many(a, 500)
    other.remove_many(a, 200)
    _ = other.rank(a)
    _ = other.percentile(50)
  })

  expect in_use == 0
}

test "a sum or a difference takes no more than a new population" (
  a: Int,
  b: Int,
  memory_bytes: AcceptedBudget,
) {
  settings = Settings { lowest: min(a, b), highest: max(a, b), memory_bytes }
  var population = Population.new(settings)
  limit = sim.bytes_allocated(() => { population = Population.new(settings) })
  population.insert(a)
  expect sim.bytes_allocated(() => { population = population.plus(population) }) <= limit
  expect sim.bytes_allocated(() => { population = population.minus(population) }) <= limit
}

test "loading takes no more than a new population, and nothing if it's over the limit" (
  a: Int,
  b: Int,
  memory_bytes: AcceptedBudget,
) {
  settings = Settings { lowest: min(a, b), highest: max(a, b), memory_bytes }
  var population = Population.new(settings)
  limit = sim.bytes_allocated(() => { population = Population.new(settings) })
  population.insert(a)
  saved = population.save()
  expect sim.bytes_allocated(() => { population = Population.load(saved) }) <= limit

  when_refused = sim.bytes_allocated(() => {
    _ = Population.load(saved, population.bytes_used() - 1) catch :over_limit {}
  })

  expect when_refused == 0
}
