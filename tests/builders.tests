// Settings, and ways to build a population, that several files of tests share.
import percentiles { Population, Settings }

// Every scale is exact in both of these.
pub const thousand = Settings { lowest: 0, highest: 999 }
pub const small_range = Settings { lowest: -40, highest: 60 }

pub type SmallValue = Int where -40 <= it <= 60

// With the small range, these budgets go from four hashed scales to none. Less is refused.
pub type SmallBudget = Int where 432 <= it <= 1700

pub fn small(memory_bytes: SmallBudget, seed: Int) -> Settings {
  Settings { ..small_range, memory_bytes, seed }
}

pub fn population_of(settings: Settings, inserted: [Int], removed: [Int] = []) -> Population {
  var population = Population.new(settings)
  for value in inserted { population.insert(value) }
  for value in removed { population.remove(value) }
  population
}

pub fn apply(edit population: Population, value: Int, is_insert: Bool) {
  if is_insert { population.insert(value) } else { population.remove(value) }
}

pub fn updated(settings: Settings, updates: [(SmallValue, Bool)]) -> Population {
  var population = Population.new(settings)
  for (value, is_insert) in updates { apply(edit population, value, is_insert) }
  population
}

pub fn doubled(take population: Population, times: Int) -> Population {
  for _ in 0..times { population = population.plus(population) }
  population
}
