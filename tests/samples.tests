// Populations for the tests of adding, saving and loading.
import percentiles { Population, Settings }

pub const thousand = Settings { lowest: 0, highest: 999 }

pub type Value = Int where 0 <= it <= 100

// With those values, these budgets go from four hashed scales to none.
pub type Budget = Int where 432 <= it <= 1700

pub fn small(memory_bytes: Budget, seed: Int) -> Settings {
  Settings { lowest: 0, highest: 100, memory_bytes, seed }
}

pub fn population_of(settings: Settings, inserted: [Int], removed: [Int] = []) -> Population {
  var population = Population.new(settings)
  for value in inserted { population.insert(value) }
  for value in removed { population.remove(value) }
  population
}

pub fn updated(settings: Settings, updates: [(Value, Bool)]) -> Population {
  var population = Population.new(settings)
  for (value, is_insert) in updates {
    if is_insert { population.insert(value) } else { population.remove(value) }
  }

  population
}

pub fn doubled(take population: Population, times: Int) -> Population {
  for _ in 0..times { population = population.plus(population) }
  population
}
