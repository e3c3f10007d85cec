// Random populations of several shapes, for the tests of accuracy.
import percentiles { Population, Settings }
import random
import ./builders { population_of }

// Every value is from 0 to this.
pub const highest = 999_999_999

pub type Shape =
  // Spread over the whole range.
  | even
  // Mostly small, with a long tail, as file sizes are.
  | long_tail
  // Every value is within a narrow band, as prices are.
  | band
  // A few values make up half of the population.
  | spikes
  // Some hundreds of values make up all of it, at a regular spacing.
  | comb

pub fn draw(shape: Shape, edit rng: random.Rng) -> Int {
  match shape {
    :even => rng.between(0, highest)
    :long_tail => (9.0 + 2.5 * rng.normal()).exp().to_int_clamped(0, highest)
    :band => 123_456_789 + rng.below(3000)
    :spikes => if rng.chance(0.5) { 1000 * 3.pow(rng.below(8)) } else { rng.below(3_000_000) }
    :comb => 4096 * rng.below(300)
  }
}

// A population, with a sorted list of its values to check its answers against.
pub data Trial { population: Population, sorted: List<Int> }

// Inserts values that are drawn by the settings' seed, and removes the last of them again.
pub fn Trial.new(
  settings: Settings,
  staying: Size,
  leaving: Size,
  draw_value: fn(edit random.Rng) -> Int,
) -> Trial {
  var rng = random.new(settings.seed + 1000), values = List<Int>()
  for _ in 0..staying + leaving { values.push(draw_value(edit rng)) }
  Trial {
    population: population_of(settings, values, removed: values[staying..]),
    sorted: values[..staying].sorted(),
  }
}
