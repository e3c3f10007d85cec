// Shapes of population, for the tests of accuracy.
import random

// Every value is from 0 to this.
pub const highest = 999_999_999

pub type Shape =
  // Spread over the whole range.
  | even
  // Mostly small, with a long tail, as file sizes are.
  | long_tail
  // Every value is within a narrow band, as prices are.
  | band
  // A few values make up half of the population.
  | spikes
  // Some hundreds of values make up all of it, at a regular spacing.
  | comb

pub fn draw(shape: Shape, edit rng: random.Rng) -> Int {
  match shape {
    :even => rng.between(0, highest)
    :long_tail => (9.0 + 2.5 * rng.normal()).exp().to_int_clamped(0, highest)
    :band => 123_456_789 + rng.below(3000)
    :spikes => if rng.chance(0.5) { 1000 * 3.pow(rng.below(8)) } else { rng.below(3_000_000) }
    :comb => 4096 * rng.below(300)
  }
}
