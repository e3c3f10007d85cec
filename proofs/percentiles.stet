// Helpers and lemmas for the laws in proofs/laws.stet.

part of percentiles

import ../exact { counts_determine_scales }
import ../ladder {
  bulk_update_fits, difference_is_held, differences_agree, first_blocks_are_held,
  ladder_keeps_bulk_limit, sound_ladders_pass, sum_fits, update_is_held,
}
import ../sketch { Step, count_of, undone }

fn Population.apply(edit self, update: Update) {
  claim succeeds == @settings.covers(update.value)
  claim if succeeds { @is_updated(old self, update.value, update.change()) }

  if update.is_insertion { @insert(update.value) } else { @remove(update.value) }
}

fn Population.apply_many(edit self, update: Update, count: Int) {
  claim succeeds
    == (count >= 0 and (old self).keeps_bulk_limit(update.value, update.change() * count))
  claim if fails {
    identical(self, old self)
  } else {
    @is_updated(old self, update.value, update.change() * count)
  }

  if update.is_insertion {
    @insert_many(update.value, count)
  } else {
    @remove_many(update.value, count)
  }
}

fn population_after(settings: Settings, updates: [Update]) -> Population {
  claim if succeeds { result.settings == settings and result.holds(updates) }

  var population = Population.new(settings)
  for done, update in updates {
    invariant population.settings == settings and population.holds(updates[..done])

    spec before = population.ladder
    population.apply(update)
    proof update_is_held(
      before,
      population.ladder,
      steps_of(settings, updates[..done]),
      update.step(settings),
    )
  }

  population
}

// Whether every counter holds just these updates.
spec fn Population.holds(self, updates: [Update]) -> Bool {
  @settings.covers_all(updates) and @ladder.holds(steps_of(@settings, updates))
}

// The updates as the ladder sees them. It knows nothing of settings, so a step has an offset where
// an update has a value.
spec fn steps_of(settings: Settings, updates: [Update]) -> [Step] {
  updates.map(update => update.step(settings))
}

spec fn Update.step(self, settings: Settings) -> Step {
  Step { offset: u64(max(@value - settings.lowest, 0)), change: @change() }
}

// The exact blocks that come before the value `end` add up to the true count.
proof fn holds_at(population: Population, updates: [Update], blocks: Int, end: Int) {
  require population.holds(updates), 0 <= blocks <= population.ladder.exact.counts().size
  require end == population.settings.lowest + blocks * (1 << population.ladder.hashed_scales())
  claim population.ladder.exact.counts()[..blocks].sum()
    == true_count(updates, population.settings.lowest, end - 1)

  first_blocks_are_held(population.ladder, steps_of(population.settings, updates), blocks)
}

// The range from low to high has the same values in it as the one from start to just before end.
proof fn counts_subtract(
  updates: [Update],
  settings: Settings,
  low: Int,
  high: Int,
  start: Int,
  end: Int,
) {
  require settings.covers_all(updates)
  require start == max(low, settings.lowest), low <= high, start <= end
  require end == high + 1 or (end > settings.highest and high >= settings.highest)
  claim true_count(updates, low, high)
    == true_count(updates, settings.lowest, end - 1)
      - true_count(updates, settings.lowest, start - 1)
}

// The exact blocks that make up a range add up to its true count.
proof fn whole_blocks_are_true(population: Population, updates: [Update], low: Int, high: Int) {
  spec settings = population.settings

  require population.holds(updates), low <= high, low <= settings.highest, high >= settings.lowest

  spec first = settings.offset_of(max(low, settings.lowest))
  spec last = settings.offset_of(min(high, settings.highest))

  require population.ladder.is_exact_between(first, last)

  spec scales = population.ladder.hashed_scales()
  spec counts = population.ladder.exact.counts()
  claim counts[..(last >> scales) + 1].sum() - counts[..first >> scales].sum()
    == true_count(updates, low, high)

  start = settings.lowest + (first >> scales) * (1 << scales)
  end = settings.lowest + ((last >> scales) + 1) * (1 << scales)
  prove start == max(low, settings.lowest)
  holds_at(population, updates, first >> scales, start)
  holds_at(population, updates, (last >> scales) + 1, end)
  counts_subtract(updates, settings, low, high, start, end)
}

proof fn steps_count_alike(settings: Settings, updates: [Update]) {
  require settings.covers_all(updates)

  spec steps = steps_of(settings, updates)
  claim steps.sum(step => step.change) == true_count(updates, Int.min_value(), Int.max_value())
  claim every offset: u64 {
    value = settings.lowest + offset
    count_of(steps, offset)
      == if value > settings.highest { 0 } else { true_count(updates, value, value) }
  }
}

// A difference with no negative count passes both of `percentile`'s checks, and has the right size.
proof fn sound_differences_pass(
  larger: Population,
  smaller: Population,
  difference: Population,
  first: [Update],
  second: [Update],
) {
  require larger.holds(first), smaller.holds(second), larger.settings == smaller.settings
  require difference.ladder.is_combination(larger.ladder, :minus, smaller.ladder)
  require every value: Int {
    true_count(first, value, value) >= true_count(second, value, value)
  }

  spec counts = difference.ladder.exact.counts()
  claim (every count in counts { count >= 0 }) and difference.ladder.rows_are_at_most(counts.sum())
  claim counts.sum()
    == true_count(first, Int.min_value(), Int.max_value())
      - true_count(second, Int.min_value(), Int.max_value())

  steps_count_alike(larger.settings, first)
  steps_count_alike(larger.settings, second)
  kept = steps_of(larger.settings, first)
  taken = steps_of(larger.settings, second)
  difference_is_held(larger.ladder, smaller.ladder, difference.ladder, kept, taken)
  prove every offset: u64 {
    count_of(kept + undone(taken), offset) == count_of(kept, offset) - count_of(taken, offset)
  }

  sound_ladders_pass(difference.ladder, kept + undone(taken))
}
