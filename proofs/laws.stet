// What's promised about several calls. Each law is a function that makes those calls, and that
// nothing else calls. Its `claim` lines are the promise, and `result` is what it returns.
//
// Their helpers and lemmas are in proofs/percentiles.stet. There, `apply` is `insert` or `remove`,
// `apply_many` takes a count too, and `population_after` applies updates to a new population.

part of percentiles

data Update { value: Int, is_insertion: Bool }

spec fn Update.change(self) -> Change {
  if @is_insertion { 1 } else { -1 }
}

// The insertions less the removals, of the values from low to high.
spec fn true_count(updates: [Update], low: Int, high: Int) -> Int {
  updates.sum(update => {
    if update.value < low or update.value > high { 0 } else if update.is_insertion { 1 } else { -1 }
  })
}

spec fn Settings.covers_all(self, updates: [Update]) -> Bool {
  every update in updates { @covers(update.value) }
}

// ---- Updates ----

// An insertion and a removal of the same value cancel, whichever is first.
fn leaves_no_trace(edit population: Population, update: Update) {
  claim identical(population, old population)

  population.apply(update)
  population.apply(Update { ..update, is_insertion: not update.is_insertion })
  proof counts_determine_scales(population.ladder.exact, (old population).ladder.exact)
}

// Two updates can be swapped, and any order can be reached from any other by such swaps.
fn order_does_not_matter(edit one: Population, edit other: Population, a: Update, b: Update) {
  proved require identical(one, other)
  claim if succeeds { identical(one, other) }

  one.apply(a)
  one.apply(b)
  other.apply(b)
  other.apply(a)
  proof counts_determine_scales(one.ladder.exact, other.ladder.exact)
}

// An update with a count gives the same population as making it that many times.
fn a_count_repeats_the_update(population: Population, update: Update, count: Int) -> Bool {
  claim succeeds
    == (count >= 0 and population.keeps_bulk_limit(update.value, update.change() * count))
  claim if succeeds { result }

  var at_once = copy population, singly = copy population
  at_once.apply_many(update, count)
  spec offset = population.settings.offset_of(update.value)
  for done in 0..count {
    invariant singly.settings == population.settings
    invariant singly.ladder.is_updated(population.ladder, offset, update.change() * done)

    singly.apply(update)
  }

  proof counts_determine_scales(at_once.ladder.exact, singly.ladder.exact)
  at_once == singly
}

// A count of 0 always succeeds and changes nothing, if its value is in range.
fn a_count_of_zero_does_nothing(edit population: Population, update: Update) {
  claim succeeds == population.settings.covers(update.value)
  claim identical(population, old population)

  proof if population.settings.covers(update.value) {
    ladder_keeps_bulk_limit(population.ladder, population.settings.offset_of(update.value), 0)
  }

  population.apply_many(update, 0)
  proof counts_determine_scales(population.ladder.exact, (old population).ladder.exact)
}

// Whatever can be saved has room for any count up to 2^54.
fn ordinary_counts_are_accepted(edit population: Population, update: Update, count: Int) {
  proved require population.ladder.fits(1 << 54) and 0 <= count <= 1 << 54
  claim succeeds == population.settings.covers(update.value)

  proof if population.settings.covers(update.value) {
    ladder_keeps_bulk_limit(
      population.ladder,
      population.settings.offset_of(update.value),
      update.change() * count,
    )
  }

  population.apply_many(update, count)
}

// No count uses up the room that single updates need, between 2^55 and 3 × 2^54.
fn counts_leave_room(edit population: Population, update: Update, count: Int, limit: Int) {
  proved require limit >= 1 << 55 and population.ladder.fits(limit)
  claim population.ladder.fits(limit)

  population.apply_many(update, count)
  proof bulk_update_fits(
    (old population).ladder,
    population.ladder,
    population.settings.offset_of(update.value),
    update.change() * count,
    limit,
  )
}

// ---- Answers ----

// The size is the insertions less the removals.
fn size_is_true(settings: Settings, updates: [Update]) -> Int {
  claim if succeeds {
    result == true_count(updates, Int.min_value(), Int.max_value())
  }

  population_after(settings, updates).size()
}

// A count that says it's exact is right, whatever updates came before.
fn exact_counts_are_true(settings: Settings, updates: [Update], low: Int, high: Int) -> Estimate {
  claim if succeeds and result.is_exact { result.count == true_count(updates, low, high) }

  population = population_after(settings, updates)
  estimate = population.count_between(low, high)
  proof if low <= high
      and low <= settings.highest
      and high >= settings.lowest
      and estimate.is_exact {
    whole_blocks_are_true(population, updates, low, high)
  }

  estimate
}

// A percentile that says it's exact is the value at which the count reaches the percentile's rank.
fn exact_percentiles_are_true(
  settings: Settings,
  updates: [Update],
  percent: Percent,
) -> Percentile {
  spec size = true_count(updates, settings.lowest, settings.highest)
  claim if succeeds and result.is_exact {
    below = true_count(updates, settings.lowest, result.value - 1)
    through = true_count(updates, settings.lowest, result.value)
    through >= 1
      and through * 100_000_000 >= size * percent.units
      and (below <= 0 or below * 100_000_000 < size * percent.units)
  }

  population = population_after(settings, updates)
  found = population.percentile(percent)
  proof if found.is_exact {
    counts = population.ladder.exact.counts()
    offset = found.value - settings.lowest
    prove counts[..counts.size].sum() == size
    holds_at(population, updates, offset, found.value)
    holds_at(population, updates, offset + 1, found.value + 1)
  }

  found
}

// A population that has some values, and no negative count, always has a percentile.
fn sound_populations_are_answered(settings: Settings, updates: [Update], percent: Percent) -> Bool {
  proved require every value: Int { true_count(updates, value, value) >= 0 }
  proved require true_count(updates, Int.min_value(), Int.max_value()) > 0
  claim if succeeds { result }

  population = population_after(settings, updates)
  proof steps_count_alike(settings, updates)
  proof sound_ladders_pass(population.ladder, steps_of(settings, updates))
  _ = population.percentile(percent) catch _ { return false }
  true
}

// So does a difference, if the first population has everything that's in the second, and more.
fn sound_differences_are_answered(
  settings: Settings,
  first: [Update],
  second: [Update],
  percent: Percent,
) -> Bool {
  proved require every value: Int {
    true_count(first, value, value) >= true_count(second, value, value)
  }

  proved require true_count(first, Int.min_value(), Int.max_value())
    > true_count(second, Int.min_value(), Int.max_value())
  claim if succeeds { result }

  larger = population_after(settings, first)
  smaller = population_after(settings, second)
  difference = larger.minus(smaller)
  proof sound_differences_pass(larger, smaller, difference, first, second)
  _ = difference.percentile(percent) catch _ { return false }
  true
}

// A population is called empty just when it's equal to a new one with the same settings.
fn empty_means_new(population: Population, percent: Percent) -> Bool {
  claim succeeds and result

  fresh = Population.new(population.settings)
  proof if population.ladder.is_blank() {
    counts_determine_scales(population.ladder.exact, fresh.ladder.exact)
  }

  _ = population.percentile(percent) catch reason {
    return (reason is :empty) == (population == fresh)
  }

  population != fresh
}

// ---- Subtracting and adding ----

// A snapshot can be subtracted after any updates, and that gives just what a new population with
// the same settings would hold after them.
fn subtraction_leaves_later_updates(snapshot: Population, updates: [Update]) -> Bool {
  claim succeeds == snapshot.settings.covers_all(updates)
  claim if succeeds { result }

  var later = copy snapshot, fresh = Population.new(snapshot.settings)
  for done, update in updates {
    invariant later.settings == snapshot.settings and fresh.settings == snapshot.settings
    invariant fresh.ladder.is_combination(later.ladder, :minus, snapshot.ladder)
    invariant later.ladder.combination_fits(:minus, snapshot.ladder, done)

    later.apply(update)
    fresh.apply(update)
  }

  difference = later.minus(snapshot)

  // Both are the later counters less the snapshot's.
  proof differences_agree(difference.ladder, fresh.ladder, later.ladder, snapshot.ladder)
  difference == fresh
}

// Adding a population is the same as making its updates, unless they'd leave a counter too large.
// Since the order of updates doesn't matter, neither does how they're split or how the parts are
// added up.
fn addition_makes_the_updates(first: Population, updates: [Update]) -> Bool {
  claim succeeds == first.settings.covers_all(updates)
  claim if succeeds { result }

  var whole = copy first, second = Population.new(first.settings)
  for update in updates {
    invariant whole.settings == first.settings and second.settings == first.settings
    invariant whole.ladder.is_combination(first.ladder, :plus, second.ladder)

    whole.apply(update)
    second.apply(update)
  }

  proof sum_fits(first.ladder, second.ladder, whole.ladder, 1 << 54)
  sum = first.plus(second) catch reason {
    return reason is :too_large and whole.ladder.exceeds_save_limit()
  }

  proof counts_determine_scales(sum.ladder.exact, whole.ladder.exact)
  sum == whole
}

// ---- Saving and loading ----

// Whatever is saved loads as an equal population, if the limit allows it.
fn saved_populations_load(population: Population, limit_bytes: Int) -> Bool {
  claim succeeds == (population.ladder.fits(1 << 54) and population.bytes_used() <= limit_bytes)
  claim if succeeds { result }

  Population.load(population.save(), limit_bytes) == population
}

// Nothing loads but the very bytes that saving the result gives.
fn loaded_populations_save_the_same(bytes: [u8], limit_bytes: Int) -> Bool {
  claim succeeds and result

  loaded = Population.load(bytes, limit_bytes) catch _ { return true }
  saved = loaded.save()
  proof envelope.contents_determine_bytes(saved, bytes)
  saved == bytes
}

// One changed byte is always caught, wherever it is and whatever the limit.
fn a_changed_byte_is_damage(population: Population, at: Size, byte: u8, limit_bytes: Int) -> Bool {
  claim if succeeds { result }

  var bytes = population.save()
  if at >= bytes.size or bytes[at] == byte { return true }

  proof envelope.change_is_caught(bytes, at, byte)
  bytes[at] = byte
  _ = Population.load(bytes, limit_bytes) catch reason { return reason is :damaged }
  false
}
