// Lemmas about sketches. Most show why no row can add up to more than the size, unless some
// offset's count is negative.

part of sketch

import ../encoding { counters_are_compact }

pub data Step { offset: u64, change: Change }

// Adds up the steps' changes, each multiplied by a factor for its offset.
pub spec fn weighted(steps: [Step], factor: fn(u64) -> Int) -> Int {
  steps.sum(step => step.change * factor(step.offset))
}

pub spec fn count_of(steps: [Step], offset: u64) -> Int {
  steps.sum(step => if step.offset == offset { step.change } else { 0 })
}

pub spec fn is_sound(steps: [Step]) -> Bool {
  every offset: u64 { count_of(steps, offset) >= 0 }
}

// Taken an offset at a time, every term is a count that's 0 or more, times a factor.
pub proof fn larger_factors_weigh_more(steps: [Step], low: fn(u64) -> Int, high: fn(u64) -> Int) {
  require is_sound(steps), every offset: u64 { low(offset) <= high(offset) }
  decreases steps.size
  claim weighted(steps, low) <= weighted(steps, high)

  if steps.size > 0 {
    first = steps[0].offset
    rest = steps.filter(step => step.offset != first)

    takes_out(steps, first, low)
    takes_out(steps, first, high)
    larger_factors_weigh_more(rest, low, high)
  }
}

proof fn takes_out(steps: [Step], offset: u64, factor: fn(u64) -> Int) {
  claim weighted(steps, factor)
    == weighted(steps.filter(step => step.offset != offset), factor)
      + count_of(steps, offset) * factor(offset)
}

pub spec fn undone(steps: [Step]) -> [Step] {
  steps.map(step => Step { ..step, change: -step.change })
}

pub proof fn undoing_subtracts(kept: [Step], taken: [Step], factor: fn(u64) -> Int) {
  claim weighted(kept + undone(taken), factor) == weighted(kept, factor) - weighted(taken, factor)
}

type Scale = Int where 0 <= it < 64

pub spec fn Sketch.holds(self, steps: [Step], scale: Scale) -> Bool {
  every at in 0..@counters.size {
    @counters[at] == weighted(steps, offset => weight(@key, @columns, offset >> scale, at))
  }
}

pub proof fn sketch_holds_update(
  before: Sketch,
  after: Sketch,
  steps: [Step],
  step: Step,
  scale: Scale,
) {
  require before.holds(steps, scale), after.is_updated(before, step.offset >> scale, step.change)
  claim after.holds(steps + [step], scale)
}

pub proof fn sketch_holds_difference(
  later: Sketch,
  earlier: Sketch,
  difference: Sketch,
  kept: [Step],
  taken: [Step],
  scale: Scale,
) {
  require later.holds(kept, scale),
    earlier.holds(taken, scale),
    difference.is_combination(later, :minus, earlier)
  claim difference.holds(kept + undone(taken), scale)
}

// What a counter is multiplied by in a row's total.
spec fn Sketch.sign_in(self, row: Int, at: Int) -> Int {
  if 0 <= at < @counters.size and at % rows == row { @counters[at].sign() } else { 0 }
}

// What one insertion of a block contributes to a row's total, given the signs that the counters
// have.
spec fn Sketch.share(self, row: Int, block: u64) -> Int {
  range_list(0, @counters.size).sum(at => @sign_in(row, at) * weight(@key, @columns, block, at))
}

// A block is in just one counter of a row.
proof fn share_is_at_most_one(sketch: Sketch, row: Row, block: u64) {
  claim sketch.share(row, block) <= 1

  sum_differs_at(
    range_list(0, sketch.counters.size),
    place(mix((block / 2) +% sketch.key), row, sketch.columns),
    at => sketch.sign_in(row, at) * weight(sketch.key, sketch.columns, block, at),
    _ => 0,
  )
}

spec fn Sketch.term(self, scale: Scale, row: Int, step: Step, at: Int) -> Int {
  step.change * (@sign_in(row, at) * weight(@key, @columns, step.offset >> scale, at))
}

// A row's total can be added up by steps, instead of by counters.
proof fn total_is_shared(sketch: Sketch, steps: [Step], scale: Scale, row: Row) {
  require sketch.holds(steps, scale)
  claim row_total(sketch.counters, row)
    == weighted(steps, offset => sketch.share(row, offset >> scale))

  places = range_list(0, sketch.counters.size)
  prove every step in steps {
    step.change * sketch.share(row, step.offset >> scale)
      == places.sum(at => sketch.term(scale, row, step, at))
  } by {
    sum_scaled(
      places,
      step.change,
      at => sketch.sign_in(row, at) * weight(sketch.key, sketch.columns, step.offset >> scale, at),
      at => sketch.term(scale, row, step, at),
    )
  }

  sum_by_rows_or_columns(
    steps,
    places,
    (step, at) => sketch.term(scale, row, step, at),
    step => step.change * sketch.share(row, step.offset >> scale),
    at => if at % rows == row { sketch.counters[at].abs() } else { 0 },
  )
}

pub proof fn sound_rows_fit(sketch: Sketch, steps: [Step], scale: Scale) {
  require sketch.holds(steps, scale), is_sound(steps)
  claim sketch.rows_are_at_most(steps.sum(step => step.change))

  prove every row in 0..rows { row_total(sketch.counters, row) <= weighted(steps, _ => 1) } by {
    total_is_shared(sketch, steps, scale, row)
    prove every offset: u64 { sketch.share(row, offset >> scale) <= 1 } by {
      share_is_at_most_one(sketch, row, offset >> scale)
    }

    larger_factors_weigh_more(steps, offset => sketch.share(row, offset >> scale), _ => 1)
  }
}

pub proof fn sketch_is_compact(sketch: Sketch) {
  require sketch.fits(save_limit)
  claim sketch.saved_bytes().size <= 8 * sketch.counter_count()

  counters_are_compact(sketch.counters)
}
