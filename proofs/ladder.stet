// Lemmas about ladders. The first is for `Ladder.counter_count`, and the last two are for the size
// of what `Population.save` gives. The rest are for the laws in proofs/laws.stet, and are here
// because they read a ladder's private fields.

part of ladder

import ../exact {
  changed_scales_fit, counters_for, counts_determine_scales, scales_are_compact,
  scales_keep_bulk_limit, summed_scales_fit,
}
import ../sketch {
  Step, is_sound, larger_factors_weigh_more, sketch_holds_difference, sketch_holds_update,
  sketch_is_compact, sound_rows_fit, undoing_subtracts, undone, weighted,
}

// The exact scales take just the counters that a layout allows for them.
proof fn exact_counters_agree(span: u64, finest: Int) {
  require 0 <= finest <= 63
  decreases 63 - finest
  claim exact_counters(span, finest) == counters_for((span >> finest) + 1)

  if finest < 63 { exact_counters_agree(span, finest + 1) }
}

// Whether every counter, exact or hashed, holds just these steps.
pub spec fn Ladder.holds(self, steps: [Step]) -> Bool {
  opaque

  (every block, count in @exact.counts() {
    count == weighted(steps, offset => in_block(block, @sketches.size, offset))
  })
    and @exact.counts().sum() == steps.sum(step => step.change)
    and every scale, sketch in @sketches { sketch.holds(steps, scale) }
}

spec fn in_block(block: Int, scale: Int, offset: u64) -> Int {
  if 0 <= scale < 64 and offset >> scale == block { 1 } else { 0 }
}

pub proof fn update_is_held(before: Ladder, after: Ladder, steps: [Step], step: Step) {
  require before.holds(steps), after.is_updated(before, step.offset, step.change)
  claim after.holds(steps + [step])

  prove after.exact.counts().sum() == before.exact.counts().sum() + step.change by {
    change_adds(
      before.exact.counts(),
      after.exact.counts(),
      step.offset >> after.sketches.size,
      step.change,
    )
  }

  prove every scale, sketch in after.sketches { sketch.holds(steps + [step], scale) } by {
    sketch_holds_update(before.sketches[scale], sketch, steps, step, scale)
  }
}

proof fn change_adds(before: [Int], after: [Int], place: Int, change: Int) {
  require is_changed_at(before, after, place, change)
  claim after.sum() == before.sum() + change
}

pub proof fn difference_is_held(
  later: Ladder,
  earlier: Ladder,
  difference: Ladder,
  kept: [Step],
  taken: [Step],
) {
  require later.holds(kept), earlier.holds(taken), difference.is_combination(later, :minus, earlier)
  claim difference.holds(kept + undone(taken))

  steps = kept + undone(taken)
  sums_subtract(later.exact.counts(), earlier.exact.counts(), difference.exact.counts())
  prove every block, count in difference.exact.counts() {
    count == weighted(steps, offset => in_block(block, difference.sketches.size, offset))
  } by {
    undoing_subtracts(kept, taken, offset => in_block(block, difference.sketches.size, offset))
  }

  prove every scale, sketch in difference.sketches { sketch.holds(steps, scale) } by {
    sketch_holds_difference(
      later.sketches[scale],
      earlier.sketches[scale],
      sketch,
      kept,
      taken,
      scale,
    )
  }
}

proof fn sums_subtract(later: [Int], earlier: [Int], difference: [Int]) {
  require is_combination(difference, later, :minus, earlier)
  claim difference.sum() == later.sum() - earlier.sum()
}

// The first few exact blocks hold just the steps that fall in them.
pub proof fn first_blocks_are_held(ladder: Ladder, steps: [Step], blocks: Int) {
  require ladder.holds(steps), 0 <= blocks <= ladder.exact.counts().size
  claim ladder.exact.counts()[..blocks].sum()
    == steps.sum(step => if step.offset >> ladder.hashed_scales() < blocks {
      step.change
    } else {
      0
    })

  if blocks > 0 { first_blocks_are_held(ladder, steps, blocks - 1) }
}

pub proof fn sound_ladders_pass(ladder: Ladder, steps: [Step]) {
  require ladder.holds(steps), is_sound(steps)
  claim every count in ladder.exact.counts() { count >= 0 }
  claim ladder.rows_are_at_most(steps.sum(step => step.change))

  prove every block, count in ladder.exact.counts() { count >= 0 } by {
    larger_factors_weigh_more(
      steps,
      _ => 0,
      offset => in_block(block, ladder.sketches.size, offset),
    )
  }

  prove every scale, sketch in ladder.sketches {
    sketch.rows_are_at_most(steps.sum(step => step.change))
  } by {
    sound_rows_fit(sketch, steps, scale)
  }
}

pub proof fn differences_agree(a: Ladder, b: Ladder, later: Ladder, earlier: Ladder) {
  require a.is_combination(later, :minus, earlier), b.is_combination(later, :minus, earlier)
  claim identical(a, b)

  counts_determine_scales(a.exact, b.exact)
}

pub proof fn sum_fits(one: Ladder, other: Ladder, sum: Ladder, limit: Int) {
  require sum.is_combination(one, :plus, other)
  claim sum.fits(limit) == one.combination_fits(:plus, other, limit)

  summed_scales_fit(one.exact, other.exact, sum.exact, limit)
  prove every scale, sketch in sum.sketches {
    sketch.fits(limit) == one.sketches[scale].combination_fits(:plus, other.sketches[scale], limit)
  }
}

pub proof fn ladder_keeps_bulk_limit(ladder: Ladder, offset: u64, change: Int) {
  require offset <= ladder.span,
    change == 0 or (ladder.fits(save_limit) and change.abs() <= save_limit)
  claim ladder.keeps_bulk_limit(offset, change)

  scales_keep_bulk_limit(ladder.exact, offset >> ladder.sketches.size, change)
}

pub proof fn bulk_update_fits(before: Ladder, after: Ladder, offset: u64, change: Int, limit: Int) {
  require before.keeps_bulk_limit(offset, change), after.is_updated(before, offset, change)
  require limit >= 1 << 55, before.fits(limit)
  claim after.fits(limit)

  changed_scales_fit(before.exact, after.exact, offset >> after.sketches.size, change, limit)
}

pub proof fn ladder_is_compact(ladder: Ladder) {
  require ladder.fits(save_limit)
  claim ladder.saved_bytes().size <= 8 * ladder.counter_count()

  // The bound holds of the exact scales and of the sketches separately.
  scales_are_compact(ladder.exact)
  sketches_are_compact(ladder.sketches)
}

proof fn sketches_are_compact(sketches: [Sketch]) {
  require every sketch in sketches { sketch.fits(save_limit) }
  claim sketches_bytes(sketches).size <= 8 * sketches.sum(sketch => sketch.counter_count())

  if sketches.last() is some(last) {
    sketch_is_compact(last)
    sketches_are_compact(sketches[..sketches.size - 1])
  }
}
