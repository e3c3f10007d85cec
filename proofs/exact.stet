// Lemmas about exact scales. The private ones are for exact.stet, and the public ones for the
// proofs about ladders and populations.

part of exact

import ../encoding { counters_are_compact }

// The counter that covers a block, this many scales up.
spec fn ancestor(block: Int, scale: Int) -> Int {
  if scale <= 0 { block } else { ancestor(block, scale - 1) / 2 }
}

proof fn prefixes_agree(finer: [Int], coarser: [Int], size: Int) {
  require is_above(finer, coarser), 0 <= size <= coarser.size
  claim coarser[..size].sum() == finer[..min(2 * size, finer.size)].sum()

  if size > 0 { prefixes_agree(finer, coarser, size - 1) }
}

proof fn totals_agree(levels: [List<Int>], scale: Int) {
  require is_stacked(levels), 0 <= scale < levels.size
  claim levels[scale].sum() == levels[0].sum()

  if scale > 0 {
    totals_agree(levels, scale - 1)
    prefixes_agree(levels[scale - 1], levels[scale], levels[scale].size)
  }
}

proof fn shapes_agree(a: [List<Int>], b: [List<Int>]) {
  require a.size >= 1, is_stacked(a), a[a.size - 1].size == 1
  require b.size >= 1, is_stacked(b), b[b.size - 1].size == 1
  require a[0].size == b[0].size
  claim a.size == b.size and every scale in 0..a.size { a[scale].size == b[scale].size }

  prove every scale in 0..min(a.size, b.size) { a[scale].size == b[scale].size }
}

proof fn sizes_add_up(levels: [List<Int>], scale: Int) {
  require is_stacked(levels), 0 <= scale < levels.size, levels[levels.size - 1].size == 1
  decreases levels.size - scale
  claim levels[scale..].sum(level => level.size) == counters_for(levels[scale].size)

  if scale + 1 < levels.size { sizes_add_up(levels, scale + 1) }
}

pub proof fn counts_determine_scales(a: ExactScales, b: ExactScales) {
  require a.counts() == b.counts()
  claim identical(a, b)

  shapes_agree(a.levels, b.levels)
  prove every scale in 0..a.levels.size { a.levels[scale] == b.levels[scale] }
}

// If the finest scales add up, so do all the others.
pub proof fn summed_scales_fit(one: ExactScales, other: ExactScales, sum: ExactScales, limit: Int) {
  require is_combination(sum.counts(), one.counts(), :plus, other.counts())
  claim sum.fits(limit) == one.combination_fits(:plus, other, limit)

  shapes_agree(one.levels, sum.levels)
  shapes_agree(other.levels, sum.levels)
  prove every k in 0..sum.levels.size {
    is_combination(sum.levels[k], one.levels[k], :plus, other.levels[k])
  }

  prove every k in 0..sum.levels.size {
    combination_fits(one.levels[k], :plus, other.levels[k], limit) == all_fit(sum.levels[k], limit)
  }
}

pub proof fn scales_keep_bulk_limit(scales: ExactScales, block: Int, change: Int) {
  require 0 <= block < scales.counts().size
  require change == 0 or (scales.fits(save_limit) and change.abs() <= save_limit)
  claim scales.keeps_bulk_limit(block, change)
}

// A change to one block is a change to just the counter that covers it at each scale.
pub proof fn changed_scales_fit(
  before: ExactScales,
  after: ExactScales,
  block: Int,
  change: Int,
  limit: Int,
) {
  require before.keeps_bulk_limit(block, change)
  require is_changed_at(before.counts(), after.counts(), block, change)
  require limit >= 1 << 55, before.fits(limit)
  claim after.fits(limit)

  shapes_agree(before.levels, after.levels)
  prove every k in 0..after.levels.size {
    is_changed_at(before.levels[k], after.levels[k], ancestor(block, k), change)
  }
}

pub proof fn scales_are_compact(scales: ExactScales) {
  require scales.fits(save_limit)
  claim scales.saved_bytes().size <= 8 * scales.counter_count()

  counters_are_compact(scales.levels[0])
}
