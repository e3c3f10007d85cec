// The scales of a ladder that are counted exactly, with one counter for each block.
//
// "Block" alone means a block of the finest of these scales. They're numbered from 0.

part proofs/exact

import cursor { Cursor }
import ./counters {
  Change, Counter, Operation, all_fit, any_exceeds_save_limit, bulk_limit_allows, changed,
  combination_fits, combine, exceeds_save_limit, is_combination, is_within_counters,
  keeps_bulk_limit, save_limit, would_exceed_panic_limit,
}
import ./encoding { counters_bytes, put_counters, read_counters }

// There are at most 2^56 blocks, as in any list, and 56 halvings take that down to one.
const most_scales = 57

pub type ExactScales {
  // The finest scale is first, and the last has a single counter.
  levels: List<List<Counter>>,
  // How many blocks have had more removals than insertions.
  pub readonly negative_blocks: Size = 0,
}
  claim 1 <= @levels.size <= most_scales and @levels[@levels.size - 1].size == 1
  claim is_stacked(@levels)
  claim @negative_blocks == @levels[0].count(count => count < 0)

pub ExactScales is Equal

pub fn ExactScales.new(blocks: Size) -> ExactScales {
  require blocks >= 1
  claim result.counts().size == blocks and every count in result.counts() { count == 0 }

  var levels: List<List<Counter>> = [List.filled(blocks, 0)], size = blocks
  while size > 1 {
    invariant levels.size <= most_scales and size <= 1 << (most_scales - levels.size)
    invariant every level in levels {
      every count in level { count == 0 }
    }

    size = (size + 1) / 2
    levels.push(List.filled(size, 0))
  }

  ExactScales { levels }
}

pub fn ExactScales.blocks(self) -> Size { @levels[0].size }

pub fn ExactScales.counter_count(self) -> Int {
  claim result == counters_for(@counts().size) and 0 <= result <= most_scales << 56

  proof sizes_add_up(@levels, 0)
  @levels.sum(level => level.size)
}

pub fn ExactScales.total(self) -> Counter {
  claim result == @counts().sum()

  proof totals_agree(@levels, @levels.size - 1)
  @levels[@levels.size - 1][0]
}

pub fn ExactScales.count_in(self, block: Size) -> Counter {
  require block < @blocks()

  @levels[0][block]
}

pub fn ExactScales.update(edit self, block: Size, change: Change) {
  require block < @blocks()
  claim is_changed_at((old self).counts(), @counts(), block, change)
  claim @combination_fits(:minus, old self, change.abs())
  claim not (old self).would_exceed_panic_limit(block, change)

  @negative_blocks += negatives_gained(@levels[0][block], change)
  _ = change_scales(edit @levels, block, change, (counter, step) => changed(counter, step))
}

// Returns false, and changes nothing, if the bulk limit refuses a counter. It checks as it goes,
// since a separate pass would take as long as the update.
pub fn ExactScales.try_update(edit self, block: Size, change: Change) -> Bool {
  require block < @blocks()
  claim result == (old self).keeps_bulk_limit(block, change)
  claim if result {
    is_changed_at((old self).counts(), @counts(), block, change)
      and @combination_fits(:minus, old self, change.abs())
  } else {
    identical(self, old self)
  }

  before = @levels[0][block]
  done = change_scales(edit @levels, block, change, (counter, step) => {
    if bulk_limit_allows(counter, step) { counter + step } else { none }
  })

  if done < @levels.size {
    // Put back the scales before the one that was refused.
    _ = change_scales(edit @levels[..done], block, -change, (counter, step) => counter + step)
    return false
  }

  @negative_blocks += negatives_gained(before, change)
  true
}

// Changes the counter that covers a block at each scale, from the finest up, until one is refused.
// Returns how many were changed. The caller does the sum, so that it pays only for its own limit.
inline fn change_scales(
  edit levels: [List<Counter>],
  block: Size,
  change: Change,
  try_change: fn(Counter, Change) -> Counter?,
) -> Size {
  var at = block
  for scale in 0..levels.size {
    invariant at == ancestor(block, scale)
    invariant every k in scale..levels.size { levels[k] == (old levels)[k] }
    invariant every k in 0..scale {
      is_changed_at((old levels)[k], levels[k], ancestor(block, k), change)
    }

    edit counter = levels[scale][at]
    counter = try_change(counter, change) else return scale
    at /= 2
  }

  levels.size
}

// 1 if a change takes a block's count below 0, and -1 if it brings it back.
fn negatives_gained(count: Counter, change: Change) -> Int {
  Int(count + change < 0) - Int(count < 0)
}

// Returns none if a counter would exceed the save limit.
pub inline fn ExactScales.combine(self, operation: Operation, other: ExactScales) -> ExactScales? {
  require @blocks() == other.blocks()
  claim if result is some(combined) {
    is_combination(combined.counts(), @counts(), operation, other.counts())
  }

  claim (result is not none) == @combination_fits(operation, other, save_limit)

  proof shapes_agree(@levels, other.levels)
  var levels = List<List<Counter>>()
  levels.reserve_exact(@levels.size)
  for scale, level in @levels {
    invariant levels.size == scale
    invariant every k in 0..scale {
      is_combination(levels[k], @levels[k], operation, other.levels[k])
    }

    levels.push(try combine(level, operation, other.levels[scale]))
  }

  negative_blocks = levels[0].count(count => count < 0)
  ExactScales { levels, negative_blocks }
}

pub fn ExactScales.exceeds_save_limit(self) -> Bool {
  claim result == not @fits(save_limit)

  @levels.any(level => any_exceeds_save_limit(level))
}

// Only the finest scale is saved, since the others follow from it.
pub fn ExactScales.save(self, edit out: List<u8>) {
  claim out == old out + @saved_bytes()

  put_counters(edit out, @levels[0])
}

// Returns none if the input is malformed, or if a counter at any scale exceeds the save limit.
pub fn ExactScales.load(edit input: Cursor, blocks: Size) -> ExactScales? {
  require blocks >= 1
  claim if result is some(scales) {
    scales.counts().size == blocks
      and scales.fits(save_limit)
      and old input.rest == scales.saved_bytes() + input.rest
  }

  claim every saved: ExactScales {
    if saved.comes_next(blocks, old input.rest) { result == saved }
  }

  prove every saved: ExactScales {
    if saved.fits(save_limit) { all_fit(saved.levels[0], save_limit) }
  }

  var levels: List<List<Counter>> = [try read_counters(edit input, blocks)], size = blocks
  while size > 1 {
    invariant 1 <= levels.size <= most_scales and 1 <= size <= 1 << (most_scales - levels.size)
    invariant size == levels[levels.size - 1].size
    invariant levels[0].size == blocks and old input.rest == counters_bytes(levels[0]) + input.rest
    invariant every saved: ExactScales {
      if saved.comes_next(blocks, old input.rest) {
        levels.size <= saved.levels.size
          and every k in 0..levels.size { levels[k] == saved.levels[k] }
      }
    }

    prove every saved: ExactScales {
      if saved.comes_next(blocks, old input.rest) {
        levels.size < saved.levels.size
          and is_above(levels[levels.size - 1], saved.levels[levels.size])
          and all_fit(saved.levels[levels.size], save_limit)
      }
    }

    size = (size + 1) / 2
    levels.push(try level_above(levels[levels.size - 1]))
  }

  negative_blocks = levels[0].count(count => count < 0)
  ExactScales { levels, negative_blocks }
}

// Returns none if a counter would exceed the save limit.
fn level_above(finer: [Counter]) -> List<Counter>? {
  require finer.size > 1
  claim if result is some(level) { is_above(finer, level) and all_fit(level, save_limit) }
  claim every level: List<Counter> {
    if is_above(finer, level) and all_fit(level, save_limit) { result == level }
  }

  size = (finer.size + 1) / 2
  var coarser = List<Counter>()
  coarser.reserve_exact(size)
  for at in 0..size {
    sum = finer[2 * at] + if 2 * at + 1 < finer.size { finer[2 * at + 1] } else { 0 }
    if exceeds_save_limit(sum) { return none }
    coarser.push(sum)
  }

  coarser
}

// The count of all the blocks before this one, which takes at most one counter from each scale.
pub fn ExactScales.count_before(self, block: Size) -> Int {
  require block < @blocks()
  claim result == @counts()[..block].sum() and is_within_counters(result, u64(block).bit_width())

  var count = 0, at = block
  for scale, level in @levels {
    invariant 0 <= at <= block
      and is_within_counters(count, u64(block).bit_width() - u64(at).bit_width())
    invariant if scale < @levels.size {
      at < @levels[scale].size and count + @levels[scale][..at].sum() == @counts()[..block].sum()
    } else {
      count == @counts()[..block].sum()
    }

    proof if scale + 1 < @levels.size { prefixes_agree(level, @levels[scale + 1], at / 2) }
    if at % 2 == 1 { count += level[at - 1] }
    at /= 2
  }

  count
}

// The block that holds the value of this rank, where the least value has rank 1.
pub fn ExactScales.block_of_rank(self, rank: Int) -> Size {
  require 1 <= rank <= @total()
  claim result < @blocks()
  claim @counts()[..result].sum() < rank <= @counts()[..result + 1].sum()

  var at = 0, remaining = rank
  for scale in reverse 0..@levels.size - 1 {
    invariant 0 <= at < @levels[scale].size and 1 <= remaining <= @levels[scale][at]
    invariant @levels[scale][..at].sum() + remaining == rank

    proof prefixes_agree(@levels[scale], @levels[scale + 1], at)
    at *= 2
    left = @levels[scale][at]
    if remaining > left {
      remaining -= left
      at += 1
    }
  }

  at
}

// The count in each block. Everything else is determined by these.
pub spec fn ExactScales.counts(self) -> [Int] { @levels[0] }

// Whether every counter that covers this block would keep to the bulk limit.
pub spec fn ExactScales.keeps_bulk_limit(self, block: Int, change: Int) -> Bool {
  every scale, level in @levels {
    at = ancestor(block, scale)
    0 <= at < level.size and keeps_bulk_limit(level[at], change)
  }
}

pub spec fn ExactScales.would_exceed_panic_limit(self, block: Int, change: Int) -> Bool {
  any scale, level in @levels {
    at = ancestor(block, scale)
    0 <= at < level.size and would_exceed_panic_limit(level[at], change)
  }
}

pub spec fn ExactScales.combination_fits(
  self,
  operation: Operation,
  other: ExactScales,
  limit: Int,
) -> Bool {
  @levels.size == other.levels.size and every scale, level in @levels {
    combination_fits(level, operation, other.levels[scale], limit)
  }
}

pub spec fn ExactScales.fits(self, limit: Int) -> Bool {
  every level in @levels { all_fit(level, limit) }
}

pub spec fn ExactScales.saved_bytes(self) -> List<u8> { counters_bytes(@levels[0]) }

// Whether the input starts with these scales, and loading this many blocks has to accept them.
spec fn ExactScales.comes_next(self, blocks: Int, input: [u8]) -> Bool {
  @counts().size == blocks and @fits(save_limit) and input.starts_with(@saved_bytes())
}

// The counters that it takes for this many blocks, and for all the scales above them.
pub spec fn counters_for(blocks: Int) -> Int {
  decreases max(blocks, 0)

  if blocks <= 1 { 1 } else { blocks + counters_for((blocks + 1) / 2) }
}

// Each counter of a scale is the sum of the two below it, or of the one that's left at the end.
spec fn is_above(finer: [Int], coarser: [Int]) -> Bool {
  finer.size > 1 and coarser.size == (finer.size + 1) / 2 and every at in 0..coarser.size {
    coarser[at] == finer[2 * at] + if 2 * at + 1 < finer.size { finer[2 * at + 1] } else { 0 }
  }
}

spec fn is_stacked(levels: [List<Int>]) -> Bool {
  every scale in 1..levels.size { is_above(levels[scale - 1], levels[scale]) }
}

pub spec fn is_changed_at(before: [Int], after: [Int], place: Int, change: Int) -> Bool {
  0 <= place < before.size and after.size == before.size and every at in 0..before.size {
    after[at] == before[at] + if at == place { change } else { 0 }
  }
}
