// Counts offsets from 0 to a span at every scale: exactly at the coarse ones, and by a sketch at
// each of the fine ones.
//
// This file makes, updates, combines, saves and loads a ladder. estimator.stet answers questions
// from it.

part estimator, proofs/ladder

import cursor { Cursor }
import random
import ./counters { Change, Counter, Operation, is_combination, is_within_counters, save_limit }
import ./exact { ExactScales, is_changed_at }
import ./layout { Layout, exact_counters, rows }
import ./sketch { Lean, Sketch }

pub type Ladder {
  pub readonly span: u64,
  pub readonly exact: ExactScales,
  // The sketch at index k is for scale k, and the exact scales carry on from the last of them.
  sketches: List<Sketch>,
} where sketches.size <= 63
  claim @exact.counts().size == (@span >> @sketches.size) + 1

pub Ladder is Equal

pub fn Ladder.new(span: u64, layout: Layout, seed: Int) -> Ladder {
  require span >> layout.hashed_scales < 1 << 56
  claim result.span == span and result.has_layout(layout) and result.has_seed(seed)
  claim result.is_blank()

  var sketches = List<Sketch>()
  sketches.reserve_exact(layout.hashed_scales)
  for scale in 0..layout.hashed_scales {
    sketches.push(Sketch.new(layout.columns, key_for(seed, scale)))
  }

  Ladder { span, exact: ExactScales.new(Int(span >> layout.hashed_scales) + 1), sketches }
}

// The key of a scale's hash functions, which depends on nothing else. It's part of FORMAT.md.
fn key_for(seed: Int, scale: Int) -> u64 {
  var keys = random.new(seed)
  for _ in 0..scale { _ = keys.next() }
  keys.next()
}

pub fn Ladder.hashed_scales(self) -> Int { @sketches.size }

pub fn Ladder.counter_count(self) -> Int {
  claim every layout: Layout {
    if @has_layout(layout) {
      result
        == exact_counters(@span, layout.hashed_scales)
          + layout.hashed_scales * rows * layout.columns
    }
  }

  proof exact_counters_agree(@span, @sketches.size)
  @exact.counter_count() + @sketches.sum(sketch => sketch.counter_count())
}

pub fn Ladder.update(edit self, offset: u64, change: Change) {
  require offset <= @span
  claim @is_updated(old self, offset, change) and @combination_fits(:minus, old self, change.abs())
  claim not (old self).would_exceed_panic_limit(offset, change)

  @exact.update(@block_of(offset), change)
  for scale, edit sketch in @sketches { sketch.update(offset >> scale, change) }
}

// Returns false, and changes nothing, if the bulk limit refuses a counter.
pub fn Ladder.try_update(edit self, offset: u64, change: Change) -> Bool {
  require offset <= @span
  claim never panics
  claim result == (old self).keeps_bulk_limit(offset, change)
  claim if result {
    @is_updated(old self, offset, change) and @combination_fits(:minus, old self, change.abs())
  } else {
    identical(self, old self)
  }

  for scale, sketch in @sketches {
    if not sketch.can_update(offset >> scale, change) { return false }
  }

  if not @exact.try_update(@block_of(offset), change) { return false }

  for scale, edit sketch in @sketches {
    prove sketch.keeps_bulk_limit(offset >> scale, change)
    sketch.update(offset >> scale, change)
  }

  true
}

// Returns none if a counter would exceed the save limit.
pub inline fn Ladder.combine(self, operation: Operation, other: Ladder) -> Ladder? {
  proved require @is_like(other)
  claim if result is some(combined) { combined.is_combination(self, operation, other) }
  claim (result is not none) == @combination_fits(operation, other, save_limit)

  var sketches = List<Sketch>()
  sketches.reserve_exact(@sketches.size)
  for scale, sketch in @sketches {
    sketches.push(try sketch.combine(operation, other.sketches[scale]))
  }

  Ladder { span: @span, exact: try @exact.combine(operation, other.exact), sketches }
}

pub fn Ladder.exceeds_save_limit(self) -> Bool {
  claim result == not @fits(save_limit)

  @exact.exceeds_save_limit() or @sketches.any(sketch => sketch.exceeds_save_limit())
}

// Writes the counters, from the finest scale up.
pub fn Ladder.save(self, edit out: List<u8>) {
  claim out == old out + @saved_bytes()

  for sketch in @sketches { sketch.save(edit out) }
  @exact.save(edit out)
}

// Returns none if the input is malformed, or if a counter exceeds the save limit.
pub fn Ladder.load(edit input: Cursor, span: u64, layout: Layout, seed: Int) -> Ladder? {
  require span >> layout.hashed_scales < 1 << 56
  require layout.hashed_scales == 0 or layout.columns * rows <= 1 << 56
  claim if result is some(ladder) {
    ladder.span == span
      and ladder.has_layout(layout)
      and ladder.has_seed(seed)
      and ladder.fits(save_limit)
      and old input.rest == ladder.saved_bytes() + input.rest
  }

  claim every saved: Ladder {
    if saved.comes_next(span, layout, seed, old input.rest) { result == saved }
  }

  var sketches = List<Sketch>()
  sketches.reserve_exact(layout.hashed_scales)
  for scale in 0..layout.hashed_scales {
    invariant sketches.size == scale
    invariant every k, sketch in sketches {
      sketch.columns == layout.columns
        and sketch.key == key_for(seed, k)
        and sketch.fits(save_limit)
    }

    invariant old input.rest == sketches_bytes(sketches) + input.rest
    invariant every saved: Ladder {
      if saved.comes_next(span, layout, seed, old input.rest) {
        sketches == saved.sketches[..scale]
      }
    }

    prove every saved: Ladder {
      if saved.comes_next(span, layout, seed, old input.rest) {
        input.rest.starts_with(saved.sketches[scale].saved_bytes())
          and saved.sketches[scale].fits(save_limit)
      }
    }

    sketches.push(try Sketch.load(edit input, layout.columns, key_for(seed, scale)))
  }

  blocks = Int(span >> layout.hashed_scales) + 1
  Ladder { span, exact: try ExactScales.load(edit input, blocks), sketches }
}

// The block of the finest exact scale that holds this offset.
fn Ladder.block_of(self, offset: u64) -> Size {
  require offset <= @span
  claim result == offset >> @sketches.size and result < @exact.counts().size

  Int(offset >> @sketches.size)
}

// Whether two ladders put each offset in the same counters.
pub spec fn Ladder.is_like(self, other: Ladder) -> Bool {
  @span == other.span
    and @sketches.size == other.sketches.size
    and every scale, sketch in @sketches { sketch.is_like(other.sketches[scale]) }
}

pub spec fn Ladder.has_layout(self, layout: Layout) -> Bool {
  @sketches.size == layout.hashed_scales
    and every sketch in @sketches { sketch.columns == layout.columns }
}

pub spec fn Ladder.has_seed(self, seed: Int) -> Bool {
  every scale, sketch in @sketches { sketch.key == key_for(seed, scale) }
}

pub spec fn Ladder.is_blank(self) -> Bool {
  (every count in @exact.counts() { count == 0 })
    and every sketch in @sketches { sketch.is_blank() }
}

// Whether no row of a hashed scale adds up to more than this, taken without its signs.
pub spec fn Ladder.rows_are_at_most(self, limit: Int) -> Bool {
  every sketch in @sketches { sketch.rows_are_at_most(limit) }
}

pub spec fn Ladder.is_updated(self, before: Ladder, offset: u64, change: Int) -> Bool {
  @span == before.span
    and @sketches.size == before.sketches.size
    and is_changed_at(before.exact.counts(), @exact.counts(), offset >> @sketches.size, change)
    and every scale, sketch in @sketches {
      sketch.is_updated(before.sketches[scale], offset >> scale, change)
    }
}

// Whether this change would leave every counter within 2^55 of 0, or no further than it is.
pub spec fn Ladder.keeps_bulk_limit(self, offset: u64, change: Int) -> Bool {
  @exact.keeps_bulk_limit(offset >> @sketches.size, change)
    and every scale, sketch in @sketches { sketch.keeps_bulk_limit(offset >> scale, change) }
}

// Whether this change would take some counter more than 3 × 2^54 from 0.
pub spec fn Ladder.would_exceed_panic_limit(self, offset: u64, change: Int) -> Bool {
  @exact.would_exceed_panic_limit(offset >> @sketches.size, change)
    or any scale, sketch in @sketches { sketch.would_exceed_panic_limit(offset >> scale, change) }
}

pub spec fn Ladder.is_combination(self, one: Ladder, operation: Operation, other: Ladder) -> Bool {
  @span == one.span
    and @sketches.size == one.sketches.size
    and @span == other.span
    and @sketches.size == other.sketches.size
    and is_combination(@exact.counts(), one.exact.counts(), operation, other.exact.counts())
    and every scale, sketch in @sketches {
      sketch.is_combination(one.sketches[scale], operation, other.sketches[scale])
    }
}

// Whether each counter, plus or minus the other ladder's, is no further from 0 than the limit. With
// `:minus` and an earlier ladder, that says how far any counter has moved.
pub spec fn Ladder.combination_fits(self, operation: Operation, other: Ladder, limit: Int) -> Bool {
  opaque

  @exact.combination_fits(operation, other.exact, limit)
    and @sketches.size == other.sketches.size
    and every scale, sketch in @sketches {
      sketch.combination_fits(operation, other.sketches[scale], limit)
    }
}

// Whether no counter of any scale is further from 0 than the limit.
pub spec fn Ladder.fits(self, limit: Int) -> Bool {
  @exact.fits(limit) and every sketch in @sketches { sketch.fits(limit) }
}

pub spec fn Ladder.saved_bytes(self) -> List<u8> {
  sketches_bytes(@sketches) + @exact.saved_bytes()
}

spec fn sketches_bytes(sketches: [Sketch]) -> List<u8> {
  sketches.flat_map(sketch => sketch.saved_bytes())
}

// Whether the input starts with this ladder, and loading with these arguments has to accept it.
spec fn Ladder.comes_next(self, span: u64, layout: Layout, seed: Int, input: [u8]) -> Bool {
  @span == span
    and @has_layout(layout)
    and @has_seed(seed)
    and @fits(save_limit)
    and input.starts_with(@saved_bytes())
}
