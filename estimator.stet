// Answers questions from a ladder's counters.
//
// A question is answered from the top down. The exact scales narrow it to one of their blocks, and
// then each sketch in turn splits the count of the current block between its two halves.
//
// A margin is measured rather than taken from a formula. The error of an answer is just what the
// same steps would give if they started from a count of 0, and read only the sketches' noise. So
// those steps are repeated on decoys, which have noise of the same kind, and the worst result is
// the margin.

part of ladder

// The real error is one more sample like these, so it's the largest only 1 time in 100.
const decoys = 99

type HashedScale = Int where 0 <= it < 63

// How far the halving of an exact block has got.
data Descent {
  // How much of the exact block's count lies below the current block.
  below: Int,
  // The count of the current block.
  count: Counter,
}

// The one step that every question repeats: the left and right halves of the current block.
inline fn Descent.halves(self, lean: Lean) -> (Descent, Descent) {
  left = left_half(@count, lean)
  (Descent { below: @below, count: left }, Descent { below: @below + left, count: @count - left })
}

// Whether the counters prove that some offset's count is negative. If none is, each offset adds its
// count to one counter of a row, with some sign, so no row can add up to more than the size.
pub fn Ladder.shows_negative_count(self) -> Bool {
  spec counts = @exact.counts()
  claim result == ((any count in counts { count < 0 }) or not @rows_are_at_most(counts.sum()))
  claim @is_blank() == (not result and counts.sum() == 0)

  size = @exact.total()
  @exact.negative_blocks > 0 or @sketches.any(sketch => sketch.has_row_over(size))
}

// Whether the exact scales are enough to count the offsets from first to last.
pub fn Ladder.is_exact_between(self, first: u64, last: u64) -> Bool {
  require first <= last <= @span

  @starts_block(first) and (last == @span or @starts_block(last + 1))
}

pub fn Ladder.count_between(self, first: u64, last: u64) -> Int {
  require first <= last <= @span
  claim if @is_exact_between(first, last) {
    result
      == @exact.counts()[..(last >> @hashed_scales()) + 1].sum()
        - @exact.counts()[..first >> @hashed_scales()].sum()
  }

  through = if last == @span { @exact.total() } else { @count_below(last + 1) }
  through - @count_below(first)
}

// How far `count_between` may be from the truth.
pub fn Ladder.margin_between(self, first: u64, last: u64) -> Int {
  require first <= last <= @span

  if @is_exact_between(first, last) { return 0 }

  var margin = 0
  for decoy in 0..decoys {
    through = if last == @span { 0 } else { @noise_below(last + 1, decoy) }
    margin = max(margin, (through - @noise_below(first, decoy)).abs())
  }

  margin
}

// An estimated offset, and the least and greatest that the true one is likely to be.
pub data Bracket { low: u64, estimate: u64, high: u64 }

// Finds the value of this rank, where the least value has rank 1. The bracket never reaches outside
// the exact block that holds it.
pub fn Ladder.find_rank(self, rank: Int) -> Bracket {
  require 1 <= rank <= @exact.total()
  claim result.low <= @span and result.estimate <= @span and result.high <= @span
  claim result.low >> @hashed_scales() == result.estimate >> @hashed_scales()
  claim result.high >> @hashed_scales() == result.estimate >> @hashed_scales()
  claim @exact.counts()[..result.estimate >> @hashed_scales()].sum() < rank
  claim rank <= @exact.counts()[..(result.estimate >> @hashed_scales()) + 1].sum()

  block = @exact.block_of_rank(rank)
  rank_in_block = rank - @exact.count_before(block)

  // If no count on the way to the true value is out by more than the margin, a search for a rank
  // that much lower can't turn to the right of it, nor one for a rank that much higher to the left.
  margin = @search_margin()
  Bracket {
    low: @search(block, rank_in_block - margin),
    estimate: @search(block, rank_in_block),
    high: @search(block, rank_in_block + margin),
  }
}

// Finds a rank within an exact block by halving it. A rank that's too low or high goes to one end.
fn Ladder.search(self, block: Size, rank: Int) -> u64 {
  require block < @exact.blocks()
  claim result <= @span and result >> @sketches.size == block

  var offset = u64(block) << @sketches.size
  var here = Descent { below: 0, count: @exact.count_in(block) }
  for scale in reverse 0..@sketches.size {
    // The search never leaves its exact block.
    invariant offset <= @span and offset >> @sketches.size == block
    invariant is_within_counters(here.below, @sketches.size - scale)

    middle = @right_half_start(offset, scale) else continue
    (left, right) = here.halves(@sketches[scale].lean(pair_of(offset, scale)))
    if rank <= right.below {
      here = left
    } else {
      here = right
      offset = middle
    }
  }

  offset
}

// How far out the worst count in a search may be. The way to the true value isn't known, so this
// turns left and right alternately, which is the way on which errors build up the most.
fn Ladder.search_margin(self) -> Int {
  claim result >= 0 and is_within_counters(result, @sketches.size)

  var margin = 0
  for decoy in 0..decoys {
    var here = Descent { below: 0, count: 0 }
    for scale, sketch in reverse @sketches {
      invariant is_within_counters(here.below, @sketches.size - scale)

      (left, right) = here.halves(sketch.noise(0, decoy))
      margin = max(margin, right.below.abs())
      here = if scale % 2 == 0 { left } else { right }
    }
  }

  margin
}

fn Ladder.count_below(self, offset: u64) -> Int {
  require offset <= @span
  claim is_within_counters(result, 64)
  claim if @starts_block(offset) { result == @exact.counts()[..@block_of(offset)].sum() }

  block = @block_of(offset)
  @exact.count_before(block)
    + @part_below(offset, @exact.count_in(block), (sketch, pair) => sketch.lean(pair))
}

fn Ladder.noise_below(self, offset: u64, decoy: Size) -> Int {
  claim is_within_counters(result, 63)

  @part_below(offset, 0, (sketch, pair) => sketch.noise(pair, decoy))
}

// How much of the count of the exact block that holds this offset lies below it.
fn Ladder.part_below(self, offset: u64, whole: Counter, lean: fn(Sketch, u64) -> Lean) -> Int {
  claim is_within_counters(result, @sketches.size)

  var here = Descent { below: 0, count: whole }

  // Once the offset is the start of the current block, the finer scales have nothing to add.
  for scale in reverse min(offset.trailing_zeros(), @sketches.size)..@sketches.size {
    invariant is_within_counters(here.below, @sketches.size - scale)

    if @right_half_start(offset, scale) is none { continue }

    (left, right) = here.halves(lean(@sketches[scale], pair_of(offset, scale)))
    here = if (offset >> scale) & 1 == 0 { left } else { right }
  }

  here.below
}

// Where the right half starts, of the pair that holds this offset. Returns none if that's past the
// end. The half is then known to be empty, so there's nothing to estimate.
inline fn Ladder.right_half_start(self, offset: u64, scale: HashedScale) -> u64? {
  start = ((offset >> scale) | 1) << scale
  if start <= @span { start } else { none }
}

fn Ladder.starts_block(self, offset: u64) -> Bool {
  claim result == (offset % (1 << @sketches.size) == 0)

  offset.trailing_zeros() >= @sketches.size
}

fn pair_of(offset: u64, scale: HashedScale) -> u64 { offset >> (scale + 1) }

// The count of a pair's left block, from the sum of the two and their difference.
fn left_half(count: Counter, lean: Lean) -> Counter {
  // What's left for the right half is no larger than a counter either.
  claim is_within_counters(count - result, 1)

  (count + lean.amount + Int(lean.odd_goes_left)) >> 1
}
