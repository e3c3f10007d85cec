// Shares a memory budget among the scales of a ladder.
//
// Values are measured as offsets from the lowest one allowed, so they run from 0 to some span.
// Scale k cuts the offsets into blocks of 2^k, and the top scale has one block that holds them all.
//
// A saved population has only its settings to go by, so the plan is part of FORMAT.md.

// How many counters of a hashed scale each update touches. A reading is the median of them.
pub const rows = 5

// With one column, two pairs cancel in every row 1 time in 32, and no margin could allow for that.
pub const least_columns = 2

// The finest scales have the most blocks, so it's always those that are hashed.
pub type HashedScales = Int where 0 <= it <= 63

pub data Layout {
  hashed_scales: HashedScales,
  // How many counters each row of a hashed scale has.
  columns: Size,
} where hashed_scales == 0 or columns >= least_columns

// The number of scales, from single values up to the one block.
pub fn scale_count(span: u64) -> Int { span.bit_width() + 1 }

// Goes down from the top, offering each scale an equal share of the counters that are left. A scale
// that fits is exact, and passes on what it doesn't use. The first that doesn't fit is hashed, as
// are all below it. Returns none if that leaves too few columns for each of them.
pub fn plan(span: u64, counters: Size) -> Layout? {
  claim if counters >= rows * least_columns * scale_count(span) { result is not none }
  claim if result is some(layout) {
    layout.hashed_scales < scale_count(span) and span >> layout.hashed_scales < counters
  }

  // The budget is kept.
  claim if result is some(layout) {
    exact_counters(span, layout.hashed_scales) + layout.hashed_scales * rows * layout.columns
      <= counters
  }

  // No scale is hashed that would fit in an equal share of the budget.
  claim if result is some(layout) {
    every scale in 0..layout.hashed_scales {
      block_count(span, scale) > counters / scale_count(span)
    }
  }

  if counters == 0 { return none }

  // The top scale is the size of the population, which is always exact.
  var left = counters - 1
  for scale in reverse 0..span.bit_width() {
    invariant left + exact_counters(span, scale) == counters
    invariant left >= scale * (counters / scale_count(span))

    share = left / (scale + 1)
    last_block = span >> scale
    if last_block >= u64(share) {
      if share < rows * least_columns { return none }
      return Layout { hashed_scales: scale + 1, columns: share / rows }
    }

    left -= Int(last_block) + 1
  }

  Layout { hashed_scales: 0, columns: 0 }
}

// How many counters a ladder with this layout would have. For any layout but a planned one, that
// may be too many for an Int.
pub fn Layout.counter_count(self, span: u64) -> i128 {
  claim result == exact_counters(span, @hashed_scales) + @hashed_scales * rows * @columns
  claim 1 <= result < 1 << 72

  var count = i128(@columns) * rows * @hashed_scales + 1
  for scale in reverse @hashed_scales..span.bit_width() {
    invariant 1 <= count <= (70 - scale) << 64

    count += i128(span >> scale) + 1
  }

  count
}

pub spec fn block_count(span: u64, scale: Int) -> Int {
  if 0 <= scale < 64 { (span >> scale) + 1 } else { 1 }
}

// The counters that it takes to count this scale exactly, and all those above it.
pub spec fn exact_counters(span: u64, finest: Int) -> Int {
  if finest >= span.bit_width() { return 1 }
  block_count(span, finest) + exact_counters(span, finest + 1)
}
