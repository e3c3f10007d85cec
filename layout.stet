// Shares a memory budget among the scales of a ladder.
//
// Values are measured as offsets from the lowest one allowed, so they run from 0 to some span.
// Scale k cuts the offsets into blocks of 2^k, and the top scale has one block that holds them all.

// How many counters of a hashed scale each update touches. A reading is the median of them.
pub const rows = 5

// The finest scales have the most blocks, so it's always those that are hashed.
pub type HashedScales = Int where 0 <= it <= 63

pub data Layout {
  hashed_scales: HashedScales,
  // How many counters each row of a hashed scale has.
  columns: Size,
}

// The number of scales, from single values up to the one block.
pub fn scale_count(span: u64) -> Int { span.bit_width() + 1 }

// Goes down from the top, offering each scale an equal share of the counters that are left. A scale
// that fits is exact, and passes on what it doesn't use. The first that doesn't fit is hashed, as
// are all below it. Returns none if that leaves less than one column for each of them.
pub fn plan(span: u64, counters: Size) -> Layout? {
  if counters == 0 { return none }

  // The top scale is the size of the population, which is always exact.
  var left = counters - 1
  for scale in reverse 0..span.bit_width() {
    share = left / (scale + 1)
    last_block = span >> scale
    if last_block >= u64(share) {
      if share < rows { return none }
      return Layout { hashed_scales: scale + 1, columns: share / rows }
    }

    left -= Int(last_block) + 1
  }

  Layout { hashed_scales: 0, columns: 0 }
}
