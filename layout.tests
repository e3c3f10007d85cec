test plan {
  0, 0                 => none
  0, 1                 => Layout { hashed_scales: 0, columns: 0 }
  // The scales of 256 values have 1 + 2 + 4 + ... + 256 blocks.
  255, 511             => Layout { hashed_scales: 0, columns: 0 }
  255, 510             => Layout { hashed_scales: 1, columns: 51 }
  255, 65              => Layout { hashed_scales: 5, columns: 2 }
  255, 64              => none
  255, 37              => none
  255, 36              => none
  u64.max_value(), 650 => Layout { hashed_scales: 61, columns: 2 }
  u64.max_value(), 325 => none
}

fn blocks(span: u64, scale: Int) -> i128 { i128(span) / (i128(1) << scale) + 1 }

test "a layout keeps to its budget, and hashes no scale that fits an equal share" (
  span: u64,
  counters: u32,
) {
  scales = scale_count(span)
  layout = plan(span, counters) else {
    expect counters < 2 * rows * scales
    return
  }

  var used = i128(layout.hashed_scales * rows * layout.columns)
  for scale in 0..scales {
    if scale < layout.hashed_scales {
      expect blocks(span, scale) > Int(counters) / scales and layout.columns >= 2
    } else {
      used += blocks(span, scale)
    }
  }

  expect used <= counters
}

// README.md advises this budget, since margins are weakest with 8 columns, and have recovered
// by 32.
test "160 counters for each bit of the span give at least 32 columns" (span: u64, extra: u16) {
  narrowed = max(span >> each(0..64), 1)
  layout = plan(narrowed, 160 * narrowed.bit_width() + Int(extra)) else panic("it's enough")
  expect layout.hashed_scales == 0 or layout.columns >= 32
}
