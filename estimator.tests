type Span = Int where 0 <= it <= 300
type Scales = Int where 0 <= it <= 6

// Its sketches are so narrow that nearly every reading has noise in it.
fn noisy_ladder(span: Span, hashed_scales: Scales, seed: Int) -> Ladder {
  var ladder = Ladder.new(u64(span), Layout { hashed_scales, columns: 2 }, seed)
  var rng = random.new(seed)
  for _ in 0..200 { ladder.update(u64(rng.between(0, span)), 1) }
  ladder
}

// The plain version of the descent: the count of every offset, found by splitting every block.
fn plain_counts(ladder: Ladder) -> List<Int> {
  var counts = List.filled_by(ladder.exact.blocks(), block => Int(ladder.exact.count_in(block)))
  for scale in reverse 0..ladder.sketches.size {
    var halves = List<Int>()
    for pair, count in counts {
      if (2 * pair + 1) * 2.pow(scale) > Int(ladder.span) {
        // There's no right half, so there's nothing to estimate.
        halves.push(count)
      } else {
        lean = ladder.sketches[scale].lean(u64(pair))
        twice = count + lean.amount
        left = if lean.odd_goes_left { (twice + 1).floor_div(2) } else { twice.floor_div(2) }
        halves.extend([left, count - left])
      }
    }

    counts = halves
  }

  counts
}

test "counts agree with splitting every block" (span: Span, scales: Scales, seed: Int) {
  ladder = noisy_ladder(span, scales, seed)
  counts = plain_counts(ladder)
  for offset in 0..=span {
    expect ladder.count_between(0, u64(offset)) == counts[..=offset].sum()
    expect ladder.count_between(u64(offset), u64(span)) == counts[offset..].sum()
  }
}

test "a search ends where the estimated count reaches its rank" (
  span: Span,
  scales: Scales,
  seed: Int,
) {
  ladder = noisy_ladder(span, scales, seed)
  counts = plain_counts(ladder)
  for rank in 1..=200 by 7 {
    found = Int(ladder.find_rank(rank).estimate)
    expect found <= span and counts[..found].sum() < rank <= counts[..=found].sum()
  }
}

// The last exact block holds just 256 and 257, so only the finest sketch has a say in their counts.
// That one has no noise, since every other pair is balanced, while the coarser ones have plenty.
test "halves that are past the end add no error and no margin" {
  var ladder = Ladder.new(257, Layout { hashed_scales: 6, columns: 8 }, each(0..10))
  for pair in 0..=128 {
    for _ in 0..1 + pair * pair % 17 {
      ladder.update(u64(2 * pair), 1)
      ladder.update(u64(2 * pair + 1), 1)
    }
  }

  expect ladder.margin_between(0, 101) > 0
  expect ladder.count_between(257, 257) == 14 and ladder.margin_between(257, 257) == 0
  expect ladder.count_between(256, 256) == 14 and ladder.margin_between(256, 256) == 0
}
