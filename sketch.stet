// One hashed scale of a ladder: a signed sketch, in the manner of Charikar, Chen and
// Farach-Colton's Count Sketch.
//
// Each row hashes a block to a counter and a sign. The two halves of a block of the next scale up
// are a "pair", and get the same counter with opposite signs. So the sketch holds how far each
// pair leans to the left, and since the scale above gives their sum, that's enough to count both.
// Where values are spread evenly the halves nearly cancel, and add very little noise to the others.
//
// Saved counters mean nothing under another hash, so the hashing is part of FORMAT.md.

part proofs/sketch

import cursor { Cursor }
import ./counters {
  Change, Counter, Operation, all_fit, any_exceeds_save_limit, bulk_limit_allows, combination_fits,
  combine, counter_is_full, is_combination, keeps_bulk_limit, panic_limit, save_limit,
  would_exceed_panic_limit,
}
import ./encoding { counters_bytes, put_counters, read_counters }
import ./layout { rows }
import ./totals { RowTotals, carries_fit, growth, row_total, totals_after_change, totals_follow }

pub type Sketch {
  pub readonly key: u64,
  pub readonly columns: Size,
  // The counters are stored a column at a time.
  counters: List<Counter>,
  totals: RowTotals,
} where columns >= 1 and counters.size == columns * rows
  claim @totals.are_of(@counters)

pub Sketch is Equal

pub fn Sketch.new(columns: Size, key: u64) -> Sketch {
  require columns >= 1
  claim result.columns == columns and result.key == key and result.is_blank()

  Sketch { key, columns, counters: List.filled(columns * rows, 0), totals: RowTotals.new() }
}

pub fn Sketch.counter_count(self) -> Size { @counters.size }

// Whether two sketches put each block in the same counters.
pub fn Sketch.is_like(self, other: Sketch) -> Bool {
  @key == other.key and @columns == other.columns
}

// Whether the bulk limit allows each change that `update` would make. This is a pass of its own, so
// that a single update doesn't pay for it.
pub fn Sketch.can_update(self, block: u64, change: Change) -> Bool {
  claim result == @keeps_bulk_limit(block, change)

  (hash, to_the_left) = @pair_change(block, change)
  for row in 0..rows {
    if not bulk_limit_allows(
      @counters[place(hash, row, @columns)],
      signed(hash, row, to_the_left),
    ) {
      return false
    }
  }

  true
}

pub fn Sketch.update(edit self, block: u64, change: Change) {
  claim @is_updated(old self, block, change) and @combination_fits(:minus, old self, change.abs())

  (hash, to_the_left) = @pair_change(block, change)
  for row in 0..rows {
    invariant @is_like(old self) and every at in 0..@counters.size {
      @counters[at]
        == (old @counters)[at]
          + if at % rows < row { change * weight(@key, @columns, block, at) } else { 0 }
    }

    spec here = place(hash, row, @columns)
    prove change * weight(@key, @columns, block, here) == signed(hash, row, to_the_left)
    prove if (old self).keeps_bulk_limit(block, change) {
      keeps_bulk_limit(@counters[here], signed(hash, row, to_the_left))
    }

    @update_at(place(hash, row, @columns), row, signed(hash, row, to_the_left))
  }
}

// A change to a block, as its pair sees it: the pair's hash, and how far the pair moves to the
// left.
inline fn Sketch.pair_change(self, block: u64, change: Change) -> (u64, Change) {
  (@hash_of(block / 2), if block % 2 == 0 { change } else { -change })
}

fn Sketch.hash_of(self, pair: u64) -> u64 { mix(pair +% @key) }

// Changes one counter, and its row's total.
inline fn Sketch.update_at(edit self, at: Size, row: Row, change: Change) {
  proved require at < @counters.size and at % rows == row
  claim @is_like(old self)
  claim @counters == (old @counters).with_item_at(at, (old @counters)[at] + change)

  proof carries_fit(@totals, @counters)
  counter = @counters[at]
  amount = growth(counter, change)

  // This is quicker than `changed` here, since `growth` needs the same distance from 0.
  if (counter + change).abs() > panic_limit { counter_is_full() }
  @counters[at] = counter + change
  @totals.grow(row, amount)

  proof totals_after_change(old @counters, @counters, at)
  proof totals_follow(old @totals, @totals, old @counters, @counters, row, amount)
}

// Returns none if a counter would exceed the save limit.
pub inline fn Sketch.combine(self, operation: Operation, other: Sketch) -> Sketch? {
  require @is_like(other)
  claim if result is some(combined) { combined.is_combination(self, operation, other) }
  claim (result is not none) == @combination_fits(operation, other, save_limit)

  counters = try combine(@counters, operation, other.counters)
  Sketch { key: @key, columns: @columns, totals: RowTotals.of(counters), counters }
}

pub fn Sketch.exceeds_save_limit(self) -> Bool {
  claim result == not @fits(save_limit)

  any_exceeds_save_limit(@counters)
}

pub fn Sketch.save(self, edit out: List<u8>) {
  claim out == old out + @saved_bytes()

  put_counters(edit out, @counters)
}

// Returns none if the input is malformed, or if a counter exceeds the save limit.
pub fn Sketch.load(edit input: Cursor, columns: Size, key: u64) -> Sketch? {
  require columns >= 1, columns * rows <= 1 << 56
  claim if result is some(sketch) {
    sketch.columns == columns
      and sketch.key == key
      and sketch.fits(save_limit)
      and old input.rest == sketch.saved_bytes() + input.rest
  }

  claim every saved: Sketch {
    if saved.columns == columns
        and saved.key == key
        and saved.fits(save_limit)
        and (old input.rest).starts_with(saved.saved_bytes()) {
      result == saved
    }
  }

  counters = try read_counters(edit input, columns * rows)
  Sketch { key, columns, totals: RowTotals.of(counters), counters }
}

// Whether some row's counters, taken without their signs, add up to more than this.
pub fn Sketch.has_row_over(self, limit: Counter) -> Bool {
  claim result == not @rows_are_at_most(limit)
  claim if limit == 0 { result == not @is_blank() }

  @totals.any_exceeds(limit)
}

// How a pair's count is shared between its two blocks.
pub data Lean {
  // The count of the left block less that of the right one.
  amount: Counter,
  // Which block gets the odd one, if noise leaves a count that can't be shared that way. It's a
  // coin toss for each pair, since with any fixed rule, the rounding would add up for some values.
  odd_goes_left: Bool,
}

// Estimates how far a pair leans.
pub fn Sketch.lean(self, pair: u64) -> Lean {
  hash = @hash_of(pair)
  Lean { amount: median(@read(hash)), odd_goes_left: coin(hash) }
}

// A sample of the error in `lean`: what the sketch says of a pair that doesn't exist, whose true
// answer is 0. Each decoy gives another sample.
//
// With few columns, two pairs often cancel in most of the rows. Both are then misread, and yet no
// decoy's median can show it. So a narrow sketch gives the decoy's worst row instead.
pub fn Sketch.noise(self, pair: u64, decoy: Size) -> Lean {
  hash = mix(@hash_of(pair) +% u64(decoy))
  readings = @read(hash)
  amount = if @columns < narrow_below { farthest_from_zero(readings) } else { median(readings) }
  Lean { amount, odd_goes_left: coin(hash) }
}

// Two equal pairs cancel in three rows about 10 times in (2 × columns)³, which here is 1 in 400.
const narrow_below = 8

// What each row says of the pair with this hash.
fn Sketch.read(self, hash: u64) -> [Counter; rows] {
  var readings: [Counter; rows] = [0; rows]
  for row in 0..rows {
    readings[row] = sign(hash, row) * @counters[place(hash, row, @columns)]
  }

  readings
}

type Row = Int where 0 <= it < rows

// Odd numbers with no pattern, which give each row its own hash.
const row_multipliers: [u64; rows] = [
  0xd6e8_feb8_6659_fd93,
  0xa076_1d64_78bd_642f,
  0xe703_7ed1_a0b4_28db,
  0x8ebc_6af0_9c88_c6e3,
  0x5899_65cc_7537_4cc3,
]

// The index of a row's counter for this hash.
fn place(hash: u64, row: Row, columns: Size) -> Int {
  require columns >= 1
  claim 0 <= result < columns * rows and result % rows == row

  column = (hash *% row_multipliers[row]).mul_high(u64(columns))
  Int(column) * rows + row
}

fn sign(hash: u64, row: Row) -> Int { 1 - 2 * Int((hash >> row) & 1) }

// Every update does this hundreds of times, and choosing is quicker than multiplying.
fn signed(hash: u64, row: Row, change: Change) -> Change {
  claim result == sign(hash, row) * change

  if hash & (u64(1) << row) == 0 { change } else { -change }
}

// A bit of the hash that no row's sign uses.
fn coin(hash: u64) -> Bool { (hash >> rows) & 1 == 1 }

// SplitMix64's finalizer. Each bit of the input affects every bit of the result.
fn mix(word: u64) -> u64 {
  var bits = (word ^ (word >> 30)) *% 0xbf58_476d_1ce4_e5b9
  bits = (bits ^ (bits >> 27)) *% 0x94d0_49bb_1331_11eb
  bits ^ (bits >> 31)
}

// Neither the least nor the greatest of the first four can be the median, which leaves three.
fn median(five: [Counter; rows]) -> Counter {
  a = max(min(five[0], five[1]), min(five[2], five[3]))
  b = min(max(five[0], five[1]), max(five[2], five[3]))
  max(min(a, b), min(max(a, b), five[4]))
}

fn farthest_from_zero(readings: [Counter; rows]) -> Counter {
  var farthest: Counter = 0
  for reading in readings {
    if reading.abs() > farthest.abs() { farthest = reading }
  }

  farthest
}

// What one insertion of a block adds to the counter at this index. It doesn't depend on the
// counters.
spec fn weight(key: u64, columns: Size, block: u64, at: Int) -> Int {
  hash = mix((block / 2) +% key)
  if at < 0 or columns == 0 or at != place(hash, at % rows, columns) { return 0 }
  if block % 2 == 0 { sign(hash, at % rows) } else { -sign(hash, at % rows) }
}

pub spec fn Sketch.is_blank(self) -> Bool {
  every counter in @counters { counter == 0 }
}

pub spec fn Sketch.rows_are_at_most(self, limit: Int) -> Bool {
  every row in 0..rows { row_total(@counters, row) <= limit }
}

pub spec fn Sketch.is_updated(self, before: Sketch, block: u64, change: Int) -> Bool {
  @is_like(before) and every at in 0..@counters.size {
    @counters[at] == before.counters[at] + change * weight(@key, @columns, block, at)
  }
}

pub spec fn Sketch.keeps_bulk_limit(self, block: u64, change: Int) -> Bool {
  every at, counter in @counters {
    keeps_bulk_limit(counter, change * weight(@key, @columns, block, at))
  }
}

pub spec fn Sketch.would_exceed_panic_limit(self, block: u64, change: Int) -> Bool {
  any at, counter in @counters {
    would_exceed_panic_limit(counter, change * weight(@key, @columns, block, at))
  }
}

pub spec fn Sketch.is_combination(self, one: Sketch, operation: Operation, other: Sketch) -> Bool {
  @is_like(one)
    and @is_like(other)
    and is_combination(@counters, one.counters, operation, other.counters)
}

pub spec fn Sketch.combination_fits(self, operation: Operation, other: Sketch, limit: Int) -> Bool {
  combination_fits(@counters, operation, other.counters, limit)
}

pub spec fn Sketch.fits(self, limit: Int) -> Bool { all_fit(@counters, limit) }

pub spec fn Sketch.saved_bytes(self) -> List<u8> { counters_bytes(@counters) }
