// Estimates ranks, range counts and percentiles of a population of integers that shrinks as well as
// grows, in a fixed amount of memory.

pub module

// The one panic is for a counter that would pass 3 × 2^54, which takes decades of single updates.
must only panic explicitly
must terminate

part proofs/laws, proofs/percentiles

import cursor { Cursor }
import leb128
import ./counters { Change, counter_is_full }
import ./encoding { int_bytes, put_int, put_varint, read_int, read_varint, varint_is_compact }
import ./envelope
import ./ladder { Ladder, ladder_is_compact }
import ./layout

pub data Settings {
  // The least and greatest values that may be reported. A narrower range has fewer scales, which
  // makes it faster and more accurate. Set both if you ask for percentiles near either end, or
  // their outer bounds can be useless.
  lowest: Int = Int.min_value(),
  highest: Int = Int.max_value(),
  // The most that the counters may take. They're all allocated at the start. With under 1,280 bytes
  // for each bit of `highest - lowest`, margins can miss more often.
  memory_bytes: Size = 1 << 20,
  // Chooses the hash functions. If strangers choose your values, use a random seed and keep it from
  // them, or they could pick values that spoil the estimates.
  seed: Int = 0,
}

pub type SettingsError = lowest_above_highest | too_little_memory

SettingsError is Shown {
  fn text(self) -> Text {
    match self {
      :lowest_above_highest => "the lowest value is above the highest"
      :too_little_memory => "memory_bytes is too small for this range"
    }
  }
}

// A value was reported that's outside the range in the settings.
pub data OutOfRange { value: Int }

OutOfRange is Shown {
  fn text(self) -> Text { "{@value} is outside the population's range" }
}

// Why the count that was given with a value is refused.
pub type CountError =
  | count_below_zero
  // A counter would end further from 0 than 2^55, and than it was.
  | too_large

CountError is Shown {
  fn text(self) -> Text {
    match self {
      :count_below_zero => "the count is below zero"
      :too_large => "the update would leave the population with a count that's too large"
    }
  }
}

// A count of values.
pub data Estimate {
  count: Int,
  // About 99 times in 100, the true count is no further away than this.
  margin: Int,
  // Whether only exact scales were used. A margin of 0 alone doesn't make a count certain.
  is_exact: Bool,
}

pub Estimate is Shown {
  fn text(self) -> Text {
    if @is_exact { "exactly {@count}" } else { "{@count} ± {@margin}" }
  }
}

// From 0 to 100. It's a decimal, since a float can't hold 99.9 and so may land on the wrong rank.
pub type Percent = Decimal(6) where 0 <= it <= 100

// The value at some percentile.
pub data Percentile {
  value: Int,
  // About 99 times in 100, the true value is from low to high.
  low: Int,
  high: Int,
  // Whether only exact scales were used, which takes every scale to be exact.
  is_exact: Bool,
}

pub Percentile is Shown {
  fn text(self) -> Text {
    if @is_exact { "exactly {@value}" } else { "about {@value} ({@low} to {@high})" }
  }
}

pub type NoPercentile =
  // Every counter is 0, as in a new population.
  | empty
  // Some value has been removed more often than it was inserted.
  | negative_count

NoPercentile is Shown {
  fn text(self) -> Text {
    match self {
      :empty => "the population is empty"
      :negative_count => "a value has been removed more often than it was inserted"
    }
  }
}

pub type SubtractionError =
  | different_settings
  // A counter would be more than 2^54 from 0.
  | too_large

SubtractionError is Shown {
  fn text(self) -> Text {
    match self {
      :different_settings => "only populations with the same settings can be subtracted"
      :too_large => "the difference has a count that's too large"
    }
  }
}

pub type AdditionError =
  | different_settings
  // A counter would be more than 2^54 from 0.
  | too_large

AdditionError is Shown {
  fn text(self) -> Text {
    match self {
      :different_settings => "only populations with the same settings can be added"
      :too_large => "the sum has a count that's too large"
    }
  }
}

pub type SaveError =
  // A counter is more than 2^54 from 0.
  | too_large

SaveError is Shown {
  fn text(self) -> Text { "the population has a count that's too large to save" }
}

pub type LoadError =
  // The bytes aren't what saving any population would give.
  | damaged
  // They're intact, but of another version of the format.
  | unknown_version
  // The counters would take more memory than the limit.
  | over_limit

LoadError is Shown {
  fn text(self) -> Text {
    match self {
      :damaged => "the bytes are damaged, or aren't a saved population"
      :unknown_version => "the population was saved in an unknown version of the format"
      :over_limit => "the saved population's counters would take more than limit_bytes"
    }
  }
}

// A copy of a Population is a snapshot of it.
pub type Population { pub readonly settings: Settings, ladder: Ladder }
  claim @ladder.span == @settings.highest - @settings.lowest
  claim layout.plan(@ladder.span, @settings.memory_bytes / counter_bytes) is some(plan)
    and @ladder.has_layout(plan)
  claim @ladder.has_seed(@settings.seed)

pub Population is Equal

const counter_bytes = 8

// FORMAT.md describes this version, which later releases have to go on loading.
const format_version = 1

pub fn Population.new(settings: Settings = Settings {}) -> Population fails SettingsError {
  claim never panics
  claim if succeeds { result.settings == settings and result.ladder.is_blank() }
  claim (fails :lowest_above_highest) == (settings.lowest > settings.highest)
  claim if settings.lowest <= settings.highest and settings.memory_bytes >= 5200 { succeeds }

  if settings.lowest > settings.highest { fail :lowest_above_highest }

  span = settings.offset_of(settings.highest)
  plan = layout.plan(span, settings.memory_bytes / counter_bytes) else fail :too_little_memory
  Population { settings, ladder: Ladder.new(span, plan, settings.seed) }
}

// The bytes that the counters take, which never changes. It's at most `memory_bytes`.
pub fn Population.bytes_used(self) -> Int {
  claim never panics
  claim result == 8 * @ladder.counter_count() and result <= @settings.memory_bytes

  @ladder.counter_count() * counter_bytes
}

// The size of the smallest blocks that are counted exactly, which is a power of two. The blocks
// start from the lowest value in the settings, and any range that's made of whole ones is exact.
pub fn Population.exact_block_size(self) -> u64 {
  claim never panics
  claim result == 1 << @ladder.hashed_scales()

  // A scale is exact if its counters fit in an equal share of the memory.
  spec span = @settings.highest - @settings.lowest
  claim every scale in 0..64 {
    if 8 * ((span >> scale) + 1) <= @settings.memory_bytes / (u64(span).bit_width() + 1) {
      result <= 1 << scale
    }
  }

  // The plan shares out counters, and the claim shares out bytes.
  spec scales = layout.scale_count(@ladder.span)
  prove @settings.memory_bytes / scales / 8 == @settings.memory_bytes / 8 / scales
  u64(1) << @ladder.hashed_scales()
}

// Reports that a value has entered. If this fails, nothing has changed.
pub fn Population.insert(edit self, value: Int) fails OutOfRange {
  // It panics just when a counter would be more than 3 × 2^54 from 0.
  claim never panics except [counter_is_full]
  claim before counter_is_full() { (old self).would_exceed_panic_limit(value, 1) }
  claim if succeeds { not (old self).would_exceed_panic_limit(value, 1) }

  @update(value, 1)
}

// Reports that a value has left. If this fails, nothing has changed. A value that isn't there can
// be removed, and then counts as -1 until it's inserted.
pub fn Population.remove(edit self, value: Int) fails OutOfRange {
  claim never panics except [counter_is_full]
  claim before counter_is_full() { (old self).would_exceed_panic_limit(value, -1) }
  claim if succeeds { not (old self).would_exceed_panic_limit(value, -1) }

  @update(value, -1)
}

fn Population.update(edit self, value: Int, change: Change) fails OutOfRange {
  claim succeeds == @settings.covers(value)
  claim if fails { identical(self, old self) } else { @is_updated(old self, value, change) }

  @ladder.update(@settings.checked_offset_of(value), change)
}

// Reports that a value has entered this many times, which takes about as long whatever the count.
// If this fails, nothing has changed.
pub fn Population.insert_many(edit self, value: Int, count: Int) fails OutOfRange | CountError {
  claim never panics

  @update_many(value, count, 1)
}

// Reports that a value has left this many times, which may be more than are there. If this fails,
// nothing has changed.
pub fn Population.remove_many(edit self, value: Int, count: Int) fails OutOfRange | CountError {
  claim never panics

  @update_many(value, count, -1)
}

type Direction = Int where it == -1 or it == 1

// It's inline so that the direction is a constant, which saves a multiplication.
inline fn Population.update_many(edit self, value: Int, count: Int, direction: Direction)
    fails OutOfRange | CountError {
  spec in_range = (old @settings).covers(value)
  claim (fails OutOfRange) == not in_range
  claim (fails CountError.count_below_zero) == (in_range and count < 0)
  claim succeeds == (count >= 0 and (old self).keeps_bulk_limit(value, direction * count))
  claim if fails {
    identical(self, old self)
  } else {
    @is_updated(old self, value, direction * count)
  }

  offset = @settings.checked_offset_of(value)
  if count < 0 { fail CountError.count_below_zero }

  change = Change.of(direction * count) else fail CountError.too_large
  if not @ladder.try_update(offset, change) { fail CountError.too_large }
}

// The population that holds just the updates made since an earlier snapshot. Its counts are net
// changes, and so may be negative. Any two populations with the same settings can be subtracted.
pub fn Population.minus(self, earlier: Population) -> Population fails SubtractionError {
  claim never panics
  claim if succeeds {
    result.settings == @settings and result.ladder.is_combination(@ladder, :minus, earlier.ladder)
  }

  claim (fails :different_settings) == (@settings != earlier.settings)
  claim succeeds
    == (@settings == earlier.settings and @ladder.combination_fits(:minus, earlier.ladder, 1 << 54))

  if @settings != earlier.settings { fail :different_settings }

  ladder = @ladder.combine(:minus, earlier.ladder) else fail :too_large
  Population { settings: @settings, ladder }
}

// The population that holds the updates of both. Either may have negative counts, and the settings
// have to be the same.
pub fn Population.plus(self, other: Population) -> Population fails AdditionError {
  claim never panics
  claim if succeeds {
    result.settings == @settings and result.ladder.is_combination(@ladder, :plus, other.ladder)
  }

  claim (fails :different_settings) == (@settings != other.settings)
  claim succeeds
    == (@settings == other.settings and @ladder.combination_fits(:plus, other.ladder, 1 << 54))

  if @settings != other.settings { fail :different_settings }

  ladder = @ladder.combine(:plus, other.ladder) else fail :too_large
  Population { settings: @settings, ladder }
}

// The population as bytes, which are the same for any that's equal to it. They give away the seed.
pub fn Population.save(self) -> List<u8> fails SaveError {
  claim never panics
  claim succeeds == @ladder.fits(1 << 54)
  claim if succeeds { @saves_as(result) and result.size <= @bytes_used() + 42 }

  if @ladder.exceeds_save_limit() { fail :too_large }

  proof varint_is_compact(@settings.memory_bytes)
  proof ladder_is_compact(@ladder)
  var body = List<u8>()
  @settings.save(edit body)
  @ladder.save(edit body)
  envelope.seal(format_version, body)
}

// The population that was saved as these bytes. If its counters would take more than the limit,
// this fails without allocating them.
//
// Careful: this catches accidents, but not forgery. Forged bytes may give meaningless answers.
pub fn Population.load(bytes: [u8], limit_bytes: Int = 64 << 20) -> Population fails LoadError {
  claim never panics
  claim if not envelope.is_intact(bytes) { fails :damaged }
  claim (fails :unknown_version) == (envelope.is_intact(bytes) and bytes[4] != 1)

  // It accepts just what saving gives, and only within the limit.
  claim if succeeds {
    result.saves_as(bytes) and result.bytes_used() <= limit_bytes
  }

  claim every saved: Population {
    if saved.saves_as(bytes) {
      if saved.bytes_used() <= limit_bytes {
        succeeds and result == saved
      } else {
        fails :over_limit
      }
    }
  }

  // The limit holds before any counter is allocated, even if the bytes turn out to be damaged.
  claim before Ladder.load(_, last, shape, _) {
    8 * (layout.exact_counters(last, shape.hashed_scales) + shape.hashed_scales * 5 * shape.columns)
      <= limit_bytes
  }

  contents = envelope.open(bytes) else fail :damaged
  if contents.version != format_version { fail :unknown_version }

  var input = cursor.new(contents.body)
  settings = Settings.load(edit input) else fail :damaged
  if settings.lowest > settings.highest { fail :damaged }

  span = settings.offset_of(settings.highest)
  plan = layout.plan(span, settings.memory_bytes / counter_bytes) else fail :damaged
  if plan.counter_count(span) * counter_bytes > limit_bytes { fail :over_limit }

  ladder = Ladder.load(edit input, span, plan, settings.seed) else fail :damaged
  if not input.is_at_end() { fail :damaged }

  Population { settings, ladder }
}

// The number of insertions less the number of removals. It's always exact.
pub fn Population.size(self) -> Int {
  claim never panics

  @ladder.exact.total()
}

// How many values are less than or equal to this one.
pub fn Population.rank(self, value: Int) -> Estimate {
  claim never panics
  claim result == @count_between(@settings.lowest, value)

  @count_between(Int.min_value(), value)
}

// How many values are from low to high, including both. The range may be empty, and may reach
// outside the one in the settings.
pub fn Population.count_between(self, low: Int, high: Int) -> Estimate {
  claim never panics

  // A range is exact if it starts and ends at the edges of exact blocks, or of the whole range.
  claim if (low <= @settings.lowest or (low - @settings.lowest) % @exact_block_size() == 0)
      and (high >= @settings.highest or (high + 1 - @settings.lowest) % @exact_block_size() == 0) {
    result.is_exact
  }

  claim if result.is_exact { result.margin == 0 }

  if low > high or low > @settings.highest or high < @settings.lowest {
    return Estimate { count: 0, margin: 0, is_exact: true }
  }

  first = @settings.offset_of(max(low, @settings.lowest))
  last = @settings.offset_of(min(high, @settings.highest))
  Estimate {
    count: @ladder.count_between(first, last),
    margin: @ladder.margin_between(first, last),
    is_exact: @ladder.is_exact_between(first, last),
  }
}

// The least value that at least this percent of the population is at or below. So 0 gives the least
// value of all, 50 the lower median and 100 the greatest.
//
// Careful: this only has a meaning if no value's count is negative. It fails if an exact scale
// shows one, or if a row of a hashed scale, taken without its signs, adds up to more than the size.
// Some negative counts show in neither way, even huge ones, so an answer is no proof that there's
// none.
pub fn Population.percentile(self, percent: Percent) -> Percentile fails NoPercentile {
  claim never panics
  spec counts = @ladder.exact.counts()
  claim (fails :empty) == @ladder.is_blank()
  claim (fails :negative_count)
    == ((any count in counts { count < 0 }) or not @ladder.rows_are_at_most(counts.sum()))

  claim if succeeds { result.is_exact == (@exact_block_size() == 1) }
  claim if succeeds and result.is_exact { result.low == result.value == result.high }

  // Even an estimate and its bounds are in range, and in the exact block that holds the true value.
  claim if succeeds {
    block = (result.value - @settings.lowest) >> @ladder.hashed_scales()
    @is_in_block(result.value, block)
      and @is_in_block(result.low, block)
      and @is_in_block(result.high, block)
      and 0 <= block < counts.size
      and counts[..block].sum() < nearest_rank(percent, @size()) <= counts[..block + 1].sum()
  }

  if @ladder.shows_negative_count() { fail :negative_count }
  if @size() == 0 { fail :empty }

  found = @ladder.find_rank(nearest_rank(percent, @size()))
  Percentile {
    value: @settings.value_at(found.estimate),
    low: @settings.value_at(found.low),
    high: @settings.value_at(found.high),
    is_exact: @ladder.hashed_scales() == 0,
  }
}

// The rank of a percentile among this many values, counting from 1.
fn nearest_rank(percent: Percent, size: Int) -> Int {
  require size >= 1

  // It's the least rank that covers this percent of the values.
  claim 1 <= result <= size and result * 100_000_000 >= size * percent.units
  claim result == 1 or (result - 1) * 100_000_000 < size * percent.units

  whole: Percent = 100
  max(1, Int((i128(size) * percent.units + whole.units - 1) / whole.units))
}

fn Settings.save(self, edit out: List<u8>) {
  claim out == old out + @saved_bytes()

  put_int(edit out, @lowest)
  put_int(edit out, @highest)
  put_int(edit out, @seed)
  put_varint(edit out, @memory_bytes)
}

fn Settings.load(edit input: Cursor) -> Settings? {
  claim if result is some(settings) { old input.rest == settings.saved_bytes() + input.rest }
  claim every saved: Settings {
    if (old input.rest).starts_with(saved.saved_bytes()) { result == saved }
  }

  lowest = try read_int(edit input)
  highest = try read_int(edit input)
  seed = try read_int(edit input)
  memory_bytes = try read_varint(edit input)
  Settings { lowest, highest, memory_bytes, seed }
}

fn Settings.value_at(self, offset: u64) -> Int {
  require i128(offset) + @lowest <= @highest

  Int(i128(offset) + @lowest)
}

fn Settings.offset_of(self, value: Int) -> u64 {
  require value >= @lowest
  claim result == value - @lowest

  u64(i128(value) - @lowest)
}

fn Settings.checked_offset_of(self, value: Int) -> u64 fails OutOfRange {
  if value < @lowest or value > @highest { fail OutOfRange { value } }

  @offset_of(value)
}

// The claims' own test of the range, which is kept apart from the code's.
spec fn Settings.covers(self, value: Int) -> Bool { @lowest <= value <= @highest }

spec fn Population.is_updated(self, before: Population, value: Int, change: Int) -> Bool {
  @settings == before.settings
    and @settings.lowest <= value
    and @ladder.is_updated(before.ladder, @settings.offset_of(value), change)
    and @ladder.combination_fits(:minus, before.ladder, change.abs())
}

spec fn Population.keeps_bulk_limit(self, value: Int, change: Int) -> Bool {
  @settings.covers(value) and @ladder.keeps_bulk_limit(@settings.offset_of(value), change)
}

spec fn Population.would_exceed_panic_limit(self, value: Int, change: Int) -> Bool {
  @settings.covers(value) and @ladder.would_exceed_panic_limit(@settings.offset_of(value), change)
}

spec fn Population.is_in_block(self, value: Int, block: Int) -> Bool {
  @settings.covers(value) and (value - @settings.lowest) >> @ladder.hashed_scales() == block
}

spec fn Settings.saved_bytes(self) -> List<u8> {
  int_bytes(@lowest) + int_bytes(@highest) + int_bytes(@seed) + leb128.encoding(@memory_bytes)
}

spec fn Population.saves_as(self, bytes: [u8]) -> Bool {
  @ladder.fits(1 << 54)
    and envelope.is_sealed(bytes, 1, @settings.saved_bytes() + @ladder.saved_bytes())
}
