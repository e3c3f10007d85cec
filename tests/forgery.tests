// Loading bytes that have a right checksum, but that `save` didn't write. They follow FORMAT.md.
import crc
import leb128
import percentiles { Population, Settings }
import random
import sim
import ./builders { SmallBudget, population_of, small }

const four = Settings { lowest: 0, highest: 3 }

fn sealed(body: [u8], version: u8 = 1) -> List<u8> {
  var bytes = concat(["PCTL", [version], body])
  bytes.put_le32(crc.crc32(0, bytes))
  bytes
}

// The first varint is the budget, and the rest are the counters' codes.
fn body_of(lowest: Int, highest: Int, varints: [Int]) -> List<u8> {
  var body = List<u8>()
  for number in [lowest, highest, 0] { body.put_le_i64(number) }
  for number in varints { leb128.put(edit body, u64(number)) }
  body
}

fn forged(settings: Settings, codes: [Int]) -> List<u8> {
  sealed(body_of(settings.lowest, settings.highest, [settings.memory_bytes] + codes))
}

fn code(counter: Int) -> Int {
  if counter > 0 { 4 * counter - 1 } else { -4 * counter - 3 }
}

test "intact bytes of another version are unknown, whatever they hold and whatever the limit" {
  body = body_of(0, 3, [1 << 20, 0])
  expect Population.load(sealed(body)) == Population.new(four)

  bytes = sealed(body[..each(0, 5, body.size)], each(u8(0), 2, 255))
  expect Population.load(bytes, each(0, 64 << 20)) fails :unknown_version
}

test "settings that a new population would refuse are damaged, whatever the limit" {
  body = each(
    body_of(1, 0, [1 << 20, 0]),
    body_of(0, 0, [7, 0]),
    body_of(0, 100, [431, 0, 0, 0, 0, 0]),
    body_of(0, 3, [(1 << 56) + 1, 0]),
    body_of(0, 3, []),
  )
  expect Population.load(sealed(body), each(0, 64 << 20)) fails :damaged
}

test "a vast budget is over the limit before any counter is read or allocated" {
  bytes = forged(Settings { memory_bytes: 1 << 56 }, List.filled(each(0..20), 0))
  expect Population.load(bytes) fails :over_limit
  expect sim.bytes_allocated(() => {
    _ = Population.load(bytes) catch _ {}
  }) == 0
}

test "a counter that's too large is damage, even at a scale that isn't saved" {
  sign = each(1, -1)
  largest = sign * (1 << 54)
  expect Population.load(forged(four, [code(largest), code(-sign), 0])).size() == largest - sign
  expect Population.load(forged(four, [code(largest + sign), code(-sign), 0])) fails :damaged

  // Here it's just the size that's too large, and then just the scale below it.
  expect Population.load(forged(four, [code(largest), 2, code(sign), 0])) fails :damaged
  expect Population.load(forged(four, [code(largest), code(sign), code(-sign), 0])) fails :damaged

  hashed = small(432, 0)
  expect Population.load(forged(hashed, [code(largest), 0, 0, 0, 0, 0])) succeeds
  expect Population.load(forged(hashed, [code(largest + sign), 0, 0, 0, 0, 0])) fails :damaged
}

test "bytes that aren't just what saving would give are damaged" {
  start = body_of(0, 3, [1 << 20])
  expect Population.load(sealed(start + [4, 3, 0])) == population_of(four, [2])

  misspellings: List<List<u8>> = [
    [2, 2, 3, 0],     // A run in two parts.
    [4, 3, 2],        // A run at the end.
    [4, 0],           // A run before the rest.
    [4, 0x83, 0, 0],  // A padded counter.
    [4, 3, 0x80, 0],  // A padded end.
    [4, 3],           // Too few counters.
    [4, 3, 3, 3],     // Too many.
    [4, 3, 3, 0],     // An end after the last counter.
    [4, 3, 0, 0],     // Another list.
  ]
  for list in misspellings { expect Population.load(sealed(start + list)) fails :damaged }

  padded_budget = body_of(0, 3, []) + [0x80, 0x80, 0xc0, 0]
  expect Population.load(sealed(padded_budget + [4, 3, 0])) fails :damaged
}

// Whatever its counters mean, a population has to stand up to every call.
fn try_every_call(take population: Population) {
  before = population
  value = population.settings.lowest / 2 + population.settings.highest / 2
  expect population.rank(value).margin >= 0
  _ = population.percentile(50) catch reason {
    expect (reason is :empty) == (population == Population.new(population.settings))
  }

  _ = population.plus(population) catch :too_large {}
  population.insert(population.settings.highest)
  expect population.minus(before) == population_of(before.settings, [before.settings.highest])
  population.remove(population.settings.highest)
  expect population == before

  // There's always room for this count, and never for that one.
  population.insert_many(value, 1 << 54)
  expect population.rank(value).margin >= 0
  population.remove_many(value, 1 << 54)
  expect population.remove_many(value, (3 << 54) + 1) fails :too_large
  expect population == before
}

test "altered bytes are refused, or else save as themselves and can be used" (
  budget: SmallBudget,
  seed: Int,
) {
  saved = population_of(small(budget, seed), [-37, -37, 10, 59], removed: [-33]).save()
  var rng = random.new(seed)
  for _ in 0..50 {
    var body = copy saved[5..saved.size - 4]
    at = rng.below(body.size)
    byte = u8(rng.below(if rng.chance(0.5) { 8 } else { 256 }))
    match rng.below(3) {
      0 => body[at] = byte
      1 => body.insert(at, byte)
      else => _ = body.remove(at)
    }

    loaded = Population.load(sealed(body), 4096) catch :damaged | :over_limit { continue }
    expect loaded.save() == sealed(body) and loaded.bytes_used() <= 4096
    try_every_call(loaded)
  }
}

test "a population can be used with every hashed counter forged to be 2^54 from 0" (seed: Int) {
  // This has 61 hashed scales of ten counters.
  settings = Settings { memory_bytes: 5200 }
  var rng = random.new(seed)
  hashed = List.filled_by(610, _ => code(if rng.chance(0.5) { 1 << 54 } else { -(1 << 54) }))
  loaded = Population.load(forged(settings, hashed + [code(1 << 54), 0]))
  expect loaded.count_between(Int.min_value() + 1, Int.max_value() - 1).margin > 0
  try_every_call(loaded)
}
