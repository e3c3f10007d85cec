// Writes and reads the numbers and the lists of counters in a saved population. Each reader accepts
// only what its writer would write, so that nothing has two spellings.
//
// A list is a series of varints, called codes. For n above 0, the code 4n - 1 is a counter of n,
// 4n - 3 is one of -n, and 2n is a run of n zeros before some other counter.

part proofs/encoding

import cursor { Cursor }
import leb128
import ./counters { Counter, all_fit, save_limit }

// The code that ends a list early.
const rest_are_zero = 0

pub fn put_int(edit out: List<u8>, number: Int) {
  claim out == old out + int_bytes(number)

  out.put_le64(u64.wrap(number))
}

pub fn read_int(edit input: Cursor) -> Int? {
  claim if result is some(number) { old input.rest == int_bytes(number) + input.rest }
  claim every number: Int {
    if (old input.rest).starts_with(int_bytes(number)) { result == number }
  }

  bits = input.le64() catch _ { return none }
  Int.wrap(bits)
}

pub fn put_varint(edit out: List<u8>, number: Int) {
  require number >= 0
  claim out == old out + leb128.encoding(number)

  leb128.put(edit out, u64(number))
}

// Returns none if the number is cut short, padded or over 2^56.
pub fn read_varint(edit input: Cursor) -> Size? {
  claim if result is some(number) { old input.rest == leb128.encoding(number) + input.rest }
  claim every number: Size {
    if (old input.rest).starts_with(leb128.encoding(number)) { result == number }
  } by {
    encoding_is_unpadded(number)
  }

  bytes = input.rest
  number = input.varint_size() catch _ { return none }
  size = bytes.size - input.remaining()
  if size > 1 and bytes[size - 1] == 0 { return none }

  proof unpadded_is_encoding(bytes)
  number
}

pub fn put_counters(edit out: List<u8>, counters: [Counter]) {
  claim out == old out + counters_bytes(counters)

  var done = 0
  for at, counter in counters {
    invariant 0 <= done <= at and next_nonzero(counters, done) == next_nonzero(counters, at)
    invariant out + bytes_from(counters, done) == old out + counters_bytes(counters)

    if counter == 0 { continue }

    if at > done { put_varint(edit out, 2 * (at - done)) }
    put_varint(edit out, code_of(counter))
    done = at + 1
  }

  if done < counters.size { put_varint(edit out, rest_are_zero) }
}

// Reads a list of this many counters. Returns none if it's malformed, or if a counter exceeds the
// save limit.
pub fn read_counters(edit input: Cursor, size: Size) -> List<Counter>? {
  claim if result is some(counters) {
    counters.size == size
      and all_fit(counters, save_limit)
      and old input.rest == counters_bytes(counters) + input.rest
  }

  claim every saved: List<Counter> {
    if comes_next(saved, size, old input.rest) { result == saved }
  }

  var counters: List<Counter> = List.filled(size, 0), done = 0
  spec var consumed = List<u8>()
  while done < size {
    decreases size - done
    invariant counters.size == size and 0 <= done <= size and all_fit(counters, save_limit)
    invariant every k in done..size { counters[k] == 0 }
    invariant old input.rest == consumed + input.rest
    invariant every whole: List<Counter> {
      if whole.size == size and agree(whole, counters, done) {
        counters_bytes(whole) == consumed + bytes_from(whole, done)
      }
    }

    invariant every saved: List<Counter> {
      if comes_next(saved, size, old input.rest) { agree(saved, counters, done) }
    }

    var code = try read_varint(edit input), at = done
    if code == rest_are_zero { break }

    if code % 2 == 0 {
      at += code / 2
      code = try read_varint(edit input)
    }

    if at >= size or code % 2 == 0 { return none }

    counters[at] = counter_of(code)
    spec consumed += entry_bytes(at - done, counters[at])
    done = at + 1
  }

  counters
}

fn code_of(counter: Counter) -> Int {
  require counter != 0
  claim result == code_for(counter)

  if counter > 0 { 4 * counter - 1 } else { -4 * counter - 3 }
}

// A Size is at most 2^56, so no code that's read is for a counter that exceeds the save limit.
fn counter_of(code: Size) -> Counter {
  require code % 2 == 1
  claim result != 0 and result.abs() <= save_limit and code_for(result) == code

  distance = code / 4 + 1
  if code % 4 == 3 { distance } else { -distance }
}

pub spec fn int_bytes(number: Int) -> List<u8> {
  claim result.size == 8

  n = u64.wrap(number)
  [
    u8.wrap(n),
    u8.wrap(n >> 8),
    u8.wrap(n >> 16),
    u8.wrap(n >> 24),
    u8.wrap(n >> 32),
    u8.wrap(n >> 40),
    u8.wrap(n >> 48),
    u8.wrap(n >> 56),
  ]
}

pub spec fn counters_bytes(counters: [Int]) -> List<u8> {
  opaque

  bytes_from(counters, 0)
}

spec fn bytes_from(counters: [Int], start: Int) -> List<u8> {
  decreases max(counters.size - start, 0)

  if start < 0 or start >= counters.size { return [] }

  at = next_nonzero(counters, start)
  if at == counters.size { return leb128.encoding(0) }

  entry_bytes(at - start, counters[at]) + bytes_from(counters, at + 1)
}

// A counter that isn't 0, with any zeros before it.
spec fn entry_bytes(zeros: Int, counter: Int) -> List<u8> {
  code = leb128.encoding(code_for(counter))
  if zeros > 0 { leb128.encoding(2 * zeros) + code } else { code }
}

spec fn code_for(counter: Int) -> Int {
  if counter > 0 { 4 * counter - 1 } else if counter < 0 { -4 * counter - 3 } else { 0 }
}

// The first counter from here on that isn't 0, or else the end of the list.
spec fn next_nonzero(counters: [Int], start: Int) -> Int {
  require 0 <= start <= counters.size
  decreases counters.size - start
  claim start <= result <= counters.size and (result == counters.size or counters[result] != 0)
  claim every at in start..result { counters[at] == 0 }

  if start == counters.size or counters[start] != 0 {
    start
  } else {
    next_nonzero(counters, start + 1)
  }
}

// Whether the input starts with these counters, and a reader of this many has to accept them.
spec fn comes_next(counters: [Int], size: Int, input: [u8]) -> Bool {
  counters.size == size
    and all_fit(counters, save_limit)
    and input.starts_with(counters_bytes(counters))
}
