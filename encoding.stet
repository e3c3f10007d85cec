// Writes and reads the numbers and the lists of counters in a saved population. Each reader accepts
// only what its writer would write, so that nothing has two spellings.
//
// A list is a series of varints, called codes. For n above 0, the code 4n - 1 is a counter of n,
// 4n - 3 is one of -n, and 2n is a run of n zeros before some other counter.

import cursor { Cursor }
import leb128
import ./counters { Counter }

// The code that ends a list early.
const rest_are_zero = 0

pub fn put_int(edit out: List<u8>, number: Int) { out.put_le64(u64.wrap(number)) }

pub fn read_int(edit input: Cursor) -> Int? {
  bits = input.le64() catch _ { return none }
  Int.wrap(bits)
}

pub fn put_varint(edit out: List<u8>, number: Int) {
  require number >= 0

  leb128.put(edit out, u64(number))
}

// Returns none if the number is cut short, padded or over 2^56.
pub fn read_varint(edit input: Cursor) -> Size? {
  bytes = input.rest
  number = input.varint_size() catch _ { return none }
  size = bytes.size - input.remaining()
  if size > 1 and bytes[size - 1] == 0 { return none }

  number
}

pub fn put_counters(edit out: List<u8>, counters: [Counter]) {
  var done = 0
  for at, counter in counters {
    if counter == 0 { continue }

    if at > done { put_varint(edit out, 2 * (at - done)) }
    put_varint(edit out, code_of(counter))
    done = at + 1
  }

  if done < counters.size { put_varint(edit out, rest_are_zero) }
}

// Reads a list of this many counters. Returns none if it's malformed, or if a counter is too large.
pub fn read_counters(edit input: Cursor, size: Size) -> List<Counter>? {
  var counters: List<Counter> = List.filled(size, 0), done = 0
  while done < size {
    var code = try read_varint(edit input), at = done
    if code == rest_are_zero { break }

    if code % 2 == 0 {
      at += code / 2
      code = try read_varint(edit input)
    }

    if at >= size or code % 2 == 0 { return none }

    counters[at] = counter_of(code)
    done = at + 1
  }

  counters
}

fn code_of(counter: Counter) -> Int {
  require counter != 0

  if counter > 0 { 4 * counter - 1 } else { -4 * counter - 3 }
}

// A Size is at most 2^56, so no code that's read is for a counter that's too large.
fn counter_of(code: Size) -> Counter {
  require code % 2 == 1

  distance = code / 4 + 1
  if code % 4 == 3 { distance } else { -distance }
}
