fn written(counters: [Counter]) -> List<u8> {
  var out = List<u8>()
  put_counters(edit out, counters)
  out
}

// Reads a list that has to take up all of the bytes.
fn read_all(bytes: [u8], size: Size) -> List<Counter>? {
  var input = cursor.new(bytes)
  counters = try read_counters(edit input, size)
  if input.is_at_end() { counters } else { none }
}

test "the codes, worked by hand" {
  expect written([0, 0, 0]) == [0]
  expect written([1, -1, 32, -32]) == [3, 1, 127, 125]
  expect written([0, 0, 0, 33, 0, -2, 0]) == [6, 0x83, 1, 2, 5, 0]
}

test "a counter that's 2^54 from 0 takes eight bytes, and a larger one isn't read" {
  sign = each(1, -1)
  counter: Counter = sign * (1 << 54)
  expect written([counter]).size == 8
  expect read_all(written([counter]), 1) == [counter]
  expect read_all(written([counter + sign]), 1) is none
}

type Saved = Int where -(1 << 54) <= it <= 1 << 54

test "a list reads back, and takes at most eight bytes for each counter" (runs: [(u8, Saved)]) {
  var counters = List<Counter>()
  for (zeros, counter) in runs {
    counters.grow_by(zeros, 0)
    counters.push(counter)
  }

  expect read_all(written(counters), counters.size) == counters
  expect written(counters).size <= 8 * counters.size
}

test "no list has a second spelling" {
  alphabet: [u8; 8] = [0, 1, 2, 3, 4, 6, 0x80, 0x83]
  size = each(1..5)
  var accepted = 0
  for length in 0..=5 {
    for pick in 0..8.pow(length) {
      bytes = List.filled_by(length, at => alphabet[pick / 8.pow(at) % 8])
      counters = read_all(bytes, size) else continue
      expect written(counters) == bytes
      accepted += 1
    }
  }

  // Even one counter has this many: 0, 1 and -1, and 75 that take more than a byte.
  expect accepted >= 78
}

test "a run can't reach the end of its list, however long it is" {
  var bytes = List<u8>()
  leb128.put(edit bytes, each(u64(6), 8, 1 << 56, 1 << 63, u64.max_value() - 1))
  expect read_all(bytes, 3) is none
  expect read_all(bytes + [3], 3) is none
}
