// Lemmas about the encoding. The public ones bound the size of what's saved, and the rest are for
// the readers in encoding.stet.

part of encoding

spec fn agree(these: [Int], those: [Int], count: Int) -> Bool {
  count <= these.size and count <= those.size and every at in 0..count { these[at] == those[at] }
}

proof fn encoding_is_unpadded(number: Int) {
  require number >= 0

  spec bytes = leb128.encoding(number)
  claim if number > 0 { bytes[bytes.size - 1] != 0 } else { bytes.size == 1 }

  if number >= 128 { encoding_is_unpadded(number / 128) }
}

// The number that these bytes hold, seven bits in each.
spec fn base_128(bytes: [u8]) -> Int {
  claim result >= 0

  if bytes.size == 0 { 0 } else { Int(bytes[0]) % 128 + 128 * base_128(bytes[1..]) }
}

proof fn digits_are_encoding(bytes: [u8]) {
  require bytes.size >= 1, 0 < bytes[bytes.size - 1] < 128
  require every at in 0..bytes.size - 1 { bytes[at] >= 128 }
  claim base_128(bytes) > 0 and leb128.encoding(base_128(bytes)) == bytes

  if bytes.size > 1 { digits_are_encoding(bytes[1..]) }
}

proof fn value_is_base_128(bytes: [u8], size: Int) {
  require 1 <= size <= min(bytes.size, 10), size < 10 or bytes[9] <= 1
  claim leb128.value(bytes, size) == base_128(bytes[..size]) by {
    cases size
    unfold leb128.value(bytes, size) 11
    unfold base_128(bytes[..size]) 11
  }
}

proof fn ends_at_first_small_byte(bytes: [u8], from: Int) {
  require 0 <= from <= 10, leb128.end(bytes, from) > 0
  decreases 10 - from

  spec size = leb128.end(bytes, from)
  claim bytes[size - 1] < 128 and (size < 10 or bytes[9] <= 1)
  claim every at in from..size - 1 { bytes[at] >= 128 }

  if bytes[from] >= 128 { ends_at_first_small_byte(bytes, from + 1) }
}

proof fn unpadded_is_encoding(bytes: [u8]) {
  require leb128.end(bytes, 0) == 1
    or (leb128.end(bytes, 0) > 1 and bytes[leb128.end(bytes, 0) - 1] != 0)
  claim leb128.encoding(leb128.first(bytes)) == bytes[..leb128.end(bytes, 0)]

  size = leb128.end(bytes, 0)
  ends_at_first_small_byte(bytes, 0)
  value_is_base_128(bytes, size)
  if size > 1 { digits_are_encoding(bytes[..size]) }
}

pub proof fn varint_is_compact(number: Int) {
  require 0 <= number <= 1 << 56
  claim leb128.encoding(number).size <= if number < 1 << 56 { 8 } else { 9 }
}

pub proof fn counters_are_compact(counters: [Int]) {
  require all_fit(counters, save_limit), counters.size <= 1 << 55
  claim counters_bytes(counters).size <= 8 * counters.size

  rest_is_compact(counters, 0)
}

proof fn rest_is_compact(counters: [Int], start: Int) {
  require all_fit(counters, save_limit), 0 <= start <= counters.size <= 1 << 55
  decreases counters.size - start
  claim bytes_from(counters, start).size <= 8 * (counters.size - start)

  at = next_nonzero(counters, start)
  if at < counters.size {
    // Each code takes at most eight bytes, and stands for at least one counter.
    varint_is_compact(code_for(counters[at]))
    rest_is_compact(counters, at + 1)
  }
}
