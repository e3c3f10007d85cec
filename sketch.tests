test "the median is the third of five in order" (five: [Counter; 5]) {
  expect median(five) == five.sorted()[2]
}

test farthest_from_zero {
  [0, 0, 0, 0, 0]   => 0
  [0, 0, 20, 0, 0]  => 20
  [3, -1, 0, 2, -7] => -7
}

test "a pair that has the sketch to itself is read exactly" (
  pair: u32,
  key: u64,
  lefts: u8,
  rights: u8,
) {
  var sketch = Sketch.new(3, key)
  for _ in 0..Int(lefts) { sketch.update(u64(pair) * 2, 1) }
  for _ in 0..Int(rights) { sketch.update(u64(pair) * 2 + 1, 1) }
  expect sketch.lean(u64(pair)).amount == Int(lefts) - Int(rights)
}

test "a change of any size is the same as that many changes of 1" (key: u64, updates: [(u8, i8)]) {
  var at_once = Sketch.new(2, key), singly = Sketch.new(2, key)
  for (block, change) in updates {
    at_once.update(block, change)
    for _ in 0..Int(change).abs() { singly.update(block, Int(change).sign()) }
  }

  expect at_once == singly
}

test "a few crowded blocks don't disturb the other readings" {
  var sketch = Sketch.new(200, u64(each(0..5)))
  for block in [u64(0), 64, 4096] {
    for _ in 0..1000 { sketch.update(block, 1) }
  }

  for pair in [u64(0), 32, 2048] { expect sketch.lean(pair).amount == 1000 }
  for pair in 100..2000 { expect sketch.lean(u64(pair)).amount == 0 }
}

test "blocks at any regular spacing are spread over each row, with both signs" {
  shift = each(0, 7, 20, 50)
  var positive = List.filled(16 * rows, 0), negative = List.filled(16 * rows, 0)
  for i in 0..3200 {
    hash = mix(u64(i) << shift)
    for row in 0..rows {
      edit tally = if sign(hash, row) > 0 { positive } else { negative }
      tally[place(hash, row, 16)] += 1
    }
  }

  // Each is 100 on average, with a standard deviation of 10.
  expect (positive + negative).all(count => 55 <= count <= 145)
}
