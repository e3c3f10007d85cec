// The scales of a ladder that are counted exactly, with one counter for each block.
//
// "Block" alone means a block of the finest of these scales. They're numbered from 0.

import ./counters { Change, difference }

pub type ExactScales {
  // The finest scale is first, and the last has a single counter. Each counter above the finest is
  // the sum of the two below it, or of the one that's left at the end.
  levels: List<List<Int>>,
  // How many blocks have had more removals than insertions.
  pub readonly negative_blocks: Size = 0,
}

pub ExactScales is Equal

pub fn ExactScales.new(blocks: Size) -> ExactScales {
  require blocks >= 1

  var levels: List<List<Int>> = [List.filled(blocks, 0)], size = blocks
  while size > 1 {
    size = (size + 1) / 2
    levels.push(List.filled(size, 0))
  }

  ExactScales { levels }
}

pub fn ExactScales.blocks(self) -> Size { @levels[0].size }

pub fn ExactScales.counter_count(self) -> Int { @levels.sum(level => level.size) }

pub fn ExactScales.total(self) -> Int { @levels[@levels.size - 1][0] }

pub fn ExactScales.count_in(self, block: Size) -> Int {
  require block < @blocks()

  @levels[0][block]
}

pub fn ExactScales.add(edit self, block: Size, change: Change) {
  require block < @blocks()

  before = @levels[0][block]
  @negative_blocks += Int(before + change < 0) - Int(before < 0)

  var at = block
  for edit level in @levels {
    level[at] += change
    at /= 2
  }
}

// Returns none if a counter would be too large.
pub fn ExactScales.minus(self, earlier: ExactScales) -> ExactScales? {
  require @blocks() == earlier.blocks()

  var levels = List<List<Int>>()
  for scale, level in @levels { levels.push(try difference(level, earlier.levels[scale])) }
  negative_blocks = levels[0].count(count => count < 0)
  ExactScales { levels, negative_blocks }
}

// The count of all the blocks before this one, which takes at most one counter from each scale.
pub fn ExactScales.count_before(self, block: Size) -> Int {
  require block < @blocks()

  var count = 0, at = block
  for level in @levels {
    if at % 2 == 1 { count += level[at - 1] }
    at /= 2
  }

  count
}

// The block that holds the value of this rank, where the least value has rank 1.
pub fn ExactScales.block_of_rank(self, rank: Int) -> Size {
  require 1 <= rank <= @total()

  var at = 0, remaining = rank
  for scale in reverse 0..@levels.size - 1 {
    at *= 2
    left = @levels[scale][at]
    if remaining > left {
      remaining -= left
      at += 1
    }
  }

  at
}
