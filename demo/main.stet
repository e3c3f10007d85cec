// Follows the sizes of the files in a store, before and after a cleanup deletes the large ones.
import percentiles { Percent, Population, Settings }
import random

const largest_file = (1 << 32) - 1
const megabyte = 1 << 20
const reported: List<Percent> = [50, 90, 99]

fn report(title: Str, sizes: Population) {
  Console.print("{title}: {sizes.size()} files")
  for percent in reported {
    Console.print("  p{percent.text().without_trailing_zeros()}: {sizes.percentile(percent)}")
  }

  Console.print("  up to 4,096 bytes: {sizes.rank(4096)}")
  Console.print("  a megabyte or more: {sizes.count_between(megabyte, largest_file)}")
}

fn main() {
  var sizes = Population.new(Settings { lowest: 0, highest: largest_file })
  var rng = random.new(1), files = List<Int>()
  for _ in 0..100_000 {
    size = 1 + rng.below(1 << rng.between(8, 24))
    files.push(size)
    sizes.insert(size)
  }

  report("Before the cleanup", sizes)

  snapshot = sizes
  for size in files {
    if size > 500_000 and rng.chance(0.9) { sizes.remove(size) }
  }

  report("After it", sizes)

  // The snapshot has every file that's left, so the difference is a population of its own.
  report("Deleted", snapshot.minus(sizes))
}
