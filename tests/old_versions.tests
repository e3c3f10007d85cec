// Every release has to load the files in saved/, and give these answers. Never write them again: if
// a test here fails, the change has broken the populations that people have saved.
import percentiles { Population, Settings }
import ./builders { population_of }

// Their sketches have 26 columns and 2, which have different rules for margins.
const wide: [u8] = embed "saved/version_1_wide.bin"
const narrow: [u8] = embed "saved/version_1_narrow.bin"

const values = List.filled_by(3000, i => i * i % 1_000_003 - 500_000)

test "version 1 loads with the same answers, with wide sketches" {
  loaded = Population.load(wide)
  expect "{loaded.percentile(50)}" == "about -89873 (-90400 to -82209)"
  expect "{loaded.percentile(99)}" == "about 486689 (483040 to 496351)"
  expect "{loaded.rank(123_456)}" == "2075 ± 15"
  expect "{loaded.count_between(-1001, 70_000)}" == "199 ± 17"

  settings = Settings { lowest: -500_000, highest: 999_999, memory_bytes: 16 << 10, seed: -12345 }
  expect loaded == population_of(settings, values) and loaded.save() == wide
}

test "version 1 loads with the same answers, with narrow sketches" {
  loaded = Population.load(narrow)
  expect "{loaded.percentile(50)}" == "about -153328 (-2305843009213693952 to -1)"
  expect "{loaded.rank(123_456)}" == "1881 ± 812"
  expect "{loaded.count_between(-1001, 70_000)}" == "96 ± 525"
  expect loaded == population_of(Settings { memory_bytes: 5200 }, values)
    and loaded.save() == narrow
}
