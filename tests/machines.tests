// Saving, loading and adding together, as several machines would.
import percentiles { Population, Settings }
import ./builders { population_of }

test "four saved populations add up to the whole, in all 24 orders" {
  settings = Settings { lowest: 0, highest: 9_999_999, memory_bytes: 256 << 10 }
  values = List.filled_by(50_000, i => i * i % 1_000_003)
  var machines = List.filled(4, Population.new(settings))
  for i, value in values { machines[i % 3].insert(value) }
  for value in values[..10_000] { machines[3].remove(value) }

  loaded = machines.map(machine => Population.load(machine.save()))
  whole = population_of(settings, values, removed: values[..10_000])
  for order in 0..24 {
    var left = copy loaded
    var sum = left.remove(order / 6)
    for pick in [order / 2 % 3, order % 2, 0] { sum = sum.plus(left.remove(pick)) }

    expect sum == whole and sum.size() == 40_000
    expect "{sum.percentile(50)}" == "about 499537 (498909 to 499711)"
    expect "{sum.rank(250_000)}" == "10028 ± 10"
    expect "{sum.count_between(65_536, 131_071)}" == "exactly 2604"
    expect sum.save().size <= 48 << 10
  }
}
