// Rules about several calls. Each is a function that makes those calls, and that nothing else
// calls.

part of percentiles

import ../exact { counts_determine_scales }

data Update { value: Int, is_insertion: Bool }

fn Population.apply(edit self, update: Update) {
  if update.is_insertion { @insert(update.value) } else { @remove(update.value) }
}

// An insertion and a removal of the same value cancel, whichever is first.
fn leaves_no_trace(edit population: Population, update: Update) {
  claim identical(population, old population)

  population.apply(update)
  population.apply(Update { ..update, is_insertion: not update.is_insertion })
  proof counts_determine_scales(population.ladder.exact, (old population).ladder.exact)
}

// Two updates can be swapped, and any order can be reached from any other by such swaps.
fn order_does_not_matter(edit one: Population, edit other: Population, a: Update, b: Update) {
  proved require identical(one, other)
  claim if succeeds { identical(one, other) }

  one.apply(a)
  one.apply(b)
  other.apply(b)
  other.apply(a)
  proof counts_determine_scales(one.ladder.exact, other.ladder.exact)
}
