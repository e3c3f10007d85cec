// Lemmas for the proofs in ladder.stet.

part of ladder

import ../exact { counters_for }

// The exact scales take just the counters that a layout allows for them.
proof fn exact_counters_agree(span: u64, finest: Int) {
  require 0 <= finest <= 63
  decreases 63 - finest
  claim exact_counters(span, finest) == counters_for((span >> finest) + 1)

  if finest < 63 { exact_counters_agree(span, finest + 1) }
}
