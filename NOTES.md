# Notes

## Open questions
- **What is an error estimate?** SPEC.md doesn't say how sure one has to be. Here it's a margin
  that the true answer is within about 99 times in 100. The worst case that's known is 98.5: a
  population of two values, a range from one to the other, and about 40 KiB for every Int.
- **Should margins be narrower when the values fill only a sliver of the range?** With a small
  budget, a percentile's bounds can hold nearly all of the population though its estimate is close,
  because a block's own count is taken for noise. Leaving that out would narrow them, but it's also
  what covers two values that collide, so they'd miss more often. They're left wide.
- **Should a tiny budget be accepted if its margins can't be honest?** With five counters for each
  hashed scale, two values can cancel without a trace 1 time in 32, which breaks rule 5. So those
  budgets are refused.
- **May a value be removed that isn't there?** It has to be, since the order of updates never
  matters and a hashed scale can't tell. Its count goes below zero until it's inserted.
- **What is a percentile of a difference?** If some value's count is negative there isn't one. It's
  refused when the exact scales show a negative count. One that only the hashed scales hold goes
  unnoticed, and the answer then means nothing, however narrow its bounds. At the default settings
  that's the usual case, and a difference whose gains and losses balance is called empty. Refusing
  on the sketches' word would catch more, but would sometimes refuse a sound population.

## Rules that must always hold
1. Inserting a value and then removing it leaves no trace.
2. The order of my updates never matters.
3. The counters stay within my memory budget, and any scale that fits its share is counted exactly.
4. A range that's answered entirely from exact scales says that it's exact, and an answer that says
   so is never wrong.
5. An estimate is honest: the truth is within its margin about 99 times in 100.
6. Subtracting an earlier snapshot leaves just the updates that came after it.

## Other rules
- A range that's backward, or wholly outside the population's, has exactly 0 values. One that's partly
  outside is cut to fit.
- A percent has up to six decimal places, and a percentile is never interpolated between two values.
- A percentile is only called exact if every scale is.
- `minus` fails if a counter would be more than 2^54 from 0, so that later answers can't overflow.
  Updates can carry on from there, and panic only if a counter would be more than 2^55 from 0.
- A budget too small to give each hashed scale ten counters is refused. One larger than the machine
  can supply isn't, and runs out of memory if the range is wide enough to use it.
