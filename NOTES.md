# Notes

## Rules that must always hold
1. Inserting a value and then removing it leaves no trace.
2. The order of my updates never matters. Nor does how I split them among populations, or in what
   order I add those up, unless a sum is too large.
3. The counters stay within my memory budget, and any scale that fits its share is counted exactly.
4. A range that's answered entirely from exact scales says that it's exact, and an answer that says
   so is never wrong.
5. An estimate is honest, which matters more than a narrow margin: the truth is within its margin
   about 99 times in 100. README.md's worst figure, now 97.6, has to be true of every population
   that's known. It's measured, and isn't a floor.
6. Subtracting an earlier snapshot leaves just the updates that came after it.
7. If I have some values and none has a negative count, I always get a percentile, whatever the
   settings and the seed.
8. A population is called empty only if it's equal to a new one with the same settings.
9. Whatever I save loads as an equal population, if my limit allows it. Equal populations save as
   the same bytes, and later releases load today's bytes with the same answers.
10. No bytes can make loading panic, hang or take more for counters than I allowed, and no call on
    what they load as can panic or hang.
11. Reporting a value with a count gives the same population as reporting it that many times, unless
    it's refused as too large.
12. An update that fails leaves the population as it was.
13. A single update panics only if it would take a counter more than 3 × 2^54 from 0.

Sums and loaded populations keep all of these, and take no more memory than a new one. Forged bytes
have no true values behind them, so their answers may mean nothing.

## Other rules
- A range that's backward, or wholly outside the population's, has exactly 0 values. One that's
  partly outside is cut to fit.
- A percent has up to six decimal places, and a percentile is never interpolated between two values.
- A percentile is only called exact if every scale is.
- The limits on a counter cover those of the coarser exact scales, such as the size, though they
  aren't saved. Each call is judged by the counters that it would end with, so near a limit, one
  order of updates or of adding can fail where another doesn't.
- The limit on loading may be any Int, and nothing loads under 8. Saved settings that a new
  population would refuse have no counters to measure, so they're `damaged` under any limit.
- A budget too small to give each hashed scale ten counters is refused. One larger than the machine
  can supply isn't, and runs out of memory if the range is wide enough to use it.
