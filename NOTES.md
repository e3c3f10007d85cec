# Notes

## Rules that must always hold
1. Inserting a value and then removing it leaves no trace.
2. The order of my updates never matters.
3. The counters stay within my memory budget, and any scale that fits its share is counted exactly.
4. A range that's answered entirely from exact scales says that it's exact, and an answer that says
   so is never wrong.
5. An estimate is honest: the truth is within its margin about 99 times in 100. The worst case
   that's known is 97.6, which is measured over a million seeds, and isn't a floor. It's the count
   from 171 to 852, with `lowest` 0, `highest` 32,767 and 4,096 bytes, of these values and counts:
   170 × 16,500, 171 × 9,700, 172 × 600, 174 × 500, 175 × 600, 176 × 200, 187 × 80, 191 × 200 and
   853 × 13,600. README.md's worst figure has to be true of every population that's known.
6. Subtracting an earlier snapshot leaves just the updates that came after it.
7. If I have some values and none has a negative count, I always get a percentile, whatever the
   settings and the seed.
8. A population is called empty only if it's equal to a new one with the same settings.
9. Whatever I save loads as an equal population, if my limit allows it.
10. However I split the updates among populations, and in whatever order I add those up, I get the
    population that was given them all, unless a sum is too large.
11. No bytes can make loading panic, hang or take more for counters than I allowed, and no call on
    what they load as can panic or hang.
12. Equal populations save as the same bytes, and later releases load today's bytes with the same
    answers.
13. Reporting a value with a count gives the same population as reporting it that many times, unless
    it's refused as too large.
14. An update that fails leaves the population as it was.
15. A single update panics only if it would take a counter more than 3 × 2^54 from 0.

Sums and loaded populations keep all of these, and take no more memory than a new one. Forged bytes
have no true values behind them, so their answers may mean nothing.

## Other rules
- A value that isn't there may be removed. Its count goes below zero until it's inserted.
- A population with a negative count has no percentile, whether or not it's a difference. It's
  refused, at every percent, just while an exact scale shows a negative count, or a row of a hashed
  scale, taken without its signs, adds up to more than the size. Any other goes unnoticed.
- Margins stay wide at small budgets, since honest ones matter more than narrow ones. A block's own
  count is taken for noise, which is also what covers two values that collide.
- The default seed is 0, so anyone whose values are chosen by strangers has to set their own.
- A range that's backward, or wholly outside the population's, has exactly 0 values. One that's partly
  outside is cut to fit.
- A percent has up to six decimal places, and a percentile is never interpolated between two values.
- A percentile is only called exact if every scale is.
- `minus`, `plus`, `save` and `load` fail if a counter would be more than 2^54 from 0, so that later
  answers can't overflow. That includes the counters of the coarser exact scales, such as the size,
  though they aren't saved. Updates can carry on from there.
- An update with a count checks its value first, then that the count isn't below 0, and then its
  size. It fails with `too_large` just when a counter would end further from 0 than 2^55, and than
  it was. So near that limit, one order of updates can fail where another doesn't.
- Single updates can carry on from there too. So whatever other calls came first, rule 15's panic
  takes over 2^54 of them.
- An update with a count takes about as long whatever the count, and at most twice as long as a
  single one.
- Only a sum's own counters decide whether it's too large, so one order of adding can fail where
  another doesn't.
- The limit on loading is compared with `bytes_used`, not with the budget. It may be any Int, and
  nothing loads under 8.
- Saved settings that a new population would refuse have no counters to measure, so they're `damaged`
  under any limit.
- A budget too small to give each hashed scale ten counters is refused. One larger than the machine
  can supply isn't, and runs out of memory if the range is wide enough to use it. That's the caller's
  concern, and so is a limit on loading that's larger than the machine can supply.
