# Reviews

## 2027-01-08, of 2600e66
No bug was found.

### What was tried
All of it ran in built programs that import the package by `stet add`.
- About 660,000 random calls, against a separate model written from FORMAT.md and NOTES.md. Ranges went from one value to every Int, budgets from 0 to 1 MiB, and counts from the least Int to the greatest, with many at 2^54 and 2^55. Every failure, size, exact answer and saved byte agreed, through sums, differences and loads. Bytes that were cut short or doubled were `damaged`, and forged ones caused no panic.
- Margins and bounds with counts, each question by itself over 600 to 40,000 seeds: file sizes counted by the byte, many equal counts, and two or four values placed to cancel. They missed about 1 time in 100 or less, within sampling error. The worst over 40,000 seeds was 1.3, which is within rule 5.
- The time of an update with a count, under 11 settings and three orders of values. It was 1.0 to 1.6 times a single one's.
- README.md's three examples print what it shows, and a caller passes under `must only panic explicitly`.

### Known gaps, for the owner to decide
README.md or NOTES.md already allows each of these. The likeliest to hurt is first.
1. **One wrong removal with a count can move a percentile far, with no warning.** At the defaults, insert each of 0 to 999 with a count of 500, and remove 500 with a count of 100,000. The median is "about 599 (599 to 599)" and not `negative_count`, though `count_between(500, 500)` is "-99500 ± 0". README.md speaks of "a few losses", but this one is a fifth of the population.
2. **The default seed is public, so two chosen values can spoil an answer.** With `lowest` 0 and `highest` 9,999,999, insert 184,252 and 209,019, each with a count of 1,000. The rank of 184,252 is "500 ± 0" and should be 1,000. The median is "about 184253 (184253 to 184253)" and should be 184,252. A short script found the pair, and seed 1 gets both right. It matters for offers, where strangers choose both the price and the count.
3. **Counting by the byte stops at 18 PB, and updates give no warning of it.** Insert a value with a count of 2^54, and then one more. Both succeed, but `save` then fails with `too_large`. Counts are refused only past 2^55, which is NOTES.md's open question.
4. **A budget that the machine can't supply ends the program.** With 0 to 2^40 and `memory_bytes` 2^50, `Population.new` stops with "The program ran out of memory", which `catch` doesn't handle.

### What's called proved
One sentence said too much. The claims show that `insert` and `remove` have no panic but the one for a full counter, and not that the counter is full when it happens. In a scratch copy that also raised it when an exact counter was at 5,000,000,000, `stet prove` still passed. The committed code is right, and README.md now says which part is proved.
