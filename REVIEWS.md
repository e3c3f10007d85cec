# Reviews

## 2027-01-08, of 2600e66
No bug was found.

### What was tried
All of it ran in built programs that import the package by `stet add`.
- About 660,000 random calls, against a separate model written from FORMAT.md and NOTES.md. Ranges went from one value to every Int, budgets from 0 to 1 MiB, and counts from the least Int to the greatest, with many at 2^54 and 2^55. Every failure, size, exact answer and saved byte agreed, through sums, differences and loads. Bytes that were cut short or doubled were `damaged`, and forged ones caused no panic.
- Margins and bounds with counts, each question by itself over 600 to 40,000 seeds: file sizes counted by the byte, many equal counts, and two or four values placed to cancel. They missed about 1 time in 100 or less, within sampling error. The worst over 40,000 seeds was 1.3, which is within rule 5.
- The time of an update with a count, under 11 settings and three orders of values. It was 1.0 to 1.6 times a single one's.
- README.md's three examples print what it shows, and a caller passes under `must only panic explicitly`.

### Known gaps, for the owner to decide
README.md or NOTES.md already allows each of these. The likeliest to hurt is first.
1. **One wrong removal with a count can move a percentile far, with no warning.** At the defaults, insert each of 0 to 999 with a count of 500, and remove 500 with a count of 100,000. The median is "about 599 (599 to 599)" and not `negative_count`, though `count_between(500, 500)` is "-99500 ± 0". README.md speaks of "a few losses", but this one is a fifth of the population.
2. **The default seed is public, so two chosen values can spoil an answer.** With `lowest` 0 and `highest` 9,999,999, insert 184,252 and 209,019, each with a count of 1,000. The rank of 184,252 is "500 ± 0" and should be 1,000. The median is "about 184253 (184253 to 184253)" and should be 184,252. A short script found the pair, and seed 1 gets both right. It matters for offers, where strangers choose both the price and the count.
3. **Counting by the byte stops at 18 PB, and updates give no warning of it.** Insert a value with a count of 2^54, and then one more. Both succeed, but `save` then fails with `too_large`. Counts are refused only past 2^55, which is NOTES.md's open question.
4. **A budget that the machine can't supply ends the program.** With 0 to 2^40 and `memory_bytes` 2^50, `Population.new` stops with "The program ran out of memory", which `catch` doesn't handle.

### What's called proved
One sentence said too much. The claims show that `insert` and `remove` have no panic but the one for a full counter, and not that the counter is full when it happens. In a scratch copy that also raised it when an exact counter was at 5,000,000,000, `stet prove` still passed. The committed code is right, and README.md now says which part is proved.

## 2027-01-08, of f058beb
No bug was found. This review looked where the one above didn't, and its four gaps still stand.

### What was tried
All of it ran in programs that import the package by `stet add`, unless it says otherwise.
- A search, in a separate model, for the values, unequal counts and budgets whose margins and bounds miss most often. The worst ranges were then run on the package with fresh seeds. See gap 1.
- Nine ordinary populations, such as prices ending in 99, timestamps, whole pages, values at both ends of Int, and net changes. With each question judged by itself over 4,000 seeds, at 24 KiB and 1 MiB, none missed more than 1.4 times in 100.
- The default seed with every budget from 64 KiB to 2 MiB, in steps of 16 KiB, on values that fill a sliver of the range. No estimate was far out, and bounds were wide only at 160 KiB or less.
- Single updates, against the release before counts (572d540), under seven settings. They give the same answers, and are no slower.
- JavaScript and Wasm builds, under five settings. Their answers, failures and saved bytes' checksums match a native build's. An update with a count takes up to 1.75 times a single one in Wasm, and up to about twice in JavaScript. There, a population whose size is past 2^53 is a few times slower.
- Eight tasks that each update a copy of one snapshot, a sliding window of snapshots, a population added to and taken from itself, and exact percentiles at the edge of a rank with sizes up to 2^55. All were right.
- Populations of 256 MiB, which save and load in under half a second each. `stet release` passes on a copy of the project.

### Known gaps, for the owner to decide
1. **The worst known case is now 97.8 in 100, and not the 98.5 of README.md and rule 5.** It's the kind of case that rule 5 accepts, so it isn't called a bug here, but unequal counts make it worse. It took a search and a budget of a few KiB to find. Is it still good enough? If so, both pages need the new figure.
   - With `lowest` 0, `highest` 9,999 and 3,400 bytes, insert 170 with a count of 1,000, and 340 with 540. `count_between(170, 340)` should be 1,540, and misses under 2.0% of 200,000 seeds. Seed 78 gives "2052 ± 375".
   - With `lowest` 0, `highest` 32,767 and 4,096 bytes, insert 680, 681, 682 and 1,365 with counts of 3, 228, 1,000 and 536. `count_between(682, 1365)` misses under 2.2% of 200,000 seeds.
2. **At the defaults, the top percentiles have no useful upper bound.** Insert i × i for i from 0 to 99,999. The 99.99th percentile is "about 9997451264 (9991781323 to 9007199254740991)", though no value reaches 10^10. That's honest, and README.md warns of it at the 100th. But it advises setting `highest` only for small budgets, and here a `highest` of 2^40 brings the bound down to 10,200,547,327.
