# percentiles
Ranks, range counts and percentiles of a population of integers that shrinks as well as grows, such as the sizes of the files now stored or the prices of the offers now open. It takes a fixed amount of memory, and each answer says how far out it may be.

Add it to a Stet program with `stet add PATH/TO/THIS/FOLDER local/percentiles`.

```stet
import local/percentiles { Population, Settings }

fn main() {
  var prices = Population.new(Settings { lowest: 0, highest: 9_999_999, memory_bytes: 256 << 10 })
  for i in 0..50_000 { prices.insert(i * i % 1_000_003) }
  snapshot = prices
  for i in 0..10_000 { prices.remove(i * i % 1_000_003) }

  Console.print("median: {prices.percentile(50)}")
  Console.print("up to 250,000: {prices.rank(250_000)}")
  Console.print("65,536 to 131,071: {prices.count_between(65_536, 131_071)}")
  Console.print("change up to 250,000: {prices.minus(snapshot).rank(250_000)}")
}
```
```text
median: about 499537 (498909 to 499711)
up to 250,000: 10028 ± 10
65,536 to 131,071: exactly 2604
change up to 250,000: -2795 ± 6
```
demo/main.stet is a longer example.

| Call | What it does |
|-|-|
| `Population.new(settings)` | Makes an empty population. By default it takes any Int, in 1 MiB. A budget of 5,200 bytes or more is always accepted, though a small one gives wide margins. |
| `insert(value)`, `remove(value)` | Report a value. They fail if it's outside `lowest` to `highest`. A value that isn't there may be removed, and its count is then below 0 until it's inserted. |
| `insert_many(value, count)`, `remove_many(value, count)` | Report a value that many times at once. |
| `size()` | Insertions less removals, exactly. |
| `rank(value)` | How many values are at or below this one, as an `Estimate { count, margin, is_exact }`. |
| `count_between(low, high)` | The same for a range, including both ends. |
| `percentile(99.9)` | The least value with that percent of the population at or below it, as a `Percentile { value, low, high, is_exact }`. It fails with `empty` if every counter is 0, and with `negative_count` if the counters show one. |
| `minus(earlier)` | The population of just the updates since a snapshot, which is any copy. The settings have to be the same. |
| `plus(other)` | The population of the updates of both. The settings have to be the same. |
| `save()` | The population as bytes, which are the same for any that's equal to it. |
| `Population.load(bytes, limit_bytes)` | The population that was saved, if its counters fit in the limit. That's 64 MiB if you leave it out. |
| `exact_block_size()` | A range is exact if it's made of whole blocks of this size, counting from `lowest`. |
| `bytes_used()` | What the counters take. The budget doesn't cover up to 96 bytes of bookkeeping for each scale, or the allocator's rounding, which can add about a quarter. |

## Many of one value
Give a count with a value, and the population is just as if you had reported it that many times.

```stet
import local/percentiles { Population, Settings }

fn main() {
  // Each offer counts once for every share in it.
  var prices = Population.new(Settings { lowest: 0, highest: 999 })
  prices.insert_many(10, 300)
  prices.insert_many(20, 100)
  prices.insert_many(30, 600)
  Console.print("{prices.size()} shares, with a median price of {prices.percentile(50)}")

  prices.remove_many(30, 500)
  Console.print("{prices.size()} shares, with a median price of {prices.percentile(50)}")
}
```
```text
1000 shares, with a median price of exactly 30
500 shares, with a median price of exactly 10
```
A count of 0 changes nothing, and you may remove more than are there. Whatever the count, a call takes one to two times as long as a single update. One that fails changes nothing, and gives the first of these that applies:
1. `OutOfRange`, if the value is outside `lowest` to `highest`.
2. `count_below_zero`.
3. `too_large`, if a counter would end further from 0 than 2^55, and than it was. With no negative counts, that's a size of over 36 quadrillion. `save`, `plus` and `minus` stop at half of that.

## Saving, loading and adding
Each machine can save its population, and another can load them and add them up. A value may enter on one machine and leave on another.

```stet
import local/percentiles { Population, Settings }

fn main() {
  settings = Settings { lowest: 0, highest: 999 }
  var east = Population.new(settings), west = Population.new(settings)
  for size in [10, 20, 30] { east.insert(size) }
  for size in [20, 40] { west.insert(size) }
  west.remove(10)

  // Store or send these however you like.
  saved = [east.save(), west.save()]

  var everywhere = Population.new(settings)
  for bytes in saved { everywhere = everywhere.plus(Population.load(bytes)) }
  Console.print("{everywhere.size()} files, with a median of {everywhere.percentile(50)}")
}
```
```text
4 files, with a median of exactly 20
```
- **The bytes give away the seed,** with the other settings. If you keep it from strangers, keep the bytes from them too.
- **Loading catches accidents, but not forgery.** One changed byte is always caught, and other accidents slip by about one time in four billion. Anyone can make bytes that pass. Their answers may mean nothing, even those that say they're exact, but no call on them panics or hangs.
- `plus` fails with `different_settings` if any setting differs. `plus` and `save` fail with `too_large` if a counter of the sum, or of what's being saved, is more than 2^54 from 0. Bytes with such a counter are `damaged`.
- `load` fails with the first of these that applies:
  1. `damaged`, if the bytes were cut short, added to or changed, or are something else.
  2. `unknown_version`, if they're intact but of another version of the format.
  3. `over_limit`, if `bytes_used()` would be over your limit. That memory is never allocated. A hundred bytes can ask for all that you allow, so set a limit that your machine can supply.
  4. `damaged`, if they aren't just what saving some population would give.

At the default settings, a new population saves in 90 bytes, and one of 100,000 squares in 61 KB. bench/adding.stet loads and adds that one in about a millisecond. FORMAT.md describes the bytes, which later releases will go on loading, with the same answers.

## Reading an answer
- **The truth is within `margin`, or from `low` to `high`, about 99 times in 100.** That's the chance for one question, over the choice of `seed`, and it's 97.6 in the worst case that's known. That's measured, and isn't a floor. "Budgets where margins miss more often" has the input, and says how to avoid it. Nearby questions share counters, so they tend to miss together.
- **Only `is_exact` means certain.** Any other count can be slightly negative, or lower than that of a smaller range.
- **Errors are in ranks, not values.** Where values are sparse, as at the 0th and 100th percentiles, a percentile's bounds can be far apart.
- **If you ask for percentiles near either end, set `lowest` and `highest`, whatever your budget.** Otherwise the outer bound can be useless. See "Percentiles near either end".
- **With a small budget, set them for any question.** If the values fill only a sliver of the range, the estimates stay close, but margins and bounds can take in most of the population. With every Int allowed, that's common at 64 KiB and rare from 256 KiB.
- **Percentiles need every value's count to be 0 or more.** Counts work either way, and give net changes. `percentile` fails with `negative_count` if an exact scale shows a negative count, or if the counters in some row of a hashed scale, taken without their signs, add up to more than the population's size. Neither can happen to a sound population, and the refusal ends as soon as the missing values are inserted.
- **An answer is no proof that no count is negative.** One that neither check shows goes unnoticed, and the answer then means nothing, however narrow its bounds. So trust a difference's percentiles only if the first population has everything that's in the second. "How large a loss can hide" has examples.
- **If strangers choose your values,** set `seed` to a random number and keep it from them. The default seed is 0.

### Budgets where margins miss more often
Margins are weakest when a few values with unequal counts make up the population, a range ends at or beside two of them, and a sketch has just 8 counters in a row, or not many more.

The worst that a search has found has `lowest` 0, `highest` 32,767, 4,096 bytes and these values:

| Value | 170 | 171 | 172 | 174 | 175 | 176 | 187 | 191 | 853 |
|-|-:|-:|-:|-:|-:|-:|-:|-:|-:|
| Count | 16,500 | 9,700 | 600 | 500 | 600 | 200 | 80 | 200 | 13,600 |

The count from 171 to 852 is within its margin for 97.6 in 100 of the first million seeds. Fewer values do nearly as badly: insert 680, 681, 682 and 1,365 with counts of 3, 228, 1,000 and 536, and it's 97.8 for the count from 682 to 1,365. Another population may be worse, and a figure from just 10,000 seeds can be out by 0.4 either way.

**To avoid this, allow at least 1,280 bytes for each bit of `highest - lowest`.** That's 80 KiB for every Int, so the default of 1 MiB isn't affected. With that much, no population has been found whose margins hold less than about 99 times in 100.

| Range | Bits | Budgets to avoid |
|-|-:|-|
| 0 to 999 | 10 | 2 to 12.5 KiB |
| 0 to 9,999 | 14 | 3 to 17.5 KiB |
| 0 to 32,767 | 15 | 3.5 to 19 KiB |
| 0 to 9,999,999 | 24 | 6 to 30 KiB |
| 0 to 2^40 | 41 | 11 to 52 KiB |
| Every Int | 64 | 18 to 80 KiB |

The worst budgets are near the bottom of each band, and misses grow rarer toward its top. With every Int, the worst that's known is about 97.9 at 21 KiB and 98.3 at 40 KiB. Below a band, margins hold because they're cautious, but they're very wide.

### Percentiles near either end
When the values beyond a percentile are too few to tell from the noise, its outer bound runs on toward the edge of its exact block. At the defaults a block is 2^53 values wide, and the noise is about 3 ranks in 1,000 squares, 30 in 100,000 and 100 in a million. So insert i × i for i from 0 to 99,999, which are all below ten billion, and the 99.99th percentile is "about 9997451264 (9991781323 to 9007199254740991)". The lower bound of a bottom percentile does the same, as it does if you negate those values.

More memory is no cure, since it leaves the blocks huge. A range is: with `lowest` 0 and `highest` 2^40, the answer is "about 9997885439 (9992941656 to 10200547327)". Set both, and as close together as your values allow, since a block's width goes by the distance between them.

### How large a loss can hide
**One wrong count is enough, and it can be half of all that you inserted.** At the defaults, insert each of 0 to 999 with a count of 500, and by mistake remove 500 with a count of 240,000. The median was 499, and is now "about 739 (739 to 739)", with no failure.

**Half isn't a limit.** Values cancel each other in a row, so losses that are spread among the gains can be most of what you inserted. Insert each even number below 200,000 with a count of 100, and remove each odd one with a count of 80. The median is "about 99998 (99792 to 100206)".

**If you suspect a value, count it.** `count_between(value, value)` estimates its net count, and one that's below 0 by more than its margin shows the mistake. In the first example, 500 has "-239500 ± 0". A loss that's smaller than the margin may not show: in the second, 501 has "-980 ± 1530", and the truth is -80.

## How it works
Scale k cuts the range into blocks of 2^k values, and each update is counted at every scale. From the coarsest down, a scale gets one counter for each block if that fits in its share of the memory, and passes on what it doesn't need. The finer scales are signed sketches of five rows, which hold the difference between the two halves of each larger block. A question starts from an exact block and halves it, a scale at a time. Its margin is the worst result of repeating those steps 99 times on the sketches' noise alone. A sketch with fewer than eight counters in a row can hide its own noise, so there the margins are more cautious. A block's own count is taken for noise, which also covers two values that collide. Each sketch keeps running totals of its rows, so a percentile can check them without reading every counter.

bench/main.stet inserts ten million log-normal file sizes and removes half of them. On one core of a shared server:

| Range | Memory | Update | Rank | Percentile | Mean rank error | Mean margin |
|-|-|-:|-:|-:|-:|-:|
| 0 to 2^40 | 64 KiB | 1 µs | 90 µs | 95 µs | 501 | 7,277 |
| 0 to 2^40 | 1 MiB | 1 µs | 100 µs | 130 µs | 25 | 97 |
| 0 to 2^40 | 64 MiB | 2 µs | 255 µs | 135 µs | 1 | 5 |
| Every Int | 1 MiB | 1.7 µs | 180 µs | 250 µs | 39 | 142 |

## What's proved
The rules about several calls are in proofs/laws.stet, and the rest are claims in percentiles.stet. An *exact block* is one of the blocks of `exact_block_size()` values.

**Updates**
- Inserting a value and removing it, in either order, leaves every counter as it was.
- The order of single updates makes no difference.
- A single update fails just when its value is out of range.
- An update with a count that succeeds gives the same population as that many single updates.
- An update with a count fails for just the three reasons under "Many of one value", in that order. So with a value in range, a count of 0 always succeeds, and so does any up to 2^54 on a population that can be saved.
- An update that fails changes nothing.

**Memory**
- The counters, at 8 bytes each, fit in `memory_bytes`, and a scale is exact if it would fit in an equal share of that.
- With `lowest` at most `highest`, a budget of 5,200 bytes or more is always accepted.

**Answers**
- After any updates to a new population, its size is right, and so is any rank, range count or percentile that says it's exact.
- A range that's made of whole exact blocks says that it's exact.
- A percentile and its bounds are in range, and in the exact block that holds the true value. That can say very little: at the default settings, a block is 2^53 values wide.
- After any updates to a new population that leave some values and no negative count, there's a percentile, whatever the settings and the seed. The same goes for the difference of two populations that were built by updates, if the first has everything that's in the second, and more.
- `percentile` fails with `negative_count` just when an exact block's count is negative, or a hashed row, taken without its signs, adds up to more than the size. Other negative counts go unnoticed.
- `percentile` fails with `empty` just when the population is equal to a new one with the same settings.

**Subtracting and adding**
- A snapshot can be subtracted after any updates, and that gives what a new population with the same settings would hold after them.
- Adding a population that was built by updates gives what making those updates would, unless the sum is too large. So it doesn't matter how updates are split, or in what order the parts are added.
- `minus` and `plus` fail just when the settings differ, or a counter would be more than 2^54 from 0.

**Saving and loading**
- `save` fails just when a counter is more than 2^54 from 0, and gives at most 42 bytes more than `bytes_used()`.
- Whatever is saved loads as an equal population if `bytes_used()` is within the limit, and otherwise fails with `over_limit`.
- If bytes load, saving the result gives the same bytes again. That doesn't show that they weren't forged.
- Saved bytes with any one byte changed fail with `damaged`, as do any with a wrong signature or checksum. `load` fails with `unknown_version` just when those are right and the version isn't 1.
- Whatever the bytes, `load` checks that the counters fit in your limit before it allocates any.

**Panics and hangs**
- Every call ends, and none panics but `insert` and `remove`.
- Those two panic just when they would take some counter, exact or hashed, more than 3 × 2^54 from 0. That's claimed of the two calls themselves, for every population, so `stet prove` refuses an edit that panics at any other number.

**What the proofs leave out**
- How close an estimate is within an exact block, and how often margins and bounds hold.
- Running out of memory.
- More than 2^48 updates, in the rules about "any updates" or a population "built by updates". A count of n is n updates, so if you count files by the byte, that's 281 TB inserted or removed in all.

These proofs don't make the calls pass under a `must not panic` of your own. Stet refuses `insert`, `remove`, `insert_many`, `remove_many`, `minus`, `plus` and `load` there, and may refuse `rank`, `count_between` and `percentile` too. Use `must only panic explicitly`, under which they all pass.

## What's checked at run time
`insert` and `remove` panic if a counter would be more than 3 × 2^54 from 0. Each moves a counter by at most 1, and no other call takes one past 2^55. So that takes over 2^54 of them, which is more than fifty years at ten million a second. `insert_many` and `remove_many` never panic.

## What's only tested
- How close the estimates are, and how often their margins and bounds hold. These tests use fixed seeds.
  - tests/accuracy.tests compares them with a sorted list on populations of five shapes, and tries the smallest budgets on two values that can cancel.
  - tests/settings.tests does so for each kind of range under six settings, including the defaults.
  - tests/calibration.tests checks on 100,000 ranks that 0.85% to 1.12% miss their margin, and that percentiles miss their bounds no more than about 1% of the time.
  - tests/each_question.tests judges 16 values one at a time, over 1,000 seeds, for bias and for misses.
  - tests/worst_margins.tests reads the worst figure from this page, and fails if any of its populations of a few values with unequal counts misses more often, over 10,000 seeds. It also tries the advised budget. The figures for a million seeds were measured once, by hand.
- The answers that are quoted for percentiles near either end and for hidden losses, which tests/readme.tests compares with this page.
- That a new population, a copy or a difference allocates no more than its budget and the bookkeeping, and that updates and questions allocate nothing.
- That a sum or a loaded population allocates no more than a new one, and a load that's over its limit nothing at all.
- That the bytes are as FORMAT.md says, and as few as they ordinarily are, and that the populations in tests/saved/ load with the same answers.
- Which of `over_limit` and `damaged` is given to forged bytes that are refused.
- That a built program loads and adds 1,000 populations of 1 MiB in under 10 seconds.
- That a built program makes 500,000 updates with a count in under 10 seconds, and that each takes at most twice as long as a single one.
- That estimated counts and percentiles agree with a plain version that splits every block, and that a half which is past `highest` adds no error.
- That neighboring ranges add up, that percentiles rise with the percent, and that a percentile lies between its bounds.
