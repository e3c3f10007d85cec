# percentiles
This package keeps track of a collection of integers that shrinks as well as grows, such as the sizes of the files now stored or the prices of the offers now open. It calls that a *population*. You report each value as it enters and leaves, and you can ask at any time for a percentile, or for how many values lie in a range.

A population takes a fixed amount of memory, however many values it has. In return, some answers are estimates, and each of those says how far out it may be.

## Using it
Add it to a Stet program with `stet add PATH/TO/THIS/FOLDER local/percentiles`.

```stet
import local/percentiles { Population, Settings }

fn main() {
  // Say which values are possible, and how much memory to use.
  var prices = Population.new(Settings { lowest: 0, highest: 9_999_999, memory_bytes: 256 << 10 })

  // 50,000 offers open, and then 10,000 of them close. Any copy is a snapshot.
  for i in 0..50_000 { prices.insert(i * i % 1_000_003) }
  snapshot = prices
  for i in 0..10_000 { prices.remove(i * i % 1_000_003) }

  Console.print("median: {prices.percentile(50)}")
  Console.print("up to 250,000: {prices.rank(250_000)}")
  Console.print("65,536 to 131,071: {prices.count_between(65_536, 131_071)}")
  Console.print("change up to 250,000: {prices.minus(snapshot).rank(250_000)}")
}
```
```text
median: about 499537 (498909 to 499711)
up to 250,000: 10028 ± 10
65,536 to 131,071: exactly 2604
change up to 250,000: -2795 ± 6
```
The numbers in parentheses are the median's *bounds*, and the one after ± is a *margin*. The last line is the change since the snapshot. demo/main.stet is a longer example.

- **Only an answer that says "exactly" is certain.** For any other, the truth is within its margin or its bounds about 99 times in 100.
- **A percentile means nothing if you've removed a value more often than you inserted it,** and the package can't always tell.
- **The default settings don't suit every job.** Read "Choosing settings" if you ask for percentiles near either end, have little memory, or let strangers choose your values.

## What's proved and what's only tested
These are proved:
- Inserting a value and removing it, in either order, leaves no trace, and the order of single updates makes no difference. An update that fails changes nothing.
- After any updates to a new population, its size is right, and so is any answer that says it's exact. If it has some values, and none was removed more often than it was inserted, it has a percentile, whatever the settings.
- Subtracting a snapshot leaves just the updates that came after it. Adding a population that was built by updates gives what making those updates would, unless the sum is too large.
- Whatever is saved loads as an equal population, if the memory that you allow for loading is enough.
- The counts that a population keeps fit in its memory budget.
- Every call ends, and none panics but `insert` and `remove`, which would first have to be called for decades.

**How close an estimate is, and how often its margin or bounds hold, is only tested.** So are speed, and the memory that's really allocated. The proofs leave out running out of memory, and any series of more than 2^48 updates. The last section has the details.

## How it works
A population doesn't store your values. It counts them at several *scales*: scale k cuts the range into *blocks* of 2^k values, and each update is counted at every scale. The counts are kept in *counters*, of 8 bytes each.

From the coarsest down, a scale gets one counter for each block if that fits in its share of the memory, and it passes on what it doesn't need. Such a scale is *exact*, and an *exact block* is a block of the finest one.

The finer scales are *hashed*. Each is a *sketch*, which is five *rows* of counters that its blocks share. A sketch holds the difference between the two halves of each larger block. Every row hashes that to a counter and a sign, so the other blocks in the counter mostly cancel, and what's left of them is *noise*.

A question starts from an exact block and halves it, a scale at a time. Its margin is the worst result of repeating those steps 99 times on the sketches' noise alone. A block's own count is taken for noise, which also covers two values that collide. A sketch with fewer than eight counters in a row can hide its own noise, so there the margins are more cautious. Each sketch keeps running totals of its rows, so a percentile can check them without reading every counter.

## Choosing settings
| Setting | Default | Advice |
|-|-|-|
| `lowest`, `highest` | Every Int | Set both, and as close together as your values allow. **If you ask for percentiles near either end, do so whatever your budget,** or the outer bound can be useless. |
| `memory_bytes` | 1 MiB | **Allow at least 1,280 bytes for each bit of `highest - lowest`,** or margins can miss more often. That's 80 KiB for every Int, so the default is enough. |
| `seed` | 0 | **If strangers choose your values, use a random number and keep it from them,** or they can pick values that spoil the estimates. Saved bytes give it away, with the other settings, so keep those from them too. |

A budget of 5,200 bytes or more is proved to be accepted for any range, though a small one gives wide margins. It doesn't cover up to 96 bytes of bookkeeping for each scale, or the allocator's rounding, which can add about a quarter.

**With a small budget, set `lowest` and `highest` for any question.** If the values fill only a sliver of the range, the estimates stay close, but margins and bounds can take in most of the population. With every Int allowed, that's common at 64 KiB and rare from 256 KiB.

### What a budget buys
bench/main.stet inserts ten million log-normal file sizes and removes half of them. On one core of a shared server:

| Range | Memory | Update | Rank | Percentile | Mean rank error | Mean margin |
|-|-|-:|-:|-:|-:|-:|
| 0 to 2^40 | 64 KiB | 1 µs | 90 µs | 95 µs | 501 | 7,277 |
| 0 to 2^40 | 1 MiB | 1 µs | 100 µs | 130 µs | 25 | 97 |
| 0 to 2^40 | 64 MiB | 2 µs | 255 µs | 135 µs | 1 | 5 |
| Every Int | 1 MiB | 1.7 µs | 180 µs | 250 µs | 39 | 142 |

### Percentiles near either end
When the values beyond a percentile are too few to tell from the noise, its outer bound runs on toward the edge of its exact block. At the defaults a block is 2^53 values wide, and the noise is about 3 ranks in 1,000 squares, 30 in 100,000 and 100 in a million. So insert i × i for i from 0 to 99,999, which are all below ten billion, and the 99.99th percentile is "about 9997451264 (9991781323 to 9007199254740991)". The lower bound of a bottom percentile does the same, as it does if you negate those values.

More memory is no cure, since it leaves the blocks huge. A range is: with `lowest` 0 and `highest` 2^40, the answer is "about 9997885439 (9992941656 to 10200547327)". A block's width goes by the distance between those two settings.

### Budgets where margins miss more often
Margins are weakest when a few values with unequal counts make up the population, a range ends at or beside two of them, and a sketch has just 8 counters in a row, or not many more.

The worst that a search has found has `lowest` 0, `highest` 32,767, 4,096 bytes and these values:

| Value | 170 | 171 | 172 | 174 | 175 | 176 | 187 | 191 | 853 |
|-|-:|-:|-:|-:|-:|-:|-:|-:|-:|
| Count | 16,500 | 9,700 | 600 | 500 | 600 | 200 | 80 | 200 | 13,600 |

The count from 171 to 852 is within its margin for 97.6 in 100 of the first million seeds. Fewer values do nearly as badly: insert 680, 681, 682 and 1,365 with counts of 3, 228, 1,000 and 536, and it's 97.8 for the count from 682 to 1,365. Another population may be worse, and a figure from just 10,000 seeds can be out by 0.4 either way.

With 1,280 bytes for each bit of the range, no population has been found whose margins hold less than about 99 times in 100.

| Range | Bits | Budgets to avoid |
|-|-:|-|
| 0 to 999 | 10 | 2 to 12.5 KiB |
| 0 to 9,999 | 14 | 3 to 17.5 KiB |
| 0 to 32,767 | 15 | 3.5 to 19 KiB |
| 0 to 9,999,999 | 24 | 6 to 30 KiB |
| 0 to 2^40 | 41 | 11 to 52 KiB |
| Every Int | 64 | 18 to 80 KiB |

The worst budgets are near the bottom of each band, and misses grow rarer toward its top. With every Int, the worst that's known is about 97.9 at 21 KiB and 98.3 at 40 KiB. Below a band, margins hold because they're cautious, but they're very wide.

## Reading an answer
- **The truth is within `margin`, or from `low` to `high`, about 99 times in 100.** That's the chance for one question, over the choice of `seed`, and it's 97.6 in the worst case that's known. That's measured, and isn't a floor. "Budgets where margins miss more often" has the input. Nearby questions share counters, so they tend to miss together.
- **A count that isn't exact** can be slightly negative, or lower than that of a smaller range.
- **Errors are in ranks, not values.** Where values are sparse, as at the 0th and 100th percentiles, a percentile's bounds can be far apart.
- **Percentiles need every value's count to be 0 or more.** Counts work either way, and give net changes. `percentile` fails with `negative_count` if an exact scale shows a negative count, or if the counters in some row of a hashed scale, taken without their signs, add up to more than the population's size. Neither can happen unless some count is negative, and the refusal ends as soon as the missing values are inserted.
- **An answer is no proof that no count is negative.** One that neither check shows goes unnoticed, and the answer then means nothing, however narrow its bounds. So trust a difference's percentiles only if the first population has everything that's in the second.

### How large a loss can hide
**One wrong count is enough, and it can be half of all that you inserted.** At the defaults, insert each of 0 to 999 with a count of 500, and by mistake remove 500 with a count of 240,000. The median was 499, and is now "about 739 (739 to 739)", with no failure.

**Half isn't a limit.** Values cancel each other in a row, so losses that are spread among the gains can be most of what you inserted. Insert each even number below 200,000 with a count of 100, and remove each odd one with a count of 80. The median is "about 99998 (99792 to 100206)".

**If you suspect a value, count it.** `count_between(value, value)` estimates its net count, and one that's below 0 by more than its margin shows the mistake. In the first example, 500 has "-239500 ± 0". A loss that's smaller than the margin may not show: in the second, 501 has "-980 ± 1530", and the truth is -80.

## The calls
| Call | What it does |
|-|-|
| `Population.new(settings)` | Makes an empty population. |
| `insert(value)`, `remove(value)` | Report a value. They fail if it's outside `lowest` to `highest`. A value that isn't there may be removed, and its count is then below 0 until it's inserted. |
| `insert_many(value, count)`, `remove_many(value, count)` | Report a value that many times at once. |
| `size()` | Gives the insertions less the removals, exactly. |
| `rank(value)` | Counts the values that are at or below this one, as an `Estimate { count, margin, is_exact }`. |
| `count_between(low, high)` | Does the same for a range, including both ends. |
| `percentile(99.9)` | Finds the least value with that percent of the population at or below it, as a `Percentile { value, low, high, is_exact }`. It can fail with `empty` or `negative_count`. |
| `minus(earlier)` | Gives the population of just the updates since a snapshot. |
| `plus(other)` | Gives the population of the updates of both. |
| `save()` | Gives the population as bytes, which are the same for any that's equal to it. |
| `Population.load(bytes, limit_bytes)` | Gives the population that was saved, if its counters fit in the limit. That's 64 MiB if you leave it out. |
| `exact_block_size()` | Says how many values an exact block covers. A range is exact if it's made of whole ones, counting from `lowest`. |
| `bytes_used()` | Says what the counters take. |

### Many of one value
Give a count with a value, and the population is just as if you had reported it that many times.

```stet
import local/percentiles { Population, Settings }

fn main() {
  // Each offer counts once for every share in it.
  var prices = Population.new(Settings { lowest: 0, highest: 999 })
  prices.insert_many(10, 300)
  prices.insert_many(20, 100)
  prices.insert_many(30, 600)
  Console.print("{prices.size()} shares, with a median price of {prices.percentile(50)}")

  prices.remove_many(30, 500)
  Console.print("{prices.size()} shares, with a median price of {prices.percentile(50)}")
}
```
```text
1000 shares, with a median price of exactly 30
500 shares, with a median price of exactly 10
```
A count of 0 changes nothing. Whatever the count, a call takes one to two times as long as a single update. One that fails changes nothing, and gives the first of these that applies:
1. `OutOfRange`, if the value is outside `lowest` to `highest`.
2. `count_below_zero`.
3. `too_large`, if a counter would end further from 0 than 2^55, and than it was. With no negative counts, that's a size of over 36 quadrillion. `save`, `plus` and `minus` stop at half of that.

### Saving, loading and adding
Each machine can save its population, and another can load them and add them up. A value may enter on one machine and leave on another.

```stet
import local/percentiles { Population, Settings }

fn main() {
  settings = Settings { lowest: 0, highest: 999 }
  var east = Population.new(settings), west = Population.new(settings)
  for size in [10, 20, 30] { east.insert(size) }
  for size in [20, 40] { west.insert(size) }
  west.remove(10)

  // Store or send these however you like.
  saved = [east.save(), west.save()]

  var everywhere = Population.new(settings)
  for bytes in saved { everywhere = everywhere.plus(Population.load(bytes)) }
  Console.print("{everywhere.size()} files, with a median of {everywhere.percentile(50)}")
}
```
```text
4 files, with a median of exactly 20
```
- **The bytes give away the seed.**
- **Loading catches accidents, but not forgery.** One changed byte is always caught, and other accidents slip by about one time in four billion. Anyone can make bytes that pass. Their answers may mean nothing, even those that say they're exact, but no call on them panics or hangs.
- `plus` and `minus` fail with `different_settings` if any setting differs. They and `save` fail with `too_large` if a counter of the result would be more than 2^54 from 0. Bytes with such a counter are `damaged`.
- `load` fails with the first of these that applies:
  1. `damaged`, if the bytes were cut short, added to or changed, or are something else.
  2. `unknown_version`, if they're intact but of another version of the format.
  3. `over_limit`, if `bytes_used()` would be over your limit. That memory is never allocated. A hundred bytes can ask for all that you allow, so set a limit that your machine can supply.
  4. `damaged`, if they aren't just what saving some population would give.

At the default settings, a new population saves in 90 bytes, and one of 100,000 squares in 61 KB. bench/adding.stet loads and adds that one in about a millisecond. FORMAT.md describes the bytes, which later releases will go on loading, with the same answers.

## Proofs and tests in detail
The rules about several calls are in proofs/laws.stet, and the rest are claims in percentiles.stet.

### What else is proved
**Updates**
- A single update fails just when its value is out of range.
- An update with a count that succeeds gives the same population as that many single updates.
- An update with a count fails for just the three reasons under "Many of one value", in that order. So with a value in range, a count of 0 always succeeds, and so does any up to 2^54 on a population that can be saved.

**Answers**
- A scale is exact if it would fit in an equal share of `memory_bytes`, and a range that's made of whole exact blocks says that it's exact.
- A percentile and its bounds are in range, and in the exact block that holds the true value. That can say very little: at the default settings, a block is 2^53 values wide.
- The difference of two populations that were built by updates has a percentile, if the first has everything that's in the second, and more.
- `percentile` fails with `negative_count` just in the two cases under "Reading an answer", and with `empty` just when the population is equal to a new one with the same settings.

**Subtracting, adding, saving and loading**
- A snapshot can always be subtracted after any updates.
- It doesn't matter how updates are split, or in what order the parts are added, unless a sum is too large.
- `minus`, `plus` and `save` fail for just the reasons under "Saving, loading and adding".
- `save` gives at most 42 bytes more than `bytes_used()`.
- What's saved loads if `bytes_used()` is within the limit, and otherwise fails with `over_limit`.
- If bytes load, saving the result gives the same bytes again. That doesn't show that they weren't forged.
- Saved bytes with any one byte changed fail with `damaged`, as do any with a wrong signature or checksum. `load` fails with `unknown_version` just when those are right and the version isn't 1.
- Whatever the bytes, `load` checks that the counters fit in your limit before it allocates any.

**Panics**
- `insert` and `remove` panic just when they would take some counter, exact or hashed, more than 3 × 2^54 from 0. That's claimed of the two calls themselves, for every population, so `stet prove` refuses an edit that panics at any other number.
- That's checked at run time. Each moves a counter by at most 1, and no other call takes one past 2^55, so a panic takes over 2^54 of them. That's more than fifty years at ten million a second.

The limit of 2^48 is on the rules about "any updates", or a population "built by updates". A count of n is n updates, so if you count files by the byte, that's 281 TB inserted or removed in all.

These proofs don't make the calls pass under a `must not panic` of your own. Stet refuses `insert`, `remove`, `insert_many`, `remove_many`, `minus`, `plus` and `load` there, and may refuse `rank`, `count_between` and `percentile` too. Use `must only panic explicitly`, under which they all pass.

### What's only tested
- How close the estimates are within an exact block, and how often their margins and bounds hold. These tests use fixed seeds.
  - tests/accuracy.tests compares them with a sorted list on populations of five shapes, and tries the smallest budgets on two values that can cancel.
  - tests/settings.tests does so for each kind of range under six settings, including the defaults.
  - tests/calibration.tests checks on 100,000 ranks that 0.85% to 1.12% miss their margin, and that percentiles miss their bounds no more than about 1% of the time.
  - tests/each_question.tests judges 16 values one at a time, over 1,000 seeds, for bias and for misses.
  - tests/worst_margins.tests reads the worst figure from this page, and fails if any of its populations of a few values with unequal counts misses more often, over 10,000 seeds. It also tries the advised budget. The figures for a million seeds were measured once, by hand.
- The answers that are quoted for percentiles near either end and for hidden losses, which tests/readme.tests compares with this page.
- That a new population, a copy or a difference allocates no more than its budget and the bookkeeping, and that updates and questions allocate nothing.
- That a sum, a difference or a loaded population allocates no more than a new one, and a load that's over its limit nothing at all.
- That the bytes are as FORMAT.md says, and as few as they ordinarily are, and that the populations in tests/saved/ load with the same answers.
- Which of `over_limit` and `damaged` is given to forged bytes that are refused.
- That a built program loads and adds 1,000 populations of 1 MiB in under 10 seconds.
- That a built program makes 500,000 updates with a count in under 10 seconds, and that each takes at most twice as long as a single one.
- That estimated counts and percentiles agree with a plain version that splits every block, and that a half which is past `highest` adds no error.
- That neighboring ranges add up, that percentiles rise with the percent, and that a percentile lies between its bounds.
