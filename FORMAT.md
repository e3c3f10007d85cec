# The format of a saved population
This is version 1. Each population has just one spelling, and loading refuses any other as `damaged`.

Fixed-size numbers are little-endian, and signed ones are in two's complement. A *varint* is an unsigned LEB128 number: seven bits in each byte, lowest first, with the top bit set in all but the last. It takes as few bytes as it can, and is at most 2^56.

## The envelope
Every version keeps this part, so that any release can tell another version from damage.

| Bytes | What they hold |
|-|-|
| 4 | `PCTL`, in ASCII |
| 1 | The version, which is 1 |
| Any number | The body |
| 4 | The CRC-32 of all the bytes before it, as in gzip and PNG |

## The body
| Bytes | What they hold |
|-|-|
| 8 | `lowest` |
| 8 | `highest` |
| 8 | `seed` |
| A varint | `memory_bytes` |
| A list for each hashed scale, from scale 0 up | Its 5 × `columns` counters |
| A list | The counters of the finest exact scale |

Nothing follows the last list. The coarser exact scales aren't saved: each of their counters is the sum of the two below it, or of the one that's left at the end. They too have to be within 2^54 of 0.

## A list of counters
The settings give a list's length, so that isn't saved. The list is a series of varints, which stops as soon as every counter is accounted for. With n above 0:

| Varint | Meaning |
|-|-|
| 4n − 1 | The next counter is n. |
| 4n − 3 | The next counter is −n. |
| 2n | The next n counters are 0, and a counter that isn't 0 follows them in this list. |
| 0 | All the remaining counters are 0. There's at least one. |

So 0, 0, 0, 33, 0, −2, 0 is `06 83 01 02 05 00`, and no list takes more than eight bytes for each counter.

## What the counters mean
This is as much a part of the format as the bytes are. A release that shares out memory or hashes in another way needs a new version, and has to keep these rules for the populations that it loads from this one.

A value's `offset` is `value − lowest`, and `span` is `highest − lowest`. At scale k a value is in block `offset >> k`, of `(span >> k) + 1`. An exact scale has a counter for each block, which is its insertions less its removals.

**Which scales are hashed.** Divisions round down. Start with `left = memory_bytes / 8 − 1`, and take each k from the bit width of `span`, less 1, down to 0:
1. `share = left / (k + 1)`.
2. If scale k has at most `share` blocks, it's exact, and they're taken from `left`.
3. Otherwise stop: scales 0 to k are hashed, and `columns = share / 5`.

The settings are refused if `span` is negative, if `memory_bytes` is under 8, or if there are hashed scales with fewer than two columns.

**A hashed scale.** All of this is modulo 2^64. The `key` of scale k is output k, counting from 0, of xoshiro256\*\*, whose state is the first four outputs of SplitMix64 from `seed`. A block's `hash` is SplitMix64's finalizer of `block / 2 + key`. For each `row` from 0 to 4:
- `column` is the high 64 bits of the 128-bit product of `hash × multiplier` and `columns`, and the counter is at `5 × column + row` in the list.
- An insertion adds 1 to it if bit `row` of `hash` equals the lowest bit of `block`, and otherwise −1. A removal does the opposite.

The rows' multipliers are `d6e8feb86659fd93`, `a0761d6478bd642f`, `e7037ed1a0b428db`, `8ebc6af09c88c6e3` and `589965cc75374cc3`.

## An example
With `lowest` −1, `highest` 4, `seed` 9 and 1,000 bytes, insert 1 twice and remove 2.
```text
50 43 54 4c  01            PCTL, version 1
ff ff ff ff ff ff ff ff    lowest
04 00 00 00 00 00 00 00    highest
09 00 00 00 00 00 00 00    seed
e8 07                      memory_bytes
04 07 01 00                the counters 0, 0, 2, -1, 0, 0
53 b7 09 e5                CRC-32
```
