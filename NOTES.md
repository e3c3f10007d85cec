# Notes

## Open questions
- **What is an error estimate?** SPEC.md doesn't say how sure one has to be. Here it's a margin
  that the true answer is within about 99 times in 100.
- **May a value be removed that isn't there?** It has to be, since the order of updates never
  matters and a hashed scale can't tell. Its count goes below zero until it's inserted.
- **What is a percentile of a difference?** If some value's count is negative there isn't one. It's
  refused when the exact scales show a negative count. One that only the hashed scales hold goes
  unnoticed, and the answer then means nothing.

## Rules that must always hold
1. Inserting a value and then removing it leaves no trace.
2. The order of my updates never matters.
3. The counters stay within my memory budget, and any scale that fits its share is counted exactly.
4. A range that's answered entirely from exact scales says that it's exact, and an answer that says
   so is never wrong.
5. An estimate is honest: the truth is within its margin about 99 times in 100.
6. Subtracting an earlier snapshot leaves just the updates that came after it.
