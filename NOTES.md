# Notes

## Open questions about the spec
None.

## Rules that must always hold
1. Given p-values and a rate, the flagged benchmarks are exactly those ranked at or below the largest
   rank whose p-value meets its threshold.
2. Given the same p-values, raising the rate never removes a flag.
3. A benchmark gets one retest at most, within its budget, and none if it's accepted. It's due for one just
   when, in some round, it's near the cutoff, it has lost a flag or, with `--rule-out`, it's flagged or isn't
   cleared. If it's due and can have one, that's tried before anything is reported.
4. The server never sees more of a run's requests in a window than the quota, retries included.
   README.md gives the limit of that for a server that stalls.
5. A benchmark with too few samples is undecided, and one with a fetch that failed or wasn't tried never
   passes. `--accept` excuses neither.
6. A benchmark never passes if at least `--min-samples` pairs are above the `--min-change` margin, and no
   pair is below it except those with equal timings.
7. With `--rule-out`, a benchmark never passes unless the upper bound from all of its pairs is below that
   percentage.
8. An accepted benchmark is never a regression, and its timings never change another benchmark's verdict.
9. The report accounts for every benchmark and every request, and shows every fetch that failed.
10. Multiplying every timing by a power of ten changes nothing in the report, for timings within the digits
    and the range that README.md gives.
11. No benchmark is lost to refusals alone, if the server always answers the first request after its wait
    when that comes alone.

## Other rules
### The statistics
- The cutoff is rate × flagged ÷ benchmarks, or rate ÷ benchmarks if none is flagged. It's rounded
  down to a multiple of 1e-18, which changes no flag.
- Every listed benchmark counts toward the size of the suite. One that's accepted or below
  `--min-samples` counts with a p-value of 1. A name that's listed twice counts once.
- Pairs are ranked by their ratio divided by 1 + margin/100. Those exactly at the margin count as samples,
  but aren't ranked. With a margin above 0, a pair with equal timings is below it, and is ranked.
- A timing with more digits than a 64-bit float holds is taken as the shortest decimal that gives that float.
- P-values are exact for up to 200 ranked pairs, and from the normal approximation above that. They're
  rounded up to a multiple of 1e-18.
- `change` is the median of the pairs' ratios of candidate to baseline, together with the geometric mean of
  every two of those. The margin plays no part in it.
- The upper bound is the k-th largest of those values, rounded to two decimals as `change` is. For n pairs,
  equal timings included, k is the largest number such that the signed-rank sum of n untied pairs is below k
  with a chance of at most 5%. Above 200 pairs that's from the normal approximation.
- A retest asks for the whole budget in one request, and tests all of the pairs together. If it can't be
  fetched, the first p-value stands.

### The report
- A benchmark that ends near the cutoff and isn't flagged is undecided. A p-value of 0.5 or more is never near.
- A benchmark that would pass but for rule 5 or 6 is undecided, with "too few samples". One that would
  pass but for rule 7 has a reason such as "could be +11.80%", or "too few samples" if it has no bound.
- Regressions are listed with the largest change first. Ties, and undecided and accepted benchmarks, are in
  the server's order. A p-value of 1 is shown as `-`.
- The `Accepted` section follows `Undecided`, and is printed whenever `--accept` is given, even if it's
  empty. Its benchmarks are in the total, but aren't counted as passing.
- There's a `Min change` line only if the margin is above 0, and a `Rule out` line only if that's given.

### The options
- A percentage may be spelled in any way that `--fdr` may, so `2.500` and `25e-1` both mean 2.5.
- A name that's given to `--accept` twice counts once, and an empty one is refused.
- Standard error has a line for each accepted name that the server doesn't list, in the order that they were
  given. They're written as soon as the list has come, even if it's empty.

### Requests
- Up to 8 requests are under way at once. Every one that was sent counts as spent, including the listing and
  refused ones.
- An attempt gets 30 s. After a 5xx, a 408, a 425, a 499, no reply or one that breaks off, a fetch waits 1, 2,
  4 and then 8 s. A 2xx that gives no length has broken off if it isn't JSON.
- A 429, or a 503 or 507 with `Retry-After`, is a refusal. The pause is as long as the server asks, up to a
  day, or one window if a 429 names no wait, or 0. Standard error announces the wait. During a pause, it does
  so only if the refusal puts the end more than a second past the last one announced.
- After a refusal, fetches take turns in the order that they began to wait. A refused fetch keeps its place,
  and one that waits to be retried after another failure goes to the back. One more request may be under way
  each time that 50 fetches have ended or gone to the back since the latest refusal.
- Any other status isn't retried, and a redirect isn't followed. Nor is an error that says
  `x-should-retry: false`, unless it's a refusal. Nor is a reply that's malformed, over 16 MiB or has more
  pairs than were asked for, and none of its pairs are used.
- After 40 failed fetches in a row, if the last to end got a 500 at its last attempt, a new fetch gets one
  attempt, though a refusal is still waited out and retried. One that was already under way, or was waiting
  for the quota or its turn, keeps its 5 attempts.
- Any answer starts that count again, so retests go ahead, and brings retries back, also for fetches that are
  under way. A 404 is an answer, and so is any other reply that isn't to be retried, except a 401.
- At the first fetch that isn't tried, standard error says that the tool has stopped trying, and gives the
  latest failure. It says so again only if an answer has come since, and the tool then stops again.
