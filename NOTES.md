# Notes

## Open questions about the spec
None.

## Rules that must always hold
1. Given p-values and a rate, the flagged benchmarks are exactly those ranked at or below the largest
   rank whose p-value meets its threshold.
2. Given the same p-values, raising the rate never removes a flag.
3. A benchmark only gets extra samples if it's near the cutoff, if it was flagged in one round and isn't
   in a later one, or if, with `--rule-out`, it's flagged or isn't cleared in some round. It gets one
   retest at most, and never more than its budget. One that loses its flag is retested if it still can
   be, however far the cutoff has dropped past it. An accepted benchmark gets no retest.
4. The server never sees more of a run's requests in a window than the quota, retries included.
   README.md gives the limit of that for a server that stalls.
5. A benchmark with too few samples is reported as undecided, never as passing, even if it's accepted.
6. A benchmark never passes if one of its fetches failed, or wasn't tried because the server kept failing.
   `--accept` doesn't excuse that either.
7. A benchmark never passes if at least `--min-samples` pairs are above the `--min-change` margin, and no
   pair is below it except those with equal timings.
8. The report accounts for every benchmark and every request, and shows every fetch that failed.
9. With `--rule-out`, a benchmark never passes unless the upper bound from all of its pairs is below that
   percentage.
10. Without `--min-change` and `--rule-out`, there's no margin, and no bound affects a report or a request.
11. An accepted benchmark is never a regression, and its timings never change another benchmark's verdict.
12. Without `--accept`, nothing is accepted, and the report has no `Accepted` section.
13. Multiplying every timing by a power of ten changes nothing in the report, for timings of up to 15
    significant digits. README.md gives the range of timings that this covers.
14. With `--rule-out`, no regression is reported until its retest has been tried, if it can have one.
15. No benchmark is lost to refusals alone, if the server always answers the first request after its wait
    when that comes alone.

## Other rules
- The cutoff is rate × flagged ÷ benchmarks, or rate ÷ benchmarks if none is flagged. It's rounded
  down to a multiple of 1e-18, which changes no flag.
- Every listed benchmark counts toward the size of the suite. One that's accepted or below
  `--min-samples` counts with a p-value of 1. A name that's listed twice counts once.
- A sample is also too few if it would miss the cutoff even with every pair slower. Among 5,000
  benchmarks at 0.05, it can take 17 pairs to pass.
- A benchmark that would pass but for rule 6 or 7 is undecided, with "too few samples". One that would
  pass but for rule 9 has a reason such as "could be +11.80%", or "too few samples" if it has no bound.
- A benchmark that ends near the cutoff is a regression if it's flagged, and otherwise undecided. A
  p-value of 0.5 or more is never near.
- A retest asks for the whole budget in one request, and tests all of the pairs together. There's none
  if the first reply was short. If it can't be fetched, the first p-value stands.
- Pairs are ranked by their ratio divided by 1 + margin/100. Those exactly at the margin count as samples,
  but aren't ranked. With a margin above 0, a pair with equal timings is below it, and is ranked.
- Timings are taken as the decimals that they're written as, so (0.2, 0.3) ties with (0.9, 0.6), and
  (0.1, 0.102) is exactly at a margin of 2%. One with more digits than a 64-bit float holds is taken as the
  shortest decimal that gives the same float. A float holds at least 15, except below 1e-307.
- The upper bound is the k-th largest of the values whose median is `change`, rounded as `change` is. For
  n pairs, equal timings included, k is the largest number such that the signed-rank sum of n untied pairs
  is below k with a chance of at most 5%. Above 200 pairs that's from the normal approximation.
- A percentage may be spelled in any way that `--fdr` may, so `2.500` and `25e-1` both mean 2.5.
- The report has a `Min change` line only if the margin is above 0, and a `Rule out` line only if that
  option is given.
- P-values are exact for up to 200 ranked pairs, and from the normal approximation above that. They're
  rounded up to a multiple of 1e-18. The report shows `-` for a p-value of 1.
- Regressions are listed with the largest change first, and undecided and accepted benchmarks in the
  server's order.
- The `Accepted` section follows `Undecided`, and is printed whenever `--accept` is given, even if it's
  empty. Its benchmarks are in the total, but aren't passing, and have no say in the exit code.
- `--accept` matches a whole name exactly, and a name that's given twice counts once. An empty one is refused.
- Standard error has a line for each accepted name that the server doesn't list, in the order that they were
  given. They're written as soon as the list has come, even if it's empty.
- Up to 8 requests are under way at once. Each holds its place in the quota until a window after it
  ends. Every request that was sent counts as spent, including the listing and refused ones.
- A fetch gets 5 attempts of 30 s each. After a 5xx, a 408, a 425, a 499, no reply or one that breaks
  off, it waits 1, 2, 4 and then 8 s. A 2xx that gives no length has broken off if it isn't JSON.
- A 429, or a 503 or 507 with `Retry-After`, pauses all requests for as long as the server asks, up to
  a day. If it names no wait, or 0, a 429 pauses for one window. Standard error announces the wait.
  During a pause, it does so only if the refusal puts the end more than a second past the last one announced.
- After such a refusal, requests go one at a time, in the order that their fetches began to wait. A refused
  fetch keeps its place, and one that waits to be retried after another failure goes to the back. One more
  may be under way each time that 50 have ended or gone to the back since the latest refusal.
- Any other status isn't retried, and a redirect isn't followed. Nor is an error that says
  `x-should-retry: false`, unless it's one that pauses. Nor is a reply that's malformed, over 16 MiB or
  has more pairs than were asked for, and none of its pairs are used.
- After 40 fetches in a row have used up their attempts or got a 401, what a new fetch gets depends on the
  latest of them to end. If its last attempt got a 500, the new one gets one attempt, though a refusal is
  still waited out and retried, up to 5 attempts. Otherwise it isn't tried. The report is still printed.
- A fetch that gets an answer starts that count again, and brings retries back, also for fetches that
  are under way. A 404 is an answer, and so is any other reply that isn't to be retried, except a 401. A
  fetch that was under way when the 40th failed keeps its 5 attempts, and if it gets an answer, retests go
  ahead. One that's waiting for the quota or for its turn is under way.
- At the first fetch that isn't tried, standard error says that the tool has stopped trying, and gives the
  latest failure. It says so again only if an answer has come since, and the tool then stops again.
