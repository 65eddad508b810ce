# Reviews

## 2027-01-07, at 0f126a5
One bug was found. A pair is (baseline, candidate). A steady benchmark has 90 pairs, (100, 101) and
(101, 100) by turns. The rate is 0.05, the quota is ample, and other options have their defaults.

### Bug: the timings' unit can turn a regression into a pass
- **Input:** one benchmark, with 22 pairs of (0.2, 0.3) and then 8 of (0.9, 0.6).
- **Right answer:** a regression, with +50.00%, p = 8.06e-03 and exit code 1. Every pair is 1.5 times slower
  or faster, so all 30 ranks tie, and p is the chance of at most 8 heads in 30. NOTES.md says that p-values
  are exact up to 200 pairs, and the program gives just that answer for the same timings as (2, 3) and (9, 6).
- **What it did:** `Regressions: 0`, `Passing: 1 of 1` and exit code 0, with no retest and no warning.

22 pairs of (0.1, 0.11) and 8 of (1.1, 1) pass too, and are a regression as (100, 110) and (1100, 1000).
It's rare in noisy timings: dividing whole-number timings by 10 changed one verdict among 5,000 simulated
benchmarks, from undecided to a regression.

### For the owner to decide
These follow the rules as they're written, but could hurt a user. Each was seen in the built program.

1. **With `--rule-out`, false discoveries can exceed `--fdr`.** A retest isn't corrected for looking twice,
   as you decided, but `--rule-out` has since made retests far more common. Each run here had 20 benchmarks
   that hadn't changed, with 5% lognormal noise on each timing, so at most 5% of runs should flag anything.
   Of 5,000 runs, 2.4% did with the defaults, 6.1% with `--rule-out 1`, and 9.5% with `--near 1` as well.
   The project's test of the rate doesn't use `--rule-out`.
2. **Accepting slowdowns can let another one through.** 20 benchmarks have 90 pairs of (100, 110), and 79
   are steady. `x` has 22 pairs of (100, 101), 8 of (101, 100) and 60 of (100, 101). It's retested and
   flagged, at p = 7.00e-17. With the 20 accepted, it passes without a retest, and the exit code is 0.
3. **A large slowdown can pass, and then isn't shown at all.** Each of these exits 0 beside 999 steady ones:
   - Nine pairs of (100, 150) and one of (200, 100), nine times over. It gets no retest. `--rule-out 10`
     catches it.
   - Six pairs of (100, 1000) and 24 steady ones, three times over. It passes even with `--rule-out 5`,
     though its mean time has nearly tripled.
   - With a coarse timer, 11 pairs of (1, 2), one of (2, 1) and 18 of (1, 1), three times over.
4. **A broken group that gets a 502 hides the rest of the suite.** With the first 60 of 200 benchmarks
   broken, 153 weren't tried, including a regression, and the exit code was 4. With a 500, it was found.
5. **An accepted benchmark with 5 pairs still gives exit code 4.** That's the open question in NOTES.md.
   And one that's 1,000 times slower is accepted with exit code 0, as the ticket asks.

### What else was tried, and held
- 600 random suites with whole-number timings, against a separate model in exact fractions. They mixed every
  statistical option with ties, short samples and failed fetches. Verdicts, p-values, changes, the number
  of requests and exit codes all agreed.
- Odd names of benchmarks and builds, also with `--accept`. Options at their limits, and malformed replies.
  Timings from 5e-324 to 1e300.
- Quotas from 1 to 50 against a server with random delays, several forms of `Retry-After`, and two runs
  sharing one quota. A server that's down for 20 s, a reply that trickles, and signals during a run.
- 60,000 benchmarks, 5,000 with 200 or 1,000 pairs, and 300 with 20,000. None took over 10 s of CPU time.

## 2027-01-07, at 3b8efed
This one looked where the review above didn't, and uses its terms and defaults. The code is the same, so
that review's bug is still open. One more was found. It's small, and changes no verdict.

### Bug: standard error announces a 1 s wait, and the run then waits up to a day in silence
- **Input:** two steady benchmarks, `a` and `b`, which are fetched together. After 0.1 s, `a` gets a 429 with
  `Retry-After: 1`. After 0.3 s, `b` gets a 429 with `Retry-After: 120`. Later requests are answered. A server
  that has both a short limit and a long one could do that.
- **Right answer:** a pause of 120 s, which standard error announces. NOTES.md says that a 429 pauses all
  requests for as long as the server asks, and that "Standard error says so".
- **What it did:** its only line was "the server refused a request, so waiting 1s". It then waited 120 s, and
  looked hung. With `Retry-After: 86400`, the line was the same, and it was still waiting when stopped at 20 s.

### For the owner to decide
These follow the rules as they're written, but could hurt a user. Each was seen in the built program.

1. **A few broken benchmarks can make a run take minutes.** With every 20th of 5,000 benchmarks getting a
   500, and the rest answered at once, the run took 481 s. With a 404 in place of the 500, it took 3 s.
   Likewise, one benchmark that always got a 503 with `Retry-After: 30` held up the other 199 for 150 s.
2. **A server that grants its quota evenly leaves many undecided.** This one allowed 5 requests a second, in
   bursts of at most 2, and refused others with `Retry-After: 1`. With `--quota 300`, 58 of 200 regressions
   used up their 5 attempts on refusals, and 699 requests were spent. One that served 2 requests at a time
   left 44 of 200 steady benchmarks undecided, and no option lowers the 8 that are under way.
3. **An outage of 90 s ends the run, however much is left.** The server gave 503s for that long, from the
   101st of 1,000 benchmarks. 893 were undecided, of which 853 weren't tried, including a regression, and the
   exit code was 4. After an outage of 60 s the regression was found, but the 24 that failed weren't revisited.
4. **With a coarse timer, even the smallest margin can pass a large slowdown.** Beside 19 steady benchmarks,
   `x` has 14 pairs of (1, 2), one of (2, 1) and 15 of (1, 1), three times over. It's a regression of +41.42%,
   but with `--min-change 0.01` it passes, and the exit code is 0. `--min-change 2 --rule-out 10` catches it.
5. **A low `--samples` decides nothing in a large suite, and the budget goes unused.** With `--samples 10`
   and 1,000 benchmarks of 90 pairs, all had "too few samples" and none was retested, not even one that was
   twice as slow in every pair. Only the report shows that, once 1,001 requests have been spent.
6. **A token that expires still spends the quota.** After the 100th request every one got a 401, and the run
   went on to send 901 more, with nothing on standard error.
7. **A `Retry-After` date is read by the tool's clock.** A server whose clock was an hour ahead asked for 5 s
   after its own `Date`, and the tool announced a wait of 3,605 s.

Two oddities are unlikely to hurt anyone. Listed names that differ only in a lone surrogate, such as
`a\udc80` and `a\udc81`, become one name with U+FFFD in its place. And (0.1, 0.10200000000000001) counts as
exactly at a margin of 2%, though as written it's just above.

### What else was tried, and held
- 600 random suites with a margin and decimal timings, in units from 1e-12 to 1e9, against a separate model
  with exact ranks. They had ties, `--rule-out`, `--accept`, and samples on both sides of 200 pairs. Verdicts,
  p-values, changes, bounds, the number of requests and exit codes all agreed.
- README.md's three examples, against the demo server.
- `RESULTS_URL` with a path, a query or a user name, and empty or malformed tokens. Real https, with a trusted
  certificate, an untrusted one and one for another host. No message that was looked at showed the token.
- Replies that were chunked, compressed, doubled, preceded by a 1xx or a byte-order mark, or had unknown or
  repeated fields. Each was read correctly, or left its benchmark undecided. A server that refused 30% of
  requests at random left none of 300 undecided.
- Options with a missing value, or one that looks like an option. Standard output or error closed, or full.
- Suites in which every benchmark regressed: 5,000 with up to 1,000 pairs, and 300 with 20,000. The slowest
  took 17 s. 5,000 steady benchmarks over https took 4 s.
