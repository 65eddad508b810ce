# Reviews

## 2027-01-07, at 0f126a5
One bug was found. A pair is (baseline, candidate). A steady benchmark has 90 pairs, (100, 101) and
(101, 100) by turns. The rate is 0.05, the quota is ample, and other options have their defaults.

### Bug: the timings' unit can turn a regression into a pass
- **Input:** one benchmark, with 22 pairs of (0.2, 0.3) and then 8 of (0.9, 0.6).
- **Right answer:** a regression, with +50.00%, p = 8.06e-03 and exit code 1. Every pair is 1.5 times slower
  or faster, so all 30 ranks tie, and p is the chance of at most 8 heads in 30. NOTES.md says that p-values
  are exact up to 200 pairs, and the program gives just that answer for the same timings as (2, 3) and (9, 6).
- **What it did:** `Regressions: 0`, `Passing: 1 of 1` and exit code 0, with no retest and no warning.

22 pairs of (0.1, 0.11) and 8 of (1.1, 1) pass too, and are a regression as (100, 110) and (1100, 1000).
It's rare in noisy timings: dividing whole-number timings by 10 changed one verdict among 5,000 simulated
benchmarks, from undecided to a regression.

### For the owner to decide
These follow the rules as they're written, but could hurt a user. Each was seen in the built program.

1. **With `--rule-out`, false discoveries can exceed `--fdr`.** A retest isn't corrected for looking twice,
   as you decided, but `--rule-out` has since made retests far more common. Each run here had 20 benchmarks
   that hadn't changed, with 5% lognormal noise on each timing, so at most 5% of runs should flag anything.
   Of 5,000 runs, 2.4% did with the defaults, 6.1% with `--rule-out 1`, and 9.5% with `--near 1` as well.
   The project's test of the rate doesn't use `--rule-out`.
2. **Accepting slowdowns can let another one through.** 20 benchmarks have 90 pairs of (100, 110), and 79
   are steady. `x` has 22 pairs of (100, 101), 8 of (101, 100) and 60 of (100, 101). It's retested and
   flagged, at p = 7.00e-17. With the 20 accepted, it passes without a retest, and the exit code is 0.
3. **A large slowdown can pass, and then isn't shown at all.** Each of these exits 0 beside 999 steady ones:
   - Nine pairs of (100, 150) and one of (200, 100), nine times over. It gets no retest. `--rule-out 10`
     catches it.
   - Six pairs of (100, 1000) and 24 steady ones, three times over. It passes even with `--rule-out 5`,
     though its mean time has nearly tripled.
   - With a coarse timer, 11 pairs of (1, 2), one of (2, 1) and 18 of (1, 1), three times over.
4. **A broken group that gets a 502 hides the rest of the suite.** With the first 60 of 200 benchmarks
   broken, 153 weren't tried, including a regression, and the exit code was 4. With a 500, it was found.
5. **An accepted benchmark with 5 pairs still gives exit code 4.** That's the open question in NOTES.md.
   And one that's 1,000 times slower is accepted with exit code 0, as the ticket asks.

### What else was tried, and held
- 600 random suites with whole-number timings, against a separate model in exact fractions. They mixed every
  statistical option with ties, short samples and failed fetches. Verdicts, p-values, changes, the number
  of requests and exit codes all agreed.
- Odd names of benchmarks and builds, also with `--accept`. Options at their limits, and malformed replies.
  Timings from 5e-324 to 1e300.
- Quotas from 1 to 50 against a server with random delays, several forms of `Retry-After`, and two runs
  sharing one quota. A server that's down for 20 s, a reply that trickles, and signals during a run.
- 60,000 benchmarks, 5,000 with 200 or 1,000 pairs, and 300 with 20,000. None took over 10 s of CPU time.
