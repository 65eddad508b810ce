# regressions

Tells you which of thousands of benchmarks got slower between two builds, without a flood of false
alarms. It fetches paired timings from a results server within your quota, gives each benchmark a
one-sided Wilcoxon signed-rank test, and applies the Benjamini-Hochberg procedure to the whole suite.
A benchmark whose p-value is near the cutoff gets extra samples and a second test. So does one that was
flagged, and loses its flag when other retests lower the cutoff. You can also say how big a slowdown
matters, and accept one that you meant.

## Try it
This builds the tool, and runs it against a demo server with made-up timings.

    stet build
    python3 test/results_server.py 8080 &
    sleep 1
    RESULTS_URL=http://127.0.0.1:8080 tmp/main v1 v2 --fdr 0.05 --quota 100 --window 1s

It prints:

    Regressions: 4
      benchmark        change   p-value  pairs
      suite/case_100  +15.63%  9.31e-10     30
      suite/case_0    +15.39%  9.31e-10     30
      suite/case_1     +1.99%  2.70e-07     90
      suite/case_101   +1.71%  2.75e-07     90

    Undecided: 1
      benchmark       change  p-value  pairs
      suite/case_199  +0.54%        -      4  too few samples

    Passing: 195 of 200
    Cutoff: p <= 1.00e-03
    Requests spent: 204

`change` is the effect size, by the Hodges-Lehmann estimate. Take each pair's ratio of candidate to
baseline, and the geometric mean of every two of those ratios. `change` is the median of the ratios and
the means together. If a fetch fails, its benchmark never passes, and is listed with the reason.

Pairs with equal timings count as samples, but a benchmark with at least `--min-samples` slower pairs and
no faster one never passes. A coarse timer can still hide a regression: one faster pair, or too few slower
ones among the equal ones, can be enough to pass. Many equal pairs also pull `change` toward 0, so a
regression with 25 pairs that are 50% slower and 65 equal ones shows +0.00%.

## Saying how big a slowdown matters
This ignores anything under 2%, and passes nothing that could be 10% slower:

    RESULTS_URL=http://127.0.0.1:8080 tmp/main v1 v2 --fdr 0.05 --quota 100 --window 1s \
      --min-change 2 --rule-out 10

Against the demo server, only the two large regressions are left, and the report ends with:

    Passing: 197 of 200
    Cutoff: p <= 5.00e-04
    Min change: 2.00%
    Rule out: 10.00%
    Requests spent: 203

`--min-change` is a margin that a slowdown must exceed. Each pair's ratio is divided by 1 + PERCENT/100
before it's ranked, so the p-values and the flags are about slowdowns beyond the margin. `change` still
compares the candidate with the baseline itself. The rule on equal timings becomes: a benchmark never passes
if at least `--min-samples` pairs are above the margin, and no pair is below it except equal ones.

`--rule-out` makes a pass mean that a slowdown of that size is ruled out. Each benchmark gets an upper
bound on its `change`, rounded to two decimals, and is cleared if that's below PERCENT. One that isn't
cleared gets its retest. If it ends uncleared, and would otherwise have passed, it's undecided, with a
reason such as "could be +11.80%". Fewer than 5 pairs have no bound, and are "too few samples".

With `--rule-out`, a benchmark that's flagged in any round gets its retest too, however far it is from the
cutoff. That costs a request for each flag, and keeps false alarms within the rate. Here's how many of
10,000 runs flagged anything at `--fdr 0.05`, on 20 unchanged benchmarks with 5% lognormal noise. Each
share is good to about 0.4 points either way, and `slow/false_alarms.py` measures them.

| Options | Runs with a false alarm |
|-|-|
| The defaults | 2.2% |
| `--rule-out 5` | 2.0% |
| `--rule-out 1` | 4.9% |
| `--rule-out 1 --near 1` | 4.9% |

They have limits:
- A margin alone lets more real regressions pass, even ones above the margin, since it takes more evidence
  to flag them. So use `--rule-out` with it.
- The bound is a 95% one for each benchmark, and isn't corrected for the retest or the suite's size. So of
  many benchmarks that really are PERCENT slower, some can still pass.
- A `--rule-out` close to the noise costs many retests, and leaves many undecided.
- The bound is on `change`, and not on the mean or the slowest pair. So many equal timings pull it toward 0
  too, and a slowdown in only a few of the pairs can be cleared.

## Accepting a slowdown that you meant
`--accept` names a benchmark whose change you still want to see, but which shouldn't hold up the build:

    RESULTS_URL=http://127.0.0.1:8080 tmp/main v1 v2 --fdr 0.05 --quota 100 --window 1s \
      --accept suite/case_0 --accept suite/case_100

Against the demo server, the report ends with:

    Accepted: 2
      benchmark        change  p-value  pairs
      suite/case_0    +15.39%        -     30
      suite/case_100  +15.63%        -     30

    Passing: 196 of 200
    Cutoff: p <= 2.50e-04
    Requests spent: 202

An accepted benchmark gets its first fetch and no retest, even with `--rule-out`. It counts toward the size
of the suite with a p-value of 1, so it's never flagged. Those under `Accepted` aren't counted as passing,
and have no say in the exit code. If the server doesn't list a name, standard error says so.

It has limits:
- **It accepts a slowdown of any size,** including one that comes later and that you didn't mean. So take
  the name out once the baseline has moved.
- An accepted benchmark with too few samples is still undecided, so the exit code isn't 0. That's if its
  fetch failed, or it has fewer pairs than `--min-samples`, or too few to reach the cutoff.
- An accepted benchmark no longer raises the cutoff, so a borderline regression elsewhere can lose its flag.
  Above, `suite/case_101` now passes.

## Options
The operands are the baseline build and the candidate. `RESULTS_URL` is the server's address. If
`RESULTS_TOKEN` is set, it's sent as a bearer token, which needs https or a server on this machine.

| Option | Default | Meaning |
|-|-|-|
| `--fdr RATE` | required | The false-discovery rate, above 0 and below 1 |
| `--quota N` | required | The requests that the server grants in each window |
| `--window TIME` | `60s` | The length of that window |
| `--samples N` | 30 | Pairs to fetch for every benchmark |
| `--min-samples N` | 10 | A benchmark with fewer pairs is undecided |
| `--budget N` | 60 | The most extra pairs for one benchmark |
| `--near FACTOR` | 4 | A p-value within this factor of the cutoff is near it |
| `--min-change PERCENT` | 0 | The margin that a slowdown must exceed |
| `--rule-out PERCENT` | off | The slowdown that a pass rules out. It must be above 0, and at least `--min-change` |
| `--accept NAME` | none | A benchmark that may be slower by any amount. It can be given many times |

A percentage is from 0 to 1000, with at most two decimals and no `%` sign. NAME is a benchmark's whole name,
matched exactly. If it starts with a dash, write `--accept=NAME`.

| Exit code | Meaning |
|-|-|
| 0 | Every benchmark passes, or is under `Accepted` |
| 1 | There's a regression |
| 2 | An option or a setting is wrong |
| 3 | There's no report: the suite couldn't be listed or is empty, or the output was lost |
| 4 | There's no regression, but some benchmarks are undecided |

## The server
Its API is these two routes:

    GET /benchmarks?baseline=A&candidate=B
      {"benchmarks": ["parse/json", "render/svg"]}

    GET /samples?benchmark=NAME&baseline=A&candidate=B&offset=0&limit=30
      {"pairs": [{"baseline": 101.5, "candidate": 117}]}

Timings are positive numbers, in any unit. They're taken as the decimals that they're written as, so equal
ratios tie. That's exact for up to 15 significant digits, from 1e-307 to 1e308.

A benchmark's pairs keep their order, and a reply has fewer than `limit` only if there are no more. The
server refuses a request with 429, and may add `Retry-After`.

The quota is counted per run. Runs that overlap, or that follow one another within a window, have to divide
it between them. A server that stalls can also see a request late, after the tool has given up on it, and
so count it in a later window.

A refusal pauses all requests for as long as the server asks. Standard error announces the wait, and any
later one that ends more than a second past it. Requests then go one at a time, and build up to 8 at once
again over some 350 fetches. So no benchmark is lost to refusals alone, if the server always answers the
first request after its wait when that comes alone. A server that refuses everything costs a pause for each
attempt, which is about 200 pauses before the tool stops trying.

A fetch gets 5 attempts. Once 40 fetches in a row have failed, each further one gets a single attempt, for
as long as the latest failure was a 500. So a group of broken benchmarks doesn't hide the ones after it. A
refusal is still waited out and retried, and an answer brings retries back. But at that point a failure of
any other kind, such as a 502 or a timeout, ends the fetching, and the benchmarks that are left are
undecided. So a large group that fails in another way still hides the later ones.

A 401 isn't retried, but it counts as such a failure, so an expired token ends the fetching too. When the
tool stops trying, one line on standard error says so, and gives the latest failure.

## What's proved, and what's tested
Proved, for all inputs:
- **The procedure.** Given p-values and a rate, the flagged ones are exactly those ranked at or below the
  largest rank that meets its threshold, and raising the rate never removes a flag. That's only about
  given p-values: a whole run at a higher rate can still lose a flag, because it retests other benchmarks.
  The cutoff is the threshold for the number that are flagged, and is never above the rate.
- **What's judged.** Each name in the server's list is judged once, and no other is. A benchmark's pairs
  all came from fetches of its own name. Its p-value and any upper bound are from all of the pairs that it
  has, except that the p-value is 1 if it's accepted or below `--min-samples`.
- **Regressions.** A benchmark with fewer than `--min-samples` pairs is undecided. Any other is a regression
  exactly when the procedure flags it.
- **Passing.** A benchmark passes exactly when all of these hold:
  - It isn't accepted, and none of its fetches failed.
  - Its p-value is above the cutoff, and isn't near it.
  - It has at least `--min-samples` pairs, and enough that it could have reached the cutoff. Pairs that are
    exactly at the margin (equal ones, by default) count here, though they're no evidence either way.
  - If `--min-samples` or more of its pairs are above the margin, some pair with unequal timings is below it.
  - With `--rule-out`, it's cleared: its upper bound is below that percentage.
- **The exit code.** Apart from `--help`, it's never 0 if a fetch failed, or if a benchmark is flagged or is
  below `--min-samples`. With `--rule-out`, it's never 0 unless every benchmark is cleared or accepted.
- **Accepting.** The accepted benchmarks are just those that `--accept` names. Each is judged accepted, or
  undecided if it has too few samples, so it's never a regression. No extra pairs are asked for it. Its
  timings change neither which others a round retests, nor their verdicts.
- **Retests.** A benchmark is only retested if, in some round, it was near the cutoff, the cutoff had dropped
  past it, or, with `--rule-out`, it was flagged or wasn't cleared. If it ends the run in one of those
  states, its retest was tried, unless it's accepted, the budget is 0, or its first fetch failed or was short.
  With those exceptions, `--rule-out` reports no regression until its retest has been tried. A retest that
  fails, or isn't sent because the server kept failing, counts as tried.
- **The budget.** No fetch asks for more extra pairs than the budget. No benchmark ends up with more either,
  since every reply's size is checked as it comes.
- **The quota.** A request starts only if it fits in `--quota`, along with the run's requests that are under
  way or that ended within the last `--window`. That's by the tool's own clock. Every request counts,
  unless nothing was sent.

The proofs rely on the claims of Stet's libraries. They stop at the HTTP library, and at the reply as it
was parsed. They don't say that any fetch reaches the server or succeeds.

Only tested:
- That the server itself sees no more than the quota, against one that refuses, delays and hangs up. Also
  that the quota gets used, and that at most 8 requests are under way.
- The arithmetic that the proved rules start from: p-values, effect sizes, upper bounds, which side of a
  margin above 0 a pair is on, and that n pairs can't give a p-value below 1 in 2^n. The bound's 95% is
  tried on simulated noise.
- That timings are ranked as the decimals that they're written as, and that multiplying them all by a power
  of ten changes nothing in the report.
- That false discoveries stay under the rate when there are retests, in simulated suites with independent
  noise. A retest isn't corrected for looking twice, so the procedure's guarantee doesn't cover it. With
  `--rule-out`, the rate is measured above, and a test checks that nothing is flagged that one test of all
  the pairs wouldn't flag.
- The options' defaults, and that the statistics get the values that the user gave.
- The requests' addresses, the reading of replies, and that no pair which was fetched is left out.
- Retries, including of replies that break off, pauses, giving up on a server that stays down or on an
  expired token and saying so, going on past a broken group, and the count of requests.
- That no benchmark is lost to refusals, against servers that limit the rate, that limit the requests in
  hand, and that refuse at random. `slow/throttles.py` tries the first two kinds in real time.
- The warnings about accepted names that the server doesn't list.
- The report's text, and the exit code in other cases. Whole runs are compared with a plain model on
  generated suites and options, and a script compares a real run of 5,000 benchmarks with an exact one. Both
  are done with and without `--min-change`, `--rule-out` and `--accept`.
