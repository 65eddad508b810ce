# regressions

This command tells you which of thousands of benchmarks got slower between two builds, without a flood of
false alarms. It fetches their timings from a results server, and keeps within that server's quota.

## Try it
These commands build the tool, start a demo server that lasts ten minutes, and compare build v1 with v2.

    stet build
    python3 test/results_server.py 8080 &
    export RESULTS_URL=http://127.0.0.1:8080
    sleep 1
    tmp/main v1 v2 --fdr 0.05 --quota 100 --window 1s

The tool prints this report.

    Regressions: 4
      benchmark        change   p-value  pairs
      suite/case_100  +15.63%  9.31e-10     30
      suite/case_0    +15.39%  9.31e-10     30
      suite/case_1     +1.99%  2.70e-07     90
      suite/case_101   +1.71%  2.75e-07     90

    Undecided: 1
      benchmark       change  p-value  pairs
      suite/case_199  +0.54%        -      4  too few samples

    Passing: 195 of 200
    Cutoff: p <= 1.00e-03
    Requests spent: 204

A pair is one timing from each build. `change` is the typical slowdown, by the Hodges-Lehmann estimate, and
the p-value is from a one-sided Wilcoxon signed-rank test. The Benjamini-Hochberg procedure then sets one
cutoff for the suite, to keep the expected share of false flags within `--fdr`. A benchmark that's near the
cutoff, or loses its flag when the cutoff moves, is retested once with extra pairs. One with too few samples
or a failed fetch never passes.

A coarse timer can hide a regression, since equal timings count as samples. One faster pair, or fewer than
`--min-samples` slower ones, can then be enough to pass. Equal pairs also pull `change` toward 0.

## Saying how big a slowdown matters
This run ignores anything under 2%, and passes nothing that could be 10% slower. The `sleep` lets the
server's quota renew after the last run.

    sleep 1
    tmp/main v1 v2 --fdr 0.05 --quota 100 --window 1s --min-change 2 --rule-out 10

Only the two large regressions are left, and the report ends like this.

    Passing: 197 of 200
    Cutoff: p <= 5.00e-04
    Min change: 2.00%
    Rule out: 10.00%
    Requests spent: 203

With `--rule-out`, a benchmark only passes if it's *cleared*, which means that an upper bound on its `change`
is below that percentage. Every benchmark that's flagged or isn't cleared is retested, for one request each.

- `--min-change` alone lets more real regressions pass, even above the margin, so use `--rule-out` with it.
- The bound is a 95% one, and isn't corrected for the retest or the suite's size. So of many benchmarks that
  really are that much slower, some can still pass.
- The bound isn't on the mean or the slowest pair. Equal timings pull it toward 0, and a slowdown in only a
  few pairs can be cleared. Fewer than 5 pairs have no bound, and can't pass.
- A `--rule-out` close to the noise costs many retests, and leaves many undecided.

## Accepting a slowdown that you meant
`--accept` names a benchmark whose change you still want to see, but which shouldn't hold up the build.

    sleep 1
    tmp/main v1 v2 --fdr 0.05 --quota 100 --window 1s --accept suite/case_0 --accept suite/case_100

The report now ends like this.

    Accepted: 2
      benchmark        change  p-value  pairs
      suite/case_0    +15.39%        -     30
      suite/case_100  +15.63%        -     30

    Passing: 196 of 200
    Cutoff: p <= 2.50e-04
    Requests spent: 202

- **It accepts a slowdown of any size,** even a later one that you didn't mean. So take the name out once
  the baseline has moved.
- An accepted benchmark with too few samples or a failed fetch is still undecided.
- An accepted benchmark no longer raises the cutoff, so a borderline regression elsewhere can lose its flag.
  Here, `suite/case_101` now passes.

## Options and exit codes
The operands are the baseline build and the candidate. `RESULTS_URL` is the server's address. If
`RESULTS_TOKEN` is set, it's sent as a bearer token, which needs https or a server on this machine.

| Option | Default | Meaning |
|-|-|-|
| `--fdr RATE` | required | The false-discovery rate, above 0 and below 1 |
| `--quota N` | required | The requests that the server grants in each window |
| `--window TIME` | `60s` | The length of that window |
| `--samples N` | 30 | Pairs to fetch for every benchmark |
| `--min-samples N` | 10 | A benchmark with fewer pairs is undecided |
| `--budget N` | 60 | The most extra pairs for one benchmark |
| `--near FACTOR` | 4 | A p-value within this factor of the cutoff is near it |
| `--min-change PERCENT` | 0 | The margin that a slowdown must exceed |
| `--rule-out PERCENT` | off | The slowdown that a pass rules out. It must be above 0, and at least `--min-change` |
| `--accept NAME` | none | A benchmark that may be slower by any amount. It can be given many times |

A percentage is from 0 to 1000, with at most two decimals and no `%` sign. NAME is a benchmark's whole name,
matched exactly. If it starts with a dash, write `--accept=NAME`.

| Exit code | Meaning |
|-|-|
| 0 | Every benchmark passes, or is under `Accepted` |
| 1 | There's a regression |
| 2 | An option or a setting is wrong |
| 3 | There's no report: the suite couldn't be listed or is empty, or the output was lost |
| 4 | There's no regression, but some benchmarks are undecided |

## The server
The server has to offer these two routes.

    GET /benchmarks?baseline=A&candidate=B
      {"benchmarks": ["parse/json", "render/svg"]}

    GET /samples?benchmark=NAME&baseline=A&candidate=B&offset=0&limit=30
      {"pairs": [{"baseline": 101.5, "candidate": 117}]}

A benchmark's pairs keep their order, and a reply has fewer than `limit` only if there are no more. Timings
are positive numbers, in any unit. They're taken as the decimals that they're written as, which is exact for
up to 15 significant digits, from 1e-307 to 1e308.

The quota is counted per run, so runs that overlap or follow one another within a window have to divide it.
A server that stalls can also see a request after the tool has given up on it, and count it in a later window.

The server refuses a request with 429, and may add `Retry-After`. The tool then pauses all requests, and goes
on one at a time for a while. A server that refuses everything costs about 200 pauses before the tool stops.

A fetch gets up to 5 attempts. After 40 fetches in a row have used those up or got a 401, the tool stops
trying, and the remaining benchmarks are undecided. It only goes on if the latest failure was a 500. So a
large group of benchmarks that fail in another way, such as a 502 or a timeout, hides the later ones.

## What's proved
These rules are proved for all inputs.
- Given p-values and a rate, the procedure flags exactly those ranked at or below the largest rank that meets
  its threshold, and raising the rate never removes a flag. A whole run at a higher rate can still lose one,
  because it retests other benchmarks.
- Each listed benchmark is judged once, on pairs that were fetched for its own name. With fewer than
  `--min-samples` pairs it's undecided. Otherwise it's a regression exactly when the procedure flags it.
- A benchmark passes unless one of these is true, and then it never does.
  - It's flagged, near the cutoff or accepted, or one of its fetches failed.
  - It has fewer than `--min-samples` pairs, or too few to reach the cutoff.
  - At least `--min-samples` of its pairs are above the margin, and none with unequal timings is below it.
  - With `--rule-out`, it isn't cleared.
- Apart from `--help`, the exit code is never 0 if a fetch failed, or if a benchmark is flagged, is below
  `--min-samples` or, with `--rule-out`, is neither cleared nor accepted.
- Just the benchmarks that `--accept` names are accepted. They're never regressions or retested, and their
  timings change neither which others a round retests nor their verdicts.
- A benchmark is only retested if, in some round, it's near the cutoff, has lost a flag or, with `--rule-out`,
  is flagged or isn't cleared. If it ends the run like that, its retest was tried, unless it's accepted, the
  budget is 0, or its first fetch failed or was short. A retest that fails, or isn't sent because the server
  kept failing, counts as tried.
- No fetch asks for more extra pairs than the budget. No benchmark ends up with more either, since every
  reply's size is checked as it comes.
- A request starts only if it fits in `--quota`, along with the run's requests that are under way or that
  ended within the last `--window`, by the tool's own clock. Every request counts, unless nothing was sent.

The proofs rely on the claims of Stet's libraries. They stop at the HTTP library and at the parsed reply, and
don't say that any fetch succeeds.

## What's only tested
- The arithmetic that the proved rules start from is only tested. That covers p-values and the smallest one
  that a sample can give, changes, bounds, decimal timings, and which side of a margin above 0 a pair is on.
- So is the exchange with the server: the addresses, reading replies and using all of their pairs, retries,
  pauses, giving up, losing nothing to refusals, and the number of requests that the server sees.
- So are the options and their defaults, the report's text, standard error, and the other exit codes. Whole
  runs are compared with plain models, on generated suites and on 5,000 benchmarks over real sockets.

The rate of false alarms is only tested too, because a retest isn't corrected for looking twice.
`slow/false_alarms.py` measured it over 10,000 runs at `--fdr 0.05`, on 20 unchanged benchmarks with
independent 5% lognormal noise. Each share is good to about 0.4 points either way.

| Options | Runs with a false alarm |
|-|-|
| The defaults | 2.2% |
| `--rule-out 5` | 2.0% |
| `--rule-out 1` | 4.9% |
| `--rule-out 1 --near 1` | 4.9% |

To check a change, run `stet prove` and `stet test --scripts`. NOTES.md has the finer rules.
