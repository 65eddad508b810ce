import ./helpers { pairs, plan }
import ./suite { Verdict }

// Which of a benchmark's fetches failed.
type Trouble = no_trouble | first_fetch | retest

fn Trouble.benchmark(self, name: Str) -> Benchmark {
  reason = "no luck with {name}"
  if self is :first_fetch { return Benchmark.new(name, :failed(reason), plan) }

  var benchmark = Benchmark.new(name, :pairs(pairs(14, 6)), plan)
  if self is :retest { benchmark.retest(:failed(reason)) }
  benchmark
}

test "each failed fetch is reported once, beside its benchmark, whatever the verdict" (
  cases: List<(Trouble, Verdict)>,
) {
  benchmarks = List.filled_by(cases.size, i => cases[i].0.benchmark("<{i}>"))

  // `judge` leaves a benchmark with no pairs undecided, and passes none that had a failure.
  verdicts = cases.map(case => match case {
    (:first_fetch, _) | (:retest, :passing) => Verdict.undecided(:too_few_samples)
    (_, verdict) => verdict
  })

  lines = text(benchmarks, Judgment { cutoff: plan.rate, verdicts }, 0).lines()
  for i, (trouble, _) in cases {
    mentions = lines.count(line => {
      line.starts_with("  <{i}> ") and line.ends_with("a fetch failed: no luck with <{i}>")
    })

    expect mentions == Int(trouble is not :no_trouble)
  }
}
