import random
import ./helpers { draw_decimals, in_unit, pairs, plan, suite_of }
import ./model
import ./ratio { Percent }
import ./suite { Fetched, Plan, Verdict }
import ./timings { Pair }

// Which of a benchmark's fetches failed.
type Trouble = no_trouble | first_fetch | retest

// Its plan accepts a name, so that the report prints every section.
fn suite_with(troubles: [Trouble]) -> Suite {
  names = List.filled_by(troubles.size, i => "<{i}>")
  failures = names.map(name => Fetched.failed("no luck with {name}"))
  firsts = List.filled_by(troubles.size, i => {
    if troubles[i] is :first_fetch { failures[i] } else { Fetched.pairs(pairs(14, 6)) }
  })

  var troubled = Suite.new(Plan { ..plan, accepted: Set.of(["other"]) }, names, firsts)
  for i, trouble in troubles {
    if trouble is :retest { troubled.retest([i], [failures[i]]) }
  }

  troubled
}

test "each failed fetch is reported once, beside its benchmark, whatever the verdict" (
  cases: List<(Trouble, Verdict)>,
) {
  troubled = suite_with(cases.map(case => case.0))

  // `judge` leaves a benchmark with no pairs undecided, and passes none that had a failure.
  verdicts = cases.map(case => match case {
    (:first_fetch, _) | (:retest, :passing) => Verdict.undecided(:too_few_samples)
    (_, verdict) => verdict
  })

  lines = text(troubled, Judgment { cutoff: plan.rate, verdicts }, 0).lines()
  for i, (trouble, _) in cases {
    mentions = lines.count(line => {
      line.starts_with("  <{i}> ") and line.ends_with("a fetch failed: no luck with <{i}>")
    })

    expect mentions == Int(trouble is not :no_trouble)
  }
}

// Few values, so that ties and equal timings are common.
type SmallTiming = Int where 1 <= it <= 9
type Sample = List<(SmallTiming, SmallTiming)> where not it.is_empty()

test "every row shows the model's change, and the regressions come largest first" (
  cases: List<(Sample, Bool)>,
) {
  samples = cases.map(case => case.0.map(((a, b)) => Pair { baseline: F64(a), candidate: F64(b) }))
  verdicts = cases.map(((_, is_flagged)) => {
    if is_flagged { Verdict.regression } else { :undecided(:near_cutoff) }
  })

  var row_count = 0, previous = F64.infinity()
  for line in text(suite_of(samples), Judgment { cutoff: plan.rate, verdicts }, 0).lines() {
    [name, shown, ..] = line.words().list() else continue
    (sample, is_flagged) = cases[name.to_int() else continue]
    percent = 100.0 * (model.effect_size(sample.map(((a, b)) => F64(b) / F64(a))) - 1.0)
    expect shown.trim_suffix("%").to_float() is some(number) and number.is_near(percent, 0.005001)
    row_count += 1
    if is_flagged {
      expect percent <= previous + 1e-9
      previous = percent
    }
  }

  expect row_count == cases.size
}

fn report_on(samples: [List<Pair>], options: Plan) -> Text {
  tested = suite_of(samples, options)
  text(tested, tested.judge(), 0)
}

test "multiplying every timing by a power of ten changes nothing in the report" (seed: u32) {
  var rng = random.new(seed)
  samples = List.filled_by(12, _ => draw_decimals(edit rng, 1 + rng.below(12)))
  margin = Percent.units([0, 0, 1, 200][rng.below(4)])
  rule_out: Percent? = if rng.below(2) == 0 { none } else { max(margin, 0.01) }
  options = Plan { ..plan, rate: certain / 10 * 9, min_samples: 5, margin, rule_out }

  expected = report_on(samples.map(sample => in_unit(sample, 0)), options)
  for exponent in [-307, -9, -3, -1, 1, 6, 253, rng.below(500) - 300] {
    expect report_on(samples.map(sample => in_unit(sample, exponent)), options) == expected
  }
}
