import random
import ./helpers { equal_pairs, pairs, plan }

fn sampled(slower: Size, faster: Size) -> Benchmark {
  Benchmark.new("b", :pairs(pairs(slower, faster)), plan)
}

// The verdict on one benchmark, in a suite whose others show no change.
fn verdict_among(others: Size, benchmark: Benchmark) -> Verdict {
  judge([benchmark] + List.filled(others, sampled(10, 10)), plan).verdicts[0]
}

test "the same samples are a regression in a small suite, and noise in a large one" {
  benchmark = sampled(16, 4)  // p = 0.0059
  expect verdict_among(7, benchmark) == :regression
  expect verdict_among(8, benchmark) == :undecided(:near_cutoff)
  expect verdict_among(32, benchmark) == :undecided(:near_cutoff)
  expect verdict_among(33, benchmark) == :passing
}

test "a benchmark below the minimum is undecided, whichever way it leans" {
  (slower, faster) = each((0, 0), (9, 0), (0, 9))
  expect verdict_among(0, sampled(slower, faster)) == :undecided(:too_few_samples)
  expect verdict_among(0, sampled(10, 0)) == :regression
  expect verdict_among(0, sampled(0, 10)) == :passing
}

test "a benchmark that couldn't be fetched is undecided" {
  expect verdict_among(3, Benchmark.new("b", :failed("down"), plan)) == :undecided(:too_few_samples)
}

test "in a large suite, a sample that's too small to be flagged doesn't pass" {
  expect verdict_among(4999, sampled(10, 0)) == :undecided(:too_few_samples)
  expect verdict_among(4999, sampled(0, 16)) == :undecided(:too_few_samples)
  expect verdict_among(4999, sampled(0, 17)) == :passing
  expect verdict_among(4999, sampled(17, 0)) == :regression
}

fn accepted(take timings: List<Pair>) -> Benchmark {
  Benchmark.new("b", :pairs(timings), Plan { ..plan, accepted: Set.of(["b"]) })
}

test "in a large suite, a sample that's too small to be flagged is undecided though it's accepted" {
  expect verdict_among(4999, accepted(pairs(16, 0))) == :undecided(:too_few_samples)
  expect verdict_among(4999, accepted(pairs(17, 0))) == :accepted
}

test "a slowdown that a coarse timer leaves undecided can be accepted" {
  expect verdict_among(204, accepted(pairs(10, 0) + equal_pairs(10))) == :accepted
}

test "a sample that's only slower or equal can still be flagged, or be near the cutoff" {
  benchmark = Benchmark.new("b", :pairs(pairs(10, 0) + equal_pairs(10)), plan)  // p = 0.00098
  expect verdict_among(50, benchmark) == :regression
  expect verdict_among(51, benchmark) == :undecided(:near_cutoff)
  expect verdict_among(203, benchmark) == :undecided(:near_cutoff)
  expect verdict_among(204, benchmark) == :undecided(:too_few_samples)
}

test "untested benchmarks count toward the size of the suite, and don't raise the cutoff" {
  benchmarks = [sampled(10, 10)] + List.filled(9, sampled(9, 0))
  expect judge(benchmarks, plan).cutoff == plan.rate / 10
}

test "at a high rate, a benchmark that doesn't lean slower still passes" {
  expect judge([sampled(10, 10)], Plan { ..plan, rate: certain / 2 }).verdicts == [:passing]
}

test "if the extra samples can't be fetched, the first test stands and isn't tried again" {
  var benchmark = sampled(14, 6)  // p = 0.058
  expect to_retest([benchmark], plan, 0) == [0]

  benchmark.retest(:failed("down"))
  expect benchmark.problem == "down" and to_retest([benchmark], plan, 0).is_empty()
  expect verdict_among(0, benchmark) == :undecided(:near_cutoff)
}

test "for every percentage, a slowdown of just that size isn't cleared, and one just below it is" {
  for hundredths in 1..=100_000 {
    pair = Pair { baseline: 10_000.0, candidate: F64(10_000 + hundredths - 1) }
    bound = effect.upper_bound(List.filled(5, pair))
    expect is_cleared(bound, Percent.units(hundredths))
    expect not is_cleared(bound, Percent.units(hundredths - 1))
  }
}

// ## False discoveries, with retesting

fn noisy_pairs(edit rng: random.Rng, count: Size, slowdown: F64) -> List<Pair> {
  List.filled_by(count, _ => {
    Pair {
      baseline: (0.03 * rng.normal()).exp(),
      candidate: (0.03 * rng.normal() + slowdown).exp(),
    }
  })
}

// Goes through the rounds of retests. `extra_pairs` gets a benchmark's position.
fn final_verdicts(
  take benchmarks: List<Benchmark>,
  tried: Plan,
  extra_pairs: fn(Int) -> List<Pair>,
) -> List<Verdict> {
  var highest_cutoff: Probability = 0
  loop {
    due = to_retest(benchmarks, tried, highest_cutoff)
    if due.is_empty() { return judge(benchmarks, tried).verdicts }
    highest_cutoff = max(highest_cutoff, fdr.cutoff(p_values(benchmarks), tried.rate))
    for i in due { benchmarks[i].retest(:pairs(extra_pairs(i))) }
  }
}

// Runs a suite of 50 benchmarks, of which the first `slower` really are 3% slower. Returns how many
// of those are flagged, and the share of the flags that are false.
fn trial(edit rng: random.Rng, slower: Size, budget: Size) -> (Int, F64) {
  tried = Plan { ..plan, budget }
  slowdowns = List.filled_by(50, i => if i < slower { 0.03 } else { 0.0 })
  benchmarks = slowdowns.map(slowdown => {
    Benchmark.new("b", :pairs(noisy_pairs(edit rng, tried.samples, slowdown)), tried)
  })

  verdicts = final_verdicts(benchmarks, tried, i => noisy_pairs(edit rng, budget, slowdowns[i]))
  found = verdicts[..slower].count(verdict => verdict is :regression)
  false_flags = verdicts[slower..].count(verdict => verdict is :regression)
  (found, if false_flags == 0 { 0.0 } else { F64(false_flags) / F64(found + false_flags) })
}

test "retesting keeps false discoveries under the rate" {
  set_time_limit(120s)
  slower = each(0, 10)
  var rng = random.new(1), total = 0.0
  for _ in 0..1000 { total += trial(edit rng, slower, 40).1 }
  expect total / 1000.0 <= 0.05
}

test "retesting finds more of the real regressions" {
  var rng = random.new(2), without = 0, with_extra = 0
  for _ in 0..100 {
    without += trial(edit rng, 10, 0).0
    with_extra += trial(edit rng, 10, 40).0
  }

  expect with_extra > without + 100
}

// The procedure's guarantee is for one test of each benchmark, so this keeps a run within the rate.
test "with --rule-out, nothing is flagged that one test of all the pairs wouldn't flag" (
  seed: u32,
) {
  var rng = random.new(seed)
  for _ in 0..20 {
    tried = Plan {
      ..plan,
      rate: certain / [2, 5, 20][rng.below(3)],
      budget: 1 + rng.below(20),
      near: 1 + rng.below(4),
      rule_out: Percent.units([1, 100, 200, 10_000][rng.below(4)]),
    }

    stored = List.filled_by(1 + rng.below(10), _ => {
      noisy_pairs(edit rng, tried.samples + tried.budget, [0.0, 0.0, 0.01][rng.below(3)])
    })

    firsts = stored.map(all => Benchmark.new("b", :pairs(copy all[..tried.samples]), tried))
    verdicts = final_verdicts(firsts, tried, i => copy stored[i][tried.samples..])
    at_once = judge(stored.map(all => Benchmark.new("b", :pairs(all), tried)), tried).verdicts
    for i, verdict in verdicts {
      if verdict is :regression { expect at_once[i] is :regression }
    }
  }
}
