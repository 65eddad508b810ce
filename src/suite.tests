import random
import ./helpers { equal_pairs, pairs, plan, suite_of }

// The verdict on one benchmark, in a suite whose others show no change.
fn verdict_among(others: Size, sample: List<Pair>, tried: Plan = plan) -> Verdict {
  suite_of([sample] + List.filled(others, pairs(10, 10)), tried).judge().verdicts[0]
}

test "the same samples are a regression in a small suite, and noise in a large one" {
  sample = pairs(16, 4)  // p = 0.0059
  expect verdict_among(7, sample) == :regression
  expect verdict_among(8, sample) == :undecided(:near_cutoff)
  expect verdict_among(32, sample) == :undecided(:near_cutoff)
  expect verdict_among(33, sample) == :passing
}

test "a benchmark below the minimum is undecided, whichever way it leans" {
  (slower, faster) = each((0, 0), (9, 0), (0, 9))
  expect verdict_among(0, pairs(slower, faster)) == :undecided(:too_few_samples)
  expect verdict_among(0, pairs(10, 0)) == :regression
  expect verdict_among(0, pairs(0, 10)) == :passing
}

test "a benchmark that couldn't be fetched is undecided" {
  firsts = [Fetched.failed("down")] + List.filled(3, Fetched.pairs(pairs(10, 10)))
  tested = Suite.new(plan, ["a", "b", "c", "d"], firsts)
  expect tested.judge().verdicts[0] == :undecided(:too_few_samples)
}

test "in a large suite, a sample that's too small to be flagged doesn't pass" {
  expect verdict_among(4999, pairs(10, 0)) == :undecided(:too_few_samples)
  expect verdict_among(4999, pairs(0, 16)) == :undecided(:too_few_samples)
  expect verdict_among(4999, pairs(0, 17)) == :passing
  expect verdict_among(4999, pairs(17, 0)) == :regression
}

const accepting_first = Plan { ..plan, accepted: Set.of(["0"]) }

test "in a large suite, a sample that's too small to be flagged is undecided though it's accepted" {
  expect verdict_among(4999, pairs(16, 0), accepting_first) == :undecided(:too_few_samples)
  expect verdict_among(4999, pairs(17, 0), accepting_first) == :accepted
}

test "a slowdown that a coarse timer leaves undecided can be accepted" {
  expect verdict_among(204, pairs(10, 0) + equal_pairs(10), accepting_first) == :accepted
}

test "a sample that's only slower or equal can still be flagged, or be near the cutoff" {
  sample = pairs(10, 0) + equal_pairs(10)  // p = 0.00098
  expect verdict_among(50, sample) == :regression
  expect verdict_among(51, sample) == :undecided(:near_cutoff)
  expect verdict_among(203, sample) == :undecided(:near_cutoff)
  expect verdict_among(204, sample) == :undecided(:too_few_samples)
}

test "untested benchmarks count toward the size of the suite, and don't raise the cutoff" {
  samples = [pairs(10, 10)] + List.filled(9, pairs(9, 0))
  expect suite_of(samples).judge().cutoff == plan.rate / 10
}

test "at a high rate, a benchmark that doesn't lean slower still passes" {
  expect suite_of([pairs(10, 10)], Plan { ..plan, rate: certain / 2 }).judge().verdicts
    == [:passing]
}

test "if the extra samples can't be fetched, the first test stands and isn't tried again" {
  var tested = suite_of([pairs(14, 6)])  // p = 0.058
  expect tested.to_retest(0) == [0]

  tested.retest([0], [:failed("down")])
  expect tested.benchmarks[0].problem == "down" and tested.to_retest(0).is_empty()
  expect tested.judge().verdicts == [:undecided(:near_cutoff)]
}

test "for every percentage, a slowdown of just that size isn't cleared, and one just below it is" {
  for hundredths in 1..=100_000 {
    pair = Pair { baseline: 10_000.0, candidate: F64(10_000 + hundredths - 1) }
    bound = effect.upper_bound(List.filled(5, pair))
    expect is_cleared(bound, Percent.units(hundredths))
    expect not is_cleared(bound, Percent.units(hundredths - 1))
  }
}

// ## False discoveries, with retesting

fn noisy_pairs(edit rng: random.Rng, count: Size, slowdown: F64) -> List<Pair> {
  List.filled_by(count, _ => {
    Pair {
      baseline: (0.03 * rng.normal()).exp(),
      candidate: (0.03 * rng.normal() + slowdown).exp(),
    }
  })
}

// Goes through the rounds of retests. `extra_pairs` gets a benchmark's position.
fn final_verdicts(take tested: Suite, extra_pairs: fn(Int) -> List<Pair>) -> List<Verdict> {
  var highest_cutoff: Probability = 0
  loop {
    due = tested.to_retest(highest_cutoff)
    if due.is_empty() { return tested.judge().verdicts }
    highest_cutoff = max(highest_cutoff, tested.cutoff())
    tested.retest(due, due.map(i => Fetched.pairs(extra_pairs(i))))
  }
}

// Runs a suite of 50 benchmarks, of which the first `slower` really are 3% slower. Returns how many
// of those are flagged, and the share of the flags that are false.
fn trial(edit rng: random.Rng, slower: Size, budget: Size) -> (Int, F64) {
  tried = Plan { ..plan, budget }
  slowdowns = List.filled_by(50, i => if i < slower { 0.03 } else { 0.0 })
  firsts =
    suite_of(slowdowns.map(slowdown => noisy_pairs(edit rng, tried.samples, slowdown)), tried)
  verdicts = final_verdicts(firsts, i => noisy_pairs(edit rng, budget, slowdowns[i]))
  found = verdicts[..slower].count(verdict => verdict is :regression)
  false_flags = verdicts[slower..].count(verdict => verdict is :regression)
  (found, if false_flags == 0 { 0.0 } else { F64(false_flags) / F64(found + false_flags) })
}

test "retesting keeps false discoveries under the rate" {
  set_time_limit(120s)
  slower = each(0, 10)
  var rng = random.new(1), total = 0.0
  for _ in 0..1000 { total += trial(edit rng, slower, 40).1 }
  expect total / 1000.0 <= 0.05
}

test "retesting finds more of the real regressions" {
  var rng = random.new(2), without = 0, with_extra = 0
  for _ in 0..100 {
    without += trial(edit rng, 10, 0).0
    with_extra += trial(edit rng, 10, 40).0
  }

  expect with_extra > without + 100
}

// The procedure's guarantee is for one test of each benchmark, so this keeps a run within the rate.
test "with --rule-out, nothing is flagged that one test of all the pairs wouldn't flag" (
  seed: u32,
) {
  var rng = random.new(seed)
  for _ in 0..20 {
    tried = Plan {
      ..plan,
      rate: certain / [2, 5, 20][rng.below(3)],
      budget: 1 + rng.below(20),
      near: 1 + rng.below(4),
      rule_out: Percent.units([1, 100, 200, 10_000][rng.below(4)]),
    }

    stored = List.filled_by(1 + rng.below(10), _ => {
      noisy_pairs(edit rng, tried.samples + tried.budget, [0.0, 0.0, 0.01][rng.below(3)])
    })

    firsts = suite_of(stored.map(all => copy all[..tried.samples]), tried)
    verdicts = final_verdicts(firsts, i => copy stored[i][tried.samples..])
    at_once = suite_of(stored, tried).judge().verdicts
    for i, verdict in verdicts {
      if verdict is :regression { expect at_once[i] is :regression }
    }
  }
}
