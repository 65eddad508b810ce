// What's known about each benchmark, which ones should get extra samples, and the verdicts. It uses
// no ports.
import ./effect
import ./fdr { Probability, Rate, certain }
import ./ratio { Percent }
import ./signed_rank
import ./timings { Pair }

pub type Count = Int where it >= 1

pub data Plan {
  rate: Rate,
  samples: Count,               // how many pairs to fetch at first
  min_samples: Count,           // with fewer pairs, a benchmark is undecided
  budget: Size,                 // the most extra pairs for one benchmark
  near: Count,                  // a p-value within this factor of the cutoff is near it
  margin: Percent = 0,          // a slowdown has to exceed this
  rule_out: Percent? = none,    // a benchmark only passes if its upper bound is below this
  accepted: Set<Text> = Set(),  // the benchmarks that may be slower by any amount
}

// The pairs that came, or why none did.
pub type Fetched = pairs(List<Pair>) | failed(Text)

// Only a Suite makes or changes one, by its own plan.
pub type Benchmark {
  pub readonly name: Text,
  pub readonly is_accepted: Bool,
  pub readonly pairs: List<Pair>,
  pub readonly p_value: Probability,
  pub readonly bound: F64?,  // in percent, and only worked out if there's something to rule out
  pub readonly problem: Text?,  // why the latest fetch failed
  pub readonly first_count: Size,  // how many of the pairs came from the first fetch
  pub readonly can_retest: Bool,
}
  claim @first_count <= @pairs.size and (not @can_retest or @first_count == @pairs.size)

  // An accepted one gets no retest, so it has no pairs at all if a fetch failed.
  claim if @is_accepted { not @can_retest and (@problem is none or @pairs.is_empty()) }

// The benchmarks of a run, and the one plan that they're all tested and judged by.
pub type Suite { pub readonly plan: Plan, pub readonly benchmarks: List<Benchmark> }
  // The accepted benchmarks are just those that the plan names.
  claim every benchmark in @benchmarks {
    benchmark.is_accepted == @plan.accepted.has(benchmark.name)
  }

  // No benchmark gets more extra samples than its budget.
  claim every benchmark in @benchmarks {
    benchmark.pairs.size - benchmark.first_count <= @plan.budget
  }

  claim every benchmark in @benchmarks {
    if benchmark.can_retest { qualifies_for_retest(benchmark, @plan) }
  }

  // A p-value is never stale, and is from all of the benchmark's own pairs.
  claim every benchmark in @benchmarks {
    benchmark.p_value
      == if benchmark.is_accepted or benchmark.pairs.size < @plan.min_samples {
        certain
      } else {
        signed_rank.p_value(benchmark.pairs, @plan.margin)
      }
  }

  // So is a bound.
  claim every benchmark in @benchmarks {
    identical(
      benchmark.bound,
      if @plan.rule_out is none { none } else { effect.upper_bound(benchmark.pairs) },
    )
  }

// ## Testing what was fetched

// `firsts` has the first fetch for each name.
pub fn Suite.new(plan: Plan, names: [Text], take firsts: List<Fetched>) -> Suite {
  require firsts.size == names.size
  claim identical(result.plan, plan) and result.benchmarks.size == names.size
  claim every i, benchmark in result.benchmarks {
    benchmark.name == names[i] and is_first_test(benchmark, firsts[i], plan)
  }

  var benchmarks = List<Benchmark>()
  for i, first in take firsts { benchmarks.push(Benchmark.new(names[i], first, plan)) }
  Suite { plan, benchmarks }
}

fn Benchmark.new(take name: Text, take first: Fetched, plan: Plan) -> Benchmark {
  (pairs, problem): (List<Pair>, Text?) = match take first {
    :pairs(fetched) => (fetched, none)
    :failed(reason) => ([], reason)
  }

  is_accepted = plan.accepted.has(name)
  p_value = if is_accepted { certain } else { p_value_of(pairs, plan) }
  bound = bound_of(pairs, plan)

  // A short reply means that the server has no more.
  can_retest = not is_accepted and pairs.size >= plan.samples and plan.budget > 0
  Benchmark {
    name,
    is_accepted,
    first_count: pairs.size,
    pairs,
    p_value,
    bound,
    problem,
    can_retest,
  }
}

// An untested benchmark still counts toward the size of the suite, but can't be flagged.
fn p_value_of(pairs: [Pair], plan: Plan) -> Probability {
  if pairs.size < plan.min_samples { certain } else { signed_rank.p_value(pairs, plan.margin) }
}

fn bound_of(pairs: [Pair], plan: Plan) -> F64? {
  if plan.rule_out is none { none } else { effect.upper_bound(pairs) }
}

// `extras` has a fetch for each position in `due`, which comes from `to_retest`.
pub fn Suite.retest(edit self, due: [Int], take extras: List<Fetched>) {
  require extras.size == due.size
  claim identical(@plan, old @plan) and @benchmarks.size == old @benchmarks.size
  claim every at, i in due { is_retest(@benchmarks[i], (old @benchmarks)[i], extras[at]) }
  claim every i, benchmark in @benchmarks {
    due.has(i) or identical(benchmark, (old @benchmarks)[i])
  }

  for at, extra in take extras {
    invariant every done in 0..at {
      is_retest(@benchmarks[due[done]], (old @benchmarks)[due[done]], (old extras)[done])
    }

    invariant every i, benchmark in @benchmarks {
      due[..at].has(i) or identical(benchmark, (old @benchmarks)[i])
    }

    @benchmarks[due[at]].retest(extra, @plan)
  }
}

// Tests the first and the extra pairs together. The whole budget is spent at once, since requests
// are scarce, and since each further test would be another chance for noise to get flagged.
fn Benchmark.retest(edit self, take extra: Fetched, plan: Plan) {
  require @can_retest
  require extra is not :pairs(_) or (extra is :pairs(fetched) and fetched.size <= plan.budget)

  @can_retest = false
  match take extra {
    :pairs(pairs) => {
      @pairs.append(pairs)
      @p_value = p_value_of(@pairs, plan)
      @bound = bound_of(@pairs, plan)
    }
    :failed(reason) => @problem = reason
  }
}

// ## Choosing what to retest

pub fn Suite.cutoff(self) -> Probability {
  require not @benchmarks.is_empty()

  fdr.cutoff(p_values(@benchmarks), @plan.rate)
}

pub fn p_values(benchmarks: [Benchmark]) -> List<Probability> {
  claim result.size == benchmarks.size
  claim every i, benchmark in benchmarks { result[i] == benchmark.p_value }

  benchmarks.map(benchmark => benchmark.p_value)
}

// With a high cutoff, a factor alone would take in benchmarks that don't even lean toward slower.
pub fn is_near(p_value: Probability, cutoff: Probability, factor: Count) -> Bool {
  claim result
    == (cutoff <= p_value * factor and p_value <= cutoff * factor and 2 * p_value < certain)

  cutoff <= i128(p_value) * factor and p_value <= i128(cutoff) * factor and p_value < certain / 2
}

// If there's nothing to rule out, every benchmark is cleared.
pub fn is_cleared(bound: F64?, rule_out: Percent?) -> Bool {
  claim result == match rule_out {
    none => true
    some(limit) => bound is some(percent) and percent < F64(limit.units) / 100.0
  }

  limit = rule_out else return true

  // Each is the float nearest to a number of hundredths, so they compare as those numbers do.
  bound is some(percent) and percent < F64(limit.units) / 100.0
}

// Returns the positions of the benchmarks that should get extra samples now: those that are near
// the cutoff, those that have lost a flag, and with `rule_out`, those that are flagged or aren't
// cleared. Retesting the uncleared gives noise a second chance at a flag, so a flag has to face a
// second test too, or there would be more false alarms than the rate allows.
//
// `highest_cutoff` is the highest of the earlier rounds, or 0 in the first. A p-value only changes
// at its retest, so one that hasn't had it was flagged exactly if it's at or below that.
pub fn Suite.to_retest(self, highest_cutoff: Probability) -> List<Int> {
  require not @benchmarks.is_empty()
  claim result == range_list(0, @benchmarks.size).filter(i => {
    @benchmarks[i].can_retest
      and (is_near(
        @benchmarks[i].p_value,
        fdr.cutoff(p_values(@benchmarks), @plan.rate),
        @plan.near,
      )
        or fdr.cutoff(p_values(@benchmarks), @plan.rate) < @benchmarks[i].p_value <= highest_cutoff
        or (@plan.rule_out is not none
          and @benchmarks[i].p_value <= fdr.cutoff(p_values(@benchmarks), @plan.rate))
        or not is_cleared(@benchmarks[i].bound, @plan.rule_out))
  })

  cutoff = @cutoff()
  var positions = List<Int>()
  for i, benchmark in @benchmarks {
    has_lost_flag = cutoff < benchmark.p_value <= highest_cutoff
    is_in_doubt = @plan.rule_out is not none
      and (benchmark.p_value <= cutoff or not is_cleared(benchmark.bound, @plan.rule_out))
    if benchmark.can_retest
        and (is_near(benchmark.p_value, cutoff, @plan.near) or has_lost_flag or is_in_doubt) {
      positions.push(i)
    }
  }

  positions
}

// ## Verdicts

pub type Verdict = regression | undecided(Doubt) | accepted | passing
pub type Doubt = too_few_samples | near_cutoff | could_be(percent: F64)

fn Benchmark.verdict(self, cutoff: Probability, plan: Plan) -> Verdict {
  if @pairs.size < plan.min_samples { return :undecided(:too_few_samples) }
  if @p_value <= cutoff { return :regression }

  // In a large suite the cutoff is so low that a small sample misses it however slow it is.
  if not signed_rank.can_reach(@pairs.size, cutoff) { return :undecided(:too_few_samples) }

  // This comes after those checks, since accepting a slowdown doesn't excuse too few samples.
  if @is_accepted { return :accepted }
  if is_near(@p_value, cutoff, plan.near) { return :undecided(:near_cutoff) }

  // The pairs that didn't come might have shown a regression.
  if @problem is not none { return :undecided(:too_few_samples) }

  // Equal timings may come from a coarse timer, so they can't pad a slower sample into a pass.
  if @pairs.count(pair => pair.side(plan.margin) is :above) >= plan.min_samples
      and not @pairs.any(
        pair => pair.candidate != pair.baseline and pair.side(plan.margin) is :below
      ) {
    return :undecided(:too_few_samples)
  }

  if is_cleared(@bound, plan.rule_out) { return :passing }
  :undecided(if @bound is some(percent) { :could_be(percent) } else { :too_few_samples })
}

// There's a verdict for each benchmark, in the same order.
pub data Judgment { cutoff: Probability, verdicts: List<Verdict> }

pub fn Suite.judge(self) -> Judgment {
  require not @benchmarks.is_empty()
  claim result.verdicts.size == @benchmarks.size
  claim result.cutoff == fdr.cutoff(p_values(@benchmarks), @plan.rate)

  claim every i, benchmark in @benchmarks {
    if benchmark.pairs.size < @plan.min_samples {
      result.verdicts[i] == :undecided(:too_few_samples)
    } else {
      (result.verdicts[i] is :regression)
        == fdr.is_flagged(benchmark.p_value, p_values(@benchmarks), @plan.rate)
    }
  }

  // No benchmark passes just because it had too few pairs to fail.
  claim every i, benchmark in @benchmarks {
    if result.verdicts[i] is :passing {
      benchmark.pairs.size >= @plan.min_samples
        and signed_rank.can_reach(benchmark.pairs.size, result.cutoff)
    }
  }

  // Nor does one pass, or count as accepted, if a fetch of its pairs failed.
  claim every i, benchmark in @benchmarks {
    if benchmark.problem is not none { result.verdicts[i] is :regression | :undecided(_) }
  }

  // Nor does one that has enough pairs above the margin to be judged, and only equal ones below it.
  claim every i, benchmark in @benchmarks {
    if only_slows(benchmark.pairs, @plan) { result.verdicts[i] is not :passing }
  }

  // Nor does one that could be slower by as much as the user wants ruled out.
  claim every i, benchmark in @benchmarks {
    if result.verdicts[i] is :passing and @plan.rule_out is some(limit) {
      rules_out(benchmark.pairs, limit)
    }
  }

  // An accepted one is reported as that, unless it has too few pairs. No other is.
  claim every i, benchmark in @benchmarks {
    if not benchmark.is_accepted {
      result.verdicts[i] is not :accepted
    } else if benchmark.pairs.size >= @plan.min_samples
        and signed_rank.can_reach(benchmark.pairs.size, result.cutoff) {
      result.verdicts[i] is :accepted
    } else {
      result.verdicts[i] == :undecided(:too_few_samples)
    }
  }

  // Any other with enough pairs passes exactly when it's cleared, above the cutoff and not near it.
  claim every i, benchmark in @benchmarks {
    if not benchmark.is_accepted
        and benchmark.pairs.size >= @plan.min_samples
        and signed_rank.can_reach(benchmark.pairs.size, result.cutoff)
        and benchmark.problem is none
        and not only_slows(benchmark.pairs, @plan) {
      (result.verdicts[i] is :passing)
        == (benchmark.p_value > result.cutoff
          and not is_near(benchmark.p_value, result.cutoff, @plan.near)
          and is_cleared(benchmark.bound, @plan.rule_out))
    }
  }

  cutoff = @cutoff()
  Judgment { cutoff, verdicts: @benchmarks.map(benchmark => benchmark.verdict(cutoff, @plan)) }
}

// Whatever pairs the accepted benchmarks have, the same others are retested, and get the same
// verdicts.
pub proof fn accepted_timings_affect_no_other(
  these: Suite,
  those: Suite,
  highest_cutoff: Probability,
) {
  require identical(these.plan, those.plan)
  require not these.benchmarks.is_empty(), these.benchmarks.size == those.benchmarks.size
  require every i, benchmark in these.benchmarks {
    identical(benchmark, those.benchmarks[i])
      or (benchmark.is_accepted and those.benchmarks[i].is_accepted)
  }

  claim every i in 0..these.benchmarks.size {
    these.to_retest(highest_cutoff).has(i) == those.to_retest(highest_cutoff).has(i)
  }

  claim every i, benchmark in these.benchmarks {
    if these.judge() returns one and those.judge() returns other {
      benchmark.is_accepted or identical(one.verdicts[i], other.verdicts[i])
    }
  }

  prove p_values(these.benchmarks) == p_values(those.benchmarks)
}

// ## Terms for the claims

pub spec fn qualifies_for_retest(benchmark: Benchmark, plan: Plan) -> Bool {
  not benchmark.is_accepted and benchmark.first_count >= plan.samples and plan.budget > 0
}

pub spec fn is_first_test(benchmark: Benchmark, first: Fetched, plan: Plan) -> Bool {
  benchmark.first_count == benchmark.pairs.size
    and benchmark.can_retest == qualifies_for_retest(benchmark, plan)
    and match first {
      :pairs(fetched) => identical(benchmark.pairs, fetched) and benchmark.problem is none
      :failed(reason) => benchmark.pairs.is_empty() and benchmark.problem == reason
    }
}

pub spec fn is_retest(after: Benchmark, before: Benchmark, extra: Fetched) -> Bool {
  not after.can_retest
    and after.name == before.name
    and after.first_count == before.first_count
    and match extra {
      :pairs(fetched) =>
        identical(after.pairs, before.pairs + fetched) and after.problem == before.problem
      :failed(reason) => identical(after.pairs, before.pairs) and after.problem == reason
    }
}

spec fn only_slows(pairs: [Pair], plan: Plan) -> Bool {
  pairs.count(pair => pair.side(plan.margin) is :above) >= plan.min_samples
    and every pair in pairs {
      if pair.side(plan.margin) is :below { pair.candidate == pair.baseline }
    }
}

pub spec fn rules_out(pairs: [Pair], limit: Percent) -> Bool {
  effect.upper_bound(pairs) is some(bound) and bound < F64(limit.units) / 100.0
}
