// What's known about each benchmark, which ones should get extra samples, and the verdicts. It uses
// no ports.
import ./fdr { Probability, Rate, certain }
import ./signed_rank { Pair }

pub type Count = Size where it >= 1

pub data Plan {
  rate: Rate,
  samples: Count,      // how many pairs to fetch at first
  min_samples: Count,  // with fewer pairs, a benchmark is undecided
  budget: Size,        // the most extra pairs for one benchmark
  near: Count,         // a p-value within this factor of the cutoff is near it
}

// The pairs that came, or why none did.
pub type Fetched = pairs(List<Pair>) | failed(Text)

pub type Benchmark {
  pub readonly name: Text,
  pub readonly pairs: List<Pair>,
  pub readonly p_value: Probability,
  pub readonly problem: Text?,  // why the latest fetch failed
}

pub fn Benchmark.new(take name: Text, take first: Fetched, plan: Plan) -> Benchmark {
  match take first {
    :pairs(pairs) => {
      // An untested benchmark still counts toward the size of the suite, but can't be flagged.
      p_value = if pairs.size < plan.min_samples { certain } else { signed_rank.p_value(pairs) }
      Benchmark { name, pairs, p_value, problem: none }
    }
    :failed(problem) => Benchmark { name, pairs: [], p_value: certain, problem }
  }
}

pub fn p_values(benchmarks: [Benchmark]) -> List<Probability> {
  benchmarks.map(benchmark => benchmark.p_value)
}

// With a high cutoff, a factor alone would take in benchmarks that don't even lean toward slower.
pub fn is_near(p_value: Probability, cutoff: Probability, factor: Count) -> Bool {
  claim result
    == (cutoff <= p_value * factor and p_value <= cutoff * factor and 2 * p_value < certain)

  cutoff <= i128(p_value) * factor and p_value <= i128(cutoff) * factor and p_value < certain / 2
}

pub type Verdict = regression | undecided(Doubt) | passing
pub type Doubt = too_few_samples | near_cutoff

fn Benchmark.verdict(self, cutoff: Probability, plan: Plan) -> Verdict {
  if @pairs.size < plan.min_samples { return :undecided(:too_few_samples) }
  if @p_value <= cutoff { return :regression }

  // In a large suite the cutoff is so low that a small sample misses it however slow it is.
  if not signed_rank.can_reach(@pairs.size, cutoff) { return :undecided(:too_few_samples) }
  if is_near(@p_value, cutoff, plan.near) { :undecided(:near_cutoff) } else { :passing }
}

// There's a verdict for each benchmark, in the same order.
pub data Judgment { cutoff: Probability, verdicts: List<Verdict> }

pub fn judge(benchmarks: [Benchmark], plan: Plan) -> Judgment {
  require not benchmarks.is_empty()
  claim result.verdicts.size == benchmarks.size

  claim every i, benchmark in benchmarks {
    if benchmark.pairs.size < plan.min_samples {
      result.verdicts[i] == :undecided(:too_few_samples)
    } else {
      (result.verdicts[i] is :regression)
        == fdr.is_flagged(benchmark.p_value, p_values(benchmarks), plan.rate)
    }
  }

  // No benchmark passes just because it had too few pairs to fail.
  claim every i, benchmark in benchmarks {
    if result.verdicts[i] is :passing {
      benchmark.pairs.size >= plan.min_samples
        and signed_rank.can_reach(benchmark.pairs.size, result.cutoff)
    }
  }

  cutoff = fdr.cutoff(p_values(benchmarks), plan.rate)
  Judgment { cutoff, verdicts: benchmarks.map(benchmark => benchmark.verdict(cutoff, plan)) }
}
