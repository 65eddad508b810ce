// The Benjamini-Hochberg procedure, which controls the false-discovery rate (FDR) of many tests.
//
// It works in whole numbers, so that rounding never decides whether a p-value meets a threshold.

// A probability, as a count of units of 1e-18.
pub type Probability = Int where 0 <= it <= certain
pub const certain = 1_000_000_000_000_000_000

// A false-discovery rate. At 1, every benchmark would be flagged whatever its samples said.
pub type Rate = Probability where 0 < it < certain

// Returns the cutoff: the procedure flags a p-value if, and only if, it's at or below this. It's
// the threshold of the largest rank that meets its own, or the first threshold if no rank does.
pub fn cutoff(p_values: [Probability], rate: Rate) -> Probability {
  require not p_values.is_empty()
  claim every p in p_values { (p <= result) == is_flagged(p, p_values, rate) }

  // Nothing is flagged that wouldn't be significant as a single test, and nothing is missed that
  // Bonferroni's stricter correction would flag.
  claim rate / p_values.size <= result <= rate

  // It's the threshold for the number of p-values that are flagged.
  claim result == rate * max(rank_of(result, p_values), 1) / p_values.size

  ascending = p_values.sorted()
  flag_count = largest_rank_met(ascending, rate)
  limit = threshold(max(flag_count, 1), ascending.size, rate)
  prove every p in p_values { (p <= limit) == is_flagged(p, p_values, rate) } by {
    cutoff_is_exact(p, p_values, ascending, rate, flag_count, limit)
  }

  prove rank_of(limit, p_values) == flag_count by {
    rank_splits(limit, ascending)
    prove rank_of(limit, p_values) == rank_of(limit, ascending)
  }

  limit
}

// Returns 0 if no rank meets its threshold.
fn largest_rank_met(ascending: [Probability], rate: Rate) -> Size {
  claim is_largest_rank_met(result, ascending, rate)

  for at in reverse 0..ascending.size {
    if ascending[at] <= threshold(at + 1, ascending.size, rate) { return at + 1 }
  }

  0
}

// Rounding down loses nothing, since the p-value that it's compared with is a whole number too.
fn threshold(rank: Size, count: Size, rate: Rate) -> Probability {
  require 1 <= rank <= count
  claim result * count <= rate * rank < (result + 1) * count

  rate.mul_div(rank, count, :floor) else never
}

// ## The procedure in the spec's words

// Tied p-values share the highest of their ranks, so the order of a tie can't matter.
pub spec fn rank_of(p: Int, p_values: [Probability]) -> Int { p_values.count(other => other <= p) }

// Whether p <= rate * rank / count.
pub spec fn meets_threshold(p: Int, p_values: [Probability], rate: Int) -> Bool {
  p * p_values.size <= rate * rank_of(p, p_values)
}

// Being at or below the largest rank that meets its threshold is being at or below any such rank.
pub spec fn is_flagged(p: Int, p_values: [Probability], rate: Int) -> Bool {
  any other in p_values { p <= other and meets_threshold(other, p_values, rate) }
}

pub proof fn raising_the_rate_keeps_every_flag(p_values: [Probability], low: Rate, high: Rate) {
  require not p_values.is_empty(), low <= high
  claim every p in p_values {
    if p <= cutoff(p_values, low) { p <= cutoff(p_values, high) }
  }
}

// ## Why sorting finds those p-values

spec fn is_largest_rank_met(rank: Int, ascending: [Probability], rate: Int) -> Bool {
  0 <= rank <= ascending.size
    and (rank == 0 or ascending[rank - 1] * ascending.size <= rate * rank)
    and every i in rank..ascending.size { ascending[i] * ascending.size > rate * (i + 1) }
}

// The first `rank_of(p)` sorted p-values are the ones at or below p.
proof fn rank_splits(p: Int, ascending: [Probability]) {
  require ascending.is_sorted()
  claim every i, other in ascending { (other <= p) == (i < rank_of(p, ascending)) }

  if ascending.size > 0 { rank_splits(p, ascending[..ascending.size - 1]) }
}

proof fn cutoff_is_exact(
  p: Probability,
  p_values: [Probability],
  ascending: [Probability],
  rate: Rate,
  rank: Int,
  limit: Int,
) {
  require p_values.has(p), ascending.is_sorted(), is_permutation(ascending, p_values)
  require ascending.size == p_values.size, is_largest_rank_met(rank, ascending, rate)
  require limit * p_values.size <= rate * max(rank, 1) < (limit + 1) * p_values.size
  claim (p <= limit) == is_flagged(p, p_values, rate)

  prove every other in p_values {
    rank_of(other, p_values) >= 1 and ascending[rank_of(other, p_values) - 1] == other
  } by {
    rank_splits(other, ascending)
    prove rank_of(other, p_values) == rank_of(other, ascending)
  }

  if p <= limit {
    spec last = ascending[rank - 1]
    rank_splits(last, ascending)

    // The p-value at the largest rank is the one that gets p flagged.
    prove p <= last and p_values.has(last) and meets_threshold(last, p_values, rate)
  }
}
