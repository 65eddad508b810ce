// How much slower the candidate is: the effect size, and an upper bound on it.
import ./signed_rank
import ./timings { Pair }

// The Hodges-Lehmann estimate of candidate / baseline, so 1.1 means 10% slower. It's the median of
// the pairs' `Means`.
pub fn estimate(pairs: [Pair]) -> F64 {
  require not pairs.is_empty()

  means = Means.of(pairs)
  (means.at_rank((means.count() + 1) / 2) + means.at_rank(means.count() / 2 + 1)) / 2.0
}

// A one-sided 95% upper bound on the effect size, as a percentage that's rounded to two decimals in
// the same way as the report's change. Fewer than 5 pairs have none.
pub fn upper_bound(pairs: [Pair]) -> F64? {
  from_top = signed_rank.bound_rank(pairs.size)
  if from_top == 0 { return none }

  means = Means.of(pairs)
  ratio = means.at_rank(means.count() + 1 - from_top)
  percent = (ratio - 1.0) * 100.0
  if not percent.is_finite() { return percent }

  percent.to_fixed(2).to_float() else panic("that's a number")
}

// The geometric means of every two ratios, and of each ratio with itself. It keeps just the ratios'
// logarithms, in ascending order.
type Means { logs: List<F64> }

fn Means.of(pairs: [Pair]) -> Means {
  Means { logs: pairs.map(pair => pair.ratio().ln()).sorted() }
}

fn Means.count(self) -> Int { @logs.size * (@logs.size + 1) / 2 }

fn Means.at_rank(self, rank: Int) -> F64 { (sum_at_rank(@logs, rank) / 2.0).exp() }

// Among the sums of every two values, returns the one at this rank, where the smallest has rank 1.
// There are too many sums to list, so it bisects the floats, which takes at most 64 steps.
fn sum_at_rank(ascending: [F64], rank: Int) -> F64 {
  var low = (2.0 * ascending[0]).ordered_bits()
  var high = (2.0 * ascending[ascending.size - 1]).ordered_bits()
  while low < high {
    middle = low + (high - low) / 2
    if count_sums_up_to(ascending, F64.from_ordered_bits(middle)) >= rank {
      high = middle
    } else {
      low = middle + 1
    }
  }

  F64.from_ordered_bits(low)
}

// A value's sum with itself counts too.
fn count_sums_up_to(ascending: [F64], limit: F64) -> Int {
  var count = 0, start = 0, end = ascending.size
  while start < end {
    if ascending[start] + ascending[end - 1] <= limit {
      count += end - start
      start += 1
    } else {
      end -= 1
    }
  }

  count
}
