// Wilcoxon's signed-rank test, one-sided: is the candidate slower than the baseline?
//
// Pairs are ranked by their ratio and not their difference, so a pair that was measured on a slow
// machine counts for no more than the others. The test's distribution also gives the rank that
// effect.stet takes its upper bound from.
import ./fdr { Probability, certain }
import ./ratio { Percent }
import ./timings { Pair }

// The exact distribution takes time in proportion to the cube of the number of pairs. Above this
// many, the normal approximation is used.
const max_exact_pairs = 200

// Returns the chance of pairs that look at least this much slower, if the candidate is slower by
// just the margin. It's rounded up, so it's never 0.
pub fn p_value(pairs: [Pair], margin: Percent = 0) -> Probability {
  ranks = Ranks.of(pairs, margin)
  chance = if ranks.all.size <= max_exact_pairs { ranks.exact_tail() } else { ranks.normal_tail() }
  units = (chance * F64(certain)).ceil().to_int_clamped(1, certain)
  Probability(units)
}

// Whether this many pairs could give a p-value at or below `cutoff`. The smallest is 1 / 2^count,
// for when every pair is slower.
pub fn can_reach(count: Size, cutoff: Probability) -> Bool {
  // 2^60 is above `certain`, so more pairs than 60 make no difference.
  claim result == (cutoff * (1 << min(count, 60)) >= certain)

  if count >= 60 { cutoff >= 1 } else { certain.ceil_div(1 << count) <= cutoff }
}

// The largest k such that the signed-rank sum of this many untied pairs is below k with a chance of
// at most 5%.
pub fn bound_rank(count: Size) -> Int {
  if count <= max_exact_pairs { return exact_bound_ranks[count] }

  // As in `normal_tail`, the 0.5 is the correction for continuity.
  n = F64(count)
  mean = n * (n + 1.0) / 4.0
  variance = mean * (2.0 * n + 1.0) / 6.0
  k = (mean + 0.5 - normal_95th_percentile * variance.sqrt()).floor()
  k.to_int() else panic("that many pairs don't fit in memory")
}

const normal_95th_percentile = 1.6448536269514722
const exact_bound_ranks: List<Int> = list_exact_bound_ranks()

fn list_exact_bound_ranks() -> List<Int> {
  var ranks: List<Int> = [0], ways: List<F64> = [1.0]
  for count in 1..=max_exact_pairs {
    ways.grow_by(count, 0.0)
    for sum in reverse count..ways.size { ways[sum] += ways[sum - count] }

    allowed = 0.05 * F64(2.0).powi(count)
    var k = 0, ways_below = 0.0
    while ways_below + ways[k] <= allowed {
      ways_below += ways[k]
      k += 1
    }

    ranks.push(k)
  }

  ranks
}

// `all` has the rank of each pair that isn't at the margin, in ascending order, and `faster_sum` is
// the total for those that are below it. They're scaled to be the smallest whole numbers.
type Ranks { all: List<Int>, faster_sum: Int }

fn Ranks.of(pairs: [Pair], margin: Percent = 0) -> Ranks {
  ratios = pairs.map(pair => pair.ratio(margin))
  changed = ratios.filter(ratio => ratio.side is not :at).sorted_by(ratio => ratio.spread)
  var all = List<Int>(), faster_sum = 0, divisor = 0
  for tied in changed.chunks_by(ratio => ratio.spread) {
    // Tied pairs share their mean rank, which is doubled here to keep it whole.
    rank = 2 * all.size + tied.size + 1
    all.grow_by(tied.size, rank)
    faster_sum += rank * tied.count(ratio => ratio.side is :below)
    divisor = divisor.gcd(rank)
  }

  if all.is_empty() { return Ranks { all, faster_sum } }
  Ranks { all: all.map(rank => rank / divisor), faster_sum: faster_sum / divisor }
}

// Returns the chance of a sum of at most `faster_sum`, if a fair coin includes each rank.
fn Ranks.exact_tail(self) -> F64 {
  var ways = List.filled(@faster_sum + 1, 0.0), largest_sum = 0
  ways[0] = 1.0
  for rank in @all {
    largest_sum = min(largest_sum + rank, @faster_sum)
    for sum in reverse rank..largest_sum + 1 { ways[sum] += ways[sum - rank] }
  }

  ways.sum() * F64(0.5).powi(@all.size)
}

fn Ranks.normal_tail(self) -> F64 {
  mean = @all.sum(rank => F64(rank)) / 2.0
  variance = @all.sum(rank => F64(rank) * F64(rank)) / 4.0

  // The sums go up in steps of 1, so the 0.5 is the usual correction for continuity.
  z = (mean - F64(@faster_sum) - 0.5) / variance.sqrt()
  (z / F64(2.0).sqrt()).erfc() / 2.0
}
