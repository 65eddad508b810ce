// Samples, a plan and other helpers that the tests of several modules share.
import random
import ./fdr
import ./suite { Fetched, Plan, Suite }
import ./timings { Pair }

pub const plan = Plan { rate: fdr.certain / 20, samples: 20, min_samples: 10, budget: 40, near: 4 }

// Each benchmark is named for its position.
pub fn suite_of(samples: [List<Pair>], tried: Plan = plan) -> Suite {
  names = List.filled_by(samples.size, i => "{i}")
  Suite.new(tried, names, samples.map(sample => Fetched.pairs(sample)))
}

// Pairs that are 25% slower, and then pairs that are faster by the same ratio. They all tie, so the
// p-value is that of a sign test.
pub fn pairs(slower: Size, faster: Size) -> List<Pair> {
  List.filled(slower, Pair { baseline: 100.0, candidate: 125.0 })
    + List.filled(faster, Pair { baseline: 125.0, candidate: 100.0 })
}

// Like `pairs`, but the timings are only 1% apart.
pub fn close_pairs(slower: Size, faster: Size) -> List<Pair> {
  List.filled(slower, Pair { baseline: 100.0, candidate: 101.0 })
    + List.filled(faster, Pair { baseline: 101.0, candidate: 100.0 })
}

// Close pairs that are slower and faster by turns.
pub fn steady_pairs(count: Size) -> List<Pair> {
  List.filled_by(count, i => close_pairs(1, 1)[i % 2])
}

// Pairs whose baseline is 100.
pub fn from_100(count: Size, candidate: Int) -> List<Pair> {
  List.filled(count, Pair { baseline: 100.0, candidate: F64(candidate) })
}

pub fn equal_pairs(count: Size) -> List<Pair> {
  List.filled(count, Pair { baseline: 100.0, candidate: 100.0 })
}

pub fn pairs_of(candidates: [Int]) -> List<Pair> {
  candidates.map(candidate => Pair { baseline: 1000.0, candidate: F64(candidate) })
}

// A timing as it's written: `digits`, and then that many zeros.
pub data Written { digits: Int, zeros: Size }

// The timings have up to 15 digits. Their ratios are often equal, opposite, too close for a float
// to tell apart, far from 1, or halfway between two hundredths of a percent.
pub fn draw_decimals(edit rng: random.Rng, count: Size) -> List<(Written, Written)> {
  base = [1, 799, 20_000, 1 + rng.below(333_333_333_333_330), 333_333_333_333_330][rng.below(5)]
  gap = [0, 0, 1, 16, 40][rng.below(5)]
  List.filled_by(count, _ => {
    factor = 1 + rng.below(3)
    low = base + rng.below(2)
    a = Written { digits: factor * low, zeros: gap * rng.below(2) }
    b = Written { digits: factor * (low + rng.below(3)), zeros: 0 }
    if rng.below(2) == 0 { (a, b) } else { (b, a) }
  })
}

// Multiplies every timing by 10^`exponent`, and reads it as a float.
pub fn in_unit(sample: [(Written, Written)], exponent: Int) -> List<Pair> {
  sample.map(((a, b)) => Pair {
    baseline: F64.from_decimal(a.digits, a.zeros + exponent),
    candidate: F64.from_decimal(b.digits, b.zeros + exponent),
  })
}

// The most arrivals in any window, wherever it starts.
pub fn busiest_window(arrivals: [Duration], window: Duration) -> Int {
  arrivals.map(first => arrivals.count(other => 0s <= other - first < window)).max() else 0
}
