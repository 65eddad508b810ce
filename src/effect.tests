import random
import ./helpers { pairs_of }
import ./model
import ./timings { Timing }

test "an outlier doesn't move the effect size, unless it's in half of the means" {
  outlier = each(9000, 90_000)
  of_four = estimate(pairs_of([outlier, 1250, 1000, 1500]))
  expect of_four.is_near((1.875.sqrt() + 1.5) / 2.0, 1e-12)

  of_three = estimate(pairs_of([outlier, 1250, 1000]))
  expect of_three.is_near((1.25 + (F64(outlier) / 1000.0).sqrt()) / 2.0, 1e-12)
}

test "the effect size is the one that listing every mean gives" (timings: List<(u16, u16)>) {
  if timings.is_empty() { return }

  pairs = timings.map(((a, b)) => Pair { baseline: F64(a) + 1.0, candidate: F64(b) + 1.0 })
  listed = model.effect_size(pairs.map(pair => pair.candidate / pair.baseline))
  expect (estimate(pairs) / listed).is_near(1.0, 1e-12)
}

// A rounding error would show as -0.00%.
test "pairs that are as much faster as slower have an effect size of exactly 1" (
  a: Timing,
  b: Timing,
) {
  both_ways = [Pair { baseline: a, candidate: b }, Pair { baseline: b, candidate: a }]
  expect estimate(both_ways) == 1.0
}

test "ratios that are too large or too small for a float still have a geometric mean" {
  pairs = [Pair { baseline: 1e-300, candidate: 4e300 }, Pair { baseline: 1e300, candidate: 1e-300 }]
  expect estimate(pairs).is_near(2.0, 1e-9)
}

// ## The upper bound

test "the bound is the one that listing every mean gives" (timings: List<(u8, u8)>) {
  pairs = timings.first_items(20)
    .map(((a, b)) => Pair { baseline: F64(a) + 1.0, candidate: F64(b) + 1.0 })
  listed = model.upper_bound(pairs.map(pair => pair.candidate / pair.baseline))
  expect (upper_bound(pairs) is none) == (listed is none)
  if upper_bound(pairs) is some(bound) and listed is some(unrounded) {
    expect bound.is_near(unrounded, 0.005001) and bound == bound.round_to(2)
  }
}

test "the bound is rounded to the nearest hundredth of a percent" {
  (candidate, bound) =
    each((1099.94, 9.99), (1099.96, 10.0), (1100.0, 10.0), (1100.04, 10.0), (800.0, -20.0))
  expect upper_bound(List.filled(5, Pair { baseline: 1000.0, candidate })) == bound
}

test "ratios that are too large or too small for a float still have a bound" {
  expect upper_bound(List.filled(5, Pair { baseline: 1e-300, candidate: 1e300 })) == F64.infinity()
  expect upper_bound(List.filled(5, Pair { baseline: 1e300, candidate: 1e-300 })) == -100.0
}

test "the bound is below a real slowdown in about 5% of noisy samples" {
  count = each(10, 30, 250)
  var rng = random.new(3), misses = 0
  for _ in 0..2000 {
    pairs = List.filled_by(count, _ => Pair {
      baseline: 100.0,
      candidate: 114.0 * (0.3 * rng.normal()).exp(),
    })

    if upper_bound(pairs) is some(bound) and bound < 14.0 { misses += 1 }
  }

  expect 60 <= misses <= 130
}
