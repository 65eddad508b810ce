import big { Nat }
import random
import ./helpers { draw_decimals, in_unit, pairs_of }

fn chance(pairs: [Pair]) -> F64 { F64(p_value(pairs)) / F64(certain) }

// Few values, so that ties and equal timings are common.
type SmallTiming = Int where 1 <= it <= 6
type SmallSample = List<(SmallTiming, SmallTiming)> where it.size <= 10

fn whole(digits: Int, zeros: Size = 0) -> Nat {
  Nat.from_u64(u64(digits)).mul(Nat.from_u64(10).pow(zeros))
}

// Ranks by counting, in exact fractions, and then tries every way to swap the pairs' timings.
fn p_value_by_enumeration(sample: [(Nat, Nat)], margin: Percent = 0) -> Int {
  changed = sample
    .map(((a, b)) => (a.mul(whole(10_000 + margin.units)), b.mul(whole(10_000))))
    .filter(((baseline, candidate)) => baseline != candidate)
  fractions = changed.map(((a, b)) => if a.compare(b) > 0 { (a, b) } else { (b, a) })
  doubled_ranks = fractions.map(((top, bottom)) => {
    orders = fractions.map(other => other.0.mul(bottom).compare(top.mul(other.1)))
    2 * orders.count(order => order < 0) + orders.count(order => order == 0) + 1
  })

  var observed = 0, as_extreme = 0
  for i, pair in changed {
    if pair.1.compare(pair.0) > 0 { observed += doubled_ranks[i] }
  }

  for slower in 0..1 << changed.size {
    var sum = 0
    for i, rank in doubled_ranks { sum += rank * ((slower >> i) & 1) }
    if sum >= observed { as_extreme += 1 }
  }

  as_extreme * (certain >> changed.size)
}

test "the p-value matches a count of every possible outcome" (sample: SmallSample) {
  pairs = sample.map(((a, b)) => Pair { baseline: F64(a), candidate: F64(b) })
  expect p_value(pairs) == p_value_by_enumeration(sample.map(((a, b)) => (whole(a), whole(b))))
}

// Most of these margins are ratios of small timings, so pairs fall on them, and tie across them.
test "so does the p-value against a margin, whatever the timings' unit" (sample: SmallSample) {
  for percent in [0, 2, 20, 25, 50, 100, 200, 1000] {
    margin = Percent.units(100 * percent)
    expected = p_value_by_enumeration(sample.map(((a, b)) => (whole(a), whole(b))), margin)
    for (scale, exponent) in [(1, 0), (1, -1), (1017, -9), (123_456_789_012_347, 0), (7, 300)] {
      pairs = sample.map(((a, b)) => Pair {
        baseline: F64.from_decimal(a * scale, exponent),
        candidate: F64.from_decimal(b * scale, exponent),
      })

      expect p_value(pairs, margin) == expected
    }
  }
}

test "the p-value is that of the timings as they're written, however close the ratios" (seed: u32) {
  var rng = random.new(seed)
  for _ in 0..20 {
    margin = Percent.units([0, 0, 1, 200, 2500, 100_000][rng.below(6)])
    sample = draw_decimals(edit rng, 8)
    written = sample.map(((a, b)) => (whole(a.digits, a.zeros), whole(b.digits, b.zeros)))
    expect p_value(in_unit(sample, rng.below(500) - 300), margin)
      == p_value_by_enumeration(written, margin)
  }
}

test "a pair that's exactly at the margin isn't ranked, and one just past it is" (
  digits: u32,
  exponent: i8,
  margin: Percent,
) {
  baseline = Int(digits) + 1
  (nudge, expected) = each((-1, certain / 8 * 5), (0, certain / 2), (1, certain / 8 * 3))
  pair = Pair {
    baseline: F64.from_decimal(baseline, exponent),
    candidate: F64.from_decimal(baseline * (10_000 + margin.units) + nudge, Int(exponent) - 4),
  }

  faster = Pair { baseline: 2.0, candidate: 1.0 }
  slower = Pair { baseline: 1.0, candidate: 1000.0 }
  expect p_value([pair, faster, slower], margin) == expected
}

test "any timings can be ranked against any margin" (pair: Pair, margin: Percent) {
  if pair.candidate <= pair.baseline { expect p_value([pair], margin) == certain }
  if pair.candidate / pair.baseline > 12.0 { expect p_value([pair], margin) == certain / 2 }
}

test "the margin applies to a ratio however far it is from 1" {
  pairs = [Pair { baseline: 1.0, candidate: 3e60 }, Pair { baseline: 1e60, candidate: 1.0 }]
  expect p_value(pairs, 50) == certain / 2 and p_value(pairs, 100) == certain / 4 * 3

  smallest = F64.from_bits(1)
  expect p_value([Pair { baseline: F64.max_value(), candidate: smallest }], 1000) == certain
}

// Pair k of `count` has rank k, and only those in `faster` are faster.
fn ranked_pairs(count: Int, faster: fn(Int) -> Bool) -> List<Pair> {
  List.filled_by(count, i => {
    longer = F64(1001 + i)
    if faster(i + 1) {
      Pair { baseline: longer, candidate: 1000.0 }
    } else {
      Pair { baseline: 1000.0, candidate: longer }
    }
  })
}

test "it agrees with the published critical value for 20 pairs, which is 60 at 0.05" {
  expect chance(ranked_pairs(20, rank => rank is 3 | 18 | 19 | 20)).is_near(0.0487, 0.0001)
  expect chance(ranked_pairs(20, rank => rank is 4 | 18 | 19 | 20)).is_near(0.0527, 0.0001)
}

test "no pairs, equal timings and a faster candidate are no evidence of a regression" {
  expect p_value([]) == certain
  expect p_value(pairs_of(List.filled(30, 1000))) == certain
  expect p_value(pairs_of(List.filled(each(30, 200, 201, 5000), 900))) == certain
}

test "can_reach knows the smallest p-value for each number of pairs" {
  for count in 0..=210 {
    smallest = p_value(ranked_pairs(count, _ => false))
    expect can_reach(count, smallest) and not can_reach(count, smallest - 1)
  }
}

// These were worked out separately, with big integers for the exact tails.
test "both tails match reference values at 201 pairs, where the approximation takes over" {
  (pairs, exact, approximate) = each(
    (ranked_pairs(201, rank => rank <= 125), 2.847237178e-3, 2.932378063e-3),
    (ranked_pairs(201, rank => rank <= 120), 2.117051310e-4, 2.325645045e-4),
    (ranked_pairs(201, rank => rank <= 110), 3.161249072e-7, 4.818917459e-7),
    (tied_pairs(130, 71), 1.906462260e-5, 2.147543316e-5),
    (tied_pairs(125, 76), 3.361241078e-4, 3.550378575e-4),
    (tied_pairs(115, 86), 2.400073303e-2, 2.413590543e-2),
  )
  expect (Ranks.of(pairs).exact_tail() / exact).is_near(1.0, 1e-8)
  expect (chance(pairs) / approximate).is_near(1.0, 1e-8)
}

fn tied_pairs(slower_count: Size, faster_count: Size) -> List<Pair> {
  pairs_of(List.filled(slower_count, 2000) + List.filled(faster_count, 500))
}

test "timings at the ends of their range can be ranked" {
  pair = Pair { baseline: F64.smallest_normal(), candidate: F64.max_value() }
  expect p_value([pair, pair]) == certain / 4
}

// ## The upper bound's rank

// These were worked out separately, with big integers up to 200 pairs.
test "the bound's rank matches reference values" {
  expect [0, 4, 5, 10, 30, 90, 200].map(count => bound_rank(count))
    == [0, 0, 1, 11, 152, 1639, 8702]
  expect List.filled_by(201, count => bound_rank(count)).sum() == 567_875
  expect [201, 1000, 20_000].map(count => bound_rank(count)) == [8792, 235_223, 98_661_932]
}

test "the bound's rank is the first sum whose p-value is above 5%" {
  for count in 5..=300 {
    all = List.filled_by(count, i => i + 1)
    [below, at] = [bound_rank(count) - 1, bound_rank(count)].map(faster_sum => {
      ranks = Ranks { all, faster_sum }
      if count <= 200 { ranks.exact_tail() } else { ranks.normal_tail() }
    }) else panic("there are two")

    expect below <= 0.05 < at
  }
}
