// A slow, plain model of a whole run, written from README.md and NOTES.md. It shares no code with
// the tool. A pair has one of three ratios, so there are many ties.
import random

const one = 1_000_000_000_000_000_000

pub data Options {
  percent: Int,
  samples: Int,
  min_samples: Int,
  budget: Int,
  near: Int,
  margin: Int = 0,        // in percent
  rule_out: Int? = none,  // in hundredths of a percent
  accept: List<Text> = [],
}

// What the server has of one benchmark, and which of its fetches fail.
pub data Stored { name: Text, changes: List<Change>, trouble: Trouble }
pub type Trouble = no_trouble | missing | no_extras

pub table Change | baseline: Int | candidate: Int {
  slower         | 100           | 125
  faster         | 125           | 100
  equal          | 100           | 100
}

pub data Case { options: Options, suite: List<Stored> }

// There are at most 12 pairs, so the tool's p-values are exact, and often tie or fall on a limit.
pub fn Case.draw(edit rng: random.Rng) -> Case {
  samples = 4 + rng.below(5)
  options = Options {
    percent: [1, 5, 10, 25, 50, 75][rng.below(6)],
    samples,
    min_samples: 1 + rng.below(samples),
    budget: rng.below(5),
    near: 1 + rng.below(8),
  }

  var suite = List.filled_by(1 + rng.below(8), i => {
    slower_in_ten = [5, 8, 10][rng.below(3)]
    equal_in_ten = [0, 0, 5][rng.below(3)]
    count = if rng.below(3) == 0 { rng.below(14) } else { 14 }
    Stored {
      name: "b{i}",
      changes: List.filled_by(count, _ => {
        if rng.below(10) < equal_in_ten { return Change.equal }
        if rng.below(10) < slower_in_ten { :slower } else { :faster }
      }),
      trouble: Trouble.all.get(rng.below(10)) else :no_trouble,
    }
  })

  // Flukes that are all cleared in the same round make the cutoff jump.
  if rng.below(2) == 0 {
    slower_count = samples - 1 - rng.below(2)
    changes = List.filled_by(14, i => if i < slower_count { Change.slower } else { :faster })
    for i in 0..rng.below(21) {
      suite.push(Stored { name: "fluke{i.zero_pad(2)}", changes, trouble: :no_trouble })
    }
  }

  Case { options, suite }
}

// The slower pairs are exactly at a margin of 25, and at 12 they're nearer to it than equal ones.
pub fn Case.draw_with_sizes(edit rng: random.Rng) -> Case {
  var case = Case.draw(edit rng)
  case.options.margin = [0, 0, 2, 2, 11, 12, 25, 30][rng.below(8)]

  // A bound that's above 0 is 11.80% or 25.00%.
  rule_out = max([1, 1180, 1181, 2500, 2501][rng.below(5)], 100 * case.options.margin)
  if case.options.margin == 0 or rng.below(2) == 0 { case.options.rule_out = rule_out }
  case
}

// A name may come twice, and the last may not be in the suite.
pub fn Case.draw_with_accepted(edit rng: random.Rng) -> Case {
  var case = if rng.below(2) == 0 { Case.draw(edit rng) } else { Case.draw_with_sizes(edit rng) }
  names = case.suite.map(stored => stored.name)
  case.options.accept = List.filled_by(rng.below(names.size + 1), _ => names[rng.below(names.size)])
  case.options.accept.push("b{rng.below(9)}")
  case
}

// A row is a benchmark's name, its count of pairs and its notes. A fetch is "name offset+limit".
pub data Expected {
  regressions: List<Text> = [],
  undecided: List<Text> = [],
  accepted: List<Text> = [],
  passing: Int = 0,
  fetches: List<Text> = [],
}

// Positive if the ratio is above the margin, and negative if it's below.
fn Change.excess(self, options: Options) -> Int {
  @candidate * 100 - @baseline * (100 + options.margin)
}

// The ratio divided by the margin's, or the inverse of that if it's larger.
fn Change.distance(self, options: Options) -> F64 {
  (top, bottom) = (@candidate * 100, @baseline * (100 + options.margin))
  F64(max(top, bottom)) / F64(min(top, bottom))
}

// The chance that the ranks below the margin add up to no more than they do, if a fair coin puts
// each pair on its side.
fn p_value(changes: [Change], options: Options) -> Int {
  if changes.size < options.min_samples { return one }

  ranked = changes.filter(change => change.excess(options) != 0)
  distances = ranked.map(change => change.distance(options))
  var ways = Map.of_pairs([(0, 1)]), observed = 0
  for i, distance in distances {
    doubled_rank =
      distances.count(other => other < distance) + distances.count(other => other <= distance) + 1
    if ranked[i].excess(options) < 0 { observed += doubled_rank }
    for entry in ways.entry_list() {
      ways.get_or_insert(entry.key + doubled_rank, 0) += entry.value
    }
  }

  ways.map((sum, count) => if sum <= observed { count } else { 0 }).sum() * (one >> ranked.size)
}

fn cutoff(p_values: [Int], options: Options) -> Int {
  thresholds = List.filled_by(
    p_values.size,
    i => Int(i128(one / 100 * options.percent) * (i + 1) / p_values.size),
  )
  var result = thresholds[0]
  for i, p in p_values.sorted() {
    if p <= thresholds[i] { result = thresholds[i] }
  }

  result
}

fn is_near(p: Int, limit: Int, options: Options) -> Bool {
  p < one / 2 and max(p, limit) <= min(p, limit) * options.near
}

// Why these pairs aren't cleared, or none if they are.
fn doubt(changes: [Change], options: Options) -> Text? {
  limit = try options.rule_out
  ratios = changes.map(change => F64(change.candidate) / F64(change.baseline))
  bound = upper_bound(ratios) else return "too few samples"
  if (bound * 100.0).round() < F64(limit) { none } else { "could be +{bound.to_fixed(2)}%" }
}

data Progress {
  seen: List<Change>,
  has_failed: Bool,
  is_accepted: Bool,
  was_flagged: Bool = false,
  is_retested: Bool = false,
}

fn Progress.counted_p(self, options: Options) -> Int {
  if @is_accepted { one } else { p_value(@seen, options) }
}

pub fn Case.expected(self) -> Expected {
  var expected = Expected { fetches: @suite.map(stored => "{stored.name} 0+{@options.samples}") }
  var progress = @suite.map(stored => {
    has_failed = stored.trouble is :missing
    Progress {
      seen: stored.changes.first_items(if has_failed { 0 } else { @options.samples }),
      has_failed,
      is_accepted: @options.accept.has(stored.name),
    }
  })

  // The rounds end with one that has nothing to retest.
  var fetched_before = 0
  while expected.fetches.size > fetched_before {
    fetched_before = expected.fetches.size
    limit = cutoff(progress.map(known => known.counted_p(@options)), @options)
    for i, stored in @suite {
      edit known = progress[i]
      p = known.counted_p(@options)
      if p <= limit { known.was_flagged = true }

      is_due = is_near(p, limit, @options)
        or (known.was_flagged and (p > limit or @options.rule_out is not none))
        or (p > limit and doubt(known.seen, @options) is not none)
      may_have_more = not known.is_retested and known.seen.size == @options.samples
      if is_due and may_have_more and @options.budget > 0 and not known.is_accepted {
        expected.fetches.push("{stored.name} {@options.samples}+{@options.budget}")
        known.is_retested = true
        known.has_failed = stored.trouble is :no_extras
        if not known.has_failed {
          known.seen = stored.changes.first_items(@options.samples + @options.budget)
        }
      }
    }
  }

  limit = cutoff(progress.map(known => known.counted_p(@options)), @options)
  for i, known in progress {
    p = known.counted_p(@options)
    row = "{@suite[i].name} {known.seen.size}"
    failure = if known.has_failed { " a fetch failed" } else { "" }
    is_padded = known.seen.count(change => change.excess(@options) > 0) >= @options.min_samples
      and known.seen.all(change => change.excess(@options) >= 0 or change == :equal)
    if p <= limit {
      expected.regressions.push(row + failure)
    } else if known.seen.size < @options.min_samples or (one >> known.seen.size) > limit {
      expected.undecided.push("{row} too few samples{failure}")
    } else if known.is_accepted {
      expected.accepted.push(row)
    } else if is_near(p, limit, @options) {
      expected.undecided.push("{row} near the cutoff{failure}")
    } else if known.has_failed or is_padded {
      expected.undecided.push("{row} too few samples{failure}")
    } else if doubt(known.seen, @options) is some(reason) {
      expected.undecided.push("{row} {reason}")
    } else {
      expected.passing += 1
    }
  }

  expected
}

// The geometric mean of every two ratios, in ascending order.
fn all_means(ratios: [F64]) -> List<F64> {
  var means = List<F64>()
  for i, ratio in ratios {
    for other in ratios[i..] { means.push((ratio * other).sqrt()) }
  }

  means.sorted()
}

// The Hodges-Lehmann estimate.
pub fn effect_size(ratios: [F64]) -> F64 {
  means = all_means(ratios)
  (means[(means.size - 1) / 2] + means[means.size / 2]) / 2.0
}

// The published critical values of the signed-rank sum for 5 to 20 pairs, one-sided at 5%.
const critical_sums = [0, 2, 3, 5, 8, 10, 13, 17, 21, 25, 30, 35, 41, 47, 53, 60]

// The upper bound in percent, before it's rounded.
pub fn upper_bound(ratios: [F64]) -> F64? {
  if ratios.size < 5 { return none }

  100.0 * (all_means(ratios).reversed()[critical_sums[ratios.size - 5]] - 1.0)
}
