// The report that's printed, and the outcome of the whole run.
import printf
import unicode
import ./effect
import ./fdr { Probability, certain }
import ./suite { Benchmark, Doubt, Judgment, Suite }

// Those that are reported as accepted have no say in it.
pub table Outcome | exit_code: u8 {
  all_passing     | 0
  regressions     | 1
  undecided       | 4
}

pub fn outcome(judgment: Judgment) -> Outcome {
  claim (result is :all_passing)
    == judgment.verdicts.all(verdict => verdict is :passing | :accepted)
  claim (result is :regressions) == judgment.verdicts.has(:regression)

  if judgment.verdicts.has(:regression) { return :regressions }
  if judgment.verdicts.any(verdict => verdict is :undecided(_)) { :undecided } else { :all_passing }
}

pub fn text(suite: Suite, judgment: Judgment, requests_spent: Size) -> Text {
  require judgment.verdicts.size == suite.benchmarks.size

  Suite { plan, benchmarks } = suite
  var regressions = List<Benchmark>(), undecided = List<List<Text>>(), passing = 0
  var accepted = List<List<Text>>()
  for i, benchmark in benchmarks {
    match judgment.verdicts[i] {
      :regression => regressions.push(benchmark)
      :undecided(doubt) => undecided.push(row(benchmark, describe(doubt)))
      :accepted => accepted.push(row(benchmark, ""))
      :passing => passing += 1
    }
  }

  worst_first = regressions.sorted_by(benchmark => -effect.estimate(benchmark.pairs))
  section("Regressions", worst_first.map(benchmark => row(benchmark, "")))
    + section("Undecided", undecided)
    + (if plan.accepted.is_empty() { "" } else { section("Accepted", accepted) })
    + "Passing: {passing} of {benchmarks.size}\n"
    + "Cutoff: p <= {probability(judgment.cutoff)}\n"
    + (if plan.margin > 0 { "Min change: {plan.margin}%\n" } else { "" })
    + (if plan.rule_out is some(limit) { "Rule out: {limit}%\n" } else { "" })
    + "Requests spent: {requests_spent}\n"
}

fn describe(doubt: Doubt) -> Text {
  match doubt {
    :too_few_samples => "too few samples"
    :near_cutoff => "near the cutoff"
    // It's at least --rule-out, so above 0.
    :could_be(percent) => "could be +{percent.to_fixed(2)}%"
  }
}

fn section(title: Str, take rows: List<List<Text>>) -> Text {
  heading = "{title}: {rows.size}\n"
  heading + listing(rows) + "\n"
}

// `format_table` replaces control characters, so a name from the server can't forge a line.
fn listing(take rows: List<List<Text>>) -> Text {
  if rows.is_empty() { return "" }

  rows.insert(0, ["benchmark", "change", "p-value", "pairs"])
  columns = unicode.format_table(rows, [:left, :right, :right, :right])
  columns.lines().map(line => "  {line}\n").join("")
}

fn row(benchmark: Benchmark, reason: Str) -> List<Text> {
  var notes = List<Text>()
  if not reason.is_empty() { notes.push(reason) }
  if benchmark.problem is some(problem) { notes.push("a fetch failed: {problem}") }
  [
    benchmark.name,
    if benchmark.pairs.is_empty() { "-" } else { change(effect.estimate(benchmark.pairs)) },
    if benchmark.p_value == certain { "-" } else { probability(benchmark.p_value) },
    "{benchmark.pairs.size}",
    notes.join("; "),
  ]
}

fn change(ratio: F64) -> Text {
  sign = if ratio < 1.0 { "-" } else { "+" }
  "{sign}{((ratio - 1.0).abs() * 100.0).to_fixed(2)}%"
}

fn probability(p: Probability) -> Text { printf.format_double(F64(p) / F64(certain), 'e', 2) }
