// Whole runs on generated suites and options, compared with the plain model in model.tests.
import random
import server/scenarios { Peers, run_command }
import ../main { with_server }
import ../model
import ../timings { Pair }
import ./fake_results { FakeResults, status }
import ./fixtures { rows_of, unlisted }

with scenarios, Peers = FakeResults {}

fn FakeResults.load(edit self, stored_suite: [model.Stored]) {
  self = FakeResults {}
  for stored in stored_suite {
    timings = stored.changes.map(change => {
      Pair { baseline: F64(change.baseline), candidate: F64(change.candidate) }
    })

    @store(stored.name, timings)
    match stored.trouble {
      :no_trouble => {}
      :missing => @add_fault(stored.name, status(404))
      :no_extras => @add_fault(stored.name, status(410), :for_extras)
    }
  }
}

fn compare_with_model(cases: [model.Case]) {
  with_server(() => {
    for case in cases {
      Peers.load(case.suite)
      model.Options { percent, samples, min_samples, budget, near, margin, rule_out, accept } =
        case.options
      run = run_command(
        "v1 v2 --quota 100 --fdr 0.{percent.zero_pad(2)} --samples {samples}"
          + " --min-samples {min_samples} --budget {budget} --near {near}"
          + (if margin > 0 { " --min-change {margin}" } else { "" })
          + (if rule_out is some(limit) { " --rule-out {F64(limit) / 100.0}" } else { "" })
          + accept.map(name => " --accept {name}").join("")
      )
      expected = case.expected()
      var parts = run.stdout.split_text("\n\n")
      if not accept.is_empty() {
        accepted = parts.remove(2)
        expect accepted.lines()[0] == "Accepted: {expected.accepted.size}"
        expect rows_of(accepted) == expected.accepted
      }

      for name in accept {
        expect run.stderr.count(unlisted(name))
          == Int(not case.suite.any(stored => stored.name == name))
      }

      [regressions, undecided, totals] = parts else panic("there are three other parts")
      expect rows_of(regressions).sorted() == expected.regressions
      expect rows_of(undecided) == expected.undecided
      expect totals.starts_with("Passing: {expected.passing} of {case.suite.size}\n")
      expect rows_of(totals).is_empty()
      expect totals.ends_with("Requests spent: {Peers.arrivals.size}\n")
      expect Peers.fetches.map(fetch => fetch.text()).sorted() == expected.fetches.sorted()
      expect run.exit_code
        == if expected.regressions.size > 0 {
          1
        } else if expected.undecided.size > 0 {
          4
        } else {
          0
        }
    }
  })
}

test "the report, the exit code and the fetches agree with a plain model" (seed: u32) {
  set_time_limit(120s)
  var rng = random.new(seed)
  compare_with_model(List.filled_by(10, _ => model.Case.draw(edit rng)))
}

test "they agree with it when the user says how big a slowdown matters" (seed: u32) {
  set_time_limit(120s)
  var rng = random.new(seed)
  compare_with_model(List.filled_by(10, _ => model.Case.draw_with_sizes(edit rng)))
}

test "they agree with it when the user accepts some benchmarks" (seed: u32) {
  set_time_limit(120s)
  var rng = random.new(seed)
  compare_with_model(List.filled_by(10, _ => model.Case.draw_with_accepted(edit rng)))
}
