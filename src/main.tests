// These tests run the real main against a fake results server, on a simulated network and clock.
import random
import server/scenarios { CommandResult, Peers, peer_address, run_command }
import ./helpers { close_pairs, from_100, pairs, steady_pairs }
import ./model
import ./timings { Pair }
import ./runs/fake_results { FakeResults, listing, status }
import ./runs/fixtures { extra_fetches, rows_of, unlisted, usual }

with scenarios, Peers = FakeResults {}

pub fn with_server(scene: fn()) {
  scenarios.run(main, autostart: false, settings: ["RESULTS_URL={peer_address("results")}"], scene)
}

// ## Tests

test "the exit code is 0 only if every benchmark passes" {
  Peers.store("steady", pairs(15, 15))
  with_server(() => {
    expect run_command(usual).exit_code == 0
    Peers.store("new", [])
    expect run_command(usual).exit_code == 4
  })
}

test "without a list of benchmarks, there's no report" {
  with_server(() => {
    stderr = "regressions: the server has no benchmarks for these builds\n"
    expect run_command(usual) == CommandResult { exit_code: 3, stderr }
    expect run_command("v1 v9 --fdr 0.05 --quota 100") == CommandResult {
      exit_code: 3,
      stderr: "regressions: can't list the benchmarks: answered 404\n",
    }
  })
}

test "a listing that always gets a 502 is asked for five times" {
  Peers.store_steady(1)
  Peers.add_fault(listing, status(502))
  with_server(() => {
    stderr = "regressions: can't list the benchmarks: answered 502\n"
    expect run_command(usual) == CommandResult { exit_code: 3, stderr }
    expect Peers.arrivals.size == 5
  })
}

test "a bad option is refused before any request" {
  (arguments, message) = each(
    ("v1 v2 --quota 5", "--fdr is needed"),
    ("v1 v2 --fdr 0.05", "--quota is needed"),
    ("v1 --fdr 0.05 --quota 100", "CANDIDATE"),
    ("v1 '' --fdr 0.05 --quota 5", "can't be empty"),
    ("{usual} --fdr 0", "above 0 and below 1"),
    ("{usual} --fdr 1", "above 0 and below 1"),
    ("{usual} --quota 0", "--quota"),
    ("{usual} --window 0s", "--window"),
    ("{usual} --window 8785h", "--window"),
    ("{usual} --near 0", "--near"),
    ("{usual} --samples 9", "--samples is below --min-samples"),
    ("{usual} --min-change 1.005", "--min-change"),
    ("{usual} --min-change -0.01", "--min-change"),
    ("{usual} --min-change 1000.01", "--min-change"),
    ("{usual} --min-change 2%", "--min-change"),
    ("{usual} --rule-out 0", "--rule-out"),
    ("{usual} --rule-out -1", "--rule-out"),
    ("{usual} --rule-out 1.005", "--rule-out"),
    ("{usual} --rule-out 1000.01", "--rule-out"),
    ("{usual} --rule-out 10%", "--rule-out"),
    ("{usual} --min-change 2.5 --rule-out 2.49", "--rule-out is below --min-change"),
    ("RESULTS_URL= {usual} --min-change 2.5 --rule-out 2.5", "RESULTS_URL isn't set"),
    (
      "RESULTS_URL= v1 v2 --fdr 5e-2 --quota 100 --min-change 25e-1 --rule-out 2.500",
      "RESULTS_URL isn't set",
    ),
    ("{usual} --accept auth/login --accept ''", "--accept"),
    ("{usual} --accept", "--accept"),
    ("{usual} --accept --budget=0", "--accept needs a value"),
    ("RESULTS_URL= {usual} --accept auth/login", "RESULTS_URL isn't set"),
    (
      "RESULTS_URL= --accept auth/login {usual} --accept 'sort<int, 64>' --accept auth/login"
        + " --rule-out 10",
      "RESULTS_URL isn't set",
    ),
    ("RESULTS_URL= {usual}", "RESULTS_URL isn't set"),
  )
  with_server(() => {
    run = run_command(arguments)
    expect run.stderr.contains(message) and run.exit_code == 2
    expect run.stdout.is_empty() and Peers.arrivals.is_empty()
  })
}

test "a token is sent if there is one" with Peers = FakeResults { token: "placeholder" } {
  Peers.store("steady", pairs(15, 15))
  with_server(() => {
    expect run_command(usual).exit_code == 3
    expect run_command("RESULTS_TOKEN=placeholder {usual}").exit_code == 0
  })
}

test "a token isn't sent by plain http to another machine, or shown in the error" {
  with_server(() => {
    run = run_command("RESULTS_URL=http://results.example RESULTS_TOKEN=placeholder {usual}")
    expect run.exit_code == 2 and not run.stderr.contains("placeholder")
  })
}

test "a name reaches the server as it was listed" {
  names: List<Text> = [
    "",
    " ",
    "..",
    "a/../b",
    "a+b",
    "a%20b",
    "a#b",
    "a&offset=9",
    "a\r\nb",
    "\u{0}",
    "größe",
  ]
  for name in names { Peers.store(name, pairs(30, 0)) }
  with_server(() => {
    expect run_command(usual).stdout.starts_with("Regressions: {names.size}\n")
    expect Peers.fetches.map(fetch => fetch.name).sorted() == names.sorted()
  })
}

test "the largest value of each option works" {
  Peers.store("slower", pairs(22, 8) + pairs(9, 0))
  (options, exit_code) = each(
    ("--samples {Int.max_value()}", 1),
    ("--samples {Int.max_value()} --min-samples {Int.max_value()}", 4),
    ("--budget {1 << 56} --near {Int.max_value()}", 1),
    ("--quota 2147483647 --window 8784h", 1),
    ("--fdr 0.999999999999999999", 1),
    ("--fdr 0.000000000000000001", 4),
    ("--min-change 1000", 0),
    ("--min-change 1000 --rule-out 1000", 0),
  )
  with_server(() => {
    expect run_command("{usual} {options}").exit_code == exit_code
  })
}

// ## --accept

fn FakeResults.store_auth_calm_and_parse(edit self) {
  @store("auth", from_100(90, 120))
  @store("calm", steady_pairs(90))
  @store("parse", from_100(90, 110))
}

test "an accepted benchmark shows its change, and is neither a regression nor passing" {
  Peers.store_auth_calm_and_parse()
  with_server(() => {
    without = run_command(usual).stdout
    expect without.starts_with("Regressions: 2\n") and without.contains("Cutoff: p <= 3.33e-02\n")

    stdout = """
      Regressions: 1
        benchmark   change   p-value  pairs
        parse      +10.00%  9.31e-10     30

      Undecided: 0

      Accepted: 1
        benchmark   change  p-value  pairs
        auth       +20.00%        -     30

      Passing: 1 of 3
      Cutoff: p <= 1.67e-02
      Requests spent: 4

      """
    expect run_command("{usual} --accept auth") == CommandResult { exit_code: 1, stdout }
  })
}

test "accepted benchmarks come in the server's order, get no retest, and don't hold up the build" {
  (options, option_lines) =
    each(("", ""), ("--min-change 2 --rule-out 10", "Min change: 2.00%\nRule out: 10.00%\n"))
  Peers.store_auth_calm_and_parse()
  with_server(() => {
    stdout = """
      Regressions: 0

      Undecided: 0

      Accepted: 2
        benchmark   change  p-value  pairs
        auth       +20.00%        -     30
        parse      +10.00%        -     30

      Passing: 1 of 3
      Cutoff: p <= 1.67e-02
      {option_lines}Requests spent: 4

      """
    expect run_command("{usual} --accept parse --accept auth --accept auth {options}")
      == CommandResult { exit_code: 0, stdout }
  })
}

test "the exit code is 0 if every benchmark is accepted" {
  Peers.store_auth_calm_and_parse()
  with_server(() => {
    run = run_command("{usual} --accept auth --accept calm --accept parse")
    expect run.stdout.contains("Accepted: 3\n") and run.stdout.contains("Passing: 0 of 3\n")
    expect run.exit_code == 0
  })
}

test "an accepted benchmark doesn't raise the cutoff for the others" {
  Peers.store_auth_calm_and_parse()
  Peers.store("parse", close_pairs(22, 8))
  with_server(() => {
    stdout = """
      Regressions: 0

      Undecided: 1
        benchmark  change   p-value  pairs
        parse      +1.00%  8.06e-03     30  near the cutoff

      Accepted: 1
        benchmark   change  p-value  pairs
        auth       +20.00%        -     30

      Passing: 1 of 3
      Cutoff: p <= 6.67e-03
      Requests spent: 5

      """
    expect run_command("{usual} --fdr 0.02 --accept auth") == CommandResult { exit_code: 4, stdout }
    expect extra_fetches() == ["parse 30+60"]

    without = run_command("{usual} --fdr 0.02").stdout
    expect without.starts_with("Regressions: 2\n") and without.contains("Cutoff: p <= 1.33e-02\n")
    expect without.contains("\n  parse       +1.00%  8.06e-03     30\n")
  })
}

test "an accepted benchmark with too few samples is still undecided" {
  Peers.store("nine", from_100(9, 120))
  Peers.store("ten", from_100(10, 120))
  Peers.store_broken("gone", 404)
  with_server(() => {
    stdout = """
      Regressions: 0

      Undecided: 2
        benchmark   change  p-value  pairs
        nine       +20.00%        -      9  too few samples
        gone             -        -      0  too few samples; a fetch failed: answered 404

      Accepted: 1
        benchmark   change  p-value  pairs
        ten        +20.00%        -     10

      Passing: 0 of 3
      Cutoff: p <= 1.67e-02
      Requests spent: 4

      """
    expect run_command("{usual} --accept nine --accept ten --accept gone")
      == CommandResult { exit_code: 4, stdout }
  })
}

test "an accepted name is taken whole, whatever is in it" {
  name = each("sort<int, 64>", "a,b", " a ", "a*", "a=b", "-a", "größe")
  for listed in ["a", name, "b"] { Peers.store(listed, pairs(30, 0)) }
  with_server(() => {
    separator = if name.starts_with("-") { "=" } else { " " }
    run = run_command("{usual} --accept{separator}'{name}'")
    expect run.stdout.starts_with("Regressions: 2\n") and run.stderr.is_empty()
    expect run.stdout.contains("Accepted: 1\n") and run.stdout.contains("\n  {name} ")
  })
}

test "a name that the server doesn't list gets one warning, and changes no verdict" {
  Peers.store_auth_calm_and_parse()
  with_server(() => {
    stdout = run_command(usual).stdout.replace("Passing: 1 of 3", "Accepted: 0\n\nPassing: 1 of 3")
    expect run_command("{usual} --accept Auth --accept pars --accept pars")
      == CommandResult { exit_code: 1, stdout, stderr: unlisted("Auth") + unlisted("pars") }
  })
}

test "a name that the server doesn't list changes no exit code" {
  with_server(() => {
    stderr = unlisted("old") + "regressions: the server has no benchmarks for these builds\n"
    expect run_command("{usual} --accept old") == CommandResult { exit_code: 3, stderr }

    Peers.store_steady(1)
    run = run_command("{usual} --accept old")
    expect run.exit_code == 0 and run.stderr == unlisted("old")
  })
}

test "the warning has the whole name, on one line" {
  long = "x".repeat(2000)
  Peers.store_steady(1)
  with_server(() => {
    expect run_command("{usual} --accept '{long}\nend'").stderr == unlisted("{long}\\x0aend")
  })
}

test "whatever fails, --accept hides no other regression and no failure, and fetches no extras" {
  Peers.store("meant", pairs(22, 8) + pairs(100, 0))
  Peers.store("slower", pairs(22, 8) + pairs(100, 0))
  with_server(() => {
    run = simulate(() => run_command("{usual} --rule-out 10 --accept meant"))
    if not run.stdout.is_empty() {
      expect run.exit_code is 1 | 4 and run.stdout.contains("\n  slower ")

      [_, undecided, accepted, _] = run.stdout.split_text("\n\n") else panic("there are four parts")
      expect rows_of(accepted) == ["meant 30"]
        or rows_of(undecided).has("meant 0 too few samples a fetch failed")
    }

    expect extra_fetches().all(fetch => fetch == "slower 30+60")
  })
}

// ## Against a model

fn FakeResults.load(edit self, stored_suite: [model.Stored]) {
  self = FakeResults {}
  for stored in stored_suite {
    timings = stored.changes.map(change => {
      Pair { baseline: F64(change.baseline), candidate: F64(change.candidate) }
    })

    @store(stored.name, timings)
    match stored.trouble {
      :no_trouble => {}
      :missing => @add_fault(stored.name, status(404))
      :no_extras => @add_fault(stored.name, status(410), :for_extras)
    }
  }
}

fn compare_with_model(cases: [model.Case]) {
  with_server(() => {
    for case in cases {
      Peers.load(case.suite)
      model.Options { percent, samples, min_samples, budget, near, margin, rule_out, accept } =
        case.options
      run = run_command(
        "v1 v2 --quota 100 --fdr 0.{percent.zero_pad(2)} --samples {samples}"
          + " --min-samples {min_samples} --budget {budget} --near {near}"
          + (if margin > 0 { " --min-change {margin}" } else { "" })
          + (if rule_out is some(limit) { " --rule-out {F64(limit) / 100.0}" } else { "" })
          + accept.map(name => " --accept {name}").join("")
      )
      expected = case.expected()
      var parts = run.stdout.split_text("\n\n")
      if not accept.is_empty() {
        accepted = parts.remove(2)
        expect accepted.lines()[0] == "Accepted: {expected.accepted.size}"
        expect rows_of(accepted) == expected.accepted
      }

      for name in accept {
        expect run.stderr.count(unlisted(name))
          == Int(not case.suite.any(stored => stored.name == name))
      }

      [regressions, undecided, totals] = parts else panic("there are three other parts")
      expect rows_of(regressions).sorted() == expected.regressions
      expect rows_of(undecided) == expected.undecided
      expect totals.starts_with("Passing: {expected.passing} of {case.suite.size}\n")
      expect rows_of(totals).is_empty()
      expect totals.ends_with("Requests spent: {Peers.arrivals.size}\n")
      expect Peers.fetches.map(fetch => fetch.text()).sorted() == expected.fetches.sorted()
      expect run.exit_code
        == if expected.regressions.size > 0 {
          1
        } else if expected.undecided.size > 0 {
          4
        } else {
          0
        }
    }
  })
}

test "the report, the exit code and the fetches agree with a plain model" (seed: u32) {
  set_time_limit(120s)
  var rng = random.new(seed)
  compare_with_model(List.filled_by(10, _ => model.Case.draw(edit rng)))
}

test "they agree with it when the user says how big a slowdown matters" (seed: u32) {
  set_time_limit(120s)
  var rng = random.new(seed)
  compare_with_model(List.filled_by(10, _ => model.Case.draw_with_sizes(edit rng)))
}

test "they agree with it when the user accepts some benchmarks" (seed: u32) {
  set_time_limit(120s)
  var rng = random.new(seed)
  compare_with_model(List.filled_by(10, _ => model.Case.draw_with_accepted(edit rng)))
}
