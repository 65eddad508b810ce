// These tests run the real main against a fake results server, on a simulated network and clock.
// They're about its options, settings and exit codes. runs/ has the fake, and a file for each other
// subject.
import server/scenarios { CommandResult, Peers, peer_address, run_command }
import ./helpers { pairs }
import ./runs/fake_results { FakeResults, listing, status }
import ./runs/fixtures { usual }

with scenarios, Peers = FakeResults {}

pub fn with_server(scene: fn()) {
  scenarios.run(main, autostart: false, settings: ["RESULTS_URL={peer_address("results")}"], scene)
}

test "a bad option is refused before any request" {
  (arguments, message) = each(
    ("v1 v2 --quota 5", "--fdr is needed"),
    ("v1 v2 --fdr 0.05", "--quota is needed"),
    ("v1 --fdr 0.05 --quota 100", "CANDIDATE"),
    ("v1 '' --fdr 0.05 --quota 5", "can't be empty"),
    ("{usual} --fdr 0", "above 0 and below 1"),
    ("{usual} --fdr 1", "above 0 and below 1"),
    ("{usual} --quota 0", "--quota"),
    ("{usual} --window 0s", "--window"),
    ("{usual} --window 8785h", "--window"),
    ("{usual} --near 0", "--near"),
    ("{usual} --samples 9", "--samples is below --min-samples"),
    ("{usual} --min-change 1.005", "--min-change"),
    ("{usual} --min-change -0.01", "--min-change"),
    ("{usual} --min-change 1000.01", "--min-change"),
    ("{usual} --min-change 2%", "--min-change"),
    ("{usual} --rule-out 0", "--rule-out"),
    ("{usual} --rule-out -1", "--rule-out"),
    ("{usual} --rule-out 1.005", "--rule-out"),
    ("{usual} --rule-out 1000.01", "--rule-out"),
    ("{usual} --rule-out 10%", "--rule-out"),
    ("{usual} --min-change 2.5 --rule-out 2.49", "--rule-out is below --min-change"),
    ("RESULTS_URL= {usual} --min-change 2.5 --rule-out 2.5", "RESULTS_URL isn't set"),
    (
      "RESULTS_URL= v1 v2 --fdr 5e-2 --quota 100 --min-change 25e-1 --rule-out 2.500",
      "RESULTS_URL isn't set",
    ),
    ("{usual} --accept auth/login --accept ''", "--accept"),
    ("{usual} --accept", "--accept"),
    ("{usual} --accept --budget=0", "--accept needs a value"),
    ("RESULTS_URL= {usual} --accept auth/login", "RESULTS_URL isn't set"),
    (
      "RESULTS_URL= --accept auth/login {usual} --accept 'sort<int, 64>' --accept auth/login"
        + " --rule-out 10",
      "RESULTS_URL isn't set",
    ),
    ("RESULTS_URL= {usual}", "RESULTS_URL isn't set"),
  )
  with_server(() => {
    run = run_command(arguments)
    expect run.stderr.contains(message) and run.exit_code == 2
    expect run.stdout.is_empty() and Peers.arrivals.is_empty()
  })
}

test "the largest value of each option works" {
  Peers.store("slower", pairs(22, 8) + pairs(9, 0))
  (options, exit_code) = each(
    ("--samples {Int.max_value()}", 1),
    ("--samples {Int.max_value()} --min-samples {Int.max_value()}", 4),
    ("--budget {1 << 56} --near {Int.max_value()}", 1),
    ("--quota 2147483647 --window 8784h", 1),
    ("--fdr 0.999999999999999999", 1),
    ("--fdr 0.000000000000000001", 4),
    ("--min-change 1000", 0),
    ("--min-change 1000 --rule-out 1000", 0),
  )
  with_server(() => {
    expect run_command("{usual} {options}").exit_code == exit_code
  })
}

test "a token is sent if there is one" with Peers = FakeResults { token: "placeholder" } {
  Peers.store("steady", pairs(15, 15))
  with_server(() => {
    expect run_command(usual).exit_code == 3
    expect run_command("RESULTS_TOKEN=placeholder {usual}").exit_code == 0
  })
}

test "a token isn't sent by plain http to another machine, or shown in the error" {
  with_server(() => {
    run = run_command("RESULTS_URL=http://results.example RESULTS_TOKEN=placeholder {usual}")
    expect run.exit_code == 2 and not run.stderr.contains("placeholder")
  })
}

test "a name reaches the server as it was listed" {
  names: List<Text> = [
    "",
    " ",
    "..",
    "a/../b",
    "a+b",
    "a%20b",
    "a#b",
    "a&offset=9",
    "a\r\nb",
    "\u{0}",
    "größe",
  ]
  for name in names { Peers.store(name, pairs(30, 0)) }
  with_server(() => {
    expect run_command(usual).stdout.starts_with("Regressions: {names.size}\n")
    expect Peers.fetches.map(fetch => fetch.name).sorted() == names.sorted()
  })
}

test "the exit code is 0 only if every benchmark passes" {
  Peers.store("steady", pairs(15, 15))
  with_server(() => {
    expect run_command(usual).exit_code == 0
    Peers.store("new", [])
    expect run_command(usual).exit_code == 4
  })
}

test "without a list of benchmarks, there's no report" {
  with_server(() => {
    stderr = "regressions: the server has no benchmarks for these builds\n"
    expect run_command(usual) == CommandResult { exit_code: 3, stderr }
    expect run_command("v1 v9 --fdr 0.05 --quota 100") == CommandResult {
      exit_code: 3,
      stderr: "regressions: can't list the benchmarks: answered 404\n",
    }
  })
}

test "a listing that always gets a 502 is asked for five times" {
  Peers.store_steady(1)
  Peers.add_fault(listing, status(502))
  with_server(() => {
    stderr = "regressions: can't list the benchmarks: answered 502\n"
    expect run_command(usual) == CommandResult { exit_code: 3, stderr }
    expect Peers.arrivals.size == 5
  })
}
