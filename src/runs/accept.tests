// Whole runs with --accept.
import server/scenarios { CommandResult, Peers, run_command }
import ../helpers { close_pairs, from_100, pairs, steady_pairs }
import ../main { with_server }
import ./fake_results { FakeResults }
import ./fixtures { extra_fetches, rows_of, unlisted, usual }

with scenarios, Peers = FakeResults {}

fn FakeResults.store_auth_calm_and_parse(edit self) {
  @store("auth", from_100(90, 120))
  @store("calm", steady_pairs(90))
  @store("parse", from_100(90, 110))
}

test "an accepted benchmark shows its change, and is neither a regression nor passing" {
  Peers.store_auth_calm_and_parse()
  with_server(() => {
    without = run_command(usual).stdout
    expect without.starts_with("Regressions: 2\n") and without.contains("Cutoff: p <= 3.33e-02\n")

    stdout = """
      Regressions: 1
        benchmark   change   p-value  pairs
        parse      +10.00%  9.31e-10     30

      Undecided: 0

      Accepted: 1
        benchmark   change  p-value  pairs
        auth       +20.00%        -     30

      Passing: 1 of 3
      Cutoff: p <= 1.67e-02
      Requests spent: 4

      """
    expect run_command("{usual} --accept auth") == CommandResult { exit_code: 1, stdout }
  })
}

test "accepted benchmarks come in the server's order, get no retest, and don't hold up the build" {
  (options, option_lines) =
    each(("", ""), ("--min-change 2 --rule-out 10", "Min change: 2.00%\nRule out: 10.00%\n"))
  Peers.store_auth_calm_and_parse()
  with_server(() => {
    stdout = """
      Regressions: 0

      Undecided: 0

      Accepted: 2
        benchmark   change  p-value  pairs
        auth       +20.00%        -     30
        parse      +10.00%        -     30

      Passing: 1 of 3
      Cutoff: p <= 1.67e-02
      {option_lines}Requests spent: 4

      """
    expect run_command("{usual} --accept parse --accept auth --accept auth {options}")
      == CommandResult { exit_code: 0, stdout }
  })
}

test "the exit code is 0 if every benchmark is accepted" {
  Peers.store_auth_calm_and_parse()
  with_server(() => {
    run = run_command("{usual} --accept auth --accept calm --accept parse")
    expect run.stdout.contains("Accepted: 3\n") and run.stdout.contains("Passing: 0 of 3\n")
    expect run.exit_code == 0
  })
}

test "an accepted benchmark doesn't raise the cutoff for the others" {
  Peers.store_auth_calm_and_parse()
  Peers.store("parse", close_pairs(22, 8))
  with_server(() => {
    stdout = """
      Regressions: 0

      Undecided: 1
        benchmark  change   p-value  pairs
        parse      +1.00%  8.06e-03     30  near the cutoff

      Accepted: 1
        benchmark   change  p-value  pairs
        auth       +20.00%        -     30

      Passing: 1 of 3
      Cutoff: p <= 6.67e-03
      Requests spent: 5

      """
    expect run_command("{usual} --fdr 0.02 --accept auth") == CommandResult { exit_code: 4, stdout }
    expect extra_fetches() == ["parse 30+60"]

    without = run_command("{usual} --fdr 0.02").stdout
    expect without.starts_with("Regressions: 2\n") and without.contains("Cutoff: p <= 1.33e-02\n")
    expect without.contains("\n  parse       +1.00%  8.06e-03     30\n")
  })
}

test "an accepted benchmark with too few samples is still undecided" {
  Peers.store("nine", from_100(9, 120))
  Peers.store("ten", from_100(10, 120))
  Peers.store_broken("gone", 404)
  with_server(() => {
    stdout = """
      Regressions: 0

      Undecided: 2
        benchmark   change  p-value  pairs
        nine       +20.00%        -      9  too few samples
        gone             -        -      0  too few samples; a fetch failed: answered 404

      Accepted: 1
        benchmark   change  p-value  pairs
        ten        +20.00%        -     10

      Passing: 0 of 3
      Cutoff: p <= 1.67e-02
      Requests spent: 4

      """
    expect run_command("{usual} --accept nine --accept ten --accept gone")
      == CommandResult { exit_code: 4, stdout }
  })
}

test "an accepted name is taken whole, whatever is in it" {
  name = each("sort<int, 64>", "a,b", " a ", "a*", "a=b", "-a", "größe")
  for listed in ["a", name, "b"] { Peers.store(listed, pairs(30, 0)) }
  with_server(() => {
    separator = if name.starts_with("-") { "=" } else { " " }
    run = run_command("{usual} --accept{separator}'{name}'")
    expect run.stdout.starts_with("Regressions: 2\n") and run.stderr.is_empty()
    expect run.stdout.contains("Accepted: 1\n") and run.stdout.contains("\n  {name} ")
  })
}

test "a name that the server doesn't list gets one warning, and changes no verdict" {
  Peers.store_auth_calm_and_parse()
  with_server(() => {
    stdout = run_command(usual).stdout.replace("Passing: 1 of 3", "Accepted: 0\n\nPassing: 1 of 3")
    expect run_command("{usual} --accept Auth --accept pars --accept pars")
      == CommandResult { exit_code: 1, stdout, stderr: unlisted("Auth") + unlisted("pars") }
  })
}

test "a name that the server doesn't list changes no exit code" {
  with_server(() => {
    stderr = unlisted("old") + "regressions: the server has no benchmarks for these builds\n"
    expect run_command("{usual} --accept old") == CommandResult { exit_code: 3, stderr }

    Peers.store_steady(1)
    run = run_command("{usual} --accept old")
    expect run.exit_code == 0 and run.stderr == unlisted("old")
  })
}

test "the warning has the whole name, on one line" {
  long = "x".repeat(2000)
  Peers.store_steady(1)
  with_server(() => {
    expect run_command("{usual} --accept '{long}\nend'").stderr == unlisted("{long}\\x0aend")
  })
}

test "whatever fails, --accept hides no other regression and no failure, and fetches no extras" {
  Peers.store("meant", pairs(22, 8) + pairs(100, 0))
  Peers.store("slower", pairs(22, 8) + pairs(100, 0))
  with_server(() => {
    run = simulate(() => run_command("{usual} --rule-out 10 --accept meant"))
    if not run.stdout.is_empty() {
      expect run.exit_code is 1 | 4 and run.stdout.contains("\n  slower ")

      [_, undecided, accepted, _] = run.stdout.split_text("\n\n") else panic("there are four parts")
      expect rows_of(accepted) == ["meant 30"]
        or rows_of(undecided).has("meant 0 too few samples a fetch failed")
    }

    expect extra_fetches().all(fetch => fetch == "slower 30+60")
  })
}
