// Whole runs in which the user says how big a slowdown matters.
import json
import server/scenarios { CommandResult, FakeResponse, Peers, run_command }
import ../helpers { busiest_window, close_pairs, equal_pairs, from_100, steady_pairs }
import ../main { with_server }
import ../timings { Pair }
import ./fake_results { FakeResults, status }
import ./fixtures { arrival_times, extra_fetches, rows_of, usual }

with scenarios, Peers = FakeResults {}

fn FakeResults.store_coarse_and_mixed(edit self) {
  @store_steady(98)
  @store("coarse", from_100(12, 200) + equal_pairs(18))
  @store("mixed", from_100(11, 200) + from_100(1, 101) + equal_pairs(18))
}

fn swings(count: Size) -> List<Pair> {
  List.filled(count, from_100(1, 80) + equal_pairs(1) + from_100(1, 125)).join([])
}

fn FakeResults.store_noisy(edit self) {
  @store("calm", steady_pairs(90))
  @store("clears", swings(30))
  @store("short", swings(10))
  @store("hidden", swings(10) + from_100(60, 125))
  @store("lost", swings(30))
  @add_fault("lost", status(404), :for_extras)
}

// ## --min-change

test "--min-change ignores a slowdown that's below the margin, or exactly at it" {
  Peers.store("small", from_100(90, 101))
  Peers.store("edge", from_100(90, 102))
  Peers.store("big", from_100(90, 110))
  with_server(() => {
    without = run_command(usual)
    expect without.stdout.starts_with("Regressions: 3\n")
    expect run_command("{usual} --min-change 0") == without

    stdout = """
      Regressions: 1
        benchmark   change   p-value  pairs
        big        +10.00%  9.31e-10     30

      Undecided: 0

      Passing: 2 of 3
      Cutoff: p <= 1.67e-02
      Min change: 2.00%
      Requests spent: 4

      """
    expect run_command("{usual} --min-change 2") == CommandResult { exit_code: 1, stdout }
  })
}

test "equal timings are below a margin, but still don't pad a sample into a pass" {
  Peers.store_coarse_and_mixed()
  with_server(() => {
    stdout = """
      Regressions: 0

      Undecided: 1
        benchmark   change   p-value  pairs
        coarse     +41.42%  9.78e-02     30  too few samples

      Passing: 99 of 100
      Cutoff: p <= 5.00e-04
      Min change: 2.00%
      Requests spent: 101

      """
    expect run_command("{usual} --min-change 2") == CommandResult { exit_code: 4, stdout }
  })
}

test "in the rule against padding, a pair at the margin is neither above nor below it" {
  (above, exit_code) = each((10, 4), (9, 0))
  at_margin = Pair { baseline: 0.1, candidate: 0.102 }
  Peers.store("b", from_100(above, 200) + [at_margin] + equal_pairs(29 - above))
  with_server(() => {
    expect run_command("{usual} --min-change 2").exit_code == exit_code
  })
}

// ## --rule-out

test "--rule-out keeps an earlier reason, and gives the bound where there's no other" {
  Peers.store_coarse_and_mixed()
  with_server(() => {
    stdout = """
      Regressions: 0

      Undecided: 2
        benchmark   change   p-value  pairs
        coarse     +41.42%  9.78e-02     30  too few samples
        mixed      +41.42%  1.87e-01     30  could be +41.42%

      Passing: 98 of 100
      Cutoff: p <= 5.00e-04
      Min change: 2.00%
      Rule out: 10.00%
      Requests spent: 103

      """
    expect run_command("{usual} --min-change 2 --rule-out 10")
      == CommandResult { exit_code: 4, stdout }
    expect extra_fetches() == ["coarse 30+60", "mixed 30+60"]
  })
}

test "one that's neither flagged nor cleared is retested, which may settle it either way" {
  (options, hidden_p, noise_p, margin_line) = each(
    ("", "1.58e-12", "5.88e-01", ""),
    ("--min-change 2", "2.28e-07", "9.51e-01", "Min change: 2.00%\n"),
  )
  Peers.store_noisy()
  with_server(() => {
    expect run_command(usual).exit_code == 0 and extra_fetches().is_empty()

    stdout = """
      Regressions: 1
        benchmark   change   p-value  pairs
        hidden     +25.00%  {hidden_p}     90

      Undecided: 2
        benchmark  change   p-value  pairs
        short      +0.00%  {noise_p}     30  could be +11.80%
        lost       +0.00%  {noise_p}     30  too few samples; a fetch failed: answered 404

      Passing: 2 of 5
      Cutoff: p <= 1.00e-02
      {margin_line}Rule out: 10.00%
      Requests spent: 10

      """
    expect run_command("{usual} --rule-out 10 {options}") == CommandResult { exit_code: 1, stdout }
    expect extra_fetches() == ["clears 30+60", "hidden 30+60", "lost 30+60", "short 30+60"]
  })
}

test "without a budget, those that aren't cleared stay undecided" {
  Peers.store_noisy()
  with_server(() => {
    stdout = """
      Regressions: 0

      Undecided: 4
        benchmark  change   p-value  pairs
        clears     +0.00%  9.51e-01     30  could be +11.80%
        short      +0.00%  9.51e-01     30  could be +11.80%
        hidden     +0.00%  9.51e-01     30  could be +11.80%
        lost       +0.00%  9.51e-01     30  could be +11.80%

      Passing: 1 of 5
      Cutoff: p <= 1.00e-02
      Min change: 2.00%
      Rule out: 10.00%
      Requests spent: 6

      """
    expect run_command("{usual} --min-change 2 --rule-out 10 --budget 0")
      == CommandResult { exit_code: 4, stdout }
  })
}

test "with --rule-out, a fluke is retested though it's flagged far from the cutoff" {
  Peers.store("b", close_pairs(22, 8) + steady_pairs(60))
  (options, rows, spent, exit_code): (Str, List<Text>, Int, Int) = each(
    ("", ["  b          +1.00%  8.06e-03     30"], 2, 1),
    ("--rule-out 5", ["  b          +0.00%  8.51e-02     90  near the cutoff"], 3, 4),
    ("--rule-out 5 --near 1", [], 3, 0),
  )
  with_server(() => {
    run = run_command("{usual} {options}")
    expect run.stdout.lines().filter(line => line.starts_with("  b ")).join("\n") == rows.join("\n")
    expect run.exit_code == exit_code and run.stdout.ends_with("Requests spent: {spent}\n")
  })
}

test "with --rule-out, a regression rests on all of its pairs, if it can have more" {
  (options, is_withheld, row, spent) = each(
    ("", false, "1.00e-18     90", 3),
    ("", true, "9.31e-10     30  a fetch failed: answered 404", 3),
    ("--budget 0", false, "9.31e-10     30", 2),
  )
  Peers.store("slow", from_100(90, 110))
  if is_withheld { Peers.add_fault("slow", status(404), :for_extras) }
  with_server(() => {
    run = run_command("{usual} --rule-out 5 {options}")
    expect run.stdout.starts_with("Regressions: 1\n") and run.exit_code == 1
    expect run.stdout.contains("\n  slow       +10.00%  {row}\n")
    expect run.stdout.ends_with("Requests spent: {spent}\n")
  })
}

test "one bad timing in a retest keeps all of its pairs from being used" {
  most = close_pairs(22, 67)
  with_server(() => {
    Peers.store("b", most + close_pairs(0, 1))
    sound = run_command("{usual} --rule-out 5")
    expect sound.stdout.contains("Passing: 1 of 1\n") and sound.exit_code == 0
    expect sound.stdout.ends_with("Requests spent: 3\n")

    // A Pair can't hold a timing of 0.
    extras = most[30..].map(pair => json.encode(pair)) + [`{"baseline": 0, "candidate": 100}`]
    body = "\{\"pairs\": [{extras.join(", ")}]}"
    Peers.add_fault("b", FakeResponse { body }, :for_extras)
    run = run_command("{usual} --rule-out 5")
    expect run.stdout.starts_with("Regressions: 1\n") and run.exit_code == 1
    expect run.stdout.ends_with("Requests spent: 3\n")

    row = run.stdout.lines()[2]
    expect row.starts_with("  b          +1.00%  8.06e-03     30  a fetch failed: ")
    expect row.ends_with("has to be a positive number")
  })
}

test "a bound that equals --rule-out doesn't clear a benchmark" {
  Peers.store("big", from_100(90, 110))
  with_server(() => {
    stdout = """
      Regressions: 0

      Undecided: 1
        benchmark   change  p-value  pairs
        big        +10.00%        -     90  could be +10.00%

      Passing: 0 of 1
      Cutoff: p <= 5.00e-02
      Min change: 10.00%
      Rule out: 10.00%
      Requests spent: 3

      """
    expect run_command("{usual} --min-change 10 --rule-out 10")
      == CommandResult { exit_code: 4, stdout }

    above = run_command("{usual} --min-change 10 --rule-out 10.01")
    expect above.exit_code == 0 and above.stdout.ends_with("Rule out: 10.01%\nRequests spent: 2\n")
  })
}

test "fewer than 5 pairs have no bound, so they can't be cleared" {
  Peers.store("four", close_pairs(0, 4))
  Peers.store("five", close_pairs(0, 5))
  with_server(() => {
    run = run_command("{usual} --fdr 0.5 --min-samples 4 --rule-out 10")
    expect rows_of(run.stdout) == ["four 4 too few samples"] and run.exit_code == 4
    expect run.stdout.contains("Passing: 1 of 2\n") and run.stdout.ends_with("Requests spent: 3\n")
  })
}

test "whatever fails, --rule-out passes no hidden regression, and the quota and the budget hold" {
  Peers.store("hidden", swings(10) + from_100(100, 125))
  Peers.store("short", swings(10))
  Peers.store("clears", swings(40))
  with_server(() => {
    run = simulate(() => run_command("{usual} --quota 2 --window 10s --min-change 2 --rule-out 10"))
    if not run.stdout.is_empty() {
      expect run.exit_code is 1 | 4
      expect run.stdout.contains("\n  hidden ") and run.stdout.contains("\n  short ")
    }

    expect extra_fetches().all(fetch => fetch.ends_with(" 30+60"))
    expect busiest_window(arrival_times(), 10s) <= 2
  })
}
