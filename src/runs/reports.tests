// Whole runs, for their verdicts and how the report shows them.
import server/scenarios { CommandResult, Peers, run_command }
import ../helpers { close_pairs, equal_pairs, from_100, pairs }
import ../main { with_server }
import ../timings { Pair }
import ./fake_results { FakeResults }
import ./fixtures { usual }

with scenarios, Peers = FakeResults {}

test "the report lists regressions, the worst first, and what's undecided" {
  Peers.store("steady", pairs(15, 15))
  Peers.store("parse", pairs(28, 2))
  Peers.store("render", List.filled(30, Pair { baseline: 0.5, candidate: 1.25 }))
  Peers.store("faster", pairs(0, 30))
  Peers.store("new", pairs(1, 3))
  Peers.store_broken("gone", 404)
  with_server(() => {
    stdout = """
      Regressions: 2
        benchmark    change   p-value  pairs
        render     +150.00%  9.31e-10     30
        parse       +25.00%  4.34e-07     30

      Undecided: 2
        benchmark   change  p-value  pairs
        new        -20.00%        -      4  too few samples
        gone             -        -      0  too few samples; a fetch failed: answered 404

      Passing: 2 of 6
      Cutoff: p <= 1.67e-02
      Requests spent: 7

      """
    expect run_command(usual) == CommandResult { exit_code: 1, stdout }
  })
}

test "a regression that slows fewer than half of its pairs shows it, and is listed by that" {
  Peers.store("all", close_pairs(90, 0))
  Peers.store(
    "some",
    List.filled(40, Pair { baseline: 1000.0, candidate: 1500.0 })
      + List.filled(50, Pair { baseline: 1000.0, candidate: 999.0 }),
  )
  with_server(() => {
    stdout = """
      Regressions: 2
        benchmark   change   p-value  pairs
        some       +22.41%  5.76e-04     90
        all         +1.00%  1.00e-18     90

      Undecided: 0

      Passing: 0 of 2
      Cutoff: p <= 5.00e-02
      Requests spent: 3

      """
    expect run_command("{usual} --samples 90") == CommandResult { exit_code: 1, stdout }
  })
}

test "regressions with the same change come in the server's order" {
  Peers.store("b", from_100(20, 110))
  Peers.store("c", List.filled(30, Pair { baseline: 0.1, candidate: 0.11 }))
  Peers.store("a", from_100(25, 110))
  Peers.store("d", from_100(10, 120))
  with_server(() => {
    stdout = """
      Regressions: 4
        benchmark   change   p-value  pairs
        d          +20.00%  9.77e-04     10
        b          +10.00%  9.54e-07     20
        c          +10.00%  9.31e-10     30
        a          +10.00%  2.98e-08     25

      Undecided: 0

      Passing: 0 of 4
      Cutoff: p <= 5.00e-02
      Requests spent: 5

      """
    expect run_command(usual) == CommandResult { exit_code: 1, stdout }
  })
}

test "equal ratios tie when the timings are decimals" {
  (slower, faster, change) =
    each(((0.2, 0.3), (0.9, 0.6), "+50.00%"), ((0.1, 0.11), (1.1, 1.0), "+10.00%"))
  Peers.store(
    "b",
    List.filled(22, Pair { baseline: slower.0, candidate: slower.1 })
      + List.filled(8, Pair { baseline: faster.0, candidate: faster.1 }),
  )
  with_server(() => {
    stdout = """
      Regressions: 1
        benchmark   change   p-value  pairs
        b          {change}  8.06e-03     30

      Undecided: 0

      Passing: 0 of 1
      Cutoff: p <= 5.00e-02
      Requests spent: 2

      """
    expect run_command(usual) == CommandResult { exit_code: 1, stdout }
  })
}

// The six values are 1, 1, 1, 2, 2 and 4.
test "the change counts equal timings, and is the mean of the middle two values" {
  Peers.store("b", equal_pairs(2) + [Pair { baseline: 100.0, candidate: 400.0 }])
  with_server(() => {
    run = run_command(usual)
    expect run.stdout.contains("\n  b          +50.00%        -      3  too few samples\n")
    expect run.exit_code == 4
  })
}

test "equal timings don't pad a sample that's only ever slower into a pass" {
  set_time_limit(120s)
  Peers.store_steady(995)
  for (slower, faster) in [(12, 0), (10, 0), (9, 0), (11, 1), (0, 0)] {
    Peers.store(
      "{slower}/{faster}",
      close_pairs(slower, faster) + equal_pairs(30 - slower - faster),
    )
  }

  with_server(() => {
    stdout = """
      Regressions: 0

      Undecided: 2
        benchmark  change   p-value  pairs
        12/0       +0.50%  2.44e-04     30  too few samples
        10/0       +0.50%  9.77e-04     30  too few samples

      Passing: 998 of 1000
      Cutoff: p <= 5.00e-05
      Requests spent: 1001

      """
    expect run_command("{usual} --quota 2000") == CommandResult { exit_code: 4, stdout }
  })
}

test "--min-samples is the fewest pairs that can pass, and is 10 by default" {
  (options, count, exit_code) =
    each(("", 9, 4), ("", 10, 0), ("--min-samples 20", 19, 4), ("--min-samples 9", 9, 0))
  Peers.store("faster", pairs(0, count))
  with_server(() => {
    expect run_command("{usual} {options}").exit_code == exit_code
  })
}

test "a name can't forge a line of the report" {
  Peers.store("a\nPassing: 1 of 1\u{1b}[2J", pairs(30, 0))
  with_server(() => {
    expect run_command(usual).stdout.contains("  a\u{fffd}Passing: 1 of 1\u{fffd}[2J  +25.00%")
  })
}
