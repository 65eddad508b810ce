// Whole runs, for which benchmarks get extra samples, and what comes of those.
import server/scenarios { CommandResult, Peers, run_command }
import ../helpers { close_pairs, pairs }
import ../main { with_server }
import ./fake_results { FakeResults, status }
import ./fixtures { extra_fetches, rows_of, usual }

with scenarios, Peers = FakeResults {}

// At first "real" has p = 0.008 and the flukes have 0.021. The cutoff falls 51-fold when they
// clear.
fn FakeResults.store_real_among_flukes(edit self) {
  @store("real", close_pairs(22, 8) + close_pairs(60, 0))
  for i in 0..50 { @store("fluke{i}", close_pairs(21, 9) + close_pairs(25, 35)) }
  @store_steady(49)
}

// ## Which are retested

// The first cutoff is 0.03. 22 slower pairs of 30 have p = 0.008, and 20 have p = 0.049.
test "only those near the cutoff get extra samples, which may settle them either way" {
  Peers.store("real", pairs(22, 8) + pairs(100, 0))
  Peers.store("fluke", pairs(22, 8) + pairs(0, 100))
  Peers.store("unclear", pairs(20, 10) + pairs(33, 27) + pairs(100, 0))
  Peers.store("steady", pairs(15, 15) + pairs(100, 0))
  Peers.store("obvious", pairs(30, 0) + pairs(0, 100))
  with_server(() => {
    stdout = """
      Regressions: 2
        benchmark   change   p-value  pairs
        real       +25.00%  7.00e-17     90
        obvious    +25.00%  9.31e-10     30

      Undecided: 1
        benchmark  change   p-value  pairs
        unclear    +0.00%  5.67e-02     90  near the cutoff

      Passing: 2 of 5
      Cutoff: p <= 2.00e-02
      Requests spent: 9

      """
    expect run_command(usual) == CommandResult { exit_code: 1, stdout }
    expect extra_fetches() == ["fluke 30+60", "real 30+60", "unclear 30+60"]
  })
}

// 22 slower pairs of 30 have p = 0.00806. In a suite of one, the cutoff is the rate.
test "--near says how far from the cutoff a retest reaches, and is 4 by default" {
  (options, is_retested) = each(
    ("--fdr 0.0020", false),
    ("--fdr 0.0021", true),
    ("--fdr 0.032", true),
    ("--fdr 0.033", false),
    ("--fdr 0.0020 --near 5", true),
    ("--fdr 0.0021 --near 3", false),
    ("--fdr 0.032 --near 3", false),
    ("--fdr 0.033 --near 5", true),
  )
  Peers.store("b", pairs(22, 8) + pairs(60, 0))
  with_server(() => {
    _ = run_command("{usual} {options}")
    expect extra_fetches().size == Int(is_retested)
  })
}

test "a benchmark gets extra samples when retests move the cutoff near it" {
  // The cutoff starts at 0.01, and rises to 0.02 once the first two are flagged.
  Peers.store("first", pairs(21, 9) + pairs(9, 0))  // p = 0.021
  Peers.store("second", pairs(21, 9) + pairs(9, 0))
  Peers.store("late", pairs(20, 10) + pairs(9, 0))  // p = 0.049
  Peers.store("steady", pairs(15, 15))
  Peers.store("faster", pairs(0, 30))
  with_server(() => {
    expect run_command("{usual} --budget 7").stdout.starts_with("Regressions: 3\n")
    expect extra_fetches() == ["first 30+7", "late 30+7", "second 30+7"]
    expect Peers.fetches.last()?.name == "late"
  })
}

test "a benchmark that loses its flag is retested, however far the cutoff has dropped" {
  (rate, cutoff) = each(("0.05", "5.00e-04"), ("0.08", "8.00e-04"))
  Peers.store_real_among_flukes()
  with_server(() => {
    stdout = """
      Regressions: 1
        benchmark  change   p-value  pairs
        real       +1.00%  7.00e-17     90

      Undecided: 0

      Passing: 99 of 100
      Cutoff: p <= {cutoff}
      Requests spent: 152

      """
    expect run_command("v1 v2 --fdr {rate} --quota 1000") == CommandResult { exit_code: 1, stdout }
  })
}

// README.md warns of this. At 0.08 the real ones get their retest a round later, and meanwhile the
// cutoff dips near "lucky", whose own retest clears it.
test "a whole run at a higher rate can lose a flag" {
  Peers.store("lucky", pairs(24, 6) + pairs(0, 60))
  for i in 0..5 { Peers.store("real{i}", pairs(22, 8) + pairs(60, 0)) }
  for i in 0..50 { Peers.store("fluke{i}", pairs(21, 9) + pairs(25, 35)) }
  Peers.store_steady(44)
  (rate, flag_count) = each(("0.05", 6), ("0.08", 5))
  with_server(() => {
    stdout = run_command("v1 v2 --fdr {rate} --quota 1000").stdout
    expect stdout.starts_with("Regressions: {flag_count}\n")
    expect stdout.contains("lucky") == (rate == "0.05")
  })
}

test "no extra request is made without a budget, or once the server has run out" {
  (stored, options) = each((pairs(20, 10) + pairs(60, 0), "--budget 0"), (pairs(20, 9), ""))
  Peers.store("b", stored)
  with_server(() => {
    run = run_command("v1 v2 --fdr 0.02 --quota 100 {options}")
    expect run.exit_code == 4
      and run.stdout.contains("near the cutoff")
      and extra_fetches().is_empty()
  })
}

// ## Retests that fail

test "if a retest can't be fetched, the first test stands and the report says so" {
  Peers.store("flagged", pairs(22, 8) + pairs(0, 60))
  Peers.store("unclear", pairs(20, 10) + pairs(60, 0))
  Peers.store("steady", pairs(15, 15))
  for name in ["flagged", "unclear"] { Peers.add_fault(name, status(410), :for_extras) }
  with_server(() => {
    stdout = """
      Regressions: 1
        benchmark   change   p-value  pairs
        flagged    +25.00%  8.06e-03     30  a fetch failed: answered 410

      Undecided: 1
        benchmark  change   p-value  pairs
        unclear    +0.00%  4.94e-02     30  near the cutoff; a fetch failed: answered 410

      Passing: 1 of 3
      Cutoff: p <= 1.67e-02
      Requests spent: 6

      """
    expect run_command(usual) == CommandResult { exit_code: 1, stdout }
  })
}

// The cutoff starts at 0.02, and falls to 0.01 once the flukes are cleared. That leaves "real", at
// p = 0.049, no longer near it.
test "a benchmark whose retest failed stays undecided when the cutoff moves away" {
  Peers.store("real", pairs(20, 10) + pairs(60, 0))
  Peers.add_fault("real", status(410), :for_extras)
  for i in 0..2 {
    Peers.store("fluke{i}", pairs(22, 8) + pairs(25, 35))
    Peers.store("steady{i}", pairs(15, 15))
  }

  with_server(() => {
    stdout = """
      Regressions: 0

      Undecided: 1
        benchmark  change   p-value  pairs
        real       +0.00%  4.94e-02     30  too few samples; a fetch failed: answered 410

      Passing: 4 of 5
      Cutoff: p <= 1.00e-02
      Requests spent: 9

      """
    expect run_command(usual) == CommandResult { exit_code: 4, stdout }
  })
}

test "a benchmark doesn't pass if its retest failed" {
  Peers.store_real_among_flukes()
  Peers.add_fault("real", status(404), :for_extras)
  (rate, cutoff) = each(("0.05", "5.00e-04"), ("0.08", "8.00e-04"))
  with_server(() => {
    stdout = """
      Regressions: 0

      Undecided: 1
        benchmark  change   p-value  pairs
        real       +1.00%  8.06e-03     30  too few samples; a fetch failed: answered 404

      Passing: 99 of 100
      Cutoff: p <= {cutoff}
      Requests spent: 152

      """
    expect run_command("v1 v2 --fdr {rate} --quota 1000") == CommandResult { exit_code: 4, stdout }
  })
}

// The flukes' retests are answered, and then 60 others fail. Only then has "real" lost its flag.
test "a benchmark doesn't pass if its retest wasn't tried" {
  Peers.store("real", pairs(24, 6) + pairs(60, 0))  // p = 0.00072
  for i in 0..200 { Peers.store("fluke{i}", pairs(21, 9) + pairs(0, 60)) }
  for i in 0..60 {
    Peers.store("broken{i}", pairs(20, 10))
    Peers.add_fault("broken{i}", status(502), :for_extras)
  }

  with_server(() => {
    run = run_command("v1 v2 --fdr 0.04 --quota 1000")
    expect run.exit_code == 4 and run.stdout.contains("Passing: 200 of 261\n")
    expect rows_of(run.stdout).has("real 30 too few samples a fetch failed")
    expect not extra_fetches().has("real 30+60")
  })
}
