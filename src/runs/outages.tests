// Whole runs in which many fetches fail: when the tool goes on, and when it stops trying.
import server/scenarios { Peers, run_command }
import ../helpers { close_pairs, from_100, pairs }
import ../main { with_server }
import ./fake_results { FakeResults, stall, status }
import ./fixtures { extra_fetches, usual }

with scenarios, Peers = FakeResults {}

test "when the server stays down, the run stops asking and the rest are undecided" {
  for i in 0..500 { Peers.store_broken("b{i}", 502) }
  with_server(() => {
    run = run_command(usual)
    expect run.exit_code == 4 and run.stdout.contains("Undecided: 500\n")

    // 40 fetches fail, and up to 7 others that were under way use up their attempts too.
    tried = run.stdout.count("answered 502")
    expect 40 <= tried <= 47 and run.stdout.count("not tried") == 500 - tried
    expect run.stdout.ends_with("Requests spent: {1 + tried * 5}\n")
    expect run.stderr
      == "regressions: stopped trying, since the server kept failing: answered 502\n"
  })
}

test "a group of benchmarks that always get a 500 doesn't hide the ones after it" {
  for i in 0..60 { Peers.store_broken("broken{i}", 500) }
  Peers.store_steady(139)
  Peers.store("last", close_pairs(30, 0))
  with_server(() => {
    run = run_command("{usual} --quota 1000")
    expect run.stdout.starts_with("Regressions: 1\n") and run.exit_code == 1
    expect run.stdout.contains("\n  last       +1.00%  9.31e-10     30\n")
    expect run.stdout.contains("Undecided: 60\n") and run.stdout.contains("Passing: 139 of 200\n")
    expect run.stdout.count("too few samples; a fetch failed: answered 500") == 60
  })
}

test "if every fetch gets a 500 each is tried, for few requests, but a 502 ends the fetching" {
  (code, tried, max_spent) = each((500, (200, 200), 400), (502, (40, 50), 241))
  for i in 0..200 { Peers.store_broken("b{i}", code) }
  with_server(() => {
    run = run_command("{usual} --quota 1000")
    expect run.exit_code == 4 and run.stdout.contains("Undecided: 200\n")

    answered = run.stdout.count("answered {code}")
    expect tried.0 <= answered <= tried.1 and run.stdout.count("not tried") == 200 - answered
    expect Peers.arrivals.size <= max_spent
    expect run.stdout.ends_with("Requests spent: {Peers.arrivals.size}\n")
  })
}

test "after a group that gets a 500, a failure of another kind ends the fetching" {
  for i in 0..60 { Peers.store_broken("broken{i}", 500) }
  for i in 0..20 { Peers.store_broken("down{i}", 502) }
  Peers.store("last", pairs(30, 0))
  with_server(() => {
    run = run_command("{usual} --quota 1000")
    expect run.exit_code == 4 and run.stdout.count("answered 500") == 60
    expect 1 <= run.stdout.count("answered 502") <= 8
    expect not Peers.fetches.any(fetch => fetch.name == "last")
  })
}

test "failures that are spread over a suite don't look like an outage" {
  set_time_limit(120s)
  are_others_missing = each(false, true)
  for i in 0..60 {
    Peers.store_broken("broken{i}", 502)
    Peers.store("b{i}", pairs(15, 15))
    if are_others_missing { Peers.add_fault("b{i}", status(404)) }
  }

  Peers.store("slower", pairs(30, 0))
  with_server(() => {
    stdout = run_command("{usual} --quota 1000").stdout
    expect stdout.starts_with("Regressions: 1\n") and stdout.count("answered 502") == 60
    expect not stdout.contains("not tried")
  })
}

test "many missing benchmarks don't look like an outage" {
  for i in 0..100 { Peers.store_broken("gone{i}", 404) }
  Peers.store("slower", pairs(30, 0))
  with_server(() => {
    expect run_command(usual).stdout.starts_with("Regressions: 1\n")
  })
}

test "a late answer ends an outage, so retests go ahead" {
  Peers.store("late", pairs(24, 6) + pairs(60, 0))
  Peers.add_fault("late", stall, :next(4))
  for i in 0..60 { Peers.store_broken("broken{i}", 502) }
  with_server(() => {
    stdout = run_command("{usual} --quota 1000").stdout
    expect stdout.contains("not tried") and extra_fetches() == ["late 30+60"]
  })
}

test "if the tool stops trying again after a late answer, it says so again" {
  Peers.store("late", pairs(30, 0))
  Peers.add_fault("late", stall, :next(4))
  for i in 0..60 {
    Peers.store("slow{i}", pairs(30, 0))
    Peers.add_fault("slow{i}", status(401), :for_extras)
  }

  for i in 0..60 { Peers.store_broken("broken{i}", 502) }
  with_server(() => {
    stop = "regressions: stopped trying, since the server kept failing"
    expect run_command("{usual} --quota 1000 --rule-out 5").stderr
      == "{stop}: answered 502\n{stop}: answered 401\n"
  })
}

test "when the token expires, the run stops asking, and says so" {
  set_time_limit(120s)
  Peers.store_steady(1000)
  for i in 99..1000 { Peers.add_fault("steady{i}", status(401)) }
  with_server(() => {
    run = run_command("{usual} --quota 2000")
    expect run.stdout.contains("Undecided: 901\n") and run.stdout.contains("Passing: 99 of 1000\n")
    expect 140 <= Peers.arrivals.size <= 147 and run.exit_code == 4
    expect run.stdout.ends_with("Requests spent: {Peers.arrivals.size}\n")
    expect run.stderr
      == "regressions: stopped trying, since the server kept failing: answered 401\n"
  })
}

test "if no fetch is left to skip after 40 failures, the tool doesn't say that it stopped" {
  for i in 0..40 { Peers.store_broken("b{i}", 401) }
  with_server(() => {
    run = run_command(usual)
    expect run.stdout.contains("Undecided: 40\n") and run.stdout.ends_with("Requests spent: 41\n")
    expect run.stdout.count("a fetch failed: answered 401\n") == 40
    expect run.stderr.is_empty() and run.exit_code == 4
  })
}

test "one 401, or a group that gets a 403, doesn't look like an expired token" {
  (count, code) = each((1, 401), (60, 403))
  for i in 0..count { Peers.store_broken("denied{i}", code) }
  Peers.store_steady(199 - count)
  Peers.store("slow", from_100(90, 110))
  with_server(() => {
    run = run_command("{usual} --quota 1000")
    expect run.stdout.starts_with("Regressions: 1\n")
      and run.stdout.contains("Undecided: {count}\n")
    expect run.stdout.contains("Passing: {199 - count} of 200\n")
    expect run.stdout.ends_with("Requests spent: 201\n")
    expect run.stderr.is_empty() and run.exit_code == 1
  })
}
