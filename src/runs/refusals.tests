// Whole runs against a server that refuses requests.
import random
import server/scenarios { FakeResponse, Peers, run_command }
import ../helpers { busiest_window, from_100, pairs }
import ../main { with_server }
import ./fake_results { FakeResults, listing }
import ./fixtures { arrival_seconds, arrival_times, rows_of, usual }
import ./throttle { HarshThrottle, Throttle, per_second, refusal }

with scenarios, Peers = FakeResults {}

fn waiting(seconds: Int) -> Text {
  "regressions: the server refused a request, so waiting {seconds}s\n"
}

// ## Announcing a wait

test "a refusal's wait is announced, and a day is the longest" {
  Peers.store("steady", pairs(15, 15))
  Peers.add_fault("steady", refusal(99_999_999))
  with_server(() => {
    since = scenarios.checkpoint()
    process = scenarios.start_command(usual)
    expect process.wait_for_exit(97h) == 4
    expect since.was_logged("the server refused a request, so waiting 86400s")
  })
}

test "a refusal of the listing is announced and waited out" {
  Peers.store_steady(1)
  Peers.add_fault(listing, refusal(2), :next(1))
  with_server(() => {
    run = run_command(usual)
    expect run.exit_code == 0 and run.stderr == waiting(2) and arrival_seconds() == [0, 2, 2]
    expect run.stdout.contains("Passing: 1 of 1\n") and run.stdout.ends_with("Requests spent: 3\n")
  })
}

test "a longer wait is announced as soon as its refusal comes" {
  for name in ["a", "b"] { Peers.store(name, pairs(15, 15)) }
  Peers.add_fault("a", refusal(1, delay_ms: 100), :next(1))
  Peers.add_fault("b", refusal(120, delay_ms: 300), :next(1))
  with_server(() => {
    process = scenarios.start_command(usual)
    expect process.wait_for_exit(400ms) is none and process.stderr() == waiting(1) + waiting(120)
    expect process.wait_for_exit(121s) == 0 and process.stderr() == waiting(1) + waiting(120)
    expect process.stdout().contains("Passing: 2 of 2\n") and Peers.arrivals.size == 5
  })
}

test "requests that are refused together get one notice" {
  Peers.store_steady(8)
  for i in 0..8 {
    Peers.add_fault("steady{i}", FakeResponse { status: 429, delay_ms: 1000 })
  }

  with_server(() => {
    // The first attempts share one. Each fetch's other four go alone, and get one each.
    expect run_command(usual).stderr.lines().size == 1 + 8 * 4
  })
}

test "eight benchmarks that are each refused once, together, get one notice" {
  Peers.store_steady(8)
  for i in 0..8 {
    Peers.add_fault("steady{i}", refusal(5, delay_ms: 100 + i), :next(1))
  }

  with_server(() => {
    run = run_command(usual)
    expect run.exit_code == 0 and run.stderr == waiting(5)
  })
}

// ## Taking turns

test "a healthy server's refusals lose no regression" {
  set_time_limit(120s)
  (throttle, delay_ms) =
    each((per_second(5, 2), 0), (per_second(1, 1), 0), (Throttle.in_hand(2), 50))
  Peers.set_throttle(throttle, delay_ms)
  for i in 0..200 { Peers.store("slow{i}", from_100(90, 110)) }
  with_server(() => {
    stdout = run_command("{usual} --quota 300").stdout
    expect stdout.starts_with("Regressions: 200\n") and stdout.contains("Undecided: 0\n")
    expect busiest_window(arrival_times(), 1m) <= 300
  })
}

test "refusals change no verdict, if the first request after a wait is answered when it's alone" (
  seed: u32,
) {
  set_time_limit(120s)
  var rng = random.new(seed)
  (count, refused_percent) = [(3, 100), (20, 100), (20, 50), (40, 10), (120, 2)][rng.below(5)]
  for i in 0..count {
    Peers.store("b{i}", pairs(15 + rng.below(12), 8) + pairs(30, 30))
  }

  quota = [2, 9, 1000][rng.below(3)]
  delay_ms = [1, 50, 4000][rng.below(3)]
  harsh = HarshThrottle { rng, refused_percent }
  with_server(() => {
    unrefused = run_command("{usual} --quota 1000")
    Peers.set_throttle(:harsh(harsh), delay_ms)
    run = run_command("{usual} --quota {quota} --window 10s")
    expect run.stdout.cut_text("Requests spent").0 == unrefused.stdout.cut_text("Requests spent").0
    expect run.exit_code == unrefused.exit_code
    expect Peers.throttle is :harsh(after) and not after.was_crowded
  })
}

test "a benchmark that's always refused gets five attempts, and the others get one" {
  Peers.store_steady(200)
  Peers.add_fault("steady0", refusal(1))
  with_server(() => {
    run = run_command("{usual} --quota 1000")
    expect rows_of(run.stdout) == ["steady0 0 too few samples a fetch failed"]
    expect run.stdout.contains("a fetch failed: answered 429\n") and run.exit_code == 4
    expect run.stdout.contains("Passing: 199 of 200\n") and run.stdout.ends_with("spent: 205\n")
    expect Peers.fetches.count(fetch => fetch.name == "steady0") == 5
  })
}

test "after a refusal, requests go one at a time, and then build up to 8 again"
    with Peers = FakeResults { delay_ms: 1000 } {
  set_time_limit(120s)
  Peers.store_steady(400)
  Peers.add_fault("steady0", refusal(5), :next(1))
  with_server(() => {
    expect run_command("{usual} --quota 1000").exit_code == 0

    // The listing and the first 8 come before the refusal, and 7 of those count toward the
    // first 50.
    batches = arrival_seconds()[9..].chunks_by(second => second).map(batch => batch.size)
    expect batches.find(2) == 43 and batches[..batches.size - 1].is_sorted()
    expect batches.max() == 8
  })
}

test "after a refusal, a fetch that waits to be retried doesn't hold up the others"
    with Peers = FakeResults { delay_ms: 10 } {
  Peers.add_fault("broken", refusal(5), :next(1))
  Peers.store_broken("broken", 502)
  Peers.store_steady(20)
  with_server(() => {
    expect run_command(usual).stdout.contains("Passing: 20 of 21\n")
    expect arrival_seconds() == List.filled(9, 0) + List.filled(14, 5) + [7, 11, 19]
  })
}

test "whatever fails among refusals, the run ends, and no regression passes" {
  Peers.set_throttle(:in_hand(1), 50)
  for i in 0..3 { Peers.store("slow{i}", from_100(30, 110)) }
  with_server(() => {
    run = simulate(() => run_command(usual))
    if not run.stdout.is_empty() {
      expect run.exit_code is 1 | 4 and run.stdout.contains("Passing: 0 of 3\n")
    }
  })
}
