// Whole runs, for when their requests go out.
import server/scenarios { Peers, run_command }
import ../helpers { busiest_window, pairs }
import ../main { with_server }
import ./fake_results { FakeResults }
import ./fixtures { arrival_seconds, arrival_times, extra_fetches, usual }

with scenarios, Peers = FakeResults {}

test "a suite that's larger than the quota uses each window in full" {
  for i in 0..24 { Peers.store("b{i}", pairs(15, 15)) }
  with_server(() => {
    expect run_command("{usual} --quota 10 --window 30s").exit_code == 0
    expect arrival_seconds() == List.filled(10, 0) + List.filled(10, 30) + List.filled(5, 60)
  })
}

test "without --window, the quota is for a minute" {
  for i in 0..4 { Peers.store("b{i}", pairs(15, 15)) }
  with_server(() => {
    expect run_command("{usual} --quota 2").exit_code == 0
    expect arrival_seconds() == [0, 0, 60, 60, 120]
  })
}

test "first fetches and retests both go out 8 at a time"
    with Peers = FakeResults { delay_ms: 1000 } {
  for i in 0..20 { Peers.store("b{i}", pairs(21, 9) + pairs(60, 0)) }
  with_server(() => {
    expect run_command(usual).exit_code == 1 and extra_fetches().size == 20

    // The first request is the listing.
    seconds = arrival_seconds()[1..]
    expect seconds.chunks_by(second => second).map(batch => batch.size) == [8, 8, 4, 8, 8, 4]
  })
}

test "whatever fails, no regression passes, and the quota and the budget hold" {
  Peers.store("slower", pairs(22, 8) + pairs(100, 0))
  Peers.store("steady", pairs(15, 15))
  Peers.store("new", pairs(0, 3))
  with_server(() => {
    run = simulate(() => run_command("{usual} --quota 2 --window 10s"))
    if not run.stdout.is_empty() {
      expect run.exit_code is 1 | 4
      expect run.stdout.contains("\n  slower ") and run.stdout.contains("\n  new ")
    }

    expect extra_fetches().all(fetch => fetch == "slower 30+60")
    expect busiest_window(arrival_times(), 10s) <= 2
  })
}
