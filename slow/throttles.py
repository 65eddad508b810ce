#!/usr/bin/env python3
# Runs the built tool on 200 slow benchmarks over real sockets and in real time, against healthy servers
# that refuse requests. After `stet build`, run `PROGRAM=tmp/main slow/throttles.py`. It takes 4 minutes.
import concurrent.futures
import sys
import time
from pathlib import Path

sys.path.insert(0, str(Path(__file__).resolve().parent.parent / "test"))
from harness import Server, pairs_body

NAMES = [f"b{i}" for i in range(200)]
SLOWER = pairs_body([(100, 110)] * 30)


class ThrottledServer(Server):
    def __init__(self, per_second=1000, burst=1000, max_in_hand=1000, delay=0):
        super().__init__(NAMES, lambda _: SLOWER, sends_length=False)
        self.per_second, self.burst, self.max_in_hand, self.delay = per_second, burst, max_in_hand, delay
        self.tokens, self.in_hand = burst, 0

    def admit(self):
        if len(self.arrivals) > 1:
            elapsed = self.arrivals[-1] - self.arrivals[-2]
            self.tokens = min(self.burst, self.tokens + elapsed * self.per_second)
        if self.tokens < 1 or self.in_hand >= self.max_in_hand:
            return False
        self.tokens -= 1
        self.in_hand += 1
        return True

    def work(self):
        time.sleep(self.delay)
        with self.lock:
            self.in_hand -= 1


def check(limits):
    with ThrottledServer(**limits) as server:
        run = server.run_tool("v1 v2 --fdr 0.05 --quota 300", timeout=500)
    arrivals = server.arrivals
    print(f"{limits}: {len(arrivals)} requests in {arrivals[-1] - arrivals[0]:.0f} s")
    assert run.stdout.startswith("Regressions: 200\n") and "Undecided: 0\n" in run.stdout, run
    assert all(later - earlier >= 60 for earlier, later in zip(arrivals, arrivals[300:]))


with concurrent.futures.ThreadPoolExecutor(3) as pool:
    list(pool.map(check, [dict(per_second=5, burst=2), dict(per_second=1, burst=1), dict(max_in_hand=2, delay=0.05)]))
