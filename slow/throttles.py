#!/usr/bin/env python3
# Runs the built tool on 200 slow benchmarks over real sockets and in real time, against healthy servers
# that refuse requests. After `stet build`, run `PROGRAM=tmp/main slow/throttles.py`. It takes 4 minutes.
import concurrent.futures
import http.server
import json
import os
import subprocess
import threading
import time

LISTING = {"benchmarks": [f"b{i}" for i in range(200)]}
SAMPLES = {"pairs": [{"baseline": 100, "candidate": 110}] * 30}


class Server(http.server.ThreadingHTTPServer):
    request_queue_size = 64

    def __init__(self, per_second=1000, burst=1000, max_in_hand=1000, delay=0):
        super().__init__(("127.0.0.1", 0), Handler)
        self.per_second, self.burst, self.max_in_hand, self.delay = per_second, burst, max_in_hand, delay
        self.tokens, self.in_hand, self.arrivals = burst, 0, []
        self.lock = threading.Lock()
        threading.Thread(target=self.serve_forever, daemon=True).start()

    def serve(self):
        with self.lock:
            now = time.monotonic()
            if self.arrivals:
                self.tokens = min(self.burst, self.tokens + (now - self.arrivals[-1]) * self.per_second)
            self.arrivals.append(now)
            if self.tokens < 1 or self.in_hand >= self.max_in_hand:
                return False
            self.tokens -= 1
            self.in_hand += 1
        time.sleep(self.delay)
        with self.lock:
            self.in_hand -= 1
        return True


class Handler(http.server.BaseHTTPRequestHandler):
    def do_GET(self):
        self.send_response(200 if self.server.serve() else 429)
        self.send_header("Retry-After", "1")
        self.end_headers()
        self.wfile.write(json.dumps(LISTING if self.path.startswith("/benchmarks") else SAMPLES).encode())

    def log_message(self, *_):
        pass


def check(limits):
    server = Server(**limits)
    run = subprocess.run(
        [os.environ["PROGRAM"], *"v1 v2 --fdr 0.05 --quota 300".split()],
        env={"RESULTS_URL": f"http://127.0.0.1:{server.server_port}"},
        capture_output=True,
        text=True,
        timeout=500,
    )
    arrivals = server.arrivals
    print(f"{limits}: {len(arrivals)} requests in {arrivals[-1] - arrivals[0]:.0f} s")
    assert run.stdout.startswith("Regressions: 200\n") and "Undecided: 0\n" in run.stdout, run
    assert all(later - earlier >= 60 for earlier, later in zip(arrivals, arrivals[300:]))


with concurrent.futures.ThreadPoolExecutor(3) as pool:
    list(pool.map(check, [dict(per_second=5, burst=2), dict(per_second=1, burst=1), dict(max_in_hand=2, delay=0.05)]))
