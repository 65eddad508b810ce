#!/usr/bin/env python3
# Measures how many runs raise a false alarm, for README.md. Each has 20 unchanged benchmarks, with 5%
# lognormal noise on each timing. After `stet build`, run `PROGRAM=tmp/main slow/false_alarms.py`.
import http.server
import json
import multiprocessing
import os
import random
import subprocess
import threading
import urllib.parse

RUNS, RATE = 10_000, 0.05
OPTIONS = ["", "--rule-out 1", "--rule-out 1 --near 1", "--rule-out 5"]


# The baseline's name seeds the timings, so each run has its own.
class Handler(http.server.BaseHTTPRequestHandler):
    def do_GET(self):
        query = dict(urllib.parse.parse_qsl(urllib.parse.urlsplit(self.path).query))
        if "benchmark" in query:
            rng = random.Random(f"{query['baseline']} {query['benchmark']} {query['offset']}")
            timings = [rng.lognormvariate(0, 0.05) for _ in range(2 * int(query["limit"]))]
            reply = {"pairs": [{"baseline": b, "candidate": c} for b, c in zip(timings[::2], timings[1::2])]}
        else:
            reply = {"benchmarks": [f"b{i}" for i in range(20)]}
        self.send_response(200)
        self.end_headers()
        self.wfile.write(json.dumps(reply).encode())

    def log_message(self, *_):
        pass


class Server(http.server.HTTPServer):
    request_queue_size = 64


def count_alarms(options):
    server = Server(("127.0.0.1", 0), Handler)
    threading.Thread(target=server.serve_forever, daemon=True).start()
    alarms = 0
    for seed in range(RUNS):
        run = subprocess.run(
            [os.environ["PROGRAM"], *f"run{seed} v2 --fdr {RATE} --quota 100 {options}".split()],
            env={"RESULTS_URL": f"http://127.0.0.1:{server.server_port}"},
            capture_output=True,
            text=True,
            timeout=60,
        )
        assert run.returncode in (0, 1, 4) and "a fetch failed" not in run.stdout, run
        alarms += run.returncode == 1
    return alarms


if __name__ == "__main__":
    with multiprocessing.Pool() as pool:
        shares = [alarms / RUNS for alarms in pool.map(count_alarms, OPTIONS)]
    for options, share in zip(OPTIONS, shares):
        print(f"{share:.2%} of {RUNS} runs with {options or 'the defaults'}")

    # This allows two standard errors, since the true share may be just under the rate.
    assert max(shares) <= RATE + 2 * (RATE * (1 - RATE) / RUNS) ** 0.5
