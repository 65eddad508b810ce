# A results server with made-up timings, which enforces its quota. large_suite.py uses it. To try
# the tool by hand, run `python3 test/results_server.py PORT`, which serves for ten minutes.
import http.server
import json
import random
import sys
import threading
import time
import urllib.parse


class ResultsServer(http.server.ThreadingHTTPServer):
    request_queue_size = 64

    def __init__(self, port, size, quota, window):
        super().__init__(("127.0.0.1", port), Handler)
        self.names = [f"suite/case_{i}" for i in range(size)]
        self.quota, self.window = quota, window
        self.arrivals, self.refusals, self.fetches = [], 0, []
        self.lock = threading.Lock()
        threading.Thread(target=self.serve_forever, daemon=True).start()

    def admit(self):
        with self.lock:
            now = time.monotonic()
            self.arrivals.append(now)
            is_over = len(self.arrivals) > self.quota and now - self.arrivals[-self.quota - 1] < self.window
            self.refusals += is_over
            return not is_over


# Of each hundred benchmarks, one is much slower and one is slower by about as much as the noise.
def slowdown(name):
    return {0: 1.15, 1: 1.02}.get(int(name.split("_")[1]) % 100, 1.0)


# The first `count` pairs, in whole nanoseconds, so that there are ties. A few benchmarks are new.
def stored_pairs(name, count):
    rng = random.Random(name)
    available = 4 if name.endswith("199") else count
    return [
        (round(1000 * rng.lognormvariate(0, 0.02)), round(1000 * slowdown(name) * rng.lognormvariate(0, 0.02)))
        for _ in range(min(count, available))
    ]


class Handler(http.server.BaseHTTPRequestHandler):
    def do_GET(self):
        if not self.server.admit():
            return self.reply(429, {})
        url = urllib.parse.urlsplit(self.path)
        if url.path == "/benchmarks":
            return self.reply(200, {"benchmarks": self.server.names})
        query = dict(urllib.parse.parse_qsl(url.query))
        name, offset, limit = query["benchmark"], int(query["offset"]), int(query["limit"])
        self.server.fetches.append((name, offset, limit))
        pairs = stored_pairs(name, offset + limit)[offset:]
        self.reply(200, {"pairs": [{"baseline": b, "candidate": c} for b, c in pairs]})

    def reply(self, status, value):
        body = json.dumps(value).encode()
        self.send_response(status)
        self.send_header("Content-Length", str(len(body)))
        self.end_headers()
        self.wfile.write(body)

    def log_message(self, *_):
        pass


if __name__ == "__main__":
    ResultsServer(int(sys.argv[1]), size=200, quota=100, window=1)
    time.sleep(600)
