# A results server with made-up timings, which enforces its quota. large_suite.py uses it. To try
# the tool by hand, run `python3 test/results_server.py PORT`, which serves for ten minutes.
import random
import sys
import time

from harness import Server, pairs_body


class ResultsServer(Server):
    def __init__(self, port, size, quota, window):
        super().__init__([f"suite/case_{i}" for i in range(size)], samples, port)
        self.quota, self.window = quota, window

    def admit(self):
        arrivals = self.arrivals
        return len(arrivals) <= self.quota or arrivals[-1] - arrivals[-self.quota - 1] >= self.window


# Of each hundred benchmarks, one is much slower and one is slower by about as much as the noise.
def slowdown(name):
    return {0: 1.15, 1: 1.02}.get(int(name.split("_")[1]) % 100, 1.0)


# The first `count` pairs, in whole nanoseconds, so that there are ties. A few benchmarks are new.
def stored_pairs(name, count):
    rng = random.Random(name)
    available = 4 if name.endswith("199") else count
    return [
        (round(1000 * rng.lognormvariate(0, 0.02)), round(1000 * slowdown(name) * rng.lognormvariate(0, 0.02)))
        for _ in range(min(count, available))
    ]


def samples(request):
    return pairs_body(stored_pairs(request.name, request.offset + request.limit)[request.offset :])


if __name__ == "__main__":
    with ResultsServer(int(sys.argv[1]), size=200, quota=100, window=1):
        time.sleep(600)
