#!/usr/bin/env python3
# Measures how many runs raise a false alarm, for README.md. Each has 20 unchanged benchmarks, with 5%
# lognormal noise on each timing. After `stet build`, run `PROGRAM=tmp/main slow/false_alarms.py`.
import multiprocessing
import random
import sys
from pathlib import Path

sys.path.insert(0, str(Path(__file__).resolve().parent.parent / "test"))
from harness import Server, pairs_body

RUNS, RATE = 10_000, 0.05
OPTIONS = ["", "--rule-out 1", "--rule-out 1 --near 1", "--rule-out 5"]


# The baseline's name seeds the timings, so each run has its own.
def samples(request):
    rng = random.Random(f"{request.baseline} {request.name} {request.offset}")
    timings = [rng.lognormvariate(0, 0.05) for _ in range(2 * request.limit)]
    return pairs_body(zip(timings[::2], timings[1::2]))


def count_alarms(options):
    alarms = 0
    with Server([f"b{i}" for i in range(20)], samples, sends_length=False) as server:
        for seed in range(RUNS):
            run = server.run_tool(f"run{seed} v2 --fdr {RATE} --quota 100 {options}", timeout=60)
            assert run.returncode in (0, 1, 4) and "a fetch failed" not in run.stdout, run
            alarms += run.returncode == 1
    return alarms


if __name__ == "__main__":
    with multiprocessing.Pool() as pool:
        shares = [alarms / RUNS for alarms in pool.map(count_alarms, OPTIONS)]
    for options, share in zip(OPTIONS, shares):
        print(f"{share:.2%} of {RUNS} runs with {options or 'the defaults'}")

    # This allows two standard errors, since the true share may be just under the rate.
    assert max(shares) <= RATE + 2 * (RATE * (1 - RATE) / RUNS) ** 0.5
