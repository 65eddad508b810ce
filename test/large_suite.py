#!/usr/bin/env python3
# Runs the built tool on 5,000 benchmarks over real sockets, and compares its report and its requests
# with a plain model that works in exact fractions.
import os
import subprocess
import sys
from bisect import bisect_left, bisect_right
from fractions import Fraction

sys.dont_write_bytecode = True
from results_server import ResultsServer, slowdown, stored_pairs

SIZE, RATE, SAMPLES, MIN_SAMPLES, BUDGET, NEAR = 5000, Fraction(5, 100), 30, 10, 60, 4


def p_value(pairs):
    if len(pairs) < MIN_SAMPLES:
        return Fraction(1)
    changes = [(Fraction(max(b, c), min(b, c)), c < b) for b, c in pairs if b != c]
    spreads = sorted(spread for spread, _ in changes)

    # The number of ways to get each sum of doubled ranks is one 128-bit digit of `ways`.
    ways, observed = 1, 0
    for spread, is_faster in changes:
        rank = bisect_left(spreads, spread) + bisect_right(spreads, spread) + 1
        ways += ways << (128 * rank)
        observed += rank * is_faster
    digit_sum = (ways & ((1 << (128 * (observed + 1))) - 1)) % ((1 << 128) - 1)
    return Fraction(digit_sum, 2 ** len(changes))


def cutoff_of(p_values):
    met = [rank for rank, p in enumerate(sorted(p_values), 1) if p <= RATE * rank / SIZE]
    return RATE * max(met, default=1) / SIZE


def model(names):
    p = {name: p_value(stored_pairs(name, SAMPLES)) for name in names}
    retested, ever_flagged = set(), set()
    while True:
        cutoff = cutoff_of(p.values())
        flagged = {name for name in names if p[name] <= cutoff}
        ever_flagged |= flagged
        near = {name for name in names if cutoff / NEAR <= p[name] <= cutoff * NEAR}
        due = (near | (ever_flagged - flagged)) - retested
        if not due:
            break
        p.update({name: p_value(stored_pairs(name, SAMPLES + BUDGET)) for name in due})
        retested |= due
    too_few = {name for name in names if len(stored_pairs(name, MIN_SAMPLES)) < MIN_SAMPLES}
    return flagged, (near - flagged) | too_few, retested


def names_in(section):
    return {line.split()[0] for line in section.splitlines()[2:]}


server = ResultsServer(int(os.environ["PORT"]), SIZE, quota=400, window=0.5)
run = subprocess.run(
    [os.environ["PROGRAM"], *"v1 v2 --fdr 0.05 --quota 400 --window 500ms".split()],
    env={"RESULTS_URL": f"http://127.0.0.1:{server.server_port}"},
    capture_output=True,
    text=True,
    timeout=300,
)
assert (run.returncode, run.stderr) == (1, ""), run
regressions, undecided, totals = run.stdout.split("\n\n")

flagged, doubtful, retested = model(server.names)
assert names_in(regressions) == flagged, names_in(regressions) ^ flagged
assert names_in(undecided) == doubtful, names_in(undecided) ^ doubtful
assert f"Passing: {SIZE - len(flagged) - len(doubtful)} of {SIZE}\n" in totals, totals
assert {name for name in server.names if slowdown(name) > 1.1} <= flagged

expected = [(name, 0, SAMPLES) for name in server.names] + [(name, SAMPLES, BUDGET) for name in retested]
assert retested and sorted(server.fetches) == sorted(expected)
assert server.refusals == 0, server.refusals
assert f"Requests spent: {len(server.arrivals)}\n" in totals, totals
