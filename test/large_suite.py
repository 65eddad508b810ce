#!/usr/bin/env python3
# Runs the built tool on 5,000 benchmarks over real sockets, and compares its report and its requests
# with a plain model that works in exact fractions. It does so without --min-change and --rule-out,
# then with both, and then with --accept for most of the suite.
import os
import sys
from bisect import bisect_left, bisect_right
from fractions import Fraction
from itertools import combinations_with_replacement

sys.dont_write_bytecode = True
from results_server import ResultsServer, slowdown, stored_pairs

SIZE, RATE, SAMPLES, MIN_SAMPLES, BUDGET, NEAR = 5000, Fraction(5, 100), 30, 10, 60, 4
BOUND_RANKS = {30: 152, 90: 1639}


def p_value(pairs, margin):
    if len(pairs) < MIN_SAMPLES:
        return Fraction(1)
    ratios = [Fraction(c, b) / (1 + Fraction(margin) / 100) for b, c in pairs]
    changes = [(max(ratio, 1 / ratio), ratio < 1) for ratio in ratios if ratio != 1]
    spreads = sorted(spread for spread, _ in changes)

    # The number of ways to get each sum of doubled ranks is one 128-bit digit of `ways`.
    ways, observed = 1, 0
    for spread, is_faster in changes:
        rank = bisect_left(spreads, spread) + bisect_right(spreads, spread) + 1
        ways += ways << (128 * rank)
        observed += rank * is_faster
    digit_sum = (ways & ((1 << (128 * (observed + 1))) - 1)) % ((1 << 128) - 1)
    return Fraction(digit_sum, 2 ** len(changes))


# The bound as the report shows it, if that isn't below `rule_out`. Only this uses floats.
def uncleared_bound(pairs, rule_out):
    if rule_out is None or len(pairs) < MIN_SAMPLES:
        return None
    products = sorted(x * y for x, y in combinations_with_replacement([c / b for b, c in pairs], 2))
    bound = f"{100 * (products[-BOUND_RANKS[len(pairs)]] ** 0.5 - 1):+.2f}"
    return bound if Fraction(bound) >= Fraction(rule_out) else None


def cutoff_of(p_values):
    met = [rank for rank, p in enumerate(sorted(p_values), 1) if p <= RATE * rank / SIZE]
    return RATE * max(met, default=1) / SIZE


def model(names, margin, rule_out, accept):
    p = {name: 1 if name in accept else p_value(stored_pairs(name, SAMPLES), margin) for name in names}
    bounds = {name: uncleared_bound(stored_pairs(name, SAMPLES), rule_out) for name in names}
    retested, ever_flagged = set(), set()
    while True:
        cutoff = cutoff_of(p.values())
        flagged = {name for name in names if p[name] <= cutoff}
        ever_flagged |= flagged
        near = {name for name in names if cutoff / NEAR <= p[name] <= cutoff * NEAR}
        uncleared = {name for name in names if bounds[name]} - flagged
        flags_to_retest = ever_flagged - flagged if rule_out is None else ever_flagged
        due = (near | flags_to_retest | uncleared) - retested - accept
        if not due:
            break
        for name in due:
            pairs = stored_pairs(name, SAMPLES + BUDGET)
            p[name], bounds[name] = p_value(pairs, margin), uncleared_bound(pairs, rule_out)
        retested |= due
    too_few = {name for name in names if len(stored_pairs(name, MIN_SAMPLES)) < MIN_SAMPLES}
    could_be = {name: bounds[name] for name in uncleared - near - accept}
    return flagged, (near - flagged) | too_few | (uncleared - accept), retested, could_be


def names_in(section):
    return {line.split()[0] for line in section.splitlines()[2:]}


def check(options, margin, rule_out, accept=frozenset()):
    options += "".join(f" --accept {name}" for name in sorted(accept))
    with ResultsServer(int(os.environ["PORT"]), SIZE, quota=400, window=0.5) as server:
        run = server.run_tool(f"v1 v2 --fdr 0.05 --quota 400 --window 500ms {options}", timeout=300)
    unlisted = sorted(accept - set(server.names))
    warnings = "".join(f'regressions: --accept "{name}": the server doesn\'t list it\n' for name in unlisted)
    assert (run.returncode, run.stderr) == (1, warnings), run
    regressions, undecided, *others, totals = run.stdout.split("\n\n")

    flagged, doubtful, retested, could_be = model(server.names, margin, rule_out, accept)
    assert names_in(regressions) == flagged, names_in(regressions) ^ flagged
    assert names_in(undecided) == doubtful, names_in(undecided) ^ doubtful
    shown = {line.split()[0]: line.split()[-1] for line in undecided.splitlines() if "could be" in line}
    assert shown == {name: f"{bound}%" for name, bound in could_be.items()}, shown
    assert bool(shown) == (rule_out is not None)
    accepted = accept.intersection(server.names) - doubtful
    assert [names_in(section) for section in others] == ([accepted] if accept else [])
    assert f"Passing: {SIZE - len(flagged) - len(doubtful) - len(accepted)} of {SIZE}\n" in totals, totals
    assert {name for name in server.names if slowdown(name) > 1.1} - accept <= flagged

    expected = [(name, 0, SAMPLES) for name in server.names] + [(name, SAMPLES, BUDGET) for name in retested]
    assert retested and sorted(server.fetches) == sorted(expected)
    assert server.refusals == 0, server.refusals
    assert f"Requests spent: {len(server.arrivals)}\n" in totals, totals


check("", "0", None)
check("--min-change 1 --rule-out 1.75", "1", "1.75")

# Half of these names aren't listed.
check("", "0", None, {f"suite/case_{i}" for i in range(2 * SIZE) if i % 7})
