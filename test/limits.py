#!/usr/bin/env python3
# Runs the built tool on the largest reply that it accepts, on a benchmark with very many pairs, and
# with nowhere to write its report.
import os
import subprocess
import sys
import time

sys.dont_write_bytecode = True
from harness import Server, pairs_body

MAX_REPLY_BYTES = 16 << 20
FASTER = pairs_body([(2, 1)] * 30)
PADDED = {"largest": FASTER.rjust(MAX_REPLY_BYTES), "too_large": FASTER.rjust(MAX_REPLY_BYTES + 1)}


# `bodies` has the reply for each benchmark.
def run(bodies, options="", stdout=subprocess.PIPE):
    with Server(list(bodies), lambda request: bodies[request.name], int(os.environ["PORT"])) as server:
        return server.run_tool(f"v1 v2 --fdr 0.05 --quota 10 {options}", timeout=120, stdout=stdout)


printed = run(PADDED)
assert (printed.returncode, printed.stderr) == (4, ""), printed
_, undecided, totals = printed.stdout.split("\n\n")
assert undecided.startswith("Undecided: 1\n") and "\n  too_large " in undecided, undecided
assert "too few samples; a fetch failed: responded with 200, but its body is over" in undecided, undecided
assert "Passing: 1 of 2\n" in totals and "Requests spent: 3\n" in totals, totals

reader, writer = os.pipe()
os.close(reader)
lost = run(PADDED, stdout=writer)
assert lost.returncode == 3 and "the report is incomplete" in lost.stderr, lost

# The ratios are all different, and their logarithms are spread evenly around that of 1.2.
for count, bound in ((20_000, "20.28"), (300_000, "20.07")):
    bodies = {"many": pairs_body((1, 1.2 * 2 ** (i / (count - 1) - 0.5)) for i in range(count))}
    started = time.monotonic()
    many = run(bodies, f"--samples {count}")
    assert time.monotonic() - started < 10
    assert many.returncode == 1, many
    assert many.stdout.splitlines()[2].split() == ["many", "+20.00%", "1.00e-18", str(count)], many

    # The pairs are slower, but not by the margin, so the bound decides.
    started = time.monotonic()
    sized = run(bodies, f"--samples {count} --budget 0 --min-change 20 --rule-out 20")
    assert time.monotonic() - started < 10
    assert sized.returncode == 4 and f"  {count}  could be +{bound}%\n" in sized.stdout, sized
