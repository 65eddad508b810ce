#!/usr/bin/env python3
# Runs the built tool on the largest reply that it accepts, on a benchmark with very many pairs, and
# with nowhere to write its report.
import http.server
import json
import os
import subprocess
import threading
import time
import urllib.parse

MAX_REPLY_BYTES = 16 << 20
FASTER = json.dumps({"pairs": [{"baseline": 2, "candidate": 1}] * 30})
REPLIES = {"largest": FASTER.rjust(MAX_REPLY_BYTES), "too_large": FASTER.rjust(MAX_REPLY_BYTES + 1)}


class Handler(http.server.BaseHTTPRequestHandler):
    def do_GET(self):
        name = dict(urllib.parse.parse_qsl(urllib.parse.urlsplit(self.path).query)).get("benchmark")
        body = (REPLIES[name] if name else json.dumps({"benchmarks": list(REPLIES)})).encode()
        self.send_response(200)
        self.send_header("Content-Length", str(len(body)))
        self.end_headers()
        try:
            self.wfile.write(body)
        except ConnectionError:
            pass  # The tool hangs up on a reply that's too large.

    def log_message(self, *_):
        pass


def run(stdout, *options):
    return subprocess.run(
        [os.environ["PROGRAM"], *"v1 v2 --fdr 0.05 --quota 10".split(), *options],
        env={"RESULTS_URL": f"http://127.0.0.1:{server.server_port}"},
        stdout=stdout,
        stderr=subprocess.PIPE,
        text=True,
        timeout=120,
    )


server = http.server.ThreadingHTTPServer(("127.0.0.1", int(os.environ["PORT"])), Handler)
threading.Thread(target=server.serve_forever, daemon=True).start()

printed = run(subprocess.PIPE)
assert (printed.returncode, printed.stderr) == (4, ""), printed
_, undecided, totals = printed.stdout.split("\n\n")
assert undecided.startswith("Undecided: 1\n") and "\n  too_large " in undecided, undecided
assert "too few samples; a fetch failed: responded with 200, but its body is over" in undecided, undecided
assert "Passing: 1 of 2\n" in totals and "Requests spent: 3\n" in totals, totals

reader, writer = os.pipe()
os.close(reader)
lost = run(writer)
assert lost.returncode == 3 and "the report is incomplete" in lost.stderr, lost

# The ratios are all different, and their logarithms are spread evenly around that of 1.2.
for count, bound in ((20_000, "20.28"), (300_000, "20.07")):
    pairs = [{"baseline": 1, "candidate": 1.2 * 2 ** (i / (count - 1) - 0.5)} for i in range(count)]
    REPLIES = {"many": json.dumps({"pairs": pairs})}
    started = time.monotonic()
    many = run(subprocess.PIPE, "--samples", str(count))
    assert time.monotonic() - started < 10
    assert many.returncode == 1, many
    assert many.stdout.splitlines()[2].split() == ["many", "+20.00%", "1.00e-18", str(count)], many

    # The pairs are slower, but not by the margin, so the bound decides.
    started = time.monotonic()
    sized = run(subprocess.PIPE, "--samples", str(count), *"--budget 0 --min-change 20 --rule-out 20".split())
    assert time.monotonic() - started < 10
    assert sized.returncode == 4 and f"  {count}  could be +{bound}%\n" in sized.stdout, sized
