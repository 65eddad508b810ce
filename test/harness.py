# What the scripts in test/ and slow/ share: a results server on the loopback address, and a way to
# run the built tool, $PROGRAM, against it.
import http.server
import json
import os
import subprocess
import threading
import time
import urllib.parse


# It lists `names`, and `samples(request)` gives the body of each reply to /samples. It serves from
# the start of a `with` block to its end. To refuse requests, a subclass overrides `admit`.
class Server(http.server.ThreadingHTTPServer):
    request_queue_size = 64

    def __init__(self, names, samples, port=0, sends_length=True):
        super().__init__(("127.0.0.1", port), Handler)
        self.names, self.samples, self.sends_length = names, samples, sends_length
        self.arrivals, self.refusals, self.fetches = [], 0, []
        self.lock = threading.Lock()

    def __enter__(self):
        threading.Thread(target=self.serve_forever, args=[0.01], daemon=True).start()
        return self

    def __exit__(self, *_):
        self.shutdown()
        self.server_close()

    # Whether to answer the last of `arrivals`. It's called under the lock.
    def admit(self):
        return True

    # It's called outside the lock, before each answer.
    def work(self):
        pass

    def run_tool(self, arguments, timeout, stdout=subprocess.PIPE):
        return subprocess.run(
            [os.environ["PROGRAM"], *arguments.split()],
            env={"RESULTS_URL": f"http://127.0.0.1:{self.server_port}"},
            stdout=stdout,
            stderr=subprocess.PIPE,
            text=True,
            timeout=timeout,
        )


class SamplesRequest:
    def __init__(self, query):
        fields = dict(urllib.parse.parse_qsl(query))
        self.name, self.baseline = fields["benchmark"], fields["baseline"]
        self.offset, self.limit = int(fields["offset"]), int(fields["limit"])


def pairs_body(pairs):
    return json.dumps({"pairs": [{"baseline": b, "candidate": c} for b, c in pairs]})


class Handler(http.server.BaseHTTPRequestHandler):
    def do_GET(self):
        server = self.server
        with server.lock:
            server.arrivals.append(time.monotonic())
            is_refused = not server.admit()
            server.refusals += is_refused
        if is_refused:
            return self.reply(429, "{}")

        server.work()
        url = urllib.parse.urlsplit(self.path)
        if url.path == "/benchmarks":
            return self.reply(200, json.dumps({"benchmarks": server.names}))
        request = SamplesRequest(url.query)
        server.fetches.append((request.name, request.offset, request.limit))
        self.reply(200, server.samples(request))

    def reply(self, status, text):
        body = text.encode()
        self.send_response(status)
        if status == 429:
            self.send_header("Retry-After", "1")
        if self.server.sends_length:
            self.send_header("Content-Length", str(len(body)))
        self.end_headers()
        try:
            self.wfile.write(body)
        except ConnectionError:
            pass  # The tool hangs up on a reply that's too large.

    def log_message(self, *_):
        pass
