// The client for the results server. README.md describes its two routes.
import json { Json }
import tasks
import web
import ./failures { Effort, FailedRequest }
import ./line { Place, Turns }
import ./notice
import ./outage { Outage }
import ./pacer { Quota }
import ./timings { Pair }

const timeout = 30s

const get_request = web.Request {
  allow_close_delimited: true,  // `check_body` checks that such a body is whole
  truncate_body: true,          // this keeps Retry-After when an error's body breaks off
}

pub data Builds { baseline: Text, candidate: Text }

pub type Server { api: web.Client, builds: Builds, window: Duration }
  // The quota has to see every request. The library would send some by itself: after a failure if
  // it had a `retry`, and when a pooled connection turns out to be closed.
  claim @api.retry is none and @api.network is some(network) and network.reuse is some(:never)

// Why a fetch gave nothing, in words for the user.
pub data FetchError { message: Text }

const interrupted = FetchError { message: "the wait was interrupted" }

// `window` is the length of the quota's window.
pub fn Server.new(take api: web.Client, take builds: Builds, window: Duration) -> Server {
  network = web.Network { reuse: :never }
  Server { api: web.Client { ..api, timeout, retry: none, network }, builds, window }
}

data Listing is Json { benchmarks: List<Text> }
data Samples is Json { pairs: List<Pair> }

// Returns each name once, in the server's order.
pub fn Server.benchmark_names(self) -> List<Text> {
  claim if succeeds {
    any parse<Listing>(_) returned listing {
      result.all(name => listing.benchmarks.has(name))
        and listing.benchmarks.all(name => result.has(name))
    }
  }

  claim if succeeds {
    every i in 0..result.size { not result[..i].has(result[i]) }
  }

  response = @get("/benchmarks?baseline={@builds.baseline}&candidate={@builds.candidate}")
  Set.of(parse<Listing>(response).benchmarks).keys()
}

// Returns the `limit` pairs that follow the first `offset`, or fewer if the server has no more.
pub fn Server.pairs(self, name: Str, offset: Size, limit: Int) -> List<Pair> {
  claim if succeeds { result.size <= limit }
  claim if succeeds {
    any parse<Samples>(_) returned samples { identical(samples.pairs, result) }
  }

  Builds { baseline, candidate } = @builds
  response = @get(
    "/samples?benchmark={name}&baseline={baseline}&candidate={candidate}&offset={offset}&limit={limit}"
  )
  pairs = parse<Samples>(response).pairs
  if pairs.size > limit {
    fail FetchError { message: "the server sent {pairs.size} pairs when asked for {limit}" }
  }

  pairs
}

fn parse<T: Json + Owned>(response: web.Response) -> T {
  response.parse_json<T>() catch e { fail FetchError { message: e.operator_message() } }
}

// Makes one fetch unless an outage rules that out, and tells `Outage` how it ended.
fn Server.get(self, path: Url) -> web.Response {
  effort = Outage.effort()
  if effort is :no_attempt {
    announce_stop()
    fail FetchError { message: "not tried, since the server kept failing" }
  }

  response = @send_with_retries(path, effort) catch FailedRequest(last) {
    Outage.note_failure(last)
    fail FetchError { message: last.message }
  }

  Outage.note_answer()
  response
}

fn announce_stop() {
  if Outage.note_stop() is some(latest) {
    notice.print("stopped trying, since the server kept failing: {latest}")
  }
}

fn Server.send_with_retries(self, path: Url, effort_at_start: Effort) -> web.Response {
  var attempt = 1, place = line.join()
  loop {
    sent = check_body(@send_paced(path, place))
    failure = match take failures.classify(get_request, sent) {
      :done(response) => return response
      :failed(failed) => failed
    }

    // The other fetches have to wait even if this was the last attempt.
    if failure.kind.retry is :after_pause { @pause_all(failure.asked_wait) }
    if not failure.kind.is_retried(attempt, effort_at_start, Outage.effort()) { fail failure }
    if failure.kind.retry is :after_backoff {
      _ = take place  // The others needn't wait too.
      sleep(failures.backoff_after(attempt))
      place = line.join()
    }

    attempt += 1
  }
}

// Keeps a 2xx from counting as a response unless it has its whole body.
fn check_body(take sent: web.SendResult) -> web.SendResult {
  if sent is :response(response) and response.ok() {
    if response.truncated { return :too_large(response.status, :body) }

    // A body with no length ends when the connection does, so only its JSON shows that it all came.
    if response.maybe_truncated {
      _ = json.parse(response.body) catch e {
        if e.cause is :not_json { return :truncated(response.status, :ended_early) }
      }
    }
  }

  sent
}

// If the server doesn't say how long to wait, a whole window is sure to renew the quota.
fn Server.pause_all(self, asked: Duration) {
  Turns.note_refusal()
  pause = if asked > 0s { asked } else { @window }
  if Quota.pause(Clock.monotonic(), pause) {
    notice.print("the server refused a request, so waiting {pause}")
  }
}

// Sends one request, and accounts for it in the quota.
fn Server.send_paced(self, path: Url, place: Place) -> web.SendResult {
  claim before web.Client.send(_, _, _) { last Quota.try_start returned :allowed }
  claim web.Client.send.calls.size <= 1 and web.Http.send.calls.size <= 1
  claim before web.Client.send(_, _, request) { request.max_redirects == 0 }

  // The time that the pacer gets for a request's end is read once it has ended.
  claim before Quota.finish(end) {
    web.Client.send returned _
      and after web.Client.send(_, _, _) returned _ { Clock.monotonic returned end }
  }

  // Its share of the quota is either spent or given back, and only given back if nothing was sent.
  claim if succeeds { Quota.finish.calls.size + Quota.release.calls.size == 1 }
  claim if succeeds {
    Quota.release called == (result is :not_sent(_) | :invalid(_))
  }

  claim if succeeds {
    last web.Client.send returned sent and identical(sent, result)
  }

  claim if fails { web.Client.send never called }

  wait_to_send(place)
  sent = @api.send(path, get_request)
  if sent is :not_sent(_) | :invalid(_) { Quota.release() } else { Quota.finish(Clock.monotonic()) }
  sent
}

// Waits until it's this fetch's turn in the line, and the pacer lets a request start too.
fn wait_to_send(place: Place) {
  claim before Quota.try_start(now) { last Clock.monotonic returned time and time == now }

  // A refusal during the sleep may take the turn away again.
  loop {
    if not place.wait_for_turn() { fail interrupted }
    :wait(delay) = Quota.try_start(Clock.monotonic()) else return
    sleep(delay)
  }
}

fn sleep(delay: Duration) {
  if tasks.sleep(delay) is not :woke { fail interrupted }
}
