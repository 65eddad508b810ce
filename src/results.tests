// These run the real HTTP client against a scripted server, on simulated sockets.
import client
import fake_net
import rate_limit { WindowLimit }
import system { FakeLog }
import test_peers { Step, response_steps, with_peers }
import tls { Tls }
import ./helpers { busiest_window }

with Log = FakeLog.new(), fake_net, Http = client.new_pool(quiet: true), Turns = line.Line.new()

const one_pair = `{"pairs": [{"baseline": 100, "candidate": 125.5}]}`
const roomy = WindowLimit { n: 100, per: 1m }

// ## Making calls

type Scheme = http | https

fn test_server(quota: WindowLimit, scheme: Scheme = :http) -> Server {
  url: Url = if scheme is :https { "https://results:80" } else { "http://results:80" }
  api = web.Client { site: web.site(url) }
  Server.new(api, Builds { baseline: "v1", candidate: "pr/7" }, quota.per)
}

type Call = names | pairs

// Returns what was fetched, or why nothing was.
fn Call.make(self, server: Server) -> Text {
  match self {
    :names => server.benchmark_names().join(" ")
    :pairs => "{server.pairs("a&b c", 30, 2).size} fetched"
  } catch e {
    e.message
  }
}

data Arrival { at_ms: Int, request_line: Text }
type Run { answers: List<Text>, arrivals: List<Arrival>, spent: Size }

// Makes `count` calls at once. `respond` gets the arrivals so far, and answers the last of them.
fn run_calls(
  count: Size,
  call: Call,
  respond: fn([Arrival]) -> List<Step>,
  quota: WindowLimit = roomy,
  dials: List<fake_net.ConnectOutcome> = [],
  scheme: Scheme = :http,
  streak: outage.Streak = outage.Streak.new(),
) -> Run {
  server = test_server(quota, scheme)
  var arrivals = List<Arrival>()
  outcome = with_peers(
    24h,
    [test_peers.Server { port: 80, dials }],
    [],
    (event, received) => {
      request = test_peers.read_http_message(edit received) else return []
      arrivals.push(Arrival { at_ms: event.at_ms, request_line: request.lines()[0] })
      respond(arrivals)
    },
    () => with Quota = pacer.Pacer.new(quota), Outage = copy streak {
      answers = tasks.map_index(count, _ => call.make(server))
      (answers, Quota.requests_spent())
    },
  )
  (answers, spent) = outcome.result else panic("the calls never ended")
  Run { answers, arrivals, spent }
}

fn Run.seconds(self) -> List<Int> { @arrivals.map(arrival => arrival.at_ms / 1000) }

data Fetch { answer: Text, attempts: Size }

// Makes a fetch for each list of replies, one after another. With no sockets, it's much quicker
// than `run_calls`.
fn fetch_in_order(scripts: [List<web.SendResult>]) -> List<Fetch> {
  server = test_server(roomy)
  with Quota = pacer.Pacer.new(roomy), Outage = outage.Streak.new() {
    scripts.map(replies => {
      var http = web.FakeHttp { replies }
      answer = with Http = edit http { Call.pairs.make(server) }
      Fetch { answer, attempts: http.sent.size }
    })
  }
}

// ## Scripted replies

// HTTP's three ways to mark where a body ends, and the last of them in HTTP/1.0 too.
type Framing = length | chunks | closing | closing_in_1_0

// `head` is the status and any headers, each with its line break.
fn Framing.reply(self, head: Str, body: Str) -> List<u8> {
  rest = match self {
    :length => "content-length: {body.size}\r\n\r\n{body}"
    :chunks => "transfer-encoding: chunked\r\n\r\n{body.size.hex(1)}\r\n{body}\r\n0\r\n\r\n"
    :closing | :closing_in_1_0 => "\r\n{body}"
  }

  version = if self is :closing_in_1_0 { "1.0" } else { "1.1" }
  concat(["HTTP/{version} {head}", rest])
}

fn send_and_close(bytes: [u8]) -> List<Step> {
  [Step { action: :send(copy bytes) }, Step { action: :close }]
}

fn without_body(head: Str) -> List<Step> { send_and_close(Framing.length.reply(head, "")) }

fn refusal(status: Int, retry_after: Int) -> List<Step> {
  without_body("{status} No\r\nretry-after: {retry_after}\r\n")
}

// ## Requests and retries

test "a request names the benchmark, the builds and the range" {
  run = run_calls(1, :pairs, _ => response_steps(5, 200, one_pair))
  expect run.answers == ["1 fetched"] and run.spent == 1
  expect run.arrivals[0].request_line
    == "GET /samples?benchmark=a%26b%20c&baseline=v1&candidate=pr%2F7&offset=30&limit=2 HTTP/1.1"
}

test "a name that's listed twice is one benchmark" {
  listing = `{"benchmarks": ["b", "a", "b"]}`
  run = run_calls(1, :names, _ => response_steps(5, 200, listing))
  expect run.answers == ["b a"]
}

test "a reply that can't be used fails without a retry" {
  pair = `{"baseline": 1, "candidate": 2}`
  (status, body, reason) = each(
    (404, "", "404"),
    (401, "", "401"),
    (200, "<html>", "JSON"),
    (200, `{"pairs": [{"baseline": 0, "candidate": 2}]}`, "positive"),
    (200, `{"pairs": [{"baseline": 1}]}`, "candidate"),
    (200, "\{\"pairs\": [{pair}, {pair}, {pair}]}", "3 pairs when asked for 2"),
  )
  run = run_calls(1, :pairs, _ => response_steps(5, status, body))
  expect run.answers[0].contains(reason) and run.spent == 1
}

test "a failing server gets five attempts, with longer waits between them" {
  run = run_calls(1, :pairs, _ => response_steps(5, 500, ""))
  expect run.answers[0].contains("500") and run.seconds() == [0, 1, 3, 7, 15] and run.spent == 5
}

test "a server that never answers gets 30 s for each attempt" {
  run = run_calls(1, :pairs, _ => [])
  expect run.seconds() == [0, 31, 63, 97, 135] and run.spent == 5
}

test "only a status that may pass is retried" {
  for status in 201..600 {
    fetch = fetch_in_order([[web.reply(u16(status)), web.reply(200, one_pair)]])[0]
    is_retried = status is 408 | 425 | 429 | 499 | 500..=599
    expect (status, fetch.answer == "1 fetched", fetch.attempts)
      == (status, is_retried, 1 + Int(is_retried))
  }
}

test "a server can say that a retry won't help" {
  head = "500 No\r\nx-should-retry: false\r\n"
  run = run_calls(1, :pairs, _ => without_body(head))
  expect run.answers[0].contains("500") and run.spent == 1
}

test "a redirect isn't followed, since the quota wouldn't count that request" {
  head = "{each(302, 307)} Moved\r\nlocation: /moved\r\n"
  run = run_calls(1, :pairs, _ => without_body(head))
  expect run.answers[0].contains("answered 30") and run.arrivals.size == 1 and run.spent == 1
}

// ## Refusals and the quota

test "a refusal holds back every call, for as long as the server asks or else for a window" {
  (reply, wait) = each(
    (refusal(429, 90), 90),
    (refusal(503, 7), 7),
    (refusal(507, 7), 7),
    (refusal(429, 0), 60),
    (response_steps(0, 429, ""), 60),
  )

  // The second call's connection is refused, so it's ready to try again after a second.
  run = run_calls(
    2,
    :pairs,
    arrivals => if arrivals.size == 1 { reply } else { response_steps(5, 200, one_pair) },
    dials: [:delay(0), :refused(:not_listening), :delay(0)],
  )
  expect run.answers == ["1 fetched", "1 fetched"]
  expect run.seconds() == [0, wait, wait] and run.spent == 3
}

// Each is how many tenths of a second a refusal comes after the one before, and its wait in
// seconds.
type Refusals = List<(Tenths, WaitSeconds)> where 1 <= it.size <= 8
type Tenths = Int where 1 <= it <= 15
type WaitSeconds = Int where 1 <= it <= 6

test "however refusals overlap, no pause runs more than a second past what was announced" (
  refusals: Refusals,
) {
  // The network adds a millisecond or two, so the 10 * i avoids exact ties. pacer.tests has those.
  times = List.filled_by(refusals.size, i => 100 * refusals[..i + 1].sum(other => other.0) + 10 * i)
  run = run_calls(refusals.size, :pairs, arrivals => {
    i = arrivals.size - 1
    if i >= refusals.size { return response_steps(0, 200, one_pair) }
    [Step { after_ms: times[i], action: :send([]) }] + refusal(429, refusals[i].1)
  })

  var notices = List<Text>(), pause_end = 0, announced_end = 0
  for i, (_, wait) in refusals {
    end = times[i] + 1000 * wait
    if times[i] >= pause_end or end > announced_end + 1000 {
      notices.push("regressions: the server refused a request, so waiting {wait}s")
      announced_end = end
    }

    pause_end = max(pause_end, end)
  }

  expect Log.lines == notices
  resumed = run.arrivals[refusals.size].at_ms - run.arrivals[0].at_ms
  expect pause_end <= resumed <= announced_end + 1000
}

test "a request that's slow to arrive doesn't share a window with the next" {
  run = run_calls(
    2,
    :pairs,
    _ => response_steps(5, 200, one_pair),
    quota: WindowLimit { n: 1, per: 10s },
    dials: [:delay(4000), :delay(0)],
  )
  expect run.seconds() == [4, 14]
}

type Mood = prompt | slow(u8) | keeps_alive | refuses | breaks | hangs_up | silent
type SmallQuota = Int where 1 <= it <= 5

fn Mood.reply(self) -> List<Step> {
  match self {
    :prompt => response_steps(1, 200, one_pair)
    :slow(tenths) => response_steps(Int(tenths) * 100, 200, one_pair)
    :keeps_alive => [
      test_peers.send(1, "HTTP/1.1 200 OK\r\ncontent-length: {one_pair.size}\r\n\r\n{one_pair}"),
    ]
    :refuses => refusal(429, 1)
    :breaks => response_steps(1, 502, "")
    :hangs_up => [Step { action: :close }]
    :silent => []
  }
}

test "however the server refuses or delays, it never sees more than the quota" (
  n: SmallQuota,
  moods: List<Mood>,
  dial_delays: List<u8>,
) {
  run = run_calls(
    12,
    :pairs,
    arrivals => (moods.get(arrivals.size - 1) else :prompt).reply(),
    quota: WindowLimit { n, per: 3s },
    dials: dial_delays.map(delay => fake_net.ConnectOutcome.delay(Int(delay) * 15)),
  )
  expect busiest_window(run.arrivals.map(arrival => 1ms * arrival.at_ms), 3s) <= n
  expect run.spent == run.arrivals.size

  // A call only fails once it has used all of its attempts.
  bad_replies = moods.count(mood => mood is :refuses | :breaks | :hangs_up | :silent)
  expect run.answers.count(answer => answer != "1 fetched") <= bad_replies / failures.max_attempts
}

test "a request that's lost after a kept-alive reply isn't sent again behind the quota's back" {
  moods: List<Mood> = [:keeps_alive, :hangs_up, :prompt]
  quota = WindowLimit { n: 1, per: 2s }
  run = run_calls(2, :pairs, arrivals => moods[arrivals.size - 1].reply(), quota: quota)
  expect run.seconds() == [0, 2, 4] and run.spent == 3
}

// ## Replies that break off

// Closes without TLS's close_notify. A scripted peer's `:close` always sends that, so this breaks
// the stream once the bytes have arrived, and has `Tls` give the reason for a plain close.
fn send_and_drop(bytes: [u8]) -> List<Step> {
  Tls.ending.answer_next(:closed_without_notify)
  [Step { action: :send(copy bytes) }, Step { after_ms: 20, action: :reset }]
}

test "an https server may end its reply by just closing the connection" {
  whole = Framing.closing.reply("200 OK\r\n", one_pair)
  run = run_calls(1, :pairs, _ => send_and_drop(whole), scheme: :https)
  expect run.answers == ["1 fetched"] and run.spent == 1
}

test "however a reply is framed and wherever it breaks off, the call gets the whole answer" {
  (call, body, answer) = each(
    (Call.pairs, one_pair, "1 fetched"),
    (Call.names, `{"benchmarks": ["größe", "b"]}`, "größe b"),
  )
  whole = each(Framing.all).reply("200 OK\r\n", body)
  size = each(0..=whole.size)
  (scheme, is_dropped) = each((Scheme.http, false), (Scheme.https, false), (Scheme.https, true))
  run = run_calls(1, call, arrivals => {
    bytes = if arrivals.size == 1 { whole[..size] } else { whole[..] }
    if is_dropped { send_and_drop(bytes) } else { send_and_close(bytes) }
  }, scheme: scheme)

  expect run.answers == [answer] and run.spent == run.arrivals.size
  expect run.seconds() == if size == whole.size { [0] } else { [0, 1] }
}

test "a reply that's short of its length isn't used, even if what came is valid JSON" {
  cut = "HTTP/1.1 200 OK\r\ncontent-length: {one_pair.size + 1}\r\n\r\n\{\"pairs\": []}"
  run = run_calls(1, :pairs, arrivals => {
    if arrivals.size > 1 { return response_steps(5, 200, one_pair) }
    send_and_close(cut)
  })

  expect run.answers == ["1 fetched"] and run.spent == 2
}

test "however a reply is framed, one that's whole but wrong isn't asked for again" {
  (head, body) = each(
    ("200 OK\r\n", `{"pairs": 7}`),
    ("200 OK\r\n", `{"pairs": [], "pairs": []}`),
    ("204 No Content\r\n", ""),
    ("302 Moved\r\nlocation: /moved\r\n", "<html>"),
    ("404 Not Found\r\n", "<html>"),
  )
  whole = each(Framing.all).reply(head, body)
  run = run_calls(1, :pairs, _ => send_and_close(whole))
  expect not run.answers[0].ends_with("fetched") and run.spent == 1
}

test "a refusal's wait is kept if its body breaks off" {
  cut = "HTTP/1.1 503 No\r\nretry-after: 90\r\ncontent-length: 50\r\n\r\ncome back"
  run = run_calls(1, :pairs, arrivals => {
    if arrivals[arrivals.size - 1].at_ms < 90_000 { return send_and_close(cut) }
    response_steps(5, 200, one_pair)
  })

  expect run.answers == ["1 fetched"] and run.seconds() == [0, 90]
}

test "an error's status and headers decide what's next, whatever becomes of its body" {
  (head, seconds) = each(
    ("429 No\r\nretry-after: 90\r\n", [0, 90]),
    ("429 No\r\nretry-after: 7\r\n", [0, 7]),
    ("429 No\r\n", [0, 60]),
    ("503 No\r\nretry-after: 90\r\n", [0, 90]),
    ("507 No\r\nretry-after: 90\r\n", [0, 90]),
    ("503 No\r\n", [0, 1]),
    ("500 No\r\nx-should-retry: false\r\n", List.filled(1, 0)),
    ("404 No\r\n", List.filled(1, 0)),
    ("429 No\r\nretry-after: 7\r\nx-should-retry: false\r\n", [0, 7]),
  )
  whole = each(Framing.all).reply(head, "come back")
  head_size = (whole.find_bytes("\r\n\r\n") else panic("the head has an end")) + 4
  size = each(head_size..=whole.size)
  run = run_calls(1, :pairs, arrivals => {
    if arrivals.size == 1 {
      send_and_close(whole[..size])
    } else {
      response_steps(5, 200, one_pair)
    }
  })

  expect run.seconds() == seconds
}

// ## Outages

// How one fetch ends, and the statuses that it gets on the way.
table Ending            | statuses: List<u16> {
  answered              | [200]
  recovered             | [502, 502, 502, 502, 200]
  missing               | [404]
  failed                | [502, 502, 502, 502, 502]
  refused               | [429, 429, 429, 429, 429]
  broken                | [500, 500, 500, 500, 500]
  flaky                 | [500, 200]
  refused_then_answered | [429, 429, 200]
  refused_then_broken   | [429, 500, 500, 500, 500]
  failed_then_broken    | [502, 502, 502, 502, 500]
  broken_then_failed    | [500, 500, 500, 500, 503]
  expired               | [401]
  failed_then_expired   | [502, 401]
  forbidden             | [403]
}

// Makes a fetch for each ending, and returns how many requests each one sent.
fn attempts_at(endings: [Ending]) -> List<Int> {
  scripts = endings.map(ending => ending.statuses.map(status => web.reply(status, one_pair)))
  fetch_in_order(scripts).map(fetch => Int(fetch.attempts))
}

// Whether one more fetch is sent, after these have each run their course.
fn is_tried_after(endings: [Ending]) -> Bool {
  attempts = attempts_at(endings + [Ending.answered])
  for i, ending in endings { expect attempts[i] == ending.statuses.size }
  attempts[endings.size] == 1
}

fn stop_notice(status: Int) -> Text {
  "regressions: stopped trying, since the server kept failing: answered {status}"
}

fn stop_notices() -> List<Text> {
  Log.lines.filter(notice => not notice.contains("so waiting"))
}

test "the 40th fetch in a row to use up its attempts is the last" {
  ending = each(Ending.failed, :refused)
  expect is_tried_after(List.filled(39, ending))
  expect not is_tried_after(List.filled(40, ending))
}

test "any answer ends a run of failed fetches, and the count starts again" {
  answer = each(Ending.answered, :recovered, :missing)
  before = List.filled(39, Ending.failed) + [answer]
  expect is_tried_after(before + List.filled(39, Ending.failed))
  expect not is_tried_after(before + List.filled(40, Ending.failed))
}

test "after 40 fetches got a 500, one that's under way is retried only if another gets an answer" {
  var streak = outage.Streak.new()
  for _ in 0..40 {
    streak.note_failure(FailedRequest { kind: :broken, message: "answered 500" })
  }

  (other_reply, seconds): (List<Step>, List<Int>) = each(
    (response_steps(5, 200, one_pair), [0, 0, 3]),
    (response_steps(5, 500, ""), [0, 0]),
    (response_steps(5, 502, ""), [0, 0]),
  )
  run = run_calls(
    2,
    :pairs,
    arrivals => match arrivals.size {
      1 => response_steps(2000, 500, "")
      2 => other_reply
      else => response_steps(5, 200, one_pair)
    },
    streak: streak,
  )

  expect run.seconds() == seconds
}

type Stretch = one(Ending) | many(Ending)
type Stretches = List<Stretch> where it.size <= 8

test "whatever the earlier fetches got, each has its attempts, and a stop is announced once" (
  stretches: Stretches,
) {
  endings = List.filled(38, Ending.broken) + stretches.flat_map(stretch => match stretch {
    :one(ending) => List.filled(1, ending)
    :many(ending) => List.filled(39, ending)
  })

  attempts = attempts_at(endings)
  var streak = List<u16>()  // the last status of each fetch since the latest answer
  var stops = List<Text>()
  for i, ending in endings {
    if streak.size >= 40 and streak.last() != 500 {
      expect attempts[i] == 0
      if streak.last() is some(latest) { stops = [stop_notice(latest)] }
      continue
    }

    last = ending.statuses.find_where(status => {
      status is 200 | 401 | 403 | 404 or (streak.size >= 40 and status != 429)
    }) else 4

    expect attempts[i] == last + 1

    status = ending.statuses[last]
    if status is 200 | 403 | 404 { streak.clear() } else { streak.push(status) }
  }

  expect stop_notices() == stops
}

test "whatever status the server keeps giving, the tool goes on, or else stops and says so once" {
  set_time_limit(120s)
  var stops = List<Text>()
  for status in 300..600 {
    replies = List.filled(failures.max_attempts, web.reply(u16(status)))
    fetches = fetch_in_order(List.filled(45, replies))
    should_stop = status is 401 | 408 | 425 | 429 | 499 | 501..=599
    expect (status, fetches.count(fetch => fetch.answer.starts_with("not tried")))
      == (status, if should_stop { 5 } else { 0 })
    if should_stop { stops.push(stop_notice(status)) }
  }

  expect stop_notices() == stops
}
