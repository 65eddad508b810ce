// The fake results server that whole runs are tested against.
import json
import server/scenarios { FakeResponse, PeerRequest, Peers }
import ../helpers { steady_pairs }
import ../timings { Pair }
import ./throttle { Throttle, refusal }

// ## Faults

pub fn status(code: Int) -> FakeResponse { FakeResponse { status: code } }

// This comes after the tool has given up on the request.
pub const stall = FakeResponse { delay_ms: 60_000 }

// Which of a benchmark's requests get a fault.
pub type When = always | next(count: Size) | for_extras

// A reply that takes the place of the right one.
pub data Fault { benchmark: Text?, reply: FakeResponse, when: When }

// This stands in for a benchmark's name, to give the listing a fault.
pub const listing: Str? = none

fn Fault.strikes(edit self, benchmark: Str?, offset: Int) -> Bool {
  if benchmark != @benchmark { return false }

  match @when {
    :always => true
    :for_extras => offset > 0
    :next(0) => false
    :next(count) => {
      @when = :next(count - 1)
      true
    }
  }
}

// ## What it has, and what it has seen

pub data Fetch { name: Text, offset: Int, limit: Int }

pub fn Fetch.text(self) -> Text { "{@name} {@offset}+{@limit}" }

pub shared data FakeResults {
  suite: Map<Text, List<Pair>> = Map(),
  faults: List<Fault> = [],  // the first that strikes wins
  throttle: Throttle = :unthrottled,
  token: Text? = none,
  delay_ms: Int = 0,  // how long an answer takes
  arrivals: List<MonotonicTime> = [],
  reply_times: List<MonotonicTime> = [],
  fetches: List<Fetch> = [],
}

pub fn FakeResults.store(edit self, name: Str, take stored: List<Pair>) { @suite[name] = stored }

pub fn FakeResults.store_steady(edit self, count: Size) {
  steady = steady_pairs(90)
  for i in 0..count { @store("steady{i}", steady) }
}

pub fn FakeResults.add_fault(
  edit self,
  benchmark: Str?,
  take reply: FakeResponse,
  when: When = :always,
) {
  @faults.push(Fault { benchmark, reply, when })
}

// Lists a benchmark that always gets this status.
pub fn FakeResults.store_broken(edit self, name: Str, code: Int) {
  @store(name, [])
  @add_fault(name, status(code))
}

pub fn FakeResults.set_throttle(edit self, take throttle: Throttle, delay_ms: Int) {
  @throttle = throttle
  @delay_ms = delay_ms
}

// ## How it replies

pub FakeResults is Peers {
  fn respond(edit self, request: PeerRequest) -> FakeResponse {
    now = Clock.monotonic()
    @arrivals.push(now)
    response = @refuse(now) else @answer(request)
    @reply_times.push(now + 1ms * response.delay_ms)
    response
  }
}

fn FakeResults.in_hand(self, now: MonotonicTime) -> Int { @reply_times.count(at => at > now) }

fn FakeResults.refuse(edit self, now: MonotonicTime) -> FakeResponse? {
  in_hand = @in_hand(now)
  match edit @throttle {
    :unthrottled => none
    :rate(limit, bucket) => if bucket.try_take(limit, now) is :allowed { none } else { refusal(1) }
    :in_hand(limit) => if in_hand < limit { none } else { refusal(1) }
    :harsh(harsh) => harsh.refuse(now, in_hand, @delay_ms)
  }
}

fn FakeResults.answer(edit self, request: PeerRequest) -> FakeResponse {
  if request.header("authorization") != @token.map(token => "Bearer {token}") { return status(401) }

  if request.query["baseline"] != "v1" or request.query["candidate"] != "v2" { return status(404) }

  if request.route == ["GET", "benchmarks"] {
    if @faulty_reply(listing, 0) is some(reply) { return reply }
    return FakeResponse {
      body: "\{\"benchmarks\": {json.encode(@suite.keys())}}",
      delay_ms: @delay_ms,
    }
  }

  expect request.route == ["GET", "samples"]
  name = request.query["benchmark"]
  offset = request.query["offset"].to_int() else panic("the offset is a number")
  limit = request.query["limit"].to_int() else panic("the limit is a number")
  @fetches.push(Fetch { name, offset, limit })
  if @faulty_reply(name, offset) is some(reply) { return reply }

  stored = @suite[name]
  page = stored[min(offset, stored.size)..].first_items(limit)
  FakeResponse { body: "\{\"pairs\": {json.encode(copy page)}}", delay_ms: @delay_ms }
}

fn FakeResults.faulty_reply(edit self, benchmark: Str?, offset: Int) -> FakeResponse? {
  for edit fault in @faults {
    if fault.strikes(benchmark, offset) { return fault.reply }
  }

  none
}
