// The fake server's ways to refuse a request.
import random
import rate_limit { Bucket, BucketLimit }
import server/scenarios { FakeResponse }

pub fn refusal(seconds: Int, delay_ms: Int = 0) -> FakeResponse {
  FakeResponse { status: 429, headers: [("retry-after", "{seconds}")], delay_ms }
}

// Which requests the server refuses, whatever they ask for.
pub type Throttle =
  | unthrottled
  | rate(BucketLimit, Bucket)
  | in_hand(limit: Int)
  | harsh(HarshThrottle)

pub fn per_second(n: Int, burst: Int) -> Throttle {
  limit = BucketLimit { n, per: 1s, burst }
  :rate(limit, Bucket.full(limit, Clock.monotonic()))
}

// Answers the first request after its wait if that comes alone, and refuses others at random.
pub data HarshThrottle {
  rng: random.Rng,
  refused_percent: Int,
  wait_ends: MonotonicTime? = none,
  alone_until: MonotonicTime = MonotonicTime.distant_past(),
  was_crowded: Bool = false,  // a request that it had to answer turned out not to be alone
}

// `answer_ms` is how long an answer takes.
pub fn HarshThrottle.refuse(
  edit self,
  now: MonotonicTime,
  in_hand: Int,
  answer_ms: Int,
) -> FakeResponse? {
  if now < @alone_until { @was_crowded = true }
  if @wait_ends is some(end) and now >= end {
    @wait_ends = none
    if in_hand == 0 {
      @alone_until = now + 1ms * answer_ms
      return none
    }
  }

  if @wait_ends is none and @rng.below(100) >= @refused_percent { return none }

  // A 429 that names no wait means a window.
  (code, seconds) = [(429, 1), (429, 7), (429, 0), (503, 2)][@rng.below(4)]
  delay_ms = [0, 10, 3000][@rng.below(3)]
  end = now + 1ms * delay_ms + if seconds == 0 { 10s } else { 1s * seconds }
  @wait_ends = max(end, @wait_ends else end)
  FakeResponse { ..refusal(seconds, delay_ms), status: code }
}
