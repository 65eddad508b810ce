// Decides when a request may start, by the server's quota and the pauses that it asks for, and
// counts the requests that are spent. Which fetch goes next is up to line.stet.
//
// The server counts a request when it arrives, which may be any time between its start and its
// end. So a request holds its place in the quota from its start until a whole window after its end.
// A rate_limit.Limiter counts from the start, which a slow connection would defeat.
//
// A refusal pauses all requests. Refusals can overlap, so the pacer also remembers which wait the
// user was last told of, and says whether a new one needs announcing.
import rate_limit { Decision, Window, WindowLimit, micros_of }

pub shared port Quota = Pacer {
  try_start,
  finish,
  release,
  pause,
  requests_under_way,
  requests_spent,
}

pub type Pacer {
  pub readonly quota: WindowLimit,
  pub readonly under_way: Size,
  spent: Size,
  ended: Window,
  paused_until: MonotonicTime,
  announced_until: MonotonicTime,  // the end of the latest wait that the user was told of

  // The latest time that a caller has given. Each task reads the clock before it gets the pacer, so
  // times may come out of order.
  latest: MonotonicTime,

  // When each request that was sent ended.
  end_times: ProofOnly<List<MonotonicTime>>,
}
  // From now on, all the requests that the server could count in one window fit in the quota.
  claim every t: Int {
    if t >= micros_of(@latest) {
      @under_way + ended_within_window(@end_times, @quota, t) <= @quota.n
    }
  }

  claim every method {
    @quota == old @quota and (old @end_times).is_prefix_of(@end_times)
  }
  claim @spent == @end_times.size

  // No pause runs more than a second past the end that the user was told of.
  claim micros_of(@paused_until) <= micros_of(@announced_until) + 1_000_000

  claim @ended.is_well_formed(@quota) and @ended.last_seen_micros() <= micros_of(@latest)

  // The window has room for each request that's under way.
  claim @under_way + @ended.used_at(@quota, micros_of(@latest)) <= @quota.n

  // The window forgets no request early.
  claim every t: Int {
    if t >= micros_of(@latest) {
      ended_within_window(@end_times, @quota, t) <= @ended.used_at(@quota, t)
    }
  }

spec fn ended_within_window(end_times: [MonotonicTime], quota: WindowLimit, t: Int) -> Int {
  end_times.count(end => t - micros_of(end) < quota.per.micros())
}

pub fn Pacer.new(quota: WindowLimit) -> Pacer {
  claim result.quota == quota and result.under_way == 0 and result.spent == 0
  claim result.latest == MonotonicTime.distant_past()

  Pacer {
    quota,
    under_way: 0,
    spent: 0,
    ended: Window.new(),
    paused_until: MonotonicTime.distant_past(),
    announced_until: MonotonicTime.distant_past(),
    latest: MonotonicTime.distant_past(),
    end_times: proof_only([]),
  }
}

fn Pacer.advance_to(edit self, now: MonotonicTime) {
  proof rate_limit.used_never_grows(
    @ended,
    @quota,
    micros_of(@latest),
    micros_of(max(@latest, now)),
  )
  @latest = max(@latest, now)
}

// Takes a place for one request, or says how long to wait before asking again.
pub fn Pacer.try_start(edit self, now: MonotonicTime) -> Decision {
  claim @under_way == old @under_way + Int(result is :allowed) and @end_times == old @end_times
  claim @latest == max(old @latest, now)

  // This request, and all that the server could count in the same window, fit in the quota.
  claim if result is :allowed {
    @under_way + ended_within_window(@end_times, @quota, micros_of(@latest)) <= @quota.n
  }

  claim if result is :allowed { @latest >= @paused_until }

  @advance_to(now)
  if @is_paused(@latest) { return :wait(@paused_until - @latest) }

  // Every place is held by a request that will keep it for a window after it ends.
  if @under_way >= @quota.n { return :wait(@quota.per) }
  if @under_way >= @ended.remaining(@quota, @latest) {
    return :wait(@ended.time_until_refill(@quota, @latest))
  }

  @under_way += 1
  :allowed
}

// Ends a request that may have reached the server.
pub fn Pacer.finish(edit self, now: MonotonicTime) {
  require @under_way > 0
  claim @latest == max(old @latest, now)
  claim @under_way == old @under_way - 1 and @end_times == old @end_times + [@latest]

  @advance_to(now)
  spec before = @ended
  decision = @ended.try_take(@quota, @latest)
  prove decision is :allowed  // try_start kept a place for it.
  @under_way -= 1
  @spent += 1
  @end_times = proof_only(@end_times + [@latest])

  proof rate_limit.take_keeps_well_formed(before, @ended, @quota, @latest, 1)
  prove every t: Int {
    @ended.has_counted_take(before, @quota, micros_of(@latest), 1, t)
  } by {
    rate_limit.take_counts_once(before, @ended, @quota, @latest, 1, t)
  }
}

// Gives back the place of a request that was never sent.
pub fn Pacer.release(edit self) {
  claim @under_way == old @under_way - 1 and @end_times == old @end_times
  claim @latest == old @latest

  @under_way -= 1
}

// Lets nothing start for `wait`. It never shortens an earlier pause. Returns whether to announce
// the wait, which isn't worth it for each of several requests that are refused together.
pub fn Pacer.pause(edit self, now: MonotonicTime, wait: Duration) -> Bool {
  require wait > 0s
  claim identical(self, Pacer {
    ..old self,
    paused_until: max(old @paused_until, now + wait),
    announced_until: if result { now + wait } else { old @announced_until },
  })

  end = now + wait
  is_news = not @is_paused(now) or end - @announced_until > 1s
  if is_news { @announced_until = end }
  @paused_until = max(@paused_until, end)
  is_news
}

fn Pacer.is_paused(self, now: MonotonicTime) -> Bool { now < @paused_until }

pub fn Pacer.requests_under_way(self) -> Size { @under_way }

pub fn Pacer.requests_spent(self) -> Size {
  claim result == @end_times.size

  @spent
}
