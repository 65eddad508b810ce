// Keeps requests within the server's quota.
//
// The server counts a request when it arrives, which may be any time between its start and its
// end. So a request holds its place from its start until a whole window after its end. A
// rate_limit.Limiter counts from the start, which a slow connection would defeat.
import rate_limit { Decision, Window, WindowLimit }

pub shared port Quota = Pacer { try_start, finish, release, pause_until, is_paused, requests_spent }

pub type Pacer {
  pub readonly quota: WindowLimit,
  pub readonly under_way: Size,
  spent: Size,
  ended: Window,
  paused_until: MonotonicTime,

  // When each request that was sent ended.
  end_times: ProofOnly<List<MonotonicTime>>,
}
  claim @spent == @end_times.size
  claim @ended.is_well_formed(@quota)

  // The window forgets no request early.
  claim every t: Int {
    if t >= @ended.last_seen_micros() {
      ended_within_window(@end_times, @quota, t) <= @ended.used_at(@quota, t)
    }
  }

spec fn ended_within_window(end_times: [MonotonicTime], quota: WindowLimit, t: Int) -> Int {
  end_times.count(end => t - rate_limit.micros_of(end) < quota.per.micros())
}

pub fn Pacer.new(quota: WindowLimit) -> Pacer {
  Pacer {
    quota,
    under_way: 0,
    spent: 0,
    ended: Window.new(),
    paused_until: MonotonicTime.distant_past(),
    end_times: proof_only([]),
  }
}

// Takes a place for one request, or says how long to wait before asking again.
pub fn Pacer.try_start(edit self, now: MonotonicTime) -> Decision {
  claim @under_way == old @under_way + Int(result is :allowed) and @end_times == old @end_times

  // This request, and all that the server could count in the same window, fit in the quota.
  claim if result is :allowed and rate_limit.micros_of(now) >= @ended.last_seen_micros() {
    @under_way + ended_within_window(@end_times, @quota, rate_limit.micros_of(now)) <= @quota.n
  }

  if @is_paused(now) { return :wait(@paused_until - now) }

  // Every place is held by a request that will keep it for a window after it ends.
  if @under_way >= @quota.n { return :wait(@quota.per) }
  if @under_way >= @ended.remaining(@quota, now) {
    return :wait(@ended.time_until_refill(@quota, now))
  }

  @under_way += 1
  :allowed
}

// Ends a request that may have reached the server.
pub fn Pacer.finish(edit self, now: MonotonicTime) {
  claim @under_way == old @under_way - 1 and @end_times == old @end_times + [now]

  spec before = @ended
  if @ended.try_take(@quota, now) is not :allowed { panic("try_start kept a place for it") }
  @under_way -= 1
  @spent += 1
  @end_times = proof_only(@end_times + [now])

  proof rate_limit.take_keeps_well_formed(before, @ended, @quota, now, 1)
  prove every t: Int {
    @ended.has_counted_take(before, @quota, rate_limit.micros_of(now), 1, t)
  } by {
    rate_limit.take_counts_once(before, @ended, @quota, now, 1, t)
  }
}

// Gives back the place of a request that was never sent.
pub fn Pacer.release(edit self) { @under_way -= 1 }

// Lets nothing start before `end`. It never shortens an earlier pause.
pub fn Pacer.pause_until(edit self, end: MonotonicTime) { @paused_until = max(@paused_until, end) }

pub fn Pacer.is_paused(self, now: MonotonicTime) -> Bool { now < @paused_until }

pub fn Pacer.requests_spent(self) -> Size { @spent }
