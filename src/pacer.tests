test "a request holds its place until a window after it ends" {
  start = Clock.monotonic()
  var pacer = Pacer.new(WindowLimit { n: 2, per: 10s })
  expect pacer.try_start(start) == :allowed and pacer.try_start(start) == :allowed
  expect pacer.try_start(start + 1m) == :wait(10s)

  pacer.finish(start + 61s)
  expect pacer.try_start(start + 70s) == :wait(1s)
  expect pacer.try_start(start + 71s) == :allowed
  expect pacer.spent == 1
}

test "a request that wasn't sent costs nothing" {
  now = Clock.monotonic()
  var pacer = Pacer.new(WindowLimit { n: 1, per: 10s })
  expect pacer.try_start(now) == :allowed
  pacer.release()
  expect pacer.try_start(now) == :allowed and pacer.spent == 0
}

test "the longest pause holds" {
  now = Clock.monotonic()
  var pacer = Pacer.new(WindowLimit { n: 5, per: 1s })
  expect pacer.pause(now, 30s) and not pacer.pause(now, 2s)
  expect pacer.try_start(now + 5s) == :wait(25s)
  expect pacer.try_start(now + 30s) == :allowed
}

test "small extensions of a pause are announced once they add up to more than a second" {
  now = Clock.monotonic()
  var pacer = Pacer.new(WindowLimit { n: 5, per: 1s })
  expect [0, 600, 1000, 1001, 2001, 2002].map(ms => pacer.pause(now + 1ms * ms, 5s))
    == [true, false, false, true, false, true]
}

test "a time that comes out of order frees no place early" {
  start = Clock.monotonic()
  var pacer = Pacer.new(WindowLimit { n: 2, per: 10s })
  expect pacer.try_start(start) == :allowed and pacer.try_start(start + 5s) == :allowed

  pacer.finish(start + 1s)
  expect pacer.try_start(start) == :wait(10s)
  expect pacer.try_start(start + 14s) == :wait(1s)
  expect pacer.try_start(start + 15s) == :allowed
}

type Step = start | finish | release | pass_time(u8)
type SmallQuota = Int where 1 <= it <= 4

test "whatever the order of events, nothing panics and no wait is empty" (
  n: SmallQuota,
  steps: List<Step>,
) {
  // With an `exact` of 2, the window groups requests as it does for a large quota.
  var pacer = Pacer.new(WindowLimit { n, per: 100ms, exact: 2 }), now = Clock.monotonic()
  for step in steps {
    match step {
      :start => if pacer.try_start(now) is :wait(delay) { expect 0s < delay <= 100ms }
      :finish => if pacer.under_way > 0 { pacer.finish(now) }
      :release => if pacer.under_way > 0 { pacer.release() }
      :pass_time(ms) => now += 1ms * Int(ms)
    }
  }
}

// The claims would let the pacer refuse everything. Each step's time is late by up to 255 ms.
test "a request starts exactly when it fits, even if times come out of order" (
  n: SmallQuota,
  steps: List<(Step, u8)>,
) {
  var pacer = Pacer.new(WindowLimit { n, per: 100ms }), clock = Clock.monotonic()
  var latest = MonotonicTime.distant_past(), under_way = 0, ends = List<MonotonicTime>()
  for (step, lag) in steps {
    now = clock - 1ms * Int(lag)
    match step {
      :start => {
        latest = max(latest, now)
        fits = under_way + ends.count(end => latest - end < 100ms) < n
        expect (pacer.try_start(now) is :allowed) == fits
        under_way += Int(fits)
      }
      :finish => if under_way > 0 {
        latest = max(latest, now)
        pacer.finish(now)
        ends.push(latest)
        under_way -= 1
      }
      :release => if under_way > 0 {
        pacer.release()
        under_way -= 1
      }
      :pass_time(ms) => clock += 1ms * Int(ms)
    }
  }

  expect pacer.requests_spent() == ends.size
}

// Above 64 requests the window counts them in groups, which may hold a place a little longer.
test "a large quota is nearly all used, and never exceeded" {
  var pacer = Pacer.new(WindowLimit { n: 500, per: 10s }), now = Clock.monotonic()
  var starts = List<MonotonicTime>()
  while starts.size < 2000 {
    if pacer.try_start(now) is :wait(delay) {
      now += delay
    } else {
      starts.push(now)
      now += 3ms
      pacer.finish(now)
    }
  }

  for i in 500..starts.size { expect 10s <= starts[i] - starts[i - 500] <= 10.2s }
}
