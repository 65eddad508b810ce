test "a request holds its place until a window after it ends" {
  start = Clock.monotonic()
  var pacer = Pacer.new(WindowLimit { n: 2, per: 10s })
  expect pacer.try_start(start) == :allowed and pacer.try_start(start) == :allowed
  expect pacer.try_start(start + 1m) == :wait(10s)

  pacer.finish(start + 61s)
  expect pacer.try_start(start + 70s) == :wait(1s)
  expect pacer.try_start(start + 71s) == :allowed
  expect pacer.spent == 1
}

test "a request that wasn't sent costs nothing" {
  now = Clock.monotonic()
  var pacer = Pacer.new(WindowLimit { n: 1, per: 10s })
  expect pacer.try_start(now) == :allowed
  pacer.release()
  expect pacer.try_start(now) == :allowed and pacer.spent == 0
}

test "the longest pause holds" {
  now = Clock.monotonic()
  var pacer = Pacer.new(WindowLimit { n: 5, per: 1s })
  pacer.pause_until(now + 30s)
  pacer.pause_until(now + 2s)
  expect pacer.try_start(now + 5s) == :wait(25s)
  expect pacer.try_start(now + 30s) == :allowed
}

type Step = start | finish | release | pass_time(u8)
type SmallQuota = Int where 1 <= it <= 4

test "whatever the order of events, nothing panics and no wait is empty" (
  n: SmallQuota,
  steps: List<Step>,
) {
  // With an `exact` of 2, the window groups requests as it does for a large quota.
  var pacer = Pacer.new(WindowLimit { n, per: 100ms, exact: 2 }), now = Clock.monotonic()
  for step in steps {
    match step {
      :start => if pacer.try_start(now) is :wait(delay) { expect 0s < delay <= 100ms }
      :finish => if pacer.under_way > 0 { pacer.finish(now) }
      :release => if pacer.under_way > 0 { pacer.release() }
      :pass_time(ms) => now += 1ms * Int(ms)
    }
  }
}
