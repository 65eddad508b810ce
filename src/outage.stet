// Notices that the server is down or the token has expired, so that thousands of fetches don't each
// spend the quota and wait through retries.

const max_failures_in_a_row = 40

pub shared port Outage = Streak { note_answer, note_failure, effort, note_stop }

// The latest fetches that used up all of their attempts or got a 401, and how the last one ended.
pub type Streak { failures: Size, latest_status: u16?, latest_message: Text, has_stopped: Bool }

pub fn Streak.new() -> Streak {
  Streak { failures: 0, latest_status: none, latest_message: "", has_stopped: false }
}

pub fn Streak.note_answer(edit self) { self = Streak.new() }

pub fn Streak.note_failure(edit self, status: u16?, message: Str) {
  @failures += 1
  @latest_status = status
  @latest_message = message
}

// Notes a fetch that wasn't tried. For the first of a streak, it returns the failure to announce.
pub fn Streak.note_stop(edit self) -> Text? {
  if replace(edit @has_stopped, true) { none } else { @latest_message }
}

// How hard a fetch should try.
pub type Effort = all_attempts | one_attempt | no_attempt

pub fn Streak.effort(self) -> Effort {
  if @failures < max_failures_in_a_row { return :all_attempts }

  // A 500 may only mean that a group of benchmarks is broken, and that the later ones are fine.
  if @latest_status == 500 { :one_attempt } else { :no_attempt }
}
