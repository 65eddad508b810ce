// Notices that the server is down or the token has expired, so that thousands of fetches don't each
// spend the quota and wait through retries. This keeps the count, and failures.stet has the rules.
import ./failures { Effort, FailedRequest, max_failures_in_a_row }

pub shared port Outage = Streak { note_answer, note_failure, effort, note_stop }

// The fetches that have failed since the latest answer, and how the last of them ended.
pub type Streak { length: Size, in_outage: Effort, latest_message: Text, has_stopped: Bool }

pub fn Streak.new() -> Streak {
  Streak { length: 0, in_outage: :no_attempt, latest_message: "", has_stopped: false }
}

pub fn Streak.note_answer(edit self) { self = Streak.new() }

// Notes a fetch that failed, given its last request.
pub fn Streak.note_failure(edit self, last: FailedRequest) {
  @in_outage = last.kind.in_outage else return @note_answer()
  @latest_message = last.message
  @length += 1
}

// Notes a fetch that wasn't tried. For the first of a streak, it returns the failure to announce.
pub fn Streak.note_stop(edit self) -> Text? {
  if replace(edit @has_stopped, true) { none } else { @latest_message }
}

pub fn Streak.effort(self) -> Effort {
  if @length < max_failures_in_a_row { :all_attempts } else { @in_outage }
}
