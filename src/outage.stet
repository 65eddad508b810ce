// Notices that the server is down, so that thousands of fetches don't each wait through retries.

const max_failures_in_a_row = 40

pub shared port Outage = Streak { note_answer, note_failure, effort }

// The latest fetches that used up all of their attempts, and the last status of the last of them.
pub type Streak { failures: Size, latest_status: u16? }

pub fn Streak.new() -> Streak { Streak { failures: 0, latest_status: none } }

pub fn Streak.note_answer(edit self) { @failures = 0 }

pub fn Streak.note_failure(edit self, status: u16?) {
  @failures += 1
  @latest_status = status
}

// How hard a fetch should try.
pub type Effort = all_attempts | one_attempt | no_attempt

pub fn Streak.effort(self) -> Effort {
  if @failures < max_failures_in_a_row { return :all_attempts }

  // A 500 may only mean that a group of benchmarks is broken, and that the later ones are fine.
  if @latest_status == 500 { :one_attempt } else { :no_attempt }
}
