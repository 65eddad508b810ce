// Notices that the server is down, so that thousands of fetches don't each wait through retries.

const max_failures_in_a_row = 40

pub shared port Outage = Streak { note_answer, note_failure, is_lasting }

// The latest fetches that used up all of their attempts.
pub type Streak { failures: Size }

pub fn Streak.new() -> Streak { Streak { failures: 0 } }

pub fn Streak.note_answer(edit self) { @failures = 0 }

pub fn Streak.note_failure(edit self) { @failures += 1 }

pub fn Streak.is_lasting(self) -> Bool { @failures >= max_failures_in_a_row }
