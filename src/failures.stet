// What a failed request leads to, both for its own fetch and for the later ones. It uses no ports.
import web

pub const max_attempts = 5
const first_backoff = 1s

// It's an outage once this many fetches in a row have ended without an answer.
pub const max_failures_in_a_row = 40

// `in_outage` is how hard new fetches try during an outage, if this was the latest failure. It's
// none for an answer, which ends an outage.
pub table Kind | retry: Retry   | in_outage: Effort? {
  // The server is working, and its answer is no, as with a 404.
  answered     | :no_retry      | none
  // A 401 isn't worth a retry, but every other fetch would fail in the same way.
  bad_token    | :no_retry      | :no_attempt
  // The server asks for a wait, as with a 429.
  refused      | :after_pause   | :no_attempt
  // A 500 may only mean that a group of benchmarks is broken, and that the later ones are fine.
  broken       | :after_backoff | :one_attempt
  // This is anything else that may pass, such as a 502, a timeout or a reply that broke off.
  unavailable  | :after_backoff | :no_attempt
}

// A pause holds back every request, and a backoff only those of the fetch that failed.
pub type Retry = no_retry | after_pause | after_backoff

// How hard a fetch should try. Even with `one_attempt`, a refusal is waited out and retried.
pub type Effort = all_attempts | one_attempt | no_attempt

// `asked_wait` is 0s unless a refusal named one.
pub data FailedRequest { kind: Kind, message: Text, asked_wait: Duration = 0s }

pub type Attempt = done(web.Response) | failed(FailedRequest)

pub fn classify(request: web.Request, sent: web.SendResult) -> Attempt {
  (kind, asked_wait): (Kind, Duration) = match web.verdict(request, sent) {
    :done(response) => return :done(response)
    :give_up(_, _) | :outcome_unknown(_) =>
      (if sent.status() == 401 { :bad_token } else { :answered }, 0s)
    :busy(refusal) => (:refused, refusal.wait())
    :retry(_) => (if sent.status() == 500 { :broken } else { :unavailable }, 0s)
  }

  :failed(FailedRequest { kind, message: sent.describe(), asked_wait })
}

// `attempt` is the one that failed, counted from 1. A fetch keeps its retries if an outage begins
// while it's under way, and gets them back if one ends.
pub fn Kind.is_retried(self, attempt: Int, effort_at_start: Effort, effort_now: Effort) -> Bool {
  attempt < max_attempts and match @retry {
    :no_retry => false
    :after_pause => true
    :after_backoff => effort_at_start is :all_attempts or effort_now is :all_attempts
  }
}

pub fn backoff_after(attempt: Int) -> Duration { first_backoff * (1 << (attempt - 1)) }
