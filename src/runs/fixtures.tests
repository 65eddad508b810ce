// What the tests of whole runs share: a command line, and ways to read what a run did.
import server/scenarios { Peers }
import ./fake_results { FakeResults }

with scenarios, Peers = FakeResults {}

pub const usual = "v1 v2 --fdr 0.05 --quota 100"

pub fn extra_fetches() -> List<Text> {
  extra = Peers.fetches.filter(fetch => fetch.offset > 0)
  extra.map(fetch => fetch.text()).sorted()
}

// When each request arrived, counted from the first.
pub fn arrival_times() -> List<Duration> { Peers.arrivals.map(at => at - Peers.arrivals[0]) }

pub fn arrival_seconds() -> List<Int> { arrival_times().map(time => time.seconds()) }

// The rows of a section in the model's form, without the change, the p-value or a failure's status.
pub fn rows_of(section: Str) -> List<Text> {
  section.lines()
    .filter(line => line.starts_with("  ") and not line.contains("p-value"))
    .map(line => {
      words = line.cut(':').0.replace(";", "").words().map(word => "{word}")
      (words[..1] + words[3..]).join(" ")
    })
}

pub fn unlisted(name: Str) -> Text {
  "regressions: --accept \"{name}\": the server doesn't list it\n"
}
