// regressions BASELINE CANDIDATE --fdr RATE --quota N
//
// Lists the benchmarks that got slower between two builds. RESULTS_URL says where the results
// server is, and RESULTS_TOKEN is its token, if it needs one.
import cli
import client
import error
import io
import rate_limit
import settings
import web
import ./fdr
import ./line { Line, Turns }
import ./notice
import ./outage { Outage, Streak }
import ./pacer { Pacer, Quota }
import ./ratio { Percent }
import ./report
import ./results
import ./suite { Count, Plan, Suite }
import ./survey

// No request gets around the pacer.
claim never uses Http except [results.Server.send_paced]
claim never uses Quota.try_start except [results.wait_to_send]
claim never uses Quota.finish except [results.Server.send_paced]
claim never uses Quota.release except [results.Server.send_paced]

// There's one pacer, and it has the quota that the user gave.
claim before Pacer.new(quota) {
  Pacer.new never called and any cli.read<Options>(_, _, _, _, _) returned options {
    quota.n == options.quota and quota.per == options.window
  }
}

// Lists the benchmarks that got slower between two builds.
data Options {
  baseline: Name,
  candidate: Name,
  fdr: Rate,                  // the false-discovery rate, such as 0.05
  quota: RequestCount,        // the requests that the server grants in each window
  window: WindowLength = 1m,  // the length of that window
  samples: Count = 30,        // pairs to fetch for every benchmark
  min_samples: Count = 10,    // a benchmark with fewer pairs is undecided
  budget: Size = 60,          // the most extra pairs for one benchmark
  near: Count = 4,            // a p-value within this factor of the cutoff is near it
  min_change: Percent = 0,    // a slowdown has to exceed this margin
  rule_out: RuleOut?,         // pass only a benchmark that's shown to slow by less than this
  accept: List<Name>,         // accept a slowdown of any size in this benchmark
}
  where min_samples <= samples, "--samples is below --min-samples",
    rule_out is none or (rule_out is some(limit) and limit >= min_change),
    "--rule-out is below --min-change"

Options is cli.Cli {
  baseline as "BASELINE",
  candidate as "CANDIDATE",
  fdr as "--fdr RATE",
  near as "--near FACTOR",
  min_change as "--min-change PERCENT",
  rule_out as "--rule-out PERCENT",
  accept as "--accept NAME"
}

type Name = Text where not it.is_empty(), "can't be empty"

// Its units are those of an fdr.Probability.
type Rate = Decimal(18) where 0 < it < 1, "has to be above 0 and below 1"

type RuleOut = Percent where it > 0, "has to be above 0"

// These are the limits of rate_limit.WindowLimit.
type RequestCount = Int where 1 <= it <= 0x7fff_ffff
type WindowLength = Duration where 0s < it <= 8784h, "has to be above 0s and at most 366 days"

fn Options.plan(self) -> Plan {
  Plan {
    rate: @fdr.units,
    samples: @samples,
    min_samples: @min_samples,
    budget: @budget,
    near: @near,
    margin: @min_change,
    rule_out: @rule_out,
    accepted: Set.of(@accept),
  }
}

// The ways that a run can end without a report. Each one holds the message for the user.
type Failure = bad_setting(Text) | no_report(Text)

fn configured_client() -> web.Client {
  url = settings.url("RESULTS_URL") else fail error.bad_request("RESULTS_URL isn't set")
  var api = web.Client { site: web.site(url) }
  if settings.has("RESULTS_TOKEN") { api.auth = web.bearer_from_env("RESULTS_TOKEN", url) }
  api
}

fn run(options: Options) -> report.Outcome {
  // Each stage gets all that the one before it gave, and the user's options.
  claim before survey.gather(_, names, plan) {
    plan == options.plan() and results.Server.benchmark_names returned names
  }

  claim before Suite.judge(judged) {
    judged.plan == options.plan()
      and any survey.gather returned gathered { identical(gathered, judged) }
  }

  claim before report.text(reported, judgment, _) {
    reported.plan == options.plan()
      and any Suite.judge(judged) returned made {
        identical(judged, reported) and identical(made, judgment)
      }
  }

  // The accepted benchmarks are just those that the user named.
  claim before Suite.judge(judged) {
    every benchmark in judged.benchmarks {
      benchmark.is_accepted == any name in options.accept { name == benchmark.name }
    }
  }

  // A run never passes if a benchmark has too few samples, or if the procedure flags one.
  claim if succeeds and result is :all_passing {
    any survey.gather returned gathered {
      every benchmark in gathered.benchmarks {
        benchmark.pairs.size >= options.min_samples
          and not fdr.is_flagged(
            benchmark.p_value,
            suite.p_values(gathered.benchmarks),
            options.fdr.units,
          )
      }
    }
  }

  // Nor does it pass unless every benchmark's pairs rule out the slowdown that the user named, or
  // the user accepted that benchmark.
  claim if succeeds and result is :all_passing and options.rule_out is some(limit) {
    any survey.gather returned gathered {
      every benchmark in gathered.benchmarks {
        benchmark.is_accepted or suite.rules_out(benchmark.pairs, limit)
      }
    }
  }

  // Nor does it pass if any fetch of pairs failed.
  claim if succeeds and result is :all_passing { results.Server.pairs never failed _ }

  // With --rule-out, no regression is reported until its retest has been tried, if it can have one.
  claim before report.text(reported, judgment, _) {
    every i, benchmark in reported.benchmarks {
      if judgment.verdicts[i] is :regression and options.rule_out is not none {
        options.budget == 0
          or benchmark.first_count < options.samples
          or survey.was_asked_for_extras(benchmark.name, reported.plan)
      }
    }
  }

  // An accepted benchmark only holds up the build if it has too few samples.
  claim if succeeds and result is not :all_passing {
    any Suite.judge(judged) returned judgment {
      any i, benchmark in judged.benchmarks {
        if benchmark.is_accepted {
          result is :undecided and judgment.verdicts[i] == :undecided(:too_few_samples)
        } else {
          judgment.verdicts[i] is :regression | :undecided(_)
        }
      }
    }
  }

  api = configured_client() catch e { fail Failure.bad_setting("{e}") }
  builds = results.Builds { baseline: options.baseline, candidate: options.candidate }
  server = results.Server.new(api, builds, options.window)

  names = server.benchmark_names() catch e {
    fail Failure.no_report("can't list the benchmarks: {e.message}")
  }

  plan = options.plan()
  for name in plan.accepted.difference(Set.of(names)) {
    notice.print("--accept \"{name}\": the server doesn't list it")
  }

  // An empty suite mustn't look like one that passed.
  if names.is_empty() {
    fail Failure.no_report("the server has no benchmarks for these builds")
  }

  gathered = survey.gather(server, names, plan)
  judgment = gathered.judge()
  io.write_stdout(report.text(gathered, judgment, Quota.requests_spent())) catch e {
    fail Failure.no_report("the report is incomplete: {e}")
  }

  report.outcome(judgment)
}

fn main() -> u8 {
  claim if result == 0 { run returned :all_passing or cli.read<Options> failed _ }

  options = cli.read<Options>(notice.program_name) catch e { return cli.report(e) }
  quota = rate_limit.WindowLimit { n: options.quota, per: options.window }

  // The pool is quiet because the report gives the reason for each fetch that failed.
  with Quota = Pacer.new(quota),
      Turns = Line.new(),
      Outage = Streak.new(),
      Http = client.new_pool(quiet: true) {
    outcome = run(options) catch failure {
      (exit_code, message): (u8, Str) = match failure {
        :bad_setting(reason) => (2, reason)
        :no_report(reason) => (3, reason)
      }

      notice.print(message)
      return exit_code
    }

    outcome.exit_code
  }
}
