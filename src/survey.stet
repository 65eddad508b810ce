// Gathers the samples of a whole suite.
import tasks
import ./fdr { Probability }
import ./results { FetchError, Server }
import ./suite { Benchmark, Fetched, Plan, Suite }
import ./timings { Pair }

// Enough that a slow reply doesn't leave the quota unused, and few enough for a shared server.
const max_fetches_at_once = 8

// Returns a benchmark for each name, in the same order, even if its samples couldn't be fetched.
pub fn gather(server: Server, names: [Text], plan: Plan) -> Suite {
  require not names.is_empty()
  claim is_whole_suite(result, names, plan)

  // No failure is forgotten.
  claim every Server.pairs(_, name, _, _) failed _ { has_problem(result.benchmarks, name) }

  // A request is for the first pairs, or for at most the budget of those that follow them.
  claim before Server.pairs(_, _, offset, limit) {
    if offset == 0 {
      limit == plan.samples
    } else {
      offset == plan.samples and 0 < limit <= plan.budget
    }
  }

  // Extra pairs are never asked for if the user accepted that name.
  claim before Server.pairs(_, name, offset, _) { offset == 0 or not plan.accepted.has(name) }

  // Extra pairs are only asked for if `to_retest` chose that benchmark.
  claim before Server.pairs(_, name, offset, _) {
    offset == 0
      or any Suite.to_retest(known, _) returned due {
        any i in due {
          known.benchmarks.get(i) is some(chosen) and chosen.name == name
        }
      }
  }

  // `to_retest` always chooses from the whole suite.
  claim before Suite.to_retest(known, _) { is_whole_suite(known, names, plan) }

  // It's only told of a cutoff that an earlier round really had.
  claim before Suite.to_retest(_, highest) { highest == 0 or was_cutoff(highest) }

  // A benchmark that qualifies for a retest only loses it by asking for extra pairs.
  claim every benchmark in result.benchmarks { is_retested_or_may_be(benchmark, plan) }

  // None that can still be retested is left near the final cutoff or, with `rule_out`, flagged or
  // uncleared.
  claim result.to_retest(0).is_empty()

  // Nor has any of those lost a flag that it had in some round.
  claim every Suite.to_retest(known, _) returned _ {
    every i, benchmark in result.benchmarks {
      if benchmark.can_retest and is_flagged_in(known, i) { is_flagged_in(result, i) }
    }
  }

  var gathered = fetch_and_test(server, names, plan)

  // New p-values move the cutoff, which may bring it near other benchmarks, or past them. This ends
  // because each one is retested only once.
  var highest_cutoff: Probability = 0
  loop {
    invariant is_whole_suite(gathered, names, plan)
    invariant every benchmark in gathered.benchmarks { is_retested_or_may_be(benchmark, plan) }
    invariant every Server.pairs(_, name, _, _) failed _ { has_problem(gathered.benchmarks, name) }
    invariant highest_cutoff == 0 or was_cutoff(highest_cutoff)
    invariant remembers_flags(highest_cutoff, gathered.benchmarks)

    due = gathered.to_retest(highest_cutoff)
    if due.is_empty() { return gathered }

    highest_cutoff = max(highest_cutoff, gathered.cutoff())
    fetch_and_retest(server, edit gathered, due)
  }
}

fn fetch_and_test(server: Server, names: [Text], plan: Plan) -> Suite {
  Suite.new(plan, names, fetch_each(server, names, 0, plan.samples))
}

// One round of retests. Only a benchmark whose first fetch was full is ever due, so its extra pairs
// start at `samples`.
fn fetch_and_retest(server: Server, edit gathered: Suite, due: [Int]) {
  names = due.map(i => gathered.benchmarks[i].name)
  extras = fetch_each(server, names, gathered.plan.samples, gathered.plan.budget)
  gathered.retest(due, extras)
}

fn fetch_each(server: Server, names: [Text], offset: Size, limit: Int) -> List<Fetched> {
  claim result.size == names.size
  claim every i, fetched in result { is_fetch_of(fetched, names[i], offset, limit) }
  claim every Server.pairs(_, name, _, _) failed _ {
    any i, fetched in result { names[i] == name and fetched is :failed(_) }
  }

  tasks.map(names, max_tasks: max_fetches_at_once, name => fetch(server, name, offset, limit))
}

fn fetch(server: Server, name: Str, offset: Size, limit: Int) -> Fetched {
  claim if result is :pairs(fetched) { fetched.size <= limit }

  pairs = server.pairs(name, offset, limit) catch FetchError(e) { return :failed(e.message) }
  :pairs(pairs)
}

// ## What became of each fetch

spec fn is_retested_or_may_be(benchmark: Benchmark, plan: Plan) -> Bool {
  not suite.qualifies_for_retest(benchmark, plan)
    or benchmark.can_retest
    or was_asked_for_extras(benchmark.name, plan)
}

pub spec fn was_asked_for_extras(name: Str, plan: Plan) -> Bool {
  any Server.pairs(_, asked, offset, _) returned _ { asked == name and offset == plan.samples }
    or any Server.pairs(_, asked, offset, _) failed _ { asked == name and offset == plan.samples }
}

spec fn has_problem(benchmarks: [Benchmark], name: Str) -> Bool {
  any benchmark in benchmarks { benchmark.name == name and benchmark.problem is not none }
}

// ## Which benchmarks were flagged in earlier rounds

spec fn is_flagged_in(known: Suite, i: Int) -> Bool {
  known.benchmarks.get(i) is some(benchmark)
    and benchmark.p_value <= fdr.cutoff(suite.p_values(known.benchmarks), known.plan.rate)
}

spec fn was_cutoff(cutoff: Int) -> Bool {
  any Suite.to_retest(known, _) returned _ {
    not known.benchmarks.is_empty()
      and cutoff == fdr.cutoff(suite.p_values(known.benchmarks), known.plan.rate)
  }
}

spec fn remembers_flags(highest_cutoff: Int, benchmarks: [Benchmark]) -> Bool {
  every Suite.to_retest(known, _) returned _ {
    every i, benchmark in benchmarks {
      if benchmark.can_retest and is_flagged_in(known, i) { benchmark.p_value <= highest_cutoff }
    }
  }
}

// ## Where each benchmark's pairs came from

// Whether it has this plan, and a benchmark for each name, in order, with that name's pairs.
spec fn is_whole_suite(known: Suite, names: [Text], plan: Plan) -> Bool {
  identical(known.plan, plan)
    and known.benchmarks.size == names.size
    and every i, benchmark in known.benchmarks {
      benchmark.name == names[i]
        and benchmark.first_count <= plan.samples
        and has_own_pairs(benchmark)
    }
}

// Whether its first and its extra pairs are what the server gave for its name, from those offsets.
spec fn has_own_pairs(benchmark: Benchmark) -> Bool {
  was_fetched(benchmark.name, 0, benchmark.pairs[..benchmark.first_count])
    and was_fetched(benchmark.name, benchmark.first_count, benchmark.pairs[benchmark.first_count..])
}

spec fn was_fetched(name: Str, offset: Int, pairs: [Pair]) -> Bool {
  pairs.is_empty()
    or any Server.pairs(_, asked, from, _) returned fetched {
      asked == name and from == offset and identical(fetched, pairs)
    }
}

spec fn is_fetch_of(fetched: Fetched, name: Str, offset: Int, limit: Int) -> Bool {
  match fetched {
    :pairs(pairs) => pairs.size <= limit
      and any Server.pairs(_, asked, from, _) returned sent {
        asked == name and from == offset and identical(sent, pairs)
      }
    :failed(_) => any Server.pairs(_, asked, from, _) failed _ { asked == name and from == offset }
  }
}
