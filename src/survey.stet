// Gathers the samples of a whole suite.
import tasks
import ./fdr { Probability }
import ./results { FetchError, Server }
import ./suite { Benchmark, Fetched, Plan }
import ./timings { Pair }

// Enough that a slow reply doesn't leave the quota unused, and few enough for a shared server.
const max_fetches_at_once = 8

// Returns a benchmark for each name, in the same order, even if its samples couldn't be fetched.
pub fn gather(server: Server, names: [Text], plan: Plan) -> List<Benchmark> {
  require not names.is_empty()
  claim result.size == names.size
  claim every i, benchmark in result { benchmark.name == names[i] }
  claim every benchmark in result { benchmark.min_samples == plan.min_samples }
  claim every benchmark in result {
    benchmark.margin == plan.margin and benchmark.rule_out == plan.rule_out
  }

  claim every benchmark in result { benchmark.is_accepted == plan.accepted.has(benchmark.name) }
  claim every benchmark in result { benchmark.pairs.size - benchmark.first_count <= plan.budget }
  claim every benchmark in result { benchmark.first_count <= plan.samples }
  claim every benchmark in result { has_own_pairs(benchmark) }

  // No failure is forgotten.
  claim every Server.pairs(_, name, _, _) failed _ { has_problem(result, name) }

  // A request is for the first pairs, or for at most the budget of those that follow them.
  claim before Server.pairs(_, _, offset, limit) {
    if offset == 0 {
      limit == plan.samples
    } else {
      offset == plan.samples and 0 < limit <= plan.budget
    }
  }

  // Extra pairs are never asked for if the user accepted that name.
  claim before Server.pairs(_, name, offset, _) { offset == 0 or not plan.accepted.has(name) }

  // Extra pairs are only asked for if `to_retest` chose that benchmark.
  claim before Server.pairs(_, name, offset, _) {
    offset == 0 or any suite.to_retest(known, used, _) returned due {
      used == plan and any i in due { known.get(i) is some(chosen) and chosen.name == name }
    }
  }

  // `to_retest` always chooses from the whole suite.
  claim before suite.to_retest(known, _, _) {
    known.size == names.size
      and every i, benchmark in known { benchmark.name == names[i] and has_own_pairs(benchmark) }
  }

  // It's only told of a cutoff that an earlier round really had.
  claim before suite.to_retest(_, _, highest) { highest == 0 or was_cutoff(highest, plan) }

  // If a benchmark isn't accepted and its first reply was full, its budget is only spent by asking
  // for extra pairs.
  claim every benchmark in result { is_retested_or_may_be(benchmark, plan) }

  // None with budget to spare is left near the final cutoff or, with `rule_out`, flagged or
  // uncleared.
  claim suite.to_retest(result, plan, 0).is_empty()

  // Nor has any with budget to spare lost a flag that it had in some round.
  claim every suite.to_retest(known, _, _) returned _ {
    every i, benchmark in result {
      if benchmark.allowance > 0 and is_flagged_in(known, i, plan) {
        is_flagged_in(result, i, plan)
      }
    }
  }

  firsts = tasks.map(names, max_tasks: max_fetches_at_once, name => {
    fetch(server, name, 0, plan.samples)
  })

  prove every i, first in firsts { is_fetch_of(first, names[i], 0, plan.samples) }
  prove every Server.pairs(_, name, _, _) failed _ {
    any i, first in firsts { names[i] == name and first is :failed(_) }
  }

  spec all_firsts = firsts
  var benchmarks = List<Benchmark>()
  for i, first in take firsts {
    invariant every benchmark in benchmarks { keeps_to(benchmark, plan) }
    invariant every benchmark in benchmarks { has_own_pairs(benchmark) }
    invariant every benchmark in benchmarks { is_retested_or_may_be(benchmark, plan) }
    invariant every j in 0..i {
      if all_firsts[j] is :failed(_) { benchmarks[j].problem is not none }
    }

    created = Benchmark.new(names[i], first, plan)
    prove created.first_count <= plan.samples  // These two steps make the proof much quicker.
    prove has_own_pairs(created)
    benchmarks.push(created)
  }

  // New p-values move the cutoff, which may bring it near other benchmarks, or past them. This ends
  // because each one is retested only once.
  var highest_cutoff: Probability = 0
  loop {
    invariant every benchmark in benchmarks { keeps_to(benchmark, plan) }
    invariant every benchmark in benchmarks { has_own_pairs(benchmark) }
    invariant every benchmark in benchmarks { is_retested_or_may_be(benchmark, plan) }
    invariant every Server.pairs(_, name, _, _) failed _ { has_problem(benchmarks, name) }
    invariant highest_cutoff == 0 or was_cutoff(highest_cutoff, plan)
    invariant remembers_flags(highest_cutoff, benchmarks, plan)

    due = suite.to_retest(benchmarks, plan, highest_cutoff)
    if due.is_empty() { return benchmarks }

    highest_cutoff = max(highest_cutoff, fdr.cutoff(suite.p_values(benchmarks), plan.rate))
    extras = tasks.map(due, max_tasks: max_fetches_at_once, i => {
      fetch(server, benchmarks[i].name, benchmarks[i].pairs.size, benchmarks[i].allowance)
    })

    prove every at, extra in extras {
      is_fetch_of(extra, names[due[at]], plan.samples, benchmarks[due[at]].allowance)
    }

    prove every Server.pairs(_, name, _, _) failed _ {
      has_problem(benchmarks, name)
        or any at, extra in extras { names[due[at]] == name and extra is :failed(_) }
    }

    prove every i in due { was_asked_for_extras(names[i], plan) }

    spec all_extras = extras
    for at, extra in take extras {
      invariant every Server.pairs(_, name, _, _) failed _ {
        has_problem(benchmarks, name) or any later in at..due.size {
          names[due[later]] == name and all_extras[later] is :failed(_)
        }
      }

      invariant every benchmark in benchmarks { keeps_to(benchmark, plan) }
      invariant every benchmark in benchmarks { has_own_pairs(benchmark) }
      invariant every benchmark in benchmarks { is_retested_or_may_be(benchmark, plan) }
      invariant remembers_flags(highest_cutoff, benchmarks, plan)

      invariant every later in at..due.size { benchmarks[due[later]].allowance > 0 }

      benchmarks[due[at]].retest(extra)
    }
  }
}

fn fetch(server: Server, name: Str, offset: Size, limit: Int) -> Fetched {
  claim if result is :pairs(fetched) { fetched.size <= limit }

  pairs = server.pairs(name, offset, limit) catch FetchError(e) { return :failed(e.message) }
  :pairs(pairs)
}

// ## What became of each fetch

spec fn is_retested_or_may_be(benchmark: Benchmark, plan: Plan) -> Bool {
  benchmark.is_accepted
    or benchmark.first_count < plan.samples
    or benchmark.allowance == plan.budget
    or was_asked_for_extras(benchmark.name, plan)
}

pub spec fn was_asked_for_extras(name: Str, plan: Plan) -> Bool {
  any Server.pairs(_, asked, offset, _) returned _ { asked == name and offset == plan.samples }
    or any Server.pairs(_, asked, offset, _) failed _ { asked == name and offset == plan.samples }
}

spec fn has_problem(benchmarks: [Benchmark], name: Str) -> Bool {
  any benchmark in benchmarks { benchmark.name == name and benchmark.problem is not none }
}

// ## Which benchmarks were flagged in earlier rounds

spec fn is_flagged_in(benchmarks: [Benchmark], i: Int, plan: Plan) -> Bool {
  benchmarks.get(i) is some(benchmark)
    and benchmark.p_value <= fdr.cutoff(suite.p_values(benchmarks), plan.rate)
}

spec fn was_cutoff(cutoff: Int, plan: Plan) -> Bool {
  any suite.to_retest(known, _, _) returned _ {
    not known.is_empty() and cutoff == fdr.cutoff(suite.p_values(known), plan.rate)
  }
}

spec fn remembers_flags(highest_cutoff: Int, benchmarks: [Benchmark], plan: Plan) -> Bool {
  every suite.to_retest(known, _, _) returned _ {
    every i, benchmark in benchmarks {
      if benchmark.allowance > 0 and is_flagged_in(known, i, plan) {
        benchmark.p_value <= highest_cutoff
      }
    }
  }
}

// ## Where each benchmark's pairs came from

// Whether its first and its extra pairs are what the server gave for its name, from those offsets.
spec fn has_own_pairs(benchmark: Benchmark) -> Bool {
  was_fetched(benchmark.name, 0, benchmark.pairs[..benchmark.first_count])
    and was_fetched(benchmark.name, benchmark.first_count, benchmark.pairs[benchmark.first_count..])
}

spec fn was_fetched(name: Str, offset: Int, pairs: [Pair]) -> Bool {
  pairs.is_empty()
    or any Server.pairs(_, asked, from, _) returned fetched {
      asked == name and from == offset and identical(fetched, pairs)
    }
}

spec fn is_fetch_of(fetched: Fetched, name: Str, offset: Int, limit: Int) -> Bool {
  if fetched is :pairs(pairs) {
    pairs.size <= limit and was_fetched(name, offset, pairs)
  } else {
    true
  }
}

// Only a benchmark whose first fetch was full can get extra pairs, so they start at `plan.samples`.
spec fn keeps_to(benchmark: Benchmark, plan: Plan) -> Bool {
  benchmark.budget == plan.budget
    and benchmark.is_accepted == plan.accepted.has(benchmark.name)
    and benchmark.first_count <= plan.samples
    and (benchmark.allowance == 0 or benchmark.first_count == plan.samples)
}
