// Gathers the samples of a whole suite.
import tasks
import ./results { FetchError, Server }
import ./suite { Benchmark, Fetched, Plan }

// Enough that a slow reply doesn't leave the quota unused, and few enough for a shared server.
const max_fetches_at_once = 8

// Returns a benchmark for each name, in the same order, even if its samples couldn't be fetched.
pub fn gather(server: Server, names: [Text], plan: Plan) -> List<Benchmark> {
  require not names.is_empty()
  claim result.size == names.size
  claim every benchmark in result { benchmark.pairs.size - benchmark.first_count <= plan.budget }

  firsts = tasks.map(names, max_tasks: max_fetches_at_once, name => {
    fetch(server, name, 0, plan.samples)
  })

  var benchmarks = List<Benchmark>()
  for i, first in take firsts { benchmarks.push(Benchmark.new(names[i], first, plan)) }

  // New p-values move the cutoff, which may bring it near other benchmarks. This ends because each
  // one is retested only once.
  loop {
    near = suite.to_retest(benchmarks, plan)
    if near.is_empty() { return benchmarks }

    extras = tasks.map(near, max_tasks: max_fetches_at_once, i => {
      fetch(server, benchmarks[i].name, benchmarks[i].pairs.size, benchmarks[i].allowance)
    })

    for at, extra in take extras { benchmarks[near[at]].retest(extra) }
  }
}

fn fetch(server: Server, name: Str, offset: Size, limit: Int) -> Fetched {
  claim if result is :pairs(fetched) { fetched.size <= limit }

  pairs = server.pairs(name, offset, limit) catch FetchError(e) { return :failed(e.message) }
  :pairs(pairs)
}
