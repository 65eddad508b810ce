// Gathers the samples of a whole suite.
import tasks
import ./results { FetchError, Server }
import ./suite { Benchmark, Fetched, Plan }

// Enough that a slow reply doesn't leave the quota unused, and few enough for a shared server.
const max_fetches_at_once = 8

// Returns a benchmark for each name, in the same order, even if its samples couldn't be fetched.
pub fn gather(server: Server, names: [Text], plan: Plan) -> List<Benchmark> {
  claim result.size == names.size

  tasks.map(names, max_tasks: max_fetches_at_once, name => {
    Benchmark.new(name, fetch(server, name, 0, plan.samples), plan)
  })
}

fn fetch(server: Server, name: Str, offset: Size, limit: Size) -> Fetched {
  pairs = server.pairs(name, offset, limit) catch FetchError(e) { return :failed(e.message) }
  :pairs(pairs)
}
