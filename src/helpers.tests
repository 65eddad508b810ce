import ./fdr
import ./signed_rank { Pair }
import ./suite { Plan }

pub const plan = Plan { rate: fdr.certain / 20, samples: 20, min_samples: 10, budget: 40, near: 4 }

// Pairs that are 25% slower, and then pairs that are faster by the same ratio. They all tie, so the
// p-value is that of a sign test.
pub fn pairs(slower: Size, faster: Size) -> List<Pair> {
  List.filled(slower, Pair { baseline: 100.0, candidate: 125.0 })
    + List.filled(faster, Pair { baseline: 125.0, candidate: 100.0 })
}

pub fn equal_pairs(count: Size) -> List<Pair> {
  List.filled(count, Pair { baseline: 100.0, candidate: 100.0 })
}
