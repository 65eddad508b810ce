// A pair of timings, and how its candidate compares with its baseline.
import json { Json }
import ./ratio { Percent, Ratio }

// Any unit will do, if both timings of a pair have the same one.
pub type Timing = F64 where it > 0.0 and it.is_finite(), "has to be a positive number"

pub data Pair is Json { baseline: Timing, candidate: Timing }

pub fn Pair.is_above(self, margin: Percent) -> Bool {
  claim if margin == 0 { result == (@candidate > @baseline) }

  if margin == 0 { @candidate > @baseline } else { @ratio(margin).side is :above }
}

pub fn Pair.is_below(self, margin: Percent) -> Bool {
  claim if margin == 0 { result == (@candidate < @baseline) }

  if margin == 0 { @candidate < @baseline } else { @ratio(margin).side is :below }
}

// The ratio of candidate to baseline, divided by 1 + margin / 100.
pub fn Pair.ratio(self, margin: Percent = 0) -> Ratio {
  Ratio.of(@candidate, @baseline, 10_000, 10_000 + margin.units)
}
