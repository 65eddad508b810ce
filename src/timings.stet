// A pair of timings, and how its candidate compares with its baseline.
import json { Json }
import ./ratio { Percent, Ratio, Side }

// Any unit will do, if both timings of a pair have the same one.
pub type Timing = F64 where it > 0.0 and it.is_finite(), "has to be a positive number"

pub data Pair is Json { baseline: Timing, candidate: Timing }

// Whether the slowdown is below the margin, exactly at it or above it.
pub fn Pair.side(self, margin: Percent) -> Side {
  claim if margin == 0 { (result is :above) == (@candidate > @baseline) }
  claim if margin == 0 { (result is :below) == (@candidate < @baseline) }

  if margin > 0 { return @ratio(margin).side }

  // Floats are in the same order as their decimals, so `ratio` would agree. But this is quicker,
  // and the claims couldn't be proved of a float's decimal digits.
  if @candidate > @baseline { :above } else if @candidate < @baseline { :below } else { :at }
}

// The ratio of candidate to baseline, divided by 1 + margin / 100.
pub fn Pair.ratio(self, margin: Percent = 0) -> Ratio { Ratio.of(@candidate, @baseline, margin) }
