// The exact ratio of two timings, which are taken as the decimals that they're written as.
//
// Dividing floats would make 0.3 / 0.2 differ from 0.9 / 0.6, and put 0.102 / 0.1 below 1.02. A
// verdict would then depend on the timings' unit.

pub data Ratio { side: Side, spread: Spread }

// Where a ratio is, compared with 1.
pub type Side = below | at | above

// The size of a slowdown.
pub type Percent = Decimal(2) where 0 <= it <= 1000, "has to be from 0 to 1000"

// A ratio or its inverse, whichever is larger, in scientific notation with 45 decimal places.
// That's exact enough, since two unequal fractions of `Term`s differ by more than 1e-45.
pub type Spread { exponent: Int, digits: (Int, Int, Int) }

Spread is Ordered

// 1 + margin / 100, in hundredths of a percent so that it's whole. The largest is for the largest
// `Percent`, so a wider range there needs a larger `Term`, more places and a smaller `step`.
type Weight = Int where unit_weight <= it <= max_weight
const unit_weight = 10_000
const max_weight = unit_weight + 1000 * 100

// A timing's digits, of which a float has at most 17, times a `Weight`.
type Term = i128 where 0 < it <= max_term
const max_term = i128(100_000_000_000_000_000) * max_weight

// Returns top / bottom, divided by 1 + margin / 100, for floats that are positive and finite.
pub fn Ratio.of(top: F64, bottom: F64, margin: Percent) -> Ratio {
  (top_digits, top_exponent) = top.decimal_digits() else panic("a timing is finite")
  (bottom_digits, bottom_exponent) = bottom.decimal_digits() else panic("a timing is finite")
  numerator = Term(i128(top_digits) * unit_weight)
  denominator = Term(i128(bottom_digits) * Weight(unit_weight + margin.units))
  shift = top_exponent - bottom_exponent

  quotient = divide(numerator, denominator, shift)
  if quotient.exponent < 0 {
    return Ratio { side: :below, spread: divide(denominator, numerator, -shift) }
  }

  Ratio { side: if quotient == one { :at } else { :above }, spread: quotient }
}

// Long division works out this many decimal places at a time. A remainder can be nearly ten times
// `max_term`, so that's all that an i128 allows.
const step = 1_000_000_000_000_000
const one = Spread { exponent: 0, digits: (step, 0, 0) }

// Returns numerator / denominator × 10^shift.
fn divide(numerator: Term, denominator: Term, shift: Int) -> Spread {
  var top: i128 = numerator, bottom: i128 = denominator, exponent = shift
  while top < bottom {
    top *= 10
    exponent -= 1
  }

  while top >= bottom * 10 {
    bottom *= 10
    exponent += 1
  }

  first = next_digits(edit top, bottom)
  second = next_digits(edit top, bottom)
  Spread { exponent, digits: (first, second, next_digits(edit top, bottom)) }
}

fn next_digits(edit remainder: i128, divisor: i128) -> Int {
  digits = remainder * step / divisor
  remainder = remainder * step - digits * divisor
  Int(digits)
}

// Equal ratios have the same logarithm, and opposite ones cancel, with no rounding error.
pub fn Ratio.ln(self) -> F64 {
  if @side is :below { -@spread.ln() } else { @spread.ln() }
}

// Adding the logarithms of the digits and the power of ten rounds several times, which could tip a
// change that's halfway between two hundredths. So that's only for a ratio that no float can hold.
fn Spread.ln(self) -> F64 {
  if @nearest_float() is some(nearest) { return nearest.ln() }

  F64.from_decimal(@digits.0, -15).ln() + F64(@exponent) * F64(10.0).ln()
}

// Returns none if it's too large. This goes through text because the 16 digits of `@digits.0` don't
// settle which float is nearest, and the 31 that are used here don't fit in `from_decimal`'s Int.
fn Spread.nearest_float(self) -> F64? {
  nearest = try "{@digits.0}{@digits.1.zero_pad(15)}e{@exponent - 30}".to_float()
  if nearest.is_finite() { nearest } else { none }
}
