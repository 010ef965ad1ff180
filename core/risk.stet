// A chance, exact to one in a million, so that comparing it with a target never depends on
// rounding.

pub type Millionths = Decimal(6)
pub type Risk = Millionths where 0 <= it <= 1

const certain = 1_000_000

// Returns `part / whole`, rounded up so that a small chance is never taken for none.
pub fn from_ratio(part: Int, whole: Int) -> Risk {
  require 1 <= part <= whole

  claim result > 0
  claim (result.units - 1) * whole < part * 1_000_000 <= result.units * whole

  Millionths.units(part.mul_div(certain, whole, :ceiling) else never)
}

// How many times riskier reads are than their estimates say.
pub type Margin = Millionths where it >= 1

// Multiplies an estimate by a margin, rounding up and stopping at certainty.
pub fn with_margin(estimate: Risk, margin: Margin) -> Risk {
  claim result >= estimate and (result == 0) == (estimate == 0)
  claim result == 1 or result.units * 1_000_000 >= estimate.units * margin.units
  claim (result.units - 1) * 1_000_000 < estimate.units * margin.units

  scaled = margin.units.mul_div(estimate.units, certain, :ceiling) else never
  Millionths.units(min(scaled, certain))
}
