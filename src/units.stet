// Measures an amount in the largest unit that all its changes are whole numbers of.

import ../scores { Score }
import ./polynomial { Polynomial }

// The amount is `start + unit * units`.
pub data Measure { start: Int, unit: Int, units: Score } where unit >= 1

pub fn in_coarsest_units(amount: Score) -> Measure {
  var divisor = 0
  for group, weight in amount.polynomial.weights {
    if not group.is_empty() { divisor = divisor.gcd(Int(weight)) }
  }

  // An amount that never changes could have any unit.
  unit = max(divisor, 1)
  var units = Polynomial()
  for group, weight in amount.polynomial.weights {
    if not group.is_empty() { units.add_term(group, weight / unit) }
  }

  Measure { start: amount.value([]), unit, units: Score.checked(units) catch _ { never } }
}

// Returns the most units at which the amount is no more than this number.
pub fn Measure.rounded_down(self, number: Int) -> i128 { (i128(number) - @start).floor_div(@unit) }

// Returns the fewest units at which the amount is no less than this number.
pub fn Measure.rounded_up(self, number: Int) -> i128 { -(i128(@start) - number).floor_div(@unit) }
