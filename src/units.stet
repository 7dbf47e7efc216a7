// Measures an amount in the largest unit that all its changes are whole numbers of.

import ../scores { Score, Switch }
import ./polynomial { Polynomial, magnitude_of, share, size_of, value_of }

pub data Measure { start: Int, unit: Int, units: Score } where unit >= 1

pub fn in_coarsest_units(amount: Score) -> Measure {
  claim every on: SpecSet<Switch> { amount.at(on) == result.amount_for(result.units.at(on)) }

  unit = common_unit(amount)
  var units = Polynomial()
  for group, weight in amount.polynomial.weights {
    invariant units.magnitude + magnitude_of(_rest.entry_list()) <= amount.magnitude()
    invariant every on: SpecSet<Switch> {
      unit * units.at(on)
          + value_of(_rest.entry_list(), on)
          - value_of(_rest.entry_list(), SpecSet())
        == amount.at(on) - amount.at(SpecSet())
    }

    if group.is_empty() { continue }
    prove weight % unit == 0
    prove unit * (weight / unit) == weight and size_of(weight / unit) <= size_of(weight)
    prove share(group, weight, SpecSet()) == 0
    spec earlier = units
    units.add_term(group, weight / unit)
    prove every on: SpecSet<Switch> {
      unit * units.at(on) == unit * earlier.at(on) + share(group, weight, on)
    }
  }

  Measure { start: amount.value([]), unit, units: Score.checked(units) catch _ { never } }
}

// The greatest common divisor of the weights, apart from the constant.
fn common_unit(amount: Score) -> Int {
  claim result >= 1
  claim every group, weight in amount.polynomial.weights {
    group.is_empty() or weight % result == 0
  }

  var divisor = 0
  for group, weight in amount.polynomial.weights {
    invariant every done, its_weight in amount.polynomial.weights {
      _rest.has(done) or done.is_empty() or (divisor > 0 and its_weight % divisor == 0)
    }

    if group.is_empty() { continue }
    spec earlier = divisor
    divisor = divisor.gcd(Int(weight))
    prove every _, other in amount.polynomial.weights {
      if earlier > 0 and other % earlier == 0 { other % divisor == 0 }
    } by {
      // The new divisor divides the earlier one, and so the earlier weights too.
      divides_in_turn(divisor, earlier, other)
    }
  }

  // An amount that never changes could have any unit.
  max(divisor, 1)
}

proof fn divides_in_turn(a: Int, b: Int, c: Int) {
  require a > 0, b > 0, b % a == 0, c % b == 0
  claim c % a == 0

  // This is how many times a goes into c.
  prove c == a * ((b / a) * (c / b))
}

pub spec fn Measure.amount_for(self, units: Int) -> Int { @start + @unit * units }

// Returns the most units at which the amount is no more than this number.
pub fn Measure.rounded_down(self, number: Int) -> i128 {
  claim @amount_for(result) <= number < @amount_for(result + 1)

  (i128(number) - @start).floor_div(@unit)
}

// Returns the fewest units at which the amount is no less than this number.
pub fn Measure.rounded_up(self, number: Int) -> i128 {
  claim @amount_for(result - 1) < number <= @amount_for(result)

  -(i128(@start) - number).floor_div(@unit)
}
