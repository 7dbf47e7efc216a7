// Replaces switches in a polynomial, by fixed settings or by other polynomials.

import ./groups { Switch }
import ./polynomial { Polynomial, magnitude_of, size_of, value_of }

// The setting that has these switches as they're fixed, and the others as they were.
pub spec fn overridden(on: SpecSet<Switch>, fixed: Map<Switch, Bool>) -> SpecSet<Switch> {
  claim every switch: Switch {
    result.has(switch) == (fixed.get(switch) else on.has(switch))
  }

  on.union(SpecSet.of(fixed.keys())).filter(switch => fixed.get(switch) else true)
}

// The setting has the fixed switches as they were fixed.
pub spec fn respects(on: SpecSet<Switch>, fixed: Map<Switch, Bool>) -> Bool {
  every switch: Switch { (fixed.get(switch) else on.has(switch)) == on.has(switch) }
}

pub spec fn with_switch(on: SpecSet<Switch>, switch: Switch, is_on: Bool) -> SpecSet<Switch> {
  if is_on { on.with_key(switch) } else { on.without(switch) }
}

pub fn given(polynomial: Polynomial, fixed: Map<Switch, Bool>) -> Polynomial {
  claim every on: SpecSet<Switch> { result.at(on) == polynomial.at(overridden(on, fixed)) }
  claim result.magnitude <= polynomial.magnitude

  var rest = Polynomial()
  for group, weight in polynomial.weights {
    invariant rest.magnitude + magnitude_of(_rest.entry_list()) <= polynomial.magnitude
    invariant every on: SpecSet<Switch> {
      rest.at(on) + value_of(_rest.entry_list(), overridden(on, fixed))
        == polynomial.at(overridden(on, fixed))
    }

    if group.any(switch => fixed.get(switch) == false) { continue }
    rest.add_term(group.filter(switch => not fixed.has(switch)), weight)
  }

  rest
}

pub fn substitute(polynomial: Polynomial, switch: Switch, replacement: Polynomial) -> Polynomial {
  proved require polynomial.magnitude <= Int.max_value(), replacement.magnitude <= Int.max_value()
  proved require every on: SpecSet<Switch> { 0 <= replacement.at(on) <= 1 }
  claim every on: SpecSet<Switch> {
    result.at(on) == polynomial.at(with_switch(on, switch, replacement.at(on) == 1))
  }

  claim result.magnitude <= polynomial.magnitude * max(replacement.magnitude, 1)

  var total = Polynomial()
  spec var done = 0
  for group, weight in polynomial.weights {
    invariant done + magnitude_of(_rest.entry_list()) == polynomial.magnitude
    invariant total.magnitude <= done * max(replacement.magnitude, 1)
    invariant every on: SpecSet<Switch> {
      total.at(on) + value_of(_rest.entry_list(), with_switch(on, switch, replacement.at(on) == 1))
        == polynomial.at(with_switch(on, switch, replacement.at(on) == 1))
    }

    spec done += size_of(weight)
    prove done <= polynomial.magnitude
    if group.has(switch) {
      total.add_product(group.filter(other => other != switch), weight, replacement)
    } else {
      total.add_term(group, weight)
    }
  }

  total
}
