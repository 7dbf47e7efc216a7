// What flipping a switch does to a polynomial's value.

import ./groups { Switch, is_group }
import ./polynomial { Entry, Polynomial, magnitude_of, share, size_of, value_of }

pub spec fn flipped(on: SpecSet<Switch>, switch: Switch) -> SpecSet<Switch> {
  if on.has(switch) { on.without(switch) } else { on.with_key(switch) }
}

spec fn change(terms: [Entry], switch: Switch, on: SpecSet<Switch>) -> Int {
  value_of(terms, flipped(on, switch)) - value_of(terms, on)
}

pub fn effect(polynomial: Polynomial, switch: Switch, on: Set<Switch>) -> i128 {
  spec setting = SpecSet.of(on.keys())
  claim result == polynomial.at(flipped(setting, switch)) - polynomial.at(setting)
  claim size_of(result) <= polynomial.magnitude

  var total: i128 = 0
  for group, weight in polynomial.weights {
    invariant size_of(total) + magnitude_of(_rest.entry_list()) <= polynomial.magnitude
    invariant (if on.has(switch) { -total } else { total })
        + change(_rest.entry_list(), switch, setting)
      == change(polynomial.weights.entry_list(), switch, setting)

    if group.has(switch) and group.all(other => other == switch or on.has(other)) {
      total += weight
    }
  }

  if on.has(switch) { -total } else { total }
}

// Adds the effect of flipping each switch to its entry, in one pass over the terms.
pub fn add_effects(edit effects: Map<Switch, Int>, polynomial: Polynomial, on: Set<Switch>) {
  proved require can_change_by(effects, polynomial.magnitude)
  proved require every switch: Switch { effects.has(switch) or not polynomial.has(switch) }
  spec setting = SpecSet.of(on.keys())
  claim effects.keys() == (old effects).keys()
  claim every switch: Switch {
    (effects.get(switch) else 0) - ((old effects).get(switch) else 0)
      == polynomial.at(flipped(setting, switch)) - polynomial.at(setting)
  }

  for group, weight in polynomial.weights {
    invariant can_change_by(effects, magnitude_of(_rest.entry_list()))
    invariant every switch: Switch {
      (effects.get(switch) else 0)
          - ((old effects).get(switch) else 0)
          + change(_rest.entry_list(), switch, setting)
        == change(polynomial.weights.entry_list(), switch, setting)
    }

    prove every switch: Switch {
      term_change(group, weight, switch, on)
        == share(group, weight, flipped(setting, switch)) - share(group, weight, setting)
    }

    add_term_effects(edit effects, group, Int(weight), on)
  }
}

// Every effect could change by this much and still be an Int.
pub spec fn can_change_by(effects: Map<Switch, Int>, most: Int) -> Bool {
  most <= Int.max_value() and every switch: Switch {
    size_of(effects.get(switch) else 0) + most <= Int.max_value()
  }
}

spec fn term_change(group: [Switch], weight: Int, switch: Switch, on: Set<Switch>) -> Int {
  is_deciding = group.has(switch) and every other in group { other == switch or on.has(other) }
  if not is_deciding { 0 } else if on.has(switch) { -weight } else { weight }
}

// A term that counts is lost by flipping any of its switches. One that doesn't is only gained if
// just one of its switches is off.
fn add_term_effects(edit effects: Map<Switch, Int>, group: [Switch], weight: Int, on: Set<Switch>) {
  proved require is_group(group), can_change_by(effects, size_of(weight))
  proved require every switch in group { effects.has(switch) }
  claim effects.keys() == (old effects).keys()
  claim every switch: Switch {
    (effects.get(switch) else 0) - ((old effects).get(switch) else 0)
      == term_change(group, weight, switch, on)
  }

  if group.find_where(switch => not on.has(switch)) is some(first_off) {
    if group[first_off + 1..].all(switch => on.has(switch)) { effects[group[first_off]] += weight }

    return
  }

  for at, switch in group {
    invariant every other: Switch {
      (effects.get(other) else 0)
        == ((old effects).get(other) else 0) - if group[..at].has(other) { weight } else { 0 }
    }

    effects[switch] -= weight
  }
}
