// Logical conditions on switches, as scores that are 1 when they hold and 0 when they don't.
//
// A condition has no helper switches, so some need many terms. "Any of these n switches" has
// 2^n - 1, and so has a chain of n `differ`s. To require that one of many switches is on, use
// `penalties.at_least`.

pub module

import ./scores { Score, Switch, Term, TooLarge }

// Two conditions are `==` exactly when they hold for the same settings.
pub type Condition { pub readonly score: Score }
  claim every on: SpecSet<Switch> { 0 <= @score.at(on) <= 1 }

pub Condition is Equal

// For claims: whether the condition holds when just these switches are on.
pub spec fn Condition.holds_at(self, on: SpecSet<Switch>) -> Bool { @score.at(on) == 1 }

// Returns whether the condition holds when the listed switches are on and all the others are off.
pub fn Condition.holds(self, on: [Switch]) -> Bool {
  claim result == @holds_at(SpecSet.of(on))

  @score.value(on) == 1
}

// Returns the score that adds this weight when the condition holds.
pub fn Condition.worth(self, weight: Int) -> Score fails TooLarge {
  claim if succeeds {
    every on: SpecSet<Switch> {
      result.at(on) == if @holds_at(on) { weight } else { 0 }
    }
  }

  @score.scaled(weight)
}

// Returns the condition that always holds, or the one that never does.
pub fn constant(holds: Bool) -> Condition {
  claim every on: SpecSet<Switch> { result.holds_at(on) == holds }

  if holds { all_on([]) } else { Condition { score: Score.zero() } }
}

pub fn is_on(switch: Switch) -> Condition {
  claim every on: SpecSet<Switch> { result.holds_at(on) == on.has(switch) }

  all_on([switch])
}

pub fn is_off(switch: Switch) -> Condition {
  claim every on: SpecSet<Switch> { result.holds_at(on) == not on.has(switch) }

  terms = [Term { weight: 1, switches: [] }, Term { weight: -1, switches: [switch] }]
  Condition { score: Score.of(terms) catch _ { panic("two weights of size 1 fit") } }
}

pub fn all_on(switches: [Switch]) -> Condition {
  claim every on: SpecSet<Switch> {
    result.holds_at(on) == every switch in switches { on.has(switch) }
  }

  terms = [Term { weight: 1, switches }]
  Condition { score: Score.of(terms) catch _ { panic("one weight of 1 fits") } }
}

pub fn opposite(condition: Condition) -> Condition fails TooLarge {
  claim if succeeds {
    every on: SpecSet<Switch> { result.holds_at(on) == not condition.holds_at(on) }
  }

  Condition { score: Score.constant(1).minus(condition.score) }
}

pub fn both(a: Condition, b: Condition) -> Condition fails TooLarge {
  claim if succeeds {
    every on: SpecSet<Switch> { result.holds_at(on) == (a.holds_at(on) and b.holds_at(on)) }
  }

  Condition { score: a.score.times(b.score) }
}

// Holds when one of the two does, or both.
pub fn either(a: Condition, b: Condition) -> Condition fails TooLarge {
  claim if succeeds {
    every on: SpecSet<Switch> { result.holds_at(on) == (a.holds_at(on) or b.holds_at(on)) }
  }

  Condition { score: both(a, b).worth(-1).plus(a.score).plus(b.score) }
}

// Holds when just one of the two does.
pub fn differ(a: Condition, b: Condition) -> Condition fails TooLarge {
  claim if succeeds {
    every on: SpecSet<Switch> { result.holds_at(on) == (a.holds_at(on) != b.holds_at(on)) }
  }

  Condition { score: both(a, b).worth(-2).plus(a.score).plus(b.score) }
}

// Holds when both do, or neither.
pub fn agree(a: Condition, b: Condition) -> Condition fails TooLarge {
  claim if succeeds {
    every on: SpecSet<Switch> { result.holds_at(on) == (a.holds_at(on) == b.holds_at(on)) }
  }

  opposite(differ(a, b))
}

// Holds unless the first does and the second doesn't.
pub fn implies(a: Condition, b: Condition) -> Condition fails TooLarge {
  claim if succeeds {
    every on: SpecSet<Switch> {
      result.holds_at(on) == (not a.holds_at(on) or b.holds_at(on))
    }
  }

  opposite(both(a, opposite(b)))
}

// Always holds if the list is empty.
pub fn all_of(parts: [Condition]) -> Condition fails TooLarge {
  claim if succeeds {
    every on: SpecSet<Switch> {
      result.holds_at(on) == every part in parts { part.holds_at(on) }
    }
  }

  var all = constant(true)
  for part in parts { all = both(all, part) }

  all
}

// Never holds if the list is empty.
pub fn any_of(parts: [Condition]) -> Condition fails TooLarge {
  claim if succeeds {
    every on: SpecSet<Switch> {
      result.holds_at(on) == any part in parts { part.holds_at(on) }
    }
  }

  var found = constant(false)
  for part in parts { found = either(found, part) }

  found
}
