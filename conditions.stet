// Logical conditions on switches, as scores that are 1 when they hold and 0 when they don't.
//
// A condition has no helper switches, so some need many terms. "Any of these n switches" has
// 2^n - 1, and so has a chain of n `differ`s. To require that one of many switches is on, use
// `penalties.at_least`, which has about n^2 / 2.

pub module

must not panic
must terminate

import ./scores { Score, Switch, Term, TooLarge, is_too_large }
import ./src/groups { is_all_on }
import ./src/polynomial { size_of }

// Two conditions are `==` exactly when they hold for the same settings.
pub type Condition { pub readonly score: Score }
  claim every on: SpecSet<Switch> { 0 <= @score.at(on) <= 1 }

pub Condition is Equal

// For claims: whether the condition holds when just these switches are on.
pub spec fn Condition.holds_at(self, on: SpecSet<Switch>) -> Bool { @score.at(on) == 1 }

// For claims: the sum of the sizes of the condition's weights.
pub spec fn Condition.magnitude(self) -> Int { @score.magnitude() }

// Returns whether the condition holds when the listed switches are on and all the others are off.
// It goes through the whole list, so to try one setting on many conditions, use `holds_in`.
pub fn Condition.holds(self, on: [Switch]) -> Bool {
  claim result == @holds_at(SpecSet.of(on))

  @score.value(on) == 1
}

// Returns whether it `holds` for a setting that's a set, without going through the set.
pub fn Condition.holds_in(self, on: Set<Switch>) -> Bool {
  claim result == @holds_at(SpecSet.of(on.keys()))

  @score.value_in(on) == 1
}

// Returns the score that adds this weight when the condition holds.
pub fn Condition.worth(self, weight: Int) -> Score fails TooLarge {
  claim if succeeds {
    every on: SpecSet<Switch> {
      result.at(on) == if @holds_at(on) { weight } else { 0 }
    }
  }

  claim if fails {
    is_too_large(on => if @holds_at(on) { weight } else { 0 })
  }

  spec most = size_of(weight) * @magnitude()
  claim if fails { most > Int.max_value() } else { result.magnitude() <= most }

  @score.scaled(weight)
}

// Returns the condition on the other switches, once these are fixed as on (true) or off (false).
internal fn Condition.given(self, fixed: Map<Switch, Bool>) -> Condition {
  Condition { score: @score.given(fixed) }
}

// Returns the condition that always holds, or the one that never does.
pub fn constant(holds: Bool) -> Condition {
  claim every on: SpecSet<Switch> { result.holds_at(on) == holds }
  claim result.magnitude() <= Int(holds)

  if holds { all_on([]) } else { Condition { score: Score.zero() } }
}

pub fn is_on(switch: Switch) -> Condition {
  claim every on: SpecSet<Switch> { result.holds_at(on) == on.has(switch) }
  claim result.magnitude() <= 1

  all_on([switch])
}

pub fn is_off(switch: Switch) -> Condition {
  claim every on: SpecSet<Switch> { result.holds_at(on) == not on.has(switch) }
  claim result.magnitude() <= 2

  terms = [Term { weight: 1, switches: [] }, Term { weight: -1, switches: [switch] }]
  Condition { score: Score.of(terms) catch _ { never } }
}

pub fn all_on(switches: [Switch]) -> Condition {
  claim every on: SpecSet<Switch> {
    result.holds_at(on) == every switch in switches { on.has(switch) }
  }

  claim result.magnitude() <= 1

  terms = [Term { weight: 1, switches }]
  Condition { score: Score.of(terms) catch _ { never } }
}

pub fn opposite(condition: Condition) -> Condition fails TooLarge {
  claim if succeeds {
    every on: SpecSet<Switch> { result.holds_at(on) == not condition.holds_at(on) }
  }

  spec most = 1 + condition.magnitude()
  claim if fails { most > Int.max_value() } else { result.magnitude() <= most }

  Condition { score: Score.constant(1).minus(condition.score) }
}

pub fn both(a: Condition, b: Condition) -> Condition fails TooLarge {
  claim if succeeds {
    every on: SpecSet<Switch> { result.holds_at(on) == (a.holds_at(on) and b.holds_at(on)) }
  }

  spec most = a.magnitude() * b.magnitude()
  claim if fails { most > Int.max_value() } else { result.magnitude() <= most }

  Condition { score: a.score.times(b.score) }
}

// Holds when one of the two does, or both.
pub fn either(a: Condition, b: Condition) -> Condition fails TooLarge {
  claim if succeeds {
    every on: SpecSet<Switch> { result.holds_at(on) == (a.holds_at(on) or b.holds_at(on)) }
  }

  spec most = a.magnitude() * b.magnitude() + a.magnitude() + b.magnitude()
  claim if fails { most > Int.max_value() } else { result.magnitude() <= most }

  Condition { score: both(a, b).worth(-1).plus(a.score).plus(b.score) }
}

// Holds when just one of the two does.
pub fn differ(a: Condition, b: Condition) -> Condition fails TooLarge {
  claim if succeeds {
    every on: SpecSet<Switch> { result.holds_at(on) == (a.holds_at(on) != b.holds_at(on)) }
  }

  spec most = 2 * a.magnitude() * b.magnitude() + a.magnitude() + b.magnitude()
  claim if fails { most > Int.max_value() } else { result.magnitude() <= most }

  Condition { score: both(a, b).worth(-2).plus(a.score).plus(b.score) }
}

// Holds when both do, or neither.
pub fn agree(a: Condition, b: Condition) -> Condition fails TooLarge {
  claim if succeeds {
    every on: SpecSet<Switch> { result.holds_at(on) == (a.holds_at(on) == b.holds_at(on)) }
  }

  spec most = 1 + 2 * a.magnitude() * b.magnitude() + a.magnitude() + b.magnitude()
  claim if fails { most > Int.max_value() } else { result.magnitude() <= most }

  opposite(differ(a, b))
}

// Holds unless the first does and the second doesn't.
pub fn implies(a: Condition, b: Condition) -> Condition fails TooLarge {
  claim if succeeds {
    every on: SpecSet<Switch> {
      result.holds_at(on) == (not a.holds_at(on) or b.holds_at(on))
    }
  }

  spec most = 1 + max(a.magnitude(), 1) * (1 + b.magnitude())
  claim if fails { most > Int.max_value() } else { result.magnitude() <= most }

  opposite(both(a, opposite(b)))
}

// Always holds if the list is empty.
pub fn all_of(parts: [Condition]) -> Condition fails TooLarge {
  claim if succeeds {
    every on: SpecSet<Switch> {
      result.holds_at(on) == every part in parts { part.holds_at(on) }
    }
  }

  spec most = most_for_all(parts)
  claim if fails { most > Int.max_value() } else { result.magnitude() <= most }

  // A run of parts that only ask for switches to be on is multiplied in at once. One at a time,
  // they would take the square of the run's length.
  var all = constant(true), run = List<Switch>()
  for at, part in parts {
    invariant all.magnitude() <= most_for_all(parts[..at])
    invariant every on: SpecSet<Switch> {
      (all.holds_at(on) and is_all_on(run, on)) == every done in parts[..at] { done.holds_at(on) }
    }

    proof fewer_parts_need_less(parts, at + 1)
    if part.as_all_on() is some(switches) {
      run.append(switches)
    } else {
      all = all.with_all_on(run)
      prove all.magnitude() * part.magnitude() <= most_for_all(parts[..at + 1])
      all = both(all, part)
      run.clear()
    }
  }

  all.with_all_on(run)
}

// Returns the switches if the condition is just that they're all on.
fn Condition.as_all_on(self) -> List<Switch>? {
  claim if result is some(switches) {
    every on: SpecSet<Switch> { @holds_at(on) == is_all_on(switches, on) }
  }

  [Term { weight: 1, switches }] = @score.terms() else return none
  switches
}

fn Condition.with_all_on(take self, switches: [Switch]) -> Condition fails TooLarge {
  claim succeeds and result.magnitude() <= (old self).magnitude()
  claim succeeds and every on: SpecSet<Switch> {
    result.holds_at(on) == ((old self).holds_at(on) and is_all_on(switches, on))
  }

  if switches.is_empty() { self } else { both(self, all_on(switches)) }
}

// Never holds if the list is empty.
pub fn any_of(parts: [Condition]) -> Condition fails TooLarge {
  claim if succeeds {
    every on: SpecSet<Switch> {
      result.holds_at(on) == any part in parts { part.holds_at(on) }
    }
  }

  spec most = most_for_any(parts)
  claim if fails { most > Int.max_value() } else { result.magnitude() <= most }

  var found = constant(false)
  for at, part in parts {
    invariant found.magnitude() <= most_for_any(parts[..at])

    proof fewer_parts_need_less(parts, at + 1)
    found = either(found, part)
  }

  found
}

// For claims: the product of the parts' magnitudes, which is 1 for any number of single switches.
pub spec fn most_for_all(parts: [Condition]) -> Int {
  claim result >= 1

  last = parts.last() else return 1
  most_for_all(parts[..parts.size - 1]) * max(last.magnitude(), 1)
}

// For claims: a bound that is 2^n - 1 for n single switches.
pub spec fn most_for_any(parts: [Condition]) -> Int {
  claim result >= 0

  last = parts.last() else return 0
  earlier = most_for_any(parts[..parts.size - 1])
  earlier * last.magnitude() + earlier + last.magnitude()
}

proof fn fewer_parts_need_less(parts: [Condition], count: Int) {
  require 0 <= count <= parts.size
  claim most_for_all(parts[..count]) <= most_for_all(parts)
  claim most_for_any(parts[..count]) <= most_for_any(parts)

  if count < parts.size { fewer_parts_need_less(parts[..parts.size - 1], count) }
}
