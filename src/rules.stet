// The rules of a named problem: how far a setting is from keeping one, and its penalty.

import ../conditions { Condition }
import ../penalties { adds_only_slack, at_least, at_most, costs_at_best, equal_to, square, unless }
import ../scores { NumberingError, Score, Switch, TooLarge }
import ./groups { agree_below }
import ./polynomial { size_of }
import ./substitution { overridden }
import ./units { in_coarsest_units }

// What a rule asks for. An amount is any score, and it's compared with a number.
pub type Demand =
  | holds(Condition)
  | at_most(Score, Int)
  | at_least(Score, Int)
  | exactly(Score, Int)

// A rule with no price is strict.
pub data Rule { name: Text, demand: Demand, price: Price? }

pub type Price = Int where it >= 1

pub spec fn Demand.miss_at(self, on: SpecSet<Switch>) -> Int {
  claim result >= 0

  match self {
    :holds(condition) => if condition.holds_at(on) { 0 } else { 1 }
    :at_most(amount, limit) => if amount.at(on) <= limit { 0 } else { amount.at(on) - limit }
    :at_least(amount, limit) => if amount.at(on) >= limit { 0 } else { limit - amount.at(on) }
    :exactly(amount, target) => size_of(amount.at(on) - target)
  }
}

pub spec fn Demand.depends_only_below(self, switch_count: Int) -> Bool {
  match self {
    :holds(condition) => condition.score.depends_only_below(switch_count)
    :at_most(amount, _) | :at_least(amount, _) | :exactly(amount, _) => {
      amount.depends_only_below(switch_count)
    }
  }
}

pub spec fn Rule.charge_at(self, on: SpecSet<Switch>) -> Int {
  claim result >= 0

  (@price else 0) * square(@demand.miss_at(on))
}

// A priced rule allows any setting, and a strict one allows those that keep it.
pub spec fn Rule.allows(self, on: SpecSet<Switch>) -> Bool {
  @price is not none or @demand.miss_at(on) == 0
}

pub spec fn charges_at(rules: [Rule], on: SpecSet<Switch>) -> Int {
  claim result >= 0

  rules.sum(rule => rule.charge_at(on))
}

pub spec fn all_allow(rules: [Rule], on: SpecSet<Switch>) -> Bool {
  every rule in rules { rule.allows(on) }
}

pub spec fn all_depend_only_below(rules: [Rule], switch_count: Int) -> Bool {
  every rule in rules { rule.demand.depends_only_below(switch_count) }
}

// A condition's amount is 1 when it holds, and otherwise 0.
pub fn Demand.amount(self) -> read Score {
  match self {
    :holds(condition) => condition.score
    :at_most(amount, _) | :at_least(amount, _) | :exactly(amount, _) => amount
  }
}

// Returns how far the demand is from being met, which is 0 if it's kept.
pub fn Demand.miss(self, on: Set<Switch>) -> i128 {
  claim result == @miss_at(SpecSet.of(on.keys()))

  value = @amount().polynomial.value_in(on)
  match self {
    :holds(_) => 1 - value
    :at_most(_, limit) => max(value - limit, 0)
    :at_least(_, limit) => max(limit - value, 0)
    :exactly(_, target) => (value - target).abs()
  }
}

// Returns the demand on the other switches, once these are pinned as on (true) or off (false).
pub fn Demand.given(self, pins: Map<Switch, Bool>) -> Demand {
  claim every on: SpecSet<Switch> { result.miss_at(on) == @miss_at(overridden(on, pins)) }
  claim every switch, _ in pins { result.amount().ignores(switch) }
  claim every count: Size {
    if @depends_only_below(count) { result.depends_only_below(count) }
  }

  match self {
    :holds(condition) => :holds(condition.given(pins))
    :at_most(amount, limit) => :at_most(amount.given(pins), limit)
    :at_least(amount, limit) => :at_least(amount.given(pins), limit)
    :exactly(amount, target) => :exactly(amount.given(pins), target)
  }
}

// With its slack set best, a priced rule's penalty is its charge. A strict rule's is 0 if it's kept
// and otherwise at least 1, and has yet to be multiplied by the strict weight.
pub fn Rule.penalty(self, edit switch_count: Size) -> Score fails TooLarge | NumberingError {
  proved require @demand.depends_only_below(switch_count)
  claim if succeeds {
    switch_count >= old switch_count and result.depends_only_below(switch_count)
  }

  claim if succeeds { @is_enforced_by(result, old switch_count) }
  claim if succeeds { adds_only_slack(result, @demand.amount(), old switch_count) }

  if @price is some(price) { return @demand.penalty(edit switch_count).scaled(price) }

  // A rule that no setting keeps is left out, since its distance could be too large to square.
  coarse = @demand.coarsened() else return Score.zero()
  coarse.penalty(edit switch_count)
}

pub spec fn Rule.is_enforced_by(self, penalty: Score, first_slack: Int) -> Bool {
  every on: SpecSet<Switch> {
    if @allows(on) {
      costs_at_best(penalty, on, first_slack, @charge_at(on))
    } else {
      penalty.at(on) >= if any other: SpecSet<Switch> { @allows(other) } { 1 } else { 0 }
    }
  }
}

fn Demand.penalty(self, edit switch_count: Size) -> Score fails TooLarge | NumberingError {
  proved require @depends_only_below(switch_count)
  claim if succeeds {
    switch_count >= old switch_count and result.depends_only_below(switch_count)
  }

  claim if succeeds {
    every on: SpecSet<Switch> {
      costs_at_best(result, on, old switch_count, square(@miss_at(on)))
    }
  }

  claim if succeeds { adds_only_slack(result, @amount(), old switch_count) }

  match self {
    :holds(condition) => unless(condition)
    :at_most(amount, limit) => at_most(amount, limit, edit switch_count)
    :at_least(amount, limit) => at_least(amount, limit, edit switch_count)
    :exactly(amount, target) => equal_to(amount, target)
  }
}

// Returns a demand that just the same settings keep, in its amount's coarsest units. It's none if
// the units or the bounds show that no setting does.
fn Demand.coarsened(self) -> Demand? {
  claim every on: SpecSet<Switch> {
    (@miss_at(on) == 0) == (result is some(coarse) and coarse.miss_at(on) == 0)
  }

  claim if result is some(coarse) {
    every count: Size {
      if @depends_only_below(count) { coarse.depends_only_below(count) }
    }
  }

  claim if result is some(coarse) {
    every switch: Switch {
      if @amount().ignores(switch) { coarse.amount().ignores(switch) }
    }
  }

  measure = in_coarsest_units(@amount())
  bounds = measure.units.bounds()
  match self {
    :holds(condition) => if condition.score.bounds().high < 1 { none } else { self }
    :at_most(_, limit) => {
      most = measure.rounded_down(limit)
      if most < bounds.low { return none }
      :at_most(measure.units, Int(min(most, bounds.high)))
    }
    :at_least(_, limit) => {
      least = measure.rounded_up(limit)
      if least > bounds.high { return none }
      :at_least(measure.units, Int(max(least, bounds.low)))
    }
    :exactly(_, target) => {
      wanted = measure.rounded_down(target)
      if wanted != measure.rounded_up(target) { return none }
      if wanted < bounds.low or wanted > bounds.high { return none }
      :exactly(measure.units, Int(wanted))
    }
  }
}

// Slack and helpers make no difference to the rules.
pub proof fn judged_alike(rules: [Rule], count: Int, a: SpecSet<Switch>, b: SpecSet<Switch>) {
  require all_depend_only_below(rules, count), agree_below(count, a, b)
  claim every rule in rules { rule.demand.miss_at(a) == rule.demand.miss_at(b) }
  claim charges_at(rules, a) == charges_at(rules, b) and all_allow(rules, a) == all_allow(rules, b)
}
