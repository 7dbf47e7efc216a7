// A plain model of what a rule asks for, which knows nothing of penalties, units or slack.

import scores { Score, Switch, Term }
import scores/penalties { count }
import scores/problems { Demand }
import ./formulas { Formula, condition_of, is_true }
import ./model { plain_value }

pub type PlainDemand =
  | holds(Formula)
  | at_most(List<Term>, Int)
  | at_least(List<Term>, Int)
  | exactly(List<Term>, Int)
  | exactly_one(List<Switch>)
  | at_most_one(List<Switch>)

pub fn plain_miss(demand: PlainDemand, on: [Switch]) -> Int {
  match demand {
    :holds(formula) => if is_true(formula, on) { 0 } else { 1 }
    :at_most(amount, limit) => max(plain_value(amount, on), limit) - limit
    :at_least(amount, limit) => limit - min(plain_value(amount, on), limit)
    :exactly(amount, target) => (target - plain_value(amount, on)).abs()
    :exactly_one(switches) => (on.count(switch => switches.has(switch)) - 1).abs()
    :at_most_one(switches) => max(on.count(switch => switches.has(switch)) - 1, 0)
  }
}

pub fn demand_of(demand: PlainDemand) -> Demand {
  match demand {
    :holds(formula) => :holds(condition_of(formula))
    :at_most(amount, limit) => :at_most(Score.of(amount), limit)
    :at_least(amount, limit) => :at_least(Score.of(amount), limit)
    :exactly(amount, target) => :exactly(Score.of(amount), target)
    :exactly_one(switches) => :exactly(count(switches), 1)
    :at_most_one(switches) => :at_most(count(switches), 1)
  }
}
