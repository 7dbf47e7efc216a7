// The rules of a named problem.

import ../conditions { Condition }
import ../scores { Score, Switch }

// What a rule asks for. An amount is any score, and it's compared with a number.
pub type Demand =
  | holds(Condition)
  | at_most(Score, Int)
  | at_least(Score, Int)
  | exactly(Score, Int)

// A rule with no price is strict.
pub data Rule { name: Text, demand: Demand, price: Price? }

pub type Price = Int where it >= 1

// A condition's amount is 1 when it holds, and otherwise 0.
pub fn Demand.amount(self) -> read Score {
  match self {
    :holds(condition) => condition.score
    :at_most(amount, _) | :at_least(amount, _) | :exactly(amount, _) => amount
  }
}

// Returns how far the demand is from being met, which is 0 if it's kept.
pub fn Demand.miss(self, on: Set<Switch>) -> i128 {
  value = @amount().polynomial.value_in(on)
  match self {
    :holds(_) => 1 - value
    :at_most(_, limit) => max(value - limit, 0)
    :at_least(_, limit) => max(limit - value, 0)
    :exactly(_, target) => (value - target).abs()
  }
}
