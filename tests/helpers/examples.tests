// Short ways to state a problem, and the worked problems that several files of tests start from.

import scores { Score }
import scores/conditions { Condition, all_on, differ, implies, is_on }
import scores/penalties { count }
import scores/problems { Prepared, Problem }
import ./model { numbers }

pub fn problem_with(names: [Str]) -> Problem {
  var problem = Problem()
  for name in names { _ = problem.add_switch(name) }
  problem
}

// The amount in which switch 0 has the first weight, switch 1 the second, and so on.
pub fn weighing(weights: [Int]) -> Score {
  Score.weighted(numbers(0, weights.size).map(switch => (switch, weights[switch])))
}

pub fn within_budget(limit: Int) -> Problem {
  var problem = problem_with(["a", "b", "c"])
  problem.maximize(weighing([4, 6, 5]))
  problem.add_rule("budget", :at_most(weighing([3000, 5000, 4000]), limit))
  problem
}

pub fn evident() -> Problem {
  var problem = problem_with(["a", "b", "spare"])
  problem.minimize(weighing([2, -3]))
  problem
}

pub fn hike() -> Problem {
  var problem = problem_with(["tent", "hammock", "stove", "fuel", "coffee", "chair"])
  problem.add_rule("shelter", :exactly(count([0, 1]), 1))
  problem.add_rule("burner", :holds(implies(is_on(2), is_on(3))))
  problem.add_rule("load", :at_most(kilos(), 8))
  _ = problem.add_switch("map")
  problem.maximize(weighing([9, 5, 3, 0, 1, 6, 2]).plus(all_on([2, 3, 4]).worth(7)))
  problem
}

pub fn kilos() -> Score { weighing([4, 1, 2, 1, 1, 3]) }

pub fn light_hike() -> Prepared {
  var problem = hike()
  problem.add_rule("light", :at_most(kilos(), 6), price: 1)
  problem.prepare()
}

pub fn odd_of_three() -> Condition { differ(is_on(0), differ(is_on(1), is_on(2))) }
