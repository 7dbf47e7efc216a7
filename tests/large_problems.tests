// Problems whose numbers are near the limits, or that have many rules.

import scores { Score }
import scores/conditions { differ, is_off, is_on }
import scores/penalties { count }
import scores/problems { Demand, Problem }
import ./helpers/examples { odd_of_three, problem_with, weighing }
import ./helpers/model { numbers }

// A problem whose first rule is as light as a strict rule can be.
fn innocent() -> Problem {
  var problem = problem_with(["a", "b", "c"])
  problem.add_rule("small", :holds(is_off(2)))
  problem
}

// At a weight of 2^59 this fits, but not once it's reduced to pairs.
fn parity() -> Demand { :holds(odd_of_three()) }

test "a strict rule that's too large is named, even beside a large objective" {
  var problem = innocent()
  problem.minimize(weighing([0, 0, each(0, Int.max_value() - 1, Int.max_value())]))
  problem.add_rule("huge", :exactly(weighing([4_000_000_001, 4_000_000_000]), 4_000_000_000))
  expect problem.prepare() fails :rule_too_large("huge")
}

test "so is one that's too large for its price, or for its reduction to pairs" {
  var problem = innocent()
  problem.add_rule("dear", parity(), price: each(Int.max_value(), 1 << 59))
  expect problem.prepare() fails :rule_too_large("dear")
}

test "so is one that's too large once it outweighs the objective" {
  var problem = innocent()
  problem.maximize(weighing([1_000_000, 1_000_000]))
  problem.add_rule("budget", :at_most(weighing([5_000_001, 5_000_000]), 7_000_000))
  expect problem.prepare() fails :rule_too_large("budget")
}

test "so it is when the objective is exactly at the limit" {
  var problem = problem_with(["a", "b", "c"])
  objective = weighing([each(Int.max_value(), Int.max_value() - 1)])
  if each(true, false) { problem.minimize(objective) } else { problem.maximize(objective) }
  problem.add_rule("loose", :at_most(count([1, 2]), 2))
  expect problem.prepare() succeeds

  problem.add_rule("apart", :holds(differ(is_on(1), is_on(2))))
  expect problem.prepare() fails :rule_too_large("apart")
}

test "the lightest strict rule fits by itself at a weight of 2^63 - 1, but not at 2^63" {
  var problem = innocent()
  problem.minimize(weighing([Int.max_value() - 1]))
  expect problem.prepare() fails :too_large

  problem.minimize(weighing([Int.max_value()]))
  expect problem.prepare() fails :rule_too_large("small")
}

test "no rule is named if they're only too large together" {
  var problem = problem_with(["a", "b"])
  problem.add_rule("first", :holds(is_off(0)), price: 1 << 62)
  problem.add_rule("second", :holds(is_off(1)), price: 1 << 62)
  expect problem.prepare() fails :too_large
}

test "no rule is named if the objective is too large to reduce" {
  var problem = problem_with(["a", "b", "c"])
  problem.add_rule("small", :holds(differ(is_on(0), is_on(1))))
  problem.minimize(parity().amount().scaled(1 << 59))
  expect problem.prepare() fails :too_large
}

test "a strict rule that's far from being kept is no error, until a miss doesn't fit" {
  var problem = problem_with(["a"])
  problem.maximize(weighing([5]))
  problem.add_rule("far", :at_least(Score.constant(-1), 1 << 62))
  expect problem.prepare().report([]).broken[0].miss == (1 << 62) + 1

  problem.add_rule("too far", :at_least(Score.constant(-1), Int.max_value()))
  prepared = problem.prepare()
  expect prepared.report([]) fails :rule_too_large("too far")
}

fn is_safe_for_floats(weight: Int, constant: Int) -> Bool {
  var problem = problem_with(["a", "b"])
  problem.minimize(differ(is_on(0), is_on(1)).worth(weight).plus(Score.constant(constant)))
  problem.prepare().tables().is_safe_for_floats()
}

test is_safe_for_floats {
  1 << 51, 0       => true
  (1 << 51) + 1, 0 => false
  1 << 51, -1      => false
  0, -(1 << 53)    => true
}

test "a report on many rules doesn't go through the whole answer for each" {
  length = 20_000
  var problem = Problem()
  for at in 0..length {
    (a, b) = (problem.add_switch("a{at}"), problem.add_switch("b{at}"))
    problem.add_rule("apart {at}", :holds(differ(is_on(a), is_on(b))), price: 3)
  }

  report = problem.prepare().report(numbers(0, 2 * length))
  expect report.on.size == 2 * length and report.broken.size == length
  expect report.total == 3 * length
}
