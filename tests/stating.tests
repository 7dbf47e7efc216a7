import scores { Score }
import scores/conditions { is_off, is_on }
import scores/problems { Demand, Problem, ProblemError }
import ./helpers/examples { problem_with }

fn small_problem() -> Problem {
  var problem = problem_with(["a", "b"])
  problem.minimize(Score.weighted([(0, 1)]))
  problem.add_rule("r", :holds(is_on(0)))
  problem
}

test "switches are numbered in the order that they're added, even after a rule" {
  var problem = Problem()
  expect problem.add_switch("b") == 0
  problem.add_rule("r", :holds(is_on(0)))
  expect problem.add_switch("a") == 1
  expect problem.add_switch("a") fails :repeated_switch("a")
  expect problem.add_switch("A") == 2
}

test "what's refused is named, and leaves the problem as it was" {
  var problem = small_problem()
  expect problem.add_switch("") fails :empty_switch_name
  expect problem.add_switch("a") fails :repeated_switch("a")
  expect problem.add_rule("", :holds(is_on(1))) fails :empty_rule_name
  expect problem.add_rule("r", :holds(is_on(1)), price: 1) fails :repeated_rule("r")

  price = each(0, -1, Int.min_value())
  expect problem.add_rule("free", :holds(is_on(1)), price) fails :price_below_one("free")

  early = Score.weighted([(1, 1), (2, 1)])
  demand: Demand =
    each(:holds(is_off(2)), :at_most(early, 9), :at_least(early, 1), :exactly(early, 1))
  expect problem.add_rule("early", demand) fails :unknown_switch_in_rule("early", 2)
  expect problem.minimize(early) fails :unknown_switch_in_objective(2)
  expect problem.maximize(early) fails :unknown_switch_in_objective(2)

  (now, before) = (problem.prepare(), small_problem().prepare())
  expect now.tables() == before.tables() and now.report([]) == before.report([])
  expect problem.add_switch("c") == 2
  for name in ["free", "early"] { expect problem.add_rule(name, demand) succeeds }
}

test "a rule and a switch may share a name" {
  var problem = small_problem()
  expect problem.add_rule("a", :holds(is_on(1))) succeeds
  expect problem.add_switch("r") == 2
}

test "a refusal prints with its culprit" {
  expect "{ProblemError.repeated_switch("a")}" == `there's already a switch named "a"`
  expect "{ProblemError.repeated_rule("r")}" == `there's already a rule named "r"`
  expect "{ProblemError.price_below_one("free")}" == `the rule "free" has a price below 1`
  expect "{ProblemError.rule_too_large("huge")}" == `the rule "huge" is too large for 64 bits`
  expect "{ProblemError.not_in_tables(7)}" == "the answer has switch 7, which the tables don't"
  expect "{ProblemError.no_such_switch("d")}" == `the prepared problem has no switch named "d"`
  expect "{ProblemError.pinned_the_other_way("b")}"
    == `the switch "b" is already pinned the other way`
  expect "{ProblemError.unknown_switch_in_rule("early", 2)}"
    == `the rule "early" uses switch 2, which hasn't been added`
  expect "{ProblemError.unknown_switch_in_objective(2)}"
    == "the objective uses switch 2, which hasn't been added"
}

test "a refusal with no culprit says what's wrong" {
  expect "{ProblemError.empty_switch_name}" == "a switch's name is empty"
  expect "{ProblemError.empty_rule_name}" == "a rule's name is empty"
  expect "{ProblemError.too_large}" == "the problem as a whole is too large for 64 bits"
}
