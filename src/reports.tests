import ../conditions { is_on }
import ../scores { Score }

fn shopping() -> Problem {
  var problem = Problem()
  for name in ["tea", "jam", "bread"] { _ = problem.add_switch(name) }
  cost = Score.weighted([(0, 300), (1, 500), (2, 400)])
  problem.maximize(Score.weighted([(0, 4), (1, 6), (2, 5)]))
  problem.add_rule("thrift", :at_most(cost, 898), price: 3)
  problem.add_rule("tea", :holds(is_on(0)))
  problem.add_rule("delivery", :at_least(cost, 10), price: 1)
  problem.add_rule("voucher", :exactly(cost, 700))
  problem
}

test "a report lists the names in order, and each broken rule with its miss" {
  expect report_on(shopping(), Set.of([2, 1])) == Report {
    on: ["jam", "bread"],
    objective: 11,
    total: -1,
    keeps_strict_rules: false,
    broken: [
      Broken { rule: "thrift", miss: 2 },
      Broken { rule: "tea", miss: 1 },
      Broken { rule: "voucher", miss: 200 },
    ],
  }
}

test "a report prints a line for each thing that it says" {
  expect "{report_on(shopping(), Set.of([0, 2]))}".lines()
    == ["on: tea, bread", "objective: 9", "total: 9", "strict rules: kept"]

  expect "{report_on(shopping(), Set())}".lines() == [
    "nothing is on",
    "objective: 0",
    "total: -100",
    "strict rules: not kept",
    `broken: "tea", missed by 1`,
    `broken: "delivery", missed by 10`,
    `broken: "voucher", missed by 700`,
  ]
}

test "a miss is refused only if it doesn't fit" {
  var problem = Problem()
  a = problem.add_switch("a")
  problem.add_rule("far", :at_most(Score.weighted([(a, 1)]), -Int.max_value()))
  expect report_on(problem, Set()).broken == [Broken { rule: "far", miss: Int.max_value() }]
  expect report_on(problem, Set.of([a])) fails :rule_too_large("far")
}

test "a total is refused only if it doesn't fit, even when the charges alone don't" {
  var problem = Problem()
  a = problem.add_switch("a")
  problem.minimize(Score.weighted([(a, -Int.max_value())]))
  for name in ["x", "y"] {
    problem.add_rule(name, :exactly(Score.zero(), 1), Int.max_value())
  }

  expect report_on(problem, Set.of([a])).total == Int.max_value()
  expect report_on(problem, Set()) fails :too_large
}
