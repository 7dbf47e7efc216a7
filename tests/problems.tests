// Worked problems, from stating one to the reports on its answers.

import scores/conditions { is_off, is_on }
import scores/pairs { Tables }
import scores/penalties { count }
import scores/problems { Broken, Prepared, Problem, Report }
import ./helpers/examples { evident, hike, kilos, problem_with, weighing, within_budget }
import ./helpers/model { numbers, subsets }
import ./helpers/optimizer { best_answers }
import ./helpers/reading { best_reports, unbroken }

const full_pack: List<Text> = ["hammock", "stove", "fuel", "coffee", "chair", "map"]

test "the best pack keeps the strict rules, and has a switch that was added after them" {
  prepared = hike().prepare()
  expect best_reports(prepared) == [unbroken(full_pack, 24)]
  expect best_answers(prepared.tables()).1 == -24
}

test "a cheap rule is broken and charged for, and what was prepared earlier doesn't change" {
  var problem = hike()
  earlier = problem.prepare()
  problem.add_rule("light", :at_most(kilos(), 6), price: 1)
  expect best_reports(problem.prepare()) == [
    Report { ..unbroken(full_pack, 24), total: 20, broken: [Broken { rule: "light", miss: 2 }] },
  ]
  expect best_reports(earlier) == [unbroken(full_pack, 24)]
}

test "a dearer rule is kept" {
  var problem = hike()
  problem.add_rule("light", :at_most(kilos(), 6), price: 2)
  expect best_reports(problem.prepare())
    == [unbroken(["hammock", "stove", "fuel", "coffee", "map"], 18)]
}

fn projects(unit_cost: Int, budget: Int) -> Prepared {
  var problem = Problem()
  for i in 1..=40 { _ = problem.add_switch("project {i}") }
  problem.maximize(weighing(numbers(1, 41).map(i => 7000 * i + 1)))
  problem.add_rule("budget", :at_most(weighing(numbers(1, 41).map(i => unit_cost * i)), budget))
  problem.prepare()
}

test "a budget in round thousands has the tables of one in small units" {
  prepared = projects(5000, 1_000_000)
  expect prepared.tables().is_safe_for_floats()
  expect prepared.tables() == projects(1, 200).tables()
  expect prepared.tables() == projects(5000, 1_004_999).tables()
  expect prepared.tables() != projects(5000, 1_005_000).tables()
}

test "a report goes by the named switches, however the slack is set" {
  prepared = within_budget(7500).prepare()
  expect [0, 1, 2].filter_map(switch => prepared.name_of(switch)) == ["a", "b", "c"]
  expect [-1, 3, 99].all(switch => prepared.name_of(switch) is none)
  expect best_reports(prepared) == [unbroken(["a", "c"], 9)]
  expect prepared.report([2, 1]) == Report {
    on: ["b", "c"],
    objective: 11,
    total: 11,
    keeps_strict_rules: false,
    broken: [Broken { rule: "budget", miss: 1500 }],
  }

  for slack in subsets(numbers(3, prepared.tables().switch_count)) {
    expect prepared.report(slack + [0]) == unbroken(["a"], 4)
  }
}

test "a lower limit between whole units is obeyed exactly" {
  var problem = problem_with(["a", "b", "c"])
  problem.minimize(weighing([4, 6, 5]))
  problem.add_rule("budget", :at_least(weighing([3000, 5000, 4000]), 7001))
  expect best_reports(problem.prepare()) == [unbroken(["a", "b"], 10)]
}

test "a strict rule outweighs a priced one" {
  var problem = problem_with(["a"])
  problem.add_rule("must", :holds(is_on(0)))
  problem.add_rule("rather not", :holds(is_off(0)), price: 1000)
  broken = Broken { rule: "rather not", miss: 1 }
  expect best_reports(problem.prepare())
    == [Report { ..unbroken(["a"], 0), total: 1000, broken: [broken] }]
}

fn just_a_constant(constant: Int) -> Tables {
  Tables { switch_count: 0, constant, singles: [], pairs: [] }
}

test "a problem with nothing in it is prepared, and has a report" {
  prepared = Problem().prepare()
  expect prepared.tables() == just_a_constant(0)
  expect "{prepared.report([])}" == "nothing is on\nobjective: 0\ntotal: 0\nstrict rules: kept"
}

test "a later objective replaces an earlier one, and so does its direction" {
  var problem = problem_with(["a", "b"])
  problem.maximize(weighing([2, 3]))
  problem.minimize(weighing([2, -3]))
  expect problem.prepare().tables() == just_a_constant(-3)
  expect problem.prepare().report([]) == unbroken(["b"], -3)

  problem.maximize(weighing([2, 3]))
  expect problem.prepare().tables() == just_a_constant(-5)
  expect problem.prepare().report([]) == unbroken(["a", "b"], 5)
}

test "fixed and idle switches aren't in the tables, and an answer can't name them" {
  prepared = evident().prepare()
  expect prepared.tables().switch_count == 0 and prepared.tables().constant == -3
  expect prepared.report([]) == unbroken(["b"], -3)

  number = each(0, -1, Int.min_value(), Int.max_value())
  expect prepared.report([number]) fails :not_in_tables(number)
}

test "a rule that can't be kept is prepared, and reported as broken" {
  var problem = evident()
  problem.add_rule("odd", :exactly(weighing([2, 4]), 3))
  prepared = problem.prepare()
  for answer in subsets(numbers(0, prepared.tables().switch_count)) {
    report = prepared.report(answer)
    miss = if report.on.has("a") != report.on.has("b") { 1 } else { 3 }
    expect report.broken == [Broken { rule: "odd", miss }] and not report.keeps_strict_rules
  }
}

test "a strict rule that plainly can't be kept doesn't pull the answer toward it" {
  var problem = evident()
  problem.add_rule("out of reach", :at_least(weighing([100]), 101))
  expect problem.prepare().tables() == evident().prepare().tables()
  expect problem.prepare().report([]).broken == [Broken { rule: "out of reach", miss: 101 }]
}

test "a priced rule that can't be kept does pull the answer toward it" {
  var problem = problem_with(["a"])
  problem.minimize(weighing([2]))
  problem.add_rule("near", :at_least(weighing([100]), 101), price: 1)
  prepared = problem.prepare()
  expect prepared.tables() == just_a_constant(3)
  expect prepared.report([])
    == Report { ..unbroken(["a"], 2), total: 3, broken: [Broken { rule: "near", miss: 1 }] }
}

test "an objective at the limit is prepared, if no rule has to outweigh it" {
  var problem = problem_with(["a"])
  problem.maximize(weighing([Int.max_value()]))
  problem.add_rule("always", :at_most(count([0]), 1))
  expect problem.prepare().report([]) == unbroken(["a"], Int.max_value())
}
