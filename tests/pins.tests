// Worked problems in which switches are pinned after they're prepared.

import scores/conditions { all_on }
import scores/problems { Broken, Prepared, Report }
import ./helpers/examples { evident, light_hike, problem_with, weighing, within_budget }
import ./helpers/optimizer { best_answers }
import ./helpers/reading { all_reports, best_reports, unbroken, unfixed_names }

test "a switch that's pinned on leaves the tables, and is in every report" {
  pinned = within_budget(7500).prepare().pin("b", true)
  expect not unfixed_names(pinned).has("b")
  expect all_reports(pinned).all(report => report.on.has("b"))
  expect best_reports(pinned) == [unbroken(["b"], 6)]
  expect best_answers(pinned.tables()).1 == -6
}

test "pinning leaves the prepared problem as it was, so another switch can be pinned instead" {
  prepared = within_budget(7500).prepare()
  _ = prepared.pin("b", true)
  expect prepared.tables() == within_budget(7500).prepare().tables()
  expect best_reports(prepared) == [unbroken(["a", "c"], 9)]

  pinned = prepared.pin("a", false)
  expect all_reports(pinned).all(report => not report.on.has("a"))
  expect best_reports(pinned) == [unbroken(["b"], 6)]
}

fn hike_with_tent() -> Prepared { light_hike().pin("tent", true) }

test "the objective, the total and each miss count a pinned switch" {
  pinned = hike_with_tent()
  pack = unbroken(["tent", "stove", "fuel", "coffee", "map"], 22)
  expect best_reports(pinned)
    == [Report { ..pack, total: 18, broken: [Broken { rule: "light", miss: 2 }] }]
  expect best_answers(pinned.tables()).1 == -18
}

test "a second pin keeps the first" {
  pinned = hike_with_tent().pin("chair", true)
  expect not unfixed_names(pinned).any(name => name == "tent" or name == "chair")

  pack = unbroken(["tent", "chair", "map"], 17)
  expect best_reports(pinned)
    == [Report { ..pack, total: 16, broken: [Broken { rule: "light", miss: 1 }] }]
  expect best_answers(pinned.tables()).1 == -16
}

test "a pin that makes a strict rule impossible is no error, and only the rule is broken" {
  for report in all_reports(within_budget(4500).prepare().pin("b", true)) {
    expect report.on.has("b") and not report.keeps_strict_rules
    expect report.broken is [only] and only.rule == "budget" and only.miss >= 500
  }
}

test "a strict rule that a pin plainly rules out doesn't pull the answer toward it" {
  reports = best_reports(within_budget(4500).prepare().pin("b", true))
  expect reports.map(report => report.broken) == [[Broken { rule: "budget", miss: 7500 }]]
}

test "once every switch is pinned, the tables are just a constant" {
  var problem = problem_with(["a", "b"])
  problem.minimize(weighing([1, 1]).plus(all_on([0, 1]).worth(-3)))
  pinned = problem.prepare().pin("a", true).pin("b", true)
  expect pinned.tables().switch_count == 0 and pinned.tables().constant == -1
  expect pinned.report([]) == unbroken(["a", "b"], -1)
  expect pinned.report([0]) fails :not_in_tables(0)
}

test "a pin can be repeated but not reversed, and needs a switch that was prepared" {
  var problem = within_budget(7500)
  pinned = problem.prepare().pin("b", true)
  expect pinned.pin("b", true).tables() == pinned.tables()
  expect pinned.pin("b", false) fails :pinned_the_other_way("b")
  expect pinned.pin("a", false).pin("a", true) fails :pinned_the_other_way("a")

  _ = problem.add_switch("d")
  name = each("d", "", "B", "budget")
  expect pinned.pin(name, each(true, false)) fails :no_such_switch(name)
}

test "a switch that was evident or idle can be pinned against its setting" {
  pinned = evident().prepare().pin("a", true).pin("b", false).pin("spare", true)
  expect all_reports(pinned) == [unbroken(["a", "spare"], 2)]
  expect pinned.tables().constant == 2
}

test "a pin brings back the switches that were only evident without it" {
  var problem = problem_with(["a", "b", "c"])
  problem.minimize(weighing([9, 1, 1]).plus(all_on([0, 1, 2]).worth(-3)))
  prepared = problem.prepare()
  expect unfixed_names(prepared).is_empty()
  expect unfixed_names(prepared.pin("a", true)) == ["b", "c"]
  expect best_reports(prepared.pin("a", true)) == [unbroken(["a", "b", "c"], 8)]
}
