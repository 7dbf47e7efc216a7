// Pins a list of switches at once.

import scores/problems { Broken, Prepared, Problem, Report }
import ./helpers/examples { light_hike, weighing }
import ./helpers/model { numbers }
import ./helpers/reading { best_reports, unbroken, unfixed_names }

test "a list of pins gives the tables of the same pins one by one, and a repeat counts once" {
  prepared = light_hike()
  pinned = prepared.pin_all([("chair", true), ("tent", true), ("chair", true)])
  expect pinned.tables() == prepared.pin("tent", true).pin("chair", true).tables()

  pack = unbroken(["tent", "chair", "map"], 17)
  expect best_reports(pinned)
    == [Report { ..pack, total: 16, broken: [Broken { rule: "light", miss: 1 }] }]
  expect prepared.tables() == light_hike().tables()
  expect best_reports(prepared) == best_reports(light_hike())
}

fn with_tent_and_chair() -> Prepared { light_hike().pin_all([("chair", true), ("tent", true)]) }

test "a list with no new pin gives identical tables" {
  pinned = with_tent_and_chair()
  expect pinned.pin_all([]).tables() == pinned.tables()
  expect pinned.pin_all([("tent", true)]).tables() == pinned.tables()
  expect light_hike().pin_all([]).tables() == light_hike().tables()
}

test "a list is refused with its first switch that's unknown or pinned the other way" {
  pinned = with_tent_and_chair()
  expect pinned.pin_all([
    ("stove", true),
    ("tent", false),
    ("kayak", true),
  ]) fails :pinned_the_other_way("tent")
  expect pinned.pin_all([("stove", true), ("kayak", true), ("tent", false)]) fails :no_such_switch(
    "kayak"
  )
  expect pinned.pin_all([("stove", true), ("stove", false)]) fails :pinned_the_other_way("stove")
}

fn thousand_projects() -> Problem {
  var problem = Problem()
  for i in 0..1000 { _ = problem.add_switch("project {i}") }
  problem.maximize(weighing(numbers(0, 1000).map(i => 1 + 7 * i % 50)))
  problem.add_rule("budget", :at_most(weighing(numbers(0, 1000).map(i => 1 + i % 30)), 4000))
  problem
}

// This runs out of time if each pin takes as long as preparing does.
test "a hundred of a thousand projects are pinned off in good time" {
  dropped = numbers(0, 100).map(i => "project {i}")
  pinned = thousand_projects().prepare().pin_all(dropped.map(name => (name, false)))
  expect unfixed_names(pinned) == numbers(100, 1000).map(i => "project {i}")
  expect pinned.report([]).on.is_empty()
  expect pinned.report(numbers(0, pinned.tables().switch_count)).on == unfixed_names(pinned)
}
