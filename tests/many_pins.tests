// Pins a list of switches at once.

import scores/problems { Problem }
import ./model { numbers }
import ./problem_model { unfixed_names }
import ./stating { weighing }

fn thousand_projects() -> Problem {
  var problem = Problem()
  for i in 0..1000 { _ = problem.add_switch("project {i}") }
  problem.maximize(weighing(numbers(0, 1000).map(i => 1 + 7 * i % 50)))
  problem.add_rule("budget", :at_most(weighing(numbers(0, 1000).map(i => 1 + i % 30)), 4000))
  problem
}

// This runs out of time if each pin takes as long as preparing does.
test "a hundred of a thousand projects are pinned off in good time" {
  dropped = numbers(0, 100).map(i => "project {i}")
  pinned = thousand_projects().prepare().pin_all(dropped.map(name => (name, false)))
  expect unfixed_names(pinned) == numbers(100, 1000).map(i => "project {i}")
  expect pinned.report([]).on.is_empty()
  expect pinned.report(numbers(0, pinned.tables().switch_count)).on == unfixed_names(pinned)
}
