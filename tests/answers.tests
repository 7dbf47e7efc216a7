// Which answers get a report, and what the others are told.

import scores/conditions { all_on }
import scores/problems { Prepared }
import ./helpers/examples { problem_with, weighing, within_budget }
import ./helpers/reading { unbroken }

fn outcome(prepared: Prepared, answer: [Int]) -> Text {
  report = prepared.report(answer) catch e { return "{e}" }
  "{report}"
}

test "an answer in 0s and 1s is refused, with the first number to come a second time" {
  prepared = within_budget(9000).prepare()
  expect prepared.tables().switch_count == 7
  expect outcome(prepared, [0, 1, 1, 0, 0, 0, 0])
    == "the answer repeats 1, but an answer lists the switches that are on, once each"
  expect outcome(prepared, [2, 1, 2])
    == "the answer repeats 2, but an answer lists the switches that are on, once each"

  expect prepared.report([1, 2]) == unbroken(["b", "c"], 11)
  expect prepared.report([2, 1]) == unbroken(["b", "c"], 11)
}

test "a number that the tables lack is refused first, even if it comes after a repeat" {
  expect within_budget(9000).prepare().report([1, 1, 7]) fails :not_in_tables(7)
}

test "with two switches, 0s and 1s are only refused if they repeat, and a setting may repeat" {
  score = weighing([1, 1]).plus(all_on([0, 1]).worth(-3))
  var problem = problem_with(["a", "b"])
  problem.minimize(score)
  prepared = problem.prepare()
  expect prepared.tables().switch_count == 2
  expect outcome(prepared, [0, 0]).starts_with("the answer repeats 0,")
  expect outcome(prepared, [1, 1]).starts_with("the answer repeats 1,")
  expect prepared.report([1, 0]) == unbroken(["a", "b"], -1)
  expect score.value([0, 0, 1]) == -1 and score.value_in(Set.of([0, 0, 1])) == -1
}
