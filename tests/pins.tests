// Pins switches in prepared problems: one at a time, in a list, near the 64-bit limit, and then at
// random against the plain model.

import scores { Score, Switch }
import scores/conditions { all_on, implies, is_on }
import scores/problems { Broken, Prepared, Problem, Report }
import ./helpers/examples { evident, light_hike, odd_of_three, problem_with, weighing }
import ./helpers/examples { within_budget }
import ./helpers/model { numbers, settings }
import ./helpers/optimizer { best_answers }
import ./helpers/plain_problems { Plain, checked_report, expect_best_of, expect_numbered_in_order }
import ./helpers/plain_problems { names, random_problem, setting_of, stated }
import ./helpers/reading { all_reports, best_reports, unbroken, unfixed_names }

test "a switch that's pinned on leaves the tables, and is in every report" {
  pinned = within_budget(7500).prepare().pin("b", true)
  expect not unfixed_names(pinned).has("b")
  expect all_reports(pinned).all(report => report.on.has("b"))
  expect best_reports(pinned) == [unbroken(["b"], 6)]
  expect best_answers(pinned.tables()).1 == -6
}

test "pinning leaves the prepared problem as it was, so another switch can be pinned instead" {
  prepared = within_budget(7500).prepare()
  _ = prepared.pin("b", true)
  expect prepared.tables() == within_budget(7500).prepare().tables()
  expect best_reports(prepared) == [unbroken(["a", "c"], 9)]

  pinned = prepared.pin("a", false)
  expect all_reports(pinned).all(report => not report.on.has("a"))
  expect best_reports(pinned) == [unbroken(["b"], 6)]
}

fn hike_with_tent() -> Prepared { light_hike().pin("tent", true) }

test "the objective, the total and each miss count a pinned switch" {
  pinned = hike_with_tent()
  pack = unbroken(["tent", "stove", "fuel", "coffee", "map"], 22)
  expect best_reports(pinned)
    == [Report { ..pack, total: 18, broken: [Broken { rule: "light", miss: 2 }] }]
  expect best_answers(pinned.tables()).1 == -18
}

test "a second pin keeps the first" {
  pinned = hike_with_tent().pin("chair", true)
  expect not unfixed_names(pinned).any(name => name == "tent" or name == "chair")

  pack = unbroken(["tent", "chair", "map"], 17)
  expect best_reports(pinned)
    == [Report { ..pack, total: 16, broken: [Broken { rule: "light", miss: 1 }] }]
  expect best_answers(pinned.tables()).1 == -16
}

test "a pin that makes a strict rule impossible is no error, and only the rule is broken" {
  for report in all_reports(within_budget(4500).prepare().pin("b", true)) {
    expect report.on.has("b") and not report.keeps_strict_rules
    expect report.broken is [only] and only.rule == "budget" and only.miss >= 500
  }
}

test "a strict rule that a pin plainly rules out doesn't pull the answer toward it" {
  reports = best_reports(within_budget(4500).prepare().pin("b", true))
  expect reports.map(report => report.broken) == [[Broken { rule: "budget", miss: 7500 }]]
}

test "once every switch is pinned, the tables are just a constant" {
  var problem = problem_with(["a", "b"])
  problem.minimize(weighing([1, 1]).plus(all_on([0, 1]).worth(-3)))
  pinned = problem.prepare().pin("a", true).pin("b", true)
  expect pinned.tables().switch_count == 0 and pinned.tables().constant == -1
  expect pinned.report([]) == unbroken(["a", "b"], -1)
  expect pinned.report([0]) fails :not_in_tables(0)
}

test "a pin can be repeated but not reversed, and needs a switch that was prepared" {
  var problem = within_budget(7500)
  pinned = problem.prepare().pin("b", true)
  expect pinned.pin("b", true).tables() == pinned.tables()
  expect pinned.pin("b", false) fails :pinned_the_other_way("b")
  expect pinned.pin("a", false).pin("a", true) fails :pinned_the_other_way("a")

  _ = problem.add_switch("d")
  name = each("d", "", "B", "budget")
  expect pinned.pin(name, each(true, false)) fails :no_such_switch(name)
}

test "names are compared exactly, and a space isn't an empty one" {
  var problem = Problem()
  for at, name in ["a", "A", " a", " "] { expect problem.add_switch(name) == at }
  prepared = problem.prepare()
  expect prepared.pin(" a", true).report([]).on == [" a"]
  expect prepared.pin("a ", true) fails :no_such_switch("a ")
}

test "a switch that was evident or idle can be pinned against its setting" {
  pinned = evident().prepare().pin("a", true).pin("b", false).pin("spare", true)
  expect all_reports(pinned) == [unbroken(["a", "spare"], 2)]
  expect pinned.tables().constant == 2
}

test "a pin brings back the switches that were only evident without it" {
  var problem = problem_with(["a", "b", "c"])
  problem.minimize(weighing([9, 1, 1]).plus(all_on([0, 1, 2]).worth(-3)))
  prepared = problem.prepare()
  expect unfixed_names(prepared).is_empty()
  expect unfixed_names(prepared.pin("a", true)) == ["b", "c"]
  expect best_reports(prepared.pin("a", true)) == [unbroken(["a", "b", "c"], 8)]
}

test "a list of pins gives the tables of the same pins one by one, and a repeat counts once" {
  prepared = light_hike()
  pinned = prepared.pin_all([("chair", true), ("tent", true), ("chair", true)])
  expect pinned.tables() == prepared.pin("tent", true).pin("chair", true).tables()

  pack = unbroken(["tent", "chair", "map"], 17)
  expect best_reports(pinned)
    == [Report { ..pack, total: 16, broken: [Broken { rule: "light", miss: 1 }] }]
  expect prepared.tables() == light_hike().tables()
  expect best_reports(prepared) == best_reports(light_hike())
}

fn with_tent_and_chair() -> Prepared { light_hike().pin_all([("chair", true), ("tent", true)]) }

test "a list with no new pin gives identical tables" {
  pinned = with_tent_and_chair()
  expect pinned.pin_all([]).tables() == pinned.tables()
  expect pinned.pin_all([("tent", true)]).tables() == pinned.tables()
  expect light_hike().pin_all([]).tables() == light_hike().tables()
}

test "a list is refused with its first switch that's unknown or pinned the other way" {
  pinned = with_tent_and_chair()
  expect pinned.pin_all([
    ("stove", true),
    ("tent", false),
    ("kayak", true),
  ]) fails :pinned_the_other_way("tent")
  expect pinned.pin_all([("stove", true), ("kayak", true), ("tent", false)]) fails :no_such_switch(
    "kayak"
  )
  expect pinned.pin_all([("stove", true), ("stove", false)]) fails :pinned_the_other_way("stove")
}

fn thousand_projects() -> Problem {
  var problem = Problem()
  for i in 0..1000 { _ = problem.add_switch("project {i}") }
  problem.maximize(weighing(numbers(0, 1000).map(i => 1 + 7 * i % 50)))
  problem.add_rule("budget", :at_most(weighing(numbers(0, 1000).map(i => 1 + i % 30)), 4000))
  problem
}

// This runs out of time if each pin takes as long as preparing does.
test "a hundred of a thousand projects are pinned off in good time" {
  dropped = numbers(0, 100).map(i => "project {i}")
  pinned = thousand_projects().prepare().pin_all(dropped.map(name => (name, false)))
  expect unfixed_names(pinned) == numbers(100, 1000).map(i => "project {i}")
  expect pinned.report([]).on.is_empty()
  expect pinned.report(numbers(0, pinned.tables().switch_count)).on == unfixed_names(pinned)
}

test "a pin is no error, however far from being kept it leaves a strict rule" {
  var problem = problem_with(["a", "b"])
  problem.maximize(weighing([1, 1]))
  problem.add_rule("budget", :at_most(weighing([1 << 61, 1 << 61]), 0))
  report = problem.prepare().pin("a", true).pin("b", true).report([])
  expect report.broken == [Broken { rule: "budget", miss: 1 << 62 }]
}

test "an objective at the limit can be pinned either way" {
  var problem = problem_with(["a"])
  problem.maximize(weighing([Int.max_value()]))
  expect problem.prepare().pin("a", true).tables().constant == -Int.max_value()
  expect problem.prepare().pin("a", false).tables().constant == 0
}

// Its long terms only matter once d is on.
fn gated_parity() -> Prepared {
  var problem = problem_with(["a", "b", "c", "d"])
  gated = odd_of_three().score.plus(Score.constant(6)).times(is_on(3).score)
  problem.minimize(gated.scaled(1 << 58))
  problem.prepare()
}

test "a pin is refused if it brings back terms that are too large to reduce" {
  prepared = gated_parity()
  expect prepared.pin("d", true) fails :too_large
  expect prepared.pin("d", false).report([]).total == 0
}

test "a list of pins is too large only if its final tables are, and a bad name comes first" {
  prepared = gated_parity()
  expect prepared.pin_all([("d", true), ("a", false)]).tables()
    == prepared.pin("a", false).pin("d", true).tables()
  expect prepared.pin_all([("d", true)]) fails :too_large
  expect prepared.pin_all([("d", true), ("e", true)]) fails :no_such_switch("e")
}

test "a pin that brings back a rule which is too large names it" {
  var problem = problem_with(["a", "b", "c", "d"])
  problem.minimize(weighing([0, 0, 0, 6 << 58]))
  problem.add_rule("odd", :holds(implies(is_on(3), odd_of_three())), price: 1 << 58)
  prepared = problem.prepare()
  expect prepared.tables().switch_count == 0
  expect prepared.pin("d", true) fails :rule_too_large("odd")
  expect prepared.pin_all([("d", true)]) fails :rule_too_large("odd")

  pinned = prepared.pin_all([("d", true), ("a", true)])
  expect pinned.tables().switch_count == 2 and pinned.tables().constant == 6 << 58
}

// The pins may repeat or contradict each other, and may cover every switch.
type Pins = List<Pin> where it.size <= 6
data Pin { switch: NamedSwitch, is_on: Bool }
type NamedSwitch = Size where it < 4

// Of the pins for one switch, the first holds, and any that contradict it have to be refused.
fn pinned(plain: Plain, pins: [Pin]) -> Prepared {
  var prepared = stated(plain).prepare()
  for pin in pins {
    name = names[pin.switch]
    if binding(pins).has(pin) {
      prepared = prepared.pin(name, pin.is_on)
    } else {
      expect prepared.pin(name, pin.is_on) fails :pinned_the_other_way(name)
    }
  }

  prepared
}

fn binding(pins: [Pin]) -> List<Pin> {
  numbers(0, 4).filter_map(switch => pins.first_where(pin => pin.switch == switch))
}

fn obeys(on: [Switch], pins: [Pin]) -> Bool {
  binding(pins).all(pin => on.has(pin.switch) == pin.is_on)
}

test "every best answer has the best total that the pins allow" (seed: u64, pins: Pins) {
  plain = random_problem(seed)
  prepared = pinned(plain, pins)
  expect_best_of(settings(4).filter(on => obeys(on, pins)), plain, prepared)
}

test "a report on any answer obeys the pins, and is true" (seed: u64, pins: Pins, picks: List<u8>) {
  plain = random_problem(seed)
  report = checked_report(plain, pinned(plain, pins), picks)
  expect obeys(setting_of(report), pins)
}

test "the tables lack the pinned switches, and are numbered as ever" (seed: u64, pins: Pins) {
  prepared = pinned(random_problem(seed), pins)
  expect_numbered_in_order(prepared)
  expect not pins.any(pin => unfixed_names(prepared).has(names[pin.switch]))
}

test "neither the order of the pins nor a repeat changes the tables" (seed: u64, pins: Pins) {
  plain = random_problem(seed)
  (a, b) = (pinned(plain, pins), pinned(plain, binding(pins)))
  expect a.tables() == b.tables() and unfixed_names(a) == unfixed_names(b)
  expect a.report([]) == b.report([])
}

test "a list of pins does what they do one by one" (
  seed: u64,
  pins: Pins,
  split: u8,
  picks: List<u8>,
) {
  plain = random_problem(seed)
  at = Int(split) % (pins.size + 1)
  (start, later) = (pinned(plain, pins[..at]), pins[at..])
  if later.first_where(pin => not binding(pins).has(pin)) is some(first) {
    name = names[first.switch]
    expect start.pin_all(by_name(later)) fails :pinned_the_other_way(name)
  }

  together = start.pin_all(by_name(later.filter(pin => binding(pins).has(pin))))
  singly = pinned(plain, pins)
  expect together.tables() == singly.tables() and unfixed_names(together) == unfixed_names(singly)
  expect checked_report(plain, together, picks) == checked_report(plain, singly, picks)
}

fn by_name(pins: [Pin]) -> List<(Str, Bool)> { pins.map(pin => (names[pin.switch], pin.is_on)) }
