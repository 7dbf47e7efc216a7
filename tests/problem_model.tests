// Compares random problems with a model that's written from their rules alone, and knows nothing of
// penalties, units or slack.

import random
import scores { Score, Switch, Term }
import scores/problems { Broken, Prepared, Problem, Report }
import ./helpers/demands { PlainDemand, demand_of, plain_miss }
import ./helpers/examples { problem_with }
import ./helpers/formulas { Joint }
import ./helpers/model { numbers, plain_value, random_terms, settings, term }
import ./helpers/optimizer { best_answers, has_no_gaps }
import ./helpers/reading { unfixed_names }

const names: [Str; 4] = ["d", "b", "c", "a"]

data PlainRule { name: Text, demand: PlainDemand, price: Int? }
data Plain { objective: List<Term>, wants_highest: Bool, rules: List<PlainRule> }

fn plain_report(plain: Plain, on: [Switch]) -> Report {
  objective = plain_value(plain.objective, on)
  charges = plain.rules.sum(rule => (rule.price else 0) * plain_miss(rule.demand, on).pow(2))
  broken = plain.rules.filter(rule => plain_miss(rule.demand, on) > 0)
  Report {
    on: on.sorted().map(switch => "{names[switch]}"),
    objective,
    total: if plain.wants_highest { objective - charges } else { objective + charges },
    keeps_strict_rules: broken.all(rule => rule.price is not none),
    broken: broken.map(rule => Broken { rule: rule.name, miss: plain_miss(rule.demand, on) }),
  }
}

fn stated(plain: Plain) -> Problem {
  var problem = problem_with(names)
  objective = Score.of(plain.objective)
  if plain.wants_highest { problem.maximize(objective) } else { problem.minimize(objective) }
  for rule in plain.rules {
    problem.add_rule(rule.name, demand_of(rule.demand), rule.price)
  }

  problem
}

// The amounts are short and light, so that it's possible to try every answer for the tables.
fn random_demand(edit rng: random.Rng, unit: Int, has_product: Bool) -> PlainDemand {
  (a, b, c) = (rng.below(4), rng.below(4), rng.below(4))
  var amount: List<Term> = [term(rng.below(7) - 3, [])]
  groups: List<List<Switch>> = [[a], [b], if has_product { [b, c] } else { [c] }]
  for switches in groups { amount.push(term(unit * (rng.below(5) - 2), switches)) }

  number = plain_value(amount, settings(4)[rng.below(16)]) + (rng.below(5) - 2) / 2
  match rng.below(4) {
    0 => :holds(:joined(Joint.all[rng.below(5)], :off(a), :each_on([b, c])))
    1 => :at_most(amount, number)
    2 => :at_least(amount, number)
    else => :exactly(amount, number)
  }
}

fn random_problem(seed: u64) -> Plain {
  var rng = random.new(seed), rules = List<PlainRule>()
  for at in 0..rng.below(4) {
    price: Int? = if rng.below(2) == 0 { none } else { 1 + rng.below(20) }
    unit = if price is none { [1, 3, 1000][rng.below(3)] } else { 1 }
    rules.push(PlainRule {
      name: "rule {at}",
      demand: random_demand(edit rng, unit, at == 0),
      price,
    })
  }

  Plain { objective: random_terms(seed, 4, 8, 4), wants_highest: rng.below(2) == 0, rules }
}

fn setting_of(report: Report) -> List<Switch> {
  numbers(0, 4).filter(switch => report.on.has(names[switch]))
}

test "every best answer keeps the strict rules, and has the best total" (seed: u64) {
  plain = random_problem(seed)
  expect_best_of(settings(4), plain, stated(plain).prepare())
}

fn expect_best_of(choices: [List<Switch>], plain: Plain, prepared: Prepared) {
  sign = if plain.wants_highest { -1 } else { 1 }
  allowed = choices.map(on => plain_report(plain, on)).filter(each => each.keeps_strict_rules)
  best = allowed.map(report => sign * report.total).min() else return

  (answers, value) = best_answers(prepared.tables())
  expect value == best
  for answer in answers {
    report = prepared.report(answer)
    expect allowed.has(report) and sign * report.total == best
  }
}

test "a report on any answer is true of the names that it lists" (seed: u64, picks: List<u8>) {
  plain = random_problem(seed)
  _ = checked_report(plain, stated(plain).prepare(), picks)
}

fn checked_report(plain: Plain, prepared: Prepared, picks: [u8]) -> Report {
  switch_count = prepared.tables().switch_count
  listed = picks.map(pick => Int(pick) % (switch_count + 1)).filter(number => number < switch_count)
  var answer = List<Int>(), repeats = List<Int>()
  for number in listed {
    if answer.has(number) { repeats.push(number) } else { answer.push(number) }
  }

  if repeats.first() is some(first) {
    expect prepared.report(listed) fails :repeated_in_answer(first)
  }

  report = prepared.report(answer)
  expect report == plain_report(plain, setting_of(report))

  // Those names are the ones that the answer has, and the fixed ones.
  chosen = answer.filter_map(switch => prepared.name_of(switch))
  expect Set.of(report.on) == Set.of(chosen + prepared.report([]).on)
  expect prepared.report(listed + [switch_count]) fails :not_in_tables(switch_count)
  report
}

test "the tables have no gaps, and the unfixed switches come first, in order" (seed: u64) {
  expect_numbered_in_order(stated(random_problem(seed)).prepare())
}

fn expect_numbered_in_order(prepared: Prepared) {
  expect has_no_gaps(prepared.tables())

  unfixed = unfixed_names(prepared)
  expect unfixed == names.map(name => "{name}").filter(name => unfixed.has(name))
  for switch, name in unfixed {
    expect prepared.name_of(switch) == name and not prepared.report([]).on.has(name)
  }
}

// The pins may repeat or contradict each other, and may cover every switch.
type Pins = List<Pin> where it.size <= 6
data Pin { switch: NamedSwitch, is_on: Bool }
type NamedSwitch = Size where it < 4

// Of the pins for one switch, the first holds, and any that contradict it have to be refused.
fn pinned(plain: Plain, pins: [Pin]) -> Prepared {
  var prepared = stated(plain).prepare()
  for pin in pins {
    name = names[pin.switch]
    if binding(pins).has(pin) {
      prepared = prepared.pin(name, pin.is_on)
    } else {
      expect prepared.pin(name, pin.is_on) fails :pinned_the_other_way(name)
    }
  }

  prepared
}

fn binding(pins: [Pin]) -> List<Pin> {
  numbers(0, 4).filter_map(switch => pins.first_where(pin => pin.switch == switch))
}

fn obeys(on: [Switch], pins: [Pin]) -> Bool {
  binding(pins).all(pin => on.has(pin.switch) == pin.is_on)
}

test "every best answer has the best total that the pins allow" (seed: u64, pins: Pins) {
  plain = random_problem(seed)
  prepared = pinned(plain, pins)
  expect_best_of(settings(4).filter(on => obeys(on, pins)), plain, prepared)
}

test "a report on any answer obeys the pins, and is true" (seed: u64, pins: Pins, picks: List<u8>) {
  plain = random_problem(seed)
  report = checked_report(plain, pinned(plain, pins), picks)
  expect obeys(setting_of(report), pins)
}

test "the tables lack the pinned switches, and are numbered as ever" (seed: u64, pins: Pins) {
  prepared = pinned(random_problem(seed), pins)
  expect_numbered_in_order(prepared)
  expect not pins.any(pin => unfixed_names(prepared).has(names[pin.switch]))
}

test "neither the order of the pins nor a repeat changes the tables" (seed: u64, pins: Pins) {
  plain = random_problem(seed)
  (a, b) = (pinned(plain, pins), pinned(plain, binding(pins)))
  expect a.tables() == b.tables() and unfixed_names(a) == unfixed_names(b)
  expect a.report([]) == b.report([])
}

test "a list of pins does what they do one by one" (
  seed: u64,
  pins: Pins,
  split: u8,
  picks: List<u8>,
) {
  plain = random_problem(seed)
  at = Int(split) % (pins.size + 1)
  (start, later) = (pinned(plain, pins[..at]), pins[at..])
  if later.first_where(pin => not binding(pins).has(pin)) is some(first) {
    name = names[first.switch]
    expect start.pin_all(by_name(later)) fails :pinned_the_other_way(name)
  }

  together = start.pin_all(by_name(later.filter(pin => binding(pins).has(pin))))
  singly = pinned(plain, pins)
  expect together.tables() == singly.tables() and unfixed_names(together) == unfixed_names(singly)
  expect checked_report(plain, together, picks) == checked_report(plain, singly, picks)
}

fn by_name(pins: [Pin]) -> List<(Str, Bool)> { pins.map(pin => (names[pin.switch], pin.is_on)) }
