// Random problems, and the checks that compare one with a plain model. That's written from their
// rules alone, and knows nothing of penalties, units or slack.

import random
import scores { Score, Switch, Term }
import scores/problems { Broken, Prepared, Problem, Report }
import ./demands { PlainDemand, demand_of, plain_miss }
import ./examples { problem_with }
import ./formulas { Joint }
import ./model { numbers, plain_value, random_terms, settings, term }
import ./optimizer { best_answers, has_no_gaps }
import ./reading { unfixed_names }

pub const names: [Str; 4] = ["d", "b", "c", "a"]

pub data PlainRule { name: Text, demand: PlainDemand, price: Int? }
pub data Plain { objective: List<Term>, wants_highest: Bool, rules: List<PlainRule> }

fn plain_report(plain: Plain, on: [Switch]) -> Report {
  objective = plain_value(plain.objective, on)
  charges = plain.rules.sum(rule => (rule.price else 0) * plain_miss(rule.demand, on).pow(2))
  broken = plain.rules.filter(rule => plain_miss(rule.demand, on) > 0)
  Report {
    on: on.sorted().map(switch => "{names[switch]}"),
    objective,
    total: if plain.wants_highest { objective - charges } else { objective + charges },
    keeps_strict_rules: broken.all(rule => rule.price is not none),
    broken: broken.map(rule => Broken { rule: rule.name, miss: plain_miss(rule.demand, on) }),
  }
}

pub fn stated(plain: Plain) -> Problem {
  var problem = problem_with(names)
  objective = Score.of(plain.objective)
  if plain.wants_highest { problem.maximize(objective) } else { problem.minimize(objective) }
  for rule in plain.rules {
    problem.add_rule(rule.name, demand_of(rule.demand), rule.price)
  }

  problem
}

// The amounts are short and light, so that it's possible to try every answer for the tables.
fn random_demand(edit rng: random.Rng, unit: Int, has_product: Bool) -> PlainDemand {
  (a, b, c) = (rng.below(4), rng.below(4), rng.below(4))
  var amount: List<Term> = [term(rng.below(7) - 3, [])]
  groups: List<List<Switch>> = [[a], [b], if has_product { [b, c] } else { [c] }]
  for switches in groups { amount.push(term(unit * (rng.below(5) - 2), switches)) }

  number = plain_value(amount, settings(4)[rng.below(16)]) + (rng.below(5) - 2) / 2
  match rng.below(4) {
    0 => :holds(:joined(Joint.all[rng.below(5)], :off(a), :each_on([b, c])))
    1 => :at_most(amount, number)
    2 => :at_least(amount, number)
    else => :exactly(amount, number)
  }
}

pub fn random_problem(seed: u64) -> Plain {
  var rng = random.new(seed), rules = List<PlainRule>()
  for at in 0..rng.below(4) {
    price: Int? = if rng.below(2) == 0 { none } else { 1 + rng.below(20) }
    unit = if price is none { [1, 3, 1000][rng.below(3)] } else { 1 }
    rules.push(PlainRule {
      name: "rule {at}",
      demand: random_demand(edit rng, unit, at == 0),
      price,
    })
  }

  Plain { objective: random_terms(seed, 4, 8, 4), wants_highest: rng.below(2) == 0, rules }
}

pub fn setting_of(report: Report) -> List<Switch> {
  numbers(0, 4).filter(switch => report.on.has(names[switch]))
}

pub fn expect_best_of(choices: [List<Switch>], plain: Plain, prepared: Prepared) {
  sign = if plain.wants_highest { -1 } else { 1 }
  allowed = choices.map(on => plain_report(plain, on)).filter(each => each.keeps_strict_rules)
  best = allowed.map(report => sign * report.total).min() else return

  (answers, value) = best_answers(prepared.tables())
  expect value == best
  for answer in answers {
    report = prepared.report(answer)
    expect allowed.has(report) and sign * report.total == best
  }
}

pub fn checked_report(plain: Plain, prepared: Prepared, picks: [u8]) -> Report {
  switch_count = prepared.tables().switch_count
  listed = picks.map(pick => Int(pick) % (switch_count + 1)).filter(number => number < switch_count)
  var answer = List<Int>(), repeats = List<Int>()
  for number in listed {
    if answer.has(number) { repeats.push(number) } else { answer.push(number) }
  }

  if repeats.first() is some(first) {
    expect prepared.report(listed) fails :repeated_in_answer(first)
  }

  report = prepared.report(answer)
  expect report == plain_report(plain, setting_of(report))

  // Those names are the ones that the answer has, and the fixed ones.
  chosen = answer.filter_map(switch => prepared.name_of(switch))
  expect Set.of(report.on) == Set.of(chosen + prepared.report([]).on)
  expect prepared.report(listed + [switch_count]) fails :not_in_tables(switch_count)
  report
}

pub fn expect_numbered_in_order(prepared: Prepared) {
  expect has_no_gaps(prepared.tables())

  unfixed = unfixed_names(prepared)
  expect unfixed == names.map(name => "{name}").filter(name => unfixed.has(name))
  for switch, name in unfixed {
    expect prepared.name_of(switch) == name and not prepared.report([]).on.has(name)
  }
}
