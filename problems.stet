// States a problem by name, prepares it for an outside optimizer, and reports on any answer.
// The calls that refuse something fail with a `ProblemError`, which is in src/problem_errors.stet.

pub module

must not panic
must terminate

part src/answers, src/pinning, src/problem_errors

import ./pairs { Tables, is_best }
import ./scores { Score, Switch }
import ./src/groups { agree_below }
import ./src/numbering { below_by_terms_or_values }
import ./src/packing { Packed }
import ./src/preparing { is_idle, solves }
import ./src/reports { can_report, names_decide, report_on }
import ./src/rules { Price, Rule, all_allow, all_depend_only_below, charges_at, judged_alike }
import ./src/substitution { overridden, respects }

// What a rule asks for: `:holds(condition)`, `:at_most(amount, number)`,
// `:at_least(amount, number)` or `:exactly(amount, number)`.
pub type Demand = rules.Demand

// What an answer means: `on`, `objective`, `total`, `keeps_strict_rules` and `broken`.
pub type Report = reports.Report

// A `rule` that's broken, and its `miss`.
pub type Broken = reports.Broken

pub type Problem {
  internal readonly names: Set<Text> = Set(),
  internal readonly objective: Score = Score.zero(),
  internal readonly wants_highest: Bool = false,
  internal readonly rules: List<Rule> = [],
  // Lets `add_rule` find a repeated name without going through all the earlier rules.
  rule_names: Set<Text> = Set(),
}
  claim @objective.depends_only_below(@names.size) and all_depend_only_below(@rules, @names.size)
  claim @rule_names.keys() == @rules.map(rule => rule.name)

// A problem as it was when it was prepared, with its tables and the switches pinned since then.
pub type Prepared {
  internal readonly problem: Problem,
  internal readonly pins: Map<Switch, Bool> = Map(),
  internal readonly packed: Packed,
}
  claim @packed.obeys(@pins) and every switch, _ in @pins { switch < @problem.names.size }
  claim solves(@packed, @problem, @pins)

// Returns a problem with no switches and no rules, which asks for the lowest of the objective 0.
pub fn Problem.new() -> Problem { Problem {} }

// Returns the switch's number, for use in scores and conditions. They count up from 0.
pub fn Problem.add_switch(edit self, name: Str) -> Switch fails ProblemError {
  claim fails == (name.is_empty() or (old @names).has(name))
  claim if fails { identical(self, old self) }
  claim if succeeds {
    result == old @names.size
      and @names.keys() == (old @names).keys() + [name]
      and identical(self, Problem { ..old self, names: @names })
  }

  if name.is_empty() { fail :empty_switch_name }
  if @names.has(name) { fail :repeated_switch(name) }
  switch = @names.size
  @names.add(name)
  switch
}

// Asks for the lowest of this objective, in place of any earlier one.
pub fn Problem.minimize(edit self, objective: Score) fails ProblemError {
  claim succeeds == objective.depends_only_below(@names.size)
  claim if fails { identical(self, old self) }
  claim if succeeds {
    identical(self, Problem { ..old self, objective, wants_highest: false })
  }

  @set_objective(objective, false)
}

// Asks for the highest of this objective, in place of any earlier one.
pub fn Problem.maximize(edit self, objective: Score) fails ProblemError {
  claim succeeds == objective.depends_only_below(@names.size)
  claim if fails { identical(self, old self) }
  claim if succeeds {
    identical(self, Problem { ..old self, objective, wants_highest: true })
  }

  @set_objective(objective, true)
}

fn Problem.set_objective(edit self, objective: Score, wants_highest: Bool) fails ProblemError {
  if @unknown_switch(objective) is some(switch) { fail :unknown_switch_in_objective(switch) }
  @objective = objective
  @wants_highest = wants_highest
}

// A rule with no price is strict. One with a price may be broken, and then charges
// price × miss × miss. A broken condition's miss is 1, and an amount's is its distance from the
// number.
pub fn Problem.add_rule(edit self, name: Str, demand: Demand, price: Int? = none)
    fails ProblemError {
  spec is_new = not name.is_empty() and every rule in old @rules { rule.name != name }
  claim succeeds == (is_new and (price else 1) >= 1 and demand.depends_only_below(@names.size))
  claim if fails { identical(self, old self) }
  claim if succeeds {
    identical(@rules, old @rules + [Rule { name, demand, price }])
      and identical(self, Problem { ..old self, rules: @rules, rule_names: @rule_names })
  }

  if name.is_empty() { fail :empty_rule_name }
  if @rule_names.has(name) { fail :repeated_rule(name) }
  if price is some(given) and given < 1 { fail :price_below_one(name) }
  if @unknown_switch(demand.amount()) is some(switch) { fail :unknown_switch_in_rule(name, switch) }
  @rules.push(Rule { name, demand, price: price.map(given => Price(given)) })
  @rule_names.add(name)
}

fn Problem.unknown_switch(self, score: Score) -> Switch? {
  claim (result is none) == score.depends_only_below(@names.size)

  proof below_by_terms_or_values(score.polynomial, @names.size)
  score.switches().first_where(switch => switch >= @names.size)
}

// Weighs the strict rules, adds slack, fixes evident switches and reduces to pairs. Rules that
// can't be kept aren't an error, so look at `keeps_strict_rules` in an answer's report.
pub fn Problem.prepare(self) -> Prepared fails ProblemError {
  claim if succeeds { identical(result.problem, self) and result.pins.is_empty() }

  Prepared { problem: self, packed: preparing.prepare(self) }
}

// Returns a new prepared problem, in which the switch is always on (true) or always off (false) and
// isn't in the tables. Those are numbered afresh, and take about as long as `prepare` to work out.
// So for several pins, use `pin_all`. Pins that make the strict rules impossible aren't an error.
pub fn Prepared.pin(self, name: Str, is_on: Bool) -> Prepared fails ProblemError {
  // These are the claims of `pin_all`, for a list of one.
  spec pin = (name, is_on)
  claim if @can_pin(pin, []) {
    succeeds or fails :too_large | :rule_too_large(_)
  } else if @problem.names.has(name) {
    fails :pinned_the_other_way(name)
  } else {
    fails :no_such_switch(name)
  }

  claim if succeeds {
    identical(result.problem, @problem) and @adds_pins([pin], result.pins)
  }

  claim if @has_pin(pin) { succeeds and identical(result, self) }

  @pin_all([(name, is_on)])
}

// Pins each (name, is_on) in the list, in about the time of one `pin`. If any can't be pinned, the
// whole list is refused, and the first is named. Only the final tables can be too large.
pub fn Prepared.pin_all(self, list: [(Str, Bool)]) -> Prepared fails ProblemError {
  claim if @can_pin_all(list) {
    succeeds or fails :too_large | :rule_too_large(_)
  } else {
    any at, pin in list {
      name = pin.0
      @can_pin_all(list[..at])
        and not @can_pin(pin, list[..at])
        and if @problem.names.has(name) {
          fails :pinned_the_other_way(name)
        } else {
          fails :no_such_switch(name)
        }
    }
  }

  // It's the same problem, with these pins and all the earlier ones.
  claim if succeeds {
    identical(result.problem, @problem) and @adds_pins(list, result.pins)
  }

  claim if every pin in list { @has_pin(pin) } { succeeds and identical(result, self) }

  // However many pins there are, the tables are worked out just once.
  claim preparing.prepare.calls.size <= 1

  pins = @gather_pins(list) else return self
  prepare_pinned(@problem, pins)
}

// Returns the tables to minimize, even if you want the highest. Their switches are your unfixed
// ones in your order, and then slack and helpers.
pub fn Prepared.tables(self) -> read Tables { @packed.tables }

// Returns the name that one of the tables' switches stands for, or none if it isn't one of yours.
pub fn Prepared.name_of(self, switch: Int) -> Text? {
  claim every pinned, name in @problem.names.keys() { not @pins.has(pinned) or result != name }

  own = try @packed.unfixed.get(switch)
  if own < @problem.names.size { @problem.names.key_at(own) } else { none }
}

// An answer lists the tables' switches that are on, once each and in any order. It isn't a 0 or a 1
// for each switch. It's judged by your named switches alone, so it doesn't matter if the slack or
// the helpers are set wrongly.
pub fn Prepared.report(self, answer: [Int]) -> Report fails ProblemError {
  // The report is exactly true of the names that it lists.
  claim if succeeds {
    every on: SpecSet<Switch> {
      if @problem.is_named(on, result.on) { result.is_true_of(@problem, on) }
    }
  }

  // Those are the names that the answer turns on, in order and with no others.
  claim if succeeds {
    result.on == @problem.names.keys().filter(name => result.on.has(name))
      and every switch, name in @problem.names.keys() {
        result.on.has(name) == @packed.turns_on(answer, switch)
      }
  }

  // However poor the answer, they include each switch that's pinned on, and none that's pinned off.
  claim if succeeds {
    every switch, name in @problem.names.keys() {
      if @pins.get(switch) is some(is_on) { result.on.has(name) == is_on }
    }
  }

  // A 0 or a 1 for each switch is never misread, unless it's too short to tell.
  claim if answer.size > 2 and every number in answer { 0 <= number <= 1 } { fails }

  claim if any number in answer { number < 0 or number >= @packed.tables.switch_count } {
    fails :not_in_tables(_)
  } else if has_repeat(answer) {
    any at, number in answer {
      fails :repeated_in_answer(number)
        and answer[..at].has(number)
        and not has_repeat(answer[..at])
    }
  } else {
    succeeds or any on: SpecSet<Switch> {
      @packed.stands_for(answer, on) and not can_report(@problem, on)
    }
  }

  check_answer(answer, @packed.tables.switch_count)
  chosen = @packed.unpack(answer)
  spec setting = SpecSet.of(chosen.keys())
  prove @packed.stands_for(answer, setting)
  report = report_on(@problem, chosen)
  prove every on: SpecSet<Switch> {
    if @problem.is_named(on, report.on) { report.is_true_of(@problem, on) }
  } by {
    names_decide(report, @problem, setting, on)
  }

  report
}

// For claims: the objective plus the charges, or minus them if the highest is wanted.
pub spec fn Problem.total_at(self, on: SpecSet<Switch>) -> Int {
  @objective.at(on) + if @wants_highest { -charges_at(@rules, on) } else { charges_at(@rules, on) }
}

// For claims: the total, negated if the highest is wanted, so that lower is better.
pub spec fn Problem.cost_at(self, on: SpecSet<Switch>) -> Int {
  if @wants_highest { -@total_at(on) } else { @total_at(on) }
}

// For claims: whether the setting keeps all the strict rules.
pub spec fn Problem.allows(self, on: SpecSet<Switch>) -> Bool { all_allow(@rules, on) }

// For claims: of the problem's switches, the setting has just those with these names.
pub spec fn Problem.is_named(self, on: SpecSet<Switch>, names: [Text]) -> Bool {
  every switch, name in @names.keys() { on.has(switch) == names.has(name) }
}
